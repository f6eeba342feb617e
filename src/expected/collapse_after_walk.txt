   a   b   c   d   e   f   g   h   i   j   k   l   m   n   o   p   q   r   s
1  ·───·───·───·───·───·───·───·─!─·───·───· x ·───·───·───·─!─·───·───·──(·)
    /_\│/_\│/_\║/_\║/_\│   │/_\╎/_\!/_\ /_\ /_\╎/_\│/_\│/_\╎   │/_\╎/_\╎/_\│
2  ·╌╌╌·╌╌╌·╌╌╌·╌╌╌·   ·╌╌╌·   ·╌╌╌·╌╌╌·╌╌╌·╌╌╌·╌╌╌·╌╌╌·╌╌╌·╌╌╌·╌╌╌·╌╌╌·   ·
   ╎/_\│/_\│/_\║/_\║   │   │/_\ /_\│/_\╎/_\╎/_\╎/_\│/~\│/_\ /_\│   ╎/_\╎/_\│
3  ·═══·═══0 x ·══[·]══·═══·═══·══(·)══·═══·═══8═══·═══·═══·═══·═══·═══·═══·
   ╎   │/_\│   ║/_\║/_\│/_\│/_\╎/_\x/_\╎/_\╎/_\╎   │***│/~\    │/_\╎   ╎/_\│
4  ·═══·═══·═══·═══·═══·═══·═══·═══·═══·═══·═══·══(·)══·═══·═══·═══·═══·═══·
    /_\│/_\│/_\║/_\║/_\│/_\│/_\╎/_\│/_\╎/_\╎/*\╎/~\│   │/_\x/_\│/_\╎/_\╎/_\│
5  ·═══·═══·═══·═══·═══·═══·═══·═══·═══·═══·═══·═══·═══·═══·═══·═══·═══·═══·
   ╎/_\│/_\│   ║/_\║/_\│/_\x/_\╎/_\│/_\     ***╎***│/~\│   ╎   │/_\╎/_\╎/_\│
6  ·═══·═══·═══·═══·═!═·═══·═══· x ·═══·═══·═══·═══·═══· x ·═══·═══·═══·═══·
   ╎/_\│/_\│/_\║/_\║/_\│/_\│/_\ /_\│/_\╎    ***╎/~\│/~\│*** /~\│/_\ /_\╎/_\x
7 (·)╌╌·   ·╌╌╌·╌╌╌·╌╌╌·╌╌╌·╌╌(·)╌╌·╌╌╌·╌╌(·)╌╌·╌╌╌·   ·╌╌╌·╌╌╌·╌╌╌· x ·╌╌╌·
   ╎/_\│   │/_\║/_\x/_\│/_\│    /_\│/_\╎/~\╎    /_\│/_\│/~\╎/_\│   ╎/_\ /_\│
8  ·╌╌╌·╌╌╌·   ·   ·╌╌╌·   ·╌╌╌·╌╌╌·╌╌╌·╌╌╌·   ·╌╌╌·   ·╌╌╌·╌╌╌·╌╌╌·   ·╌╌╌·
   ╎/_\│/_\│/_\║/_\║/_\│/_\│/_\ /_\│/~\ ***╎/~\╎   │/_\│/_\╎/_\│/_\╎/_\╎/_\│
9  ·───·───·───· x ·───·───·───·───·───·───·───·───·───·───· x ·───·───·──(·)
Tick 60: 2 villagers, 1 well
Houses: 123 of 123 standing, 7 burning
Fires put out: 0
Streets fallen: 12
Buckets: 16 drawn = 8 held + 0 thrown + 8 lost
100% of the village stands after turn 6 of 30.
