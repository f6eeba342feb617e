   a   b   c   d   e   f   g   h   i   j   k   l   m   n   o   p   q   r   s
1  ·───·───·───·───·───·───·───·───·───·───·─!─·───·───·───·───·───·───·──(·)
    /_\│/_\│/_\║/_\║/_\│   │/_\╎/_\│/_\ /_\ /_\╎/_\│/_\│/_\╎   │/_\╎/_\╎/_\│
2  ·╌╌╌·╌╌╌·╌╌╌·╌╌╌·   ·╌╌╌·   ·╌╌╌·╌╌╌·╌╌╌·╌╌╌·╌╌╌·╌╌╌·╌╌╌·╌╌╌·╌╌╌·╌╌╌·   ·
   ╎/_\│/_\│/_\║/_\║   │   │/_\ /_\│/_\╎/_\╎/_\╎/_\│/_\│/_\ /_\│   ╎/_\╎/_\│
3  ·═══·═══·═══·══(·)══·═══·═══·══(·)══·═══·═══·═══·═══·═══·═══·═══·═══·═══·
   ╎   │/_\│   ║/_\║/_\│/_\│/_\╎/_\x/_\╎/_\╎/_\╎   │/_\│/_\    │/_\╎   ╎/_\│
4  ·═══·═══·═══·═══·═══·═══·═══·═══·═══·═══·═══·══(·)══·═══·═══·═══·═══·═══·
    /_\│/_\│/_\║/_\║/_\│/_\│/_\╎/_\│/_\╎/_\╎/~\╎/_\│   │/_\!/_\│/_\╎/_\╎/_\│
5  ·═══·═══·═══·═══·═══·═══·═══·═══·═══·═══·═══·═══·═══·═══·═══·═══·═══·═══·
   ╎/_\│/_\│   ║/_\║/_\│/_\x/_\╎/_\│/_\     ***╎/~\│/_\│   ╎   │/_\╎/_\╎/_\│
6  ·═══·═══·═══·═══·═══·═══·═══·═!═·═══·═══·═══·═══·═══·═!═·═══·═══·═══·═══·
   ╎/_\│/_\│/_\║/_\║/_\│/_\│/_\ /_\│/_\╎    /~\╎/_\│/_\│/_\ /_\│/_\ /_\╎/_\│
7 (·)╌╌·   ·╌╌╌·╌╌╌·╌╌╌·╌╌╌·╌╌(·)╌╌·╌╌╌·╌╌(·)╌╌·╌╌╌·   ·╌╌╌·╌╌╌·╌╌╌·╌╌╌·╌╌╌·
   ╎/_\│   │/_\║/_\x/_\│/_\│    /_\│/_\╎/_\╎    /_\│/_\│/_\╎/_\│   ╎/_\ /_\│
8  ·╌╌╌·╌╌╌·   ·   ·╌╌╌·   ·╌╌╌·╌╌╌·╌╌╌·╌╌╌·   ·╌╌╌·   ·╌╌╌·╌╌╌·╌╌╌·   ·╌╌╌·
   ╎/_\│/_\│/_\║/_\║/_\│/_\│/_\ /_\│/_\ /*\╎/_\╎   │/_\│/_\╎/_\│/_\╎/_\╎/_\│
9  ·───·───·───· x 0───·───·───·───·───·───·───·───·───·───·───·───·───·──(·)
Tick 20: 1 villager, 0 wells
Houses: 123 of 123 standing, 2 burning
Fires put out: 0
Streets fallen: 4
Buckets: 0 drawn = 0 held + 0 thrown + 0 lost
100% of the village stands after turn 2 of 30.
