   a   b   c   d   e   f   g   h   i   j   k   l   m   n   o   p   q   r   s
1  ·───·───·───·───·───·───·───· x ·───·───0 x ·───·───·───· x ·───·───·──(·)
    /_\│/_\│/_\║/_\║/_\│   │/_\╎/_\x/_\ /_\ /_\╎/_\│/_\│/_\╎   │/_\╎/~\╎/_\│
2  ·╌╌╌·╌╌╌·╌╌╌·╌╌╌·   ·╌╌╌·   ·╌╌╌·╌╌╌·╌╌╌·╌╌╌·╌╌╌·╌╌╌·╌╌╌·╌!╌·╌╌╌·╌╌╌·   ·
   ╎/_\│/_\│/_\║/_\║   │   │/_\ /_\│/_\╎/_\╎/_\╎/_\│/~\│/_\ /_\│   ╎***╎/~\│
3  ·═══·═══· x ·══(·)══·═══·═══·══(·)══·═══·═══·═══·═══·═══·═══·═══·═══·═══·
   ╎   │/_\│   ║/_\║/_\│/_\│/_\╎/_\x/_\╎/_\╎/~\╎   │***│/~\    │/_\╎   ╎/_\│
4  ·═══·═══·═══·═══·═══·═══·═══·═══·═══·═══·═══·══(·)══·═══·═══·═══·═══·═══·
    /_\│/_\│/_\║/_\║/_\│/_\!/_\╎/_\│/_\╎/~\╎***╎/*\│   │/_\x/_\│/_\╎/_\╎/_\│
5  ·═══·═══·═══·═══·═══·═══·═══·═══·═══·═══·═══·═══·═══·═══·═══·═══·═══·═══·
   ╎/_\│/_\│   ║/_\║/_\│/_\x/_\╎/_\│/_\     *!*╎***│/*\│   ╎   │/_\╎/_\╎/_\│
6  ·═══·═══·═══·═══· x ·═══·═══· x ·═══·═══·═══·═══·═══· x ·═══·═══·═══·═══·
   ╎/_\│/_\│/_\║/_\║/_\│/_\!/_\ /_\│/_\╎    ***╎/*\│/*\│*** /~\│/_\ /_\╎/_\x
7 (·)╌╌·   ·╌╌╌·╌╌╌·╌╌╌·╌╌╌·╌╌(·)╌╌·╌╌╌·╌╌(·)╌╌·╌╌╌·   ·╌╌╌·╌╌╌·╌╌╌· x ·╌╌╌·
   ╎/_\│   │/_\║/_\x/_\│/_\│    /_\│/~\╎***╎    /_\│/_\│/~\╎/_\│   ╎/_\ /_\│
8  ·╌╌╌·╌╌╌·   ·   ·╌╌╌·   ·╌╌╌·╌╌╌·╌╌╌·╌╌╌·   ·╌╌╌·   ·╌╌╌·╌╌╌·╌╌╌·   ·╌╌╌·
   ╎/_\│/_\│/_\║/_\║/_\│/_\│/_\ /_\│/~\ ***╎***╎   │/_\│/_\╎/_\│/_\╎/_\╎/_\│
9  ·───·───·───· x ·───·───·───·───·───·───·───·───·───·───· x ·───·───·──(·)
Tick 80: 1 villager, 0 wells
Houses: 123 of 123 standing, 14 burning
Fires put out: 0
Streets fallen: 16
Buckets: 0 drawn = 0 held + 0 thrown + 0 lost
100% of the village stands after turn 8 of 30.
