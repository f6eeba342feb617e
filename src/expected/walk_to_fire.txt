   a   b   c   d   e   f   g   h   i   j   k   l   m   n   o   p   q   r   s
1  ·───·───·───·───·───·───·───·───·───·───· x ·───·───·───·───·───·───·──(·)
    /_\│/_\│/_\║/_\║/_\│   │/_\╎/_\│/_\ /_\ /_\╎/_\│/_\│/_\╎   │/_\╎/_\╎/_\│
2  ·╌╌╌·╌╌╌·╌╌╌·╌╌╌·   ·╌╌╌·   ·╌╌╌·╌╌╌·╌╌╌·╌╌╌·╌╌╌·╌╌╌·╌╌╌·╌╌╌·╌╌╌·╌╌╌·   ·
   ╎/_\│/_\│/_\║/_\║   │   │/_\ /_\│/_\╎/_\╎/_\╎/_\│/_\│/_\ /_\│   ╎/_\╎/_\│
3  ·═══·═══·═!═·══(·)══·═══·═══·══(·)══·═══·═══·═══·═══·═══·═══·═══·═══·═══·
   ╎   │/_\│   ║/_\║/_\│/_\│/_\╎/_\x/_\╎/_\╎/_\╎   │/_\│/_\    │/_\╎   ╎/_\│
4  ·═══·═══·═══·═══·═══·═══·═══·═══·═══·═══·═══·══(·)══·═══·═══·═══·═══·═══·
    /_\│/_\│/_\║/_\║/_\│/_\│/_\╎/_\│/_\╎/_\╎/_\╎/_\│   │/_\x/_\│/_\╎/_\╎/_\│
5  ·═══·═══·═══·═══·═══·═══·═══·═══·═══·═══·═══·═══·═══·═══·═══·═══·═══·═══·
   ╎/_\│/_\│   ║/_\║/_\│/_\x/_\╎/_\│/_\     /*\╎/_\│/_\│   ╎   │/_\╎/_\╎/_\│
6  ·═══·═══·═══·═══·═══·═══·═══·═!═·═══·═══·═══0═══·═══·═!═·═══·═══·═══·═══·
   ╎/_\│/_\│/_\║/_\║/_\│/_\│/_\ /_\│/_\╎    /_\╎/_\│/_\│/_\ /_\│/_\ /_\╎/_\!
7 (·)╌╌·   ·╌╌╌·╌╌╌·╌╌╌·╌╌╌·╌╌(·)╌╌·╌╌╌·╌╌[8]╌╌·╌╌╌6   ·╌╌╌·╌╌╌·╌╌╌·╌╌╌·╌╌╌·
   ╎/_\│   │/_\║/_\x/_\│/_\│    /_\│/_\╎/~\╎    /_\│/_\│/_\╎/_\│   ╎/_\ /_\│
8  ·╌╌╌·╌╌╌·   ·   ·╌╌╌·   ·╌╌╌·╌╌╌·╌╌╌·╌╌╌·   ·╌╌╌·   ·╌╌╌·╌╌╌·╌╌╌·   ·╌╌╌·
   ╎/_\│/_\│/_\║/_\║/_\│/_\│/_\ /_\│/~\ ***╎/~\╎   │/_\│/_\╎/_\│/_\╎/_\╎/_\│
9  ·───·───·───· x ·───·───·───·───·───·───·───·───·───·───·───·───·───·──(·)
Tick 30: 3 villagers, 1 well
Houses: 123 of 123 standing, 2 burning
Fires put out: 0
Streets fallen: 6
Buckets: 21 drawn = 14 held + 7 thrown + 0 lost
100% of the village stands after turn 3 of 30.
