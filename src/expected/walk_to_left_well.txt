   a   b   c   d   e   f   g   h   i   j   k   l   m   n   o   p   q   r   s
1  ·───·───·───·───·───·───·───·───·───·───· x ·───·───·───·───·───·───·──(·)
    /_\│/_\│/_\║/_\║/_\│   │/_\╎/_\│/_\ /_\ /_\╎/_\│/_\│/_\╎   │/_\╎/_\╎/_\│
2  ·╌╌╌·╌╌╌·╌╌╌·╌╌╌·   ·╌╌╌·   ·╌╌╌·╌╌╌·╌╌╌·╌╌╌·╌╌╌·╌╌╌·╌╌╌·╌╌╌·╌╌╌·╌╌╌·   ·
   ╎/_\│/_\│/_\║/_\║   │   │/_\ /_\│/_\╎/_\╎/_\╎/_\│/_\│/_\ /_\│   ╎/_\╎/_\│
3  ·═══·═══·═!═·══(·)══·═══·═══·══(·)══·═══·═══·═══·═══·═══·═══·═══·═══·═══·
   ╎   │/_\│   ║/_\║/_\│/_\│/_\╎/_\x/_\╎/_\╎/_\╎   │/*\│/_\    │/_\╎   ╎/_\│
4  ·═══·═══·═══·═══·═══·═══·═══·═══·═══·═══·═══·══(·)══·═══·═══·═══·═══·═══·
    /_\│/_\│/_\║/_\║/_\│/_\│/_\╎/_\│/_\╎/_\╎/_\╎/_\│   │/_\x/_\│/_\╎/_\╎/_\│
5  ·═══·═══·═══·═══·═══·═══·═══·═══·═══·═══·═══·═══·═══·═══·═══·═══·═══·═══·
   ╎/_\│/_\│   ║/_\║/_\│/_\x/_\╎/_\│/_\     /*\╎/_\│/_\│   ╎   │/_\╎/_\╎/_\│
6  ·═══·═══·═══·═══·═══·═══·═══· x ·═══·═══·═══0═══·═══· x ·═══·═══·═══·═══·
   ╎/_\│/_\│/_\║/_\║/_\│/_\│/_\ /_\│/_\╎    /_\╎/_\│/_\│/_\ /_\│/_\ /_\╎/_\!
7 (·)╌╌·   ·╌╌╌·╌╌╌·╌╌╌·╌╌╌·╌╌(·)╌╌·╌╌╌·╌╌[8]>╌5╌╌╌·   ·╌╌╌·╌╌╌·╌╌╌·╌!╌·╌╌╌·
   ╎/_\│   │/_\║/_\x/_\│/_\│    /_\│/_\╎/~\╎    /_\│/_\│/_\╎/_\│   ╎/_\ /_\│
8  ·╌╌╌·╌╌╌·   ·   ·╌╌╌·   ·╌╌╌·╌╌╌·╌╌╌·╌╌╌·   ·╌╌╌·   ·╌╌╌·╌╌╌·╌╌╌·   ·╌╌╌·
   ╎/_\│/_\│/_\║/_\║/_\│/_\│/_\ /_\│/~\ ***╎/~\╎   │/_\│/_\╎/_\│/_\╎/_\╎/_\│
9  ·───·───·───· x ·───·───·───·───·───·───·───·───·───·───·─!─·───·───·──(·)
Tick 40: 3 villagers, 1 well
Houses: 123 of 123 standing, 3 burning
Fires put out: 0
Streets fallen: 8
Buckets: 31 drawn = 13 held + 18 thrown + 0 lost
100% of the village stands after turn 4 of 30.
