   a   b   c   d   e   f   g   h   i   j   k   l   m   n   o   p   q   r   s
1  ·───·───·───·───·───·───·───· x ·───·───· x ·───·───·───· x ·───·───·──(·)
    /_\│/_\│/_\║/_\║/_\│   │/~\╎***x/~\ /_\ /_\╎/*\x***│***╎   x/~\╎***╎/~\│
2  ·╌╌╌·╌╌╌·╌╌╌·╌╌╌·   ·╌╌╌·   ·╌╌╌·╌╌╌·╌╌╌·╌╌╌·╌╌╌·╌╌╌·╌╌╌· x ·╌╌╌·╌╌╌·   ·
   ╎/_\│/_\│/_\║/_\║   │   │/_\ /*\│/_\╎/_\╎/~\╎***│...│*** /~\│   ╎*!*╎***│
3  ·═══·═══· x ·══(·)══·═══·═══·══(·)══·═══·═══·═══· x ·═══·═══·═══·═══·═══·
   ╎   │/_\│   ║/_\║/*\│***x/~\╎/_\x/_\╎/*\╎***╎   x...│***    │/_\╎   ╎/~\│
4  ·═══·═══·═══·═══·═══·═══·═══·═══·═!═·═══·═══·══(·)══· x ·═══·═══·═══·═══·
    /_\│/_\│/_\║/~\║***│...x***╎/~\│/~\╎***╎*!*╎*!*x   │***x/~\│/_\╎/_\╎/_\│
5  ·═══·═══·═══·═══·═══·═══·═══·═══·═══·═══·═══·═══· x ·═══·═══·═══·═!═·═══·
   x/_\│/_\│   ║/_\║/~\│***x/~\╎/_\│/_\     ...x...│...!   ╎   │/~\╎/_\╎/_\│
6  ·═══·═══·═══·═══· x ·═══·═══· x ·═══·═══· x · x 0═══· x ·═══·═══·═══·═══·
   ╎/_\│/_\│/_\║/_\║/_\│/~\x/_\ /_\│/*\╎    ...╎...│...x... ***│*** /~\╎/_\x
7 (·)╌╌·   ·╌╌╌·╌╌╌·╌╌╌·╌╌╌· x(·)╌╌·╌╌╌·╌╌(·)╌╌· x ·   ·╌╌╌·╌╌╌·╌╌╌· x ·╌╌╌·
   ╎/_\│   │/_\║/_\x/_\│/_\│    /~\│***╎...╎    ***x***│*!*╎***│   ╎/_\ /~\│
8  ·╌╌╌·╌╌╌·   ·   ·╌╌╌·   ·╌╌╌·╌╌╌·╌╌╌· x ·   ·╌╌╌·   ·╌╌╌·╌╌╌·╌╌╌·   ·╌╌╌·
   ╎/_\│/_\│/_\║/_\║/_\│/_\│/~\ ***│*** ...x...x   │/*\│***╎/~\│/_\╎/~\╎***│
9  ·───·───·───· x ·───·───·───·───·───·───·───·───·───·───· x ·───·───· x(·)
Tick 150: 1 villager, 0 wells
Houses: 110 of 123 standing, 35 burning
Fires put out: 0
Streets fallen: 39
Buckets: 0 drawn = 0 held + 0 thrown + 0 lost
89% of the village stands after turn 15 of 30.
