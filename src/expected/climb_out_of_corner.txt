   a   b   c   d   e   f   g   h   i   j   k   l   m   n   o   p   q   r   s
1  ·───·───·───· x ·───· x ·───·───·───·───·───· x ·───·───·───·───·───·───·
   ╎/_\ /_\│   ╎/~\╎/*\╎/_\ /_\╎/_\ /_\║/_\│/_\│/_\╎/_\║/_\ /_\╎/_\│/_\│/_\╎
2  ·╌╌╌·   ·╌╌╌·╌╌╌·╌╌╌·╌╌╌·   ·╌╌╌·   ·╌╌╌·   ·   ·╌╌╌·╌╌╌·╌╌╌·   ·╌╌╌·╌╌╌·
   ╎/_\╎/_\│/~\ ***╎***╎   ╎   ╎/_\    ║/_\│/_\│/_\ /_\║   ╎/_\╎/_\│/_\│/_\╎
3  ·───·──(·)──·───·───·───·───·───·──(·)──·───·──(·)──·───·───·───·───·──(·)
   ╎/_\ /_\│   ╎/~\ /~\x/_\╎    /_\ /_\║/_\│/~\│/_\╎/_\║/_\ /_\╎/_\│   │   ╎
4  ·═══·═══·═══·═══·═══·═══·═══·═══·═══· x ·═!═·═══·═══·═══·═══·═══·═══·═══·
   ╎/_\╎/_\│/_\╎/_\ /_\ /_\╎/_\╎/_\ /_\║   │***│/~\╎/_\║/_\╎/_\ /_\x/_\│/_\╎
5  ·   ·╌╌╌·╌╌╌·╌╌╌·   ·╌╌╌·╌╌╌·   ·╌╌╌·╌╌╌·╌╌╌·╌╌╌·╌╌╌·╌╌╌·╌╌╌·╌╌╌·╌╌╌·╌╌╌·
   ╎/_\╎/_\│/_\╎/_\ /_\ /_\╎/_\╎/_\╎   ║*!*│***x/~\ /_\!/_\╎/_\╎/_\│   !/_\╎
6  ·╌╌╌·   ·╌╌╌·╌╌╌·   ·   ·╌╌╌·  (·)╌╌·╌╌╌·╌╌╌·╌╌╌·   ·╌╌╌·   ·╌╌╌·╌╌╌·   ·
       ╎/_\│   ╎/_\╎/*\╎/_\╎/_\    ╎/_\║   │***│/~\ /_\║/_\╎/_\x/_\│/_\│/*\
7  ·───·───·───·───·───·───·───·───·───· x ·───·───·──(·)──·───·───·───· x ·
    /_\╎/_\│/_\╎   ╎*** /~\ /_\ /_\╎/_\║/_\│/~\│/_\╎   ║/_\╎/_\ /_\│   │/_\╎
8  ·───·───·──(·)──·───·───·───·───·───·───·───·───·───·───·───·───·───·───0
   x/_\╎   │    *** *** /*\╎/_\╎/_\╎/_\║/_\│/_\│/_\╎/_\║/_\╎/_\╎/_\│/_\│   x
9  · x ·╌╌╌·╌╌╌·   ·╌╌╌·╌╌╌·   ·   ·╌╌╌·╌╌╌·╌╌╌·╌╌╌·╌╌╌·╌╌╌·╌╌╌·╌╌╌·   ·  (·)
Tick 70: 1 villager, 0 wells
Houses: 122 of 122 standing, 13 burning
Fires put out: 0
Streets fallen: 13
Buckets: 0 drawn = 0 held + 0 thrown + 0 lost
100% of the village stands after turn 7 of 30.
