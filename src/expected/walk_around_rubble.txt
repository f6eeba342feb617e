   a   b   c   d   e   f   g   h   i   j   k   l   m   n   o   p   q   r   s
1  ·───·───·───·───·───·───·───·───·───·───·───·───·───·───·───·───·───·───·
   │/~\║/_\║/_\║/_\│/_\│/_\║/_\╎/~\│***╎/~\ /_\│   │/_\│/_\╎/*\│***╎/~\╎   ║
2  ·───·───·───·───·───·───·───·───·───·───·───·───·──(·)──·───·───·───·───·
   │***║/~\║/_\║/_\│/_\│/_\║/_\╎/_\│/~\ /_\    │/_\│/*\│/_\╎   │***╎/~\╎/_\║
3  ·───·───·───·───·──(·)──·───·─!─·───· x ·───·───·───·───·───·───· x ·───·
   │/~\║/_\║/_\║/_\│/_\│/_\║/_\ /_\│/_\ /_\╎/_\│   │***│/*\╎/_\│/*\╎/_\╎/_\║
4  ·╌╌(·)╌╌·╌╌╌·╌╌╌·   ·╌╌╌·╌╌╌·╌╌╌·   ·╌╌╌·╌╌╌·╌╌╌·╌╌╌·╌╌╌·╌╌╌·╌╌╌·╌╌╌·╌╌╌·
   │/_\║/_\║/_\║/_\│   │/_\║   ╎/_\│/_\ /_\╎   │/~\│***│/~\╎/_\│/_\╎/_\╎/_\║
5  ·───·───·───· x ·───·───·───·───·───·───·───·───·───·───·──(·)x ·───·───·
   │/_\║/_\║/_\║/_\│/_\│/_\║/_\ /_\│/_\╎/_\╎/_\│/_\│   │/_\╎/_\│/_\ /_\╎/_\║
6  ·╌╌╌· x ·╌╌╌·╌!(·)╌╌·╌╌╌·   ·╌╌╌·╌╌╌·╌╌╌·╌╌╌·╌╌(·)╌╌·╌╌╌·╌╌╌·╌╌╌· x ·╌╌╌·
   │/_\║/_\║/_\║/_\│/_\│/_\║/_\╎/_\│/_\╎/_\╎/_\│/_\│/_\│/_\╎/_\│/_\x   ╎/_\║
7  ·   ·   ·╌╌╌· x ·╌╌╌·╌╌╌·  (·)╌╌·   ·   ·╌╌╌· x ·╌╌╌·╌╌╌· x[·]  ·╌╌╌·╌╌╌·
   │/_\║/_\║/_\║   │/_\│   ║/_\ /_\│/_\╎/_\╎/_\│/_\│/_\│/_\╎/_\x/_\ /_\╎   ║
8  ·╌╌╌·   ·╌╌╌·   ·╌╌╌·   ·   ·   ·╌╌╌·╌╌╌·   ·╌╌╌·╌╌╌·╌╌╌·   ·╌╌╌·╌╌╌·╌╌╌·
   │/_\!/_\║/_\║/_\│/_\│/_\║/_\    │/_\╎/_\ /_\│/_\│/_\│/_\╎/_\│/_\╎/_\╎/_\║
9  ·═══·═══·═══·═══·═══· x ·═══·═══·═══·═══·═══·═══·═!═·═══·═══6═══·═══·═══·
Tick 60: 1 villager, 1 well
Houses: 130 of 130 standing, 10 burning
Fires put out: 0
Streets fallen: 12
Buckets: 14 drawn = 6 held + 0 thrown + 8 lost
100% of the village stands after turn 6 of 30.
