   a   b   c   d   e   f   g   h   i   j   k   l   m   n   o   p   q   r   s
1  ·╌╌╌·╌╌╌0╌╌╌0 x ·   ·   ·   · x ·   ·╌╌╌·   ·   ·   ·╌╌╌·╌╌╌· x · x ·╌╌╌·
   ╎/~\║***║...x...x...╎...╎...x...║...│/_\│/_\│   ║/_\║/_\║/_\╎   ╎/_\╎   ╎
2  · x ·───· x 0───0 x 0 x 0───0───0 x 7───·───·───·───·───·───·───·───·───·
   ╎/_\║   ║***║...x...x   x...║   ║   │/_\│/_\│/_\║/_\║   ║   ╎/_\x   ╎/_\
3  ·╌╌╌·╌╌╌·╌╌╌1   0 x 0╌╌╌0   0   ·   7╌╌╌· x(·)x ·   ·   ·╌╌╌·   ·╌╌╌·   ·
   ╎/_\x/~\║***^***x... ***╎/*\║/_\║/_\│/_\│/_\│/_\x/_\║/_\║/_\╎/_\╎   x/_\╎
4 (·)  ·╌╌╌·╌╌╌0   0╌╌╌0╌╌╌0 x 0╌╌╌·   7╌╌╌7╌╌╌·╌╌╌· x ·╌╌╌·  (·)x ·╌╌╌·╌╌╌·
   ╎/_\║/_\║/~\║/~\╎*** ***╎/*\║/_\║/_\│/_\│/_\x   ║   ║/_\║/_\ /_\╎   x/*\╎
5  ·╌╌╌·   ·╌╌╌3╌╌╌0╌╌╌0╌╌╌0 x 1╌<╌4╌╌[8]╌╌6 x · x ·   8╌╌╌· x · x ·╌╌╌·╌╌╌0
   x   ║   x/_\^   ╎...╎*** ...║/_\║/_\x/_\x/_\x/_\║   ║/_\║/_\ /_\╎/_\ /_\╎
6  ·───·──[8]──2───0 x 0 x 0───0───·───· x 0───·───·───8 x · x · x ·───1─>─1
   ╎/_\x/_\x/_\║    ...╎...x...║   ║...x...│/_\│/_\║/_\^/_\║/_\╎   x/_\╎/_\╎
7  ·═══·═══·═══4 x · x 0══(·)x 0═══0═══0 x · x 4═══4 x[8]══8 x ·═══· x 4═══·
   x/_\x/_\║/_\║/_\ ...╎...╎...x...║...x...│   x/_\║/_\║/_\║/_\╎/_\╎/_\^/_\╎
8  ·   ·╌╌╌·╌╌╌·╌╌╌· x 0 x 0╌╌╌0   0 x 0╌╌╌·   ·╌╌╌·   8╌╌╌·╌╌╌·   ·   4╌╌╌·
   ╎/_\║/_\║/_\x/_\╎   ╎...x...x...x...│...x   │/_\║/_\║/_\║/_\ /_\╎/_\╎/_\x
9  ·╌╌╌·╌╌╌· x ·╌╌╌·╌╌╌·╌╌╌·   ·╌╌╌·╌╌╌·   ·╌╌╌·╌╌╌·   ·   · x ·   ·╌╌╌7╌<[8]
Tick 300: 61 villagers, 4 wells
Houses: 91 of 120 standing, 11 burning
Fires put out: 18
Streets fallen: 73
Buckets: 601 drawn = 138 held + 432 thrown + 31 lost
The rain has come. 75% of the village stands, and you have saved it!
