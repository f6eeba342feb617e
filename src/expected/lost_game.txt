   a   b   c   d   e   f   g   h   i   j   k   l   m   n   o   p   q   r   s
1  ·───·───·───·───·───·───·───· x ·───·───· x ·───·───·───· x · x ·───·──(·)
    /_\│/~\│/~\║/~\x/_\│   │...x...x... ... ...x...x...x...╎   x...╎...x...│
2  ·╌╌╌·╌╌╌·╌╌╌·╌╌╌·   ·╌╌╌·   · x · x · x · x ·╌╌╌·╌╌╌· x · x ·╌╌╌· x ·   ·
   ╎/*\│***│***║***║   │   │... ...│...x...╎...╎...│...│... ...│   ╎...╎...│
3  ·═══· x · x ·══(·)══·═══·═══· x(·)x · x · x · x · x ·═══·═══·═══·═══·═══·
   x   │***│   ║...x...x...x...x...x...x...╎...╎   x...│...    │***╎   ╎...│
4  ·═══·═══· x ·═══·═══· x ·═══· x · x · x ·═══· x(·)══· x · x ·═══·═══· x ·
    ***│***│...x...║...x...x...╎...x...╎...x...x...x   x...x...x...╎...x...│
5  ·═══·═══· x ·═══·═══· x · x ·═══·═══·═══·═══·═══· x ·═══·═══·═══· x · x ·
   x/~\│***│   ║...║...x...x...╎...│...     ...x...│...x   ╎   x...╎***x***│
6  ·═══·═══· x · x · x ·═══· x · x ·═══·═══· x · x ·═══· x ·═══· x ·═══·═══·
   ╎/_\│/~\│***║...║...x...x... ...x...x    ...x...x...x... ...x... ...╎***x
7 (·)╌╌·   · x ·╌╌╌·╌╌╌·╌╌╌· x(·)╌╌·╌╌╌·╌╌(·)╌╌· x ·   · x ·╌╌╌·╌╌╌· x ·╌╌╌·
   x/_\x   │/*\║***x***│***│    ...│...╎...╎    ...x...│...╎...x   ╎... ...│
8  ·╌╌╌·╌╌╌·   ·   ·╌╌╌·   ·╌╌╌·╌╌╌· x · x ·   ·╌╌╌·   · x ·╌╌╌·╌╌╌·   · x ·
   ╎/_\│/_\│/~\║***║***│...│... ...x... ...x...x   x...x...x...│...x...╎...│
9  ·───·───·───· x ·───·───· x ·───·───·───·───·───·───·───· x ·───· x · x(·)
Tick 300: 0 villagers, 0 wells
Houses: 31 of 123 standing, 19 burning
Fires put out: 0
Streets fallen: 113
Buckets: 0 drawn = 0 held + 0 thrown + 0 lost
The rain has come too late. 25% of the village stands, and it needed 75%.
