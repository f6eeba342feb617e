 2─>─3───4 x 6───·───5─>─6
 x/_\║/_\^/_\║/_\│/_\│/_\│
 ·───3 x 3───7─<[8]──6─>─6
 │/_\║/_\ /_\║/_\│/_\│/_\│
 0   3   5╌╌╌5╌╌╌5╌╌╌· x 4
 │/_\x/_\v/_\║/_\│/_\│/_\v
 ·───0 x 6 x 5 x 4─>─4──(4)
 x/_\v/_\ /_\x/_\x/_\│/_\│
 1───1───2─<─1───1───2 x 2
 │/_\║/_\╎/_\x/_\│/_\x   │
 1╌╌╌·╌╌╌· x(0)x ·   1╌╌(2)
 │/_\║/_\ ...║/_\│/_\v/_\│
 ·╌╌╌0   0╌╌╌·╌╌╌2╌╌╌2╌╌╌2
Tick 120: 40 villagers, 1 well
Houses: 34 of 35 standing, 0 burning
Fires put out: 4
Streets fallen: 16
Buckets: 239 drawn = 124 held + 74 thrown + 41 lost
