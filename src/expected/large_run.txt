Tick 300: 16,000 villagers, 73 wells
Houses: 6,268 of 15,421 standing, 2,545 burning
Fires put out: 626
Streets fallen: 12,261
Buckets: 33,824 drawn = 5,886 held + 23,837 thrown + 4,101 lost
