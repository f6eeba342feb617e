#!/bin/sh
# A seed gives the same run as it always has. These are checksums of what the first version of the
# program printed, map and all, and they cover sizes that are too large for the other tests.
# This takes seconds with `stet test --thorough --scripts`, but minutes on a development build.
set -eu

while read -r expected arguments; do
  actual=$("$PROGRAM" run $arguments --map | cksum | cut -d ' ' -f 1)
  test "$actual" = "$expected" || { echo "this run has changed: $arguments"; exit 1; }
done <<END
2487792197 --seed 1 --villagers 2030
1383647552 --seed 77 --villagers 4310
4213711102 --seed 200 --villagers 8000
2720803829 --seed 3 --villagers 14000 --ticks 3000
673275280 --seed 4 --villagers 15000 --ticks 3000
2828343545 --seed 1 --villagers 300000
3006919692 --seed 5 --villagers 2000000 --ticks 60
3932804197 --seed 6 --villagers 40000 --ticks 150
491179569 --seed 7 --villagers 30 --ticks 1000000
2139533996 --seed 8 --villagers 1 --ticks 300
3481197215 --seed 9 --villagers 0 --ticks 0
END
