#!/bin/sh
# A seed gives the same run as it always has. These are checksums of what's printed, map and all,
# and they cover sizes that are too large for the other tests.
# This takes seconds with `stet test --thorough --scripts`, but minutes on a development build.
set -eu

while read -r expected arguments; do
  actual=$("$PROGRAM" run $arguments --map | cksum | cut -d ' ' -f 1)
  test "$actual" = "$expected" || { echo "this run has changed: $arguments"; exit 1; }
done <<END
1663657281 --seed 1 --villagers 2030
3492110481 --seed 77 --villagers 4310
3112785622 --seed 200 --villagers 8000
2310687112 --seed 3 --villagers 14000 --ticks 3000
3199322828 --seed 4 --villagers 15000 --ticks 3000
2624342519 --seed 1 --villagers 300000
384070080 --seed 5 --villagers 2000000 --ticks 60
253817710 --seed 6 --villagers 40000 --ticks 150
491179569 --seed 7 --villagers 30 --ticks 1000000
2139533996 --seed 8 --villagers 1 --ticks 300
3481197215 --seed 9 --villagers 0 --ticks 0
END
