#!/bin/sh
# Runs the unattended mode of the built program, $PROGRAM, at the size that the spec asks for.
set -eu

timeout 10 "$PROGRAM" run --villagers 5000 --ticks 10000 > first
timeout 10 "$PROGRAM" run --villagers 5000 --ticks 10000 > second
cat first
cmp first second
grep -q '^Tick 10,000: 5,000 villagers' first

# The books balance, and the run was a real fight: some buckets went each way.
set -- $(grep '^Buckets' first | tr -cd '0-9 ')
test "$1" -eq $(($2 + $3 + $4))
test "$2" -gt 0
test "$3" -gt 0
test "$4" -gt 0
