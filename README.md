# Backpressure Bucket Brigade
A firefighting game for the terminal. You place villagers and wells, and nobody plans a route. Each
villager holds up to 8 buckets and sees only the neighbours' backlogs, so water is pushed from full
queues to empty ones, and finds its own way around the streets that fall in.

    stet build -o tmp/brigade && PATH="$PWD/tmp:$PATH"

    brigade play                                       # a new village, on a screen of 80 by 24
    brigade play --seed 7 wk7 vk7 vl7 vl6 . .          # carry on from these moves
    brigade replay --seed 7 wk7 vk7 vl7 vl6 . . . .    # print the map that they lead to
    brigade run --villagers 4000 --ticks 10000         # unattended, in about a tenth of a second
    brigade run --villagers 250 --ticks 100 --map      # the same, and draw the village

## How to play
Keep 75% of the houses standing until the rain comes, after 30 turns of 10 ticks.

Move with the arrows or `hjkl`. Dig a well at a spring with `w`, put a villager on it with `v`, and
line more up along the streets to a corner of a burning house. Space ends the turn, `u` takes back
one of this turn's placements and `q` quits. You start with 10 villagers and 2 wells, and get 2
villagers each turn and a well every 8 turns. They stay where they're put.

    ·═══1═══0 x ·      0-8  a villager's buckets      /_\  a house
    │/*\^/~\│...╎      ( )  a spring    [ ]  a well   /~\  scorched by a neighbour
    ·╌╌[8]>╌4╌!╌·      ╌─═  carries 1, 2, 3 a tick    /*\  alight
                       >^   a handover                ***  hot enough to spread
                       !    falls within two turns    ...  a ruin
                       x    a fallen street

Short lines deliver fastest, a young fire takes the least water, and a loop survives a cave-in.

When you quit, the game prints its seed and moves as a command, which carries on or replays it. In a
move, `vc4` is a villager at column c and row 4, `wc4` is a well, and `.` ends a turn.

## What happens in a tick
1. Each villager with a bucket throws one at the hottest fire beside them.
2. Fires grow and spread, and houses and streets collapse. The villagers at the ends of a street that
   falls lose their buckets.
3. Each street between two villagers is weighted by their backlog difference times its capacity,
   except that a difference of one weighs 1. A street that's heavier than all the others at both of
   its ends carries half the difference, rounded up, or its capacity if that's less.
4. Each villager at a well draws up to 2 buckets.

Each step is a few loops over lists of bytes, which compile to vector code (src/brigade.stet and
src/fire.stet).

## What's proved
- Buckets drawn always equal those held, plus those counted as thrown or lost. That a thrown bucket
  lands on a fire, and that one is lost only in a collapse, are only tested.
- No queue holds more than 8 buckets, and a round of handovers never tries to overfill or overdraw
  one.
- Handovers move buckets only along streets, and no more than a street's capacity, which a collapse
  sets to 0. That it stays 0 is only tested.
- A villager takes part in at most one handover in a round, so no bucket crosses two streets. That a
  bucket isn't also drawn or thrown in the same tick is only tested.
- A tick allocates and frees nothing.
- A move that's refused changes nothing, and one that's accepted is added to the game's moves.

## What's only tested
- The heaviest handovers win, and fires spread and go out as described. Both are compared with slow,
  plain versions.
- Water gets around a fallen street, and along lines of any mix of streets.
- The same seed and moves replay the same game.
- Village generation, the score, the map, the keys, and the speed of the unattended mode.
