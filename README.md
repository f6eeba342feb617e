# Backpressure Bucket Brigade
A firefighting game for the terminal. You place villagers and wells, and nobody plans a route. Each
villager holds up to 8 buckets and sees only the neighbours' backlogs, so water is pushed from full
queues to empty ones, and finds its own way around the streets that fall in.

    stet build -o tmp/brigade && PATH="$PWD/tmp:$PATH"

    brigade play                                       # a new village, on a screen of 80 by 24
    brigade play --seed 7 wk7 vk7 vl7 vl6 . .          # carry on from these moves
    brigade replay --seed 7 wk7 vk7 vl7 vl6 . . . .    # print the map that they lead to
    brigade run --villagers 4000 --ticks 10000         # unattended, in a few milliseconds
    brigade run --villagers 250 --ticks 100 --map      # the same, and draw the village

## How to play
Keep 75% of the houses standing until the rain comes, after 30 turns of 10 ticks.

Move with the arrows or `hjkl`. Dig a well at a spring with `w`, put a villager on it with `v`, and
line more up along the streets to a corner of a burning house. Space ends the turn, `u` takes back
one of this turn's placements and `q` quits. You start with 10 villagers and 2 wells, and get 2
villagers each turn and a well every 8 turns. They stay where they're put.

    ·═══1═══0 x ·      0-8  a villager's buckets      /_\  a house
    │/*\^/~\│...╎      ( )  a spring    [ ]  a well   /~\  scorched by a neighbour
    ·╌╌[8]>╌4╌!╌·      ╌─═  carries 1, 2, 3 a tick    /*\  alight
                       >^   a handover                ***  hot enough to spread
                       !    falls within two turns    ...  a ruin
                       x    a fallen street

Short lines deliver fastest, a young fire takes the least water, and a loop survives a cave-in.

When you quit, the game prints its seed and moves as a command, which carries on or replays it. In a
move, `vc4` is a villager at column c and row 4, `wc4` is a well, and `.` ends a turn.

## What happens in a tick
1. Each villager with a bucket throws one at the hottest fire beside them.
2. Fires grow and spread, and houses and streets collapse. The villagers at the ends of a street that
   falls lose their buckets.
3. Each street between two villagers is weighted by their backlog difference times its capacity,
   except that a difference of one weighs 1. A street that's heavier than all the others at both of
   its ends carries half the difference, rounded up, or its capacity if that's less.
4. Each villager at a well draws up to 2 buckets.

## How it's made fast
- A backlog is four bits, and each is kept in a plane with that bit of everyone else's
  (src/strips.stet). The rules for a handover are written as logic gates (src/circuits.stet), which
  a processor with AVX-512 runs for 512 villagers at once (src/queues.stet). Other processors give
  the same answers more slowly.
- A tick visits only the houses that are alight, and their neighbours (src/fire.stet).
- A village is generated without listing its streets or crossings (src/roll.stet), and takes about
  10 bytes a villager.
- It uses one core, since a parallel loop may allocate and a tick mustn't.

With AVX-512, 10,000 ticks take about 4 ms for 5,000 villagers, and 0.27 s and 5 MB for 300,000.

## What's proved
- The rule for one handover never overfills or overdraws a queue, and moves no more than the
  street's capacity, so it moves nothing at a capacity of 0.
- The gates follow the rules, for any backlogs and capacity. They put two streets in the order of
  their weights, and offer the buckets that the rule for a handover gives. They add those to a queue
  or take them from it, top it up at a well to no more than 8, and count what was drawn. A throw
  takes exactly one bucket. That the gates are given the right neighbours and capacities is only
  tested.
- A collapse records its street's capacity as 0. That handovers then keep off it is only tested.
- Every bucket that's counted as thrown is aimed at a burning house.
- A tick allocates and frees nothing.
- A move that's refused changes nothing, and one that's accepted is added to the game's moves.

## What's only tested
- Across a whole village: buckets drawn equal those held, thrown or lost, no queue holds more than
  8, no street carries more than it can, and no bucket moves twice in a tick. A bucket is lost only
  in a collapse.
- The heaviest handovers win, and fires spread and go out as described. Both are compared with slow,
  plain versions, and so is every tick of whole villages (src/plain.tests).
- Water gets around a fallen street, and along lines of any mix of streets.
- The same seed and moves replay the same game, and known runs of up to 2 million villagers print
  what they always have.
- Village generation, the score, the map, the keys, and the speed of the unattended mode.
