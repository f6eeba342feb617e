# Backpressure Bucket Brigade
A firefighting game for the terminal. You place villagers and wells, and nobody plans a route. Each
villager holds up to 8 buckets and sees only the neighbours' backlogs, so water is pushed from full
queues to empty ones, and finds its own way around the streets that fall in.

    stet build -o tmp/brigade && PATH="$PWD/tmp:$PATH"

    brigade play                                       # a new village, on a screen of 80 by 24
    brigade play --seed 7 wk7 vk7 vl7 vl6 . .          # carry on from these moves
    brigade replay --seed 7 wk7 vk7 vl7 vl6 . . . .    # print the map that they lead to
    brigade run --villagers 4000 --ticks 10000         # unattended, in a few milliseconds
    brigade run --villagers 250 --ticks 100 --map      # the same, and draw the village

## How to play
Keep 75% of the houses standing until the rain comes, after 30 turns of 10 ticks.

Move with the arrows or `hjkl`. Dig a well at a spring with `w`, put a villager on it with `v`, and
line more up along the streets to a corner of a burning house. Space ends the turn, `u` takes back
this turn's latest placement or walk, `?` shows the legend and `q` quits. You start with 10 villagers
and 2 wells, and get 2 villagers each turn and a well every 8 turns.

You can also send 3 villagers a turn, with their buckets, along up to 6 streets each. `m`
picks the one under the cursor and marks where they could go with `+`, and `m` on a `+` sends them.
Escape drops the pick. Someone who was placed or sent this turn can't walk until the next.

A villager who holds no buckets can climb over a fallen street, `x`. A climb counts as 3 of the walk's 6
streets, so one climb and three standing streets is a full walk, and so are two climbs. No bucket
crosses a fallen street, so a villager who holds any has to go around. If only their buckets stop a
walk, the game says `buckets can't be carried over rubble`. Where no street was ever built, there's no
way through.

    ·═══1═══0 x ·      0-8  a villager's buckets      /_\  a house
    │/*\^/~\│...╎      ( )  a spring    [ ]  a well   /~\  scorched by a neighbour
    ·╌╌[8]>╌4╌!╌·      ╌─═  carries 1, 2, 3 a tick    /*\  alight
                       >^   a handover                ***  hot enough to spread
                       !    may fall in two turns     ...  a ruin
                       x    a fallen street            +   can walk here

A street with a `!` will fall within two turns. A house with one has at most two turns of burning left
in it, and keeps the mark if it's put out. A falling house can take a street with it. Any of its four
sides may go, and that street gets no `!` of its own, so a line beside a marked house is at risk.

A villager who's underlined in orange is cut off: no unbroken line of villagers joins them to one at a
well. The line below the map describes the cursor's crossing, and the fire that a villager there would
throw at:

    l6: 6 buckets, 2 streets from a well. Fire: heat 40, 71 ticks left.

Short lines deliver fastest, a young fire takes the least water, and a loop survives a cave-in.

A narrow street can go dry while any wider one beside it is busy, because a villager makes one handover
a tick, and a wider street weighs more. That can last as long as fires take all that the wider one
brings, and the dry villager isn't underlined, since they aren't cut off. To get water there, give them
a second line from the well, which avoids the busy crossing. Or walk someone out of the busy line beyond
the fork, which brings more, but cuts off everyone past the gap. In this game, e7 gets nothing for 14
turns:

    brigade play --seed 649 . . wd8 vc5 vd5 vd6 vd7 vd8 ve7

With one more villager at e8, e7 has water at the end of each of them. Or wait a turn and send d6 to
e8, and e7 fills up.

When you quit, the game prints its seed and moves as a command, which carries on or replays it. In a
move, `vc4` is a villager at column c and row 4, `wc4` is a well, `mc4f6` sends the villager at c4 to
f6, and `.` ends a turn.

If the window closes or the terminal hangs up, look for that command on the last line of
`brigade-games.txt`, in the folder where you started the game. Earlier games stay above it. A game with
no moves isn't saved, and nor is one that you quit.

## What happens in a tick
1. Each villager with a bucket throws one at the hottest fire beside them.
2. Fires grow and spread, and houses and streets collapse. The villagers at the ends of a street that
   falls lose their buckets.
3. Each street between two villagers is weighted by their backlog difference times its capacity,
   except that a difference of one weighs 1. A street that's heavier than all the others at both of
   its ends carries half the difference, rounded up, or its capacity if that's less.
4. Each villager at a well draws up to 2 buckets.

## How it's made fast
- A backlog is four bits, and each is kept in a plane with that bit of everyone else's
  (src/strips.stet). The rules for a handover are written as logic gates (src/circuits.stet), which
  a processor with AVX-512 runs for 512 villagers at once (src/gates.stet, src/round.stet). Other
  processors give the same answers more slowly. src/outcome.stet says what a round does for one
  villager, and src/proofs/ has the lemmas that tie the two together.
- A tick visits only the houses that are alight, and their neighbours (src/fire.stet).
- A village is generated without listing its streets or crossings (src/roll.stet), and takes about
  10 bytes a villager.
- It uses one core, since a parallel loop may allocate and a tick mustn't.

With AVX-512, 10,000 ticks take about 4 ms for 5,000 villagers, and 0.27 s and 5 MB for 300,000.

## What's proved
These hold for every village, of any size, and are proved of the fast code itself, down to its gates.
The claims are on `Village.tick`, `Village.send_villager`, `Game.play` and `App.destinations`, and on the
types `Game`, `Brigade`, `Queues` and `Streets`. src/rules.stet and src/ways.stet define their terms.
The one about files is at the top of src/main.stet.

- **No bucket goes missing.** Buckets drawn always equal those held, thrown or lost, and the number
  given as held is the sum of the villagers' backlogs. Nobody but a villager holds any, and placing a
  villager or a well changes no backlog.
- **No queue holds more than 8.**
- **No street carries more than its capacity,** so no bucket is handed over the village's edge or a
  fallen street, even one that fell earlier in the same tick. A fallen street stays fallen, and a
  standing one keeps its capacity.
- **No bucket moves twice in a tick.** A villager is in one handover at most, and throws and gives no
  more than they held when the tick began. A backlog changes only by a throw, a collapse, the flows
  that its four streets report, and what a well gives.
- **The heaviest handovers win.** A street that beats the others at both of its ends, by weight and
  then by the tick's tie-break, carries what step 3 above says. Any other street carries nothing. While
  any street has a weight above 0, at least one handover is made.
- **Buckets are lost only when a street falls.** The villagers at its ends lose all of theirs.
- **Everyone who has a bucket and a fire beside them throws one,** and nobody else does. As many
  buckets land as were thrown, and each lands on a fire that's the hottest beside some thrower.
- **Fires grow, spread, go out and burn houses down at the rates in NOTES.md.** A green or a ruin never
  burns. Only a blaze across the street or a spark lights a house, but the proofs would let a spark
  hit any house in any tick.
- **A walk moves one villager and all their buckets.** Everyone else keeps their place and their
  backlog, and the wells, the streets and the bucket totals stay as they were.
- **A walk is accepted exactly when the rules allow it.** It needs a way to an empty crossing that
  counts at most 6, with each climb as 3. A turn has at most 3 walks, nobody walks in the turn in which
  they were placed or sent, and nobody walks after the rain.
- **No walk carries a bucket over a fallen street.** A villager who holds any can't climb, but can
  still walk 6 standing streets.
- **A walk is refused for its buckets exactly when they alone stop it,** which is when it isn't
  allowed, and would be if that villager held none.
- **The crossings chosen for a `+` are exactly those where the walk would be accepted,** as long as the
  picked villager may still walk this turn. That the game drops the pick before they can't, and that it
  draws the marks in the right places, are only tested.
- A round of handovers never panics, unless the count of buckets drawn would reach 2^63.
- A tick allocates and frees nothing.
- Making a game, playing a move and running a tick use no clock, file or other outside source.
- A move that's refused changes nothing, and one that's accepted is added to the game's moves.
- The program's only use of files is the library's call that adds lines to the end of one.

Only the round of handovers is proved not to crash. The rest of the program checks its indexes and
counts as it runs, and would stop if one were out of range. That this never happens is only tested.

## What's only tested
Whole villages are compared with a slow, plain version in every tick (src/plain.tests).
- Which streets fall and which houses are sparked, and when. The proofs allow any of them, or none.
- That a collapsed house takes a street with it, and is counted as a ruin.
- That each fire gets just the buckets of those who aim at it. The proofs would allow one thrower's
  bucket to land on another's fire.
- Water gets around a fallen street, and along lines of any mix of streets. The proofs are about one
  tick, and don't say that it ever arrives. A narrow street can go dry while any wider one beside it is
  busy. The advice for that in "How to play" is tested in the game that it shows.
- Which of the other reasons a refused walk gives, that a reason reaches the screen or the command line,
  and that a walk leaves the fires and the last tick's arrows alone.
- Undo, the supply of villagers and wells, where they may be placed, and that a turn is 10 ticks.
- Who is cut off, and the distance to a well on the cursor's line. The search for the shortest way is
  proved. That it starts from the right wells, and avoids empty crossings and rubble, is only tested.
- That the tie-break is shuffled in each tick. The proofs would allow the same one every time.
- The same seed and moves replay the same game, also from the printed command, and known runs of up
  to 2 million villagers end as they always have.
- That a hang-up, and no other ending, saves the line that quitting prints, and that the file keeps what
  it held, through a failing disk, a power cut and other games saving at the same time.
- Village generation, apart from its streets staying inside the village. That includes how long each
  house takes to catch and to burn down.
- The score, the map and its warnings, the printed totals, the keys, reading written moves, and the
  speed of the unattended mode.
