# Backpressure Bucket Brigade
This is a firefighting game for the terminal. A village is burning and its streets are falling in. You
place villagers and wells, and nobody plans a route. Each villager holds a backlog of up to 8 buckets
and sees only the neighbours' backlogs, so water is pushed from full hands to empty ones, and finds its
own way around the streets that fall.

## Running it
Build the program, and start a game in a new village. It needs a terminal of at least 80 by 24.

    stet build -o tmp/brigade && PATH="$PWD/tmp:$PATH"
    brigade play

A seed chooses the village, and the same seed and moves always give the same game. `replay` prints where
they lead. This example digs a well at column k and row 7, puts villagers at k7, l7 and l6, and ends
four turns:

    brigade replay --seed 7 wk7 vk7 vl7 vl6 . . . .

It prints this map, on which the villager at l6 has been throwing water on the house to the north-west:

       a   b   c   d   e   f   g   h   i   j   k   l   m   n   o   p   q   r   s
    1  ·───·───·───·───·───·───·───·───·───·───· x ·───·───·───·───·───·───·──(·)
        /_\│/_\│/_\║/_\║/_\│   │/_\╎/_\│/_\ /_\ /_\╎/_\│/_\│/_\╎   │/_\╎/_\╎/_\│
    2  ·╌╌╌·╌╌╌·╌╌╌·╌╌╌·   ·╌╌╌·   ·╌╌╌·╌╌╌·╌╌╌·╌╌╌·╌╌╌·╌╌╌·╌╌╌·╌╌╌·╌╌╌·╌╌╌·   ·
       ╎/_\│/_\│/_\║/_\║   │   │/_\ /_\│/_\╎/_\╎/_\╎/_\│/_\│/_\ /_\│   ╎/_\╎/_\│
    3  ·═══·═══·═!═·══(·)══·═══·═══·══(·)══·═══·═══·═══·═══·═══·═══·═══·═══·═══·
       ╎   │/_\│   ║/_\║/_\│/_\│/_\╎/_\x/_\╎/_\╎/_\╎   │/*\│/_\    │/_\╎   ╎/_\│
    4  ·═══·═══·═══·═══·═══·═══·═══·═══·═══·═══·═══·══(·)══·═══·═══·═══·═══·═══·
        /_\│/_\│/_\║/_\║/_\│/_\│/_\╎/_\│/_\╎/_\╎/_\╎/_\│   │/_\x/_\│/_\╎/_\╎/_\│
    5  ·═══·═══·═══·═══·═══·═══·═══·═══·═══·═══·═══·═══·═══·═══·═══·═══·═══·═══·
       ╎/_\│/_\│   ║/_\║/_\│/_\x/_\╎/_\│/_\     /*\╎/_\│/_\│   ╎   │/_\╎/_\╎/_\│
    6  ·═══·═══·═══·═══·═══·═══·═══· x ·═══·═══·═══0═══·═══· x ·═══·═══·═══·═══·
       ╎/_\│/_\│/_\║/_\║/_\│/_\│/_\ /_\│/_\╎    /_\╎/_\│/_\│/_\ /_\│/_\ /_\╎/_\!
    7 (·)╌╌·   ·╌╌╌·╌╌╌·╌╌╌·╌╌╌·╌╌(·)╌╌·╌╌╌·╌╌[8]>╌5╌╌╌·   ·╌╌╌·╌╌╌·╌╌╌·╌!╌·╌╌╌·
       ╎/_\│   │/_\║/_\x/_\│/_\│    /_\│/_\╎/~\╎    /_\│/_\│/_\╎/_\│   ╎/_\ /_\│
    8  ·╌╌╌·╌╌╌·   ·   ·╌╌╌·   ·╌╌╌·╌╌╌·╌╌╌·╌╌╌·   ·╌╌╌·   ·╌╌╌·╌╌╌·╌╌╌·   ·╌╌╌·
       ╎/_\│/_\│/_\║/_\║/_\│/_\│/_\ /_\│/~\ ***╎/~\╎   │/_\│/_\╎/_\│/_\╎/_\╎/_\│
    9  ·───·───·───· x ·───·───·───·───·───·───·───·───·───·───·─!─·───·───·──(·)
    Tick 40: 3 villagers, 1 well
    Houses: 123 of 123 standing, 3 burning
    Fires put out: 0
    Streets fallen: 8
    Buckets: 30 drawn = 13 held + 17 thrown + 0 lost
    100% of the village stands after turn 4 of 30.

With `play` in place of `replay`, you carry on from there.

`run` needs no player. It scatters villagers and wells over a village that's large enough for them,
lets it burn for some ticks, which are the game's steps of time, and prints the totals. `--seed` chooses
another village, and `--map` draws it too.

    brigade run --villagers 4000 --ticks 10000

That prints:

    Tick 10,000: 4,000 villagers, 20 wells
    Houses: 3,145 of 3,822 standing, 0 burning
    Fires put out: 439
    Streets fallen: 2,030
    Buckets: 50,924 drawn = 26,829 held + 6,725 thrown + 17,370 lost

## Reading the map
Villagers stand at the crossings of the streets, and a `·` is a crossing with nobody on it.

    ·═══1═══0 x ·      0-8  a villager's buckets      /_\  a house
    │/*\^/~\│...╎      ( )  a spring    [ ]  a well   /~\  scorched by a neighbour
    ·╌╌[8]>╌4╌!╌·      ╌─═  carries 1, 2, 3 a tick    /*\  alight
                       >^   a handover                ***  hot enough to spread
                       !    may fall in two turns     ...  a ruin
                       x    a fallen street            +   can walk here

A street with a `!` will fall within two turns. A house with one has at most two turns of burning left
in it, and keeps the mark if it's put out. A falling house can take a street with it. Any of its four
sides may go, and that street gets no `!` of its own, so a line beside a marked house is at risk.

While you play, a villager who's underlined in orange is cut off: no unbroken line of villagers joins
them to one at a well. The line below the map describes the cursor's crossing, and the fire that a
villager there would throw at:

    l6: 6 buckets, 2 streets from a well. Fire: heat 40, 71 ticks left.

## How to play
Keep 75% of the houses standing until the rain comes, after 30 turns of 10 ticks.

Move with the arrows or `hjkl`. Dig a well at a spring with `w`, put a villager on it with `v`, and
line more up along the streets to a corner of a burning house. Space ends the turn, `u` takes back
this turn's latest placement or walk, `?` shows the legend and `q` quits. You start with 10 villagers
and 2 wells, and get 2 villagers each turn and a well every 8 turns.

Short lines deliver fastest, a young fire takes the least water, and a loop survives a cave-in.

### Walks and climbs
You can send 3 villagers a turn, with their buckets, along up to 6 streets each to an empty crossing.
`m` picks the one under the cursor and marks where they could go with `+`, and `m` on a `+` sends them.
Escape drops the pick. Someone who was placed or sent this turn can't walk until the next.

A villager who holds no buckets can climb over a fallen street, `x`. A climb counts as 3 of the walk's 6
streets, so one climb and three standing streets is a full walk, and so are two climbs. No bucket
crosses a fallen street, so a villager who holds any has to go around. If only their buckets stop a
walk, the game says `buckets can't be carried over rubble`. Where no street was ever built, there's no
way through.

### When a street goes dry
A narrow street can go dry while any wider one beside it is busy, because a villager makes one handover
a tick, and a wider street weighs more. That can last as long as fires take all that the wider one
brings, and the dry villager isn't underlined, since they aren't cut off. To get water there, give them
a second line from the well, which avoids the busy crossing. Or walk someone out of the busy line beyond
the fork, which brings more, but cuts off everyone past the gap. In this game, e7 gets nothing for 14
turns:

    brigade play --seed 649 . . wd8 vc5 vd5 vd6 vd7 vd8 ve7

With one more villager at e8, e7 has water at the end of each of them. Or wait a turn and send d6 to
e8, and e7 fills up.

### Stopping and carrying on
When you quit, the game prints its seed and moves as a command, which carries on or replays it. In a
move, `vc4` is a villager at column c and row 4, `wc4` is a well, `mc4f6` sends the villager at c4 to
f6, and `.` ends a turn.

If the window closes or the terminal hangs up, look for that command on the last line of
`brigade-games.txt`, in the folder where you started the game. Earlier games stay above it. A game with
no moves isn't saved, and nor is one that you quit.

## What happens in a tick
1. Each villager with a bucket throws one at the hottest fire beside them.
2. Fires grow and spread, and houses and streets collapse. The villagers at the ends of a street that
   falls lose their buckets.
3. Each street between two villagers is weighted by their backlog difference times its capacity,
   except that a difference of one weighs 1. A street that's heavier than all the others at both of
   its ends carries half the difference, rounded up, or its capacity if that's less.
4. Each villager at a well draws up to 2 buckets.

Steps 3 and 4 happen for the whole village at once, and together they're called a round.

## How it's made fast
- A backlog is four bits, and each is kept in a plane with that bit of everyone else's
  (src/strips.stet). The rules for a handover are written as logic gates (src/circuits.stet), which
  a processor with AVX-512 runs for 512 villagers at once (src/gates.stet, src/round.stet). Other
  processors give the same answers more slowly. src/outcome.stet says what a round does for one
  villager, and src/proofs/ has the lemmas that tie the two together.
- A tick visits only the houses that are alight, and their neighbours (src/fire.stet).
- A village is generated without listing its streets or crossings (src/roll.stet), and takes about
  10 bytes a villager.
- It uses one core, since a parallel loop may allocate and a tick mustn't.

On the machine where it was last measured, which has AVX-512, a run of 10,000 ticks took about 10 ms for
5,000 villagers, and about 0.55 s and 5.5 MB for 300,000.

## What's proved
`stet prove` shows that these hold for every village, and of the fast code itself, down to its gates.
Start reading at the claims on `Village.tick`, `Village.send_villager` and `Game.play`. src/rules.stet,
src/walks.stet and src/ways.stet define their terms.

- **No bucket goes missing.** Those drawn equal those held, thrown or lost, and only villagers hold any.
  A backlog changes only by a throw, a handover, a well, a walk or a fallen street, and never exceeds 8.
- **Buckets are lost only when a street falls,** and then the villagers at its ends lose all of theirs.
- **No street carries more than its capacity,** so nothing crosses the village's edge or a fallen street,
  even in the tick of its fall. A fallen street stays fallen, and a standing one keeps its capacity.
- **No bucket moves twice in a tick.** A villager is in one handover at most, and throws and gives no
  more than they held when the tick began.
- **The heaviest handovers win,** as step 3 says, with ties broken by the tick's order. No other street
  carries anything, and while any street weighs more than 0, at least one handover is made.
- **Just those with a bucket and a fire beside them throw,** and each bucket lands on a fire that's the
  hottest beside some thrower.
- **Fires grow, spread, go out and burn houses down at the rates in NOTES.md.** Only a blaze across the
  street or a spark lights a house, and a ruin or an empty plot never burns.
- **A walk is accepted exactly when "Walks and climbs" allows it** and the rain hasn't come, and is
  refused for its buckets exactly when they alone stop it. It moves one villager with all their buckets,
  takes none over a fallen street, and changes no other villager, and no well, street or bucket total.
- **The crossings chosen for a `+` are exactly those where the walk would be accepted,** as long as the
  picked villager may still walk this turn.
- A refused move changes nothing, and an accepted one is added to the game's moves. Making a game,
  playing a move and running a tick use no clock, file or other outside source.
- A tick allocates and frees nothing. A round never crashes, unless 2^63 buckets would have been drawn.
- The program's only use of files is the library's call that adds lines to the end of one.

## What's only tested
`stet test --thorough --scripts` checks the rest, partly by comparing whole villages in every tick with a
slow, plain version (src/plain.tests).

- Outside a round, nothing is proved not to crash. An index or count out of range would stop the program.
- The proofs are about one tick, so they don't say that water ever arrives, along a line or around a
  fallen street. The advice for a dry street is tested in the game that's shown with it.
- The proofs would allow any street to fall and any house to be sparked in any tick, or none. They would
  also allow the same tie-break in every tick, and one thrower's bucket to land on another's fire.
- Tests show that a collapsed house takes a street with it and counts as a ruin, and that a walk leaves
  the fires and the arrows alone. They also cover the other refusals, and how each is worded and shown.
- The search for the shortest way is proved. That the one for who's cut off, and how far from a well,
  starts from the right wells and avoids empty crossings and rubble is only tested.
- Tests show that the same seed and moves replay the same game, also from the printed command, and that
  known runs of up to 2 million villagers end as they always have.
- Tests show that only a hang-up saves the game, and that the file keeps what it held through a failing
  disk, a power cut and other games saving at the same time.
- Village generation is only tested, apart from its streets staying inside the village. That includes
  how long each house takes to catch and to burn down.
- So are undo, the supplies and where they may go, the length of a turn, the score, reading moves, the
  keys, when a pick is dropped, the map with its warnings and `+` marks, the printed totals and the speed.
