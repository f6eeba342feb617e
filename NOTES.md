# Notes

## Rules that must always hold
1. **No bucket or villager goes missing.** Every bucket drawn is held, was thrown on a fire or was lost
   in a collapse. A walk moves one villager with all their buckets, and changes nobody else's backlog.
2. **No queue overfills.** Nobody holds more than 8 buckets.
3. **No bucket crosses a fallen street,** even in a walker's hands, and a fallen street stays fallen.
4. **No bucket moves twice in one tick.** Drawing and throwing count as moving.
5. **The heaviest handover in each neighbourhood wins, and water finds any detour that's left,** once
   heavier handovers stop taking it elsewhere.
6. **The same seed and moves replay the same game,** and so does the line that's saved from a closed
   window. Saving it never harms what's already in the file.
7. **A tick allocates nothing,** and thousands of villagers run ten thousand ticks in seconds.
8. **No walk counts more than 6, with each climb over a fallen street counted as 3.** Nobody walks
   twice in a turn, and no turn has more than 3 walks.
9. **The crossings marked `+` are exactly those where the walk would be accepted.**
10. **A refused walk changes nothing, and is refused for its buckets exactly when they alone stop it.**
    Otherwise `no street leads there` means that the villager has no way of any length, and
    `that's too far to walk` that each of their ways counts more than 6. For one who holds buckets, a
    fallen street is no way.

## Other rules that a player would notice
### Fires and handovers
- A fire starts with a heat of 20 and gains 1 a tick, up to 60. A bucket takes away 3, and one that
  wasn't needed still counts as thrown. A house does no burning in the tick in which it's put out.
- From a heat of 30, a fire dries out the four houses across the streets from it. Each catches after
  10 to 60 ticks beside one such fire, or after 40 if it has been put out before.
- A house collapses after 60 to 100 ticks of burning in all. The side that it falls across is chosen at
  random, and if that side has no street standing, none falls.
- Sparks hit one house in 8, over the first nine tenths of a game, and one street in 5 caves in. The
  seed fixes where and when. Nothing is rebuilt, and no villager or well is ever harmed.
- A house that's still burning when the rain comes counts as standing, and the map doesn't warn of a
  fall that the rain would prevent.
- Ties between streets are broken by an order that the seed shuffles anew in each tick. Of equally hot
  fires, a villager picks the north-west one, then north-east, south-west and south-east.

### Walks and the screen
- A walk may use a street that's marked `!`, which counts as 1, and may pass or end beside a fire.
  Digging a well under a villager doesn't stop them from walking in that turn.
- While a turn is being shown a tick at a time, `v`, `w` and `m` skip to its end, and act on the village
  as it is then. After the rain, the verdict stays in place of any refusal.
- The legend takes the place of the bucket totals and the keys until `?` is pressed again. The game can
  be played with it open, and it doesn't drop a pick.
- A key that's typed straight after Escape counts, so Alt with a key is Escape and then that key.
- While the terminal is smaller than 80 by 24, the game is paused, and its only key is `q`.

### Saving
- A game is saved if it gets SIGHUP, or if its terminal has gone when it ends, whatever other signal
  comes too. A turn that's still being shown is saved as played, and a game whose moves were all taken
  back has none to save. If the file's last line has no newline, it gets one first.
- A save that fails says nothing. It gives up if another program keeps the file locked for 3 seconds.
  Nothing is saved if, after SIGHUP, the terminal stays open but takes no output for 2 seconds.

### The command line
- An unattended run sizes the village so that about nine crossings in ten have a villager, and digs one
  spring in ten. It spreads the same bad luck over however many ticks it has, so a short run isn't the
  start of a longer one.
- Numbers of villagers and ticks go up to 4,294,967,295.
- A move on the command line that can't be made exits with 1. A bad option, or `play` with no
  terminal, exits with 2.
