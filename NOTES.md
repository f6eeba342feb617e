# Notes

## Open questions about the spec
- **Is a handover's weight always backlog difference times street capacity?** Here it is, except that
  a difference of one weighs 1 on any street. With the plain product, two villagers on a wide street
  pass one odd bucket back and forth for ever and outbid the alley beside them, so some detours
  would never deliver. The spec says that they do, and that was given priority.
- **May a busy avenue starve an alley?** Here it may, as the spec's weights imply. While fires down an
  avenue take all that it brings, an alley that branches off it can get nothing until one of them
  ends. The alternative is a weight that grows while a street waits, which would change every game.
- **Should a game outlive its terminal?** The moves are only printed on quitting, so closing the window
  loses them. The alternative is to save them in a file.
- **Do drawing and throwing count as moving?** They're taken to, which is the stricter reading.

## Rules that must always hold
1. **No bucket goes missing.** Every bucket drawn is held, was thrown on a fire or was lost in a
   collapse.
2. **No queue overfills.** Nobody holds more than 8 buckets.
3. **No bucket crosses a fallen street,** and a fallen street stays fallen.
4. **No bucket moves twice in one tick.**
5. **The heaviest handover in each neighbourhood wins, and water finds any detour that's left,** once
   heavier handovers stop taking it elsewhere.
6. **The same seed and moves replay the same game.**
7. **A tick allocates nothing,** and thousands of villagers run ten thousand ticks in seconds.

## Other rules that a player would notice
- Ties between streets are broken by an order that the seed shuffles anew in each tick. Of equally hot
  fires, a villager picks the north-west one, then north-east, south-west and south-east.
- A fire starts with a heat of 20 and gains 1 a tick, up to 60. A bucket takes away 3, and one that
  wasn't needed still counts as thrown. A house does no burning in the tick in which it's put out.
- From a heat of 30, a fire dries out the four houses across the streets from it. Each catches after
  10 to 60 ticks beside one such fire, or after 40 if it has been put out before.
- A house collapses after 60 to 100 ticks of burning in all, and falls across one of its four sides,
  chosen at random. That street isn't marked beforehand, though the house is. If that side has no
  street standing, none falls.
- Sparks hit one house in 8, over the first nine tenths of a game, and one street in 5 caves in. The
  seed fixes where and when. Nothing is rebuilt, and no villager or well is ever harmed.
- A house that's still burning when the rain comes counts as standing, and the map doesn't warn of a
  fall that the rain would prevent.
- An unattended run spreads the same bad luck over however many ticks it has, so a short run isn't the
  start of a longer one. It sizes the village so that about nine crossings in ten have a villager, and
  digs one spring in ten.
- Numbers of villagers and ticks go up to 4,294,967,295. A villager takes about 10 bytes of memory.
- While the terminal is smaller than 80 by 24, the game is paused, and its only key is `q`.
- A move on the command line that can't be made exits with 1. A bad option, or `play` with no
  terminal, exits with 2.
