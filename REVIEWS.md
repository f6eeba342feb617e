# Reviews

## 2027-01-07, at c716d68: no bug found
### For the owner to decide
NOTES.md names each of these gaps, so none is counted as a bug, but a player could be hurt by them.

1. **A villager who's walled in with buckets still can't be sent out.**
   `replay --seed 71 . . . . . . ws9 vs9 . ms9s8` is refused with `no street leads there`. Without
   `ws9`, the same walk is accepted. The refusal keeps SPEC.md's rule that no bucket crosses a fallen
   street, but it leaves part of the ticket's complaint standing. A villager on a well holds buckets
   after one tick, no move puts them down, and nothing on the screen says that they're the reason.
2. **A villager on an alley can go without water for a third of a game or more.** After
   `replay --seed 649 . . wd8 vc5 vd5 vd6 vd7 vd8 ve7` and each of 14 more turns, e7 holds nothing. It's
   two streets from the well, and its neighbour d7 holds 4 or 5 after 13 of them. The busy street here
   is a lane, where NOTES.md speaks only of avenues. The screen doesn't mark such a villager, since they
   aren't cut off.
3. **Closing the window loses the game.** The moves are printed on a hang-up too, but only to the
   terminal that has just gone, and `play > FILE` is refused.

### What was tried
- The given cases. All match, but for the two in examples.jsonl that turns.jsonl replaces.
- 600 random whole games through `replay`, with about 108,000 walks, most of them near the limit of 6.
  A separate search of the printed map gave the same answer and the same reason for each, including
  about 3,500 that needed a climb. No walk changed anything else. The totals always matched the map,
  every `!` street fell in time, and every ruin had been marked.
- `play` in a real terminal: 240 picks in 30 resumed games, checking the `+` marks, the cursor's line,
  the longest walk, undo and the printed command. Also keys during a turn's playback and after the
  rain, odd keys, a paste, shrinking the window, and TERM, HUP, INT and QUIT, which all print the moves.
- 1,366 runs with `--map`, of 0 to 524,289 villagers and 0 to 10,000 ticks, whose totals all matched
  their maps. Three runs printed the same under valgrind, which has no AVX-512.
- 200 million villagers (2 ticks, 77 s, 2.1 GB) and 100 million ticks (1 villager, 17 s). The limit of
  4,294,967,295 villagers wasn't tried, since it needs over 40 GB.
- Seeds and counts at and past their limits, and empty, joined and non-UTF-8 moves.
