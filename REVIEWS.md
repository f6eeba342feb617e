# Reviews

## 2027-01-07, at c716d68: no bug found
### For the owner to decide
NOTES.md names each of these gaps, so none is counted as a bug, but a player could be hurt by them.

1. **A villager who's walled in with buckets still can't be sent out.**
   `replay --seed 71 . . . . . . ws9 vs9 . ms9s8` is refused with `no street leads there`. Without
   `ws9`, the same walk is accepted. The refusal keeps SPEC.md's rule that no bucket crosses a fallen
   street, but it leaves part of the ticket's complaint standing. A villager on a well holds buckets
   after one tick, no move puts them down, and nothing on the screen says that they're the reason.
2. **A villager on an alley can go without water for a third of a game or more.** After
   `replay --seed 649 . . wd8 vc5 vd5 vd6 vd7 vd8 ve7` and each of 14 more turns, e7 holds nothing. It's
   two streets from the well, and its neighbour d7 holds 4 or 5 after 13 of them. The busy street here
   is a lane, where NOTES.md speaks only of avenues. The screen doesn't mark such a villager, since they
   aren't cut off.
3. **Closing the window loses the game.** The moves are printed on a hang-up too, but only to the
   terminal that has just gone, and `play > FILE` is refused.

### What was tried
- The given cases. All match, but for the two in examples.jsonl that turns.jsonl replaces.
- 600 random whole games through `replay`, with about 108,000 walks, most of them near the limit of 6.
  A separate search of the printed map gave the same answer and the same reason for each, including
  about 3,500 that needed a climb. No walk changed anything else. The totals always matched the map,
  every `!` street fell in time, and every ruin had been marked.
- `play` in a real terminal: 240 picks in 30 resumed games, checking the `+` marks, the cursor's line,
  the longest walk, undo and the printed command. Also keys during a turn's playback and after the
  rain, odd keys, a paste, shrinking the window, and TERM, HUP, INT and QUIT, which all print the moves.
- 1,366 runs with `--map`, of 0 to 524,289 villagers and 0 to 10,000 ticks, whose totals all matched
  their maps. Three runs printed the same under valgrind, which has no AVX-512.
- 200 million villagers (2 ticks, 77 s, 2.1 GB) and 100 million ticks (1 villager, 17 s). The limit of
  4,294,967,295 villagers wasn't tried, since it needs over 40 GB.
- Seeds and counts at and past their limits, and empty, joined and non-UTF-8 moves.

## 2027-01-07, at d60710e: no bug found in a second look
### For the owner to decide
The three gaps above still stand, since no code has changed. NOTES.md names this one too.

4. **A street with no `!` can fall and cut a line.** After
   `replay --seed 3 . . . . . . . . . . wn2 vn2 vn3`, the street from n2 to n3 is unmarked. One `.`
   later the house beside it has fallen across it, a bucket is lost, and n3 is cut off. The house was
   marked, but neither the legend nor README.md's "How to play" says that a house takes a street with it.

### What was tried
The first review checked walks, and the map between turns. This one looked inside the turns.
- 10,910 ticks as `play` shows them in a real terminal, in 60 games by a bot that fights the fires,
  against a separate model written from README.md and NOTES.md. Each fire's heat followed the buckets
  aimed at it, through 775 fires put out. The losses, the scorch marks, the underlining of those who
  are cut off, and each turn's news were right too. In the 7,332 ticks where the map showed the width of
  every street in use, so were the arrows, the backlogs and the draws. The model followed 35 games to
  the rain, of which the bot won 17. It left the other 25 at a quiet turn that drew fewer frames than
  ticks, and checked only that turn's last map.
- 366 moves taken back in those games, several at a time. The screen always matched `replay`.
- The ticket's promise that nothing else changes, against a build of 47df686. 100 random games with
  3,734 walks printed the same in every turn, and runs of 5,000 and 300,000 villagers were as fast.
- Whether water reaches everyone: 300 runs of a million ticks. Of 25,479 villagers who ended joined to
  a well, three held 7 buckets and the rest held 8.
- 20,000 games with no move but `.`. None stopped early or was won, and the best kept 57%.
- Ctrl-Z, `bg` and `fg`, also during a playback and a pick, and `kill` on a suspended game, which
  prints the moves. `play` with no seed, with piped input or output, and with `TERM=dumb`, `NO_COLOR`
  or the C locale.
- The limit of 4,294,967,295 ticks (1 villager, 12 minutes), and `--map` for 8 million villagers (under
  10 s for 0, 1 or 100 ticks). The limit of villagers was tried only under a cap of 6 GB, where it
  stops and says that it ran out of memory.
