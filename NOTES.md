# Notes

## Open questions about the spec
- **Is a handover's weight always backlog difference times street capacity?** Here it is, except that
  a difference of one weighs 1 on any street. With the plain product, two villagers on a wide street
  pass one odd bucket back and forth for ever and outbid the alley beside them, so some detours
  would never deliver. The spec says that they do, and that was given priority.
- **Do drawing and throwing count as moving?** They're taken to, which is the stricter reading.

## Rules that must always hold
1. **No bucket goes missing.** Every bucket drawn is held, was thrown on a fire or was lost in a
   collapse.
2. **No queue overfills.** Nobody holds more than 8 buckets.
3. **No bucket crosses a fallen street.**
4. **No bucket moves twice in one tick.**
5. **The heaviest handover in each neighbourhood wins, and water finds any detour that's left.**
6. **The same seed and moves replay the same game.**
7. **A tick allocates nothing,** and thousands of villagers run ten thousand ticks in seconds.
