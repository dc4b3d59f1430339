# Notes

## Open questions about the spec

- **How tight is "too tightly"?** The spec gives no number. A hidden cell counts as exposed when
  fewer than 3 values remain possible, and `--min-values` changes that.
- **Are large hidden counts protected too?** Every hidden cell is held to the same rule, since one
  that was hidden to cover for a small count is useless once it can be worked out.
- **What does a reader know about a hidden cell?** Whatever its mark says, such as "1 to 4" for
  `<5`. The draft has to declare that, and nothing is assumed beyond it.

## Rules that must always hold

1. If the tables are consistent, every range is in whole numbers and contains the true count.
2. The steps of an exposure use only what would be published, and their arithmetic is right.
3. If adding and subtracting ranges, one total at a time, pins a hidden cell down, I'm told.
4. A cell that survives is never described as safe.
5. If the checker finds that my tables contradict each other, I get the contradiction and no ranges.
6. If I hide the suggested cells, the exposures that they were said to close are gone.
