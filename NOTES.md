# Notes

## Open questions about the spec

None.

## Rules that must always hold

1. If the tables are consistent, every range is in whole numbers and contains the true count.
2. The steps of an exposure use only what would be published, and their arithmetic is right. That
   goes for a count that no table lists too.
3. If adding and subtracting ranges, one total at a time, pins a hidden cell down, I'm told. With
   a `hide:` row, the same goes for a small count that no table lists, unless the released tables
   alone say as much. Above `--max-combinations`, I'm told that an exposure may have been missed.
4. A cell that survives is never described as safe.
5. If the checker finds that my tables contradict each other, I get the contradiction and no ranges.
6. If I hide the suggested cells, the exposures that they were said to close are gone.
7. Exit code 0 means that the check was full and found no exposure. With `--publish`, that's said of
   the printed tables.
8. No suggestion names a count that a released table prints as a number.
9. Whatever `--publish` prints is true of my counts, and passes a full check with the same options
   and the `hide:` row put back.
10. It never holds a note, a true count in brackets, or a small count as a number that no released
    table printed.
11. If `--publish` refuses a draft, standard output stays empty.
12. No suggestion names a kept count, which is one that a table with a `keep:` row gives as a number.
13. Whatever `--publish` prints has every kept count as its number, in each table that gave it as one.
14. `--publish` prints nothing unless my draft says which counts are small.
15. With a `hide:` row, no suggestion uses any other mark that fits a small count.
16. Published titles, labels and marks are as I typed them, apart from white space.

## Other rules that a user would notice

- A hidden cell is pinned down too tightly if fewer than 3 values remain possible, unless
  `--min-values` gives another number.
- Large hidden cells are held to that too, since one that covers for a small count is useless once
  it can be worked out.
- A reader knows just what a mark says about a hidden cell, such as "1 to 4" for `<5`.
- Nests aren't inferred. `All,0-17,18+` and `All,0-4,5-17,18+` don't link 0-17 to 0-4 and 5-17
  unless All or 18+ is known.
- Without a `hide:` row, only marked cells are reported, and not a small count that's printed or
  that no table lists.
- Exposed counts that no table lists come in the order of the nests' categories, if the check is
  full. A partial check works out what the released tables alone say from the same totals as the
  rest, so it may take an old leak for a new one.
- A `released:` row's numbers are in ASCII digits, and its two separators needn't be the same.
- `--publish` prints a `released:` row's date, and every figure that it doesn't hide, as it was
  typed, even `007`. It doesn't change a cell that's hidden already to a looser mark.
- A character that `--publish` refuses is reported before any other mistake, apart from bad CSV or
  an unknown keyword. A `�` that I typed myself is published.
- Names of dimensions, categories and marks have to match exactly, apart from white space.
  Keywords and the heading `count` may be in any case. Only a keyword may end in a colon.
- Two spellings of a dimension, or of a category in one dimension, are refused at the first `nest:`
  row with the second. Case is Unicode's, so `straße` and `STRASSE` are refused too.
- A blank cell in a table is a mistake, and not a zero. So is a count with a sign or a separator.
- A nest is refused if its parts count a category twice, or if a category is inside itself.
- A count that's hidden in one table and published in another is exposed. If it's kept, that
  exposure gets no suggestion, and the mark isn't changed to the number.
- A kept count isn't public yet, so what it gives away is never excused as an old leak.
- Steps are numbered through the whole report. Each is printed once, and later ones cite it.
- A row that zeros share is named like `7,968 parts`. A step's total never joins one, and nor does a
  0 that comes from a mark or from an earlier step.
- Only the first contradiction is reported. If it needed the true counts, the report says so.
- Of the marks that it may use, a suggestion takes the loosest that fits the count. A count that
  none of them fits isn't suggested.
- Suggestions favor counts that aren't zero or at the very end of their mark, then those that pair
  up with cells that are hidden already, then those with room on both sides, then smaller ones.
  Needless ones are dropped, unless their number times the number of cells is over 2,000,000.
- A plan that passes five times the plain plan's length keeps those of its earliest cells that
  protect each other, and hides the totals above the exposures that are left. If that isn't enough,
  it's the plain plan. Needless cells are dropped from either, as above.
- The search for a plan stops after a fixed amount of work, so a draft gets the same plan on every
  machine. It then hides the totals above what's still exposed, and searches as long again. If it
  hasn't finished by then, it hides the totals again and drops those of its cells that are exposed
  themselves. If that isn't enough, it suggests every count that it may. The bound still applies.
- An exposure that would remain even if every count that may be suggested were hidden gets no
  suggestion, and says so.
- A count that a released table hid may be suggested where a new table prints it, unless it's kept.
- Counts and their totals have to fit in a signed 64-bit integer, or the draft isn't checked.
