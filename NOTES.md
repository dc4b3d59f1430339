# Notes

## Open questions about the spec

None.

## Rules that must always hold

1. If the tables are consistent, every range is in whole numbers and contains the true count. If the
   checker finds that they contradict each other, I get the contradiction and no ranges.
2. The steps of an exposure use only what would be published, and their arithmetic is right. That
   goes for a count that no table lists too.
3. If adding and subtracting ranges, one total at a time, pins a hidden cell down, I'm told. With
   a `hide:` row, the same goes for a small count that no table lists, unless the released tables
   alone say as much. Above `--max-combinations`, I'm told that an exposure may have been missed.
4. A cell that survives is never described as safe.
5. Exit code 0 means that the check was full and found no exposure. With `--publish`, that's said of
   the printed tables.
6. If I hide the suggested cells, the exposures that they were said to close are gone.
7. No suggestion names a count that a released table prints as a number, or a kept count, which is
   one that a table with a `keep:` row gives as a number.
8. With a `hide:` row, no suggestion uses any other mark that fits a small count.
9. `--publish` refuses a draft that doesn't say which counts are small. Whenever it refuses a draft,
   standard output stays empty.
10. Whatever `--publish` prints:
    - is true of my counts, and passes a full check with the same options and the `hide:` row put
      back;
    - holds no note, no true count in brackets, and no small count as a number that no released
      table printed;
    - has every kept count as its number, in each table that gave it as one;
    - has titles, labels and marks as I typed them, apart from white space.

## Other rules that a user would notice

**Reading a draft**

- Names of dimensions, categories and marks have to match exactly, apart from white space.
  Keywords and the heading `count` may be in any case. Only a keyword may end in a colon.
- A second spelling of a dimension or a category is refused at the first `nest:` row that has it.
  Case is Unicode's, so `straße` and `STRASSE` are refused too.
- A nest is refused if its parts count a category twice, or if a category is inside itself.
- A blank cell in a table is a mistake, and not a zero. So is a count that has a sign or a
  separator, or that doesn't fit in a signed 64-bit integer.
- A `released:` row's numbers are in ASCII digits, and its two separators needn't be the same.

**The report**

- Large hidden cells are held to `--min-values` too, since one that covers for a small count is
  useless once it can be worked out.
- A count that's hidden in one table and published in another is exposed. It may be suggested where
  it's published, even if the table that hid it is released. If it's kept, the exposure gets no
  suggestion.
- Exposed counts that no table lists come in the order of the nests' categories, if the check is
  full. A partial check works out what the released tables alone say from the same totals as the
  rest, so it may take an old leak for a new one.
- Steps are numbered through the whole report. Each is printed once, and later ones cite it.
- A row that zeros share is named like `7,968 parts`. A step's total never joins one, and nor does a
  0 that comes from a mark or from an earlier step.
- Only the first contradiction is reported. If it needed the true counts, the report says so.

**The plan**

- Of the marks that it may use, a suggestion takes the loosest that fits the count. A count that
  none of them fits isn't suggested.
- Suggestions favor counts that aren't zero or at the very end of their mark, then those that pair
  up with cells that are hidden already, then those with room on both sides, then smaller ones.
- The search for a plan stops after a fixed amount of work, so a draft gets the same plan on every
  machine. It then hides the totals above what's still exposed, and searches as long again. If it
  hasn't finished by then, it hides the totals again and drops those of its cells that are exposed
  themselves. If that isn't enough, it suggests every count that it may.
- A plan that passes five times the plain plan's length, however its search ended, keeps those of
  its earliest cells that protect each other, and hides the totals above the exposures that are
  left. If that isn't enough, it's the plain plan.
- Needless cells are dropped from any plan, unless its length times the number of cells is over
  2,000,000.

**Publishing**

- `--publish` prints a `released:` row's date, each cell that's hidden already, and every figure
  that it doesn't hide, as it was typed, even `007`. Only a true count in brackets is taken off.
- A character that `--publish` refuses is reported before any other mistake, apart from bad CSV or
  an unknown keyword. A `�` that I typed myself is published.
