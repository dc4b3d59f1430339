# hidden-counts

Checks a health department's draft tables for hidden small counts that totals and overlapping
tables would give away.

It starts from what the public would see, and narrows the range of each hidden count, one total at
a time, until nothing changes. For each count that's pinned down too tightly, it shows the
arithmetic and another cell worth hiding. **A cell that survives is not guaranteed safe.**

## Running it

    stet release -o out/hidden-counts
    out/hidden-counts examples/pertussis.csv

Its report on that draft includes:

    EXPOSED: North / 0-17 / Jul-Dec is exactly 2
      Hidden as <5 on line 27, in "Children by district in the second half-year".
      Step 2: North / 0-17 / Jul-Dec is exactly 2
           12  North / 0-17 / 2026     published on line 10
        -  10  North / 0-17 / Jan-Jun  published on line 19
        =   2
      So it is exactly 2 (step 2).
      Worth hiding: North / 0-17 / 2026 (change 12 to * on line 10).

One more hidden cell is seldom enough, so the report goes on to list a set of cells to hide
together, which it has checked again. Keep the report as confidential as the counts.

| Option | Meaning |
|-|-|
| `--min-values N` | A hidden cell is exposed if fewer than N values remain possible. The default is 3. |
| `--max-combinations N` | Reason about every combination of categories, even those in no table, if there are at most N. The default is 250,000, which takes about 250 MB. Above it, only the tables' counts, the totals above them and those totals' other parts are used, and the report says so. |

Pass `-` to read the draft from standard input. The exit code is 0 if no exposure was found, 1 if
some were, 2 if the draft couldn't be checked, and 3 if its tables contradict each other.

## Writing a draft

A draft is one CSV file in UTF-8, which you can keep in a spreadsheet.

    nest:,district,County,North,South
    nest:,age,All ages,0-17,18+
    nest:,period,2026,Jan-Jun,Jul-Dec
    mark:,<5,1,4
    mark:,*,5

    table:,Cases in the first half-year
    for:,period,Jan-Jun
    columns:,age
    district,0-17,18+,All ages
    North,<5 [3],* [20],23
    South,<5,*,41

    table:,Cases in the year
    district,age,count
    County,0-17,15

| Row | Meaning |
|-|-|
| `nest:,DIMENSION,TOTAL,PART,…` | The parts make up the total, with no gap or overlap, so list them all in one row. A part can have its own nest. A second nest for the same total is another way to split it, as with age bands that overlap. Each dimension needs one overall total, even if no table prints it. |
| `mark:,SYMBOL,LOWEST,HIGHEST` | A symbol for a hidden cell, and everything a reader could tell from it. If zeros are always printed, the lowest is at least 1. Leave out the highest if there's none. |
| `table:,TITLE` | Starts a table. Its headings name the dimensions of its rows, and then its columns. It covers the whole of any dimension that it doesn't mention. |
| `for:,DIMENSION,CATEGORY` | The table covers only this category. |
| `columns:,DIMENSION` | The columns are categories of this dimension. Without it, there's one, headed `count`. |
| `note:,…` | Ignored, like a blank row. |

A figure is a whole number or a mark. You may put the true count in brackets after a mark. It's
used only to check that the draft adds up.

All of a draft's tables count the same events. To check cases and deaths together, make that a
dimension: `nest:,outcome,Cases,Died,Survived`. Include earlier releases that overlap, too, but
note that a suggestion can't tell their cells from those that you're still free to hide.

## What it doesn't catch

- Attacks that combine several totals at once, as linear programming does, or that use rates,
  percentages or local knowledge.
- Small counts that aren't marked as hidden, whether they're printed or left out of the tables.
- Every inconsistency. Give the true counts to catch more.

## What's proved and what's tested

**Proved,** for any cells, sums and printed figures: if the true counts fit the figures and add up,
each range contains its true count, and none comes out empty. Every hidden cell is judged, and
survives only if its range has at least `--min-values` values.

**Only tested,** by examples and on random releases whose reports are read back from their text:

- Reading the draft, turning its nests into cells and sums, and printing the report.
- That narrowing ends, goes as far as a plain model does, and never takes consistent tables for
  ones whose ranges would move forever.
- That each step is right, and cites only published figures, marks, earlier steps and the fact that
  no count is negative. True counts in brackets don't change the report on a consistent draft.
- That following the suggestions closes the exposures they name. They may hide more than is needed.
- That the report makes no promise of safety.

A table of 211,603 figures, with 12,992 exposures, takes about 2 seconds.
