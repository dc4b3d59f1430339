# hidden-counts

A health department hides small counts in its tables to protect the people behind them. But totals
and overlapping tables can give those counts away. This program checks a draft of your tables for
that before you publish them.

It starts from what the public would see, and narrows the range of each hidden count, one total at
a time, until nothing changes. A count that's pinned down too tightly is *exposed*. For each of
those, the report shows the arithmetic and another cell worth hiding. The program can also hide your
small counts and those cells for you, and print the tables to publish. **A cell that survives the
check is not guaranteed safe.**

## A first example

Build the program from the project's top folder, with the Stet toolchain.

    stet release -o out/hidden-counts

**1. Write a draft.** It's a CSV file with your plain counts, such as `examples/districts.csv`:

    nest:,district,County,North,South,West
    mark:,<5,1,4
    hide:,<5,1,4

    table:,Cases by district
    district,count
    North,3
    South,20
    West,45
    County,68

The `nest:` row says that North, South and West add up to County. The `mark:` row says that a reader
takes `<5` to mean 1 to 4. The `hide:` row says that counts from 1 to 4 are small, and go out as
`<5`.

**2. Check it.**

    out/hidden-counts examples/districts.csv

Hiding North's 3 isn't enough, since anyone can subtract the other districts from the county. The
program prints this report, and exits with 1. Keep the report as confidential as the counts.

    1 of 1 hidden cell was narrowed to fewer than 3 possible values.
    Exposed small counts that no table lists: 0
    Cells are named by district.

    EXPOSED: North is exactly 3
      Hidden as <5 on line 7, in "Cases by district".
      Step 1: North is exactly 3
           68  County  published on line 10
        -  20  South   published on line 8
        -  45  West    published on line 9
        =   3
      So it is exactly 3 (step 1).
      Worth hiding: South (change 20 to * on line 8).

    Suggested: hide 1 more cell.
      South  change 20 to * on line 8
    The mark * is new, and means at least 5. Declare it with the row  mark:,*,5
    After that, this check finds no exposure.

    This is not a guarantee of privacy. The check adds and subtracts ranges, one total at a time.
    Stronger methods, other releases or local knowledge may still narrow the hidden counts.

**3. Publish it.**

    out/hidden-counts --publish examples/districts.csv

This hides both North and South, checks the result, and exits with 0. It prints these tables on
standard output, which you can redirect to a file, and the report's last two lines on standard
error.

    nest:,district,County,North,South,West
    mark:,<5,1,4
    mark:,*,5

    table:,Cases by district
    district,count
    North,<5
    South,*
    West,45
    County,68

## How far you can rely on it

It's proved that each range contains the true count if your figures and nests are right, and that
each step's arithmetic is right. On every run, the program checks that hiding its suggested cells
closes the exposures that they're said to close. Before `--publish` prints anything, it reads its
own tables back and checks them again. Reading your CSV file and writing the report's text are only
tested. "What's proved and what's tested" below has the details.

A reader with a stronger method or with local knowledge may still work out a hidden count, so read
"Limits" below before you publish. The rest of this page is for reference.

## Options and exit codes

    out/hidden-counts [OPTIONS] DRAFT

Give `-` as the draft to read it from standard input.

| Option | Meaning |
|-|-|
| `--publish` | Print the tables to publish, in place of the report. See "Publishing" below. |
| `--min-values N` | A hidden cell is exposed if fewer than N values remain possible. The default is 3. |
| `--max-combinations N` | Reason about every combination of categories, even those in no table, if there are at most N. The default is 250,000, which takes about 250 MB. Above it, the tables' counts, the totals above them and those totals' parts are always used, and up to N other combinations. Such a partial check can miss an exposure. The report says so, and gives the least N for a full check, unless that's too large for the option. |

| Exit code | Meaning |
|-|-|
| 0 | The check was full, and found no exposure. |
| 1 | The check found an exposure. |
| 2 | The draft couldn't be checked. |
| 3 | The tables contradict each other. |
| 4 | The check was partial, and found no exposure. |

## Writing a draft

A draft is one CSV file in UTF-8, which you can keep in a spreadsheet.

    nest:,district,County,North,South
    nest:,age,All ages,0-17,18+
    nest:,period,2026,Jan-Jun,Jul-Dec
    mark:,<5,1,4
    mark:,*,5
    hide:,<5,1,4

    table:,Cases in the first half-year
    for:,period,Jan-Jun
    columns:,age
    district,0-17,18+,All ages
    North,<5 [3],* [20],23
    South,<5,*,41

    table:,Cases in the year
    district,age,count
    County,0-17,15

| Row | Meaning |
|-|-|
| `nest:,DIMENSION,TOTAL,PART,…` | The parts make up the total, with no gap or overlap, so list them all in one row. A part can have its own nest. A second nest for the same total is another way to split it, as with age bands that overlap. Each dimension needs one overall total, even if no table prints it. Dimensions whose names differ only in upper and lower case are refused, and so are such categories of one dimension. |
| `mark:,SYMBOL,LOWEST,HIGHEST` | A symbol for a hidden cell, and everything a reader could tell from it. If zeros are always printed, the lowest is at least 1. Leave out the highest if there's none. |
| `hide:,SYMBOL,LOWEST,HIGHEST` | Counts from the lowest to the highest are *small*. Each one that's printed as a number is read as this mark, with its true count in brackets, unless a released table prints that cell as a number. The mark has to fit every small count, and may be looser, as in `hide:,*,1,4`. A draft has at most one such row. |
| `table:,TITLE` | Starts a table. Its headings name the dimensions of its rows, and then its columns. It covers the whole of any dimension that it doesn't mention. |
| `for:,DIMENSION,CATEGORY` | The table covers only this category. |
| `columns:,DIMENSION` | The columns are categories of this dimension. Without it, there's one, headed `count`. |
| `released:,DATE` | The table is already public, so no count that it prints as a number is suggested, even where a new table prints it too. It's checked like any other. The date may be left out, and nothing else may be in the row. It's three numbers joined by `-`, `/` or `.`, such as `2026-07-15` or `7/15/2026`. It isn't checked further, so a future one still means released. |
| `keep:` | Each count that the table gives as a number has to go out as that number. See "Figures that you have to print" below. Nothing else may be in the row. |
| `note:,…` | Ignored, like a blank row. |

`for:`, `columns:`, `released:` and `keep:` go between `table:` and the headings.

Each run of white space inside a cell is read as one space, including line breaks, tabs and no-break
spaces. Line numbers still count the file's lines. The report shows any other control character or
direction mark as `�`.

A figure is a whole number or a mark. You may put the true count in brackets after a mark. It's
used only to check that the draft adds up.

Nest each band in the finer ones that make it up. If one table has 0-17 and another has 0-4 and
5-17, write `nest:,age,0-17,0-4,5-17`. Two ways to split all ages don't say that by themselves.

All of a draft's tables count the same events. To check cases and deaths together, make that a
dimension: `nest:,outcome,Cases,Died,Survived`. Include earlier releases that overlap, too, and
give each of their tables a `released:` row.

## The report and its plan

A cell is named by its category in each dimension. The three tables of `examples/pertussis.csv`
overlap, and its report includes:

    EXPOSED: North / 0-17 / Jul-Dec is exactly 2
      Hidden as <5 on line 28, in "Children by district in the second half-year".
      Step 2: North / 0-17 / Jul-Dec is exactly 2
           12  North / 0-17 / 2026     published on line 11
        -  10  North / 0-17 / Jan-Jun  published on line 20
        =   2
      So it is exactly 2 (step 2).
      Worth hiding: North / 0-17 / 2026 (change 12 to * on line 11).

In a step, five or more parts that are published as 0 share one row, and so do five or more that
count as 0 only because no count is negative.

One more hidden cell is seldom enough, so the report goes on to list a set of cells to hide
together, which it has checked again. That set is the *plan*. An exposure that would remain even if
every count that may be suggested were hidden gets no suggestion, and the report says so.

The plan prefers small counts to totals, up to a point. The *plain plan* is every printed total
above an exposed cell, at any height, that may be suggested and that a mark fits. Wherever that
closes the same exposures and opens none, the suggested plan is at most five times as long. In a
large draft with subtotals, the search turns to the totals after a few seconds, so the plan may be
longer than it needs to be.

With a `hide:` row, a suggestion uses only that row's mark, or a mark that fits no small count.
Every small count goes out as the row's mark, so a reader knows that any other isn't small. If each
mark that it may use has a highest count, it can propose a new one for all counts above those. Its
symbol is the first of `*`, `**` and so on that no mark has.

## Counts that no table lists

July's bulletin and the year's table give away the second half-year, even if no table prints it.
With a `hide:` row, a combination of categories that no table lists is exposed if all of these hold:

- Fewer than `--min-values` values remain.
- All of them are small.
- The released tables alone would leave it more values, so an old leak isn't reported.

The report's second line counts these. They come after the hidden cells' exposures, and say
`Listed in no table.` They count for the exit code, the plan and its bound, and are never listed as
survivors. A dimension that no table breaks down isn't examined.

## Figures that you have to print

Give a table the row `keep:`, and each count that it gives as a number is *kept*. It goes out as
that number, there and in every other table that gives the same cell as a number, and the plan is
chosen from the other cells. To keep just a few figures of a large table, repeat them in a small
table of their own, which is published too.

    table:,Children in South
    for:,district,South
    keep:
    age,count
    0-17,14

- The table is checked like any other. A mark in it stays a mark, and keeps nothing.
- With a `hide:` row, a small count can't be kept unless a released table prints it as a number. The
  draft is refused with exit code 2 and the line, with or without `--publish`. Type its mark there,
  or leave it out of that table.
- An exposure that only hiding a kept count would close remains, so `--publish` exits with 1.
- Keeping a total above an exposure can make the plan far longer, just as releasing it can.

## Publishing

    out/hidden-counts --publish examples/pertussis.csv > public.csv

This prints the draft with its `hide:` rule and the whole suggested plan applied, and gives the
report's closing caution on standard error. True counts in brackets go, and so do `hide:`, `keep:`,
`note:` and blank rows. The other rows keep their order, with an empty line before each table, and a
new mark's row follows the last `mark:` row. White space is tidied, and keywords are in lower
case.

The draft has to have a `hide:` row, since nothing else says which counts are small. Without one,
`--publish` exits with 2, and says so unless there's a mistake with a line to report.

Titles, labels and marks go out as you typed them, apart from white space. If a row that would be
printed has a control character or a direction mark, `--publish` exits with 2 and the line where
that row starts.

The result is also the start of your next draft. Put the `hide:` row back, and give each table that
went out a `released:` row.

Exit code 0 says that a full check finds no exposure in the printed tables. Otherwise nothing is
printed, and one line on standard error says why. The code is 2 or 3 as above. Failing those, it's 1
if an exposure would remain after the plan, and the line names the first. Failing that, it's 4.

If the released tables alone give away a cell that any table hides, even one of their own,
`--publish` exits with 1 for as long as that cell is in the draft. You have to deal with it by hand.
Only a count that no table lists is excused as an old leak.

## Limits

A draft can pass the check and still give a count away:

- The check uses one total at a time. It misses attacks that combine several at once, as linear
  programming does, or that use rates, percentages or local knowledge.
- A row that you left out for being 0 is taken as unknown, though a reader may know better. Type
  those zeros in.
- Nests aren't inferred, so an exposure that depends on one that you didn't write is missed.
- Names that only look alike aren't linked. If your nests have both `0-17` with a hyphen and `0–17`
  with a dash, they're taken as different categories.
- A reader who knows how the program chooses cells, or who sees a table sorted by count, may narrow
  a hidden count further.
- A mark that you typed means just what you declared, though a reader may know more. If `*` is
  declared as at least 1, but every count from 1 to 4 is `<5`, a reader knows that `*` is at
  least 5.
- Without a `hide:` row, suggestions choose from all of your marks. So a suggested mark may say more
  than it's declared to, as that `*` does, and a mark for missing data, such as `not collected`, may
  be suggested for a real count.
- Without a `hide:` row, a small count isn't reported unless it's marked as hidden, whether it's
  printed or left out of the tables.
- `--publish` keeps titles and labels, along with anything confidential in them.
- Not every inconsistency is found. Give the true counts to catch more.

Some drafts are hard to check or to publish:

- A release with more combinations than `--max-combinations` gets a partial check, which can miss an
  exposure and never exits with 0. Adding a table can take a release over the limit.
- Many one-way tables can have too many combinations to publish, since every category of each is
  crossed with those of the others. Nine tables with about 100 figures in all can have over 60
  million.
- `--max-combinations` doesn't bound the memory of a partial check. A table of 500 rows, over five
  dimensions of which one has 3,000 tracts, took over 3 GB at the default limit.
- A mark that means exactly 0, such as a dash, blocks `--publish`, since each one is an exposure
  that nothing closes. Type those zeros as 0.
- A table is refused if its first column of figures is named like its dimension. Put another column
  first, or rename the dimension.

## What's proved and what's tested

The proofs start from the nests, marks and figures as they were read, and stop at the results that
the report is written from. They cover every run that reaches a verdict, so not `--help` or a
mistake in the options. Tables are *consistent* if some counts fit every figure and add up as the
nests say. A count that no table lists is taken as unknown, so the proofs don't cover a reader who
knows that a missing row means 0.

### Proved

- **Each range contains its true count,** if your figures and nests are right.
- **Consistent tables are never said to contradict each other,** if any true counts in brackets are
  right too.
- **The totals used are those of the nests.** None is made up, and none above a count in your
  tables is left out. A full check examines every combination of the categories, for the
  dimensions that some table breaks down.
- **No two dimensions have names that differ only in upper and lower case,** and nor have two
  categories of one dimension.
- **A `hide:` rule hides just the small counts** that no released table prints as numbers, with a
  mark that fits them. If one of those is kept, and only then, the rule refuses the draft instead.
- **Narrowing doesn't stop early.** At the end, adding and subtracting ranges in any one of those
  totals narrows nothing further. A hidden cell is exposed if fewer than `--min-values` values are
  left, and only then.
- **An examined count that no table lists is exposed** if it meets the three conditions in "Counts
  that no table lists", and only then. The ranges from the released tables alone also contain the
  true counts, and are narrowed to the end.
- **A report comes with exit code 0 only if the check was full** and nothing is exposed.
- **Each step's arithmetic is right.** It uses the other cells of one total, at the ends of the
  ranges given by the printed figures, by no count being negative, or by earlier steps. The steps
  end at the ranges.
- **True counts in brackets never reach an exposure.** Once they've been read, they're kept apart
  from the figures, and unless there's a contradiction, the report is made without them.
- **A contradiction among the printed figures,** once found, is reported in place of the ranges.
- **Hiding the suggested cells closes every exposure that was found,** but those said to remain, and
  opens no new one. Each suggested mark fits its count. The program checks its plan again on every
  run, and the proof is that it returns only a plan that passed.
- **No suggested cell is a kept count, or one that a released table prints as a number.**
- **With a `hide:` row, no suggestion uses any other mark that fits a small count.**
- **`--publish` writes nothing unless the draft has a `hide:` row.**
- **`--publish` writes only tables that passed the check under "Checked at run time",** and exits
  with 0 only once they're written. That check covers the nests and figures, and not the wording of
  titles and labels.

### Only tested

These are tested by examples, and on random releases whose reports are read back from their text.
Those vary the nests, the marks, the `hide:` and `keep:` rows, `--min-values` and the tables'
layout.

- The draft is read rightly. That includes telling true counts from published ones, which tables are
  released, which counts are kept, and what the `hide:` row says.
- A release within `--max-combinations` gets a full check. A larger one keeps to the limit, and its
  report says so and gives the least limit that would do.
- The report's text is right in which steps it prints, their order and their numbers, the lines that
  they cite, the zeros that share a row, and the changes that it asks for. A test follows each step
  of every exposure and contradiction, using only the draft.
- True counts that don't add up are reported.
- Narrowing and the search for suggestions both end.
- An exposure gets a suggestion whenever hiding every count that can be hidden would close it. A
  count that would then be exposed itself can't be hidden.
- No one suggested cell is needless in a small release, and a lone exposure in a two-way table gets
  at most 15.
- A plan is at most five times as long as a plain plan that works. Where the plain plan doesn't, as
  when a total above the exposure is released or kept, a plan can run to thousands of cells.
- A search that's cut short closes the same exposures, and keeps to that bound.
- `keep:` changes nothing in a report but its suggestions.
- The report makes no promise of safety.
- `--publish` prints just the draft with the rule and the plan applied, and no note or `keep:` row.
  It refuses only the drafts that it should, with the right code and line.
- Published titles, labels and marks are as you typed them, apart from white space.

### Checked at run time

- On every call, `--publish` reads its tables back from their text, with the `hide:` row put back,
  before it prints them. They have to pass a full check with the same options, be true of any counts
  that the draft is true of, and hold no true count in brackets and no small count as a number that
  no released table printed. Each kept count has to be its number, in every table that gave it as
  one. If they didn't pass, it would panic.
- A total that doesn't fit in 64 bits stops the check with exit code 2.

It isn't proved that the program never panics, which exits with 101 and prints no report or tables.

## Speed

A table of 211,603 figures, with 12,992 exposures, takes about 2 seconds to check or to publish.
Subtotals take longer: about 7 seconds for 205,632 figures with groups in four dimensions, and 2
for 73,629 daily and year-to-date counts. `slow/subtotals.sh` times more drafts of those kinds.
