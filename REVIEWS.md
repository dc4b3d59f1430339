# Reviews

## 2027-01-09, of 9b36433

Two bugs, and some gaps for the owner to decide on. I found no wrong range, no missed exposure of
the kind that the program promises to find, no kept count that was hidden, and no panic.

**Tried:** about 72,000 random drafts against a model of my own, with overlapping nests and marks,
`hide:`, `keep:` and `released:`. They agreed on the exposures, the exit codes, what the plan closes
and the published figures, and publishing the output again changed nothing. Also line endings,
quotes, odd marks and labels, a table or a draft given twice, a file cut short, links, pipes, a full
disk, extreme options, and about 90 large drafts of up to seven dimensions.

### Bug 1: year-to-date tables of a rare disease take minutes

This draft has each day's count and the year to date, for 100 areas and their total. An area has a
case on 5% of days. That's 73,629 figures, and a full check within the default limit.

    awk -v D=100 -v W=365 -v P=5 'BEGIN { s = 1
      printf "nest:,area,a0"; for (a = 1; a <= D; a++) printf ",a%d", a; print ""
      for (d = 2; d <= W; d++) print "nest:,period,to" d ",to" d - 1 ",day" d
      print "mark:,<5,1,4\nhide:,<5,1,4\ntable:,Cases\narea,period,count"
      for (d = 1; d <= W; d++) { all = 0
        for (a = D; a >= 0; a--) { s = s * 16807 % 2147483647
          n = a ? s % 100 < P : all; all += n; ytd[a] += n
          print "a" a ",to" d "," ytd[a]; if (d > 1) print "a" a ",day" d "," n } } }' > draft.csv
    out/hidden-counts draft.csv

**Right:** a report in seconds. README.md gives 2 seconds for three times as many figures. With the
row `mark:,*,999999` added, so that no cell can be suggested, this draft's 9,387 exposures are
reported in 0.2 s.

**Seen:** the release build had printed nothing after 580 s, when I stopped it. With `D=50` it took
59 s. With `P=10`, `--publish` took 120 s to refuse the draft. Weekly tables are slow too:
`D=2000 W=52 P=10` took 71 s in a `stet build`.

### Bug 2: `--publish` garbles a title or label that has a line break in it

A spreadsheet saves a cell with a line break like this:

    nest:,district,County,North,"South
    (rural)"
    table:,"Cases by district
    January to June"
    district,count
    North,12
    "South
    (rural)",20

**Right:** the same words, with the line break or a space, or else a refusal with the line.
README.md says that `--publish` prints just the draft with the rule and the plan applied, with its
cells trimmed, and that it keeps titles and labels.

**Seen:** exit code 0 and no warning. The tables for the public have the replacement character,
U+FFFD, in place of each break: `table:,Cases by district�January to June` and `South�(rural),20`.
A tab or a right-to-left mark inside a cell goes the same way.

### Gaps for the owner to decide on

I saw each of these. The documents allow them, but they could hurt a user.

1. **Rows that are left out because they're 0.** With `nest:,district,County,North,South,East` and
   `hide:,<5,1,4`, a table of North 3, South 20 and County 23 is published as `<5`, 20 and 23, with
   exit code 0. East is taken as unknown. A reader who knows that empty rows are dropped, as many
   exports do, gets North exactly. Should a table be able to say that its missing rows are 0?
2. **`released:,no` means released,** since the rest of the row is ignored. `--publish` then prints
   that table's small counts as numbers, despite `hide:`, and exits with 0.
3. **Names that only look the same aren't linked.** With nests for both `0-17` and `0–17` (a dash),
   one table's `<5` and another's 3 pass with exit code 0. A dimension `age group` that's nested
   again with a no-break space, or two spaces, loses an exposure too. Only case is refused.
4. **Keeping one total can hide thousands of cells needlessly.** I took 100 × 18 × 2 × 6 × 5 with
   all totals, 30% of counts from 5 to 15, one 2 and the rest 0, and kept just the grand total.
   `--publish` hid 18,081 more cells, and exited with 0 without saying how many. A plan of 30 that I
   made by hand, with the grand total printed, passes the check.
5. **Several totals at once.** With `mark:,*,0` and `hide:,*,1,4`, this is published with the 3 as
   `*` and nothing more hidden. Rows r1 and r2, less columns c1 and c2, give the 3 exactly.

       r,c1,c2,c3,c4,C
       r1,*,*,3,9,32
       r2,*,*,9,9,38
       r3,9,9,*,*,38
       r4,9,9,*,*,38
       R,38,38,32,38,146

6. **`--publish` with no `hide:` row** prints a count of 3 with exit code 0, even if `<5` is
   declared. The published tables drop that row, so it's easy to forget in the next draft.
7. **`--max-combinations` doesn't bound memory.** A table of just 500 rows, over 3,000 tracts × 18 ×
   2 × 6 × 52, took 3.6 GB for a partial check at the default limit.
