# Reviews

## 2027-01-09, of 9b36433

Two bugs, and some gaps for the owner to decide on. I found no wrong range, no missed exposure of
the kind that the program promises to find, no kept count that was hidden, and no panic.

**Tried:** about 72,000 random drafts against a model of my own, with overlapping nests and marks,
`hide:`, `keep:` and `released:`. They agreed on the exposures, the exit codes, what the plan closes
and the published figures, and publishing the output again changed nothing. Also line endings,
quotes, odd marks and labels, a table or a draft given twice, a file cut short, links, pipes, a full
disk, extreme options, and about 90 large drafts of up to seven dimensions.

### Bug 1: year-to-date tables of a rare disease take minutes

This draft has each day's count and the year to date, for 100 areas and their total. An area has a
case on 5% of days. That's 73,629 figures, and a full check within the default limit.

    awk -v D=100 -v W=365 -v P=5 'BEGIN { s = 1
      printf "nest:,area,a0"; for (a = 1; a <= D; a++) printf ",a%d", a; print ""
      for (d = 2; d <= W; d++) print "nest:,period,to" d ",to" d - 1 ",day" d
      print "mark:,<5,1,4\nhide:,<5,1,4\ntable:,Cases\narea,period,count"
      for (d = 1; d <= W; d++) { all = 0
        for (a = D; a >= 0; a--) { s = s * 16807 % 2147483647
          n = a ? s % 100 < P : all; all += n; ytd[a] += n
          print "a" a ",to" d "," ytd[a]; if (d > 1) print "a" a ",day" d "," n } } }' > draft.csv
    out/hidden-counts draft.csv

**Right:** a report in seconds. README.md gives 2 seconds for three times as many figures. With the
row `mark:,*,999999` added, so that no cell can be suggested, this draft's 9,387 exposures are
reported in 0.2 s.

**Seen:** the release build had printed nothing after 580 s, when I stopped it. With `D=50` it took
59 s. With `P=10`, `--publish` took 120 s to refuse the draft. Weekly tables are slow too:
`D=2000 W=52 P=10` took 71 s in a `stet build`.

### Bug 2: `--publish` garbles a title or label that has a line break in it

A spreadsheet saves a cell with a line break like this:

    nest:,district,County,North,"South
    (rural)"
    table:,"Cases by district
    January to June"
    district,count
    North,12
    "South
    (rural)",20

**Right:** the same words, with the line break or a space, or else a refusal with the line.
README.md says that `--publish` prints just the draft with the rule and the plan applied, with its
cells trimmed, and that it keeps titles and labels.

**Seen:** exit code 0 and no warning. The tables for the public have the replacement character,
U+FFFD, in place of each break: `table:,Cases by district�January to June` and `South�(rural),20`.
A tab or a right-to-left mark inside a cell goes the same way.

### Gaps for the owner to decide on

I saw each of these. The documents allow them, but they could hurt a user.

1. **Rows that are left out because they're 0.** With `nest:,district,County,North,South,East` and
   `hide:,<5,1,4`, a table of North 3, South 20 and County 23 is published as `<5`, 20 and 23, with
   exit code 0. East is taken as unknown. A reader who knows that empty rows are dropped, as many
   exports do, gets North exactly. Should a table be able to say that its missing rows are 0?
2. **`released:,no` means released,** since the rest of the row is ignored. `--publish` then prints
   that table's small counts as numbers, despite `hide:`, and exits with 0.
3. **Names that only look the same aren't linked.** With nests for both `0-17` and `0–17` (a dash),
   one table's `<5` and another's 3 pass with exit code 0. A dimension `age group` that's nested
   again with a no-break space, or two spaces, loses an exposure too. Only case is refused.
4. **Keeping one total can hide thousands of cells needlessly.** I took 100 × 18 × 2 × 6 × 5 with
   all totals, 30% of counts from 5 to 15, one 2 and the rest 0, and kept just the grand total.
   `--publish` hid 18,081 more cells, and exited with 0 without saying how many. A plan of 30 that I
   made by hand, with the grand total printed, passes the check.
5. **Several totals at once.** With `mark:,*,0` and `hide:,*,1,4`, this is published with the 3 as
   `*` and nothing more hidden. Rows r1 and r2, less columns c1 and c2, give the 3 exactly.

       r,c1,c2,c3,c4,C
       r1,*,*,3,9,32
       r2,*,*,9,9,38
       r3,9,9,*,*,38
       r4,9,9,*,*,38
       R,38,38,32,38,146

6. **`--publish` with no `hide:` row** prints a count of 3 with exit code 0, even if `<5` is
   declared. The published tables drop that row, so it's easy to forget in the next draft.
7. **`--max-combinations` doesn't bound memory.** A table of just 500 rows, over 3,000 tracts × 18 ×
   2 × 6 × 52, took 3.6 GB for a partial check at the default limit.

## 2027-01-09, of 05a222a

A second look at the same code, where the review above didn't look. Two more bugs, and more gaps.
The two bugs above are still open. I found no wrong range, no wrong step and no panic.

**Tried:** 30,000 random drafts of up to four tables, with overlapping nests, counts in the
millions, figures that don't add up and partial checks. I compared the ranges with the true counts,
added up each printed step, and checked each published result again as a released one. I compared
"No further hiding was found" with hiding everything by hand on 40,000 more. Also about 120 large
drafts with nested groups, rolling totals, 33,000 areas, released totals, a year of bulletins and
other marks. Last, I read the published tables as someone would who knows how they were made.

### Bug 3: a table with subtotals in four dimensions takes seven minutes

This draft has 100,000 deaths by 30 areas, 16 causes, 12 months and 12 ages. Each dimension has
groups, such as regions and quarters, and every total is printed. That's 205,632 figures, and a full
check within the default limit.

    awk -v N=100000 'function pick(n) { s = s * 16807 % 2147483647
        return int(n * (s / 2147483647) ^ 2) }
      function nest(d, w, n,  i) { printf "nest:,%s,%s", name[d], w
        for (i = 0; i < n; i++) printf ",%s", c[d, ++z[d]] = w i; print "" }
      BEGIN { s = 1; split("area cause month age", name); split("5 4 4 3", p); split("6 4 3 4", q)
        for (d = 1; d <= 4; d++) { nest(d, c[d, 0] = "x", p[d])
          for (g = 0; g < p[d]; g++) nest(d, "x" g, q[d]) }
        print "mark:,<5,1,4\nhide:,<5,1,4\ntable:,Deaths\narea,cause,month,age,count"
        while (N--) { for (d = 1; d <= 4; d++) x[d] = "x" pick(p[d]) pick(q[d])
          for (i = 0; i < 81; i++) { k = ""
            for (d = 1; d <= 4; d++) k = k substr(x[d], 1, 1 + int(i / 3 ^ (d - 1)) % 3) ","
            n[k]++ } }
        for (a = 0; a < 36; a++) for (b = 0; b < 21; b++) for (m = 0; m < 17; m++)
          for (g = 0; g < 16; g++) { k = c[1, a] "," c[2, b] "," c[3, m] "," c[4, g] ","
            print k (n[k] + 0) } }' > draft.csv
    out/hidden-counts draft.csv

**Right:** a report in seconds. README.md gives 2 seconds for as many figures. With the row
`mark:,*,999999` added, so that no cell can be suggested, this draft's 68,929 exposures are reported
in under 2 s.

**Seen:** the release build took 406 s, and `--publish` took 382 s to refuse the draft in one line.
With `N=50000` or `N=200000` the report took about 200 s. Two years of daily counts and 7-day totals
for 100 areas took 124 s. This may be bug 1 again, but it needs no year-to-date totals, so try any
cure for that one here too.

### Bug 4: a good table is refused if its first column is named like its dimension

    nest:,district,County,North,South
    nest:,Hospitalized,All,Hospitalized,Not hospitalized
    table:,Cases
    columns:,Hospitalized
    district,Hospitalized,Not hospitalized,All
    North,12,30,42

**Right:** a report, and exit code 0. No rule keeps a category from having its dimension's name, and
the same table passes with its first two columns of figures swapped.

**Seen:** exit code 2, and `line 5: this table uses Hospitalized twice`, which it doesn't. This is a
small one, since nothing leaks and renaming the dimension gets around it.

### More gaps for the owner to decide on

I saw each of these, with `mark:,<5,1,4` and `hide:,<5,1,4`. In 8 to 11, `--publish` exits with 0.

8. **The choice of cell can give the count away.** North 4, South 20, East 20 and County 44 is
   published as `<5`, `*`, 20 and 44. Had South been over 20, the program would have hidden East, as
   the smaller. So a reader who knows the program gets North exactly. I ran `--publish` on every such
   table with the other two counts from 5 to 44. Of about 4,300 with both under 38, 9% left North
   fewer than three values that would have printed the same, and 3% left it one.
9. **A ranked table keeps its order.** West 30, East 7, South 7, Hill 6, North 3 and County 53 is
   published with South as `*`, still between the 7 and the 6. So North is 3 or 4. README.md doesn't
   warn against sorting by count.
10. **A loose mark is trusted, even where `hide:` makes it tighter.** With `mark:,*,1` too, North 1,
    South 5, East 20 and County 26 is published as `<5`, `*`, 20 and 26. Every count from 1 to 4
    goes out as `<5`, so the `*` is at least 5, and North is exactly 1. Should the program take a
    `*` that it prints as not small?
11. **A mark for missing data is used to hide real counts.** With `mark:,not collected,0` and
    `mark:,*,5`, North 3, South 12, East 20 and County 35 is published with South as `not
    collected`, since that's the loosest mark. The public is told something false. Should a draft be
    able to say which marks the plan may use?
12. **A dash for zero blocks `--publish`.** With `mark:,-,0,0`, each `-` is an exposure that nothing
    closes. The zeros have to be typed as 0.
13. **Some exposures get no suggestion, though hiding a cell would close them.** Take a released
    County 8, of North 5, South 2 and East 1, where North's four towns have 2, 1, 1 and 1. Each
    town is told "No further hiding was found". Hiding North closes all four, but leaves North
    itself at 5 to 6. The tests expect this. README.md leaves out the exception, when it says that
    an exposure gets a suggestion "whenever hiding every count that can be hidden would close it".
14. **A page of one-way tables can't be published.** Nine of them, for 60 areas, 10 ages, 12 months
    and the like, have just 113 figures. Even with no small or hidden count, `--publish` exits with
    4 and asks for `--max-combinations 66992640`. At README.md's rate, that would take about 67 GB.
