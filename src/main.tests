// These tests run the real main on a simulated machine.
import server/scenarios { CommandResult, run_command }
import ./fixtures { area_table }

fn run(arguments: Str, draft: [u8]) -> CommandResult {
  var outcome = CommandResult {}
  scenarios.run(main, autostart: false, files: [("draft.csv", draft)], () => {
    outcome = run_command(arguments, input: draft.utf8_lossy())
  })

  outcome
}

// The report and its exit codes.

// This one spells out the closing caution, which the others name.
test "an exposure is reported with its steps, and exits with 1" with scenarios {
  outcome = run(each("draft.csv", "-"), area_table + "North,<5\nSouth,20\nCounty,23")
  expect outcome.exit_code == 1 and outcome.stderr == ""
  expect outcome.stdout == """
    1 of 1 hidden cell was narrowed to fewer than 3 possible values.
    Cells are named by area.

    EXPOSED: North is exactly 3
      Hidden as <5 on line 5, in "Cases".
      Step 1: North is exactly 3
           23  County  published on line 7
        -  20  South   published on line 6
        =   3
      So it is exactly 3 (step 1).
      Worth hiding: South (change 20 to * on line 6).

    Suggested: hide 1 more cell.
      South  change 20 to * on line 6
    The mark * is new, and means at least 5. Declare it with the row  mark:,*,5
    After that, this check finds no exposure.

    This is not a guarantee of privacy. The check adds and subtracts ranges, one total at a time.
    Stronger methods, other releases or local knowledge may still narrow the hidden counts.

    """
}

test "survivors get their ranges and no promise, and exit with 0" with scenarios {
  expect run("draft.csv", area_table + "North,<5\nSouth,<5\nCounty,6") == CommandResult {
    stdout: """
      0 of 2 hidden cells were narrowed to fewer than 3 possible values.
      Cells are named by area.

      Not pinned down by these deductions:
        North  2 to 4
        South  2 to 4

      {report.caution}
      """,
  }
}

test "a wrong total is shown in place of any ranges, and exits with 3" with scenarios {
  expect run("draft.csv", area_table + "North,<5\nSouth,20\nCounty,30") == CommandResult {
    exit_code: 3,
    stdout: """
      The tables contradict each other or their nesting, so no ranges can be given.
      Cells are named by area.

      INCONSISTENT: no count fits County
        Step 1: County is at most 24
              4  North  at most: marked <5 on line 5
          +  20  South  published on line 6
          =  24
        So it is at least 30 (published on line 7) and at most 24 (step 1).

      """,
  }
}

test "a wrong total that only the small counts show exits with 3 too" with scenarios {
  draft = "nest:,area,County,North,South\nmark:,<5,1,4\nhide:,<5,1,4\ntable:,Cases\n"
    + "area,count\nNorth,2\nSouth,3\nCounty,6\n"
  expect run("draft.csv", draft) == CommandResult {
    exit_code: 3,
    stdout: """
      The tables contradict each other or their nesting, so no ranges can be given.
      Cells are named by area.

      INCONSISTENT: no count fits County
        Step 1: County is exactly 5
             2  North  published on line 6
          +  3  South  published on line 7
          =  5
        So it is at least 6 (published on line 8) and at most 5 (step 1).

      This showed only with the true counts in brackets, which are called published above.

      """,
  }

  expect run("--publish --max-combinations 2 draft.csv", draft) == CommandResult {
    exit_code: 3,
    stderr: "hidden-counts: draft.csv: the tables contradict each other or their nesting. "
      + "Leave out --publish to see how\n",
  }
}

test "a draft that can't be checked exits with 2" with scenarios {
  cases: List<(Text, List<u8>, Text)> = [
    ("gone.csv", [], "no such file or folder"),
    ("draft.csv", [0xff], `it isn't UTF-8. Save it as "CSV UTF-8"`),
    ("draft.csv", concat([area_table, "East,1"]), `line 5: no nest: of area has "East"`),
    (
      "draft.csv",
      concat([area_table, "North,{Int.max_value()}\nSouth,1"]),
      "its counts are too large to add up",
    ),
  ]

  (name, draft, message) = cases[each(0..4)]
  expect run(name, draft)
    == CommandResult { exit_code: 2, stderr: "hidden-counts: {name}: {message}\n" }
}

// Options.

test "the options" with scenarios {
  draft = area_table + "North,<5\nSouth,<5\nCounty,6"
  match each(0..6) {
    0 => expect run("draft.csv --min-values 4", draft).exit_code == 1
    1 => expect run("draft.csv --min-values 1", draft).exit_code == 2
    2 => expect run("draft.csv --max-combinations 2", draft).stdout.contains("only its own counts")
    3 => expect run("draft.csv --max-combinations {1 << 56}", draft).exit_code == 0
    4 => expect run("draft.csv --max-combinations {(1 << 56) + 1}", draft).exit_code == 2
    else => expect run("--help", draft).stdout.contains("--min-values")
  }
}

test "--min-values sets how many values have to remain" with scenarios {
  expect run("--min-values 4 -", area_table + "North,<5\nSouth,<5\nCounty,6\n") == CommandResult {
    exit_code: 1,
    stdout: """
      2 of 2 hidden cells were narrowed to fewer than 4 possible values.
      Cells are named by area.

      EXPOSED: North is 2 to 4
        Hidden as <5 on line 5, in "Cases".
        Step 1: North is at least 2
             6  County  published on line 7
          -  4  South   at most: marked <5 on line 6
          =  2
        So it is at least 2 (step 1) and at most 4 (marked <5 on line 5).
        Worth hiding: County (change 6 to * on line 7).

      EXPOSED: South is 2 to 4
        Hidden as <5 on line 6, in "Cases".
        Step 2: South is at least 2
             6  County  published on line 7
          -  4  North   at most: marked <5 on line 5
          =  2
        So it is at least 2 (step 2) and at most 4 (marked <5 on line 6).
        Worth hiding: County (change 6 to * on line 7).

      Suggested: hide 1 more cell.
        County  change 6 to * on line 7
      The mark * is new, and means at least 5. Declare it with the row  mark:,*,5
      After that, this check finds no exposure.

      {report.caution}
      """,
  }
}

test "a partial check that finds nothing exits with 4, and says what would do" with scenarios {
  draft = area_table + "North,<5\nSouth,<5\nCounty,5"
  findings = """
    0 of 2 hidden cells were narrowed to fewer than 3 possible values.
    Cells are named by area.

    Not pinned down by these deductions:
      North  1 to 4
      South  1 to 4

    """
  warning = """
    This release has more combinations of categories than --max-combinations. So only its own counts,
    the totals above them and some cells near those were examined. An exposure may have been missed.
    A full check needs --max-combinations 3.

    """
  (limit, expected) = each(
    (2, CommandResult { exit_code: 4, stdout: "{findings}\n{warning}\n{report.caution}" }),
    (3, CommandResult { exit_code: 0, stdout: "{findings}\n{report.caution}" }),
  )

  expect run("--max-combinations {limit} draft.csv", draft) == expected
}

// Publishing.

test "--publish prints the tables, and the caution on standard error" with scenarios {
  draft = area_table + "North,3\nSouth,20\nCounty,23\nhide:,<5,1,4"
  expect run(each("--publish draft.csv", "- --publish"), draft) == CommandResult {
    stdout: """
      nest:,area,County,North,South
      mark:,<5,1,4
      mark:,*,5

      table:,Cases
      area,count
      North,<5
      South,*
      County,23

      """,
    stderr: report.caution,
  }
}

test "a draft that --publish refuses gets one line, and no tables" with scenarios {
  rule = "\nhide:,<5,1,4"
  cases: List<(Text, Text, u8, Text)> = [
    (
      "",
      "North,2\nSouth,30\nhide:,<5,1,5",
      2,
      `line 7: the mark "<5" doesn't fit every count from 1 to 5`,
    ),
    ("", "North,{Int.max_value()}\nSouth,1{rule}", 2, "its counts are too large to add up"),
    (
      "--max-combinations 2",
      "North,2\nSouth,30\nCounty,33{rule}",
      3,
      "the tables contradict each other or their nesting. Leave out --publish to see how",
    ),
    (
      "--min-values 5",
      "North,2\nSouth,30{rule}",
      1,
      "North would still be exposed. Leave out --publish to see how",
    ),
    (
      "--max-combinations 2",
      "North,2\nSouth,30{rule}",
      4,
      "the check was partial, so an exposure may have been missed. "
        + "A full check needs --max-combinations 3",
    ),
  ]

  (options, figures, exit_code, message) = cases[each(0..5)]
  expect run("--publish {options} draft.csv", area_table + figures)
    == CommandResult { exit_code, stderr: "hidden-counts: draft.csv: {message}\n" }
}

test "--publish needs a hide: row, and the report doesn't" with scenarios {
  draft = area_table + "North,3\nSouth,20\nCounty,23"
  expect run("--publish draft.csv", draft) == CommandResult {
    exit_code: 2,
    stderr: "hidden-counts: draft.csv: hide: is missing, and --publish needs that row to tell "
      + "which counts are small\n",
  }

  expect run("draft.csv", draft).exit_code == 0
}

// Tables with a released: row.

test "released:,no is refused, and not taken as released" with scenarios {
  draft = "nest:,district,County,North,South\nmark:,<5,1,4\nhide:,<5,1,4\ntable:,Cases\n"
    + "released:,no\ndistrict,count\nNorth,3\nSouth,20\nCounty,23\n"
  expect run(each("draft.csv", "--publish draft.csv"), draft) == CommandResult {
    exit_code: 2,
    stderr: "hidden-counts: draft.csv: line 5: released: has to be alone in its row, or have "
      + "just a date such as 2026-07-15\n",
  }
}

test "a released: row among the figures is refused for its place, and not its word" with scenarios {
  expect run("draft.csv", area_table + "North,12\nreleased:,no\nSouth,30\n") == CommandResult {
    exit_code: 2,
    stderr: "hidden-counts: draft.csv: line 6: released: has to come before the table's headings\n",
  }
}

// Tables with a keep: row.

test "a keep: row that's wrong, or would publish a small count, exits with 2" with scenarios {
  start = "nest:,area,County,North,South\nmark:,<5,1,4\n"
  (rest, message) = each(
    (
      "table:,Cases\nkeep:,South\narea,count\nNorth,12\nSouth,30\n",
      "line 4: keep: has to be alone in its row",
    ),
    (
      "table:,Cases\narea,count\nNorth,12\nkeep:\nSouth,30\n",
      "line 6: keep: has to come before the table's headings",
    ),
    (
      "keep:\ntable:,Cases\narea,count\nNorth,12\nSouth,30\n",
      "line 3: expected table: before this row",
    ),
    (
      "hide:,<5,1,4\ntable:,Cases\nkeep:\narea,count\nNorth,2\nSouth,30\n",
      "line 7: keep: can't keep North, a small count that no released table prints",
    ),
    (
      "hide:,<5,1,4\ntable:,Cases\nkeep:\narea,count\nSouth,30\nNorth,2\n",
      "line 8: keep: can't keep North, a small count that no released table prints",
    ),
  )

  expect run(each("draft.csv", "--publish draft.csv"), start + rest)
    == CommandResult { exit_code: 2, stderr: "hidden-counts: draft.csv: {message}\n" }
}

// Names and wording.

test "--publish refuses a direction mark, which the report shows as U+FFFD" with scenarios {
  draft = "nest:,district,County,North,South\nmark:,<5,1,4\nhide:,<5,1,4\n"
    + "table:,Cases\u{200f} by district\ndistrict,count\nNorth,12\nSouth,20\n"
  expect run("--publish draft.csv", draft) == CommandResult {
    exit_code: 2,
    stderr: "hidden-counts: draft.csv: line 4: this row has a control character or a direction "
      + "mark, which can't be published. Retype \"Cases\u{fffd} by district\"\n",
  }

  outcome = run("draft.csv", draft.replace("12", "2") + "County,22")
  expect outcome.exit_code == 1 and outcome.stdout.contains("in \"Cases\u{fffd} by district\"")
}
