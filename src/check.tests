// Worked examples of the report, by subject.
import ./fixtures { area_table }
import ./mistake { Mistake }

// Exposures and their plans.

test "a draft with nothing hidden says so" {
  checked = check_draft(area_table + "North,10", 3, 1000)
  expect checked.verdict == :none_found and checked.report.starts_with("The draft has no hidden")
}

test "an exposure that hiding can't close says so, and has no plan" {
  draft = "nest:,area,County,A,B,C\nmark:,<5,1,4\ntable:,T\narea,count\nA,<5\nB,<5\nC,<5\nCounty,4"
  text = check_draft(draft, 3, 1000).report
  expect text.count("No further hiding") == 3 and not text.contains("Suggested")
}

test "true counts that add up don't change the report" {
  expect check_draft(area_table + "North,<5 [2]\nSouth,<5 [4]\nCounty,6", 3, 1000)
    == check_draft(area_table + "North,<5\nSouth,<5\nCounty,6", 3, 1000)
}

// Zeros in a step.

// Returns the first step for a county with these parts, without the report's indent.
fn first_step(parts: Str, figures: Str) -> Text {
  draft = "nest:,area,County,{parts}\nmark:,<5,1,4\ntable:,Cases\narea,count\n{figures.replace(" ", "\n")}"
  lines = check_draft(draft, 3, 1000).report.lines()
  start = lines.find_where(line => line.contains("Step 1")) else panic("it has a step")
  rows = lines[start..].find_where(line => line.contains("So it is")) else panic("it concludes")
  lines[start..start + rows].map(line => line[2..]).join("\n")
}

test "five parts that are published as 0 share a row" {
  expect first_step("A,B,C,D,E,F,G", "A,0 B,<5 C,0 D,20 E,0 F,0 G,0 County,23") == """
    Step 1: B is exactly 3
         23  County   published on line 12
      -  20  D        published on line 8
      -   0  5 parts  each published as 0
      =   3
    """
  expect first_step("A,B,C,D,E,F", "A,0 B,0 C,0 D,0 E,0 F,7 County,<5") == """
    Step 1: County is exactly 7
         7  F        published on line 10
      +  0  5 parts  each published as 0
      =  7
    """
}

test "five parts that can't be negative share a row, and four zeros don't" {
  expect first_step("A,B,C,D,E,F,G,H,I,J,K", "B,<5 D,20 H,0 I,0 J,0 K,0 County,22") == """
    Step 1: B is at most 2
         22  County   published on line 11
      -  20  D        published on line 6
      -   0  H        published on line 7
      -   0  I        published on line 8
      -   0  J        published on line 9
      -   0  K        published on line 10
      -   0  5 parts  at least: no count is negative
      =   2
    """
}

test "a shared row that comes first has no sign" {
  expect first_step("A,B,C,D,E", "A,0 B,0 C,0 D,0 E,0 County,<5") == """
    Step 1: County is exactly 0
         0  5 parts  each published as 0
      =  0
    """
}

// Contradictions.

fn last_line_of_contradiction(draft: Str) -> Text {
  checked = check_draft(draft, 3, 1000)
  expect checked.verdict == :inconsistent
  (checked.report.lines().last() else "").trim()
}

test "a published total can be too high or too low" {
  expect last_line_of_contradiction(area_table + "North,10\nSouth,20\nCounty,31")
    == "So it is at least 31 (published on line 7) and at most 30 (step 1)."
  expect last_line_of_contradiction(area_table + "North,10\nSouth,20\nCounty,29")
    == "So it is at least 30 (step 1) and at most 29 (published on line 7)."
}

test "two entries for one count can disagree" {
  expect last_line_of_contradiction(area_table + "North,10\nNorth,11")
    == "So it is at least 11 (published on line 6) and at most 10 (published on line 5)."
  expect last_line_of_contradiction(area_table + "North,<5\nNorth,0")
    == "So it is at least 1 (marked <5 on line 5) and at most 0 (published on line 6)."
  expect last_line_of_contradiction("table:,T\ncount\n1\n2")
    == "So it is at least 2 (published on line 4) and at most 1 (published on line 3)."
}

test "two splits that differ by one, around a count that nothing limits" {
  draft = "nest:,age,All,A,B\nnest:,age,All,A,C\ntable:,T\nage,count\nB,10\nC,11"
  expect last_line_of_contradiction(draft).ends_with("and so on without end.")
}

test "true counts that don't add up are a contradiction" {
  expect last_line_of_contradiction(area_table + "North,<5 [2]\nSouth,<5 [3]\nCounty,6")
    == report.true_counts_used.trim()
}

test "small counts that a hide: row hides still have to add up" {
  figures = each("North,2\nSouth,3\nCounty,6", "North,2\nNorth,3")
  expect last_line_of_contradiction("{area_table}{figures}\nhide:,<5,1,4")
    == report.true_counts_used.trim()
}

// Partial checks.

test "a partial check still exits with 1 for an exposure, and with 3 for a contradiction" {
  expect check_draft(area_table + "North,<5\nSouth,20\nCounty,23", 3, 2).verdict.exit_code == 1
  expect check_draft(area_table + "North,<5\nSouth,20\nCounty,30", 3, 2).verdict.exit_code == 3
}

// Checks a draft with 2 to the power of `dimensions` combinations, and returns the warning's end.
fn last_line_of_warning(dimensions: Int) -> Text {
  tables = List.filled_by(dimensions, at => "nest:,d{at},All,A\ntable:,T\nd{at},count\nA,9\n")
  checked = check_draft(tables.join(""), 3, 0)
  expect checked.verdict == :partial
  checked.report.split_text("\n\n").list()[1].lines().last() else ""
}

test "the limit for a full check is left out if the option can't take it" {
  expect last_line_of_warning(56) == "A full check needs --max-combinations 72057594037927936."
  expect last_line_of_warning(each(57, 63, 70)).ends_with("An exposure may have been missed.")
}

// Counts that no table lists.

test "a small count that no table lists is reported after the hidden cells, and planned for" {
  draft = """
    nest:,area,County,North,South
    nest:,age,All ages,0-17,18+
    nest:,period,2026,Jan-Jun,Jul-Dec
    mark:,<5,1,4
    hide:,<5,1,4
    table:,July bulletin
    released:,2026-07-15
    for:,period,Jan-Jun
    area,count
    North,10
    South,16
    table:,Cases in the year
    area,count
    North,12
    South,30
    table:,South by age
    for:,area,South
    age,count
    0-17,3
    18+,27
    """
  expect check_draft(draft, 3, 1000) == Checked {
    verdict: :exposed,
    report: """
      1 of 1 hidden cell was narrowed to fewer than 3 possible values.
      Exposed small counts that no table lists: 1
      Cells are named by area / age / period.

      EXPOSED: South / 0-17 / 2026 is exactly 3
        Hidden as <5 on line 19, in "South by age".
        Step 1: South / 0-17 / 2026 is exactly 3
             30  South / All ages / 2026  published on line 15
          -  27  South / 18+ / 2026       published on line 20
          =   3
        So it is exactly 3 (step 1).
        Worth hiding: South / All ages / 2026 (change 30 to * on line 15).

      EXPOSED: North / All ages / Jul-Dec is exactly 2
        Listed in no table.
        Step 2: North / All ages / Jul-Dec is exactly 2
             12  North / All ages / 2026     published on line 14
          -  10  North / All ages / Jan-Jun  published on line 10
          =   2
        So it is exactly 2 (step 2).
        Worth hiding: North / All ages / 2026 (change 12 to * on line 14).

      Suggested: hide 2 more cells, all together.
        North / All ages / 2026  change 12 to * on line 14
        South / All ages / 2026  change 30 to * on line 15
      The mark * is new, and means at least 5. Declare it with the row  mark:,*,5
      After that, this check finds no exposure.

      {report.caution}
      """,
  }
}

// North is in no table. Returns the report's EXPOSED lines.
fn exposures_of_north(rest: Str) -> List<Text> {
  checked = check_draft("{area_table}County,23\n{rest}", 3, 1000)
  lines = checked.report.lines().filter(line => line.starts_with("EXPOSED: North"))
  lines.map(line => "{line}")
}

test "a count that no table lists is exposed only if few values remain, and all are small" {
  rule = "\nhide:,<5,1,4"
  expect exposures_of_north("South,20") == []
  expect exposures_of_north("South,20{rule}") == ["EXPOSED: North is exactly 3"]
  expect exposures_of_north("South,x\nmark:,x,19,20{rule}") == ["EXPOSED: North is 3 to 4"]
  expect exposures_of_north("South,x\nmark:,x,{each("18,19", "22,23", "19,21")}{rule}") == []
  expect exposures_of_north("South,{each(18, 23)}{rule}") == []
}

// Marks.

test "with a hide: row, a mark for missing data isn't suggested" {
  draft = """
    nest:,district,County,North,South,East
    mark:,<5,1,4
    mark:,not collected,0
    hide:,<5,1,4
    table:,Cases
    district,count
    North,3
    South,12
    East,20
    County,35
    """
  expect check_draft(draft, 3, 1000) == Checked {
    verdict: :exposed,
    report: """
      1 of 1 hidden cell was narrowed to fewer than 3 possible values.
      Exposed small counts that no table lists: 0
      Cells are named by district.

      EXPOSED: North is exactly 3
        Hidden as <5 on line 7, in "Cases".
        Step 1: North is exactly 3
             35  County  published on line 10
          -  12  South   published on line 8
          -  20  East    published on line 9
          =   3
        So it is exactly 3 (step 1).
        Worth hiding: South (change 12 to * on line 8).

      Suggested: hide 1 more cell.
        South  change 12 to * on line 8
      The mark * is new, and means at least 5. Declare it with the row  mark:,*,5
      After that, this check finds no exposure.

      {report.caution}
      """,
  }
}

// Tables with a released: row.

test "a count that July's bulletin printed isn't suggested" {
  draft = """
    nest:,period,2026,Jan-Jun,Jul-Dec
    mark:,<5,1,4
    table:,July bulletin
    released:,2026-07-15
    period,count
    Jan-Jun,10
    table:,The year
    period,count
    Jul-Dec,<5
    2026,12
    """
  checked = check_draft(draft, 3, 1000)
  expect checked.verdict == :exposed and checked.report.starts_with("""
    1 of 1 hidden cell was narrowed to fewer than 3 possible values.
    Cells are named by period.

    EXPOSED: Jul-Dec is exactly 2
      Hidden as <5 on line 9, in "The year".
      Step 1: Jul-Dec is exactly 2
           12  2026     published on line 10
        -  10  Jan-Jun  published on line 6
        =   2
      So it is exactly 2 (step 1).
      Worth hiding: 2026 (change 12 to * on line 10).

    Suggested: hide 1 more cell.
      2026  change 12 to * on line 10
    The mark * is new, and means at least 5. Declare it with the row  mark:,*,5
    After that, this check finds no exposure.

    This is not a guarantee
    """)
}

test "a released count isn't suggested where a new table prints it too" {
  draft = """
    nest:,area,County,North,South
    mark:,<5,1,4
    table:,July bulletin
    released:
    area,count
    South,20
    County,23
    table:,Annual report
    area,count
    North,<5
    South,20
    County,23
    """
  checked = check_draft(draft, 3, 2)
  expect checked.verdict == :exposed and checked.report.starts_with("""
    1 of 1 hidden cell was narrowed to fewer than 3 possible values.
    Cells are named by area.

    EXPOSED: North is exactly 3
      Hidden as <5 on line 10, in "Annual report".
      Step 1: North is exactly 3
           23  County  published on line 7
        -  20  South   published on line 6
        =   3
      So it is exactly 3 (step 1).
      No further hiding was found to close this. Merge categories, or use looser marks.

    This release has more combinations
    """)
}

test "a count that a released table hid can be exposed by a new one, and hidden there" {
  bulletin = "table:,July bulletin\nreleased:\narea,count\nNorth,<5 [3]"
  checked = check_draft(area_table + "North,3\n" + bulletin, 3, 1000)
  expect checked.report.contains(`Hidden as <5 on line 9, in "July bulletin".`)
  expect checked.report.contains("Worth hiding: North (change 3 to <5 on line 5).")
}

test "a count that the released tables gave away by themselves isn't reported" {
  draft = """
    nest:,area,County,North,South
    nest:,period,2026,Jan-Jun,Jul-Dec
    mark:,<5,1,4
    hide:,<5,1,4
    table:,July bulletin
    released:
    for:,period,Jan-Jun
    area,count
    North,10
    South,16
    table:,North's year
    released:
    area,count
    North,12
    table:,Cases in the year
    area,count
    North,12
    South,30
    """
  expect check_draft(draft, 3, 1000) == Checked {
    verdict: :none_found,
    report: """
      0 of 0 hidden cells were narrowed to fewer than 3 possible values.
      Exposed small counts that no table lists: 0
      Cells are named by area / period.

      {report.caution}
      """,
  }
}

test "an old leak is exposed if a new table narrows it further, whatever was in its brackets" {
  july = "mark:,x,19,20\nhide:,<5,1,4\ntable:,July\nreleased:\narea,count\nCounty,23\nSouth,x [20]"
  expect exposures_of_north(july) == []
  expect exposures_of_north("South,20\n{july}") == ["EXPOSED: North is exactly 3"]
}

// Tables with a keep: row.

test "a kept count isn't suggested, in any table that gives it" {
  draft = "{area_table}North,<5 [2]\nSouth,30\nCounty,32\n"
    + "table:,The outbreak\nkeep:\narea,count\nSouth,30"
  expect check_draft(draft, 3, 1000) == Checked {
    verdict: :exposed,
    report: """
      1 of 1 hidden cell was narrowed to fewer than 3 possible values.
      Cells are named by area.

      EXPOSED: North is exactly 2
        Hidden as <5 on line 5, in "Cases".
        Step 1: North is exactly 2
             32  County  published on line 7
          -  30  South   published on line 6
          =   2
        So it is exactly 2 (step 1).
        Worth hiding: County (change 32 to * on line 7).

      Suggested: hide 1 more cell.
        County  change 32 to * on line 7
      The mark * is new, and means at least 5. Declare it with the row  mark:,*,5
      After that, this check finds no exposure.

      {report.caution}
      """,
  }
}

test "a mark in a keep: table stays a mark" {
  draft = """
    nest:,area,County,North,South,West
    mark:,<5,1,4
    mark:,*,5
    table:,Cases
    keep:
    area,count
    North,<5 [3]
    South,* [30]
    West,45
    County,78
    """
  expect check_draft(draft, 3, 1000) == Checked {
    verdict: :none_found,
    report: """
      0 of 2 hidden cells were narrowed to fewer than 3 possible values.
      Cells are named by area.

      Not pinned down by these deductions:
        North  1 to 4
        South  29 to 32

      {report.caution}
      """,
  }
}

test "a mark in a keep: table keeps nothing" {
  checked = check_draft("{area_table}North,3\ntable:,U\nkeep:\narea,count\nNorth,<5 [3]", 3, 1000)
  expect checked.report.contains("Worth hiding: North (change 3 to <5 on line 5).")
}

test "what kept counts give away is no old leak" {
  expect exposures_of_north("hide:,<5,1,4\ntable:,U\nkeep:\narea,count\nCounty,23\nSouth,20")
    == ["EXPOSED: North is exactly 3"]
}

// Names and wording.

test "a count can't be hidden under area and printed under Area" {
  draft = """
    nest:,area,County,North,South
    nest:,Area,County,North,South
    mark:,<5,1,4
    table:,Districts
    area,count
    North,<5
    South,20
    table:,The north
    Area,count
    North,3
    """
  expect check_draft(draft, 3, 1000) fails Mistake {
    line: 2,
    message: `the dimensions "area" and "Area" differ only in upper and lower case`,
  }
}

test "a count can't be hidden under North and printed under north" {
  draft = """
    nest:,area,County,North,South
    mark:,<5,1,4
    nest:,area,County,north,Rest
    table:,Cases
    area,count
    North,<5
    table:,Outbreak notice
    area,count
    north,2
    """
  expect check_draft(draft, 3, 1000) fails Mistake {
    line: 3,
    message: `the categories "North" and "north" differ only in upper and lower case`,
  }
}

test "a line break in a cell is one space in the report, and counts as a line" {
  draft = """
    nest:,district,County,North,"South
    (rural)"
    mark:,<5,1,4
    table:,"Cases by district
    January to June"
    released:
    district,count
    North,<5
    South (rural),20
    County,23
    """
  expect check_draft(draft, 3, 1000) == Checked {
    verdict: :exposed,
    report: """
      1 of 1 hidden cell was narrowed to fewer than 3 possible values.
      Cells are named by district.

      EXPOSED: North is exactly 3
        Hidden as <5 on line 8, in "Cases by district January to June".
        Step 1: North is exactly 3
             23  County         published on line 10
          -  20  South (rural)  published on line 9
          =   3
        So it is exactly 3 (step 1).
        No further hiding was found to close this. Merge categories, or use looser marks.

      {report.caution}
      """,
  }
}
