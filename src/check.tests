// A table's first figure is on line 5.
const declared = "nest:,area,County,North,South\nmark:,<5,1,4\ntable:,Cases\narea,count\n"

fn last_line_of_contradiction(draft: Str) -> Text {
  checked = check_draft(draft, 3, 1000)
  expect checked.verdict == :inconsistent
  (checked.report.lines().last() else "").trim()
}

test "a published total can be too high or too low" {
  expect last_line_of_contradiction(declared + "North,10\nSouth,20\nCounty,31")
    == "So it is at least 31 (published on line 7) and at most 30 (step 1)."
  expect last_line_of_contradiction(declared + "North,10\nSouth,20\nCounty,29")
    == "So it is at least 30 (step 1) and at most 29 (published on line 7)."
}

test "two entries for one count can disagree" {
  expect last_line_of_contradiction(declared + "North,10\nNorth,11")
    == "So it is at least 11 (published on line 6) and at most 10 (published on line 5)."
  expect last_line_of_contradiction(declared + "North,<5\nNorth,0")
    == "So it is at least 1 (marked <5 on line 5) and at most 0 (published on line 6)."
  expect last_line_of_contradiction("table:,T\ncount\n1\n2")
    == "So it is at least 2 (published on line 4) and at most 1 (published on line 3)."
}

test "two splits that differ by one, around a count that nothing limits" {
  draft = "nest:,age,All,A,B\nnest:,age,All,A,C\ntable:,T\nage,count\nB,10\nC,11"
  expect last_line_of_contradiction(draft).ends_with("and so on without end.")
}

test "a draft with nothing hidden says so" {
  checked = check_draft(declared + "North,10", 3, 1000)
  expect checked.verdict == :none_found and checked.report.starts_with("The draft has no hidden")
}

test "true counts that add up don't change the report" {
  expect check_draft(declared + "North,<5 [2]\nSouth,<5 [4]\nCounty,6", 3, 1000)
    == check_draft(declared + "North,<5\nSouth,<5\nCounty,6", 3, 1000)
}

test "true counts that don't add up are a contradiction" {
  expect last_line_of_contradiction(declared + "North,<5 [2]\nSouth,<5 [3]\nCounty,6")
    == report.true_counts_used.trim()
}

test "an exposure that hiding can't close says so, and has no plan" {
  draft = "nest:,area,County,A,B,C\nmark:,<5,1,4\ntable:,T\narea,count\nA,<5\nB,<5\nC,<5\nCounty,4"
  text = check_draft(draft, 3, 1000).report
  expect text.count("No further hiding") == 3 and not text.contains("Suggested")
}

test "a partial check still exits with 1 for an exposure, and with 3 for a contradiction" {
  expect check_draft(declared + "North,<5\nSouth,20\nCounty,23", 3, 2).verdict.exit_code == 1
  expect check_draft(declared + "North,<5\nSouth,20\nCounty,30", 3, 2).verdict.exit_code == 3
}

// Checks a draft with 2 to the power of `dimensions` combinations, and returns the warning's end.
fn last_line_of_warning(dimensions: Int) -> Text {
  tables = List.filled_by(dimensions, at => "nest:,d{at},All,A\ntable:,T\nd{at},count\nA,9\n")
  checked = check_draft(tables.join(""), 3, 0)
  expect checked.verdict == :partial
  checked.report.split_text("\n\n").list()[1].lines().last() else ""
}

test "the limit for a full check is left out if the option can't take it" {
  expect last_line_of_warning(56) == "A full check needs --max-combinations 72057594037927936."
  expect last_line_of_warning(each(57, 63, 70)).ends_with("An exposure may have been missed.")
}
