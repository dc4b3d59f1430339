// The tests in this folder read the reports on random releases as a doubting outsider would: from
// the text alone, against the lines of the draft. These helpers get a report and pick it apart.
import ../arithmetic { Range }
import ../check { Checked, check_draft }
import ../worlds { World, words_of }

// Checks the draft with every combination of categories or with as few as may be, and closes up the
// cells' names in the report so that each is one word.
pub fn check_world(world: World, is_full: Bool, with_true_counts: Bool = false) -> Checked {
  checked = check_draft(
    world.draft(with_true_counts),
    world.min_values,
    if is_full { world.counts.size } else { 0 },
  )
  Checked { ..checked, report: checked.report.replace(" / ", "/") }
}

pub fn report_on(world: World, is_full: Bool) -> Text {
  checked = check_world(world, is_full)
  clean_code = if is_full { 0 } else { 4 }
  expect checked.verdict.exit_code
    == if checked.report.contains("EXPOSED") { 1 } else { clean_code }
  checked.report
}

pub fn number(word: Str) -> Int {
  word.trim_chars(ascii_set(":,.()")).to_int() else panic("not a number")
}

pub fn range_of_words(words: [Text]) -> Range {
  match words {
    ["exactly", count] => Range.exactly(number(count))
    ["at", "least", low] => Range { low: number(low), high: none }
    ["at", "most", high] => Range { low: 0, high: number(high) }
    [low, "to", high] => Range { low: number(low), high: number(high) }
    else => panic("not a range")
  }
}

// Returns the range that a report gives for each hidden cell.
pub fn ranges_in(world: World, report: Str) -> Map<Text, Range> {
  var ranges = Map<Text, Range>()
  for line in report.lines() {
    words = words_of(line)
    if words is ["EXPOSED:", name, ..] { ranges[name] = range_of_words(words[3..]) }
    if words is [name, next, ..] and world.counts.has(name) and next != "change" {
      ranges[name] = range_of_words(words[1..])
    }
  }

  ranges
}

// Returns the cells whose exposures include these words.
pub fn exposed_in(report: Str, saying: Str = "") -> Set<Text> {
  paragraphs = report.split_text("\n\n").filter(paragraph => paragraph.starts_with("EXPOSED:"))
  Set.of(paragraphs.filter(text => text.contains(saying)).map(text => words_of(text)[1]))
}
