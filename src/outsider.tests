// Reads the reports on random releases as a doubting outsider would: from the text alone, against
// the lines of the draft.
import random
import ./arithmetic { Range, Sum, any_count }
import ./check { Checked, check_draft }
import ./samples { narrowed_slowly }
import ./worlds { Printed, World, random_world, words_of }

// Checks the draft with every combination of categories or with as few as may be, and closes up the
// cells' names in the report so that each is one word.
fn World.check(self, is_full: Bool, with_true_counts: Bool = false) -> Checked {
  checked =
    check_draft(@draft(with_true_counts), @min_values, if is_full { @counts.size } else { 0 })
  Checked { ..checked, report: checked.report.replace(" / ", "/") }
}

fn World.report(self, is_full: Bool) -> Text {
  checked = @check(is_full)
  expect checked.verdict == if checked.report.contains("EXPOSED") { :exposed } else { :none_found }
  checked.report
}

fn number(word: Str) -> Int {
  word.trim_chars(ascii_set(":,.()")).to_int() else panic("not a number")
}

fn range_of_words(words: [Text]) -> Range {
  match words {
    ["exactly", count] => Range.exactly(number(count))
    ["at", "least", low] => Range { low: number(low), high: none }
    ["at", "most", high] => Range { low: 0, high: number(high) }
    [low, "to", high] => Range { low: number(low), high: number(high) }
    else => panic("not a range")
  }
}

// Returns the range that a report gives for each hidden cell.
fn World.ranges_in(self, report: Str) -> Map<Text, Range> {
  var ranges = Map<Text, Range>()
  for line in report.lines() {
    words = words_of(line)
    if words is ["EXPOSED:", name, ..] { ranges[name] = range_of_words(words[3..]) }
    if words is [name, next, ..] and @counts.has(name) and next != "change" {
      ranges[name] = range_of_words(words[1..])
    }
  }

  ranges
}

// Narrows every cell there could be, by the plain model and with sums straight from the nests.
fn World.expected_ranges(self) -> Map<Text, Range> {
  names = @counts.keys()
  cells: Map<Text, Size> = Map.of_pairs(List.filled_by(names.size, at => (names[at], at)))
  sums = @totals().map(total => Sum {
    whole: cell_of(cells, total.whole),
    parts: total.parts.map(part => cell_of(cells, part)),
  })

  var given = List.filled(names.size, any_count)
  for printed in @printed() {
    edit range = given[cell_of(cells, printed.name)]
    range = range.overlap(@meaning(printed.figure))
  }

  ranges = narrowed_slowly(given, sums)
  hidden = @printed().filter(printed => printed.is_hidden())
  Map.of(hidden, printed => (printed.name, ranges[cell_of(cells, printed.name)]))
}

fn cell_of(cells: Map<Text, Size>, name: Str) -> Size { cells.get(name) else panic("no such cell") }

test "each hidden cell gets a range that holds its true count, and no promise" (seed: u64) {
  world = random_world(seed)
  expected = world.expected_ranges()
  for is_full in [false, true] {
    report = world.report(is_full)
    ranges = world.ranges_in(report)
    expect ranges.size == expected.size
    if is_full { expect ranges == expected }
    for name, range in ranges {
      expect range.has(world.count(name))
      has_few_values = not range.has(range.low + world.min_values - 1)
      expect report.contains("EXPOSED: {name} is") == has_few_values
    }

    expect not report.lower_ascii().contains("safe") and report.contains("not a guarantee")
  }
}

// Returns what the sources in `text` say about a cell, having checked that each is about that cell.
fn World.cited(self, name: Str, text: Str, steps: [(Text, Range)]) -> Range {
  var range = any_count
  words = words_of(text.replace("(", " "))
  for at, word in words {
    if word == "step" {
      (about, bound) = steps[number(words[at + 1]) - 1]
      expect about == name
      range = range.overlap(bound)
    } else if word == "line" {
      // The words are "published on line 7", or "marked <5 on line 7".
      kind = words[at - 2]
      printed = @lines[number(words[at + 1]) - 1].printed.first_where(printed => {
        printed.name == name
          and kind == if printed.is_hidden() { printed.figure } else { "published" }
      }) else panic("that line has no such figure")

      range = range.overlap(@meaning(printed.figure))
    }
  }

  range
}

test "the steps can be followed from the published tables alone" (seed: u64, is_full: Bool) {
  world = random_world(seed)

  // A step has to be a fact about the categories, so it has to hold for a very different
  // population.
  other = World { ..world, counts: world.other_counts() }

  var steps = List<(Text, Range)>(), heading = List<Text>(), exposed = List<Text>()
  var total = 0, other_total = 0
  for line in world.report(is_full).lines() {
    var words = words_of(line)
    if words is ["EXPOSED:", ..] {
      exposed = words
    } else if words is ["Step", label, ..] {
      expect number(label) == steps.size + 1
      (heading, total, other_total) = (words, 0, 0)
    } else if words is ["=", sum] {
      name = heading[2]
      expect number(sum) == total and number(heading[heading.size - 1]) == total
      expect other.count(name) == other_total
      steps.push((name, range_of_words(heading[4..])))
    } else if line.starts_with("    ") {
      sign = if words[0] == "-" { -1 } else { 1 }
      if words[0] is "-" | "+" { _ = words.remove(0) }
      (value, name) = (number(words[0]), words[1])
      known = world.cited(name, words[2..].join(" "), steps)
      if not heading.has(if sign > 0 { "most" } else { "least" }) { expect known.low == value }
      if not heading.has(if sign > 0 { "least" } else { "most" }) { expect known.high == value }
      total += sign * value
      other_total += sign * other.count(name)
    } else if words is ["So", ..] {
      expect world.cited(exposed[1], line, steps) == range_of_words(exposed[3..])
    }
  }
}

// Makes the changes that a report suggests, each of which has to leave the draft truthful.
fn World.follow(edit self, report: Str) {
  for line in report.lines() {
    words = words_of(line)
    if words is ["The", "mark", symbol, "is", "new,", ..] {
      range = range_of_words(words[7..10])
      expect line.ends_with(" mark:,{symbol},{range.low}") and range.high is none
      @add_mark(symbol, range)
    }
  }

  for line in report.lines() {
    words = words_of(line)
    [name, "change", count, "to", mark, ..] = words else continue
    expect @meaning(mark).has(@count(name))
    expect @printed().count(printed => printed == Printed { name, figure: count }) == words.size - 7
    for word in words[7..] {
      edit printed = @lines[number(word) - 1].printed.first_where(
        printed => printed == Printed { name, figure: count }
      ) else panic("that line has no such figure")
      printed.figure = mark
    }
  }
}

// Returns the cells whose exposures include these words.
fn exposed_in(report: Str, saying: Str = "") -> Set<Text> {
  paragraphs = report.split_text("\n\n").filter(paragraph => paragraph.starts_with("EXPOSED:"))
  Set.of(paragraphs.filter(text => text.contains(saying)).map(text => words_of(text)[1]))
}

test "following the suggestions closes the exposures that it should" (seed: u64, is_full: Bool) {
  var world = random_world(seed)
  before = world.report(is_full)
  expect before.count("EXPOSED") == before.count("Worth hiding") + before.count("No further hiding")
  world.follow(before)
  left = exposed_in(world.report(is_full))
  expect left == exposed_in(before, "No further hiding")
  expect not left.has_any(exposed_in(before, "Worth hiding"))

  // Each cell that's worth hiding is in the plan, which says what it leaves.
  plan = before.split_text("\n\n").first_where(text => text.starts_with("Suggested:")) else ""
  for line in before.lines() {
    ["Worth", "hiding:", name, ..] = words_of(line) else continue
    change = line.cut('(').1 else panic("it says what to change")
    expect plan.lines().any(row => words_of(row) == words_of("{name} {change.trim_suffix(").")}"))
    expect plan.contains("finds {if left.is_empty() { "no" } else { "{left.size}" }} exposure")
  }
}

test "the true counts make no difference to the report" (seed: u64, is_full: Bool) {
  world = random_world(seed)
  expect world.check(is_full, with_true_counts: true) == world.check(is_full)
}

test "a miscopied figure is reported or goes unnoticed, but breaks nothing" (seed: u64, count: u8) {
  var world = random_world(seed)
  var rng = random.new(seed)
  world.random_printed(edit rng).figure = "{count}"
  checked = world.check(is_full: true)
  expect (checked.verdict is :inconsistent) == checked.report.contains("INCONSISTENT")
  if checked.verdict is :inconsistent { expect world.ranges_in(checked.report).is_empty() }
}
