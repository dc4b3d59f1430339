// Makes random consistent releases, and reads their reports as a doubting outsider would: from the
// text alone, against the lines of the draft.
import random
import ./arithmetic { Range, Sum, any_count }
import ./check { check_draft }
import ./narrowing { narrow }

// Each has a dimension, a whole and its parts. The age bands overlap.
const nests: List<Text> = [
  "area,County,North,South",
  "area,North,Ash,Birch,Cedar",
  "age,All,0-17,18+",
  "age,All,0-15,16+",
  "age,0-17,0-15,16-17",
  "age,16+,16-17,18+",
  "period,Year,H1,H2",
]

// Each category has a bit for each of the smallest categories that it covers.
const areas: List<(Text, u8)> = [
  ("County", 15),
  ("North", 7),
  ("South", 8),
  ("Ash", 1),
  ("Birch", 2),
  ("Cedar", 4),
]

const ages: List<(Text, u8)> = [
  ("All", 7),
  ("0-17", 3),
  ("18+", 4),
  ("0-15", 1),
  ("16+", 6),
  ("16-17", 2),
]

const periods: List<(Text, u8)> = [("Year", 3), ("H1", 1), ("H2", 2)]

// Returns the count for every cell's name, in a population with up to `most` of each kind.
fn population(edit rng: random.Rng, most: Int) -> Map<Text, Int> {
  var counts = Map<Text, Int>()
  for kind in 0..24 {
    people = rng.below(most + 1)
    for (area, _) in areas.filter(((_, bits)) => ((bits >> (kind % 4)) & 1) == 1) {
      for (age, _) in ages.filter(((_, bits)) => ((bits >> (kind / 4 % 3)) & 1) == 1) {
        for (period, _) in periods.filter(((_, bits)) => ((bits >> (kind / 12)) & 1) == 1) {
          counts.get_or_insert("{area} / {age} / {period}", 0) += people
        }
      }
    }
  }

  counts
}

data Printed { name: Text, figure: Text }

// `printed` is by line number.
data World { counts: Map<Text, Int>, printed: Map<Int, Printed> }

const first_figure_line = 12

fn random_world(seed: u64) -> World {
  var rng = random.new(seed)
  most = 1 + rng.below(12)
  counts = population(edit rng, most)
  rarity = 1 + rng.below(4)
  var printed = Map<Int, Printed>()
  for name, count in counts {
    for _ in 0..if rng.below(30) == 0 { 2 } else if rng.below(rarity) == 0 { 1 } else { 0 } {
      figure = if 1 <= count <= 4 and rng.below(8) > 0 {
        "<5"
      } else if count > 0 and rng.below(8) == 0 {
        "*"
      } else {
        "{count}"
      }

      line = first_figure_line + printed.size
      printed[line] = Printed { name, figure }
    }
  }

  World { counts, printed }
}

fn World.count(self, name: Str) -> Int { @counts.get(name) else panic("no such cell") }

fn World.draft(self, with_true_counts: Bool = false) -> Text {
  var text = nests.map(nest => "nest:,{nest}\n").join("")
  text.add("mark:,<5,1,4\nmark:,*,1\ntable:,T\narea,age,period,count\n")
  for _, entry in @printed {
    text.add("{entry.name.replace(" / ", ",")},{entry.figure}")
    if with_true_counts and entry.figure.to_int() is none { text.add(" [{@count(entry.name)}]") }
    text.add("\n")
  }

  text
}

fn World.report(self, max_combinations: Int) -> Text {
  checked = check_draft(@draft(), 3, max_combinations)
  expect checked.verdict == if checked.report.contains("EXPOSED") { :exposed } else { :none_found }
  checked.report
}

fn number(word: Str) -> Int {
  word.trim_chars(ascii_set(":,.()")).to_int() else panic("not a number")
}

fn words_of(line: Str) -> List<Text> { line.words().map(word => "{word}") }

fn range_of_figure(figure: Str) -> Range {
  match figure {
    "<5" => Range { low: 1, high: 4 }
    "*" => Range { low: 1, high: none }
    else => Range.exactly(number(figure))
  }
}

fn range_of_words(words: [Text]) -> Range {
  match words {
    ["exactly", count] => Range.exactly(number(count))
    ["at", "least", low] => Range { low: number(low), high: none }
    ["at", "most", high] => Range { low: 0, high: number(high) }
    [low, "to", high] => Range { low: number(low), high: number(high) }
    else => panic("not a range")
  }
}

// Returns the range that a report gives for each hidden cell.
fn ranges_in(report: Str) -> Map<Text, Range> {
  var ranges = Map<Text, Range>()
  for line in report.lines() {
    words = words_of(line)
    if words is ["EXPOSED:", ..] { ranges[words[1..6].join(" ")] = range_of_words(words[7..]) }
    if words is [_, "/", _, "/", _, next, ..] and next != "change" {
      ranges[words[..5].join(" ")] = range_of_words(words[5..])
    }
  }

  ranges
}

// Builds the sums straight from the nests, for every cell there could be.
fn World.expected_ranges(self) -> Map<Text, Range> {
  names = @counts.keys()
  cells = Map.of_pairs(List.filled_by(names.size, at => (names[at], at)))
  var sums = List<Sum>(), given = List.filled(names.size, any_count)
  for nest in nests {
    labels = words_of(nest.replace(",", " "))
    for whole, name in names {
      if not words_of(name).has(labels[1]) { continue }
      parts: List<Size> =
        labels[2..].map(part => cells.get(name.replace(labels[1], part)) else panic("no cell"))
      sums.push(Sum { whole, parts })
    }
  }

  for _, entry in @printed {
    edit range = given[cells.get(entry.name) else panic("no cell")]
    range = range.overlap(range_of_figure(entry.figure))
  }

  ranges = narrow(given, sums).ranges
  hidden = @printed.values().filter(entry => entry.figure.to_int() is none)
  Map.of(hidden, entry => (entry.name, ranges[cells.get(entry.name) else panic("no cell")]))
}

test "each hidden cell gets a range that holds its true count, and no promise" (seed: u64) {
  world = random_world(seed)
  expected = world.expected_ranges()
  for max_combinations in [0, 1000] {
    report = world.report(max_combinations)
    ranges = ranges_in(report)
    expect ranges.size == expected.size
    if max_combinations > 0 { expect ranges == expected }
    for name, range in ranges {
      expect range.has(world.count(name))
      has_few_values = range.high == range.low or range.high == range.low + 1
      expect report.contains("EXPOSED: {name} is") == has_few_values
    }

    expect not report.lower_ascii().contains("safe") and report.contains("not a guarantee")
  }
}

// Returns what the sources in `text` say about a cell, having checked that each is about that cell.
fn World.cited(self, name: Str, text: Str, steps: [(Text, Range)]) -> Range {
  var range = any_count
  words = words_of(text.replace("(", " "))
  for at, word in words {
    if word == "step" {
      (about, bound) = steps[number(words[at + 1]) - 1]
      expect about == name
      range = range.overlap(bound)
    } else if word == "line" {
      entry = @printed.get(number(words[at + 1])) else panic("no such line")
      expect entry.name == name
      range = range.overlap(range_of_figure(entry.figure))
    }
  }

  range
}

test "the steps can be followed from the published tables alone" (seed: u64, is_full: Bool) {
  world = random_world(seed)

  // A step has to be a fact about the categories, so it has to hold for a very different
  // population.
  var rng = random.new(seed)
  other = World { counts: population(edit rng, 1_000_000_000), printed: Map() }

  var steps = List<(Text, Range)>(), heading = List<Text>(), exposed = List<Text>()
  var total = 0, other_total = 0
  for line in world.report(if is_full { 1000 } else { 0 }).lines() {
    var words = words_of(line)
    if words is ["EXPOSED:", ..] {
      exposed = words
    } else if words is ["Step", label, ..] {
      expect number(label) == steps.size + 1
      (heading, total, other_total) = (words, 0, 0)
    } else if words is ["=", sum] {
      name = heading[2..7].join(" ")
      expect number(sum) == total and number(heading[heading.size - 1]) == total
      expect other.count(name) == other_total
      steps.push((name, range_of_words(heading[8..])))
    } else if line.starts_with("    ") {
      sign = if words[0] == "-" { -1 } else { 1 }
      if words[0] is "-" | "+" { _ = words.remove(0) }
      (value, name) = (number(words[0]), words[1..6].join(" "))
      known = world.cited(name, words[6..].join(" "), steps)
      if not heading.has(if sign > 0 { "most" } else { "least" }) { expect known.low == value }
      if not heading.has(if sign > 0 { "least" } else { "most" }) { expect known.high == value }
      total += sign * value
      other_total += sign * other.count(name)
    } else if words is ["So", ..] {
      expect world.cited(exposed[1..6].join(" "), line, steps) == range_of_words(exposed[7..])
    }
  }
}

test "following the suggestions closes the exposures that it should" (seed: u64, is_full: Bool) {
  var world = random_world(seed)
  max_combinations = if is_full { 1000 } else { 0 }
  before = world.report(max_combinations)
  expect before.count("EXPOSED") == before.count("Worth hiding") + before.count("No further hiding")
  for line in before.lines() {
    words = words_of(line)
    [_, "/", _, "/", _, "change", count, "to", mark, ..] = words else continue
    for word in words[11..] {
      edit entry = world.printed.get(number(word)) else panic("no such line")
      expect entry == Printed { name: words[..5].join(" "), figure: count }
      entry.figure = mark
    }
  }

  after = world.report(max_combinations)
  expect after.count("EXPOSED") == before.count("No further hiding")
  for paragraph in before.split_text("\n\n") {
    (heading, _) = paragraph.cut_text(" is ")
    if paragraph.contains("Worth hiding") { expect not after.contains("{heading} is ") }
  }
}

test "the true counts make no difference to the report" (seed: u64) {
  world = random_world(seed)
  expect check_draft(world.draft(with_true_counts: true), 3, 1000).report == world.report(1000)
}

test "a miscopied figure is reported or goes unnoticed, but breaks nothing" (seed: u64, count: u8) {
  var world = random_world(seed)
  edit entry = world.printed.get(first_figure_line + Int(seed % 10)) else return
  entry.figure = "{count}"
  checked = check_draft(world.draft(), 3, 1000)
  expect (checked.verdict is :inconsistent) == checked.report.contains("INCONSISTENT")
  if checked.verdict is :inconsistent { expect ranges_in(checked.report).is_empty() }
}
