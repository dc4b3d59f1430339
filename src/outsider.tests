// Reads the reports on random releases as a doubting outsider would: from the text alone, against
// the lines of the draft.
import random
import ./arithmetic { Range, Sum, any_count }
import ./check { Checked, check_draft }
import ./mistake { Mistake }
import ./publish { Refusal, publish_draft }
import ./samples { narrowed_slowly }
import ./worlds {
  Printed, Total, World, random_world, random_world_with_keep, random_world_with_rule, sparse_world,
  words_of, world_with_or_without_hide, world_with_or_without_hide_and_keep,
}

// Checks the draft with every combination of categories or with as few as may be, and closes up the
// cells' names in the report so that each is one word.
fn World.check(self, is_full: Bool, with_true_counts: Bool = false) -> Checked {
  checked =
    check_draft(@draft(with_true_counts), @min_values, if is_full { @counts.size } else { 0 })
  Checked { ..checked, report: checked.report.replace(" / ", "/") }
}

fn World.report(self, is_full: Bool) -> Text {
  checked = @check(is_full)
  clean_code = if is_full { 0 } else { 4 }
  expect checked.verdict.exit_code
    == if checked.report.contains("EXPOSED") { 1 } else { clean_code }
  checked.report
}

fn number(word: Str) -> Int {
  word.trim_chars(ascii_set(":,.()")).to_int() else panic("not a number")
}

fn range_of_words(words: [Text]) -> Range {
  match words {
    ["exactly", count] => Range.exactly(number(count))
    ["at", "least", low] => Range { low: number(low), high: none }
    ["at", "most", high] => Range { low: 0, high: number(high) }
    [low, "to", high] => Range { low: number(low), high: number(high) }
    else => panic("not a range")
  }
}

// Returns the range that a report gives for each hidden cell.
fn World.ranges_in(self, report: Str) -> Map<Text, Range> {
  var ranges = Map<Text, Range>()
  for line in report.lines() {
    words = words_of(line)
    if words is ["EXPOSED:", name, ..] { ranges[name] = range_of_words(words[3..]) }
    if words is [name, next, ..] and @counts.has(name) and next != "change" {
      ranges[name] = range_of_words(words[1..])
    }
  }

  ranges
}

// Narrows every cell there could be, by the plain model and with sums straight from the nests.
fn World.narrowed_by(self, figures: [Printed]) -> Map<Text, Range> {
  names = @counts.keys()
  cells: Map<Text, Size> = Map.of_pairs(List.filled_by(names.size, at => (names[at], at)))
  sums = @totals().map(total => Sum {
    whole: cell_of(cells, total.whole),
    parts: total.parts.map(part => cell_of(cells, part)),
  })

  var given = List.filled(names.size, any_count)
  for printed in figures {
    edit range = given[cell_of(cells, printed.name)]
    range = range.overlap(@meaning(printed.figure))
  }

  ranges = narrowed_slowly(given, sums)
  expect not ranges.any(range => range.is_empty())
  Map.of(names, name => (name, ranges[cell_of(cells, name)]))
}

fn range_of(ranges: Map<Text, Range>, name: Str) -> Range {
  ranges.get(name) else panic("no such cell")
}

// Returns the ranges that a full check should give: those of the hidden cells, and of the exposed
// counts that no table lists.
fn World.expected_ranges(self) -> Map<Text, Range> {
  ranges = @narrowed_by(@printed())
  hidden = @printed().filter(printed => printed.is_hidden())
  var expected = Map.of(hidden, printed => (printed.name, range_of(ranges, printed.name)))
  small = @small else return expected

  before = @narrowed_by(@released())
  for name in @unlisted() {
    range = range_of(ranges, name)
    high = range.high else continue
    values = List.filled_by(high - range.low + 1, at => range.low + at)
    earlier = range_of(before, name)
    if values.size < @min_values
        and values.all(value => small.has(value))
        and earlier.has(earlier.low + values.size) {
      expected[name] = range
    }
  }

  expected
}

fn cell_of(cells: Map<Text, Size>, name: Str) -> Size { cells.get(name) else panic("no such cell") }

fn World.has_room(self, range: Range) -> Bool { range.has(range.low + @min_values - 1) }

// Checks a report's ranges, exposures and summary, and returns the exposures that no table lists.
fn World.check_findings(self, is_full: Bool) -> Set<Text> {
  report = @report(is_full)
  ranges = @ranges_in(report)
  if is_full { expect ranges == @expected_ranges() }
  for name, range in ranges {
    expect range.has(@count(name))
    expect report.contains("EXPOSED: {name} is") == not @has_room(range)
  }

  hidden = Set.of(@printed().filter(printed => printed.is_hidden()).map(printed => printed.name))
  exposed = exposed_in(report, "Hidden as")
  unlisted = exposed_in(report, "Listed in no table.")
  expect exposed_in(report).keys() == exposed.keys() + unlisted.keys()
  expect Set.of(ranges.keys()) == hidden.union(unlisted) and Set.of(@unlisted()).has_all(unlisted)
  if @small is none {
    expect unlisted.is_empty()
  } else {
    expect report.lines()[1] == "Exposed small counts that no table lists: {unlisted.size}"
  }

  if @small is not none or not hidden.is_empty() {
    expect report.starts_with(
      "{exposed.size.with_commas()} of {hidden.size.with_commas()} hidden cell"
    )
    expect report.contains("fewer than {@min_values} possible")
  }

  expect not report.lower_ascii().contains("safe") and report.contains("not a guarantee")
  unlisted
}

test "each hidden cell gets a range that holds its true count, and no promise" (seed: u64) {
  world = random_world(seed)
  for is_full in [false, true] { _ = world.check_findings(is_full) }
}

test "with a hide: row, just the right unlisted counts are exposed" (seed: u64, is_full: Bool) {
  _ = random_world_with_rule(seed).check_findings(is_full)
}

// The seeds are fixed so that these can be counted.
test "random releases have both new leaks and old ones" {
  var new_leaks = 0, old_leaks = 0
  for seed in 0..200 {
    world = random_world_with_rule(u64(seed))
    reported = world.check_findings(is_full: true)
    unexcused = world.without_rows("released:").exposed()
    if not reported.is_empty() { new_leaks += 1 }
    if unexcused.any(name => world.unlisted().has(name) and not reported.has(name)) {
      old_leaks += 1
    }
  }

  expect new_leaks >= 10 and old_leaks >= 3
}

test "a partial check names the least limit that makes it full" (seed: u64) {
  world = random_world(seed)
  warning =
    world.report(is_full: false).lines().first_where(line => line.starts_with("A full check"))
  ["A", "full", "check", "needs", "--max-combinations", limit] =
    words_of(warning else "") else panic("it names a limit")
  for (shortfall, is_partial) in [(0, false), (1, true)] {
    report = check_draft(world.draft(), world.min_values, number(limit) - shortfall).report
    expect report.contains("may have been missed") == is_partial
  }
}

// A step that has been followed. `rests_on` has each limit that led to it, however far back, in
// words such as "North at least 3".
type Followed { name: Text, range: Range, rests_on: Set<Text> = Set() }

// Returns what the sources in `text` say about a cell, having checked that each is about that cell.
fn World.cited(self, name: Str, text: Str, steps: [Followed]) -> Followed {
  var known = Followed { name, range: any_count }
  words = words_of(text.replace("(", " "))
  for at, word in words {
    if word == "step" {
      step = steps[number(words[at + 1]) - 1]
      expect step.name == name
      known.range = known.range.overlap(step.range)
      known.rests_on.add_all(step.rests_on)
    } else if word == "line" {
      // The words are "published on line 7", or "marked <5 on line 7". A line may have a cell
      // twice.
      kind = words[at - 2]
      figures = @lines[number(words[at + 1]) - 1].printed.filter(printed => {
        printed.name == name
          and kind == if printed.is_hidden() { printed.figure } else { "published" }
      })

      expect not figures.is_empty()
      for printed in figures { known.range = known.range.overlap(@meaning(printed.figure)) }
    }
  }

  known
}

const as_unknown = "at least: no count is negative"

// Returns the parts that should share a row in a step with these rows, by that row's reason.
fn World.sharing(self, parts: [Text], rows: [Text]) -> Map<Text, List<Text>> {
  printed = @printed()
  var groups = Map<Text, List<Text>>()
  groups["each published as 0"] = parts.filter(name => printed.has(Printed { name, figure: "0" }))
  groups[as_unknown] = parts.filter(name => {
    not printed.any(figure => figure.name == name)
      and rows.all(row => not row.contains(" {name} ") or row.ends_with(as_unknown))
  })

  groups.retain((_, names) => names.size >= 5)
  groups
}

// Returns the parts that share rows, or none unless the rows are just the other cells of this
// total. `listed` has the cells that have rows of their own.
fn World.shared_parts(self, total: Total, name: Str, listed: [Text], rows: [Text]) -> List<Text>? {
  is_whole = total.whole == name
  if not is_whole and not total.parts.has(name) { return none }
  others = total.parts.filter(part => part != name)
  groups = @sharing(others, rows)
  shared = groups.values().flat_map(names => names)
  own_rows = others.filter(part => not shared.has(part))
  if listed != if is_whole { own_rows } else { [total.whole] + own_rows } { return none }

  // Only the first row has no sign, and the shared ones come last.
  sign = if is_whole { "+" } else { "-" }
  if rows[0].starts_with(sign) or not rows[1..].all(row => row.starts_with(sign)) { return none }
  expected = groups.map((reason, names) => words_of("0 {names.size} parts {reason}"))
  if rows[listed.size..].map(row => words_of(row.trim_prefix(sign))) != expected { return none }
  shared
}

// Checks a step's heading and the rows of its arithmetic. Its cells have to be those of one total.
fn World.follow_step(self, lines: [Text], steps: [Followed], totals: [Total]) -> Followed {
  heading = words_of(lines[0])
  expect number(heading[1]) == steps.size + 1
  var step = Followed { name: heading[2], range: range_of_words(heading[4..]) }
  rows = lines[1..lines.size - 1]
  var listed = List<Text>(), total = 0
  for line in rows {
    var words = words_of(line)
    is_added = words[0] != "-"
    if words[0] is "-" | "+" { _ = words.remove(0) }
    expect not line.ends_with(as_unknown) or heading.has(if is_added { "least" } else { "most" })
    if words[2] == "parts" { continue }
    (value, name) = (number(words[0]), words[1])
    known = @cited(name, words[2..].join(" "), steps)
    step.rests_on.add_all(known.rests_on)
    if not heading.has(if is_added { "most" } else { "least" }) {
      expect known.range.low == value and words[2..].first_items(2) != ["at", "most:"]
      _ = step.rests_on.add("{name} at least {value}")
    }

    if not heading.has(if is_added { "least" } else { "most" }) {
      expect known.range.high == value and words[2..].first_items(2) != ["at", "least:"]
      _ = step.rests_on.add("{name} at most {value}")
    }

    total += if is_added { value } else { -value }
    listed.push(name)
  }

  expect words_of(lines[lines.size - 1]) == ["=", "{total}"]
  expect number(heading[heading.size - 1]) == total
  shared = totals.filter_map(nest => @shared_parts(nest, step.name, listed, rows))
  expect not shared.is_empty()
  step.rests_on.extend(shared[0].map(name => "{name} at least 0"))
  step
}

// Checks the sentence that ends a contradiction: "So it is at least 5 (…) and at most 4 (…)", or
// "So being at least 0 (…) makes it at least 1 (…), and so on without end".
fn World.follow_contradiction(self, name: Str, line: Str, steps: [Followed]) {
  is_circle = line.ends_with("and so on without end.")
  (start, rest) = line.cut_text(if is_circle { " makes it " } else { " and " })
  end = rest else panic("it has two limits")
  first = words_of(start)[if is_circle { 2 } else { 3 }..][..3]
  second = words_of(end)[..3]
  (earlier, later) = (@cited(name, start, steps), @cited(name, end, steps))
  for (limit, range) in [(first, earlier.range), (second, later.range)] {
    expect number(limit[2]) == if limit[1] == "least" { some(range.low) } else { range.high }
  }

  rise = number(second[2]) - number(first[2])
  if is_circle {
    expect first[1] == second[1] and if first[1] == "least" { rise > 0 } else { rise < 0 }
    expect later.rests_on.has("{name} {first.join(" ")}")
  } else {
    expect first[1] == "least" and second[1] == "most" and rise < 0
  }
}

// Checks every step of a report, and that each exposure or contradiction follows from them.
fn World.follow_steps(self, report: Str) {
  totals = @totals()
  var steps = List<Followed>()
  for paragraph in report.split_text("\n\n") {
    lines = paragraph.lines().map(line => "{line.trim()}")
    heading = words_of(lines[0])
    if heading[0] is not "EXPOSED:" | "INCONSISTENT:" { continue }
    for at, line in lines {
      if not line.starts_with("Step ") { continue }
      rows = lines[at..].find_where(row => row.starts_with("=")) else panic("it has a result")
      steps.push(@follow_step(lines[at..at + rows + 1], steps, totals))
    }

    conclusion = lines.first_where(line => line.starts_with("So ")) else panic("it concludes")
    if heading[0] == "EXPOSED:" {
      expect @cited(heading[1], conclusion, steps).range == range_of_words(heading[3..])
    } else {
      @follow_contradiction(heading[4], conclusion, steps)
    }
  }

  expect steps.size == report.count("Step ")
}

test "the steps can be followed from the published tables alone" (seed: u64, is_full: Bool) {
  world = world_with_or_without_hide(seed)
  world.follow_steps(world.report(is_full))
}

test "many zeros share a row, and the steps can still be followed" (seed: u64, is_miscopied: Bool) {
  var rng = random.new(seed)
  var world =
    sparse_world(seed, [5 + rng.below(11), 1 + rng.below(3)].first_items(1 + rng.below(2)))
  world.withhold_some_zeros(edit rng)
  if is_miscopied { world.random_printed(edit rng).figure = "{rng.below(9)}" }
  world.follow_steps(world.check(is_full: true).report)
}

fn World.never_suggested(self) -> Set<Text> { @already_public().union(@kept()) }

// With a hide: row, these are its mark and those that fit no small count.
fn World.usable_marks(self) -> Map<Text, Range> {
  var usable = copy @marks
  Range { low, high: some(high) } = @small else return usable
  small_counts = List.filled_by(high - low + 1, at => low + at)
  usable.retain((symbol, range) => {
    symbol == @mark_for_small() or not small_counts.any(count => range.has(count))
  })

  usable
}

// Makes the changes that a report suggests, each of which has to leave the draft truthful, and be
// to a count that isn't kept and that the public doesn't have yet.
fn World.follow(edit self, report: Str) {
  never_suggested = @never_suggested()
  for line in report.lines() {
    words = words_of(line)
    if words is ["The", "mark", symbol, "is", "new,", ..] {
      range = range_of_words(words[7..10])
      expect line.ends_with(" mark:,{symbol},{range.low}") and range.high is none
      @add_mark(symbol, range)
    }
  }

  usable = @usable_marks()
  for line in report.lines() {
    words = words_of(line)
    [name, "change", count, "to", mark, ..] = words else continue
    expect @meaning(mark).has(@count(name)) and usable.has(mark) and not never_suggested.has(name)
    expect @printed().count(printed => printed == Printed { name, figure: count }) == words.size - 7
    for word in words[7..] {
      edit printed = @lines[number(word) - 1].printed.first_where(
        printed => printed == Printed { name, figure: count }
      ) else panic("that line has no such figure")
      printed.figure = mark
    }
  }
}

// Returns the cells whose exposures include these words.
fn exposed_in(report: Str, saying: Str = "") -> Set<Text> {
  paragraphs = report.split_text("\n\n").filter(paragraph => paragraph.starts_with("EXPOSED:"))
  Set.of(paragraphs.filter(text => text.contains(saying)).map(text => words_of(text)[1]))
}

test "following the suggestions closes the exposures that it should" (seed: u64, is_full: Bool) {
  var world = world_with_or_without_hide_and_keep(seed)
  before = world.report(is_full)
  expect before.count("EXPOSED") == before.count("Worth hiding") + before.count("No further hiding")
  world.follow(before)
  left = exposed_in(world.report(is_full))
  expect left == exposed_in(before, "No further hiding")
  expect not left.has_any(exposed_in(before, "Worth hiding"))

  // Each cell that's worth hiding is in the plan, which says what it leaves.
  plan = before.split_text("\n\n").first_where(text => text.starts_with("Suggested:")) else ""
  for line in before.lines() {
    ["Worth", "hiding:", name, ..] = words_of(line) else continue
    change = line.cut('(').1 else panic("it says what to change")
    expect plan.lines().any(row => words_of(row) == words_of("{name} {change.trim_suffix(").")}"))
    expect plan.contains("finds {if left.is_empty() { "no" } else { "{left.size}" }} exposure")
  }
}

// Every small count goes out as the hide: row's mark, so a reader can rule them out wherever the
// program printed another.
test "the plan holds against a reader who knows which mark is for small counts" (seed: u64) {
  world = random_world_with_rule(seed)
  small = world.small else panic("it has a hide: row")
  report = world.report(is_full: true)
  var followed = copy world, known = Map<Text, Range>()
  followed.follow(report)
  for at, line in world.lines {
    for column, before in line.printed {
      edit after = followed.lines[at].printed[column]
      if after.figure == before.figure or after.figure == world.mark_for_small() { continue }
      var range = followed.marks.get(after.figure) else panic("it's declared")
      while small.has(range.low) { range.low += 1 }
      while range.high is some(high) and small.has(high) { range.high = high - 1 }
      after.figure = "{after.figure}, not small"
      known[after.figure] = range
    }
  }

  for symbol, range in known { followed.add_mark(symbol, range) }
  expect followed.exposed() == exposed_in(report, "No further hiding")
}

// Hides every count that a mark fits, apart from those to keep. NOTES.md says which mark each gets.
fn World.hiding_all_but(take self, keep: Set<Text>) -> World {
  var world = self
  if world.usable_marks().all((_, range) => range.high is not none) {
    highest = world.usable_marks().values().filter_map(range => range.high).max() else 0
    world.add_mark("new", Range { low: highest + 1, high: none })
  }

  marks = world.usable_marks().entry_list().filter(mark => world.has_room(mark.value))
  for edit line in world.lines {
    for edit printed in line.printed {
      count = printed.figure.to_int() else continue
      loosest = marks
        .filter(mark => mark.value.has(count))
        .min_by(mark => mark.value.low - (mark.value.high else 1_000_000))
      if loosest is some(mark) and not keep.has(printed.name) { printed.figure = mark.key }
    }
  }

  world
}

// Returns the cells that the plain model exposes.
fn World.exposed(self) -> Set<Text> {
  ranges = @expected_ranges()
  Set.of(ranges.keys().filter(name => ranges.get(name) is some(range) and not @has_room(range)))
}

// Suggesting nothing would keep every other promise about suggestions.
test "an exposure gets no suggestion only if hiding everything would leave it" (seed: u64) {
  world = world_with_or_without_hide_and_keep(seed)
  report = world.report(is_full: true)
  exposed = exposed_in(report)

  // A count that's public or kept stays published, and so does one that would itself be exposed.
  var keep = world.never_suggested(), left = world.hiding_all_but(keep).exposed()
  while not exposed.has_all(left) {
    keep.add_all(left.difference(exposed))
    left = world.hiding_all_but(keep).exposed()
  }

  expect exposed_in(report, "No further hiding") == left
}

fn World.published(self) -> Set<Text> {
  Set.of(@printed().filter(printed => not printed.is_hidden()).map(printed => printed.name))
}

// The plain plan hides every printed total above an exposed cell, if it may.
fn World.after_plain_plan(self) -> World {
  exposed = @exposed()
  totals = @totals()
  var above = Set<Text>()
  loop {
    size = above.size
    for total in totals {
      if total.parts.any(part => exposed.has(part) or above.has(part)) {
        _ = above.add(total.whole)
      }
    }

    if above.size == size { break }
  }

  @hiding_all_but(@published().difference(above).union(@never_suggested()))
}

fn World.check_length_of_plan(self) {
  report = @report(is_full: true)
  var followed = copy self
  followed.follow(report)
  left = followed.exposed()
  expect left == exposed_in(report, "No further hiding")

  plain = @after_plain_plan()
  if plain.exposed() != left { return }
  before = @published().size
  expect before - followed.published().size <= 5 * (before - plain.published().size)
}

// The shapes of the sparse worlds in which a search may run away.
const shapes: List<List<Int>> = [[9, 6], [8, 6, 3], [3, 3, 3, 3]]

// Hiding everything would keep every other promise about suggestions.
test "a plan is at most five times as long as a plain one that works" (seed: u64, pick: u8) {
  more_shapes = shapes + [[5, 4, 3, 2]]
  world = if more_shapes.get(pick % 5) is some(shape) {
    sparse_world(seed, shape)
  } else {
    random_world(seed)
  }

  world.check_length_of_plan()
}

test "that bound holds where the exposures are in no table" (seed: u64, pick: u8) {
  shape = shapes.get(pick % 4) else return random_world_with_rule(seed).check_length_of_plan()
  var world = sparse_world(seed, shape), rng = random.new(seed)
  world.leave_out_small_counts(edit rng)
  world.add_hide_rule(edit rng)
  world.check_length_of_plan()
}

test "that bound holds where counts that the plan wanted are kept" (seed: u64, pick: u8) {
  var world = if shapes.get(pick % 5) is some(shape) {
    sparse_world(seed, shape)
  } else {
    random_world_with_keep(seed, has_rule: pick % 5 == 4)
  }

  report = world.report(is_full: true)
  var wanted = world.printed(), rng = random.new(seed)
  wanted.retain(printed => report.contains("\n  {printed.name} ") and not printed.is_hidden())
  rng.shuffle(edit wanted)
  world.add_kept_table(wanted.first_items(1 + rng.below(3)))
  world.check_length_of_plan()
}

// Returns a report's lines, apart from the suggestions and the plan.
fn findings_in(report: Str) -> List<Text> {
  paragraphs = report.split_text("\n\n").filter(text => not text.starts_with("Suggested:"))
  lines = paragraphs.flat_map(text => text.lines().map(line => "{line}"))
  lines.filter(line => not line.contains("Worth hiding") and not line.contains("No further hiding"))
}

test "keep: changes nothing in a report but its suggestions" (seed: u64, is_full: Bool) {
  world = random_world_with_keep(seed, has_rule: each(false, true))
  expect findings_in(world.report(is_full))
    == findings_in(world.without_rows("keep:").report(is_full))
}

// The seeds are fixed so that these can be counted.
test "random releases keep counts that the plan would have hidden" {
  var planned_around = 0, left_exposed = 0
  for seed in 0..500 {
    world = random_world_with_keep(u64(seed), has_rule: seed % 2 == 0)
    (report, free) =
      (world.report(is_full: true), world.without_rows("keep:").report(is_full: true))
    if not world.kept().any(name => free.contains("Worth hiding: {name} (")) { continue }
    if report.contains("No further hiding") { left_exposed += 1 } else { planned_around += 1 }
  }

  expect planned_around >= 5 and left_exposed >= 5
}

test "a draft is refused just if it keeps a small count that isn't public" (seed: u64) {
  var world = random_world_with_rule(seed), rng = random.new(seed)
  world.add_keep_rows(edit rng)
  first = world.lines_of_tables_with("keep:")
    .first_where(at => world.lines[at].printed.any(printed => printed.is_hidden_by_rule))
  if first is some(at) {
    expect world.check(is_full: true) fails Mistake { line: at + 1, .. }
    expect publish_draft(world.draft(), world.min_values, world.counts.size) fails Mistake {
      line: at + 1,
      ..,
    }
  } else {
    world.follow(world.report(is_full: true))
  }
}

test "released tables are checked as any others are" (seed: u64, is_full: Bool) {
  world = random_world(seed)
  (report, plain) = (world.report(is_full), world.without_rows("released:").report(is_full))
  expect world.ranges_in(report) == world.ranges_in(plain)
    and exposed_in(report) == exposed_in(plain)
}

test "the true counts make no difference to the report" (seed: u64, is_full: Bool) {
  world = world_with_or_without_hide(seed)
  expect world.check(is_full, with_true_counts: true) == world.check(is_full)
}

// Returns the tables as they'd be typed by hand from the report.
fn World.typed_for_the_public(self, report: Str) -> Text {
  var followed = copy self
  followed.follow(report)
  var lines = followed.lines
  if followed.marks.size > @marks.size {
    new_mark = lines.pop() else panic("it was added last")
    last = lines.find_last_where(line => line.cells.first() == "mark:") else panic("it has a mark")
    lines.insert(last + 1, new_mark)
  }

  var text = ""
  for line in lines {
    cells = line.cells + line.printed.map(printed => printed.figure)
    if cells.is_empty() or cells[0] is "hide:" | "keep:" { continue }
    if cells[0] == "table:" { text.add("\n") }
    text.add("{cells.join(",").trim_suffix(",")}\n")
  }

  text
}

test "--publish prints what following the report would give, or says why not" (
  seed: u64,
  with_true_counts: Bool,
) {
  world = world_with_or_without_hide_and_keep(seed)
  is_full = each(true, false)
  draft = world.draft(with_true_counts)
  limit = if is_full { world.counts.size } else { 0 }
  if world.small is none {
    expect publish_draft(draft, world.min_values, limit) fails Refusal { exit_code: 2, .. }
    return
  }

  report = world.report(is_full)
  left = exposed_in(report, "No further hiding").keys()
  tables = publish_draft(draft, world.min_values, limit) catch Refusal(e) {
    if left.first() is some(name) {
      expect e.exit_code == 1 and e.reason.replace(" / ", "/").starts_with("{name} would")
    } else {
      expect e.exit_code == 4 and not is_full
    }

    return
  }

  expect is_full and left.is_empty()
  expect tables == world.typed_for_the_public(report)

  // The plain model finds nothing in them, and publishing them again changes nothing.
  var followed = copy world
  followed.follow(report)
  expect followed.exposed().is_empty()
  rule = world.lines.filter(line => line.cells.first() == "hide:").map(line => line.cells.join(","))
  expect publish_draft(tables + rule.join(""), world.min_values, limit) == tables
}

// Checks a draft that may be wrong, and returns the report. `shown` has the figures that it may
// cite.
fn World.check_miscopied(self, is_full: Bool, with_true_counts: Bool, shown: World) -> Text {
  checked = @check(is_full, with_true_counts)
  expect (checked.verdict is :inconsistent) == checked.report.contains("INCONSISTENT")
  expect not checked.report.lower_ascii().contains("safe")
  if checked.verdict is :inconsistent {
    expect @ranges_in(checked.report).is_empty()
    shown.follow_steps(checked.report)
  } else if is_full {
    // The model finds no contradiction either.
    _ = shown.expected_ranges()
    expect @ranges_in(checked.report) == @expected_ranges()
  }

  checked.report
}

test "a miscopied figure's contradiction can be followed" (seed: u64, count: u8, is_full: Bool) {
  var world = random_world(seed), rng = random.new(seed)
  world.random_printed(edit rng).figure = "{count}"
  _ = world.check_miscopied(is_full, with_true_counts: false, shown: world)
}

// Circles need totals that nothing limits, so these drafts hide every total and make up the parts.
// Few have a circle even so, and the seeds are fixed so that the circles can be counted.
test "made-up figures can go around in a circle, which can be followed" {
  var circles = 0
  for seed in 0..1000 {
    var world = random_world(u64(seed)), rng = random.new(u64(seed))
    if world.counts.size > 40 { continue }
    world.add_mark("?", any_count)
    wholes = Set.of(world.totals().map(total => total.whole))
    var figures = Map<Text, Text>()
    for name, _ in world.counts {
      figures[name] = if wholes.has(name) or rng.below(4) == 0 { "?" } else { "{rng.below(9)}" }
    }

    for edit line in world.lines {
      for edit printed in line.printed {
        printed.figure = figures.get(printed.name) else panic("no such cell")
      }
    }

    report = world.check_miscopied(is_full: true, with_true_counts: false, shown: world)
    circles += report.count("without end")
  }

  expect circles >= 5
}

test "a miscopied true count's contradiction can be followed" (seed: u64, is_full: Bool) {
  var world = random_world(seed), rng = random.new(seed)
  hidden = world.printed().filter(printed => printed.is_hidden())
  name = (rng.choice(hidden) else return).name
  count = world.count(name) + [-1, 1, 2][rng.below(3)]

  // A count that its mark rules out is refused as the draft is read.
  if hidden.any(other => other.name == name and not world.meaning(other.figure).has(count)) {
    return
  }

  world.counts[name] = count
  var revealed = copy world
  for edit line in revealed.lines {
    for edit printed in line.printed {
      if printed.is_hidden() { printed.figure = "{world.count(printed.name)}" }
    }
  }

  report = world.check_miscopied(is_full, with_true_counts: true, shown: revealed)
  expect report == world.report(is_full) or report.contains("only with the true counts")
}
