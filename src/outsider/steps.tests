// Each step of an exposure or a contradiction can be followed from the draft alone.
import random
import ../arithmetic { Range, any_count }
import ../worlds {
  Printed, Total, World, random_world, sparse_world, words_of, world_with_or_without_hide,
}
import ./model { expected_ranges }
import ./reports { check_world, number, range_of_words, ranges_in, report_on }

// A step that has been followed. `rests_on` has each limit that led to it, however far back, in
// words such as "North at least 3".
type Followed { name: Text, range: Range, rests_on: Set<Text> = Set() }

// Returns what the sources in `text` say about a cell, having checked that each is about that cell.
fn World.cited(self, name: Str, text: Str, steps: [Followed]) -> Followed {
  var known = Followed { name, range: any_count }
  words = words_of(text.replace("(", " "))
  for at, word in words {
    if word == "step" {
      step = steps[number(words[at + 1]) - 1]
      expect step.name == name
      known.range = known.range.overlap(step.range)
      known.rests_on.add_all(step.rests_on)
    } else if word == "line" {
      // The words are "published on line 7", or "marked <5 on line 7". A line may have a cell
      // twice.
      kind = words[at - 2]
      figures = @lines[number(words[at + 1]) - 1].printed.filter(printed => {
        printed.name == name
          and kind == if printed.is_hidden() { printed.figure } else { "published" }
      })

      expect not figures.is_empty()
      for printed in figures { known.range = known.range.overlap(@meaning(printed.figure)) }
    }
  }

  known
}

const as_unknown = "at least: no count is negative"

// Returns the parts that should share a row in a step with these rows, by that row's reason.
fn World.sharing(self, parts: [Text], rows: [Text]) -> Map<Text, List<Text>> {
  printed = @printed()
  var groups = Map<Text, List<Text>>()
  groups["each published as 0"] = parts.filter(name => printed.has(Printed { name, figure: "0" }))
  groups[as_unknown] = parts.filter(name => {
    not printed.any(figure => figure.name == name)
      and rows.all(row => not row.contains(" {name} ") or row.ends_with(as_unknown))
  })

  groups.retain((_, names) => names.size >= 5)
  groups
}

// Returns the parts that share rows, or none unless the rows are just the other cells of this
// total. `listed` has the cells that have rows of their own.
fn World.shared_parts(self, total: Total, name: Str, listed: [Text], rows: [Text]) -> List<Text>? {
  is_whole = total.whole == name
  if not is_whole and not total.parts.has(name) { return none }
  others = total.parts.filter(part => part != name)
  groups = @sharing(others, rows)
  shared = groups.values().flat_map(names => names)
  own_rows = others.filter(part => not shared.has(part))
  if listed != if is_whole { own_rows } else { [total.whole] + own_rows } { return none }

  // Only the first row has no sign, and the shared ones come last.
  sign = if is_whole { "+" } else { "-" }
  if rows[0].starts_with(sign) or not rows[1..].all(row => row.starts_with(sign)) { return none }
  expected = groups.map((reason, names) => words_of("0 {names.size} parts {reason}"))
  if rows[listed.size..].map(row => words_of(row.trim_prefix(sign))) != expected { return none }
  shared
}

// Checks a step's heading and the rows of its arithmetic. Its cells have to be those of one total.
fn World.follow_step(self, lines: [Text], steps: [Followed], totals: [Total]) -> Followed {
  heading = words_of(lines[0])
  expect number(heading[1]) == steps.size + 1
  var step = Followed { name: heading[2], range: range_of_words(heading[4..]) }
  rows = lines[1..lines.size - 1]
  var listed = List<Text>(), total = 0
  for line in rows {
    var words = words_of(line)
    is_added = words[0] != "-"
    if words[0] is "-" | "+" { _ = words.remove(0) }
    expect not line.ends_with(as_unknown) or heading.has(if is_added { "least" } else { "most" })
    if words[2] == "parts" { continue }
    (value, name) = (number(words[0]), words[1])
    known = @cited(name, words[2..].join(" "), steps)
    step.rests_on.add_all(known.rests_on)
    if not heading.has(if is_added { "most" } else { "least" }) {
      expect known.range.low == value and words[2..].first_items(2) != ["at", "most:"]
      _ = step.rests_on.add("{name} at least {value}")
    }

    if not heading.has(if is_added { "least" } else { "most" }) {
      expect known.range.high == value and words[2..].first_items(2) != ["at", "least:"]
      _ = step.rests_on.add("{name} at most {value}")
    }

    total += if is_added { value } else { -value }
    listed.push(name)
  }

  expect words_of(lines[lines.size - 1]) == ["=", "{total}"]
  expect number(heading[heading.size - 1]) == total
  shared = totals.filter_map(nest => @shared_parts(nest, step.name, listed, rows))
  expect not shared.is_empty()
  step.rests_on.extend(shared[0].map(name => "{name} at least 0"))
  step
}

// Checks the sentence that ends a contradiction: "So it is at least 5 (…) and at most 4 (…)", or
// "So being at least 0 (…) makes it at least 1 (…), and so on without end".
fn World.follow_contradiction(self, name: Str, line: Str, steps: [Followed]) {
  is_circle = line.ends_with("and so on without end.")
  (start, rest) = line.cut_text(if is_circle { " makes it " } else { " and " })
  end = rest else panic("it has two limits")
  first = words_of(start)[if is_circle { 2 } else { 3 }..][..3]
  second = words_of(end)[..3]
  (earlier, later) = (@cited(name, start, steps), @cited(name, end, steps))
  for (limit, range) in [(first, earlier.range), (second, later.range)] {
    expect number(limit[2]) == if limit[1] == "least" { some(range.low) } else { range.high }
  }

  rise = number(second[2]) - number(first[2])
  if is_circle {
    expect first[1] == second[1] and if first[1] == "least" { rise > 0 } else { rise < 0 }
    expect later.rests_on.has("{name} {first.join(" ")}")
  } else {
    expect first[1] == "least" and second[1] == "most" and rise < 0
  }
}

// Checks every step of a report, and that each exposure or contradiction follows from them.
fn World.follow_steps(self, report: Str) {
  totals = @totals()
  var steps = List<Followed>()
  for paragraph in report.split_text("\n\n") {
    lines = paragraph.lines().map(line => "{line.trim()}")
    heading = words_of(lines[0])
    if heading[0] is not "EXPOSED:" | "INCONSISTENT:" { continue }
    for at, line in lines {
      if not line.starts_with("Step ") { continue }
      rows = lines[at..].find_where(row => row.starts_with("=")) else panic("it has a result")
      steps.push(@follow_step(lines[at..at + rows + 1], steps, totals))
    }

    conclusion = lines.first_where(line => line.starts_with("So ")) else panic("it concludes")
    if heading[0] == "EXPOSED:" {
      expect @cited(heading[1], conclusion, steps).range == range_of_words(heading[3..])
    } else {
      @follow_contradiction(heading[4], conclusion, steps)
    }
  }

  expect steps.size == report.count("Step ")
}

test "the steps can be followed from the published tables alone" (seed: u64, is_full: Bool) {
  world = world_with_or_without_hide(seed)
  world.follow_steps(report_on(world, is_full))
}

test "many zeros share a row, and the steps can still be followed" (seed: u64, is_miscopied: Bool) {
  var rng = random.new(seed)
  var world =
    sparse_world(seed, [5 + rng.below(11), 1 + rng.below(3)].first_items(1 + rng.below(2)))
  world.withhold_some_zeros(edit rng)
  if is_miscopied { world.random_printed(edit rng).figure = "{rng.below(9)}" }
  world.follow_steps(check_world(world, is_full: true).report)
}

// Checks a draft that may be wrong, and returns the report. `shown` has the figures that it may
// cite.
fn World.check_miscopied(self, is_full: Bool, with_true_counts: Bool, shown: World) -> Text {
  checked = check_world(self, is_full, with_true_counts)
  expect (checked.verdict is :inconsistent) == checked.report.contains("INCONSISTENT")
  expect not checked.report.lower_ascii().contains("safe")
  if checked.verdict is :inconsistent {
    expect ranges_in(self, checked.report).is_empty()
    shown.follow_steps(checked.report)
  } else if is_full {
    // The model finds no contradiction either.
    _ = expected_ranges(shown)
    expect ranges_in(self, checked.report) == expected_ranges(self)
  }

  checked.report
}

test "a miscopied figure's contradiction can be followed" (seed: u64, count: u8, is_full: Bool) {
  var world = random_world(seed), rng = random.new(seed)
  world.random_printed(edit rng).figure = "{count}"
  _ = world.check_miscopied(is_full, with_true_counts: false, shown: world)
}

// Circles need totals that nothing limits, so these drafts hide every total and make up the parts.
// Few have a circle even so, and the seeds are fixed so that the circles can be counted.
test "made-up figures can go around in a circle, which can be followed" {
  var circles = 0
  for seed in 0..1000 {
    var world = random_world(u64(seed)), rng = random.new(u64(seed))
    if world.counts.size > 40 { continue }
    world.add_mark("?", any_count)
    wholes = Set.of(world.totals().map(total => total.whole))
    var figures = Map<Text, Text>()
    for name, _ in world.counts {
      figures[name] = if wholes.has(name) or rng.below(4) == 0 { "?" } else { "{rng.below(9)}" }
    }

    for edit line in world.lines {
      for edit printed in line.printed {
        printed.figure = figures.get(printed.name) else panic("no such cell")
      }
    }

    report = world.check_miscopied(is_full: true, with_true_counts: false, shown: world)
    circles += report.count("without end")
  }

  expect circles >= 5
}

test "a miscopied true count's contradiction can be followed" (seed: u64, is_full: Bool) {
  var world = random_world(seed), rng = random.new(seed)
  hidden = world.printed().filter(printed => printed.is_hidden())
  name = (rng.choice(hidden) else return).name
  count = world.count(name) + [-1, 1, 2][rng.below(3)]

  // A count that its mark rules out is refused as the draft is read.
  if hidden.any(other => other.name == name and not world.meaning(other.figure).has(count)) {
    return
  }

  world.counts[name] = count
  var revealed = copy world
  for edit line in revealed.lines {
    for edit printed in line.printed {
      if printed.is_hidden() { printed.figure = "{world.count(printed.name)}" }
    }
  }

  report = world.check_miscopied(is_full, with_true_counts: true, shown: revealed)
  expect report == report_on(world, is_full) or report.contains("only with the true counts")
}
