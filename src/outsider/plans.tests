// A report's plan closes all that can be closed, hides only what it may, and isn't too long.
import random
import ../arithmetic { Range }
import ../worlds {
  Printed, World, random_world, random_world_with_keep, random_world_with_rule, sparse_world,
  words_of, world_with_or_without_hide_and_keep,
}
import ./model { expected_exposures }
import ./reports { exposed_in, number, range_of_words, report_on }

fn World.never_suggested(self) -> Set<Text> { @already_public().union(@kept()) }

// With a hide: row, these are its mark and those that fit no small count.
fn World.usable_marks(self) -> Map<Text, Range> {
  var usable = copy @marks
  Range { low, high: some(high) } = @small else return usable
  small_counts = List.filled_by(high - low + 1, at => low + at)
  usable.retain((symbol, range) => {
    symbol == @mark_for_small() or not small_counts.any(count => range.has(count))
  })

  usable
}

// Makes the changes that a report suggests, each of which has to leave the draft truthful, and be
// to a count that isn't kept and that the public doesn't have yet.
pub fn follow_plan(edit world: World, report: Str) {
  never_suggested = world.never_suggested()
  for line in report.lines() {
    words = words_of(line)
    if words is ["The", "mark", symbol, "is", "new,", ..] {
      range = range_of_words(words[7..10])
      expect line.ends_with(" mark:,{symbol},{range.low}") and range.high is none
      world.add_mark(symbol, range)
    }
  }

  usable = world.usable_marks()
  for line in report.lines() {
    words = words_of(line)
    [name, "change", count, "to", mark, ..] = words else continue
    expect world.meaning(mark).has(world.count(name))
      and usable.has(mark)
      and not never_suggested.has(name)
    expect world.printed().count(printed => printed == Printed { name, figure: count })
      == words.size - 7
    for word in words[7..] {
      edit printed = world.lines[number(word) - 1].printed.first_where(
        printed => printed == Printed { name, figure: count }
      ) else panic("that line has no such figure")
      printed.figure = mark
    }
  }
}

test "following the suggestions closes the exposures that it should" (seed: u64, is_full: Bool) {
  var world = world_with_or_without_hide_and_keep(seed)
  before = report_on(world, is_full)
  expect before.count("EXPOSED") == before.count("Worth hiding") + before.count("No further hiding")
  follow_plan(edit world, before)
  left = exposed_in(report_on(world, is_full))
  expect left == exposed_in(before, "No further hiding")
  expect not left.has_any(exposed_in(before, "Worth hiding"))

  // Each cell that's worth hiding is in the plan, which says what it leaves.
  plan = before.split_text("\n\n").first_where(text => text.starts_with("Suggested:")) else ""
  for line in before.lines() {
    ["Worth", "hiding:", name, ..] = words_of(line) else continue
    change = line.cut('(').1 else panic("it says what to change")
    expect plan.lines().any(row => words_of(row) == words_of("{name} {change.trim_suffix(").")}"))
    expect plan.contains("finds {if left.is_empty() { "no" } else { "{left.size}" }} exposure")
  }
}

// Every small count goes out as the hide: row's mark, so a reader can rule them out wherever the
// program printed another.
test "the plan holds against a reader who knows which mark is for small counts" (seed: u64) {
  world = random_world_with_rule(seed)
  small = world.small else panic("it has a hide: row")
  report = report_on(world, is_full: true)
  var followed = copy world, known = Map<Text, Range>()
  follow_plan(edit followed, report)
  for at, line in world.lines {
    for column, before in line.printed {
      edit after = followed.lines[at].printed[column]
      if after.figure == before.figure or after.figure == world.mark_for_small() { continue }
      var range = followed.marks.get(after.figure) else panic("it's declared")
      while small.has(range.low) { range.low += 1 }
      while range.high is some(high) and small.has(high) { range.high = high - 1 }
      after.figure = "{after.figure}, not small"
      known[after.figure] = range
    }
  }

  for symbol, range in known { followed.add_mark(symbol, range) }
  expect expected_exposures(followed) == exposed_in(report, "No further hiding")
}

// The seeds are fixed so that these can be counted.
test "random releases keep counts that the plan would have hidden" {
  var planned_around = 0, left_exposed = 0
  for seed in 0..500 {
    world = random_world_with_keep(u64(seed), has_rule: seed % 2 == 0)
    (report, free) =
      (report_on(world, is_full: true), report_on(world.without_rows("keep:"), is_full: true))
    if not world.kept().any(name => free.contains("Worth hiding: {name} (")) { continue }
    if report.contains("No further hiding") { left_exposed += 1 } else { planned_around += 1 }
  }

  expect planned_around >= 5 and left_exposed >= 5
}

// Hides every count that a mark fits, apart from those to keep. NOTES.md says which mark each gets.
fn World.hiding_all_but(take self, keep: Set<Text>) -> World {
  var world = self
  if world.usable_marks().all((_, range) => range.high is not none) {
    highest = world.usable_marks().values().filter_map(range => range.high).max() else 0
    world.add_mark("new", Range { low: highest + 1, high: none })
  }

  marks = world.usable_marks().entry_list().filter(mark => world.has_room(mark.value))
  for edit line in world.lines {
    for edit printed in line.printed {
      count = printed.figure.to_int() else continue
      loosest = marks
        .filter(mark => mark.value.has(count))
        .min_by(mark => mark.value.low - (mark.value.high else 1_000_000))
      if loosest is some(mark) and not keep.has(printed.name) { printed.figure = mark.key }
    }
  }

  world
}

// Suggesting nothing would keep every other promise about suggestions.
test "an exposure gets no suggestion only if hiding everything would leave it" (seed: u64) {
  world = world_with_or_without_hide_and_keep(seed)
  report = report_on(world, is_full: true)
  exposed = exposed_in(report)

  // A count that's public or kept stays published, and so does one that would itself be exposed.
  var keep = world.never_suggested(), left = expected_exposures(world.hiding_all_but(keep))
  while not exposed.has_all(left) {
    keep.add_all(left.difference(exposed))
    left = expected_exposures(world.hiding_all_but(keep))
  }

  expect exposed_in(report, "No further hiding") == left
}

fn World.published(self) -> Set<Text> {
  Set.of(@printed().filter(printed => not printed.is_hidden()).map(printed => printed.name))
}

// The plain plan hides every printed total above an exposed cell, if it may.
fn World.after_plain_plan(self) -> World {
  exposed = expected_exposures(self)
  totals = @totals()
  var above = Set<Text>()
  loop {
    size = above.size
    for total in totals {
      if total.parts.any(part => exposed.has(part) or above.has(part)) {
        _ = above.add(total.whole)
      }
    }

    if above.size == size { break }
  }

  @hiding_all_but(@published().difference(above).union(@never_suggested()))
}

fn World.check_length_of_plan(self) {
  report = report_on(self, is_full: true)
  var followed = copy self
  follow_plan(edit followed, report)
  left = expected_exposures(followed)
  expect left == exposed_in(report, "No further hiding")

  plain = @after_plain_plan()
  if expected_exposures(plain) != left { return }
  before = @published().size
  expect before - followed.published().size <= 5 * (before - plain.published().size)
}

// The shapes of the sparse worlds in which a search may run away.
const shapes: List<List<Int>> = [[9, 6], [8, 6, 3], [3, 3, 3, 3]]

// Hiding everything would keep every other promise about suggestions.
test "a plan is at most five times as long as a plain one that works" (seed: u64, pick: u8) {
  more_shapes = shapes + [[5, 4, 3, 2]]
  world = if more_shapes.get(pick % 5) is some(shape) {
    sparse_world(seed, shape)
  } else {
    random_world(seed)
  }

  world.check_length_of_plan()
}

test "that bound holds where the exposures are in no table" (seed: u64, pick: u8) {
  shape = shapes.get(pick % 4) else return random_world_with_rule(seed).check_length_of_plan()
  var world = sparse_world(seed, shape), rng = random.new(seed)
  world.leave_out_small_counts(edit rng)
  world.add_hide_rule(edit rng)
  world.check_length_of_plan()
}

test "that bound holds where counts that the plan wanted are kept" (seed: u64, pick: u8) {
  var world = if shapes.get(pick % 5) is some(shape) {
    sparse_world(seed, shape)
  } else {
    random_world_with_keep(seed, has_rule: pick % 5 == 4)
  }

  report = report_on(world, is_full: true)
  var wanted = world.printed(), rng = random.new(seed)
  wanted.retain(printed => report.contains("\n  {printed.name} ") and not printed.is_hidden())
  rng.shuffle(edit wanted)
  world.add_kept_table(wanted.first_items(1 + rng.below(3)))
  world.check_length_of_plan()
}
