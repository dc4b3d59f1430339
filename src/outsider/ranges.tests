// The ranges and exposures that a report gives are the right ones.
import ../check { check_draft }
import ../worlds {
  World, random_world, random_world_with_keep, random_world_with_rule, words_of,
  world_with_or_without_hide,
}
import ./model { expected_exposures, expected_ranges }
import ./reports { check_world, exposed_in, number, ranges_in, report_on }

// Checks a report's ranges, exposures and summary, and returns the exposures that no table lists.
fn World.check_findings(self, is_full: Bool) -> Set<Text> {
  report = report_on(self, is_full)
  ranges = ranges_in(self, report)
  if is_full { expect ranges == expected_ranges(self) }
  for name, range in ranges {
    expect range.has(@count(name))
    expect report.contains("EXPOSED: {name} is") == not @has_room(range)
  }

  hidden = Set.of(@printed().filter(printed => printed.is_hidden()).map(printed => printed.name))
  exposed = exposed_in(report, "Hidden as")
  unlisted = exposed_in(report, "Listed in no table.")
  expect exposed_in(report).keys() == exposed.keys() + unlisted.keys()
  expect Set.of(ranges.keys()) == hidden.union(unlisted) and Set.of(@unlisted()).has_all(unlisted)
  if @small is none {
    expect unlisted.is_empty()
  } else {
    expect report.lines()[1] == "Exposed small counts that no table lists: {unlisted.size}"
  }

  if @small is not none or not hidden.is_empty() {
    expect report.starts_with(
      "{exposed.size.with_commas()} of {hidden.size.with_commas()} hidden cell"
    )
    expect report.contains("fewer than {@min_values} possible")
  }

  expect not report.lower_ascii().contains("safe") and report.contains("not a guarantee")
  unlisted
}

test "each hidden cell gets a range that holds its true count, and no promise" (seed: u64) {
  world = random_world(seed)
  for is_full in [false, true] { _ = world.check_findings(is_full) }
}

test "with a hide: row, just the right unlisted counts are exposed" (seed: u64, is_full: Bool) {
  _ = random_world_with_rule(seed).check_findings(is_full)
}

// The seeds are fixed so that these can be counted.
test "random releases have both new leaks and old ones" {
  var new_leaks = 0, old_leaks = 0
  for seed in 0..200 {
    world = random_world_with_rule(u64(seed))
    reported = world.check_findings(is_full: true)
    unexcused = expected_exposures(world.without_rows("released:"))
    if not reported.is_empty() { new_leaks += 1 }
    if unexcused.any(name => world.unlisted().has(name) and not reported.has(name)) {
      old_leaks += 1
    }
  }

  expect new_leaks >= 10 and old_leaks >= 3
}

test "a partial check names the least limit that makes it full" (seed: u64) {
  world = random_world(seed)
  warning =
    report_on(world, is_full: false).lines().first_where(line => line.starts_with("A full check"))
  ["A", "full", "check", "needs", "--max-combinations", limit] =
    words_of(warning else "") else panic("it names a limit")
  for (shortfall, is_partial) in [(0, false), (1, true)] {
    report = check_draft(world.draft(), world.min_values, number(limit) - shortfall).report
    expect report.contains("may have been missed") == is_partial
  }
}

test "the true counts make no difference to the report" (seed: u64, is_full: Bool) {
  world = world_with_or_without_hide(seed)
  expect check_world(world, is_full, with_true_counts: true) == check_world(world, is_full)
}

test "released tables are checked as any others are" (seed: u64, is_full: Bool) {
  world = random_world(seed)
  (report, plain) = (report_on(world, is_full), report_on(world.without_rows("released:"), is_full))
  expect ranges_in(world, report) == ranges_in(world, plain)
    and exposed_in(report) == exposed_in(plain)
}

// Returns a report's lines, apart from the suggestions and the plan.
fn findings_in(report: Str) -> List<Text> {
  paragraphs = report.split_text("\n\n").filter(text => not text.starts_with("Suggested:"))
  lines = paragraphs.flat_map(text => text.lines().map(line => "{line}"))
  lines.filter(line => not line.contains("Worth hiding") and not line.contains("No further hiding"))
}

test "keep: changes nothing in a report but its suggestions" (seed: u64, is_full: Bool) {
  world = random_world_with_keep(seed, has_rule: each(false, true))
  expect findings_in(report_on(world, is_full))
    == findings_in(report_on(world.without_rows("keep:"), is_full))
}
