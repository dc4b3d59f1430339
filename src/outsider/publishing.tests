// --publish prints what someone would type from the report, and refuses just what it should.
import random
import ../mistake { Mistake }
import ../publish { Refusal, publish_draft }
import ../worlds { World, random_world_with_rule, world_with_or_without_hide_and_keep }
import ./model { expected_exposures }
import ./plans { follow_plan }
import ./reports { check_world, exposed_in, report_on }

// Returns the tables as they'd be typed by hand from the report.
fn World.typed_for_the_public(self, report: Str) -> Text {
  var followed = copy self
  follow_plan(edit followed, report)
  var lines = followed.lines
  if followed.marks.size > @marks.size {
    new_mark = lines.pop() else panic("it was added last")
    last = lines.find_last_where(line => line.cells.first() == "mark:") else panic("it has a mark")
    lines.insert(last + 1, new_mark)
  }

  var text = ""
  for line in lines {
    cells = line.cells + line.printed.map(printed => printed.figure)
    if cells.is_empty() or cells[0] is "hide:" | "keep:" { continue }
    if cells[0] == "table:" { text.add("\n") }
    text.add("{cells.join(",").trim_suffix(",")}\n")
  }

  text
}

test "--publish prints what following the report would give, or says why not" (
  seed: u64,
  with_true_counts: Bool,
) {
  world = world_with_or_without_hide_and_keep(seed)
  is_full = each(true, false)
  draft = world.draft(with_true_counts)
  limit = if is_full { world.counts.size } else { 0 }
  if world.small is none {
    expect publish_draft(draft, world.min_values, limit) fails Refusal { exit_code: 2, .. }
    return
  }

  report = report_on(world, is_full)
  left = exposed_in(report, "No further hiding").keys()
  tables = publish_draft(draft, world.min_values, limit) catch Refusal(e) {
    if left.first() is some(name) {
      expect e.exit_code == 1 and e.reason.replace(" / ", "/").starts_with("{name} would")
    } else {
      expect e.exit_code == 4 and not is_full
    }

    return
  }

  expect is_full and left.is_empty()
  expect tables == world.typed_for_the_public(report)

  // The plain model finds nothing in them, and publishing them again changes nothing.
  var followed = copy world
  follow_plan(edit followed, report)
  expect expected_exposures(followed).is_empty()
  rule = world.lines.filter(line => line.cells.first() == "hide:").map(line => line.cells.join(","))
  expect publish_draft(tables + rule.join(""), world.min_values, limit) == tables
}

test "a draft is refused just if it keeps a small count that isn't public" (seed: u64) {
  var world = random_world_with_rule(seed), rng = random.new(seed)
  world.add_keep_rows(edit rng)
  first = world.lines_of_tables_with("keep:")
    .first_where(at => world.lines[at].printed.any(printed => printed.is_hidden_by_rule))
  if first is some(at) {
    expect check_world(world, is_full: true) fails Mistake { line: at + 1, .. }
    expect publish_draft(world.draft(), world.min_values, world.counts.size) fails Mistake {
      line: at + 1,
      ..,
    }
  } else {
    follow_plan(edit world, report_on(world, is_full: true))
  }
}
