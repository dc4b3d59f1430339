// Turns a draft into the tables to publish, with its hide: rule and the whole plan applied.
import ./advice { with_covers }
import ./audit { MinValues }
import ./check { Findings, Verdict, check, examine, verdict_on }
import ./draft { Draft, read_draft }
import ./narrator { Narrator }
import ./release { Entry, Mark, Place, Population, Release }
import ./report { limit_for_full_check }
import ./rows { Row, read_rows, write_rows }

// The failure for a draft that has no mistake, but mustn't be published. The reason is one line.
pub data Refusal { exit_code: u8, reason: Text } where exit_code != 0

const no_hide_row = Refusal {
  exit_code: 2,
  reason: "hide: is missing, and --publish needs that row to tell which counts are small",
}

const inconsistent = Refusal {
  exit_code: Verdict.inconsistent.exit_code,
  reason: "the tables contradict each other or their nesting. Leave out --publish to see how",
}

// Fails unless the verdict would be clean with the plan applied.
fn check_plan(release: Release, findings: Findings) {
  left = findings.found.exposed.filter(cell => findings.advice.still_exposed.has(cell))
  verdict = verdict_on(left, findings.grid)
  if verdict is :none_found { return }

  reason = if left.first() is some(cell) {
    name = Narrator(release, findings.grid, findings.found.narrowing.trail).name(cell)
    "{name} would still be exposed. Leave out --publish to see how"
  } else {
    hint =
      limit_for_full_check(release).map(limit => ". A full check needs --max-combinations {limit}")
    "the check was partial, so an exposure may have been missed{hint else ""}"
  }

  fail Refusal { exit_code: verdict.exit_code, reason }
}

fn is_printed(row: Row) -> Bool { row.keyword != :hide and row.keyword != :keep }

// Fails if a row that would be printed isn't as it was typed.
fn check_wording(rows: [Row]) {
  for row in rows {
    if is_printed(row) and row.garbled is some(cell) {
      fail row.mistake(
        "this row has a control character or a direction mark, which can't be published. "
          + "Retype \"{cell}\""
      )
    }
  }
}

// Returns a draft's rows with these entries' marks in place of its figures, and no hide: or keep:
// row.
fn rows_to_publish(take rows: List<Row>, entries: [Entry], new_mark: Mark?) -> List<Row> {
  var published = rows, done = 0
  published.retain(row => is_printed(row))
  for edit row in published {
    // A row's entries are its last cells, in order.
    count = entries[done..].find_where(entry => entry.line != row.line) else entries.size - done
    for at, entry in entries[done..done + count] {
      if entry.figure is :hidden(mark) { row.cells[row.cells.size - count + at] = mark.symbol }
    }

    done += count
  }

  if new_mark is some(mark) {
    last = published.find_last_where(row => row.keyword == :mark)
      else panic("there's no exposure without a mark")
    published.insert(last + 1, Row { ..published[last], cells: [mark.symbol, "{mark.range.low}"] })
  }

  published
}

// The two have the same nests and cells, of which the same are released, and no figure says more
// than the one in `original`.
fn says_no_more(printed: Release, original: Release) -> Bool {
  claim every people: Population {
    if result and original.is_true_of(people) { printed.is_true_of(people) }
  }

  claim if result {
    every index, entry in original.entries { printed.entries.get(index)?.place == entry.place }
  }

  if printed.dimensions != original.dimensions { return false }
  if printed.entries.size != original.entries.size { return false }
  for index, entry in original.entries {
    after = printed.entries[index]
    if after.place != entry.place or after.is_released != entry.is_released { return false }
    if not entry.figure.range().is_inside(after.figure.range()) { return false }
  }

  true
}

// Each kept count is printed as its number, in every table that gave it as one.
fn has_kept_counts(printed: Release, original: Release) -> Bool {
  claim result == every index, entry in original.entries {
    if entry.figure is :published(_) and original.keeps(entry.place) {
      printed.entries.get(index)?.figure == entry.figure
    }
  }

  var kept = Set<Place>()
  for entry in original.entries {
    if entry.is_kept { _ = kept.add(entry.place) }
  }

  prove every place: Place { kept.has(place) == original.keeps(place) }
  for index, entry in original.entries {
    if entry.figure is :hidden(_) or not kept.has(entry.place) { continue }
    if printed.entries.get(index)?.figure != entry.figure { return false }
  }

  true
}

// `text` is what would be printed, with the hide: row put back. A small count that was left as a
// number would then be read as having a true count, just as one in brackets is.
fn is_fit_to_publish(
  text: Str,
  draft: Draft,
  min_values: MinValues,
  max_combinations: Int,
) -> Bool {
  printed = read_draft(text) catch _ { return false }
  printed.rule == draft.rule
    and not printed.has_true_counts()
    and says_no_more(printed.release, draft.release)
    and has_kept_counts(printed.release, draft.release)
    and check(printed, min_values, max_combinations).verdict is :none_found
}

fn hide_row(rows: [Row]) -> Text { write_rows(rows.filter(row => row.keyword == :hide)) }

pub fn publish_draft(text: Str, min_values: MinValues, max_combinations: Int) -> Text {
  // Nothing is published unless the draft says which counts are small.
  claim if succeeds {
    read_draft(text).rule is not none and any row in read_rows(text) { row.keyword == :hide }
  }

  // With the hide: row put back, the result has no true count, passes a full check with the same
  // options, and is true of whatever counts the draft is.
  claim if succeeds {
    draft = read_draft(text)
    printed = read_draft(result + hide_row(read_rows(text)))
    printed.rule == draft.rule
      and not printed.has_true_counts()
      and check(printed, min_values, max_combinations).verdict is :none_found
      and every people: Population {
        if draft.is_true_of(people) { printed.release.is_true_of(people) }
      }
  }

  // It has each kept count as its number, there and wherever else the draft has it as one.
  claim if succeeds {
    original = read_draft(text).release
    printed = read_draft(result + hide_row(read_rows(text))).release
    every index, entry in original.entries {
      if entry.is_kept or (entry.figure is :published(_) and original.keeps(entry.place)) {
        printed.entries.get(index) is some(after)
          and after.place == entry.place
          and after.figure is :published(_)
          and after.figure == entry.figure
      }
    }
  }

  // This comes first, since such a character can be why a name doesn't match.
  rows = read_rows(text)
  check_wording(rows)

  draft = read_draft(text)
  if draft.rule is none { fail no_hide_row }
  :findings(findings) = examine(draft, min_values, max_combinations) else fail inconsistent
  check_plan(draft.release, findings)

  rule = hide_row(rows)
  entries = with_covers(findings.advice.covers, findings.grid, draft.release.entries)
  tables = write_rows(rows_to_publish(rows, entries, findings.advice.new_mark))

  // These go straight to the public, so they're checked again from their text.
  if not is_fit_to_publish(tables + rule, draft, min_values, max_combinations) {
    panic("the plan leaves no exposure, and the tables are written as it says")
  }

  tables
}
