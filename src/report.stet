// Lays out what the user reads.
import unicode
import ./advice { Advice }
import ./arithmetic { Cell }
import ./audit { Audit, Policy }
import ./grid { Grid, count_combinations }
import ./narrator { Narrator, describe_range, indented }
import ./narrowing { Narrowing }
import ./release { Release }

pub const caution = """
  This is not a guarantee of privacy. The check adds and subtracts ranges, one total at a time.
  Stronger methods, other releases or local knowledge may still narrow the hidden counts.

  """

const partial_check = """
  This release has more combinations of categories than --max-combinations. So only its own counts,
  the totals above them and some cells near those were examined. An exposure may have been missed.

  """

pub const true_counts_used = """

  This showed only with the true counts in brackets, which are called published above.

  """

fn naming(release: Release) -> Text {
  if release.dimensions.is_empty() { return "" }
  "Cells are named by {release.dimensions.map(dimension => dimension.name).join(" / ")}.\n"
}

fn summary(grid: Grid, found: Audit, policy: Policy) -> Text {
  exposed = found.exposed.count(cell => grid.is_listed(cell))
  hidden = exposed + found.survivors.size
  if hidden == 0 and policy.rule is none {
    return "The draft has no hidden cells, so there was nothing to narrow.\n"
  }

  verb = if exposed == 1 { "was" } else { "were" }
  text = "{exposed.with_commas()} of {hidden.with_noun("hidden cell", "hidden cells")} {verb} "
    + "narrowed to fewer than {policy.min_values} possible values.\n"
  if policy.rule is none { return text }

  unlisted = found.exposed.size - exposed
  "{text}Exposed small counts that no table lists: {unlisted.with_commas()}\n"
}

// Says where a cell is published, and what to print there instead.
fn instruction(narrator: Narrator, cell: Cell, advice: Advice) -> Text {
  cover = advice.covers.get(cell) else panic("the cell is one of the advice's")
  lines = narrator.entries(cell)
    .filter(entry => entry.figure is :published(_))
    .map(entry => "{entry.line}")
  noun = if lines.size == 1 { "line" } else { "lines" }
  "change {cover.count} to {cover.mark.symbol} on {noun} {lines.join(", ")}"
}

// Names the suggested cell that's nearest in this exposure's steps.
fn suggestion(narrator: Narrator, cell: Cell, narrowing: Narrowing, advice: Advice) -> Text {
  if advice.still_exposed.has(cell) {
    return "No further hiding was found to close this. Merge categories, or use looser marks.\n"
  }

  (some(used), _) = narrowing.trail.find_behind(cell, behind => advice.covers.has(behind))
    else panic("an exposure is closed only by hiding a figure in its steps")
  "Worth hiding: {narrator.name(used)} ({instruction(narrator, used, advice)}).\n"
}

fn plan(narrator: Narrator, advice: Advice) -> Text {
  rows: List<List<Text>> = advice.covers.keys()
    .sorted()
    .map(cell => { [narrator.name(cell), instruction(narrator, cell, advice)] })

  var text = "Suggested: hide {rows.size.with_noun("more cell", "more cells")}"
  text.add(if rows.size == 1 { ".\n" } else { ", all together.\n" })
  text.add(indented(unicode.format_table(rows, []), 2))
  if advice.new_mark is some(mark) {
    text.add("The mark {mark.symbol} is new, and means {describe_range(mark.range)}. ")
    text.add("Declare it with the row  mark:,{mark.symbol},{mark.range.low}\n")
  }

  left = advice.still_exposed.size
  remaining = if left == 0 { "no exposure" } else { left.with_noun("exposure", "exposures") }
  text + "After that, this check finds {remaining}.\n"
}

fn exposure(edit narrator: Narrator, cell: Cell, narrowing: Narrowing, advice: Advice) -> Text {
  entries = narrator.entries(cell)
  var details: Text = if entries.is_empty() { "Listed in no table.\n" } else { "" }
  for entry in entries {
    :hidden(mark) = entry.figure else continue
    details.add("Hidden as {mark.symbol} on line {entry.line}, in \"{entry.title}\".\n")
  }

  details.add(narrator.explain(narrowing.trail.limits_of(cell)))
  details.add(suggestion(narrator, cell, narrowing, advice))
  "EXPOSED: {narrator.name(cell)} is {describe_range(narrowing.ranges[cell])}\n"
    + indented(details, 2)
}

fn survivors(narrator: Narrator, found: Audit) -> Text {
  rows: List<List<Text>> = found.survivors.map(cell => {
    [narrator.name(cell), describe_range(found.narrowing.ranges[cell])]
  })

  "Not pinned down by these deductions:\n" + indented(unicode.format_table(rows, []), 2)
}

// The option is a Size, so no larger value is worth naming.
pub fn limit_for_full_check(release: Release) -> Size? { Size.of(try count_combinations(release)) }

fn partial_warning(release: Release) -> Text {
  limit = limit_for_full_check(release) else return partial_check
  "{partial_check}A full check needs --max-combinations {limit}.\n"
}

// The report for a release whose ranges settled.
pub fn findings(
  release: Release,
  grid: Grid,
  found: Audit,
  advice: Advice,
  policy: Policy,
) -> Text {
  require found.narrowing.outcome is :settled

  var narrator = Narrator(release, grid, found.narrowing.trail)
  var paragraphs: List<Text> = [summary(grid, found, policy) + naming(release)]
  for cell in found.exposed {
    paragraphs.push(exposure(edit narrator, cell, found.narrowing, advice))
  }

  if not advice.covers.is_empty() { paragraphs.push(plan(narrator, advice)) }
  if not found.survivors.is_empty() { paragraphs.push(survivors(narrator, found)) }
  if not grid.has_every_combination { paragraphs.push(partial_warning(release)) }
  paragraphs.push(caution)
  paragraphs.join("\n")
}

// The report for a release that contradicts itself, or none if no contradiction was found.
pub fn contradiction(release: Release, grid: Grid, narrowing: Narrowing) -> Text? {
  claim (result is none) == (narrowing.outcome is :settled)

  var narrator = Narrator(release, grid, narrowing.trail)
  (cell, details) = match narrowing.outcome {
    :settled => return none
    :conflict(cell) => (cell, narrator.explain(narrowing.trail.clash(cell)))
    :circular(circle) => (circle.later.cell, narrator.explain_circle(circle))
  }

  "The tables contradict each other or their nesting, so no ranges can be given.\n"
    + "{naming(release)}\nINCONSISTENT: no count fits {narrator.name(cell)}\n{indented(details, 2)}"
}
