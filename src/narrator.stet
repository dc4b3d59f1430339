// Puts cells, ranges and steps into words. Steps are numbered through a whole report, and each is
// written out only the first time that it's needed.
import unicode
import ./arithmetic { Bound, Cell, Range, Sum }
import ./grid { Grid }
import ./release { Entry, Release }
import ./trail { Circle, Limit, Side, StepId, Term, Trail }

pub fn describe_range(range: Range) -> Text {
  high = range.high else return "at least {range.low}"
  if high == range.low { "exactly {high}" } else { "{range.low} to {high}" }
}

fn describe_bound(bound: Bound) -> Text {
  match bound.relation {
    :at_least => "at least {bound.value}"
    :at_most => "at most {bound.value}"
    :exactly => "exactly {bound.value}"
  }
}

table qualifier(side: Side) -> Str {
  :low  => "at least"
  :high => "at most"
}

// Why a part counts as 0 in a step. Many parts of one kind share a row, and those rows come in this
// order.
table Zero  | reason: Str {
  published | "each published as 0"
  unlisted  | "at least: no count is negative"
}

const min_parts_to_share = 5

table sign(is_subtracted: Bool, is_first: Bool) -> Str {
  true  | _     => "-"
  false | true  => ""
  false | false => "+"
}

pub fn indented(text: Str, by_spaces: Size) -> Text {
  text.lines().map(line => " ".repeat(by_spaces) + line + "\n").join("")
}

pub type Narrator {
  release: read Release,
  grid: read Grid,
  trail: read Trail,
  told: Set<StepId> = Set(),
  numbers: Map<StepId, Int> = Map(),
}

pub fn Narrator.new(release: Release, grid: Grid, trail: Trail) -> Narrator {
  Narrator { release, grid, trail }
}

pub fn Narrator.name(self, cell: Cell) -> Text { @release.name_of(@grid.places[cell]) }

pub fn Narrator.entries(self, cell: Cell) -> List<Entry> {
  @grid.entries_of[cell].map(index => @release.entries[index])
}

fn Narrator.step_number(self, id: StepId) -> Int {
  @numbers.get(id) else panic("a step is told before it's cited")
}

// Says how a reader would know this limit.
fn Narrator.source(self, limit: Limit) -> Text {
  if limit.step is some(id) { return "step {@step_number(id)}" }
  entries = @entries(limit.cell)
  if entries.first_where(entry => entry.figure == :published(limit.value)) is some(entry) {
    return "published on line {entry.line}"
  }

  for entry in entries {
    :hidden(mark) = entry.figure else continue
    end: Int? = if limit.side is :low { mark.range.low } else { mark.range.high }
    if end == limit.value { return "marked {mark.symbol} on line {entry.line}" }
  }

  if limit.side is not :low or limit.value != 0 { panic("a given limit comes from an entry") }
  "no count is negative"
}

// Returns the row of a step's arithmetic that shows this term: its number, its cell and its source.
fn Narrator.term_row(self, term: Term, is_first: Bool) -> List<Text> {
  limit = term.limits[0]
  var sources = term.limits.map(end => @source(end))
  sources.dedup()
  is_exact = term.limits.size == 2
    or (limit.step is none and @trail.given[limit.cell].is_exact())
    or (limit.step is some(id) and @trail.steps[id].bound.relation is :exactly)
  source = sources.join(", and ")
  reason = if is_exact { source } else { "{qualifier(limit.side)}: {source}" }
  [sign(term.is_subtracted, is_first), "{limit.value}", @name(limit.cell), reason]
}

// Returns none unless the term is for one of the sum's parts, and may share a row.
fn Narrator.kind_of_zero(self, term: Term, sum: Sum) -> Zero? {
  cell = term.limits[0].cell
  if cell == sum.whole or term.limits.any(limit => limit.step is not none) { return none }
  indexes = @grid.entries_of[cell]
  if indexes.is_empty() { return :unlisted }
  if indexes.any(index => @release.entries[index].figure == :published(0)) {
    :published
  } else {
    none
  }
}

// Returns the rows of a step's arithmetic, apart from its result.
fn Narrator.term_rows(self, id: StepId) -> List<List<Text>> {
  step = @trail.steps[id]
  sum = @trail.sums[step.sum]
  terms = @trail.terms(id)
  kinds = terms.map(term => @kind_of_zero(term, sum))
  sharing = Zero.all.filter(zero => kinds.count(kind => kind == zero) >= min_parts_to_share)
  var rows = List<List<Text>>()
  for at, term in terms {
    if kinds[at] is some(zero) and sharing.has(zero) { continue }
    rows.push(@term_row(term, rows.is_empty()))
  }

  for zero in sharing {
    parts = kinds.count(kind => kind == zero).with_noun("part")
    rows.push([sign(step.bound.cell != sum.whole, rows.is_empty()), "0", parts, zero.reason])
  }

  rows
}

fn Narrator.tell_step(edit self, id: StepId) -> Text {
  number = @numbers.size + 1
  @numbers[id] = number
  bound = @trail.steps[id].bound
  var rows = @term_rows(id)
  rows.push(["=", "{bound.value}"])
  "Step {number}: {@name(bound.cell)} is {describe_bound(bound)}\n"
    + indented(unicode.format_table(rows, [:left, :right]), 2)
}

// Returns the steps behind these limits that haven't been told yet.
fn Narrator.tell_steps(edit self, limits: [Limit]) -> Text {
  var text = ""
  for id in @trail.steps_behind(limits, edit @told) { text.add(@tell_step(id)) }
  text
}

// Returns the steps behind one cell's limits, and a sentence that says where each came from.
pub fn Narrator.explain(edit self, limits: [Limit]) -> Text {
  steps = @tell_steps(limits)
  if limits is [low, high] and low.value == high.value and @source(low) == @source(high) {
    return "{steps}So it is exactly {low.value} ({@source(low)}).\n"
  }

  ends = limits.map(limit => "{qualifier(limit.side)} {limit.value} ({@source(limit)})")
  "{steps}So it is {ends.join(" and ")}.\n"
}

pub fn Narrator.explain_circle(edit self, circle: Circle) -> Text {
  steps = @tell_steps([circle.later])
  limit = qualifier(circle.later.side)
  "{steps}So being {limit} {circle.earlier.value} ({@source(circle.earlier)}) makes it {limit} "
    + "{circle.later.value} ({@source(circle.later)}), and so on without end.\n"
}
