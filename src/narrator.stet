// Puts cells, ranges and steps into words. Steps are numbered through a whole report, and each is
// written out only the first time that it's needed.
import unicode
import ./arithmetic { Bound, Cell, Range }
import ./grid { Grid }
import ./release { Entry, Release }
import ./trail { Circle, Limit, Side, StepId, Term, Trail }

pub fn describe_range(range: Range) -> Text {
  high = range.high else return "at least {range.low}"
  if high == range.low { "exactly {high}" } else { "{range.low} to {high}" }
}

fn describe_bound(bound: Bound) -> Text {
  match bound.relation {
    :at_least => "at least {bound.value}"
    :at_most => "at most {bound.value}"
    :exactly => "exactly {bound.value}"
  }
}

table qualifier(side: Side) -> Str {
  :low  => "at least"
  :high => "at most"
}

pub fn indented(text: Str, by_spaces: Size) -> Text {
  text.lines().map(line => " ".repeat(by_spaces) + line + "\n").join("")
}

pub type Narrator {
  release: read Release,
  grid: read Grid,
  trail: read Trail,
  told: Set<StepId> = Set(),
  numbers: Map<StepId, Int> = Map(),
}

pub fn Narrator.new(release: Release, grid: Grid, trail: Trail) -> Narrator {
  Narrator { release, grid, trail }
}

pub fn Narrator.name(self, cell: Cell) -> Text {
  place = @grid.places[cell]
  if place.is_empty() { return "the total" }
  List.filled_by(place.size, index => @release.dimensions[index].labels[place[index]]).join(" / ")
}

pub fn Narrator.entries(self, cell: Cell) -> List<Entry> {
  @grid.entries_of[cell].map(index => @release.entries[index])
}

fn Narrator.step_number(self, id: StepId) -> Int {
  @numbers.get(id) else panic("a step is told before it's cited")
}

// Says how a reader would know this limit.
fn Narrator.source(self, limit: Limit) -> Text {
  if limit.step is some(id) { return "step {@step_number(id)}" }
  entries = @entries(limit.cell)
  if entries.first_where(entry => entry.figure == :published(limit.value)) is some(entry) {
    return "published on line {entry.line}"
  }

  for entry in entries {
    :hidden(mark) = entry.figure else continue
    end: Int? = if limit.side is :low { mark.range.low } else { mark.range.high }
    if end == limit.value { return "marked {mark.symbol} on line {entry.line}" }
  }

  if limit.side is not :low or limit.value != 0 { panic("a given limit comes from an entry") }
  "no count is negative"
}

// Returns the row of a step's arithmetic that shows this term: its number, its cell and its source.
fn Narrator.term_row(self, term: Term, is_first: Bool) -> List<Text> {
  limit = term.limits[0]
  sign = if term.is_subtracted { "-" } else if is_first { "" } else { "+" }
  var sources = term.limits.map(end => @source(end))
  sources.dedup()
  is_exact = term.limits.size == 2
    or (limit.step is none and @trail.given[limit.cell].is_exact())
    or (limit.step is some(id) and @trail.steps[id].bound.relation is :exactly)
  source = sources.join(", and ")
  reason = if is_exact { source } else { "{qualifier(limit.side)}: {source}" }
  [sign, "{limit.value}", @name(limit.cell), reason]
}

fn Narrator.tell_step(edit self, id: StepId) -> Text {
  number = @numbers.size + 1
  @numbers[id] = number
  bound = @trail.steps[id].bound
  terms = @trail.terms(id)
  var rows = List.filled_by(terms.size, at => @term_row(terms[at], at == 0))
  rows.push(["=", "{bound.value}"])
  "Step {number}: {@name(bound.cell)} is {describe_bound(bound)}\n"
    + indented(unicode.format_table(rows, [:left, :right]), 2)
}

// Returns the steps behind these limits that haven't been told yet.
fn Narrator.tell_steps(edit self, limits: [Limit]) -> Text {
  var text = ""
  for id in @trail.steps_behind(limits, edit @told) { text.add(@tell_step(id)) }
  text
}

// Returns the steps behind one cell's limits, and a sentence that says where each came from.
pub fn Narrator.explain(edit self, limits: [Limit]) -> Text {
  steps = @tell_steps(limits)
  if limits is [low, high] and low.value == high.value and @source(low) == @source(high) {
    return "{steps}So it is exactly {low.value} ({@source(low)}).\n"
  }

  ends = limits.map(limit => "{qualifier(limit.side)} {limit.value} ({@source(limit)})")
  "{steps}So it is {ends.join(" and ")}.\n"
}

pub fn Narrator.explain_circle(edit self, circle: Circle) -> Text {
  steps = @tell_steps([circle.later])
  limit = qualifier(circle.later.side)
  "{steps}So being {limit} {circle.earlier.value} ({@source(circle.earlier)}) makes it {limit} "
    + "{circle.later.value} ({@source(circle.later)}), and so on without end.\n"
}
