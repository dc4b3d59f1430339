// Chooses further cells to hide. It hides a figure from each exposure's steps, checks the release
// again, and goes on until that finds no exposure that hiding could close.
import ./arithmetic { Cell, Range, TooLarge, sums_by_cell }
import ./audit { Audit, MinValues, audit, is_too_tight }
import ./grid { Grid }
import ./release { Entry, Figure, Mark, Release }

// A published count, and the mark to print in its place.
pub data Cover { count: Int, mark: Mark }

pub type Covers = Map<Cell, Cover>

// `still_exposed` is what a check finds once all of `covers` are hidden. `new_mark` is one that
// they use and that the draft doesn't declare.
pub data Advice { covers: Covers, new_mark: Mark?, still_exposed: Set<Cell> }

// Large counts need a mark with no upper limit. If the draft has none, this makes one up. A reader
// would guess that it's for the counts that the other marks don't cover, so it says as much.
fn mark_to_add(marks: [Mark]) -> Mark? {
  var low = 0, symbol = "*"
  for mark in marks {
    low = max(low, (try mark.range.high).checked_add(1) else fail TooLarge {})
  }

  while marks.any(mark => mark.symbol == symbol) { symbol.add("*") }
  Mark { symbol, range: Range { low, high: none } }
}

// Returns each published cell that some mark fits, with the mark that says least about it.
fn coverable(grid: Grid, entries: [Entry], marks: [Mark], min_values: MinValues) -> Covers {
  loosest_first = marks
    .filter(mark => not is_too_tight(mark.range, min_values))
    .sorted_by(mark => mark.range.low - (mark.range.high else Int.max_value()))
  var covers = Map<Cell, Cover>()
  for cell, indexes in grid.entries_of {
    for index in indexes {
      :published(count) = entries[index].figure else continue
      mark = loosest_first.first_where(mark => mark.range.has(count)) else continue
      covers[cell] = Cover { count, mark }
    }
  }

  covers
}

fn audit_with(covers: Covers, grid: Grid, entries: [Entry], min_values: MinValues) -> Audit {
  var changed = copy entries
  for cell, cover in covers {
    for index in grid.entries_of[cell] {
      if changed[index].figure is :published(_) { changed[index].figure = :hidden(cover.mark) }
    }
  }

  found = audit(grid, changed, min_values)
  if found.narrowing.outcome is not :settled { panic("hiding figures adds no contradiction") }
  found
}

// Keeps count of the unknown cells in each sum, to judge what hiding another would do.
type Unknowns { sums_of: List<List<Size>>, counts: List<Int> }

fn Unknowns.new(grid: Grid, given: [Range]) -> Unknowns {
  Unknowns {
    sums_of: sums_by_cell(given.size, grid.sums),
    counts: grid.sums.map(sum => sum.cells().count(cell => not given[cell].is_exact())),
  }
}

// A sum gives away an unknown that's alone in it. This is how many more such sums there would be.
fn Unknowns.cost_of_hiding(self, cell: Cell) -> Int {
  @sums_of[cell].sum(sum => match @counts[sum] {
    0 => 1
    1 => -1
    else => 0
  })
}

fn Unknowns.hide(edit self, cell: Cell) {
  for sum in @sums_of[cell] { @counts[sum] += 1 }
}

// Adds to `covers` a figure from the steps of each of `targets`, unless an earlier one has already
// taken one of those.
fn add_covers(edit covers: Covers, targets: [Cell], found: Audit, candidates: Covers, grid: Grid) {
  trail = found.narrowing.trail
  var unknowns = Unknowns(grid, trail.given), added = Set<Cell>()
  for target in targets {
    var choices = List<Cell>()
    taken = trail.find_behind(target, cell => {
      if candidates.has(cell) and not covers.has(cell) { choices.push(cell) }
      added.has(cell)
    })

    if taken is not none { continue }

    // A hidden zero gives room in one direction only. Small counts come before the totals.
    best = choices.min_by(cell => {
      count = trail.given[cell].low
      (count == 0, unknowns.cost_of_hiding(cell), count)
    }) else panic("hiding every candidate closes this exposure, so its steps use one")

    covers[best] = candidates.get(best) else panic("it's a candidate")
    _ = added.add(best)
    unknowns.hide(best)
  }
}

// Each cover that's reconsidered costs a check of the whole grid. This limit on covers times cells
// keeps that to a few seconds, and a larger plan is left as it is.
const max_trimming_work = 2_000_000

// Removes the covers that later ones have made needless.
fn trim(edit covers: Covers, is_enough: fn(Covers) -> Bool fails TooLarge) {
  loop {
    size = covers.size
    for cell in covers.keys() {
      var fewer = copy covers
      _ = fewer.swap_remove(cell)
      if is_enough(fewer) { covers = fewer }
    }

    if covers.size == size { return }
  }
}

// `first` is the audit of the release as it stands.
pub fn advise(release: Release, grid: Grid, first: Audit, min_values: MinValues) -> Advice {
  require first.narrowing.outcome is :settled

  if first.exposed.is_empty() {
    return Advice { covers: Map(), new_mark: none, still_exposed: Set() }
  }

  new_mark = mark_to_add(release.marks)
  var marks = release.marks
  if new_mark is some(mark) { marks.push(mark) }
  var candidates = coverable(grid, release.entries, marks, min_values)

  // What's exposed with every candidate hidden is beyond help. A candidate that would be is
  // dropped.
  exposed_at_first = Set.of(first.exposed)
  var hopeless = Set<Cell>()
  loop {
    hopeless = Set.of(audit_with(candidates, grid, release.entries, min_values).exposed)
    if exposed_at_first.has_all(hopeless) { break }
    candidates.retain((cell, _) => exposed_at_first.has(cell) or not hopeless.has(cell))
  }

  var covers = Map<Cell, Cover>(), found = first
  loop {
    targets = found.exposed.filter(cell => not hopeless.has(cell))
    if targets.is_empty() { break }
    add_covers(edit covers, targets, found, candidates, grid)
    found = audit_with(covers, grid, release.entries, min_values)
  }

  if covers.size <= max_trimming_work / grid.places.size {
    trim(edit covers, fewer => {
      audit_with(fewer, grid, release.entries, min_values).exposed.all(cell => hopeless.has(cell))
    })
  }

  uses_new_mark = covers.any((_, cover) => cover.mark == new_mark)
  Advice {
    covers,
    new_mark: if uses_new_mark { new_mark } else { none },
    still_exposed: Set.of(found.exposed),
  }
}
