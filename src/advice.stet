// Chooses further cells to hide. It hides a figure from each exposure's steps, checks the release
// again, and goes on until that finds no exposure that hiding could close. If that runs away, in
// length or in time, it hides the totals above the exposures instead.
import ./arithmetic { Cell, Range, TooLarge, sums_by_cell }
import ./audit { Audit, MinValues, Policy, audit, is_too_tight }
import ./grid { Grid }
import ./release { Entry, Figure, Mark, Release }

// A published count, and the mark to print in its place.
pub data Cover { count: Int, mark: Mark }

// How far the count could be moved, both up and down, and still fit its mark.
fn Cover.leeway(self) -> Int {
  below = @count - @mark.range.low
  if @mark.range.high is some(high) { min(below, high - @count) } else { below }
}

pub type Covers = Map<Cell, Cover>

// `still_exposed` is what a check finds once all of `covers` are hidden. `new_mark` is one that
// they use and that the draft doesn't declare.
pub data Advice { covers: Covers, new_mark: Mark?, still_exposed: Set<Cell> }

// Every small count goes out as the hide: row's mark. So a reader knows that any other isn't small,
// and one that fits a small count would say more than the check takes it to.
fn may_suggest(mark: Mark, policy: Policy) -> Bool {
  rule = policy.rule else return true
  mark == rule.mark or mark.range.overlap(rule.small).is_empty()
}

// Large counts need a mark with no upper limit. If none that's usable is one, this makes one up. A
// reader would guess that it's for the counts that those don't cover, so it says as much.
fn mark_to_add(usable: [Mark], declared: [Mark]) -> Mark? {
  claim if succeeds and result is some(added) {
    every mark in usable { mark.range.high is some(high) and high < added.range.low }
  }

  var low = 0, symbol = "*"
  for mark in usable {
    low = max(low, (try mark.range.high).checked_add(1) else fail TooLarge {})
  }

  while declared.any(mark => mark.symbol == symbol) { symbol.add("*") }
  Mark { symbol, range: Range { low, high: none } }
}

// Returns the marks that a suggestion may use, and the one among them that's new, if any is.
fn marks_to_suggest(declared: [Mark], policy: Policy) -> (List<Mark>, Mark?) {
  var marks = declared.filter(mark => may_suggest(mark, policy))
  new_mark = mark_to_add(marks, declared)
  if new_mark is some(mark) { marks.push(mark) }
  (marks, new_mark)
}

spec fn are_truthful(covers: Covers, grid: Grid, entries: [Entry]) -> Bool {
  every cell, cover in covers {
    cover.mark.range.has(cover.count)
      and cell < grid.entries_of.size
      and any index in grid.entries_of[cell] {
        entries.get(index)?.figure is some(:published(count)) and count == cover.count
      }
  }
}

// The covers are truthful and use only these marks, and none is for a count that's kept or that a
// released table prints.
spec fn are_allowed(covers: Covers, grid: Grid, entries: [Entry], marks: [Mark]) -> Bool {
  are_truthful(covers, grid, entries) and every cell, cover in covers {
    marks.has(cover.mark) and every index in grid.entries_of[cell] {
      index < entries.size and not entries[index].rules_out_hiding()
    }
  }
}

// Returns each published cell that can still be hidden and that some mark fits, with the mark that
// says least about it.
fn coverable(grid: Grid, entries: [Entry], marks: [Mark], min_values: MinValues) -> Covers {
  claim are_allowed(result, grid, entries, marks)

  loosest_first = marks
    .filter(mark => not is_too_tight(mark.range, min_values))
    .sorted_by(mark => mark.range.low - (mark.range.high else Int.max_value()))
  var covers = Map<Cell, Cover>()
  for cell, indexes in grid.entries_of {
    if indexes.any(index => entries[index].rules_out_hiding()) { continue }
    for index in indexes {
      :published(count) = entries[index].figure else continue
      mark = loosest_first.first_where(mark => mark.range.has(count)) else continue
      covers[cell] = Cover { count, mark }
    }
  }

  covers
}

// Returns the entries as they would be with each covered cell's published figures hidden.
pub fn with_covers(covers: Covers, grid: Grid, entries: [Entry]) -> List<Entry> {
  claim if covers.is_empty() { identical(result, entries) }
  claim if grid.has_entries(entries) {
    result.size == entries.size and every index, entry in entries {
      is_covered(result[index], entry, cover_of(covers, grid, entry))
    }
  }

  var changed = copy entries
  for cell, cover in covers {
    invariant if grid.has_entries(entries) {
      every index, entry in entries {
        is_covered(
          changed[index],
          entry,
          if grid.cell_at(entry.place) >= 0 and not _rest.has(grid.cell_at(entry.place)) {
            cover_of(covers, grid, entry)
          } else {
            none
          },
        )
      }
    }

    spec before = changed
    indexes = grid.entries_of[cell]
    for at, index in indexes {
      invariant every other, entry in before {
        is_covered(
          changed[other],
          entry,
          if any done in 0..at { indexes[done] == other } { some(cover) } else { none },
        )
      }

      if changed[index].figure is :published(_) { changed[index].figure = :hidden(cover.mark) }
    }
  }

  changed
}

spec fn cover_of(covers: Covers, grid: Grid, entry: Entry) -> Cover? {
  cell = grid.cell_at(entry.place)
  if cell >= 0 { covers.get(cell) } else { none }
}

spec fn is_covered(after: Entry, before: Entry, cover: Cover?) -> Bool {
  after.place == before.place
    and if before.figure is :published(_) and cover is some(chosen) {
      after.figure == :hidden(chosen.mark)
    } else {
      after.figure == before.figure
    }
}

spec fn are_among(covers: Covers, others: Covers) -> Bool {
  every cell, cover in covers { others.get(cell) == cover }
}

// Returns the candidates that are totals above these cells, at any height.
fn totals_above(cells: [Cell], candidates: Covers, grid: Grid) -> Covers {
  claim are_among(result, candidates)

  sums_of = sums_by_cell(grid.places.size, grid.sums)
  var totals = Map<Cell, Cover>(), above = Set<Cell>(), waiting = copy cells
  while waiting.pop() is some(cell) {
    for sum in sums_of[cell] {
      whole = grid.sums[sum].whole
      if whole == cell or not above.add(whole) { continue }
      waiting.push(whole)
      if candidates.get(whole) is some(cover) { totals[whole] = cover }
    }
  }

  totals
}

// With the covers in place, a check finds no exposure but these.
spec fn leaves_only(
  cells: Set<Cell>,
  covers: Covers,
  grid: Grid,
  entries: [Entry],
  policy: Policy,
) -> Bool {
  if with_covers(covers, grid, entries) returns changed {
    if audit(grid, changed, policy) returns found {
      every cell in found.exposed { cells.has(cell) }
    }
  }
}

// What stays the same while a plan is chosen. `first` is the audit of the release as it stands.
type Planner {
  grid: read Grid,
  entries: [Entry],
  policy: Policy,
  first: read Audit,
  candidates: Covers = Map(),  // all that a plan may hide
  still_exposed: Set<Cell>,    // what's exposed even with every candidate hidden
  plain_plan: Covers = Map(),  // the candidates that are totals above an exposure
}
  claim are_among(@plain_plan, @candidates)
  claim if audit(@grid, @entries, @policy) returns found { @first.exposed == found.exposed }
  claim every cell in @still_exposed { @first.exposed.has(cell) }
  claim leaves_only(@still_exposed, @candidates, @grid, @entries, @policy)

// The covers leave no exposure that more hiding would close.
spec fn Planner.is_met_by(self, covers: Covers) -> Bool {
  leaves_only(@still_exposed, covers, @grid, @entries, @policy)
}

fn Planner.new(
  grid: Grid,
  entries: [Entry],
  policy: Policy,
  first: Audit,
  marks: [Mark],
) -> Planner {
  proved require if audit(grid, entries, policy) returns found { first.exposed == found.exposed }
  claim if succeeds { are_allowed(result.candidates, grid, entries, marks) }

  var planner = Planner { grid, entries, policy, first, still_exposed: Set.of(first.exposed) }
  var candidates = coverable(grid, entries, marks, policy.min_values)
  planner.still_exposed = planner.drop_exposed(edit candidates)
  planner.plain_plan = totals_above(first.exposed, candidates, grid)
  planner.candidates = candidates
  planner
}

fn Planner.audit_with(self, covers: Covers) -> Audit {
  found = audit(@grid, with_covers(covers, @grid, @entries), @policy)
  if found.narrowing.outcome is not :settled { panic("hiding figures adds no contradiction") }
  found
}

// Returns the exposures in an audit that more hiding would close.
fn Planner.targets_in(self, found: Audit) -> List<Cell> {
  found.exposed.filter(cell => not @still_exposed.has(cell))
}

fn Planner.is_enough(self, covers: Covers) -> Bool {
  claim if succeeds and result { @is_met_by(covers) }

  @audit_with(covers).exposed.all(cell => @still_exposed.has(cell))
}

// Removes the covers that would be exposed themselves, and returns what's exposed with the others.
fn Planner.drop_exposed(self, edit covers: Covers) -> Set<Cell> {
  claim are_among(covers, old covers)
  claim if succeeds {
    leaves_only(result, covers, @grid, @entries, @policy)
      and every cell in result { @first.exposed.has(cell) }
  }

  exposed_at_first = Set.of(@first.exposed)
  loop {
    exposed = Set.of(@audit_with(covers).exposed)
    if exposed_at_first.has_all(exposed) { return exposed }
    covers.retain((cell, _) => exposed_at_first.has(cell) or not exposed.has(cell))
  }
}

// Each cover that's reconsidered costs a check of the whole grid. This limit on covers times cells
// keeps that to a few seconds, and a larger plan is left as it is.
const max_trimming_work = 2_000_000

fn Planner.can_trim(self, covers: Covers) -> Bool {
  covers.size <= max_trimming_work / @grid.places.size
}

// Removes the covers that later ones have made needless, unless there are too many.
fn Planner.trim(self, edit covers: Covers) {
  claim are_among(covers, old covers) and covers.size <= old covers.size
  claim if succeeds { identical(covers, old covers) or @is_met_by(covers) }

  if not @can_trim(covers) { return }
  loop {
    size = covers.size
    for cell in covers.keys() {
      var fewer = copy covers
      _ = fewer.swap_remove(cell)
      if @is_enough(fewer) { covers = fewer }
    }

    if covers.size == size { return }
  }
}

// Where the plain plan is enough, a plan may be at most this many times as long.
const max_times_plain = 5

fn Planner.is_long(self, covers: Covers) -> Bool {
  covers.size > max_times_plain * @plain_plan.size
}

// Returns a plan to use in place of one that ran away. Its earliest covers are kept if they protect
// each other, so that only the exposures which they leave cost their totals.
fn Planner.shortened(self, runaway: Covers) -> Covers {
  claim if succeeds {
    every cell, cover in result { runaway.get(cell) == cover or @plain_plan.get(cell) == cover }
  }

  claim if succeeds { identical(result, @plain_plan) or @is_met_by(result) }

  // This leaves room for all of the plain plan.
  earliest = Set.of(runaway.keys().first_items((max_times_plain - 1) * @plain_plan.size))
  var covers = copy runaway
  covers.retain((cell, _) => earliest.has(cell))
  left = @drop_exposed(edit covers).difference(@still_exposed)
  for cell, cover in totals_above(left.keys(), @plain_plan, @grid) { covers[cell] = cover }
  if @is_enough(covers) { covers } else { @plain_plan }
}

fn Planner.plan(self, max_work: Int) -> Covers {
  claim if succeeds { are_among(result, @candidates) and @is_met_by(result) }

  var search = Search(self)
  search.run(max_work)
  @trim(edit search.covers)
  if not search.is_too_long() { return search.covers }

  var covers = @shortened(search.covers)
  @trim(edit covers)
  covers
}

// Keeps count of the unknown cells in each sum, to judge what hiding another would do.
type Unknowns { sums_of: List<List<Size>>, counts: List<Int> }

fn Unknowns.new(grid: Grid, given: [Range]) -> Unknowns {
  Unknowns {
    sums_of: sums_by_cell(given.size, grid.sums),
    counts: grid.sums.map(sum => sum.cells().count(cell => not given[cell].is_exact())),
  }
}

// A sum gives away an unknown that's alone in it. This is how many more such sums there would be.
fn Unknowns.cost_of_hiding(self, cell: Cell) -> Int {
  @sums_of[cell].sum(sum => match @counts[sum] {
    0 => 1
    1 => -1
    else => 0
  })
}

fn Unknowns.hide(edit self, cell: Cell) {
  for sum in @sums_of[cell] { @counts[sum] += 1 }
}

// A plan in the making. `found` is its audit, and `targets` has the exposures that it has yet to
// close. The plain plan is checked only once this one is long, since most never are.
type Search {
  planner: read Planner,
  covers: Covers = Map(),
  found: Audit,
  targets: List<Cell>,
  is_plain_enough: Bool? = none,
}
  claim are_among(@covers, @planner.candidates)
  claim if @is_plain_enough == true { @planner.is_met_by(@planner.plain_plan) }

// If there's no target, the plan is enough.
spec fn Search.is_up_to_date(self) -> Bool {
  not @targets.is_empty() or @planner.is_met_by(@covers)
}

fn Search.new(planner: Planner) -> Search {
  claim result.is_up_to_date()

  Search { planner, found: planner.first, targets: planner.targets_in(planner.first) }
}

// Call this whenever the covers have changed.
fn Search.check_again(edit self) {
  claim if succeeds { @is_up_to_date() }

  @found = @planner.audit_with(@covers)
  @targets = @planner.targets_in(@found)
  if @is_plain_enough is none and @planner.is_long(@covers) {
    @is_plain_enough = @planner.is_enough(@planner.plain_plan)
  }
}

// If the plain plan isn't enough, a plan may be of any length.
fn Search.is_too_long(self) -> Bool { @is_plain_enough == true and @planner.is_long(@covers) }

// A plan that's too long may go on growing while trimming could still bring it back.
fn Search.is_over(self) -> Bool {
  @targets.is_empty() or (@is_too_long() and not @planner.can_trim(@covers))
}

// Hides a figure from the steps of each target, unless an earlier one has already taken one of
// those. It stops early if it runs out of work.
fn Search.hide_figures(edit self, edit work_left: Int) {
  candidates = @planner.candidates
  trail = @found.narrowing.trail
  var unknowns = Unknowns(@planner.grid, trail.given), added = Set<Cell>()
  for target in @targets {
    if work_left <= 0 { return }
    var choices = List<Cell>()
    (taken, work) = trail.find_behind(target, cell => {
      if candidates.has(cell) and not @covers.has(cell) { choices.push(cell) }
      added.has(cell)
    })

    work_left -= work
    if taken is not none { continue }

    // A zero, or any count at the end of its mark, gives room in one direction only. If it's the
    // wrong one, a whole column of them won't help. Small counts come before the totals.
    best = choices.min_by(cell => {
      cover = candidates.get(cell) else panic("it's a candidate")
      leeway = min(cover.leeway(), @planner.policy.min_values - 1)
      (cover.count == 0, leeway == 0, unknowns.cost_of_hiding(cell), -leeway, cover.count)
    }) else panic("hiding every candidate closes this exposure, so its steps use one")

    @covers[best] = candidates.get(best) else panic("it's a candidate")
    _ = added.add(best)
    unknowns.hide(best)
  }
}

// Hides figures, round after round, until the search is over or has done this much work.
fn Search.take_turn(edit self, work: Int) {
  proved require @is_up_to_date()
  claim if succeeds { @is_up_to_date() }

  var work_left = work
  while work_left > 0 and not @is_over() {
    @hide_figures(edit work_left)
    @check_again()
    work_left -= @found.narrowing.trail.work()
  }
}

fn Search.hide_totals(edit self) {
  for cell, cover in totals_above(@targets, @planner.candidates, @planner.grid) {
    @covers[cell] = cover
  }
}

// The search has two turns, and then settles for what it can get.
fn Search.run(edit self, max_work: Int) {
  proved require @is_up_to_date()
  claim if succeeds { @planner.is_met_by(@covers) or @is_too_long() }

  @take_turn(max_work)
  if @is_over() { return }

  // The totals close most of what's left, so the search gets one more turn after them.
  @hide_totals()
  @check_again()
  @take_turn(max_work - @found.narrowing.trail.work())
  if @is_over() { return }

  // By now what's exposed is usually just the plan's own latest covers, which can go. Hiding every
  // candidate is the last resort.
  @hide_totals()
  left = @planner.drop_exposed(edit @covers)
  if not @planner.still_exposed.has_all(left) { @covers = @planner.candidates }
  @check_again()
}

// With subtotals, the search can take hundreds of rounds, each of them slower than the last. This
// much work takes it a few seconds.
const max_search_work = 200_000_000

// `first` is the audit of the release as it stands. The search may do `max_work` twice over.
pub fn advise(
  release: Release,
  grid: Grid,
  first: Audit,
  policy: Policy,
  max_work: Int = max_search_work,
) -> Advice {
  require first.narrowing.outcome is :settled
  require if policy.rule is some(rule) { release.marks.has(rule.mark) }
  proved require if audit(grid, release.entries, policy) returns found {
    first.exposed == found.exposed
  }

  // The covers close every exposure but those that are said to remain, and open no new one.
  claim if succeeds {
    leaves_only(result.still_exposed, result.covers, grid, release.entries, policy)
      and every cell in result.still_exposed { first.exposed.has(cell) }
  }

  // Each cover is for a count that's published, and its mark is true of that count.
  claim if succeeds { are_truthful(result.covers, grid, release.entries) }

  // With a hide: row, no other mark that a cover uses could be taken for a small count.
  claim if succeeds and policy.rule is some(rule) {
    every _, cover in result.covers {
      cover.mark == rule.mark
        or every count: Int { not (rule.small.has(count) and cover.mark.range.has(count)) }
    }
  }

  // No cover is for a count that the public already has.
  claim if succeeds and grid.has_entries(release.entries) {
    every entry in release.entries {
      if entry.is_released and entry.figure is :published(_) {
        cover_of(result.covers, grid, entry) is none
      }
    }
  }

  // Nor is any for a kept count, in whichever table it's printed.
  claim if succeeds and grid.has_entries(release.entries) {
    every entry in release.entries {
      if entry.is_kept { cover_of(result.covers, grid, entry) is none }
    }
  }

  if first.exposed.is_empty() {
    return Advice { covers: Map(), new_mark: none, still_exposed: Set() }
  }

  (marks, new_mark) = marks_to_suggest(release.marks, policy)
  planner = Planner(grid, release.entries, policy, first, marks)
  covers = planner.plan(max_work)
  uses_new_mark = covers.any((_, cover) => cover.mark == new_mark)
  Advice {
    covers,
    new_mark: if uses_new_mark { new_mark } else { none },
    still_exposed: planner.still_exposed,
  }
}
