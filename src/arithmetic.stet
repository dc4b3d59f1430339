// What a single sum, such as "county = north + south", says about each of its cells.
part proofs/arithmetic

// The position of a cell in a list that has one item for every cell.
pub type Cell = Size

// The whole numbers that a count could be. With no `high`, there's no upper limit.
pub data Range { low: Int, high: Int? }

pub const any_count = Range { low: 0, high: none }

pub fn Range.exactly(count: Int) -> Range { Range { low: count, high: count } }

pub fn Range.has(self, count: Int) -> Bool {
  @low <= count and (if @high is some(high) { count <= high } else { true })
}

pub fn Range.is_exact(self) -> Bool { @high == @low }

pub fn Range.is_empty(self) -> Bool { @high is some(high) and high < @low }

pub fn Range.is_inside(self, outer: Range) -> Bool {
  @low >= outer.low
    and if outer.high is some(limit) { @high is some(high) and high <= limit } else { true }
}

pub fn Range.overlap(self, other: Range) -> Range {
  claim every count: Int { result.has(count) == (@has(count) and other.has(count)) }

  Range {
    low: max(@low, other.low),
    high: if @high is some(high) { min(high, other.high else high) } else { other.high },
  }
}

// The count of `whole` is the total of the counts of `parts`.
pub data Sum { whole: Cell, parts: List<Cell> }

pub spec fn are_distinct(whole: Int, parts: [Size]) -> Bool {
  every at, part in parts {
    part != whole and every other in 0..at { parts[other] != part }
  }
}

// No cell is in the sum twice.
pub spec fn Sum.is_proper(self) -> Bool { are_distinct(@whole, @parts) }

pub spec fn Sum.has(self, cell: Int) -> Bool {
  cell == @whole or any part in @parts { part == cell }
}

pub spec fn Sum.fits_in(self, cell_count: Int) -> Bool {
  @whole < cell_count and every part in @parts { part < cell_count }
}

// In claims, `counts` is a candidate for the truth, with a count for each cell.
pub spec fn count_at(counts: [Int], cell: Int) -> Int { counts.get(cell) else 0 }

pub spec fn Sum.holds(self, counts: [Int]) -> Bool {
  count_at(counts, @whole) == @parts.sum(part => count_at(counts, part))
}

pub spec fn are_within(counts: [Int], ranges: [Range]) -> Bool {
  counts.size == ranges.size and every cell in 0..ranges.size { ranges[cell].has(counts[cell]) }
}

pub fn Sum.cells(self) -> List<Cell> { [@whole] + @parts }

pub spec fn lists_every_sum(sums_of: [List<Size>], sums: [Sum]) -> Bool {
  every index, sum in sums {
    every cell: Cell {
      if sum.has(cell) { cell < sums_of.size and sums_of[cell].has(index) }
    }
  }
}

// Returns, for each cell, the positions of the sums that it's in.
pub fn sums_by_cell(cell_count: Size, sums: [Sum]) -> List<List<Size>> {
  claim result.size == cell_count and lists_every_sum(result, sums)

  var sums_of = List.filled(cell_count, List<Size>())
  for index, sum in sums {
    cells = sum.cells()
    for at, cell in cells {
      invariant every done in 0..at { cells[done] < cell_count and sums_of[cells[done]].has(index) }

      sums_of[cell].push(index)
    }
  }

  sums_of
}

pub type Relation = at_least | at_most | exactly

// A statement about one cell, such as "it's at most 4".
pub data Bound { cell: Cell, relation: Relation, value: Int }

pub spec fn Bound.allows(self, count: Int) -> Bool {
  match @relation {
    :at_least => count >= @value
    :at_most => count <= @value
    :exactly => count == @value
  }
}

// Returns the part of this range that the bound allows.
pub fn Range.within(self, bound: Bound) -> Range {
  claim every count: Int { result.has(count) == (@has(count) and bound.allows(count)) }

  Range {
    low: if bound.relation is :at_most { @low } else { max(@low, bound.value) },
    high: if bound.relation is :at_least {
      @high
    } else {
      min(@high else bound.value, bound.value)
    },
  }
}

// The failure for a total that doesn't fit in 64 bits.
pub data TooLarge {}

// The total of some cells' ranges. `high` leaves out the cells that have no upper limit, and
// `unlimited` counts them, so that one cell can be taken out again without a second pass.
type Total { low: Int, high: Int, unlimited: Int }

pub spec fn low_at(ranges: [Range], cell: Int) -> Int { (ranges.get(cell) else any_count).low }

pub spec fn high_at(ranges: [Range], cell: Int) -> Int {
  (ranges.get(cell) else any_count).high else 0
}

pub spec fn unlimited_at(ranges: [Range], cell: Int) -> Int {
  if (ranges.get(cell) else any_count).high is none { 1 } else { 0 }
}

// What a sum's other cells say about one of its cells. The whole is at least its parts' lows, and a
// part is at least the whole's low less the other parts' highs, if they all have one.
pub spec fn Sum.has_low_for(self, cell: Int, ranges: [Range]) -> Bool {
  cell == @whole or @parts.sum(part => unlimited_at(ranges, part)) == unlimited_at(ranges, cell)
}

pub spec fn Sum.low_for(self, cell: Int, ranges: [Range]) -> Int {
  if cell == @whole { return @parts.sum(part => low_at(ranges, part)) }
  low_at(ranges, @whole) - (@parts.sum(part => high_at(ranges, part)) - high_at(ranges, cell))
}

// The same, with lows and highs exchanged.
pub spec fn Sum.has_high_for(self, cell: Int, ranges: [Range]) -> Bool {
  if cell == @whole { return @parts.sum(part => unlimited_at(ranges, part)) == 0 }
  unlimited_at(ranges, @whole) == 0
}

pub spec fn Sum.high_for(self, cell: Int, ranges: [Range]) -> Int {
  if cell == @whole { return @parts.sum(part => high_at(ranges, part)) }
  high_at(ranges, @whole) - (@parts.sum(part => low_at(ranges, part)) - low_at(ranges, cell))
}

pub spec fn Sum.raises(self, cell: Int, ranges: [Range]) -> Bool {
  @has_low_for(cell, ranges) and @low_for(cell, ranges) > low_at(ranges, cell)
}

pub spec fn Sum.lowers(self, cell: Int, ranges: [Range]) -> Bool {
  @has_high_for(cell, ranges)
    and (unlimited_at(ranges, cell) == 1 or @high_for(cell, ranges) < high_at(ranges, cell))
}

// Adding and subtracting the ranges in this sum narrows none of them.
pub spec fn Sum.is_exhausted(self, ranges: [Range]) -> Bool {
  every cell: Cell {
    if @has(cell) { not @raises(cell, ranges) and not @lowers(cell, ranges) }
  }
}

// The bound's value is just what the sum's other cells add up to.
pub spec fn Sum.gives(self, bound: Bound, ranges: [Range]) -> Bool {
  @fits_in(ranges.size)
    and @has(bound.cell)
    and (bound.relation is :at_most
      or (@has_low_for(bound.cell, ranges) and @low_for(bound.cell, ranges) == bound.value))
    and (bound.relation is :at_least
      or (@has_high_for(bound.cell, ranges) and @high_for(bound.cell, ranges) == bound.value))
}

// A bound on one end of a range moves that end inward.
pub spec fn Sum.is_news(self, bound: Bound, ranges: [Range]) -> Bool {
  match bound.relation {
    :at_least => @raises(bound.cell, ranges)
    :at_most => @lowers(bound.cell, ranges)
    :exactly => true
  }
}

pub spec fn sets_low(bounds: [Bound], cell: Int) -> Bool {
  any bound in bounds { bound.cell == cell and bound.relation is not :at_most }
}

pub spec fn sets_high(bounds: [Bound], cell: Int) -> Bool {
  any bound in bounds { bound.cell == cell and bound.relation is not :at_least }
}

// The bounds have all that the sum says about this cell.
pub spec fn Sum.is_told_by(self, bounds: [Bound], cell: Int, ranges: [Range]) -> Bool {
  (sets_low(bounds, cell) or not @raises(cell, ranges))
    and (sets_high(bounds, cell) or not @lowers(cell, ranges))
}

// The bounds are all that follows from this sum by adding and subtracting, and nothing else.
pub spec fn Sum.yields(self, bounds: [Bound], ranges: [Range]) -> Bool {
  (every bound in bounds { @gives(bound, ranges) and @is_news(bound, ranges) })
    and every cell: Cell {
      if @has(cell) { cell < ranges.size and @is_told_by(bounds, cell, ranges) }
    }
}

spec fn Total.is_of(self, cells: [Cell], ranges: [Range]) -> Bool {
  @low == cells.sum(cell => low_at(ranges, cell))
    and @high == cells.sum(cell => high_at(ranges, cell))
    and @unlimited == cells.sum(cell => unlimited_at(ranges, cell))
    and every cell in cells { cell < ranges.size }
}

fn total_of(cells: [Cell], ranges: [Range]) -> Total {
  claim if succeeds { result.is_of(cells, ranges) }

  var low = 0, high = 0, unlimited = 0
  for cell in cells {
    low = low.checked_add(ranges[cell].low) else fail TooLarge {}
    match ranges[cell].high {
      some(limit) => high = high.checked_add(limit) else fail TooLarge {}
      none => unlimited += 1
    }
  }

  Total { low, high, unlimited }
}

fn Total.range(self) -> Range {
  Range { low: @low, high: if @unlimited == 0 { @high } else { none } }
}

fn Total.without(self, part: Range) -> Total {
  match part.high {
    some(high) => Total { low: @low - part.low, high: @high - high, unlimited: @unlimited }
    none => Total { low: @low - part.low, high: @high, unlimited: @unlimited - 1 }
  }
}

// Adds whichever of these limits tell us something new about a cell that's known to be in `known`.
fn add_new_bounds(edit bounds: List<Bound>, cell: Cell, known: Range, low: Int?, high: Int?) {
  if low is some(value) and high == value {
    if known != Range.exactly(value) { bounds.push(Bound { cell, relation: :exactly, value }) }
    return
  }

  if low is some(value) and value > known.low {
    bounds.push(Bound { cell, relation: :at_least, value })
  }

  if high is some(value) and (if known.high is some(limit) { value < limit } else { true }) {
    bounds.push(Bound { cell, relation: :at_most, value })
  }
}

// Returns the bounds that this sum adds to `ranges`, with those for the whole first. Each follows
// from the ranges of the sum's other cells, and not from another bound in the list.
pub fn Sum.deduce(self, ranges: [Range]) -> List<Bound> {
  // No bound rules out counts that fit the ranges and make this sum come out right.
  claim every counts: List<Int> {
    if succeeds and are_within(counts, ranges) and @holds(counts) {
      every bound in result { bound.allows(count_at(counts, bound.cell)) }
    }
  }

  claim if succeeds and @is_proper() { @yields(result, ranges) }

  whole = ranges[@whole]
  total = total_of(@parts, ranges)
  prove every counts: List<Int> {
    if are_within(counts, ranges) {
      total.low <= @parts.sum(part => count_at(counts, part))
        and (total.unlimited != 0 or @parts.sum(part => count_at(counts, part)) <= total.high)
        and every part in @parts { is_rest_within(@parts, part, ranges, counts) }
    }
  } by {
    total_is_within(@parts, ranges, counts)
  }

  var bounds = List<Bound>()
  add_new_bounds(edit bounds, @whole, whole, total.low, total.range().high)

  for at, part in @parts {
    invariant if @is_proper() {
      (every bound in bounds { @gives(bound, ranges) and @is_news(bound, ranges) })
        and @is_told_by(bounds, @whole, ranges)
        and every done in 0..at { @is_told_by(bounds, @parts[done], ranges) }
    }

    others = total.without(ranges[part]).range()
    low: Int? = if others.high is some(most) { whole.low - most } else { none }
    high: Int? = if whole.high is some(most) { most - others.low } else { none }
    add_new_bounds(edit bounds, part, ranges[part], low, high)
  }

  bounds
}

// `after` is `before`, narrowed by what this sum says in these bounds and by nothing else.
pub spec fn Sum.takes(self, before: [Range], bounds: [Bound], after: [Range]) -> Bool {
  after.size == before.size and every cell in 0..before.size {
    is_raised = sets_low(bounds, cell) and @raises(cell, before)
    is_lowered = sets_high(bounds, cell) and @lowers(cell, before)
    low_at(after, cell) == (if is_raised { @low_for(cell, before) } else { low_at(before, cell) })
      and high_at(after, cell)
        == (if is_lowered { @high_for(cell, before) } else { high_at(before, cell) })
      and unlimited_at(after, cell) == (if is_lowered { 0 } else { unlimited_at(before, cell) })
  }
}

pub spec fn none_is_empty(ranges: [Range]) -> Bool {
  every range in ranges { not range.is_empty() }
}
