// Why what a sum says is true, and why one look at it finds all that it has to say.
part of arithmetic

proof fn total_is_within(parts: [Cell], ranges: [Range], counts: [Int]) {
  require are_within(counts, ranges), every part in parts { part < ranges.size }
  claim parts.sum(part => low_at(ranges, part)) <= parts.sum(part => count_at(counts, part))
  claim parts.sum(part => unlimited_at(ranges, part)) >= 0
  claim if parts.sum(part => unlimited_at(ranges, part)) == 0 {
    parts.sum(part => count_at(counts, part)) <= parts.sum(part => high_at(ranges, part))
  }

  if not parts.is_empty() { total_is_within(parts[..parts.size - 1], ranges, counts) }
}

// What a sum says about a cell is true of counts that fit the ranges and add up.
pub proof fn limits_are_true(sum: Sum, cell: Cell, ranges: [Range], counts: [Int]) {
  require are_within(counts, ranges), sum.holds(counts), sum.has(cell)
  require sum.fits_in(ranges.size)
  claim if sum.has_low_for(cell, ranges) { sum.low_for(cell, ranges) <= count_at(counts, cell) }
  claim if sum.has_high_for(cell, ranges) { count_at(counts, cell) <= sum.high_for(cell, ranges) }
}

spec fn is_rest_within(parts: [Cell], cell: Cell, ranges: [Range], counts: [Int]) -> Bool {
  rest = parts.sum(part => count_at(counts, part)) - count_at(counts, cell)
  parts.sum(part => low_at(ranges, part)) - low_at(ranges, cell) <= rest
    and if parts.sum(part => unlimited_at(ranges, part)) == unlimited_at(ranges, cell) {
      rest <= parts.sum(part => high_at(ranges, part)) - high_at(ranges, cell)
    } else {
      true
    }
}

// The total over all parts but `a` and `b`, which may be the same part.
spec fn total_except(parts: [Cell], a: Cell, b: Cell, f: fn(Cell) -> Int) -> Int {
  parts.sum(f)
    - (if parts.has(a) { f(a) } else { 0 })
    - (if a != b and parts.has(b) { f(b) } else { 0 })
}

pub proof fn compare_totals(
  whole: Cell,
  parts: [Cell],
  a: Cell,
  b: Cell,
  f: fn(Cell) -> Int,
  g: fn(Cell) -> Int,
) {
  require are_distinct(whole, parts)
  require every part in parts { part == a or part == b or f(part) <= g(part) }
  claim total_except(parts, a, b, f) <= total_except(parts, a, b, g)

  if not parts.is_empty() { compare_totals(whole, parts[..parts.size - 1], a, b, f, g) }
}

// If no other part adds to the count of unlimited ones, they all have upper limits.
proof fn others_are_limited(sum: Sum, cell: Cell, ranges: [Range]) {
  require sum.is_proper(), sum.parts.has(cell)
  claim sum.has_low_for(cell, ranges)
    == every part in sum.parts { part == cell or unlimited_at(ranges, part) == 0 }
}

// `after` is `before`, narrowed by all that the sum says, and no range has come out empty.
spec fn is_one_pass(sum: Sum, before: [Range], after: [Range]) -> Bool {
  sum.is_proper()
    and none_is_empty(before)
    and none_is_empty(after)
    and after.size == before.size
    and is_passed(sum, sum.whole, before, after)
    and every part in sum.parts { is_passed(sum, part, before, after) }
}

spec fn is_passed(sum: Sum, cell: Int, before: [Range], after: [Range]) -> Bool {
  is_lowered = sum.lowers(cell, before)
  cell < before.size
    and low_at(after, cell)
      == (if sum.raises(cell, before) { sum.low_for(cell, before) } else { low_at(before, cell) })
    and high_at(after, cell)
      == (if is_lowered { sum.high_for(cell, before) } else { high_at(before, cell) })
    and unlimited_at(after, cell) == (if is_lowered { 0 } else { unlimited_at(before, cell) })
}

// Either no other part's low rose, or one did, and then the whole's low is already accounted for.
proof fn lowers_no_more(sum: Sum, cell: Cell, before: [Range], after: [Range]) {
  require is_one_pass(sum, before, after), sum.parts.has(cell)
  claim not sum.lowers(cell, after)

  match sum.parts.first_where(part => part != cell and sum.raises(part, before)) {
    some(raised) => {
      others_are_limited(sum, raised, before)
      compare_totals(
        sum.whole,
        sum.parts,
        cell,
        raised,
        part => low_at(after, part),
        part => high_at(before, part),
      )
    }
    none => {
      compare_totals(
        sum.whole,
        sum.parts,
        cell,
        cell,
        part => low_at(after, part),
        part => low_at(before, part),
      )
      if sum.has_high_for(sum.whole, before) {
        compare_totals(
          sum.whole,
          sum.parts,
          cell,
          cell,
          part => low_at(before, part),
          part => high_at(before, part),
        )
      }
    }
  }
}

// The same, with lows and highs exchanged.
proof fn raises_no_more(sum: Sum, cell: Cell, before: [Range], after: [Range]) {
  require is_one_pass(sum, before, after), sum.parts.has(cell)
  claim not sum.raises(cell, after)

  if not sum.has_low_for(cell, after) { return }
  others_are_limited(sum, cell, after)
  match sum.parts.first_where(part => part != cell and sum.lowers(part, before)) {
    some(lowered) => {
      compare_totals(
        sum.whole,
        sum.parts,
        cell,
        lowered,
        part => low_at(before, part),
        part => high_at(after, part),
      )
    }
    none => {
      compare_totals(
        sum.whole,
        sum.parts,
        cell,
        cell,
        part => high_at(before, part),
        part => high_at(after, part),
      )
    }
  }
}

proof fn whole_rises_no_more(sum: Sum, before: [Range], after: [Range]) {
  require is_one_pass(sum, before, after)
  claim not sum.raises(sum.whole, after)

  match sum.parts.first_where(part => sum.raises(part, before)) {
    some(raised) => {
      compare_totals(
        sum.whole,
        sum.parts,
        raised,
        raised,
        part => low_at(after, part),
        part => high_at(before, part),
      )
    }
    none => sum_same(sum.parts, part => low_at(after, part), part => low_at(before, part))
  }
}

proof fn whole_falls_no_more(sum: Sum, before: [Range], after: [Range]) {
  require is_one_pass(sum, before, after)
  claim not sum.lowers(sum.whole, after)

  if not sum.has_high_for(sum.whole, after) { return }
  match sum.parts.first_where(part => sum.lowers(part, before)) {
    some(lowered) => {
      compare_totals(
        sum.whole,
        sum.parts,
        lowered,
        lowered,
        part => low_at(before, part),
        part => high_at(after, part),
      )
    }
    none => {
      // No part's high fell, so their total is as it was.
      sum_same(sum.parts, part => high_at(after, part), part => high_at(before, part))
    }
  }
}

// What a sum says depends only on its own cells.
pub proof fn stays_exhausted(sum: Sum, before: [Range], after: [Range]) {
  require sum.is_exhausted(before)
  require every cell: Cell {
    if sum.has(cell) { after.get(cell) == before.get(cell) }
  }

  claim sum.is_exhausted(after)

  // None of the three totals that the sum's bounds come from has changed.
  sum_same(sum.parts, part => low_at(after, part), part => low_at(before, part))
  sum_same(sum.parts, part => high_at(after, part), part => high_at(before, part))  // the highs
  sum_same(sum.parts, part => unlimited_at(after, part), part => unlimited_at(before, part))
}

// A sum's own bounds never let it find more.
pub proof fn once_is_enough(sum: Sum, before: [Range], bounds: [Bound], after: [Range]) {
  require sum.is_proper(), sum.yields(bounds, before), sum.takes(before, bounds, after)
  require none_is_empty(before), none_is_empty(after)
  claim sum.is_exhausted(after)

  whole_rises_no_more(sum, before, after)
  whole_falls_no_more(sum, before, after)
  prove every part in sum.parts { not sum.raises(part, after) and not sum.lowers(part, after) } by {
    raises_no_more(sum, part, before, after)
    lowers_no_more(sum, part, before, after)
  }
}
