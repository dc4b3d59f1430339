// Why the limits that a step names add up to its bound, and why consistent tables have no circle.
part of trail

// One end of a range stays where it is until a step sets it.
proof fn end_stays(given: [Range], steps: [Step], cell: Cell, side: Side, from: Int, to: Int) {
  require 0 <= from <= to <= steps.size
  require every id in from..to { not steps[id].sets(cell, side) }
  claim end_of(replayed(given, steps[..to]), cell, side)
    == end_of(replayed(given, steps[..from]), cell, side)
  decreases to

  if from < to { end_stays(given, steps, cell, side, from, to - 1) }
}

proof fn sum_of_others(whole: Cell, parts: [Cell], left_out: Cell, f: fn(Cell) -> Int) {
  require are_distinct(whole, parts)
  claim parts.filter(part => part != left_out).sum(f)
    == parts.sum(f) - if parts.has(left_out) { f(left_out) } else { 0 }

  if not parts.is_empty() { sum_of_others(whole, parts[..parts.size - 1], left_out, f) }
}

// What a cell adds to one side of a bound.
spec fn share_of(cell: Cell, sum: Sum, bound: Bound, side: Side, ranges: [Range]) -> Int {
  is_low = (side is :low) == (sign_of(cell, sum, bound) > 0)
  signed(if is_low { low_at(ranges, cell) } else { high_at(ranges, cell) }, cell, sum, bound)
}

proof fn limits_add_up(sum: Sum, bound: Bound, side: Side, ranges: [Range], limits: [Limit]) {
  require sum.is_proper(), sum.gives(bound, ranges)
  require if side is :low {
    bound.relation is not :at_most
  } else {
    bound.relation is not :at_least
  }

  require identical(
    limits.map(limit => limit.cell),
    ([sum.whole] + sum.parts).filter(cell => cell != bound.cell),
  )
  require every limit in limits {
    end_of(ranges, limit.cell, limit.side) == limit.value
      and (limit.side == side) == (sign_of(limit.cell, sum, bound) > 0)
  }

  claim limits.sum(limit => signed(limit.value, limit.cell, sum, bound)) == bound.value

  sum_same(
    limits,
    limit => signed(limit.value, limit.cell, sum, bound),
    limit => share_of(limit.cell, sum, bound, side, ranges),
  )
  prove limits.sum(limit => share_of(limit.cell, sum, bound, side, ranges))
    == limits.map(limit => limit.cell).sum(cell => share_of(cell, sum, bound, side, ranges))
  sum_of_others(sum.whole, sum.parts, bound.cell, cell => share_of(cell, sum, bound, side, ranges))
  prove sum.parts.sum(cell => share_of(cell, sum, bound, side, ranges))
    == if bound.cell == sum.whole {
      if side is :low {
        sum.parts.sum(part => low_at(ranges, part))
      } else {
        sum.parts.sum(part => high_at(ranges, part))
      }
    } else {
      if side is :low {
        -sum.parts.sum(part => high_at(ranges, part))
      } else {
        -sum.parts.sum(part => low_at(ranges, part))
      }
    }
}

// How far a limit is from the true count.
spec fn gap(limit: Limit, counts: [Int]) -> Int {
  count = count_at(counts, limit.cell)
  if limit.side is :low { count - limit.value } else { limit.value - count }
}

// No step loses the true counts.
proof fn stays_true(trail: Trail, size: Int, counts: [Int]) {
  require trail.is_true_of(counts), 0 <= size <= trail.steps.size
  claim are_within(counts, replayed(trail.given, trail.steps[..size]))
  decreases size

  if size == 0 { return }
  step = trail.steps[size - 1]
  stays_true(trail, size - 1, counts)
  stays_true(trail, step.basis, counts)
  limits_are_true(
    trail.sums[step.sum],
    step.bound.cell,
    replayed(trail.given, trail.steps[..step.basis]),
    counts,
  )
}

// A step's bound is at least as far from the true count as any limit that it used.
proof fn gap_grows(
  trail: Trail,
  id: StepId,
  limit: Limit,
  terms: [Limit],
  used: Limit,
  counts: [Int],
) {
  require trail.is_true_of(counts), trail.is_worked_out(id, limit.side, terms), terms.has(used)
  require trail.steps[id].sets(limit.cell, limit.side), trail.steps[id].bound.value == limit.value
  claim gap(used, counts) <= gap(limit, counts)

  step = trail.steps[id]
  sum = trail.sums[step.sum]
  ranges = replayed(trail.given, trail.steps[..step.basis])
  stays_true(trail, step.basis, counts)
  gap_grows_in(sum, step.bound, limit, used, ranges, counts)
}

proof fn gap_grows_in(
  sum: Sum,
  bound: Bound,
  limit: Limit,
  used: Limit,
  ranges: [Range],
  counts: [Int],
) {
  require sum.is_proper(), sum.holds(counts), are_within(counts, ranges), sum.gives(bound, ranges)
  require sum.fits_in(ranges.size)
  require limit.cell == bound.cell, limit.value == bound.value
  require if limit.side is :low {
    bound.relation is not :at_most
  } else {
    bound.relation is not :at_least
  }

  require sum.has(used.cell),
    used.cell != bound.cell,
    end_of(ranges, used.cell, used.side) == used.value
  require (used.side == limit.side) == (sign_of(used.cell, sum, bound) > 0)
  claim gap(used, counts) <= gap(limit, counts)

  if (limit.side is :low) == (bound.cell == sum.whole) {
    // The bound used the parts' lows, and the rest of those are no higher than their counts.
    compare_totals(
      sum.whole,
      sum.parts,
      bound.cell,
      used.cell,
      part => low_at(ranges, part),
      part => count_at(counts, part),
    )
  } else {
    // The bound used the parts' highs, and the rest of those are no lower than their counts.
    compare_totals(
      sum.whole,
      sum.parts,
      bound.cell,
      used.cell,
      part => count_at(counts, part),
      part => high_at(ranges, part),
    )
  }
}
