// Why the limits that a step names add up to its bound.
part of trail

// One end of a range stays where it is until a step sets it.
proof fn end_stays(given: [Range], steps: [Step], cell: Cell, side: Side, from: Int, to: Int) {
  require 0 <= from <= to <= steps.size
  require every id in from..to { not steps[id].sets(cell, side) }
  claim end_of(replayed(given, steps[..to]), cell, side)
    == end_of(replayed(given, steps[..from]), cell, side)
  decreases to

  if from < to {
    end_stays(given, steps, cell, side, from, to - 1)
    prove identical(steps[..to][..to - 1], steps[..to - 1])
  }
}

proof fn sum_of_others(whole: Cell, parts: [Cell], left_out: Cell, f: fn(Cell) -> Int) {
  require are_distinct(whole, parts)
  claim parts.filter(part => part != left_out).sum(f)
    == parts.sum(f) - if parts.has(left_out) { f(left_out) } else { 0 }

  if not parts.is_empty() { sum_of_others(whole, parts[..parts.size - 1], left_out, f) }
}

// What a cell adds to one side of a bound.
spec fn share_of(cell: Cell, sum: Sum, bound: Bound, side: Side, ranges: [Range]) -> Int {
  is_low = (side is :low) == (sign_of(cell, sum, bound) > 0)
  signed(if is_low { low_at(ranges, cell) } else { high_at(ranges, cell) }, cell, sum, bound)
}

proof fn limits_add_up(sum: Sum, bound: Bound, side: Side, ranges: [Range], limits: [Limit]) {
  require sum.is_proper(), sum.gives(bound, ranges)
  require if side is :low {
    bound.relation is not :at_most
  } else {
    bound.relation is not :at_least
  }

  require identical(
    limits.map(limit => limit.cell),
    ([sum.whole] + sum.parts).filter(cell => cell != bound.cell),
  )
  require every limit in limits {
    end_of(ranges, limit.cell, limit.side) == limit.value
      and (limit.side == side) == (sign_of(limit.cell, sum, bound) > 0)
  }

  claim limits.sum(limit => signed(limit.value, limit.cell, sum, bound)) == bound.value

  sum_same(
    limits,
    limit => signed(limit.value, limit.cell, sum, bound),
    limit => share_of(limit.cell, sum, bound, side, ranges),
  )
  prove limits.sum(limit => share_of(limit.cell, sum, bound, side, ranges))
    == limits.map(limit => limit.cell).sum(cell => share_of(cell, sum, bound, side, ranges))
  sum_of_others(sum.whole, sum.parts, bound.cell, cell => share_of(cell, sum, bound, side, ranges))
  prove sum.parts.sum(cell => share_of(cell, sum, bound, side, ranges))
    == if bound.cell == sum.whole {
      if side is :low {
        sum.parts.sum(part => low_at(ranges, part))
      } else {
        sum.parts.sum(part => high_at(ranges, part))
      }
    } else {
      if side is :low {
        -sum.parts.sum(part => high_at(ranges, part))
      } else {
        -sum.parts.sum(part => low_at(ranges, part))
      }
    }
}
