// Decides which hidden cells, and which small counts that no table lists, are pinned down too
// tightly.
import ./arithmetic { Cell, Range, are_within, none_is_empty }
import ./declarations { HideRule }
import ./grid { Grid }
import ./narrowing { Narrowing, is_narrowed_fully, narrow }
import ./release { Entry }
import ./trail { replayed }

// How many values have to stay possible for each hidden count.
pub type MinValues = Int where it >= 2, "must be at least 2"

// What counts as an exposure. `rule` is from the hide: row.
pub data Policy { min_values: MinValues, rule: HideRule? = none }

pub fn is_too_tight(range: Range, min_values: MinValues) -> Bool {
  range.high is some(high) and high - range.low < min_values - 1
}

pub spec fn has_room(range: Range, values: Int) -> Bool {
  if range.high is some(high) { high - range.low + 1 >= values } else { true }
}

// The two lists have the cells that are hidden in some table, in the draft's order. After those,
// `exposed` has any that no table lists. They mean nothing unless the narrowing settled.
pub data Audit { narrowing: Narrowing, exposed: List<Cell>, survivors: List<Cell> }

// The steps start from the printed figures alone. If they settle, they end at the ranges, which no
// sum could narrow further.
pub spec fn Audit.follows_from(self, grid: Grid, entries: [Entry]) -> Bool {
  trail = @narrowing.trail
  grid.is_told(entries, trail.given)
    and trail.sums == grid.sums
    and @narrowing.ranges.size == trail.given.size
    and if @narrowing.outcome is :settled {
      replayed(trail.given, trail.steps) == @narrowing.ranges
        and is_narrowed_fully(@narrowing.ranges, trail.given, grid.sums)
    } else {
      true
    }
}

// Returns the ranges that a reader could work out before the new tables came.
fn narrowed_by_released(grid: Grid, entries: [Entry]) -> List<Range> {
  // They rule out no counts that fit the released tables, so no new leak passes for an old one.
  claim every counts: List<Int> {
    if succeeds
        and are_within(counts, grid.released_ranges(entries))
        and grid.sums.all(sum => sum.holds(counts)) {
      are_within(counts, result)
    }
  }

  claim if succeeds {
    is_narrowed_fully(result, grid.released_ranges(entries), grid.sums)
  }

  narrowing = narrow(grid.released_ranges(entries), grid.sums)
  if narrowing.outcome is not :settled { panic("leaving tables out adds no contradiction") }
  narrowing.ranges
}

fn has_more_values(range: Range, other: Range) -> Bool {
  other_high = other.high else return false
  if range.high is some(high) { high - range.low > other_high - other.low } else { true }
}

// Too few values are left, all of them are small, and the released tables had left more.
spec fn is_new_leak(range: Range, before: Range, policy: Policy) -> Bool {
  policy.rule is some(rule)
    and range.high is some(high)
    and not has_room(range, policy.min_values)
    and rule.small.has(range.low)
    and rule.small.has(high)
    and has_room(before, high - range.low + 2)
}

// Of the cells that no table lists, `exposed` has just the new leaks.
pub spec fn has_just_new_leaks(
  exposed: [Cell],
  ranges: [Range],
  grid: Grid,
  entries: [Entry],
  policy: Policy,
) -> Bool {
  ranges.size == grid.entries_of.size
    and if narrowed_by_released(grid, entries) returns before {
      before.size == ranges.size and every cell, indexes in grid.entries_of {
        not indexes.is_empty()
          or exposed.has(cell) == is_new_leak(ranges[cell], before[cell], policy)
      }
    }
}

fn exposed_unlisted(ranges: [Range], grid: Grid, entries: [Entry], policy: Policy) -> List<Cell> {
  proved require ranges.size == grid.entries_of.size and none_is_empty(ranges)
  claim if succeeds { has_just_new_leaks(result, ranges, grid, entries, policy) }
  claim if succeeds {
    every cell in result {
      cell < ranges.size
        and grid.entries_of[cell].is_empty()
        and policy.rule is not none
        and not has_room(ranges[cell], policy.min_values)
    }
  }

  small = policy.rule?.small else return []
  var pinned = List<Cell>()
  for cell, range in ranges {
    invariant every other: Cell {
      pinned.has(other)
        == (other < cell
          and not grid.is_listed(other)
          and not has_room(ranges[other], policy.min_values)
          and ranges[other].is_inside(small))
    }

    if not grid.is_listed(cell)
        and is_too_tight(range, policy.min_values)
        and range.is_inside(small) {
      pinned.push(cell)
    }
  }

  if pinned.is_empty() { return [] }
  before = narrowed_by_released(grid, entries)
  pinned.filter(cell => has_more_values(before[cell], ranges[cell]))
}

pub fn audit(grid: Grid, entries: [Entry], policy: Policy) -> Audit {
  // If the true counts fit the printed figures and add up, they're in the ranges.
  claim every counts: List<Int> {
    if succeeds and grid.agrees_with(entries, counts) and grid.sums.all(sum => sum.holds(counts)) {
      are_within(counts, result.narrowing.ranges) and result.narrowing.outcome is :settled
    }
  }

  claim if succeeds { result.follows_from(grid, entries) }

  // Only a hidden cell can be exposed, or with a hide: row, one that no table lists.
  claim if succeeds {
    every cell in result.exposed {
      cell < grid.entries_of.size
        and ((policy.rule is not none and grid.entries_of[cell].is_empty())
          or any index in grid.entries_of[cell] { entries.get(index)?.figure is some(:hidden(_)) })
    }
  }

  claim if succeeds and result.narrowing.outcome is :settled {
    has_just_new_leaks(result.exposed, result.narrowing.ranges, grid, entries, policy)
  }

  // No hidden cell is overlooked.
  claim if succeeds {
    every cell in 0..grid.entries_of.size {
      if any index in grid.entries_of[cell] { entries.get(index)?.figure is some(:hidden(_)) } {
        result.exposed.has(cell) or result.survivors.has(cell)
      }
    }
  }

  // A cell survives if its range has at least `min_values` values, and is exposed if it hasn't.
  claim if succeeds {
    (every cell in result.survivors { has_room(result.narrowing.ranges[cell], policy.min_values) })
      and every cell in result.exposed {
        not has_room(result.narrowing.ranges[cell], policy.min_values)
      }
  }

  narrowing = narrow(grid.given_ranges(entries), grid.sums)
  var exposed = List<Cell>(), survivors = List<Cell>()
  for cell, indexes in grid.entries_of {
    if not indexes.any(index => entries[index].figure is :hidden(_)) { continue }
    if is_too_tight(narrowing.ranges[cell], policy.min_values) {
      exposed.push(cell)
    } else {
      survivors.push(cell)
    }
  }

  if narrowing.outcome is :settled {
    exposed.append(exposed_unlisted(narrowing.ranges, grid, entries, policy))
  }

  Audit { narrowing, exposed, survivors }
}
