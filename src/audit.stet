// Decides which hidden cells are pinned down too tightly.
import ./arithmetic { Cell, Range, are_within }
import ./grid { Grid }
import ./narrowing { Narrowing, is_narrowed_fully, narrow }
import ./release { Entry }
import ./trail { replayed }

// How many values have to stay possible for each hidden count.
pub type MinValues = Int where it >= 2, "must be at least 2"

// What counts as an exposure.
pub data Policy { min_values: MinValues }

pub fn is_too_tight(range: Range, min_values: MinValues) -> Bool {
  range.high is some(high) and high - range.low < min_values - 1
}

pub spec fn has_room(range: Range, values: Int) -> Bool {
  if range.high is some(high) { high - range.low + 1 >= values } else { true }
}

// The two lists have the cells that are hidden in some table, in the draft's order. They mean
// nothing unless the narrowing settled.
pub data Audit { narrowing: Narrowing, exposed: List<Cell>, survivors: List<Cell> }

// The steps start from the printed figures alone. If they settle, they end at the ranges, which no
// sum could narrow further.
pub spec fn Audit.follows_from(self, grid: Grid, entries: [Entry]) -> Bool {
  trail = @narrowing.trail
  grid.is_told(entries, trail.given)
    and trail.sums == grid.sums
    and @narrowing.ranges.size == trail.given.size
    and if @narrowing.outcome is :settled {
      replayed(trail.given, trail.steps) == @narrowing.ranges
        and is_narrowed_fully(@narrowing.ranges, trail.given, grid.sums)
    } else {
      true
    }
}

pub fn audit(grid: Grid, entries: [Entry], policy: Policy) -> Audit {
  // If the true counts fit the printed figures and add up, they're in the ranges.
  claim every counts: List<Int> {
    if succeeds and grid.agrees_with(entries, counts) and grid.sums.all(sum => sum.holds(counts)) {
      are_within(counts, result.narrowing.ranges) and result.narrowing.outcome is :settled
    }
  }

  claim if succeeds { result.follows_from(grid, entries) }

  // Only a hidden cell can be exposed.
  claim if succeeds {
    every cell in result.exposed {
      cell < grid.entries_of.size
        and any index in grid.entries_of[cell] { entries.get(index)?.figure is some(:hidden(_)) }
    }
  }

  // No hidden cell is overlooked.
  claim if succeeds {
    every cell in 0..grid.entries_of.size {
      if any index in grid.entries_of[cell] { entries.get(index)?.figure is some(:hidden(_)) } {
        result.exposed.has(cell) or result.survivors.has(cell)
      }
    }
  }

  // A cell survives if its range has at least `min_values` values, and is exposed if it hasn't.
  claim if succeeds {
    (every cell in result.survivors { has_room(result.narrowing.ranges[cell], policy.min_values) })
      and every cell in result.exposed {
        not has_room(result.narrowing.ranges[cell], policy.min_values)
      }
  }

  narrowing = narrow(grid.given_ranges(entries), grid.sums)
  var exposed = List<Cell>(), survivors = List<Cell>()
  for cell, indexes in grid.entries_of {
    if not indexes.any(index => entries[index].figure is :hidden(_)) { continue }
    if is_too_tight(narrowing.ranges[cell], policy.min_values) {
      exposed.push(cell)
    } else {
      survivors.push(cell)
    }
  }

  Audit { narrowing, exposed, survivors }
}
