// Decides which hidden cells are pinned down too tightly.
import ./arithmetic { Cell, Range }
import ./grid { Grid }
import ./narrowing { Narrowing, narrow }
import ./release { Entry }

// How many values have to stay possible for each hidden count.
pub type MinValues = Int where it >= 2, "must be at least 2"

pub fn is_too_tight(range: Range, min_values: MinValues) -> Bool {
  range.high is some(high) and high - range.low < min_values - 1
}

// The two lists have the cells that are hidden in some table, in the draft's order. They mean
// nothing unless the narrowing settled.
pub data Audit { narrowing: Narrowing, exposed: List<Cell>, survivors: List<Cell> }

pub fn audit(grid: Grid, entries: [Entry], min_values: MinValues) -> Audit {
  narrowing = narrow(grid.given_ranges(entries), grid.sums)
  var exposed = List<Cell>(), survivors = List<Cell>()
  for cell, indexes in grid.entries_of {
    if not indexes.any(index => entries[index].figure is :hidden(_)) { continue }
    if is_too_tight(narrowing.ranges[cell], min_values) {
      exposed.push(cell)
    } else {
      survivors.push(cell)
    }
  }

  Audit { narrowing, exposed, survivors }
}
