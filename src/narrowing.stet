// Narrows the range of every cell, one sum at a time, until no sum adds anything.
import ./agenda { Agenda }
import ./arithmetic { Cell, Range, Sum, are_within }
import ./trail { Circle, Step, Trail }

pub type Outcome =
  | settled
  | conflict(Cell)    // no value is left for this cell
  | circular(Circle)  // the ranges would never stop moving, so no counts fit them

pub data Narrowing { outcome: Outcome, ranges: List<Range>, trail: Trail }

pub fn narrow(given: [Range], sums: [Sum]) -> Narrowing {
  // Whatever the true counts are, if they fit what was given and add up, no range loses them.
  claim every counts: List<Int> {
    if succeeds and are_within(counts, given) and every sum in sums { sum.holds(counts) } {
      are_within(counts, result.ranges) and result.outcome is not :conflict(_)
    }
  }

  var ranges = copy given, trail = Trail(given, sums)
  if ranges.find_where(range => range.is_empty()) is some(cell) {
    return Narrowing { outcome: :conflict(cell), ranges, trail }
  }

  var agenda = Agenda(given, sums), rounds = 0, next_circle_search = 1
  while not agenda.is_empty() {
    for sum in agenda.start_round() {
      basis = trail.steps.size
      for bound in sums[sum].deduce(ranges) {
        trail.record(Step { sum, bound, basis })
        ranges[bound.cell] = ranges[bound.cell].within(bound)
        if ranges[bound.cell].is_empty() {
          return Narrowing { outcome: :conflict(bound.cell), ranges, trail }
        }

        agenda.mark_changed(bound.cell)
      }

      // A sum's own bounds never let it find more, so they needn't make it due again.
      agenda.mark_done(sum)
    }

    // A search takes longer with each round, so they're spaced further and further apart.
    rounds += 1
    if rounds == next_circle_search {
      next_circle_search *= 2
      if trail.find_circle() is some(circle) {
        return Narrowing { outcome: :circular(circle), ranges, trail }
      }
    }
  }

  Narrowing { outcome: :settled, ranges, trail }
}
