// Narrows the range of every cell, one sum at a time, until no sum adds anything.
import ./agenda { Agenda }
import ./arithmetic { Cell, Range, Sum, are_within, none_is_empty, once_is_enough, stays_exhausted }
import ./trail { Circle, Step, Trail, replayed }

pub type Outcome =
  | settled
  | conflict(Cell)    // no value is left for this cell
  | circular(Circle)  // the ranges would never stop moving, so no counts fit them

pub data Narrowing { outcome: Outcome, ranges: List<Range>, trail: Trail }

// No range is empty, none is wider than it was given, and no sum could narrow one further.
pub spec fn is_narrowed_fully(ranges: [Range], given: [Range], sums: [Sum]) -> Bool {
  none_is_empty(ranges)
    and are_inside(ranges, given)
    and every sum in sums { sum.is_exhausted(ranges) }
}

pub spec fn are_inside(ranges: [Range], given: [Range]) -> Bool {
  ranges.size == given.size and every cell, range in ranges { range.is_inside(given[cell]) }
}

pub fn narrow(given: [Range], sums: [Sum]) -> Narrowing {
  proved require every sum in sums { sum.is_proper() }

  // Whatever the true counts are, if they fit what was given and add up, the ranges settle on
  // ones that have them.
  claim every counts: List<Int> {
    if succeeds and are_within(counts, given) and every sum in sums { sum.holds(counts) } {
      are_within(counts, result.ranges) and result.outcome is :settled
    }
  }

  claim if succeeds and result.outcome is :settled { is_narrowed_fully(result.ranges, given, sums) }

  // The steps start from what was given, and end at the ranges.
  claim if succeeds {
    result.trail.given == given and result.trail.sums == sums and result.ranges.size == given.size
  }

  claim if succeeds and result.outcome is :settled {
    replayed(given, result.trail.steps) == result.ranges
  }

  var ranges = copy given, trail = Trail(given, sums)
  if ranges.find_where(range => range.is_empty()) is some(cell) {
    return Narrowing { outcome: :conflict(cell), ranges, trail }
  }

  var agenda = Agenda(given, sums), rounds = 0, next_circle_search = 1
  while not agenda.is_empty() {
    invariant none_is_empty(ranges) and are_inside(ranges, given)
    invariant identical(replayed(given, trail.steps), ranges)
    invariant agenda.tracks(sums, []) and has_missed_nothing(agenda, sums, ranges)

    round = agenda.start_round()
    for at, sum in round {
      invariant none_is_empty(ranges) and are_inside(ranges, given)
      invariant identical(replayed(given, trail.steps), ranges)
      invariant agenda.tracks(sums, round[at..]) and has_missed_nothing(agenda, sums, ranges)

      basis = trail.steps.size
      bounds = sums[sum].deduce(ranges)
      spec before = ranges
      for done, bound in bounds {
        invariant none_is_empty(ranges) and are_inside(ranges, given)
        invariant identical(replayed(given, trail.steps), ranges)
        invariant sums[sum].takes(before, bounds[..done], ranges)
        invariant agenda.tracks(sums, round[at..]) and has_missed_nothing(agenda, sums, ranges)

        invariant basis <= trail.steps.size
          and identical(replayed(given, trail.steps[..basis]), before)

        spec steps = trail.steps
        trail.record(Step { sum, bound, basis })
        prove identical(trail.steps[..steps.size], steps)
          and identical(trail.steps[..basis], steps[..basis])
        spec last = ranges
        ranges[bound.cell] = ranges[bound.cell].within(bound)
        if ranges[bound.cell].is_empty() {
          return Narrowing { outcome: :conflict(bound.cell), ranges, trail }
        }

        agenda.mark_changed(bound.cell)
        prove every index, other in sums {
          if agenda.is_done(index) { other.is_exhausted(ranges) }
        } by {
          prove not other.has(bound.cell)
          stays_exhausted(other, last, ranges)
        }
      }

      // A sum's own bounds never let it find more, so they needn't make it due again.
      proof once_is_enough(sums[sum], before, bounds, ranges)
      agenda.mark_done(sum)
    }

    // A search takes longer with each round, so they're spaced further and further apart.
    rounds += 1
    if rounds == next_circle_search {
      next_circle_search *= 2
      if trail.find_circle() is some(circle) {
        return Narrowing { outcome: :circular(circle), ranges, trail }
      }
    }
  }

  Narrowing { outcome: :settled, ranges, trail }
}

spec fn has_missed_nothing(agenda: Agenda, sums: [Sum], ranges: [Range]) -> Bool {
  every index, sum in sums {
    if agenda.is_done(index) { sum.is_exhausted(ranges) }
  }
}
