import ./narrowing { narrow }
import ./samples { consistent_sample }

const small = Range { low: 1, high: 4 }

test "a cell's steps are those that lead to it, and no others" {
  // 0 = 1 + 2 and 3 = 2 + 4 lead to cell 4. 5 = 6 + 7 has nothing to do with it.
  given = [13, 10, -1, 5, -1, 9, 7, -1].map(n => if n < 0 { small } else { Range.exactly(n) })
  sums = [
    Sum { whole: 0, parts: [1, 2] },
    Sum { whole: 3, parts: [2, 4] },
    Sum { whole: 5, parts: [6, 7] },
  ]

  trail = narrow(given, sums).trail
  var known = Set<StepId>()
  expect trail.steps_behind(trail.limits_of(4), edit known).map(id => trail.steps[id].bound) == [
    Bound { cell: 2, relation: :exactly, value: 3 },
    Bound { cell: 4, relation: :exactly, value: 2 },
  ]

  expect trail.steps_behind(trail.limits_of(2), edit known) == []
}

test "every step adds up, from what was given and from earlier steps" (seed: u64) {
  sample = consistent_sample(seed)
  trail = narrow(sample.given, sample.sums).trail
  for id, step in trail.steps {
    var total = 0
    for term in trail.terms(id) {
      value = term.limits[0].value
      total += if term.is_subtracted { -value } else { value }
      for limit in term.limits {
        expect limit.value == value
        given = sample.given[limit.cell]
        match limit.step {
          some(earlier) => expect earlier < id and trail.steps[earlier].bound.value == value
          none => expect if limit.side is :low { given.low == value } else { given.high == value }
        }
      }
    }

    expect total == step.bound.value
  }
}

test "the trail ends at the narrowed ranges" (seed: u64) {
  sample = consistent_sample(seed)
  narrowed = narrow(sample.given, sample.sums)
  for cell, range in narrowed.ranges {
    ends = narrowed.trail.limits_of(cell).map(limit => limit.value)
    expect ends.first() == range.low and ends.get(1) == range.high
  }
}
