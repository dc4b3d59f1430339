const small = Range { low: 1, high: 4 }

// The claims rely on these two, so they can't catch a slip in them.
test "a range has both of its ends, and nothing beyond them" {
  expect [0, 1, 4, 5].map(count => small.has(count)) == [false, true, true, false]
  expect [-1, 0, Int.max_value()].map(count => any_count.has(count)) == [false, true, true]
}

test "a range is empty only if its high is below its low" {
  expect not any_count.is_empty() and not Range.exactly(0).is_empty()
  expect Range { low: 1, high: 0 }.is_empty()
}

// Cell 0 is the whole, and the rest are its parts.
fn deduced(ranges: [Range]) -> List<Bound> {
  Sum { whole: 0, parts: List.filled_by(ranges.size - 1, at => at + 1) }.deduce(ranges)
}

test "a lone hidden part is the total less the other parts" {
  expect deduced([Range.exactly(35), small, Range.exactly(12), Range.exactly(20)])
    == [Bound { cell: 1, relation: :exactly, value: 3 }]
}

test "two hidden parts limit each other" {
  expect deduced([Range.exactly(5), small, small]) == []
  expect deduced([Range.exactly(7), small, small]) == [
    Bound { cell: 1, relation: :at_least, value: 3 },
    Bound { cell: 2, relation: :at_least, value: 3 },
  ]
}

test "a part with no upper limit gives the whole none" {
  expect deduced([any_count, small, any_count])
    == [Bound { cell: 0, relation: :at_least, value: 1 }]
}

test "a total beyond 64 bits is a failure" {
  expect deduced([any_count, Range.exactly(Int.max_value()), small]) fails TooLarge {}
  expect deduced([any_count, Range { low: 0, high: Int.max_value() }, small]) fails TooLarge {}
}

type Tiny = Int where 0 <= it <= 5

test "the bounds leave just the values that some solution has" (
  north: Tiny,
  south: Tiny,
  slack: [(Tiny, Tiny); 3],
) {
  counts = [north + south, north, south]
  ranges = List.filled_by(3, cell => {
    Range { low: max(counts[cell] - slack[cell].0, 0), high: counts[cell] + slack[cell].1 }
  })

  var narrowed = copy ranges
  for bound in deduced(ranges) { narrowed[bound.cell] = narrowed[bound.cell].within(bound) }

  var solutions = List<[Int; 3]>()
  for a in 0..=10 {
    for b in 0..=10 {
      if ranges[0].has(a + b) and ranges[1].has(a) and ranges[2].has(b) {
        solutions.push([a + b, a, b])
      }
    }
  }

  for cell, range in narrowed {
    values = solutions.map(solution => solution[cell])
    expect range.low == values.min() and range.high == values.max()
  }
}
