import ./arithmetic { any_count }
import ./samples { consistent_sample, narrowed_slowly, sums_of_square }

const small = Range { low: 1, high: 4 }

// A negative number stands for a cell that's hidden as 1 to 4.
fn square(counts: [Int]) -> List<Range> {
  counts.map(count => if count < 0 { small } else { Range.exactly(count) })
}

test "one solved cell gives away the next" {
  narrowed = narrow(square([-1, -1, 5, 10, -1, 14, 12, 7, 19]), sums_of_square(3))
  expect narrowed.outcome == :settled
  expect narrowed.ranges == square([2, 3, 5, 10, 4, 14, 12, 7, 19])
}

test "a hidden rectangle keeps some room" {
  narrowed = narrow(square([-1, -1, 4, -1, -1, 6, 5, 5, 10]), sums_of_square(3))
  expect narrowed.ranges[0] == Range { low: 1, high: 3 }
  expect narrowed.ranges[3] == Range { low: 2, high: 4 }
}

test "a wrong total is a conflict, and so is a range that starts empty" {
  expect narrow(square([9, 5, 5]), [Sum { whole: 0, parts: [1, 2] }]).outcome == :conflict(0)
  expect narrow([small, Range { low: 5, high: 4 }], []).outcome == :conflict(1)
}

test "no cells, and cells that no sum mentions" {
  expect narrow([], []).outcome == :settled
  expect narrow([any_count, small], []).ranges == [any_count, small]
}

test "consistent tables settle on the model's ranges, which hold the true counts" (seed: u64) {
  sample = consistent_sample(seed)
  narrowed = narrow(sample.given, sample.sums)
  expect narrowed.outcome == :settled
  expect narrowed.ranges == narrowed_slowly(sample.given, sample.sums)
  for cell, count in sample.counts { expect narrowed.ranges[cell].has(count) }
}

test "sums that would raise each other forever are circular" {
  // Cell 0 is one more than cell 1, and cell 1 is one more than cell 0.
  sums = [Sum { whole: 0, parts: [1, 2] }, Sum { whole: 1, parts: [0, 2] }]
  unknown = each(any_count, Range { low: 0, high: 1_000_000_000_000 })
  narrowed = narrow([unknown, unknown, Range.exactly(1)], sums)
  expect narrowed.outcome is :circular(_)
  expect narrowed.trail.steps.size < 50
}

test "a long chain of consistent sums isn't taken for a circle" {
  // Each cell is one more than the next, and only the last is published.
  length = 300
  var given = List.filled(length, any_count)
  given.extend([Range.exactly(7), Range.exactly(1)])
  sums = List.filled_by(length, cell => Sum { whole: cell, parts: [cell + 1, length + 1] })
  narrowed = narrow(given, sums)
  expect narrowed.outcome == :settled and narrowed.ranges[0] == Range.exactly(307)
}

type Six = Int where 0 <= it < 6

test "any sums end, and settle only where the model does" (
  triples: List<(Six, Six, Six)>,
  starts: [(Six, Bool); 6],
) {
  given = starts.map(((low, is_open)) => Range { low, high: if is_open { none } else { low * 50 } })
  sums = triples.first_items(6)
    .filter(((a, b, c)) => a != b and b != c and a != c)
    .map(((whole, a, b)) => Sum { whole, parts: [a, b] })
  narrowed = narrow(given, sums)
  if narrowed.outcome is :settled { expect narrowed.ranges == narrowed_slowly(given, sums) }
}
