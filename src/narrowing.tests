import ./arithmetic { any_count }
import ./samples { consistent_sample, sums_of_square }

const small = Range { low: 1, high: 4 }

// A negative number stands for a cell that's hidden as 1 to 4.
fn square(counts: [Int]) -> List<Range> {
  counts.map(count => if count < 0 { small } else { Range.exactly(count) })
}

test "one solved cell gives away the next" {
  narrowed = narrow(square([-1, -1, 5, 10, -1, 14, 12, 7, 19]), sums_of_square(3))
  expect narrowed.outcome == :settled
  expect narrowed.ranges == square([2, 3, 5, 10, 4, 14, 12, 7, 19])
}

test "a hidden rectangle keeps some room" {
  narrowed = narrow(square([-1, -1, 4, -1, -1, 6, 5, 5, 10]), sums_of_square(3))
  expect narrowed.ranges[0] == Range { low: 1, high: 3 }
  expect narrowed.ranges[3] == Range { low: 2, high: 4 }
}

test "a wrong total is a conflict, and so is a range that starts empty" {
  expect narrow(square([9, 5, 5]), [Sum { whole: 0, parts: [1, 2] }]).outcome == :conflict(0)
  expect narrow([small, Range { low: 5, high: 4 }], []).outcome == :conflict(1)
}

test "no cells, and cells that no sum mentions" {
  expect narrow([], []).outcome == :settled
  expect narrow([any_count, small], []).ranges == [any_count, small]
}

// Applies the schoolbook rules to every sum until nothing changes. Floats give it an infinity.
fn narrowed_slowly(given: [Range], sums: [Sum]) -> List<Range> {
  var lows = given.map(range => F64(range.low))
  var highs = given.map(range => range.high.map(high => F64(high)) else F64.infinity())
  loop {
    before = (copy lows, copy highs)
    for sum in sums {
      lows[sum.whole] = max(lows[sum.whole], sum.parts.sum(part => lows[part]))
      highs[sum.whole] = min(highs[sum.whole], sum.parts.sum(part => highs[part]))
      for part in sum.parts {
        others = sum.parts.filter(other => other != part)
        lows[part] = max(lows[part], lows[sum.whole] - others.sum(other => highs[other]))
        highs[part] = min(highs[part], highs[sum.whole] - others.sum(other => lows[other]))
      }
    }

    if before == (lows, highs) { break }
  }

  List.filled_by(given.size, cell => {
    Range { low: lows[cell].to_int() else panic("a low is finite"), high: highs[cell].to_int() }
  })
}

test "consistent tables settle on the model's ranges, which hold the true counts" (seed: u64) {
  sample = consistent_sample(seed)
  narrowed = narrow(sample.given, sample.sums)
  expect narrowed.outcome == :settled
  expect narrowed.ranges == narrowed_slowly(sample.given, sample.sums)
  for cell, count in sample.counts { expect narrowed.ranges[cell].has(count) }
}
