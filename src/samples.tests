// Random tables for the tests of the arithmetic, and a plain model of narrowing them.
import random
import ./arithmetic { Range, Sum, any_count }

pub data Sample { counts: List<Int>, given: List<Range>, sums: List<Sum> }

// Returns the sums of a square table whose last row and column are totals. Cells go row by row.
pub fn sums_of_square(side: Int) -> List<Sum> {
  last = side - 1
  var sums = List<Sum>()
  for line in 0..side {
    var row = Sum { whole: line * side + last, parts: [] }
    var column = Sum { whole: last * side + line, parts: [] }
    for at in 0..last {
      row.parts.push(line * side + at)
      column.parts.push(at * side + line)
    }

    sums.push(row)
    sums.push(column)
  }

  sums
}

// Returns a consistent table in which about half of the cells are hidden.
pub fn consistent_sample(seed: u64) -> Sample {
  var rng = random.new(seed)
  side = 3 + rng.below(4)
  sums = sums_of_square(side)
  var counts = List.filled_by(side * side, _ => rng.below(8))
  for sum in sums { counts[sum.whole] = sum.parts.sum(part => counts[part]) }
  given = counts.map(count => match rng.below(6) {
    0 => any_count
    1 | 2 if 1 <= count <= 4 => Range { low: 1, high: 4 }
    1 if count >= 5 => Range { low: 5, high: none }
    else => Range.exactly(count)
  })

  Sample { counts, given, sums }
}

// Applies the schoolbook rules to every sum until nothing changes. Floats give it an infinity.
pub fn narrowed_slowly(given: [Range], sums: [Sum]) -> List<Range> {
  var lows = given.map(range => F64(range.low))
  var highs = given.map(range => range.high.map(high => F64(high)) else F64.infinity())
  loop {
    before = (copy lows, copy highs)
    for sum in sums {
      lows[sum.whole] = max(lows[sum.whole], sum.parts.sum(part => lows[part]))
      highs[sum.whole] = min(highs[sum.whole], sum.parts.sum(part => highs[part]))
      for part in sum.parts {
        others = sum.parts.filter(other => other != part)
        lows[part] = max(lows[part], lows[sum.whole] - others.sum(other => highs[other]))
        highs[part] = min(highs[part], highs[sum.whole] - others.sum(other => lows[other]))
      }
    }

    if before == (lows, highs) { break }
  }

  List.filled_by(given.size, cell => {
    Range { low: lows[cell].to_int() else panic("a low is finite"), high: highs[cell].to_int() }
  })
}
