// Random tables for the tests of the arithmetic.
import random
import ./arithmetic { Range, Sum, any_count }

pub data Sample { counts: List<Int>, given: List<Range>, sums: List<Sum> }

// Returns the sums of a square table whose last row and column are totals. Cells go row by row.
pub fn sums_of_square(side: Int) -> List<Sum> {
  last = side - 1
  var sums = List<Sum>()
  for line in 0..side {
    var row = Sum { whole: line * side + last, parts: [] }
    var column = Sum { whole: last * side + line, parts: [] }
    for at in 0..last {
      row.parts.push(line * side + at)
      column.parts.push(at * side + line)
    }

    sums.push(row)
    sums.push(column)
  }

  sums
}

// Returns a consistent table in which about half of the cells are hidden.
pub fn consistent_sample(seed: u64) -> Sample {
  var rng = random.new(seed)
  side = 3 + rng.below(4)
  sums = sums_of_square(side)
  var counts = List.filled_by(side * side, _ => rng.below(8))
  for sum in sums { counts[sum.whole] = sum.parts.sum(part => counts[part]) }
  given = counts.map(count => match rng.below(6) {
    0 => any_count
    1 | 2 if 1 <= count <= 4 => Range { low: 1, high: 4 }
    1 if count >= 5 => Range { low: 5, high: none }
    else => Range.exactly(count)
  })

  Sample { counts, given, sums }
}
