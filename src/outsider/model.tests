// What a full check should find in a random release, worked out slowly and apart from the checker.
import ../arithmetic { Range, Sum, any_count }
import ../samples { narrowed_slowly }
import ../worlds { Printed, World }

fn cell_of(cells: Map<Text, Size>, name: Str) -> Size { cells.get(name) else panic("no such cell") }

fn range_of(ranges: Map<Text, Range>, name: Str) -> Range {
  ranges.get(name) else panic("no such cell")
}

// Narrows every cell there could be, by the plain model and with sums straight from the nests.
fn World.narrowed_by(self, figures: [Printed]) -> Map<Text, Range> {
  names = @counts.keys()
  cells: Map<Text, Size> = Map.of_pairs(List.filled_by(names.size, at => (names[at], at)))
  sums = @totals().map(total => Sum {
    whole: cell_of(cells, total.whole),
    parts: total.parts.map(part => cell_of(cells, part)),
  })

  var given = List.filled(names.size, any_count)
  for printed in figures {
    edit range = given[cell_of(cells, printed.name)]
    range = range.overlap(@meaning(printed.figure))
  }

  ranges = narrowed_slowly(given, sums)
  expect not ranges.any(range => range.is_empty())
  Map.of(names, name => (name, ranges[cell_of(cells, name)]))
}

// Returns the ranges that a full check should give: those of the hidden cells, and of the exposed
// counts that no table lists.
pub fn expected_ranges(world: World) -> Map<Text, Range> {
  ranges = world.narrowed_by(world.printed())
  hidden = world.printed().filter(printed => printed.is_hidden())
  var expected = Map.of(hidden, printed => (printed.name, range_of(ranges, printed.name)))
  small = world.small else return expected

  before = world.narrowed_by(world.released())
  for name in world.unlisted() {
    range = range_of(ranges, name)
    high = range.high else continue
    values = List.filled_by(high - range.low + 1, at => range.low + at)
    earlier = range_of(before, name)
    if values.size < world.min_values
        and values.all(value => small.has(value))
        and earlier.has(earlier.low + values.size) {
      expected[name] = range
    }
  }

  expected
}

// Returns the cells that the plain model exposes.
pub fn expected_exposures(world: World) -> Set<Text> {
  ranges = expected_ranges(world)
  Set.of(
    ranges.keys().filter(name => ranges.get(name) is some(range) and not world.has_room(range))
  )
}
