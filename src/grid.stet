// Turns a release into cells and sums. There's a cell for each count in a table, and for the
// unlisted counts that link them, such as a region's total that no table prints.
import ./arithmetic { Cell, Range, Sum, any_count, are_within }
import ./nesting { Dimension }
import ./release { Entry, Place, Release }

pub type Grid {
  pub readonly places: List<Place> = [],
  pub readonly sums: List<Sum> = [],

  // For each cell, the positions of its entries in the release. An unlisted cell has none.
  pub readonly entries_of: List<List<Size>> = [],

  // Whether every combination of categories has a cell. If not, there are cells just for the
  // tables' counts, the totals above them, and the other parts of those totals.
  pub readonly has_every_combination: Bool,
  cells: Map<Place, Cell> = Map(),
}

// Returns the positions of the dimensions that some table breaks down.
fn used_dimensions(release: Release) -> List<Size> {
  var used = List<Size>()
  for index, dimension in release.dimensions {
    if release.entries.any(entry => entry.place[index] != dimension.top) { used.push(index) }
  }

  used
}

// Returns none if there are too many to count in 64 bits.
pub fn count_combinations(release: Release) -> Int? {
  var count = 1
  for index in used_dimensions(release) {
    count = try count.checked_mul(release.dimensions[index].labels.size)
  }

  count
}

fn every_combination(release: Release) -> List<Place> {
  var places: List<Place> = [release.dimensions.map(dimension => dimension.top)]
  for index in used_dimensions(release) {
    places = places.flat_map(place => {
      List.filled_by(release.dimensions[index].labels.size, category => {
        moved(place, index, category)
      })
    })
  }

  places
}

fn moved(place: Place, dimension: Size, category: Size) -> Place {
  var other = place
  other[dimension] = category
  other
}

pub fn Grid.new(release: Release, max_combinations: Int) -> Grid {
  has_every_combination = count_combinations(release) is some(count) and count <= max_combinations
  var grid = Grid { has_every_combination }
  for index, entry in release.entries {
    cell = grid.find_or_add(entry.place)
    grid.entries_of[cell].push(index)
  }

  if has_every_combination {
    for place in every_combination(release) { _ = grid.find_or_add(place) }
  }

  grid.add_sums(release.dimensions)
  grid
}

fn Grid.find_or_add(edit self, place: Place) -> Cell {
  if @cells.get(place) is some(cell) { return cell }
  cell = @places.size
  @cells[place] = cell
  @places.push(place)
  @entries_of.push([])
  cell
}

// Adds each sum that a cell is a part of. The cells that this brings in get their turn too.
fn Grid.add_sums(edit self, dimensions: [Dimension]) {
  var added = Set<(Cell, Size, Size)>(), cell = 0
  while cell < @places.size {
    place = copy @places[cell]
    for index, dimension in dimensions {
      for split_index in dimension.splits_above[place[index]] {
        split = dimension.splits[split_index]
        whole = @find_or_add(moved(place, index, split.whole))
        if not added.add((whole, index, split_index)) { continue }
        parts = split.parts.map(part => @find_or_add(moved(place, index, part)))
        @sums.push(Sum { whole, parts })
      }
    }

    cell += 1
  }
}

// No count is negative, and each fits every figure that's printed for its cell.
pub spec fn Grid.agrees_with(self, entries: [Entry], counts: [Int]) -> Bool {
  counts.size == @entries_of.size and every cell in 0..counts.size {
    counts[cell] >= 0 and every index in @entries_of[cell] {
      index < entries.size and match entries[index].figure {
        :published(count) => counts[cell] == count
        :hidden(mark) => mark.range.has(counts[cell])
      }
    }
  }
}

// Returns what a reader is told about each cell, by all of its entries together.
pub fn Grid.given_ranges(self, entries: [Entry]) -> List<Range> {
  claim every counts: List<Int> {
    if @agrees_with(entries, counts) { are_within(counts, result) }
  }

  @entries_of.map(indexes => {
    var range = any_count
    for index in indexes { range = range.overlap(entries[index].figure.range()) }
    range
  })
}
