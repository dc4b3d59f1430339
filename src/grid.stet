// Turns a release into cells and sums. There's a cell for each count in a table, and for the
// unlisted counts that link them, such as a region's total that no table prints.
import ./arithmetic { Cell, Range, Sum, any_count, are_distinct, are_within }
import ./nesting { Dimension, Split }
import ./release { Entry, Place, Population, Release, count_in }

pub type Grid {
  pub readonly places: List<Place> = [],
  pub readonly sums: List<Sum> = [],

  // For each cell, the positions of its entries in the release. An unlisted cell has none.
  pub readonly entries_of: List<List<Size>> = [],

  // Whether every combination of categories has a cell.
  pub readonly has_every_combination: Bool,

  // The first cells are the core: every combination, or else the tables' counts and the totals
  // above them. The others are there as parts of totals, and may lack sums of their own.
  pub readonly core_size: Size = 0,
  cells: Map<Place, Cell> = Map(),
}
  // A place has one cell.
  claim @entries_of.size == @places.size
  claim every cell, place in @places { @cells.get(place) == cell }
  claim every place, cell in @cells { @places.get(cell) == place }
  claim every sum in @sums { sum.is_proper() }

// The sum's cells differ only in one dimension, where they have the split's whole and its parts.
pub spec fn is_split_by(sum: Sum, dimension: Int, split: Split, places: [Place]) -> Bool {
  sum.whole < places.size
    and places[sum.whole].get(dimension) == split.whole
    and sum.parts.size == split.parts.size
    and every at, part in sum.parts {
      part < places.size
        and places[part] == places[sum.whole].with_item_at(dimension, split.parts[at])
    }
}

// Some nest says what the sum does.
pub spec fn is_declared(sum: Sum, dimensions: [Dimension], places: [Place]) -> Bool {
  any index, dimension in dimensions {
    any split in dimension.splits { is_split_by(sum, index, split, places) }
  }
}

// There's a sum for each nest that has this cell's category among its parts.
pub spec fn Grid.has_sums_above(self, place: Place, dimensions: [Dimension]) -> Bool {
  every index, dimension in dimensions {
    every split in dimension.splits {
      if index < place.size and split.parts.has(place[index]) { @has_sum(place, index, split) }
    }
  }
}

pub spec fn Grid.has_sum(self, place: Place, dimension: Int, split: Split) -> Bool {
  0 <= dimension < place.size and any sum in @sums {
    is_split_by(sum, dimension, split, @places)
      and @places[sum.whole] == place.with_item_at(dimension, split.whole)
  }
}

pub fn Grid.is_listed(self, cell: Cell) -> Bool { not @entries_of[cell].is_empty() }

// Returns -1 if the place has no cell.
pub spec fn Grid.cell_at(self, place: [Size]) -> Int { @cells.get(place) else -1 }

// Each entry is with the cell for its place, and with no other.
pub spec fn Grid.has_entries(self, entries: [Entry]) -> Bool {
  (every index, entry in entries {
    @cells.get(entry.place) is some(cell)
      and cell < @entries_of.size
      and @entries_of[cell].has(index)
  })
    and every cell, indexes in @entries_of {
      every index in indexes {
        index < entries.size and @places.get(cell) == entries[index].place
      }
    }
}

// Returns the positions of the dimensions that some table breaks down.
fn used_dimensions(release: Release) -> List<Size> {
  claim every index: Size { result.has(index) == release.breaks_down(index) }
  claim every at, index in result {
    every earlier in 0..at { result[earlier] < index }
  }

  var used = List<Size>()
  for index, dimension in release.dimensions {
    if release.entries.any(entry => entry.place[index] != dimension.top) { used.push(index) }
  }

  used
}

// Returns none if there are too many to count in 64 bits.
pub fn count_combinations(release: Release) -> Int? {
  var count = 1
  for index in used_dimensions(release) {
    count = try count.checked_mul(release.dimensions[index].labels.size)
  }

  count
}

fn every_combination(release: Release) -> List<Place> {
  claim every place: Place {
    if release.is_combination(place) { result.has(place) }
  }

  var places: List<Place> = [release.dimensions.map(dimension => dimension.top)]
  used = used_dimensions(release)
  for at, index in used {
    invariant every place: Place {
      if varies_only_in(used[..at], place, release.dimensions) { places.has(place) }
    }

    spec before = places
    places = with_each_category(places, index, release.dimensions[index].labels.size)
    prove every place: Place {
      if varies_only_in(used[..at + 1], place, release.dimensions) { places.has(place) }
    } by {
      spec start = place.with_item_at(index, release.dimensions[index].top)
      prove varies_only_in(used[..at], start, release.dimensions)
      prove before.has(start)
      prove place[index] < release.dimensions[index].labels.size
    }
  }

  places
}

fn with_each_category(places: [Place], dimension: Size, categories: Size) -> List<Place> {
  claim every place in places {
    every category in 0..categories {
      dimension < place.size and result.has(place.with_item_at(dimension, category))
    }
  }

  var found = List<Place>()
  for place in places {
    for category in 0..categories { found.push(moved(place, dimension, category)) }
  }

  found
}

spec fn varies_only_in(used: [Size], place: [Size], dimensions: [Dimension]) -> Bool {
  place.size == dimensions.size and every index, dimension in dimensions {
    if used.has(index) {
      place[index] < dimension.labels.size
    } else {
      place[index] == dimension.top
    }
  }
}

fn moved(place: Place, dimension: Size, category: Size) -> Place {
  var other = place
  other[dimension] = category
  other
}

// Each total that this place is a part of is among `places`.
pub spec fn has_totals_in(places: [Place], place: Place, dimensions: [Dimension]) -> Bool {
  every index, dimension in dimensions {
    every split in dimension.splits {
      if index < place.size and split.parts.has(place[index]) {
        places.has(place.with_item_at(index, split.whole))
      }
    }
  }
}

pub spec fn Grid.core(self) -> [Place] { @places.first_items(@core_size) }

// Each entry has its cell in the core, and each sum comes from a nest. No nest above a cell of the
// core is left out, and its total is in the core too.
pub spec fn Grid.is_for(self, release: Release) -> Bool {
  @has_entries(release.entries)
    and (every entry in release.entries { @core().has(entry.place) })
    and (every sum in @sums { is_declared(sum, release.dimensions, @places) })
    and every place in @core() {
      @has_sums_above(place, release.dimensions)
        and has_totals_in(@core(), place, release.dimensions)
    }
}

pub spec fn Grid.examines_all_of(self, release: Release) -> Bool {
  every place: Place {
    if release.is_combination(place) { @core().has(place) }
  }
}

pub fn Grid.new(release: Release, max_combinations: Int) -> Grid {
  proved require release.has_proper_splits()
  claim result.is_for(release)
  claim if result.has_every_combination { result.examines_all_of(release) }

  has_every_combination = count_combinations(release) is some(count) and count <= max_combinations
  var grid = Grid { has_every_combination }
  for index, entry in release.entries {
    invariant grid.has_entries(release.entries[..index]) and grid.sums.is_empty()

    cell = grid.find_or_add(entry.place)
    grid.entries_of[cell].push(index)
  }

  if has_every_combination {
    combinations = every_combination(release)
    for at, place in combinations {
      invariant grid.has_entries(release.entries) and grid.sums.is_empty()
      invariant every done in 0..at { grid.places.has(combinations[done]) }

      _ = grid.find_or_add(place)
    }
  }

  grid.add_totals(release.dimensions)
  grid.core_size = grid.places.size
  spec core = grid.places
  grid.add_sums(release.dimensions, max_combinations)
  prove identical(grid.core(), core[..])
  grid
}

fn Grid.find_or_add(edit self, place: Place) -> Cell {
  claim @places.get(result) == place and (old @places).is_prefix_of(@places)
  claim @entries_of == old @entries_of or @entries_of == old @entries_of + [List<Size>()]

  if @cells.get(place) is some(cell) { return cell }
  cell = @places.size
  @cells[place] = cell
  @places.push(place)
  @entries_of.push([])
  cell
}

// Adds a cell for each total that's above a cell, however far.
fn Grid.add_totals(edit self, dimensions: [Dimension]) {
  claim @extends(old self) and @sums == old @sums
  claim every place in @places { has_totals_in(@places, place, dimensions) }

  var cell = 0
  while cell < @places.size {
    // A cell that has had its turn has its totals, and each new total gets a turn.
    invariant every done in 0..cell { has_totals_in(@places, @places[done], dimensions) }

    place = copy @places[cell]
    spec start = self
    for index, dimension in dimensions {
      invariant @extends(start) and has_totals_in(@places, place, dimensions[..index])

      above = dimension.splits_above[place[index]]
      for at, split_index in above {
        invariant every done in 0..at {
          @places.has(place.with_item_at(index, dimension.splits[above[done]].whole))
        }

        _ = @find_or_add(moved(place, index, dimension.splits[split_index].whole))
      }
    }

    cell += 1
  }
}

// Adds each sum that a cell is a part of. The cells that this brings in get their turn too, which
// can lead to every combination. So the sums whose wholes aren't in the core may bring in only
// `max_extra` cells between them.
fn Grid.add_sums(edit self, dimensions: [Dimension], max_extra: Int) {
  proved require @sums.is_empty()
    and every dimension in dimensions { dimension.has_proper_splits() }
  proved require @core_size == @places.size
    and every place in @places { has_totals_in(@places, place, dimensions) }
  claim @extends(old self)
  claim every sum in @sums { is_declared(sum, dimensions, @places) }
  claim every place in old @places { @has_sums_above(place, dimensions) }

  var added = Set<(Cell, Size, Size)>(), cell = 0, extra = 0
  while cell < @places.size {
    invariant 0 <= cell <= @places.size and @extends(old self) and @has_added(added, dimensions)
    invariant every done in 0..min(cell, @core_size) { @has_sums_above(@places[done], dimensions) }

    place = copy @places[cell]
    spec start = self
    for index, dimension in dimensions {
      invariant @extends(start) and @has_added(added, dimensions)
      invariant cell >= @core_size or @has_sums_above(place, dimensions[..index])

      spec before = self
      for at, split_index in dimension.splits_above[place[index]] {
        invariant @extends(before) and @has_added(added, dimensions)
        invariant cell >= @core_size or every done in 0..at {
          @has_sum(place, index, dimension.splits[dimension.splits_above[place[index]][done]])
        }

        split = dimension.splits[split_index]
        total = moved(place, index, split.whole)
        is_in_core = @cells.get(total) is some(found) and found < @core_size
        if not is_in_core and extra + split.parts.size > max_extra { continue }

        size = @places.size
        spec earlier = self
        whole = @find_or_add(total)
        prove @extends(earlier)
        if not added.add((whole, index, split_index)) { continue }
        @add_sum(whole, place, index, split)
        prove @extends(earlier)
        if not is_in_core { extra += @places.size - size }
      }
    }

    cell += 1
  }
}

fn Grid.add_sum(edit self, whole: Cell, place: Place, dimension: Size, split: Split) {
  proved require are_distinct(split.whole, split.parts)
  proved require dimension < place.size
    and @places.get(whole) == place.with_item_at(dimension, split.whole)
  claim @extends(old self) and @sums.size == old @sums.size + 1
  claim @sums.last() is some(sum)
    and sum.whole == whole
    and is_split_by(sum, dimension, split, @places)

  var parts = List<Cell>()
  for at, part in split.parts {
    invariant @extends(old self) and @sums == old @sums and parts.size == at
    invariant every done, cell in parts {
      @places.get(cell) == place.with_item_at(dimension, split.parts[done])
    }

    parts.push(@find_or_add(moved(place, dimension, part)))
  }

  @sums.push(Sum { whole, parts })
}

// Cells and sums have only been added, and the new cells have no entries.
spec fn Grid.extends(self, earlier: Grid) -> Bool {
  earlier.places.is_prefix_of(@places)
    and earlier.sums.is_prefix_of(@sums)
    and earlier.entries_of.is_prefix_of(@entries_of)
    and every cell in earlier.entries_of.size..@entries_of.size { @entries_of[cell].is_empty() }
}

spec fn Grid.has_added(self, added: Set<(Cell, Size, Size)>, dimensions: [Dimension]) -> Bool {
  (every sum in @sums { is_declared(sum, dimensions, @places) }) and every key in added {
    key.1 < dimensions.size and key.2 < dimensions[key.1].splits.size and any sum in @sums {
      sum.whole == key.0 and is_split_by(sum, key.1, dimensions[key.1].splits[key.2], @places)
    }
  }
}

// No count is negative, and each fits every figure that's printed for its cell.
pub spec fn Grid.agrees_with(self, entries: [Entry], counts: [Int]) -> Bool {
  counts.size == @entries_of.size and every cell in 0..counts.size {
    counts[cell] >= 0 and every index in @entries_of[cell] {
      index < entries.size and match entries[index].figure {
        :published(count) => counts[cell] == count
        :hidden(mark) => mark.range.has(counts[cell])
      }
    }
  }
}

pub spec fn Grid.counts_of(self, people: Population) -> [Int] {
  @places.map(place => count_in(people, place))
}

// Whatever population the release is true of, its counts fit the figures and every sum.
pub proof fn truth_fits_grid(release: Release, grid: Grid, people: Population) {
  require grid.is_for(release), release.is_true_of(people)
  claim grid.agrees_with(release.entries, grid.counts_of(people))
  claim every sum in grid.sums { sum.holds(grid.counts_of(people)) }
}

// Each range has just the counts that aren't negative and that all of its cell's figures allow.
pub spec fn Grid.is_told(self, entries: [Entry], ranges: [Range]) -> Bool {
  ranges.size == @entries_of.size and every cell, range in ranges {
    every count: Int {
      range.has(count) == (count >= 0 and all_allow(@entries_of[cell], entries, count))
    }
  }
}

spec fn all_allow(indexes: [Size], entries: [Entry], count: Int) -> Bool {
  every index in indexes { index < entries.size and entries[index].figure.allows(count) }
}

// Returns what a reader is told about each cell, by all of its entries together.
pub fn Grid.given_ranges(self, entries: [Entry]) -> List<Range> {
  claim every counts: List<Int> {
    if @agrees_with(entries, counts) { are_within(counts, result) }
  }

  claim @is_told(entries, result)

  @entries_of.map(indexes => range_told_by(indexes, entries))
}

// The same, by just the tables that are already public.
pub fn Grid.released_ranges(self, entries: [Entry]) -> List<Range> {
  claim result.size == @entries_of.size and every cell, range in result {
    every count: Int {
      range.has(count)
        == (count >= 0 and every index in @entries_of[cell] {
          index < entries.size
            and (not entries[index].is_released or entries[index].figure.allows(count))
        })
    }
  }

  @entries_of.map(indexes => {
    range_told_by(indexes.filter(index => entries[index].is_released), entries)
  })
}

fn range_told_by(indexes: [Size], entries: [Entry]) -> Range {
  claim every count: Int {
    result.has(count) == (count >= 0 and all_allow(indexes, entries, count))
  }

  var range = any_count
  for index in indexes { range = range.overlap(entries[index].figure.range()) }

  range
}
