// A release as the public would see it.
import ./arithmetic { Range }
import ./nesting { Category, Dimension, Split }

// A symbol that's printed in place of a count, and what it tells a reader about that count.
pub data Mark { symbol: Text, range: Range }

pub type Figure = published(Int) | hidden(Mark)

pub fn Figure.range(self) -> Range {
  match self {
    :published(count) => Range.exactly(count)
    :hidden(mark) => mark.range
  }
}

pub spec fn Figure.allows(self, count: Int) -> Bool {
  match self {
    :published(printed) => count == printed
    :hidden(mark) => mark.range.has(count)
  }
}

// Says who is counted, with a category for each of the release's dimensions.
pub type Place = List<Category>

// A figure where it's printed. Entries with the same place are the same count. A released one is in
// a table that's already public. A kept one was given as a number in a table with a keep: row.
pub data Entry {
  place: Place,
  figure: Figure,
  title: Text,
  line: Size,
  is_released: Bool,
  is_kept: Bool,
}

pub fn Entry.has_made_count_public(self) -> Bool { @is_released and @figure is :published(_) }

pub fn Entry.rules_out_hiding(self) -> Bool { @is_kept or @has_made_count_public() }

pub data Release { dimensions: List<Dimension>, marks: List<Mark>, entries: List<Entry> }

pub fn Release.name_of(self, place: Place) -> Text {
  if place.is_empty() { return "the total" }
  List.filled_by(place.size, index => @dimensions[index].labels[place[index]]).join(" / ")
}

pub spec fn Release.has_proper_splits(self) -> Bool {
  every dimension in @dimensions { dimension.has_proper_splits() }
}

// Some released table prints the count at this place as a number.
pub spec fn Release.has_made_public(self, place: Place) -> Bool {
  any entry in @entries {
    entry.place == place and entry.is_released and entry.figure is :published(_)
  }
}

// Some table with a keep: row gives the count at this place as a number.
pub spec fn Release.keeps(self, place: Place) -> Bool {
  any entry in @entries { entry.place == place and entry.is_kept }
}

// No small count is printed as a number, unless the public has it already.
pub spec fn Release.hides(self, small: Range) -> Bool {
  every entry in @entries {
    if entry.figure is :published(count) and small.has(count) { @has_made_public(entry.place) }
  }
}

// Some table breaks this dimension down.
pub spec fn Release.breaks_down(self, dimension: Int) -> Bool {
  0 <= dimension < @dimensions.size
    and any entry in @entries { entry.place.get(dimension) != @dimensions[dimension].top }
}

// The place has any category of each dimension that's broken down, and the whole of the others.
pub spec fn Release.is_combination(self, place: [Category]) -> Bool {
  place.size == @dimensions.size and every index, dimension in @dimensions {
    if @breaks_down(index) {
      place[index] < dimension.labels.size
    } else {
      place[index] == dimension.top
    }
  }
}

// In claims, a candidate for the truth: how many people each place has, which is 0 if it's left
// out.
pub type Population = Map<Place, Int>

pub spec fn count_in(people: Population, place: [Category]) -> Int { people.get(place) else 0 }

// The count at a place is the total of those at the split's parts.
pub spec fn adds_up(people: Population, place: [Category], dimension: Int, split: Split) -> Bool {
  if place.get(dimension) == split.whole {
    count_in(people, place)
      == split.parts.sum(part => count_in(people, place.with_item_at(dimension, part)))
  } else {
    true
  }
}

// The tables are consistent if this is so for some population. It's stated with no cells or sums.
pub spec fn Release.is_true_of(self, people: Population) -> Bool {
  (every _, count in people { count >= 0 })
    and (every entry in @entries { entry.figure.allows(count_in(people, entry.place)) })
    and every place: Place {
      every index, dimension in @dimensions {
        every split in dimension.splits { adds_up(people, place, index, split) }
      }
    }
}
