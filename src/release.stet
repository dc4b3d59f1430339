// A release as the public would see it.
import ./arithmetic { Range }
import ./nesting { Category, Dimension }

// A symbol that's printed in place of a count, and what it tells a reader about that count.
pub data Mark { symbol: Text, range: Range }

pub type Figure = published(Int) | hidden(Mark)

pub fn Figure.range(self) -> Range {
  match self {
    :published(count) => Range.exactly(count)
    :hidden(mark) => mark.range
  }
}

// Says who is counted, with a category for each of the release's dimensions.
pub type Place = List<Category>

// A figure where it's printed. Entries with the same place are the same count.
pub data Entry { place: Place, figure: Figure, title: Text, line: Size }

pub data Release { dimensions: List<Dimension>, marks: List<Mark>, entries: List<Entry> }

pub spec fn Release.has_proper_splits(self) -> Bool {
  every dimension in @dimensions { dimension.has_proper_splits() }
}
