// Reads the rows of a draft that hold for all of its tables: the nests, the marks and the rule for
// small counts.
import unicode
import ./arithmetic { Range }
import ./nesting { Dimension, Nest, Split }
import ./release { Mark }
import ./rows { Row, looks_like_keyword, read_count }

// The row names this dimension, and then the split's whole and its parts.
spec fn says(row: Row, name: Str, split: Split, labels: [Text]) -> Bool {
  row.cells.size == split.parts.size + 2
    and row.cells[0] == name
    and labels.get(split.whole) == row.cells[1]
    and every at, part in split.parts { labels.get(part) == row.cells[at + 2] }
}

spec fn is_among(row: Row, nests: Map<Text, List<Nest>>) -> Bool {
  row.cells.size >= 2
    and nests.get(row.cells[0]) is some(its_nests)
    and any nest in its_nests { nest.whole == row.cells[1] and nest.parts == row.cells[2..] }
}

// Each category in these nests has the first spelling that its dimension gave it.
spec fn are_spelled_by(nests: [Nest], spellings: Map<Text, Text>) -> Bool {
  every nest in nests {
    spellings.get(unicode.fold_full(nest.whole)) == nest.whole
      and every part in nest.parts { spellings.get(unicode.fold_full(part)) == part }
  }
}

// A second spelling would make a second dimension or category, and hide what the two give away
// together. `spellings` has the first of each, by its case folding.
fn add_spellings(edit spellings: Map<Text, Text>, names: [Text], noun: Str, row: Row) {
  claim every folded, first in old spellings { spellings.get(folded) == first }
  claim if succeeds {
    every name in names { spellings.get(unicode.fold_full(name)) == name }
  }

  for name in names {
    first = spellings.get_or_insert(unicode.fold_full(name), name)
    if first != name {
      fail row.mistake("the {noun} \"{first}\" and \"{name}\" differ only in upper and lower case")
    }
  }
}

// Reads each row like `nest:,district,County,North,South`.
pub fn read_dimensions(rows: [Row]) -> List<Dimension> {
  claim if succeeds {
    every dimension in result { dimension.has_proper_splits() }
  }

  // No two dimensions have the same name, whatever its case.
  claim if succeeds {
    every at, dimension in result {
      every earlier in 0..at {
        unicode.fold_full(result[earlier].name) != unicode.fold_full(dimension.name)
      }
    }
  }

  // Nor have two categories of one dimension.
  claim if succeeds {
    every dimension in result {
      every at, label in dimension.labels {
        every earlier in 0..at {
          unicode.fold_full(dimension.labels[earlier]) != unicode.fold_full(label)
        }
      }
    }
  }

  // No nest is lost.
  claim if succeeds {
    every row in rows {
      if row.keyword == :nest {
        any dimension in result {
          any split in dimension.splits { says(row, dimension.name, split, dimension.labels) }
        }
      }
    }
  }

  var nests = Map<Text, List<Nest>>(), spellings = Map<Text, Text>()
  var category_spellings = Map<Text, Map<Text, Text>>()
  for at, row in rows {
    invariant every done in rows[..at] { done.keyword != :nest or is_among(done, nests) }
    invariant every name, _ in nests { spellings.get(unicode.fold_full(name)) == name }
    invariant every name, its_nests in nests {
      category_spellings.get(name) is some(known) and are_spelled_by(its_nests, known)
    }

    if row.keyword != :nest { continue }
    if row.cells.size < 3 or row.cells.has("") {
      fail row.mistake("nest: needs a dimension, a total and its parts, with no blank among them")
    }

    if row.cells.first_where(cell => looks_like_keyword(cell)) is some(name) {
      fail row.mistake("\"{name}\" ends in a colon, which only a keyword may do")
    }

    name = row.cells[0]
    add_spellings(edit spellings, [name], "dimensions", row)
    edit its_spellings = category_spellings.get_or_insert(name, Map())
    add_spellings(edit its_spellings, row.cells[1..], "categories", row)

    nest = Nest { line: row.line, whole: row.cells[1], parts: row.cells[2..] }
    nests.get_or_insert(name, []).push(nest)
  }

  dimensions = nests.map((name, its_nests) => Dimension(name, its_nests))
  prove every at, dimension in dimensions { dimension.name == nests.keys()[at] }

  // Each category is the first spelling of its case folding, so no two have the same folding.
  prove every dimension in dimensions {
    category_spellings.get(dimension.name) is some(known)
      and every label in dimension.labels { known.get(unicode.fold_full(label)) == label }
  }

  dimensions
}

fn read_mark(row: Row) -> Mark {
  usage = row.mistake("mark: needs a symbol, its lowest count and, if it has one, its highest")
  if row.cells.size is not 2..=3 or row.cells[0].is_empty() { fail usage }
  symbol = row.cells[0]
  if read_count(symbol, row) is not none or looks_like_keyword(symbol) {
    fail row.mistake("the mark \"{symbol}\" would be taken for a count or a keyword")
  }

  ends = row.cells[1..].map(cell => read_count(cell, row) else fail usage)
  range = Range { low: ends[0], high: ends.get(1) }
  if range.is_empty() {
    fail row.mistake("this mark's highest count is below its lowest")
  }

  Mark { symbol, range }
}

// Reads each row like `mark:,<5,1,4`.
pub fn read_marks(rows: [Row]) -> List<Mark> {
  var marks = List<Mark>()
  for row in rows {
    if row.keyword != :mark { continue }
    mark = read_mark(row)
    if marks.any(other => other.symbol == mark.symbol) {
      fail row.mistake("the mark \"{mark.symbol}\" is declared twice")
    }

    marks.push(mark)
  }

  marks
}

// The counts in `small` are hidden by `mark`.
pub data HideRule { small: Range, mark: Mark } where small.is_inside(mark.range)

// Reads the row like `hide:,<5,1,4`, if there is one.
pub fn read_hide_rule(rows: [Row], marks: [Mark]) -> HideRule? {
  // The mark is declared, and is true of every small count.
  claim if succeeds and result is some(rule) {
    marks.has(rule.mark) and rule.small.is_inside(rule.mark.range)
  }

  // There's a rule just if the draft has such a row.
  claim if succeeds {
    (result is not none) == any row in rows { row.keyword == :hide }
  }

  var rule: HideRule? = none
  for row in rows {
    if row.keyword != :hide { continue }
    if rule is not none { fail row.mistake("the draft already has a hide: row") }

    usage = row.mistake("hide: needs a mark, the lowest small count and the highest")
    [symbol, lowest, highest] = row.cells else fail usage
    low = read_count(lowest, row) else fail usage
    high = read_count(highest, row) else fail usage
    if high < low {
      fail row.mistake("the highest small count is below the lowest")
    }

    small = Range { low, high }
    mark = marks.first_where(mark => mark.symbol == symbol)
      else fail row.mistake("no mark: declares \"{symbol}\"")
    if not small.is_inside(mark.range) {
      fail row.mistake("the mark \"{symbol}\" doesn't fit every count from {low} to {high}")
    }

    rule = HideRule { small, mark }
  }

  rule
}
