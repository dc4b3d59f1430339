// Reads a draft: its declarations, and then each of its tables.
import unicode
import ./declarations { HideRule, read_dimensions, read_hide_rule, read_marks }
import ./mistake { Mistake }
import ./nesting { Category, Dimension }
import ./release { Entry, Figure, Mark, Place, Population, Release, count_in }
import ./rows { Row, is_digits, read_count, read_rows }

// The true counts are kept out of the release, so that no deduction about it can use them. They're
// listed by the position of their entry.
pub type Draft {
  pub readonly release: Release,
  pub readonly rule: HideRule? = none,  // what its hide: row says
  true_counts: Map<Size, Int>,
}
  claim @release.has_proper_splits()

  // A kept count is never read as a mark.
  claim every entry in @release.entries { not entry.is_kept or entry.figure is :published(_) }

  // A figure with a true count is hidden by one of the draft's marks, like any other.
  claim every index, count in @true_counts {
    @release.entries.get(index)?.figure is some(:hidden(mark))
      and @release.marks.has(mark)
      and mark.range.has(count)
  }

// The population fits the release, and has the true counts that are given in brackets.
pub spec fn Draft.is_true_of(self, people: Population) -> Bool {
  @release.is_true_of(people) and every index, count in @true_counts {
    @release.entries.get(index) is some(entry) and count_in(people, entry.place) == count
  }
}

pub fn Draft.has_true_counts(self) -> Bool { not @true_counts.is_empty() }

// Returns the release as it would be if the true counts were published, or none if there are none.
pub fn Draft.with_true_counts(self) -> Release? {
  claim (result is none) == @true_counts.is_empty()
  claim if result is some(revealed) {
    identical(revealed.dimensions, @release.dimensions)
      and revealed.entries.size == @release.entries.size
      and every index, entry in @release.entries {
        revealed.entries[index].place == entry.place and match @true_counts.get(index) {
          some(count) => revealed.entries[index].figure == :published(count)
          none => revealed.entries[index].figure == entry.figure
        }
      }
  }

  if @true_counts.is_empty() { return none }
  var revealed = @release
  for index, count in @true_counts { revealed.entries[index].figure = :published(count) }
  revealed
}

// The rows of one table.
type Section {
  title: Text,
  line: Size,
  is_released: Bool = false,  // it has a released: row
  is_kept: Bool = false,      // it has a keep: row
  settings: List<Row> = [],   // its for: and columns: rows
  body: List<Row> = [],       // its headings, and then its rows of figures
}

// Three numbers, in whatever order a spreadsheet writes them.
fn is_date(text: Str) -> Bool {
  numbers = text.split_in(ascii_set("-/.")).list()
  numbers.size == 3 and numbers.all(number => is_digits(number))
}

// Adds a row that comes after the table's title.
fn Section.add(edit self, take row: Row) {
  keyword = row.keyword else return @body.push(row)
  if not @body.is_empty() {
    subject: Text = if keyword is :filter | :columns {
      "for: and columns: have"
    } else {
      "{keyword.label} has"
    }

    fail row.mistake("{subject} to come before the table's headings")
  }

  match keyword {
    :released => {
      if not row.cells.is_empty() and not (row.cells is [only] and is_date(only)) {
        fail row.mistake(
          "released: has to be alone in its row, or have just a date such as 2026-07-15"
        )
      }

      @is_released = true
    }
    :keep => {
      if not row.cells.is_empty() { fail row.mistake("keep: has to be alone in its row") }
      @is_kept = true
    }
    else => @settings.push(row)
  }
}

fn split_into_sections(take rows: List<Row>) -> List<Section> {
  var sections = List<Section>()
  for row in take rows {
    match row.keyword {
      some(:note) | some(:nest) | some(:mark) | some(:hide) => {}
      some(:title) => {
        [title] = row.cells else fail row.mistake("table: needs a title, in one cell")
        sections.push(Section { title, line: row.line })
      }
      some(:filter) | some(:columns) | some(:released) | some(:keep) | none => {
        edit section = sections.last() else fail row.mistake("expected table: before this row")
        section.add(row)
      }
    }
  }

  sections
}

fn find_category(dimension: Dimension, label: Str, row: Row) -> Category {
  dimension.find(label) else fail row.mistake("no nest: of {dimension.name} has \"{label}\"")
}

// Finds a dimension by name, and takes it for a table, which may use each only once.
fn use_dimension(dimensions: [Dimension], name: Str, row: Row, edit used: Set<Size>) -> Size {
  index = dimensions.find_where(dimension => dimension.name == name)
    else fail row.mistake("no nest: declares a dimension called \"{name}\"")
  if not used.add(index) { fail row.mistake("this table uses {name} twice") }
  index
}

// Where a table's figures go. Each column has a place, which a row's labels then complete.
type Layout { row_dimensions: List<Size>, columns: List<Place> }

fn read_layout(settings: [Row], headings: Row, dimensions: [Dimension]) -> Layout {
  // A table covers the whole of any dimension that it doesn't mention.
  var place = dimensions.map(dimension => dimension.top)
  var used = Set<Size>(), across: Size? = none
  for row in settings {
    if row.keyword == :filter {
      [name, label] = row.cells else fail row.mistake("for: needs a dimension and a category")
      index = use_dimension(dimensions, name, row, edit used)
      place[index] = find_category(dimensions[index], label, row)
    } else {
      [name] = row.cells else fail row.mistake("columns: needs one dimension")
      if across is not none { fail row.mistake("this table already has columns:") }
      across = use_dimension(dimensions, name, row, edit used)
    }
  }

  var row_dimensions = List<Size>()
  for heading in headings.cells {
    if not dimensions.any(dimension => dimension.name == heading) { break }
    row_dimensions.push(use_dimension(dimensions, heading, headings, edit used))
  }

  labels = headings.cells[row_dimensions.size..]
  index = across else {
    if labels is [only] and only.lower_ascii() == "count" {
      return Layout { row_dimensions, columns: [place] }
    }

    fail headings.mistake("with no columns:, the headings are dimensions and then \"count\"")
  }

  if labels.is_empty() {
    fail headings.mistake("expected a heading for each column of figures")
  }

  var columns = List<Place>()
  for label in labels {
    place[index] = find_category(dimensions[index], label, headings)
    columns.push(place)
  }

  Layout { row_dimensions, columns }
}

// Reads a cell such as `12`, `<5` or `<5 [3]`. The number in brackets is the true count.
fn read_figure(text: Str, marks: [Mark], row: Row) -> (Figure, Int?) {
  // A figure is published only if the whole cell is a number, so a count in brackets never is.
  claim if succeeds {
    match result.0 {
      :published(count) => text.to_int() == count and result.1 is none
      :hidden(mark) => marks.has(mark)
        and if result.1 is some(count) { mark.range.has(count) } else { true }
    }
  }

  if read_count(text, row) is some(count) { return (:published(count), none) }
  if marks.first_where(mark => mark.symbol == text) is some(mark) { return (:hidden(mark), none) }
  if text.cut_last('[') is (symbol, some(rest))
      and rest.strip_suffix("]") is some(digits)
      and read_count(digits, row) is some(count)
      and marks.first_where(mark => mark.symbol == unicode.trim(symbol)) is some(mark) {
    if not mark.range.has(count) {
      fail row.mistake("the mark in \"{text}\" rules out its count")
    }

    return (:hidden(mark), count)
  }

  fail row.mistake("\"{text}\" is neither a count, in plain digits, nor a declared mark")
}

fn Draft.add_table(edit self, section: Section) {
  if section.body.size < 2 {
    fail Mistake { line: section.line, message: "this table needs headings and a row of figures" }
  }

  layout = read_layout(section.settings, section.body[0], @release.dimensions)
  width = section.body[0].cells.size
  for row in section.body[1..] {
    if row.cells.size != width {
      fail row.mistake("expected {width.with_noun("cell", "cells")}, but found {row.cells.size}")
    }

    for column, column_place in layout.columns {
      var place = column_place
      for at, index in layout.row_dimensions {
        place[index] = find_category(@release.dimensions[index], row.cells[at], row)
      }

      text = row.cells[layout.row_dimensions.size + column]
      (figure, true_count) = read_figure(text, @release.marks, row)
      if true_count is some(count) { @true_counts[@release.entries.size] = count }
      @release.entries.push(Entry {
        place,
        figure,
        title: section.title,
        line: row.line,
        is_released: section.is_released,
        is_kept: section.is_kept and figure is :published(_),
      })
    }
  }
}

// The entry's count, if it's a small one that the public doesn't have yet.
spec fn count_to_hide(entry: Entry, release: Release, rule: HideRule) -> Int? {
  :published(count) = entry.figure else return none
  if rule.small.has(count) and not release.has_made_public(entry.place) { count } else { none }
}

// Reads each small count as the rule's mark, with the count in brackets, unless it's public
// already. Fails if such a count is kept, since it could neither be hidden nor go out as a number.
fn Draft.hide_small_counts(edit self, rule: HideRule) {
  proved require @release.marks.has(rule.mark) and rule.small.is_inside(rule.mark.range)

  claim fails == any entry in old @release.entries {
    entry.is_kept and count_to_hide(entry, old @release, rule) is not none
  }

  // Just those counts are hidden, and each becomes its entry's true count.
  claim @release.entries.size == old @release.entries.size
  claim fails or every index, entry in old @release.entries {
    if count_to_hide(entry, old @release, rule) is some(count) {
      @release.entries[index] == Entry { ..entry, figure: :hidden(rule.mark) }
        and @true_counts.get(index) == count
    } else {
      @release.entries[index] == entry and @true_counts.get(index) == (old @true_counts).get(index)
    }
  }

  claim if succeeds { @rule == rule and @release.hides(rule.small) }

  @rule = rule
  var public = Set<Place>()
  for entry in @release.entries {
    if entry.has_made_count_public() { _ = public.add(entry.place) }
  }

  prove every place: Place { public.has(place) == @release.has_made_public(place) }
  for index in 0..@release.entries.size {
    invariant every at, entry in old @release.entries {
      if at < index and count_to_hide(entry, old @release, rule) is some(count) {
        @release.entries[at] == Entry { ..entry, figure: :hidden(rule.mark) }
          and @true_counts.get(at) == count
      } else {
        @release.entries[at] == entry and @true_counts.get(at) == (old @true_counts).get(at)
      }
    }

    entry = @release.entries[index]
    :published(count) = entry.figure else continue
    if not rule.small.has(count) or public.has(entry.place) { continue }
    if entry.is_kept {
      name = @release.name_of(entry.place)
      fail Mistake {
        line: entry.line,
        message: "keep: can't keep {name}, a small count that no released table prints",
      }
    }

    @true_counts[index] = count
    @release.entries[index].figure = :hidden(rule.mark)
  }
}

pub fn read_draft(text: Str) -> Draft {
  claim if succeeds and result.rule is some(rule) { result.release.hides(rule.small) }
  claim if succeeds {
    (result.rule is not none) == any row in read_rows(text) { row.keyword == :hide }
  }

  rows = read_rows(text)
  release = Release { dimensions: read_dimensions(rows), marks: read_marks(rows), entries: [] }
  rule = read_hide_rule(rows, release.marks)
  var draft = Draft { release, true_counts: Map() }
  for section in split_into_sections(rows) { draft.add_table(section) }
  if draft.release.entries.is_empty() {
    fail Mistake { line: 1, message: "the draft has no table:" }
  }

  if rule is some(given) { draft.hide_small_counts(given) }
  draft
}
