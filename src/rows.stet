// Splits a draft's CSV into rows, tidies away what a spreadsheet adds, and writes rows out again.
// It also says which cells are numbers, and which are keywords.
import csv
import printf
import unicode
import ./mistake { Mistake }

pub table Keyword | label: Str {
  note            | "note:"
  nest            | "nest:"
  mark            | "mark:"
  title           | "table:"
  filter          | "for:"
  columns         | "columns:"
  released        | "released:"
  hide            | "hide:"
  keep            | "keep:"
}

// `cells` leaves out the keyword. A row with no keyword is a table's heading or its figures.
// `garbled` is the first cell in which a character that's unsafe to print was replaced by U+FFFD.
pub data Row { line: Size, keyword: Keyword?, cells: List<Text>, garbled: Text? = none }

pub fn Row.mistake(self, take message: Text) -> Mistake { Mistake { line: @line, message } }

pub fn looks_like_keyword(cell: Str) -> Bool { cell.ends_with(":") }

pub fn is_digits(text: Str) -> Bool {
  not text.is_empty() and text.bytes.all(byte => byte.is_digit())
}

// Returns none unless the text is only digits.
pub fn read_count(text: Str, row: Row) -> Int? {
  if not is_digits(text) { return none }
  count = text.to_int() else fail row.mistake("{text} is too large to be a count")
  count
}

fn tidy_row(line: Size, raw: [Text]) -> Row {
  var cells = List<Text>(), garbled: Text? = none
  for cell in raw {
    // Most cells are like this, and a large draft is read faster without the work below.
    if cell.bytes.all(byte => byte is '!'..='~') {
      cells.push(cell)
      continue
    }

    typed = unicode.words(cell).join(" ")
    shown = printf.replace_control_chars(typed)
    if garbled is none and shown != typed { garbled = shown }
    cells.push(shown)
  }

  while cells.last() is some(last) and last.is_empty() { cells.truncate(cells.size - 1) }
  if cells.is_empty() or not looks_like_keyword(cells[0]) {
    return Row { line, keyword: none, cells, garbled }
  }

  word = cells.remove(0)
  keyword = Keyword.all.first_where(known => known.label == word.lower_ascii()) else {
    known = Keyword.all.map(keyword => keyword.label).join(" ")
    fail Mistake { line, message: "\"{word}\" isn't one of the keywords, which are {known}" }
  }

  Row { line, keyword, cells, garbled }
}

// Returns the rows of a draft, apart from blank ones and notes.
pub fn read_rows(text: Str) -> List<Row> {
  var reader = csv.reader(text, ','), rows = List<Row>()
  loop {
    has_row = reader.next() catch e { fail Mistake { line: e.line, message: "{e.kind.message()}" } }
    if not has_row { return rows }
    row = tidy_row(reader.line, reader.row)
    is_blank = row.keyword is none and row.cells.is_empty()
    if not is_blank and row.keyword != :note { rows.push(row) }
  }
}

// Returns the rows as CSV, with an empty line between a table and whatever is above it.
pub fn write_rows(rows: [Row]) -> Text {
  var text = ""
  for row in rows {
    if row.keyword == :title and not text.is_empty() { text.add("\n") }
    var cells = row.cells
    if row.keyword is some(keyword) { cells.insert(0, keyword.label) }
    csv.add_exact_row(edit text, cells, ',', line_ending: :lf)
  }

  text
}
