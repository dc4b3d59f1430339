test "notes, blank rows, padding and a byte-order mark are dropped" {
  expect read_rows("\u{feff}note:,hello\r\n,,,\r\n\r\nMark: , * ,0,,\r\nNorth,,\"1, 2\"\r\n") == [
    Row { line: 4, keyword: :mark, cells: ["*", "0"] },
    Row { line: 5, keyword: none, cells: ["North", "", "1, 2"] },
  ]
}

test "a label can't send commands to a terminal" {
  expect read_rows("a\u{1b}[2J")[0].cells == ["a\u{fffd}[2J"]
}

test "a misspelled keyword and bad CSV give their line" {
  expect read_rows("note:\ntabel:,Cases") fails Mistake {
    line: 2,
    message: `"tabel:" isn't one of the keywords, which are `
      + "note: nest: mark: table: for: columns: released: hide: keep:",
  }

  expect read_rows("a\n\"b") fails Mistake { line: 2, message: "a quote isn't closed" }
}

test "rows are written tidily, with quotes only where CSV needs them" {
  rows = read_rows("TABLE:,\"A, b\",,\r\n\r\n\" x \",,\"6\"\" y\",\r\nTable:,U\r\nreleased:,,")
  expect write_rows(rows) == "table:,\"A, b\"\nx,,\"6\"\" y\"\n\ntable:,U\nreleased:\n"
}

test "rows that are written are read back the same" (lines: List<(Keyword?, List<Text>)>) {
  var text = ""
  for (keyword, cells) in lines {
    first: Text = keyword?.label else "North"
    csv.add_exact_row(edit text, [first] + cells, ',')
  }

  rows = read_rows(text)
  expect read_rows(write_rows(rows)).map(row => (row.keyword, row.cells))
    == rows.map(row => (row.keyword, row.cells))
}
