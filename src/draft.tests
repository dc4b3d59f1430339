import random
import ./arithmetic { Range }
import ./worlds { random_world_with_keep }

// Three lines, so a table that follows begins on line 4.
const declared = "nest:,area,County,North,South\nnest:,age,All,Child,Adult\nmark:,<5,1,4\n"

fn entries_of(tables: Str) -> List<Text> {
  release = read_draft(declared + tables).release
  release.entries.map(entry => {
    area = release.dimensions[0].labels[entry.place[0]]
    age = release.dimensions[1].labels[entry.place[1]]
    match entry.figure {
      :published(count) => "{area} {age} {count}"
      :hidden(mark) => "{area} {age} {mark.symbol}"
    }
  })
}

test "a table with columns" {
  expect entries_of("table:,T\ncolumns:,age\narea,Child,All\nNorth,<5,9\nCounty,7,20")
    == ["North Child <5", "North All 9", "County Child 7", "County All 20"]
}

test "a table with a row for each count" {
  expect entries_of("table:,T\nage,area,Count\nAdult,South,0") == ["South Adult 0"]
}

test "a table covers all of a dimension, unless it's for one category" {
  expect entries_of("table:,T\narea,count\nNorth,9\ntable:,U\nfor:,age,Child\narea,count\nNorth,6")
    == ["North All 9", "North Child 6"]
  expect entries_of("table:,T\ncount\n20") == ["County All 20"]
}

test "an entry knows its table and its line" {
  entry = read_draft(declared + "table:,T\n\ncount\n20").release.entries[0]
  expect entry.title == "T" and entry.line == 7
}

test "released: is for its own table alone, and may have a date" {
  settings = each(
    "released:\nfor:,age,Child",
    "for:,age,Child\nReleased:,2026-07-15,,",
    "released:,7/15/2026\nfor:,age,Child\nreleased:,31.12.2999",
  )

  tables =
    "table:,T\ncount\n9\ntable:,U\n{settings}\narea,count\nNorth,<5\nSouth,5\ntable:,V\ncount\n9"
  expect read_draft(declared + tables).release.entries.map(entry => entry.is_released)
    == [false, true, true, false]
  expect entries_of(tables)[1] == "North Child <5"
}

test "keep: is for the numbers of its own table alone" {
  settings = each(
    "keep:\nfor:,age,Child",
    "for:,age,Child\nKEEP:,,",
    "keep:\nfor:,age,Child\n Keep: ",
    "keep:\nreleased:,2026-07-15\nfor:,age,Child",
  )

  tables = "table:,T\ncount\n9\ntable:,U\n{settings}\narea,count\nNorth,{each("<5", "<5 [2]")}\n"
    + "South,5\ntable:,V\ncount\n9"
  entries = read_draft(declared + tables).release.entries
  expect entries.map(entry => entry.is_kept) == [false, false, true, false]
  expect entries[2].is_released == settings.contains("released:")
  expect entries_of(tables) == ["County All 9", "North Child <5", "South Child 5", "County All 9"]
}

fn complaint(tables: Str) -> Text {
  _ = read_draft(declared + tables) catch e { return "{e.line}: {e.message}" }
  "none"
}

test "a mistake in a table's layout" {
  expect complaint("") == "1: the draft has no table:"
  expect complaint("North,5") == "4: expected table: before this row"
  expect complaint("table:") == "4: table: needs a title, in one cell"
  expect complaint("table:,T\narea,count") == "4: this table needs headings and a row of figures"
  expect complaint("table:,T\nfor:,age\ncount\n1") == "5: for: needs a dimension and a category"
  expect complaint("table:,T\ncolumns:\ncount\n1") == "5: columns: needs one dimension"
  expect complaint("table:,T\ncolumns:,sex\nF\n1")
    == `5: no nest: declares a dimension called "sex"`
  expect complaint("table:,T\nfor:,age,Child\nage,count\nAll,1") == "6: this table uses age twice"
  expect complaint("table:,T\ncolumns:,age\ncolumns:,area\nNorth\n1")
    == "6: this table already has columns:"
  expect complaint("table:,T\ncolumns:,age\narea\nNorth")
    == "6: expected a heading for each column of figures"
  expect complaint("table:,T\narea,Child\nNorth,1")
    == `5: with no columns:, the headings are dimensions and then "count"`
  expect complaint("table:,T\ncount\n1\nfor:,age,Child")
    == "7: for: and columns: have to come before the table's headings"
  expect complaint("released:\ntable:,T\ncount\n1") == "4: expected table: before this row"
  expect complaint("table:,T\ncount\nreleased:\n1")
    == "6: released: has to come before the table's headings"
}

test "a mistake in a row of figures" {
  expect complaint("table:,T\narea,count\nEast,1") == `6: no nest: of area has "East"`
  expect complaint("table:,T\narea,count\nNorth,") == "6: expected 2 cells, but found 1"
  expect complaint("table:,T\narea,count\nNorth,1,200") == "6: expected 2 cells, but found 3"
  figure = each("-1", "+1", "2.5", "<6", "1 200", "[3]", "<5 [x]", "<5 [3", "7 [3]")
  expect complaint("table:,T\narea,count\nNorth,{figure}")
    == "6: \"{figure}\" is neither a count, in plain digits, nor a declared mark"
}

test "a true count in brackets stays out of the release" {
  draft = read_draft(declared + "table:,T\narea,count\nNorth,<5 [3]\nSouth,<5")
  plain = read_draft(declared + "table:,T\narea,count\nNorth,<5\nSouth,<5")
  expect draft.release.entries == plain.release.entries
  expect plain.with_true_counts() is none
  revealed = draft.with_true_counts() else panic("it has a true count")
  expect revealed.entries[0].figure == :published(3) and revealed.entries[1].figure is :hidden(_)
}

test "a true count has to fit its mark, which may have brackets of its own" {
  expect complaint("table:,T\ncount\n<5 [5]") == `6: the mark in "<5 [5]" rules out its count`
  expect entries_of("mark:,[c],0\ntable:,T\narea,count\nNorth,[c]\nSouth,[c][12]")
    == ["North All [c]", "South All [c]"]
}

test "any space may come between a mark and its true count" {
  space = each("", " ", "\u{a0}", "\u{202f}")
  expect entries_of("table:,T\narea,count\nNorth,{space}<5{space}[3]{space}") == ["North All <5"]
}

test "a small count is read as the hide: row's mark, with its true count" {
  table_rows = "table:,T\ncolumns:,age\narea,Child,Adult\n"
  rule = "hide:,<5,1,4\n"
  draft = read_draft(
    declared + each(
      "{rule}{table_rows}North,0,1\nSouth,004,5",
      "{table_rows}North,0,1\n{rule}South,004,5",
      "{table_rows}North,0,1\nSouth,004,5\nHIDE:,<5,1,4,,",
    )
  )

  expect draft.rule?.small == Range { low: 1, high: 4 }
  expect draft.release.entries.map(entry => entry.figure is :hidden(_))
    == [false, true, true, false]
  expect draft.true_counts == Map.of_pairs([(Size(1), 1), (Size(2), 4)])
}

test "the hide: row's mark may be looser, and come later" {
  expect entries_of("hide:,*,0,2\nmark:,*,0\ntable:,T\narea,count\nNorth,0\nSouth,<5\nCounty,3")
    == ["North All *", "South All <5", "County All 3"]
}

test "a small count stays a number only if a released table prints that cell as one" {
  expect entries_of("""
    hide:,<5,1,4
    table:,The year
    area,count
    North,2
    South,2
    County,4
    table:,July
    released:
    area,count
    North,2
    South,<5 [2]
    """)
    == ["North All 2", "South All <5", "County All <5", "North All 2", "South All <5"]
}

test "a mistake in a hide: row" {
  tables = "\ntable:,T\ncount\n9"
  for rest in ["", "<5", "<5,1", "<5,1,4,4", "<5,,4", "<5,-1,4", "<5,1,x", "<5,1,4.0"] {
    expect complaint("hide:,{rest}{tables}")
      == "4: hide: needs a mark, the lowest small count and the highest"
  }

  expect complaint("hide:,<5,1,4\nhide:,<5,1,4{tables}") == "5: the draft already has a hide: row"
  expect complaint("hide:,<5,3,2{tables}") == "4: the highest small count is below the lowest"
  expect complaint("hide:,*,1,4{tables}") == `4: no mark: declares "*"`
  expect complaint("hide:,,1,4{tables}") == `4: no mark: declares ""`
  expect complaint("hide:,<5,0,4{tables}") == `4: the mark "<5" doesn't fit every count from 0 to 4`
  expect complaint("hide:,<5,1,5{tables}") == `4: the mark "<5" doesn't fit every count from 1 to 5`
  expect complaint("hide:,<5,2,2{tables}") == "none"
}

test "a mistake in a released: row" {
  rest = each("no", "July", "2026-07", "2026-07-15 12:00", "2026-07-15,by post", ",2026-07-15")
  expect complaint("table:,T\nreleased:,{rest}\ncount\n1")
    == "5: released: has to be alone in its row, or have just a date such as 2026-07-15"
}

test "a mistake in a keep: row" {
  expect complaint("keep:\ntable:,T\ncount\n1") == "4: expected table: before this row"
  expect complaint("table:,T\ncount\nkeep:\n1")
    == "6: keep: has to come before the table's headings"
  expect complaint(
    "table:,T\narea,count\nNorth,12\nkeep:{each("", "\nSouth,30", "\ntable:,U\ncount\n1")}"
  ) == "7: keep: has to come before the table's headings"
  expect complaint("table:,T\nkeep:,{each("South", ",South", "keep:")}\narea,count\nSouth,30")
    == "5: keep: has to be alone in its row"
  expect complaint("table:,T\nkeep: South\narea,count\nSouth,30").starts_with("5: ")
}

test "a small count can't be kept, unless a released table prints it" {
  kept = "table:,T\nkeep:\ncolumns:,age\narea,Child,Adult\nSouth,0,5\nNorth,9,{each(1, 4)}\n"
  july = "table:,July\nreleased:\narea,age,count\nNorth,Adult,"
  expect complaint("{kept}{each("", "{july}<5\n")}hide:,<5,1,4")
    == "9: keep: can't keep North / Adult, a small count that no released table prints"
  expect complaint(kept) == "none"
  expect entries_of("hide:,<5,1,4\ntable:,T\nkeep:\narea,age,count\nNorth,Adult,2\n{july}2")
    == ["North Adult 2", "North Adult 2"]
  expect entries_of("hide:,<5,1,4\ntable:,T\nkeep:\nreleased:\ncount\n2") == ["County All 2"]
}

// A word that's ignored may have been meant to change what its row says.
test "a word at the end of any row changes the draft, or is refused" (seed: u64) {
  var world = random_world_with_keep(seed, has_rule: true)
  before = read_draft(world.draft())
  for at, line in copy world.lines {
    if line.cells.is_empty() or not line.printed.is_empty() { continue }
    world.lines[at].cells.push("no")
    expect (read_draft(world.draft()) != before) catch _ { true }
    world.lines[at] = line
  }
}

test "a table is released only by a bare row, or one with just a date" (seed: u64) {
  var rng = random.new(seed)
  numbers = ["7", "15", "2026", "00", "99999999999999999999"]
  joins = ["-", "/", "."]
  others = ["", " ", ",", "no", "Jul", "+", ":", "\u{2013}", "\u{667}"]
  for _ in 0..20 {
    // Each piece is usually what a date would have there. Its shape is 9, - or itself.
    var rest = "", shape = ""
    for at in 0..[0, 1, 3, 4, 5, 5, 5, 6, 7][rng.below(9)] {
      match if rng.below(8) == 0 { rng.below(3) } else { at % 2 } {
        0 => {
          rest.add(numbers[rng.below(numbers.size)])
          if not shape.ends_with("9") { shape.add("9") }
        }
        1 => {
          rest.add(joins[rng.below(joins.size)])
          shape.add("-")
        }
        else => {
          other = others[rng.below(others.size)]
          rest.add(other)
          shape.add(other)
        }
      }
    }

    tables = "table:,T\nreleased:,{rest}\ncount\n3"
    (first, later) = shape.cut(',')
    if first.trim() is "" | "9-9-9" and (later else "").replace(",", "").is_blank() {
      expect read_draft(declared + tables).release.entries[0].is_released
    } else {
      expect complaint(tables).starts_with("5: ")
    }
  }
}
