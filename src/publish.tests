// Worked examples of --publish, by subject.
import csv
import random
import ./fixtures { area_table }
import ./mistake { Mistake }

const hide = "\nhide:,<5,1,4"

fn published(draft: Str) -> Text { publish_draft(draft, 3, 1000) }

// What is printed.

test "the rule and the plan are applied, and what's confidential goes" {
  draft = """
    note:,"Internal: South has 3 children, all at one school",,
    Nest:,area,County,North,South,West
    nest:,age,All ages,0-17,18+,
    nest:,period,2026,Jan-Jun,Jul-Dec,
    mark:,<5,1,4,
    hide:,<5,1,4,
    ,,,,
    ,,,,
    table:,July bulletin,,,
    released:,2026-07-15,,,
    for:,period,Jan-Jun,,
    area,count,,,
    North,10,,,
    South,16,,,
    West,<5 [2],,,
    TABLE:,"Cases in the year, by area",,,
    area,count,,,
     North ,12,,,
    note:,Checked twice,,,
    "South",30,,,
    table:,South by age,,,
    for:,area,South,,
    age,count,,,
    0-17,3,,,
    18+,27,,,

    """
  expect published(draft.replace("\n", "\r\n")) == """
    nest:,area,County,North,South,West
    nest:,age,All ages,0-17,18+
    nest:,period,2026,Jan-Jun,Jul-Dec
    mark:,<5,1,4
    mark:,*,5

    table:,July bulletin
    released:,2026-07-15
    for:,period,Jan-Jun
    area,count
    North,10
    South,16
    West,<5

    table:,"Cases in the year, by area"
    area,count
    North,*
    South,*

    table:,South by age
    for:,area,South
    age,count
    0-17,<5
    18+,27

    """
}

test "rows keep their order, and a label that looks like a figure is left alone" {
  expect published("""
    table:,Ages 2 and 3 [2]
    age,Count
    2,3
    mark:,<5,1,4
    3,020
    hide:,<5,1,4
    table:,Both
    released:,15.7.2026
    count
    023
    nest:,age,2-3,2,3
    """)
    == """
      table:,Ages 2 and 3 [2]
      age,Count
      2,<5
      mark:,<5,1,4
      mark:,*,5
      3,*

      table:,Both
      released:,15.7.2026
      count
      023
      nest:,age,2-3,2,3

      """
}

test "the plan is applied where the small counts are hidden already" {
  expect published(area_table + "North,<5 [2]\nSouth,20\nCounty,22" + hide)
    .ends_with("North,<5\nSouth,*\nCounty,22\n")
}

// Refusals, and which comes first.

test "a mistake gives its line in the draft" {
  expect published("note:\n\n{area_table}North,2\nhide:,<5,1,5") fails Mistake { line: 8, .. }
}

test "a mistake that has a line comes before a missing hide: row" {
  expect published(area_table + "North,2\nEast,20") fails Mistake { line: 6, .. }
}

test "a missing hide: row is refused before a contradiction, an exposure or a partial check" {
  figures = each(
    "North,2\nSouth,20",
    "North,<5 [2]\nSouth,20\nCounty,22",
    "North,<5\nSouth,20\nCounty,30",
    "North,<5\nSouth,<5\nCounty,2",
  )

  expect publish_draft(area_table + figures, 3, each(0, 1000)) fails Refusal {
    exit_code: 2,
    reason: "hide: is missing, and --publish needs that row to tell which counts are small",
  }
}

test "a contradiction is refused, even if only the true counts show it" {
  figures = each("North,<5\nSouth,20\nCounty,30", "North,2\nSouth,3\nCounty,6")
  expect publish_draft(area_table + figures + hide, 3, each(0, 1000)) fails Refusal {
    exit_code: 3,
    ..,
  }
}

test "the first exposure that would remain is named, even if the check was partial" {
  draft = """
    nest:,area,County,South,North,West
    nest:,age,All ages,0-17,18-64,65+
    mark:,<5,1,4
    hide:,<5,1,4
    table:,Cases by area and age
    columns:,age
    area,0-17,18-64,65+,All ages
    South,20,31,3,54
    North,1,1,1,3
    West,12,40,25,77
    County,33,72,29,134
    """
  expect publish_draft(draft, 3, each(0, 1000)) fails Refusal {
    exit_code: 1,
    reason: "North / 0-17 would still be exposed. Leave out --publish to see how",
  }
}

test "a partial check is refused, even if its plan would close all that it found" {
  figures = each("North,2\nSouth,30", "North,2\nSouth,30\nCounty,32")
  expect publish_draft("{area_table}{figures}\nhide:,<5,1,4", 3, 2) fails Refusal {
    exit_code: 4,
    reason: "the check was partial, so an exposure may have been missed. "
      + "A full check needs --max-combinations 3",
  }
}

// Marks.

test "a looser mark is used, and a small count that's already public stays" {
  expect published("""
    nest:,area,County,North,South,West
    nest:,age,All ages,0-17,18-64,65+
    mark:,*,1
    hide:,*,1,4
    table:,Cases by area and age
    columns:,age
    area,0-17,18-64,65+,All ages
    North,1,1,1,3
    South,20,31,14,65
    West,2,40,25,67
    County,23,72,40,135
    table:,Outbreak notice
    released:
    area,age,count
    West,0-17,2
    """)
    == """
      nest:,area,County,North,South,West
      nest:,age,All ages,0-17,18-64,65+
      mark:,*,1

      table:,Cases by area and age
      columns:,age
      area,0-17,18-64,65+,All ages
      North,*,*,*,*
      South,*,*,*,*
      West,2,40,25,67
      County,23,72,40,135

      table:,Outbreak notice
      released:
      area,age,count
      West,0-17,2

      """
}

test "a suggestion doesn't use a second mark that fits small counts" {
  declarations = "nest:,district,County,North,South,East\nmark:,<5,1,4\nmark:,*,1\n"
  table_rows = "table:,Cases\ndistrict,count\n"
  expect published("{declarations}hide:,<5,1,4\n{table_rows}North,1\nSouth,5\nEast,20\nCounty,26\n")
    == "{declarations}mark:,**,5\n\n{table_rows}North,<5\nSouth,5\nEast,**\nCounty,26\n"
}

// Tables with a released: row.

test "a released: row's date is printed, and so is a small count that its table gave" {
  declarations = "nest:,district,County,North,South\nmark:,<5,1,4\n"
  notice = "table:,Outbreak notice\nreleased:,7/15/2026,,\ndistrict,count\nNorth,3\n"
  cases = "table:,Cases\ndistrict,count\nNorth,3\nSouth,20\nCounty,23\n"
  expect published("{declarations}hide:,<5,1,4\n{notice}{cases}")
    == "{declarations}\n{notice.replace(",,", "")}\n{cases}"
}

test "a band is hidden if it and a released one would give away the ages between them" {
  nests = "nest:,age,All ages,0-17,18+\nnest:,age,0-17,0-15,16-17\nmark:,<5,1,4\n"
  bulletin = "table:,School bulletin\nreleased:\nage,count\n0-15,38\n"
  annual = "table:,Annual report\nage,count\n"
  expect published("{nests}hide:,<5,1,4\n{bulletin}{annual}0-17,40\n18+,200\n")
    == "{nests}mark:,*,5\n\n{bulletin}\n{annual}0-17,*\n18+,200\n"
}

test "a hidden cell that the released tables alone give away is refused" {
  july = "table:,July\nreleased:\narea,count\nSouth,20\nCounty,22"
  draft = each("{area_table}North,<5\n{july}", "{area_table}South,20\n{july}\nNorth,<5")
  expect published(draft + hide) fails Refusal {
    exit_code: 1,
    reason: "North would still be exposed. Leave out --publish to see how",
  }
}

// Tables with a keep: row.

test "a keep: row is left out, and its table stays in its place" {
  outbreak = "table:,Outbreak\nKeep:,,\narea,count\nSouth,030\n"
  expect published("{outbreak}{area_table}North,<5{hide}") == """
    table:,Outbreak
    area,count
    South,030
    nest:,area,County,North,South
    mark:,<5,1,4

    table:,Cases
    area,count
    North,<5

    """
}

test "the plan goes around a count that a small table keeps" {
  expect published("""
    nest:,area,County,North,South,West
    nest:,age,All ages,0-17,18+
    mark:,<5,1,4
    hide:,<5,1,4
    table:,Cases by area and age
    columns:,age
    area,0-17,18+,All ages
    North,2,20,22
    South,14,30,44
    West,40,50,90
    County,56,100,156
    table:,Children in South
    for:,area,South
    keep:
    age,count
    0-17,14
    """)
    == """
      nest:,area,County,North,South,West
      nest:,age,All ages,0-17,18+
      mark:,<5,1,4
      mark:,*,5

      table:,Cases by area and age
      columns:,age
      area,0-17,18+,All ages
      North,<5,*,22
      South,14,30,44
      West,*,*,90
      County,56,100,156

      table:,Children in South
      for:,area,South
      age,count
      0-17,14

      """
}

const three_areas = "nest:,area,County,North,South,West\nmark:,<5,1,4\nmark:,*,5\n"

test "a total is hidden if its other parts are kept" {
  expect published(
    three_areas + """
      hide:,<5,1,4
      table:,Districts
      KEEP:,,
      keep:
      area,count
      North,<5 [3]
      South,30
      West,45
      table:,County
      area,count
      County,78
      """
  ) == three_areas + """

    table:,Districts
    area,count
    North,<5
    South,30
    West,45

    table:,County
    area,count
    County,*

    """
}

test "a table may be both kept and released" {
  expect published(
    three_areas + """
      hide:,<5,1,4
      table:,July bulletin
      keep:
      released:,2026-07-15
      area,count
      County,78
      table:,The outbreak
      keep:
      area,count
      South,30
      table:,Cases
      area,count
      North,{each("<5 [3]", "3")}
      South,30
      West,45
      County,78
      """
  ) == three_areas + """

    table:,July bulletin
    released:,2026-07-15
    area,count
    County,78

    table:,The outbreak
    area,count
    South,30

    table:,Cases
    area,count
    North,<5
    South,30
    West,*
    County,78

    """
}

test "an exposure that only hiding a kept count would close is refused" {
  kept = each("South,20\nCounty,22{hide}", "North,2\nhide:,<5,1,1")
  expect published("{area_table}North,<5\ntable:,U\nkeep:\narea,count\n{kept}") fails Refusal {
    exit_code: 1,
    reason: "North would still be exposed. Leave out --publish to see how",
  }
}

// Names and wording.

test "white space inside a cell is published as one space" {
  draft = "nest:,district,County,North,\"South\n(rural)\"\r\nmark:,<5,1,4\r\nhide:,<5,1,4\r\n"
    + "note:,Checked\u{200f} twice\r\ntable:,\"Cases by district, \r\nJanuary\tto  June\"\r\n"
    + "district,count\r\nNorth,12\r\nSouth\u{a0}(rural),20\r\n"
  expect published(draft) == """
    nest:,district,County,North,South (rural)
    mark:,<5,1,4

    table:,"Cases by district, January to June"
    district,count
    North,12
    South (rural),20

    """
}

fn with_single_spaces(text: Str) -> Text {
  var spaced = ""
  for char in text.chars {
    if not char.is_space() {
      spaced.push_char(char)
    } else if not spaced.ends_with(" ") {
      spaced.add(" ")
    }
  }

  spaced.trim()
}

// Publishes a draft in which one name has this wording, and reads the result as any CSV.
fn publish_with_wording(wording: Str, name_to_change: Size) {
  var names: List<Text> = ["area", "North", "<5", "Cases", "Checked"]
  names[name_to_change].add("{wording}.")
  [area, north, mark, title, note] = names else panic("there are five")
  rows: List<List<Text>> = [
    ["note:", note],
    ["hide:", mark, "1", "4"],
    ["table:", title],
    [area, "count"],
    [north, mark],
    ["nest:", area, "County", north, "South"],
    ["mark:", mark, "1", "4"],
  ]

  var draft = "", expected = List<List<Text>>(), line_refused: Int? = none
  for row in rows {
    line = draft.count("\n") + 1
    csv.add_exact_row(edit draft, row, ',')
    if row[0] is "note:" | "hide:" { continue }
    expected.push(row.map(cell => with_single_spaces(cell)))
    if row.join("").chars.any(char => char.is_unsafe_to_print() and not char.is_space()) {
      line_refused = line_refused else line
    }
  }

  if line_refused is some(line) {
    expect published(draft) fails Mistake { line, .. }
    return
  }

  tables = published(draft)
  var reader = csv.reader(tables, ','), printed = List<List<Text>>()
  while reader.next() { printed.push(reader.row) }
  expect printed == expected
}

test "any title, label or mark is published as it was typed, or refused" (wording: Text) {
  publish_with_wording(wording, each(0..5))
}

test "that holds for runs of white space and characters that don't show" (seed: u64) {
  var rng = random.new(seed), wording = ""
  chars = (
    " \t\n\r\u{b}\u{c}\u{85}\u{a0}\u{2028}\u{202f}\u{3000}"
      + "\u{0}\u{1b}\u{1f}\u{7f}\u{61c}\u{200f}\u{202e}\u{2066}"
      + "\u{ad}\u{301}\u{200b}\u{200d}\u{feff}\u{fffd}a\u{5d0},\"="
  ).char_list()
  for _ in 0..1 + rng.below(4) { wording.push_char(chars[rng.below(chars.size)]) }
  publish_with_wording(wording, each(0..5))
}

test "such a character is reported before a missing hide: row, or a contradiction" {
  draft = "{area_table}North,<5\nCounty,0\ntable:,\"A\nB\u{202e}\"\ncount\n0"
  expect published(draft + each("", hide)) fails Mistake { line: 7, .. }
}

// The last check, which reads the tables back.

test "the last check refuses tables that are untrue, exposed, or give a count away" {
  rule = "\nmark:,*,5\nhide:,<5,1,4"
  draft = read_draft("{area_table}North,2\nSouth,20\nCounty,22{rule}")
  expect is_fit_to_publish("{area_table}North,<5\nSouth,*\nCounty,22{rule}", draft, 3, 3)
  expect not is_fit_to_publish("{area_table}North,<5\nSouth,*\nCounty,22{rule}", draft, 3, 2)
  rest = each(
    "North,<5\nSouth,20\nCounty,22{rule}",
    "North,2\nSouth,*\nCounty,22{rule}",
    "North,<5\nSouth,* [20]\nCounty,22{rule}",
    "North,<5\nSouth,*\nCounty,23{rule}",
    "South,<5\nNorth,*\nCounty,22{rule}",
    "North,<5\nSouth,*{rule}",
    "North,<5\nSouth,*\ntable:,July\nreleased:\narea,count\nCounty,22{rule}",
    "North,<5\nSouth,?\nCounty,22{rule}",
    "North,<5\nSouth,*\nCounty,22\nmark:,*,5",
    "North,<5\nSouth,*\nCounty,22{rule}\nnest:,area,South,Ash,Birch",
  )

  expect not is_fit_to_publish(area_table + rest, draft, 3, 1000)
}

test "the last check refuses tables that hide a kept count anywhere" {
  other = "\nmark:,*,5\ntable:,U\n"
  draft = read_draft("{area_table}South,20\nCounty,32{other}keep:\narea,count\nSouth,20")
  (here, there, county) = (each("20", "*"), each("20", "*"), each("32", "*"))
  text = "{area_table}South,{here}\nCounty,{county}{other}area,count\nSouth,{there}"
  expect is_fit_to_publish(text, draft, 3, 3) == (here == "20" and there == "20")
}
