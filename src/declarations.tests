import ./mistake { Mistake }
import ./rows { read_rows }

test "nests are gathered by dimension" {
  text = "nest:,age,All,Child,Adult\nnest:,area,County,North,South\nnest:,age,Child,0-4,5-17"
  dimensions = read_dimensions(read_rows(text))
  expect dimensions.map(dimension => dimension.name) == ["age", "area"]
  expect dimensions[0].labels == ["All", "Child", "Adult", "0-4", "5-17"]
}

test "a bad nest is refused" {
  text = each("nest:", "nest:,age,All", "nest:,age,All,,Adult", "nest:,age,All,note:")
  expect read_dimensions(read_rows(text)) fails Mistake { line: 1, .. }
}

// The names in each row differ only in case. An accent is more than that.
const spellings = [
  ["area", "Area", "AREA"],
  ["région", "Région", "rÉgion"],
  ["region", "Region", "regioN"],
  ["straße", "Straße", "STRASSE"],
  ["φύλος", "Φύλος", "ΦΎΛΟΣ"],
]

test "nests are refused just where a name first comes in a second spelling" (
  picks: List<(u8, u8)>,
) {
  var text = "", first_spellings = Map<Int, Text>()
  for at, (word, spelling) in picks {
    name = spellings[word % 5][spelling % 3]
    text.add("nest:,{name},All,Part\n")
    first = copy first_spellings.get_or_insert(word % 5, name)
    if first == name {
      expect read_dimensions(read_rows(text)).map(found => found.name) == first_spellings.values()
      continue
    }

    expect read_dimensions(read_rows(text + text)) fails Mistake {
      line: at + 1,
      message: "the dimensions \"{first}\" and \"{name}\" differ only in upper and lower case",
    }

    return
  }
}

test "categories are refused just where one comes in a second spelling in its dimension" (
  picks: List<(Bool, u8, u8)>,
) {
  var text = "", first_spellings = Map<(Bool, Int), Text>()
  for at, (is_age, word, spelling) in picks {
    label = spellings[word % 5][spelling % 3]
    text.add("nest:,{if is_age { "age" } else { "area" }},All,{label}\n")
    first = copy first_spellings.get_or_insert((is_age, word % 5), label)
    if first == label {
      expect read_dimensions(read_rows(text)).any(found => found.labels.has(label))
      continue
    }

    expect read_dimensions(read_rows(text + text)) fails Mistake {
      line: at + 1,
      message: "the categories \"{first}\" and \"{label}\" differ only in upper and lower case",
    }

    return
  }
}

test "two spellings are refused in one row, and as a total" {
  rest = each("County,East,east", "north,Ash,Birch", "North,NORTH")
  expect read_dimensions(
    read_rows("nest:,area,County,North,South\nnest:,area,{rest}")
  ) fails Mistake { line: 2, .. }
}

test "a mark has a lowest count, and may have a highest" {
  expect read_marks(read_rows("mark:,<5,1,4\nmark:,[c],0")) == [
    Mark { symbol: "<5", range: Range { low: 1, high: 4 } },
    Mark { symbol: "[c]", range: Range { low: 0, high: none } },
  ]
}

test "a bad mark is refused" {
  rest = each("x", ",1", "x,-1", "x,1.5", "x,,4", "x,5,4", "x,1,2,3", "9,1", "x:,1", "*,1")
  expect read_marks(read_rows("mark:,*,0\nmark:,{rest}")) fails Mistake { line: 2, .. }
}

test "a count has to fit in 64 bits" {
  expect read_marks(read_rows("mark:,*,9223372036854775808")) fails Mistake {
    line: 1,
    message: "9223372036854775808 is too large to be a count",
  }
}
