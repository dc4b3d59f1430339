// Each line is a whole and its parts, with spaces between them.
fn ages(lines: [Str]) -> Dimension {
  Dimension("age", List.filled_by(lines.size, at => {
    labels: List<Text> = lines[at].words().map(word => "{word}")
    Nest { line: at + 1, whole: labels[0], parts: labels[1..] }
  }))
}

test "the top is found, whatever the order of the lines" {
  dimension = ages(["child 0-4 5-17", "all child adult"])
  expect dimension.labels[dimension.top] == "all"
  expect dimension.find("5-17") == 2 and dimension.find("5-18") is none
}

test "bands may overlap if they're in different splits" {
  dimension = ages(["all 0-17 18+", "all 0-15 16+", "0-17 0-15 16-17", "16+ 16-17 18+"])
  expect dimension.splits_above[dimension.find("16-17") else panic("it's there")] == [2, 3]
  expect dimension.splits_below[dimension.top] == [0, 1]
}

test "a split can't count anybody twice" {
  expect ages(["all a a"]) fails Mistake { line: 1, message: `these parts count "a" twice` }
  expect ages(["child 0-4 5-17", "all child 0-4 adult"]) fails Mistake {
    line: 2,
    message: `these parts count "0-4" twice`,
  }
}

test "a category can't be inside itself" {
  expect ages(["a a b"]) fails Mistake { line: 1, message: `"a" is inside itself` }
  expect ages(["a b c", "b a d"]) fails Mistake { line: 1, message: `"a" is inside itself` }
}

test "a dimension has one overall total" {
  expect ages(["all 0-4 5-17 adult", "child 0-4 5-17"]) fails Mistake { line: 2, .. }
}
