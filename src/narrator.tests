import ./draft { read_draft }
import ./narrowing { narrow }

// Explains these cells in turn. The first figure of the table is cell 0, and is on line 6.
fn explained(figures: Str, cells: [Cell]) -> Text {
  draft = read_draft(
    "nest:,area,County,North,South,West\nmark:,<5,1,4\nmark:,*,0\ntable:,T\narea,count\n{figures}"
  )

  release = draft.release
  grid = Grid(release, 0)
  trail = narrow(grid.given_ranges(release.entries), grid.sums).trail
  var narrator = Narrator(release, grid, trail), text = ""
  for cell in cells { text.add(narrator.explain(trail.limits_of(cell))) }
  text
}

test "a subtraction cites the line of each figure, and is told only once" {
  expect explained("North,<5\nSouth,120\nWest,9\nCounty,132", [0, 0]) == """
    Step 1: North is exactly 3
         132  County  published on line 9
      -  120  South   published on line 7
      -    9  West    published on line 8
      =    3
    So it is exactly 3 (step 1).
    So it is exactly 3 (step 1).

    """
}

test "a bound says which end of each hidden range it uses" {
  expect explained("North,<5\nSouth,<5\nCounty,3", [0]) == """
    Step 1: North is at most 2
         3  County  published on line 8
      -  1  South   at least: marked <5 on line 7
      -  0  West    at least: no count is negative
      =  2
    So it is at least 1 (marked <5 on line 6) and at most 2 (step 1).

    """
}

test "a hidden total is added up" {
  expect explained("County,*\nNorth,5\nSouth,6\nWest,7", [0]) == """
    Step 1: County is exactly 18
          5  North  published on line 7
      +   6  South  published on line 8
      +   7  West   published on line 9
      =  18
    So it is exactly 18 (step 1).

    """
}

test "a count that's published elsewhere needs no steps" {
  expect explained("North,<5\nNorth,4", [0]) == "So it is exactly 4 (published on line 7).\n"
}
