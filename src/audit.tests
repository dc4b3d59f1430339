import ./draft { read_draft }

const declared = """
  nest:,area,County,North,South
  nest:,age,All,Child,Adult
  nest:,period,Year,H1,H2
  mark:,<5,1,4
  mark:,*,0

  """

// Returns the ranges of the exposed cells, and those of the survivors.
fn findings(tables: Str, min_values: MinValues = 3, max_combinations: Int = 1000) -> (Text, Text) {
  release = read_draft(declared + tables).release
  found = audit(Grid(release, max_combinations), release.entries, Policy { min_values })
  expect found.narrowing.outcome == :settled
  (ranges_of(found.exposed, found), ranges_of(found.survivors, found))
}

fn ranges_of(cells: [Cell], found: Audit) -> Text {
  cells
    .map(cell => {
      range = found.narrowing.ranges[cell]
      "{range.low}..{range.high.map(high => "{high}") else ""}"
    })
    .join(" ")
}

test "a cell is exposed if fewer than the minimum of values remain" {
  expect findings("table:,T\narea,count\nNorth,<5\nSouth,<5\nCounty,7") == ("3..4 3..4", "")
  expect findings("table:,T\narea,count\nNorth,<5\nSouth,<5\nCounty,7", 2) == ("", "3..4 3..4")
  expect findings("table:,T\narea,count\nNorth,<5\nSouth,<5\nCounty,6") == ("", "2..4 2..4")
  expect findings("table:,T\narea,count\nNorth,*\nSouth,9", Int.max_value()) == ("", "0..")
}

test "a count that's hidden in one table and published in another is exposed" {
  expect findings("table:,T\narea,count\nNorth,<5\ntable:,U\narea,count\nNorth,3") == ("3..3", "")
}

test "a total that no table prints still links two tables" {
  tables = "table:,T\narea,count\nNorth,<5\nSouth,20\ntable:,U\nage,count\nChild,10\nAdult,12"
  expect findings(tables, 3, each(0, 1000)) == ("2..2", "")
}

test "two-way tables give a cell away through three-way counts that none of them prints" {
  // North had cases only in H1, and H1's cases were all children.
  tables = """
    table:,T
    columns:,period
    area,H1,H2
    North,6,0
    South,5,20
    table:,U
    columns:,period
    age,H1,H2
    Child,11,8
    Adult,0,12
    table:,V
    area,age,count
    North,Child,*
    """
  expect findings(tables) == ("6..6", "")
  expect findings(tables, 3, 0) == ("", "0..6")
}

test "above the limit, a printed total still limits the parts that no table prints" {
  tables = "table:,T\narea,age,count\nNorth,Child,*\nCounty,Child,3\nSouth,All,0"
  expect findings(tables, 3, 0) == ("3..3", "")
}

test "above the limit, a part that no table prints gets its own totals if there's room" {
  // South has no adults and no cases in H2, so its children in H1 are all of its cases.
  tables = """
    table:,T
    area,age,period,count
    North,Child,H1,*
    County,Child,H1,13
    South,All,Year,10
    South,Adult,Year,0
    South,All,H2,0
    """
  expect findings(tables, 3, 26) == ("3..3", "")
  expect findings(tables, 3, 0) == ("", "0..13")
}

test "bands that overlap give away their difference" {
  tables = """
    nest:,age,All,0-15,16+
    nest:,age,Child,0-15,16-17
    table:,T
    age,count
    Child,40
    table:,U
    age,count
    0-15,38
    table:,V
    age,count
    16-17,<5
    """
  expect findings(tables) == ("2..2", "")
}

// README.md warns of this. The first two rows less the first two columns leave just the hidden 3.
test "a cell can survive although adding up several sums at once would reveal it" {
  tables = """
    nest:,row,Rows,A,B,C,D
    nest:,column,Columns,W,X,Y,Z
    table:,T
    columns:,column
    row,W,X,Y,Z,Columns
    A,*,*,<5,10,53
    B,*,*,10,10,60
    C,10,10,*,*,60
    D,10,10,*,*,60
    Rows,60,60,53,60,233
    """
  (exposed, survivors) = findings(tables)
  expect exposed == "" and survivors.words().get(2) == "1..4"
}
