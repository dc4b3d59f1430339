import random
import ./arithmetic { any_count }
import ./check { check_draft }
import ./draft { read_draft }
import ./worlds { random_world, random_world_with_keep, sparse_world }

const declared = """
  nest:,area,County,North,South,West
  nest:,age,All,Child,Adult,Senior
  mark:,<5,1,4
  table:,T

  """

const usual = Policy { min_values: 3 }

fn advice_for(rest: Str) -> Advice {
  draft = read_draft(declared + rest)
  grid = Grid(draft.release, 1000)
  policy = Policy { ..usual, rule: draft.rule }
  advise(draft.release, grid, audit(grid, draft.release.entries, policy), policy)
}

fn covers_in(advice: Advice) -> List<Text> {
  advice.covers.map((_, cover) => "{cover.count} as {cover.mark.symbol}").sorted()
}

test "a lone hidden cell gets the other corners of a rectangle" {
  advice = advice_for("""
    columns:,age
    area,Child,Adult,Senior,All
    North,<5,12,20,35
    South,14,30,41,85
    West,25,33,44,102
    County,42,75,105,222
    """)
  expect covers_in(advice) == ["12 as *", "14 as *", "30 as *"]
  expect advice.new_mark == Mark { symbol: "*", range: Range { low: 5, high: none } }
  expect advice.still_exposed.is_empty()
}

test "the draft's loosest mark is used" {
  advice = advice_for("area,count\nNorth,<5\nSouth,9\nWest,30\nCounty,42\nmark:,y,5\nmark:,x,1")
  expect covers_in(advice) == ["9 as x"] and advice.new_mark is none
}

test "with a hide: row, a new mark is for the counts above the marks that may be suggested" {
  (marks, hidden_as, new_low) = each(
    ("mark:,*,1\nmark:,**,0,99", "***", some(5)),
    ("mark:,*,4\nmark:,m,5,19", "**", some(20)),
    ("mark:,x,1\nmark:,y,5", "y", none),
  )

  advice = advice_for("area,count\nNorth,3\nSouth,30\nWest,40\nCounty,73\nhide:,<5,1,4\n{marks}")
  expect covers_in(advice) == ["30 as {hidden_as}"] and advice.new_mark?.range.low == new_low
}

test "a zero is passed over, and a total is hidden if nothing else will do" {
  expect covers_in(advice_for("area,count\nNorth,<5\nSouth,0\nWest,30\nCounty,33\nmark:,*,0"))
    == ["30 as *"]
  expect covers_in(advice_for("area,count\nNorth,<5\nSouth,0\nWest,0\nCounty,3")) == ["3 as <5"]
}

test "a count that's published elsewhere is hidden there too" {
  expect covers_in(advice_for("area,count\nNorth,<5\ntable:,U\narea,count\nNorth,3")) == ["3 as <5"]
}

test "nothing is suggested if the marks alone give the counts away" {
  advice = advice_for("area,count\nNorth,<5\nSouth,<5\nWest,<5\nCounty,4")
  expect covers_in(advice) == [] and advice.still_exposed.keys() == [0, 1, 2]
}

test "nothing is suggested if nothing is exposed" {
  expect covers_in(advice_for("area,count\nNorth,<5\nSouth,<5\nWest,9\nCounty,14")) == []
}

test "a cell that wouldn't help is left published" {
  // Hiding the 5 isn't enough: it and the hidden count would add up to 6, and be 5 and 1.
  expect covers_in(advice_for("area,count\nNorth,<5\nSouth,5\nWest,30\nCounty,36")) == ["30 as *"]
}

test "counts at the very end of their mark aren't hidden one after another" {
  advice = advice_for("""
    columns:,age
    area,Child,Adult,Senior,All
    North,<5,5,20,26
    South,5,5,5,15
    West,25,33,44,102
    County,31,43,69,143
    """)
  expect covers_in(advice) == ["20 as *", "25 as *", "44 as *"]
}

// Returns the draft of a table with all of its totals, in which counts up to `small` are hidden.
fn draft_of(counts: [List<Int>], small: Int) -> Text {
  var rows = counts.map(row => row + [row.sum()])
  rows.push(List.filled_by(rows[0].size, at => rows.sum(row => row[at])))
  areas = List.filled_by(counts.size, at => "area{at}") + ["County"]
  ages = List.filled_by(counts[0].size, at => "age{at}").join(",")
  var draft = "nest:,area,County,{areas[..counts.size].join(",")}\nnest:,age,All,{ages}\n"
    + "mark:,s,1,{small}\ntable:,T\ncolumns:,age\narea,{ages},All\n"
  for at, row in rows {
    figures: List<Text> = row.map(count => if 1 <= count <= small { "s" } else { "{count}" })
    draft.add("{areas[at]},{figures.join(",")}\n")
  }

  draft
}

// Hiding everything would keep every promise about closing exposures. Hiding its three totals
// closes this one. The search needn't find so few, but its plan mustn't grow with the table.
test "a lone exposure costs a handful of cells, however many areas there are" (seed: u64) {
  var rng = random.new(seed)
  small = 4 + rng.below(7)
  spreads = List.filled_by(2 + rng.below(2), _ => [1, 2, 12][rng.below(3)])
  var counts = List.filled_by(4 + rng.below(100), _ => {
    spreads.map(spread => small + 1 + rng.below(spread))
  })

  counts[0] = spreads.map(_ => 50 + rng.below(50))
  counts[0][rng.below(spreads.size)] = 1 + rng.below(small)
  rng.shuffle(edit counts)
  var draft = draft_of(counts, small)
  if rng.below(2) == 0 {
    draft.add("mark:,m,{small + rng.below(2)},{small + 2 + rng.below(3)}")
  }

  release = read_draft(draft).release
  grid = Grid(release, 1000)
  policy = Policy { min_values: 2 + rng.below(3) }
  advice = advise(release, grid, audit(grid, release.entries, policy), policy)
  expect 3 <= advice.covers.size <= 15 and advice.still_exposed.is_empty()
}

fn exposed_with(covers: Covers, release: Release, grid: Grid, policy: Policy) -> Set<Cell> {
  found = audit(grid, with_covers(covers, grid, release.entries), policy)
  expect found.narrowing.outcome is :settled
  Set.of(found.exposed)
}

test "no suggested cell is needless" (seed: u64) {
  release = read_draft(random_world(seed).draft()).release
  grid = Grid(release, 1000)
  advice = advise(release, grid, audit(grid, release.entries, usual), usual)
  for cell in advice.covers.keys() {
    var fewer = copy advice.covers
    _ = fewer.swap_remove(cell)
    expect exposed_with(fewer, release, grid, usual).size > advice.still_exposed.size
  }
}

test "a search that runs out of work closes the same exposures, within the bound" (seed: u64) {
  var rng = random.new(seed)
  world = match rng.below(4) {
    0 => sparse_world(seed, [8, 6, 3])
    1 => sparse_world(seed, [3, 3, 3, 3])
    else => random_world_with_keep(seed, has_rule: rng.below(2) == 0)
  }

  draft = read_draft(world.draft())
  (release, policy) = (draft.release, Policy { min_values: world.min_values, rule: draft.rule })
  grid = Grid(release, world.counts.size)
  first = audit(grid, release.entries, policy)
  left = advise(release, grid, first, policy).still_exposed

  (marks, _) = marks_to_suggest(release.marks, policy)
  candidates = coverable(grid, release.entries, marks, policy.min_values)
  plain = totals_above(first.exposed, candidates, grid)
  is_bounded = left.has_all(exposed_with(plain, release, grid, policy))

  for max_work in [0, 1, rng.below(5 * first.narrowing.trail.work())] {
    advice = advise(release, grid, first, policy, max_work)
    expect advice.still_exposed == left
    expect exposed_with(advice.covers, release, grid, policy) == left
    expect not is_bounded or advice.covers.size <= 5 * plain.size
  }
}

test "where one exposure's search runs away, another still gets small counts" {
  rare = sparse_world(6, [8, 6, 3, 2]).draft().replace("List\n", "List\nfor:,disease,Rare\n")
  common = """
    nest:,disease,Any,Rare,Common
    nest:,area,County,North,South,West
    nest:,age,All,Child,Adult
    table:,T
    for:,disease,Common
    columns:,age
    area,Child,Adult,All
    North,<5,12,14
    South,14,30,44
    West,25,33,58
    County,41,75,116
    """
  plan = check_draft(rare + common, 3, 0).report.lines().filter(line => line.contains("  change "))
  for_common = plan.filter(line => line.contains("Common"))
  for_rare = plan.filter(line => line.contains("Rare"))
  expect for_common.size == 3
    and not for_common.any(line => line.contains("County") or line.contains("All"))

  // The names of the rare disease's totals end in "all".
  expect not for_rare.is_empty() and for_rare.all(line => line.contains("all / "))
}

test "the plain plan is used whole if its totals only protect each other" {
  release = read_draft(
    declared + """
      area,count
      Ash,<5
      Birch,20
      Cedar,<5
      Dale,30
      North,22
      South,33
      nest:,area,North,Ash,Birch
      nest:,area,South,Cedar,Dale
      table:,July
      released:
      area,count
      West,0
      County,55
      """
  ).release
  grid = Grid(release, 1000)
  first = audit(grid, release.entries, usual)
  planner = Planner(grid, release.entries, usual, first, [Mark { symbol: "*", range: any_count }])
  expect planner.plain_plan.values().map(cover => cover.count).sorted() == [22, 33]

  // Hiding Dale closes Cedar's exposure. But North, which is above Ash, can't be hidden alone.
  var runaway = copy planner.candidates
  runaway.retain((_, cover) => cover.count == 30)
  expect runaway.size == 1 and planner.still_exposed.is_empty()
  expect planner.shortened(runaway) == planner.plain_plan
}
