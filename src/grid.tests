import ./draft { read_draft }
import ./worlds { random_world }

const declared = """
  nest:,area,County,North,South
  nest:,area,North,Ash,Birch
  nest:,age,All,Child,Adult
  nest:,sex,Both,Female,Male
  mark:,<5,1,4
  mark:,*,2

  """

fn sums_in(tables: Str, max_combinations: Int) -> List<Text> {
  release = read_draft(declared + tables).release
  grid = Grid(release, max_combinations)
  names = grid.places.map(place => {
    "{release.dimensions[0].labels[place[0]]}/{release.dimensions[1].labels[place[1]]}"
  })

  grid.sums.map(sum => "{names[sum.whole]} = {sum.parts.map(part => names[part]).join(" + ")}")
}

const two_margins = "table:,T\narea,count\nAsh,9\ntable:,U\nage,count\nChild,6"

test "tables are linked through totals that none of them prints" {
  expect sums_in(two_margins, 0) == [
    "North/All = Ash/All + Birch/All",
    "County/All = County/Child + County/Adult",
    "County/All = North/All + South/All",
  ]
}

test "every combination of the dimensions in use gets a cell, up to the limit" {
  release = read_draft(declared + two_margins).release
  expect count_combinations(release) == 15
  expect Grid(release, 15).has_every_combination and Grid(release, 15).places.size == 15
  expect not Grid(release, 14).has_every_combination

  // Two splits of area for each of 3 ages, and one of age for each of 5 areas.
  sums = sums_in(two_margins, 15)
  expect sums.size == 11 and Set.of(sums).size == 11
  expect sums.has("Birch/All = Birch/Child + Birch/Adult")
}

test "entries for the same count share a cell, and all of them limit it" {
  release =
    read_draft(declared + "table:,T\narea,count\nAsh,<5\ntable:,U\nfor:,area,Ash\ncount\n*").release
  grid = Grid(release, 0)
  expect grid.entries_of[0] == [0, 1]
  expect grid.given_ranges(release.entries)[..2] == [Range { low: 2, high: 4 }, any_count]
}

test "a table for one week and one disease doesn't bring in every week of every disease" {
  others = List.filled_by(19, at => "other{at}").join(",")
  release = read_draft("""
    {declared}
    nest:,week,Year,Week 1,{others}
    nest:,disease,Any,Flu,{others}
    table:,T
    for:,week,Week 1
    for:,disease,Flu
    area,count
    North,<5
    """).release

  // North, South and County each have the 2 weeks by 2 diseases that are at or above the table's.
  // North and County also have the 19 other parts of each of 4 totals.
  needed = 3 * 4 + 2 * 4 * 19
  expect Grid(release, 0).places.size == needed
  expect needed < Grid(release, 100).places.size <= needed + 100
}

test "above the limit, only the totals above the tables' counts may pass it" (seed: u64, most: u8) {
  world = random_world(seed)
  totals = world.totals()
  var core = Set.of(world.printed().map(printed => printed.name))
  loop {
    size = core.size
    for total in totals {
      if total.parts.any(part => core.has(part)) { _ = core.add(total.whole) }
    }

    if core.size == size { break }
  }

  release = read_draft(world.draft()).release
  limit = most % world.counts.size
  grid = Grid(release, limit)
  names = Set.of(grid.places.map(place => {
    List.filled_by(place.size, at => release.dimensions[at].labels[place[at]]).join("/")
  }))

  var near = copy core
  for total in totals.filter(total => core.has(total.whole)) { near.extend(total.parts) }
  expect names.has_all(core) and names.difference(near).size <= limit
}
