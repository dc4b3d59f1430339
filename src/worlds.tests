// Random consistent releases, with the people behind them and the text of their drafts. Nothing
// here uses the checker's own idea of a nest, a cell or a sum.
import random
import ./arithmetic { Range }

data Nest { whole: Text, parts: List<Text> }

// A dimension. Each category has a bit for each kind of people that it covers. The first category
// is the overall total.
data Axis { name: Text, categories: Map<Text, u16>, nests: List<Nest> }

const most_kinds = 4  // in an axis of `random_world`

// Each nest is a whole and its parts, with spaces between them.
fn axis(name: Str, categories: [(Str, u16)], nests: [Str]) -> Axis {
  Axis {
    name,
    categories: Map.of(categories, ((label, bits)) => ("{label}", bits)),
    nests: nests.map(nest => {
      labels = words_of(nest)
      Nest { whole: labels[0], parts: labels[1..] }
    }),
  }
}

// The age bands overlap.
fn county_axes() -> List<Axis> {
  [
    axis(
      "area",
      [("County", 15), ("North", 7), ("South", 8), ("Ash", 1), ("Birch", 2), ("Cedar", 4)],
      ["County North South", "North Ash Birch Cedar"],
    ),
    axis(
      "age",
      [("All", 7), ("0-17", 3), ("18+", 4), ("0-15", 1), ("16+", 6), ("16-17", 2)],
      ["All 0-17 18+", "All 0-15 16+", "0-17 0-15 16-17", "16+ 16-17 18+"],
    ),
    axis("period", [("Year", 3), ("H1", 1), ("H2", 2)], ["Year H1 H2"]),
  ]
}

// Splits categories at random, so that nests overlap, repeat, share parts and have just one part.
fn random_axis(edit rng: random.Rng, name: Str) -> Axis {
  everyone = u16((1 << (2 + rng.below(most_kinds - 1))) - 1)
  var categories = Map.of_pairs([("{name}{everyone}", everyone)]), nests = List<Nest>()
  for _ in 0..1 + rng.below(5) {
    chosen = categories.entry_list()[if rng.below(3) == 0 { 0 } else { rng.below(categories.size) }]
    var groups = List.filled(most_kinds, u16(0))
    for kind in 0..most_kinds {
      groups[rng.below(most_kinds)] |= chosen.value & u16(1 << kind)
    }

    groups.retain(bits => bits != 0)
    parts = groups.map(bits => if groups.size == 1 { "{chosen.key}x" } else { "{name}{bits}" })
    for at, part in parts { categories[part] = groups[at] }
    nests.push(Nest { whole: chosen.key, parts })
  }

  rng.shuffle(edit nests)
  Axis { name, categories, nests }
}

fn random_axes(edit rng: random.Rng) -> List<Axis> {
  if rng.below(4) == 0 { return county_axes() }
  var axes = List<Axis>()
  for name in ["a", "b", "c"].first_items(1 + rng.below(3)) {
    axes.push(random_axis(edit rng, name))
  }

  axes
}

// Has a category for each of `kinds`. The first two may have a subtotal.
fn plain_axis(edit rng: random.Rng, name: Str, kinds: Int) -> Axis {
  var categories = Map.of_pairs([("{name}all", u16((1 << kinds) - 1))])
  var parts = List.filled_by(kinds, kind => "{name}{kind}"), nests = List<Nest>()
  for kind, part in parts { categories[part] = u16(1 << kind) }
  if kinds > 2 and rng.below(4) == 0 {
    categories["{name}sub"] = 3
    nests.push(Nest { whole: "{name}sub", parts: parts[..2] })
    parts = ["{name}sub"] + parts[2..]
  }

  nests.push(Nest { whole: "{name}all", parts })
  Axis { name, categories, nests }
}

pub fn words_of(line: Str) -> List<Text> { line.words().map(word => "{word}") }

// A cell's name is its categories with slashes between them, and no spaces.
fn labels_of(name: Str) -> List<Text> { name.split('/').map(label => "{label}") }

// Returns every way to take one item from each list.
fn combinations(choices: [List<Text>]) -> List<List<Text>> {
  var found: List<List<Text>> = [[]]
  for items in choices {
    found = found.flat_map(start => items.map(item => start + [item]))
  }

  found
}

fn Axis.covering(self, kind: Int) -> List<Text> {
  @categories.filter_map((label, bits) => {
    if ((bits >> kind) & 1) == 1 { some("{label}") } else { none }
  })
}

// Returns the count for every cell's name, in a population with up to `most` of each kind.
fn population(edit rng: random.Rng, axes: [Axis], most: Int) -> Map<Text, Int> {
  var counts = Map<Text, Int>()
  for kinds in 0..most_kinds.pow(axes.size) {
    people = rng.below(most + 1)
    covering =
      List.filled_by(axes.size, at => axes[at].covering(kinds / most_kinds.pow(at) % most_kinds))

    for labels in combinations(covering) { counts.get_or_insert(labels.join("/"), 0) += people }
  }

  counts
}

// The same for axes with these numbers of kinds, where most counts are 0 and a few are small.
fn sparse_population(edit rng: random.Rng, axes: [Axis], shape: [Int]) -> Map<Text, Int> {
  var size = 1
  for kinds in shape { size *= kinds }
  var people = List.filled_by(size, _ => if rng.below(10) < 3 { 5 + rng.below(11) } else { 0 })
  for _ in 0..1 + rng.below(2) { people[rng.below(size)] = 1 + rng.below(4) }

  var counts = Map<Text, Int>()
  for position, count in people {
    var rest = position, covering = List<List<Text>>()
    for at, kinds in shape {
      covering.push(axes[at].covering(rest % kinds))
      rest /= kinds
    }

    for labels in combinations(covering) { counts.get_or_insert(labels.join("/"), 0) += count }
  }

  counts
}

// A figure as the public would see it. If the hide: row hid it, the draft has its count instead.
pub data Printed { name: Text, figure: Text, is_hidden_by_rule: Bool = false }

// A line of the draft. Its figures come after its other cells.
pub data Line { cells: List<Text>, printed: List<Printed> = [] }

pub data World {
  axes: List<Axis>,
  counts: Map<Text, Int>,
  min_values: Int,
  marks: Map<Text, Range> = Map(),
  lines: List<Line> = [],
  small: Range? = none,
}

pub fn random_world(seed: u64) -> World {
  var rng = random.new(seed)
  axes = random_axes(edit rng)
  most = 1 + rng.below(12)
  var world = World { axes, counts: population(edit rng, axes, most), min_values: 2 + rng.below(5) }
  world.add_nests()
  world.add_marks(edit rng)
  table_count = rng.below(5)
  for _ in 0..table_count { world.add_table(edit rng) }
  if table_count == 0 or rng.below(3) == 0 { world.add_list(edit rng) }
  if rng.below(2) == 0 { world.release_some_tables(edit rng) }
  world
}

// A rare disease, in one table that has every total. `shape` has the number of kinds in each
// dimension. There may be a released table too, with just one of the counts.
pub fn sparse_world(seed: u64, shape: [Int]) -> World {
  var rng = random.new(seed)
  axes = List.filled_by(shape.size, at => plain_axis(edit rng, ["a", "b", "c", "d"][at], shape[at]))
  counts = sparse_population(edit rng, axes, shape)
  var world = World { axes, counts, min_values: 2 + rng.below(2) }
  world.add_nests()
  world.add_mark("<5", Range { low: 1, high: 4 })
  if rng.below(2) == 0 {
    world.add_mark("*", Range { low: 5 * rng.below(2), high: none })
  }

  names = counts.keys()
  world.add_list_hiding_small_counts(names, is_released: false)
  if rng.below(3) == 0 {
    world.add_list_hiding_small_counts([names[rng.below(names.size)]], is_released: true)
  }

  world
}

// Adds a table with a row for each of these cells, in which counts from 1 to 4 are <5.
fn World.add_list_hiding_small_counts(edit self, names: [Text], is_released: Bool) {
  @add_line(["table:", "List"])
  if is_released { @add_line(["released:"]) }
  @add_line(@axes.map(each_axis => each_axis.name) + ["count"])
  for name in names {
    figure: Text = if 1 <= @count(name) <= 4 { "<5" } else { "{@count(name)}" }
    @lines.push(Line { cells: labels_of(name), printed: [Printed { name, figure }] })
  }
}

// In a sparse world, hides a few zeros if a mark fits them, and may leave out many. A released
// count stays, since it's its table's only row.
pub fn World.withhold_some_zeros(edit self, edit rng: random.Rng) {
  can_hide = @marks.get("*") is some(range) and range.has(0)
  share_left_out = rng.below(4)
  already_public = @already_public()
  for edit line in @lines {
    printed = line.printed.first() else continue
    if printed.figure != "0" or already_public.has(printed.name) { continue }
    if rng.below(4) < share_left_out {
      line = Line { cells: [] }
    } else if can_hide and rng.below(8) == 0 {
      line.printed[0].figure = "*"
    }
  }
}

// Adds a hide: row for some of the counts that one of the marks fits, anywhere in the draft.
pub fn World.add_hide_rule(edit self, edit rng: random.Rng) {
  mark = @marks.entry_list()[if rng.below(3) == 0 { rng.below(@marks.size) } else { 0 }]
  most = mark.value.high else mark.value.low + 6
  low = min(mark.value.low + rng.below(4) / 3, most)
  high = max(most - rng.below(4) / 3, low)
  @small = Range { low, high }
  @lines.insert(rng.below(@lines.size + 1), Line { cells: ["hide:", mark.key, "{low}", "{high}"] })

  already_public = @already_public()
  for edit line in @lines {
    for edit printed in line.printed {
      count = printed.figure.to_int() else continue
      if low <= count <= high and not already_public.has(printed.name) {
        printed = Printed { name: printed.name, figure: mark.key, is_hidden_by_rule: true }
      }
    }
  }
}

pub fn World.mark_for_small(self) -> Text? {
  (try @lines.first_where(line => line.cells.first() == "hide:")).cells[1]
}

// In a sparse world, leaves about half of the hidden counts out of the first table.
pub fn World.leave_out_small_counts(edit self, edit rng: random.Rng) {
  for edit line in @lines {
    if line.cells.first() == "released:" { return }
    if line.printed.any(printed => printed.is_hidden()) and rng.below(2) == 0 {
      line = Line { cells: [] }
    }
  }
}

pub fn random_world_with_rule(seed: u64) -> World {
  var world = random_world(seed), rng = random.new(seed)
  world.add_hide_rule(edit rng)
  world
}

// Gives some tables a keep: row, and may repeat a few figures in a small table that has one.
pub fn World.add_keep_rows(edit self, edit rng: random.Rng) {
  for at in reverse 0..@lines.size {
    if @lines[at].cells.first() == "table:" and rng.below(3) == 0 {
      @lines.insert(at + 1, Line { cells: ["keep:"] })
    }
  }

  var figures = @printed()
  rng.shuffle(edit figures)
  @add_kept_table(figures.first_items(rng.below(9)))
}

pub fn World.add_kept_table(edit self, figures: [Printed]) {
  if figures.is_empty() { return }
  @add_line(["table:", "Kept"])
  @add_line(["keep:"])
  @add_line(@axes.map(each_axis => each_axis.name) + ["count"])
  for printed in figures {
    @lines.push(Line { cells: labels_of(printed.name), printed: [printed] })
  }
}

// Has no small count as a number in a keep: table, unless it's public. Each is typed as its mark.
pub fn random_world_with_keep(seed: u64, has_rule: Bool) -> World {
  var world = if has_rule { random_world_with_rule(seed) } else { random_world(seed) }
  var rng = random.new(seed)
  world.add_keep_rows(edit rng)
  for at in world.lines_of_tables_with("keep:") {
    for edit printed in world.lines[at].printed { printed.is_hidden_by_rule = false }
  }

  world
}

// The test that calls this runs twice: on a random world, and on that world with a hide: row.
pub fn world_with_or_without_hide(seed: u64) -> World {
  if each(false, true) { random_world_with_rule(seed) } else { random_world(seed) }
}

// The same, and on each of those with keep: rows too.
pub fn world_with_or_without_hide_and_keep(seed: u64) -> World {
  if each(false, true) {
    random_world_with_keep(seed, each(false, true))
  } else {
    world_with_or_without_hide(seed)
  }
}

// Blanks the rows with this keyword, so that the others keep their line numbers.
pub fn World.without_rows(self, keyword: Str) -> World {
  var world = copy self
  for edit line in world.lines {
    if line.cells.first() == keyword { line.cells = [] }
  }

  world
}

fn World.add_nests(edit self) {
  for each_axis in copy @axes {
    for nest in each_axis.nests {
      @add_line(["nest:", each_axis.name, nest.whole] + nest.parts)
    }
  }
}

fn World.release_some_tables(edit self, edit rng: random.Rng) {
  for at in reverse 0..@lines.size {
    if @lines[at].cells.first() == "table:" and rng.below(2) == 0 {
      @lines.insert(at + 1, Line { cells: ["released:", "2026-07-15"] })
    }
  }
}

fn World.add_line(edit self, take cells: List<Text>) { @lines.push(Line { cells }) }

pub fn World.add_mark(edit self, symbol: Str, range: Range) {
  expect not @marks.has(symbol)
  @marks[symbol] = range
  @add_line(["mark:", symbol, "{range.low}", range.high.map(high => "{high}") else ""])
}

// The first mark is for small counts, and may allow zero or just one value. The second takes the
// symbol that the checker would propose. Without the third, large counts need a new mark.
fn World.add_marks(edit self, edit rng: random.Rng) {
  high = 1 + rng.below(9)
  @add_mark("<{high + 1}", Range { low: rng.below(2), high })
  if rng.below(3) == 0 {
    low = rng.below(high + 2)
    @add_mark("*", Range { low, high: low + rng.below(20) })
  }

  if rng.below(2) == 0 {
    @add_mark("[c]", Range { low: [0, 1, high + 1][rng.below(3)], high: none })
  }
}

// Hides most small counts, and a few others.
fn World.random_figure(self, edit rng: random.Rng, name: Str) -> Printed {
  count = @count(name)
  for at, mark in @marks.entry_list() {
    if mark.value.has(count) and rng.below(8) < if at == 0 { 6 } else { 1 } {
      return Printed { name, figure: mark.key }
    }
  }

  Printed { name, figure: "{count}" }
}

// Adds a table with one count to a row. It leaves cells out and repeats them, but has at least one.
fn World.add_list(edit self, edit rng: random.Rng) {
  @add_line(["table:", "List"])
  @add_line(@axes.map(each_axis => each_axis.name) + ["count"])
  rarity = 1 + rng.below(4)
  sure = rng.below(@counts.size)
  for at, name in @counts.keys() {
    copies = if rng.below(30) == 0 {
      2
    } else if at == sure or rng.below(rarity) == 0 {
      1
    } else {
      0
    }

    for _ in 0..copies {
      @lines.push(Line { cells: labels_of(name), printed: [@random_figure(edit rng, name)] })
    }
  }
}

// Returns most of an axis's categories, in any order. One may come twice.
fn Axis.some_labels(self, edit rng: random.Rng) -> List<Text> {
  var labels = @categories.keys()
  if rng.below(10) == 0 { labels.push(labels[rng.below(labels.size)]) }
  rng.shuffle(edit labels)
  labels.truncate(max(labels.size - rng.below(3), 1))
  labels
}

// Adds a table in which each dimension heads the rows or the columns, is fixed by for:, or is left
// out and so covered whole.
fn World.add_table(edit self, edit rng: random.Rng) {
  @add_line([])
  @add_line(["table:", "Table"])
  var labels = @axes.map(each_axis => each_axis.categories.keys()[0])
  var order = List.filled_by(@axes.size, at => at), down = List<Int>(), across: Int? = none
  rng.shuffle(edit order)
  for at in order {
    match rng.below(6) {
      0 => {}
      1 => {
        labels[at] = @axes[at].some_labels(edit rng)[0]
        @add_line(["for:", @axes[at].name, labels[at]])
      }
      2..=4 if across is none => {
        across = at
        @add_line(["columns:", @axes[at].name])
      }
      else => down.push(at)
    }
  }

  columns: List<Text> = if across is some(at) { @axes[at].some_labels(edit rng) } else { ["count"] }
  @add_line(down.map(at => @axes[at].name) + columns)
  for row in combinations(down.map(at => @axes[at].some_labels(edit rng))) {
    var line = Line { cells: row }
    for position, at in down { labels[at] = row[position] }
    for column in columns {
      if across is some(at) { labels[at] = column }
      line.printed.push(@random_figure(edit rng, labels.join("/")))
    }

    @lines.push(line)
  }
}

pub fn World.count(self, name: Str) -> Int { @counts.get(name) else panic("no such cell") }

pub fn World.has_room(self, range: Range) -> Bool { range.has(range.low + @min_values - 1) }

// The count of the cell named `whole` is the total of those named by `parts`.
pub data Total { whole: Text, parts: List<Text> }

// Returns what each nest says about each cell that there could be.
pub fn World.totals(self) -> List<Total> {
  var totals = List<Total>()
  for whole, _ in @counts {
    labels = labels_of(whole)
    for at, each_axis in @axes {
      for nest in each_axis.nests.filter(nest => nest.whole == labels[at]) {
        parts = nest.parts.map(part => (labels[..at] + [part] + labels[at + 1..]).join("/"))
        totals.push(Total { whole, parts })
      }
    }
  }

  totals
}

pub fn World.printed(self) -> List<Printed> { @lines.flat_map(line => line.printed) }

// Returns the positions of the lines from each row with this keyword to the end of its table.
pub fn World.lines_of_tables_with(self, keyword: Str) -> List<Size> {
  var positions = List<Size>(), has_keyword = false
  for at, line in @lines {
    if line.cells.first() == "table:" { has_keyword = false }
    if line.cells.first() == keyword { has_keyword = true }
    if has_keyword { positions.push(at) }
  }

  positions
}

// Returns the figures of the released tables.
pub fn World.released(self) -> List<Printed> {
  @lines_of_tables_with("released:").flat_map(at => @lines[at].printed)
}

// Returns the cells that the draft gives as numbers in a table with a keep: row.
pub fn World.kept(self) -> Set<Text> {
  figures = @lines_of_tables_with("keep:").flat_map(at => @lines[at].printed)
  numbers = figures.filter(printed => printed.is_hidden_by_rule or not printed.is_hidden())
  Set.of(numbers.map(printed => printed.name))
}

// Returns the cells that some released table prints as a number.
pub fn World.already_public(self) -> Set<Text> {
  Set.of(@released().filter(printed => not printed.is_hidden()).map(printed => printed.name))
}

// Returns the combinations that a full check examines and that no table lists.
pub fn World.unlisted(self) -> List<Text> {
  listed = Set.of(@printed().map(printed => printed.name))
  choices = List.filled_by(@axes.size, at => {
    labels = @axes[at].categories.keys()
    if listed.any(name => labels_of(name)[at] != labels[0]) { labels } else { [labels[0]] }
  })

  combinations(choices).map(labels => labels.join("/")).filter(name => not listed.has(name))
}

pub fn World.random_printed(self, edit rng: random.Rng) -> edit Printed {
  filled = List.filled_by(@lines.size, at => at).filter(at => not @lines[at].printed.is_empty())
  line = filled[rng.below(filled.size)]
  @lines[line].printed[rng.below(@lines[line].printed.size)]
}

pub fn Printed.is_hidden(self) -> Bool { @figure.to_int() is none }

// Returns what a reader can tell from a figure.
pub fn World.meaning(self, figure: Str) -> Range {
  if figure.to_int() is some(count) { return Range.exactly(count) }
  @marks.get(figure) else panic("the mark isn't declared")
}

pub fn World.draft(self, with_true_counts: Bool = false) -> Text {
  @lines
    .map(line => {
      figures = line.printed.map(printed => {
        if printed.is_hidden_by_rule { return "{@count(printed.name)}" }
        shows_count = with_true_counts and printed.is_hidden()
        if shows_count { "{printed.figure} [{@count(printed.name)}]" } else { printed.figure }
      })

      (line.cells + figures).join(",") + "\n"
    })
    .join("")
}

test "a world's counts add up as its nests say, and fit its figures" (seed: u64, is_sparse: Bool) {
  world = if is_sparse { sparse_world(seed, [4, 3, 2]) } else { random_world(seed) }
  for total in world.totals() {
    expect world.count(total.whole) == total.parts.sum(part => world.count(part))
  }

  for printed in world.printed() {
    expect world.meaning(printed.figure).has(world.count(printed.name))
  }
}
