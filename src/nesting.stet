// How the categories of one dimension, such as districts or ages, fit inside each other.
import ./mistake { Mistake }

// A line of the draft, which says that `parts` make up `whole`, with no gap and no overlap.
pub data Nest { line: Size, whole: Text, parts: List<Text> }

// The position of a category in its dimension's `labels`.
pub type Category = Size

pub data Split { whole: Category, parts: List<Category> }

// A category may be split in several ways, and be a part in several splits, as overlapping age
// bands are. Every category is inside `top`.
pub type Dimension {
  pub readonly name: Text,
  pub readonly labels: List<Text> = [],
  pub readonly splits: List<Split> = [],
  pub readonly top: Category = 0,

  // For each category, the positions of the splits that have it as their whole, and as a part.
  pub readonly splits_below: List<List<Size>> = [],
  pub readonly splits_above: List<List<Size>> = [],
  categories: Map<Text, Category> = Map(),
}

pub fn Dimension.new(name: Str, nests: [Nest]) -> Dimension {
  require not nests.is_empty()

  var dimension = Dimension { name }
  for nest in nests { dimension.add_split(nest) }
  for index, split in dimension.splits { dimension.check_apart(split, nests[index].line) }
  dimension.top = dimension.only_top(nests)
  dimension
}

pub fn Dimension.find(self, label: Str) -> Category? { try @categories.get(label) }

fn Dimension.find_or_add(edit self, label: Str) -> Category {
  if @find(label) is some(category) { return category }
  category = @labels.size
  @categories[label] = category
  @labels.push(label)
  @splits_below.push([])
  @splits_above.push([])
  category
}

fn Dimension.add_split(edit self, nest: Nest) {
  var split = Split { whole: @find_or_add(nest.whole), parts: [] }
  for label in nest.parts { split.parts.push(@find_or_add(label)) }
  @splits_below[split.whole].push(@splits.size)
  for part in split.parts { @splits_above[part].push(@splits.size) }
  @splits.push(split)
}

// Returns a category and all that are inside it.
fn Dimension.contents(self, category: Category) -> Set<Category> {
  var found = Set<Category>(), waiting: List<Category> = [category]
  while waiting.pop() is some(next) {
    if not found.add(next) { continue }
    for split in @splits_below[next] { waiting.extend(@splits[split].parts) }
  }

  found
}

// Fails if the split would count anybody twice.
fn Dimension.check_apart(self, split: Split, line: Size) {
  var counted = Set<Category>()
  for part in split.parts {
    for inner in @contents(part) {
      if inner == split.whole {
        fail Mistake { line, message: "\"{@labels[inner]}\" is inside itself" }
      }

      if not counted.add(inner) {
        fail Mistake { line, message: "these parts count \"{@labels[inner]}\" twice" }
      }
    }
  }
}

// Two tops would leave it unsaid how they relate, and so hide what they give away together.
fn Dimension.only_top(self, nests: [Nest]) -> Category {
  is_top = @splits.map(split => @splits_above[split.whole].is_empty())
  top = @splits[is_top.find(true) else panic("nothing is inside itself")].whole
  for index, split in @splits {
    if is_top[index] and split.whole != top {
      fail Mistake {
        line: nests[index].line,
        message: "{@name} has two overall totals, \"{@labels[top]}\" and "
          + "\"{@labels[split.whole]}\". Nest one in the other, or both in a third",
      }
    }
  }

  top
}
