// How the categories of one dimension, such as districts or ages, fit inside each other.
import ./arithmetic { are_distinct }
import ./mistake { Mistake }

// A line of the draft, which says that `parts` make up `whole`, with no gap and no overlap.
pub data Nest { line: Size, whole: Text, parts: List<Text> }

pub spec fn Nest.names(self, label: Str) -> Bool {
  @whole == label or any part in @parts { part == label }
}

// The position of a category in its dimension's `labels`.
pub type Category = Size

pub data Split { whole: Category, parts: List<Category> }

// A category may be split in several ways, and be a part in several splits, as overlapping age
// bands are. Every category is inside `top`.
pub type Dimension {
  pub readonly name: Text,
  pub readonly labels: List<Text> = [],
  pub readonly splits: List<Split> = [],
  pub readonly top: Category = 0,

  // For each category, the positions of the splits that have it as their whole, and as a part.
  pub readonly splits_below: List<List<Size>> = [],
  pub readonly splits_above: List<List<Size>> = [],
  categories: Map<Text, Category> = Map(),
}
  // A label names one category, and a category has one label.
  claim every category, label in @labels { @categories.get(label) == category }
  claim every label, category in @categories { @labels.get(category) == label }

  // A category has every split that it's a part in above it, and no other.
  claim @splits_above.size == @labels.size
  claim every index, split in @splits {
    every part in split.parts { part < @labels.size and @splits_above[part].has(index) }
  }
  claim every category, indexes in @splits_above {
    every index in indexes { index < @splits.size and @splits[index].parts.has(category) }
  }

// The split has the nest's own whole and parts.
pub spec fn Split.matches(self, nest: Nest, labels: [Text]) -> Bool {
  labels.get(@whole) == nest.whole
    and @parts.size == nest.parts.size
    and every at, part in @parts { labels.get(part) == nest.parts[at] }
}

// No split names a category twice.
pub spec fn Dimension.has_proper_splits(self) -> Bool {
  every split in @splits { are_distinct(split.whole, split.parts) }
}

pub fn Dimension.new(name: Str, nests: [Nest]) -> Dimension {
  require not nests.is_empty()

  // There's a split for each nest, and no other.
  claim if succeeds {
    result.splits.size == nests.size
      and every index, nest in nests { result.splits[index].matches(nest, result.labels) }
  }

  // Each category comes from a nest.
  claim if succeeds {
    every label in result.labels {
      any nest in nests { nest.names(label) }
    }
  }

  claim if succeeds { result.name == name and result.has_proper_splits() }

  var dimension = Dimension { name }
  for nest in nests { dimension.add_split(nest) }
  for index, split in dimension.splits { dimension.check_apart(split, nests[index].line) }
  dimension.top = dimension.only_top(nests)
  dimension
}

pub fn Dimension.find(self, label: Str) -> Category? {
  claim if result is some(category) {
    @labels.get(category) == label
  } else {
    not @labels.has(label)
  }

  try @categories.get(label)
}

fn Dimension.find_or_add(edit self, label: Str) -> Category {
  if @find(label) is some(category) { return category }
  category = @labels.size
  @categories[label] = category
  @labels.push(label)
  @splits_below.push([])
  @splits_above.push([])
  category
}

fn Dimension.add_split(edit self, nest: Nest) {
  claim (old @labels).is_prefix_of(@labels) and (old @splits).is_prefix_of(@splits)
  claim @splits.size == old @splits.size + 1 and @splits[old @splits.size].matches(nest, @labels)
  claim every label in @labels { (old @labels).has(label) or nest.names(label) }

  var split = Split { whole: @find_or_add(nest.whole), parts: [] }
  for at, label in nest.parts {
    invariant @labels.get(split.whole) == nest.whole and split.parts.size == at

    split.parts.push(@find_or_add(label))
  }

  @splits_below[split.whole].push(@splits.size)
  spec before = @splits_above
  for at, part in split.parts {
    invariant every category, indexes in @splits_above {
      every index: Size {
        indexes.has(index)
          == (before[category].has(index)
            or (index == @splits.size and split.parts[..at].has(category)))
      }
    }

    @splits_above[part].push(@splits.size)
  }

  @splits.push(split)
}

// Returns a category and all that are inside it.
fn Dimension.contents(self, category: Category) -> Set<Category> {
  claim result.has(category)

  var found = Set<Category>(), waiting: List<Category> = [category]
  while waiting.pop() is some(next) {
    invariant found.has(category) or waiting == [category]

    if not found.add(next) { continue }
    for split in @splits_below[next] { waiting.extend(@splits[split].parts) }
  }

  found
}

// Fails if the split would count anybody twice.
fn Dimension.check_apart(self, split: Split, line: Size) {
  claim if succeeds { are_distinct(split.whole, split.parts) }

  var counted = Set<Category>()
  for at, part in split.parts {
    invariant every done in 0..at { counted.has(split.parts[done]) }

    spec before = counted
    contents = @contents(part)
    for inner in contents {
      invariant every category in before { counted.has(category) }
      invariant _rest.has(part)
        or (counted.has(part) and not before.has(part) and part != split.whole)

      if inner == split.whole {
        fail Mistake { line, message: "\"{@labels[inner]}\" is inside itself" }
      }

      if not counted.add(inner) {
        fail Mistake { line, message: "these parts count \"{@labels[inner]}\" twice" }
      }
    }
  }
}

// Two tops would leave it unsaid how they relate, and so hide what they give away together.
fn Dimension.only_top(self, nests: [Nest]) -> Category {
  is_top = @splits.map(split => @splits_above[split.whole].is_empty())
  top = @splits[is_top.find(true) else panic("nothing is inside itself")].whole
  for index, split in @splits {
    if is_top[index] and split.whole != top {
      fail Mistake {
        line: nests[index].line,
        message: "{@name} has two overall totals, \"{@labels[top]}\" and "
          + "\"{@labels[split.whole]}\". Nest one in the other, or both in a third",
      }
    }
  }

  top
}
