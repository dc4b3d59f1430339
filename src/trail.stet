// The record of every step that narrowed a range, and of what each step relied on.
import ./arithmetic { Bound, Cell, Range, Relation, Sum }

// The position of a step in `Trail.steps`.
pub type StepId = Size

// A bound that was deduced from a sum. It relied only on the steps before `basis`.
pub data Step { sum: Size, bound: Bound, basis: StepId }

pub type Side = low | high

fn Side.opposite(self) -> Side {
  match self {
    :low => :high
    :high => :low
  }
}

// The ends of a range that a relation is about.
fn sides_of(relation: Relation) -> List<Side> {
  match relation {
    :at_least => [:low]
    :at_most => [:high]
    :exactly => [:low, :high]
  }
}

// One end of a cell's range, and the step that put it there. With no step, it was given.
pub data Limit { cell: Cell, side: Side, value: Int, step: StepId? }

// A number in a step's arithmetic. It has two limits, with one value, if the step is exact.
pub data Term { is_subtracted: Bool, limits: List<Limit> }

pub type Trail {
  pub readonly given: List<Range>,
  pub readonly sums: List<Sum>,
  pub readonly steps: List<Step>,
  steps_of: List<List<StepId>>,
}

pub fn Trail.new(given: [Range], sums: [Sum]) -> Trail {
  Trail { given, sums, steps: [], steps_of: List.filled(given.size, List<StepId>()) }
}

pub fn Trail.record(edit self, step: Step) {
  @steps_of[step.bound.cell].push(@steps.size)
  @steps.push(step)
}

// Returns one end of a cell's range as it stood before a step, or none if it had no upper limit.
fn Trail.limit_before(self, cell: Cell, side: Side, before: StepId) -> Limit? {
  for step in reverse @steps_of[cell] {
    bound = @steps[step].bound
    if step < before and sides_of(bound.relation).has(side) {
      return Limit { cell, side, value: bound.value, step }
    }
  }

  value = match side {
    :low => @given[cell].low
    :high => try @given[cell].high
  }

  Limit { cell, side, value, step: none }
}

// Returns the ends of a cell's range after the last step. The low end is first.
pub fn Trail.limits_of(self, cell: Cell) -> List<Limit> {
  Side.all.filter_map(side => @limit_before(cell, side, @steps.size))
}

// Returns a low limit and a high one below it, for a cell that the last step left with no values,
// or that was given none.
pub fn Trail.clash(self, cell: Cell) -> List<Limit> {
  now = @steps.size
  before = max(now - 1, 0)
  for (low_at, high_at) in [(now, before), (before, now)] {
    low = @limit_before(cell, :low, low_at) else continue
    high = @limit_before(cell, :high, high_at) else continue
    if high.value < low.value { return [low, high] }
  }

  panic("the cell has no values")
}

// A part is the whole less the other parts, and a whole is all of its parts together.
fn Trail.subtracts(self, step: Step, cell: Cell) -> Bool {
  whole = @sums[step.sum].whole
  cell != whole and step.bound.cell != whole
}

// Returns the limits that led to one side of a step's bound. The whole's is first, if it's there.
fn Trail.limits_used(self, id: StepId, side: Side) -> List<Limit> {
  step = @steps[id]
  @sums[step.sum].cells().filter(cell => cell != step.bound.cell).map(cell => {
    @limit_before(cell, if @subtracts(step, cell) { side.opposite() } else { side }, step.basis)
      else panic("a step uses only the limits that exist")
  })
}

// Returns the terms that add up to a step's bound.
pub fn Trail.terms(self, id: StepId) -> List<Term> {
  step = @steps[id]
  by_side = sides_of(step.bound.relation).map(side => @limits_used(id, side))
  List.filled_by(by_side[0].size, at => Term {
    is_subtracted: @subtracts(step, by_side[0][at].cell),
    limits: by_side.map(limits => limits[at]),
  })
}

// Returns the steps that these limits rest on, in order, apart from those that are `known` already.
// They're all known afterward.
pub fn Trail.steps_behind(self, limits: [Limit], edit known: Set<StepId>) -> List<StepId> {
  var found = List<StepId>(), waiting = limits.filter_map(limit => limit.step)
  while waiting.pop() is some(id) {
    if not known.add(id) { continue }
    found.push(id)
    for term in @terms(id) { waiting.append(term.limits.filter_map(limit => limit.step)) }
  }

  found.sorted()
}

// Goes through the cells whose given ranges led to this cell's range, nearest first, and returns
// the first that's wanted. Some may come up more than once.
pub fn Trail.find_behind(self, cell: Cell, is_wanted: fn(Cell) -> Bool) -> Cell? {
  var waiting = Deque.of(@limits_of(cell)), known = Set<StepId>()
  while waiting.pop_front() is some(limit) {
    id = limit.step else {
      if is_wanted(limit.cell) { return limit.cell }
      continue
    }

    if not known.add(id) { continue }
    for side in sides_of(@steps[id].bound.relation) {
      for used in @limits_used(id, side) { waiting.push_back(used) }
    }
  }

  none
}

// A limit that was used, through other steps, to move that same end of that same range further.
pub data Circle { earlier: Limit, later: Limit }

// Looks for a circle behind the last step. Consistent tables have none: a step's bound is as far
// from the true count as all of its terms together are from theirs, so it's never closer than a
// limit that it rests on. Inconsistent ones can go around a circle forever.
pub fn Trail.find_circle(self) -> Circle? {
  last = (try @steps.last()).bound
  var limit = try @limit_before(last.cell, sides_of(last.relation)[0], @steps.size)
  var passed = Map<(Cell, Side), Limit>()
  loop {
    if passed.get((limit.cell, limit.side)) is some(later) and later.value != limit.value {
      return Circle { earlier: limit, later }
    }

    passed[(limit.cell, limit.side)] = limit

    // The newest term is from the same round or the one before, so this path is as long as the
    // number of rounds, and has to meet itself if they go on.
    limit = try @limits_used(try limit.step, limit.side).max_by(used => used.step else -1)
  }
}
