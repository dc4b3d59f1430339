// The record of every step that narrowed a range, and of what each step relied on.
part proofs/trail

import ./arithmetic {
  Bound, Cell, Range, Relation, Sum, any_count, are_distinct, are_within, compare_totals, count_at,
  limits_are_true, high_at, low_at, unlimited_at,
}

// The position of a step in `Trail.steps`.
pub type StepId = Size

// A bound that was deduced from a sum. It relied only on the steps before `basis`.
pub data Step { sum: Size, bound: Bound, basis: StepId }

pub type Side = low | high

fn Side.opposite(self) -> Side {
  match self {
    :low => :high
    :high => :low
  }
}

// The ends of a range that a relation is about.
fn sides_of(relation: Relation) -> List<Side> {
  match relation {
    :at_least => [:low]
    :at_most => [:high]
    :exactly => [:low, :high]
  }
}

// One end of a cell's range, and the step that put it there. With no step, it was given.
pub data Limit { cell: Cell, side: Side, value: Int, step: StepId? }

// A number in a step's arithmetic. It has two limits, with one value, if the step is exact.
pub data Term { is_subtracted: Bool, limits: List<Limit> }

pub type Trail {
  pub readonly given: List<Range>,
  pub readonly sums: List<Sum>,
  pub readonly steps: List<Step>,
  steps_of: List<List<StepId>>,
}
  claim every sum in @sums { sum.is_proper() }

  // Each step is one sum's arithmetic, on what was given and on earlier steps.
  claim every id, step in @steps {
    step.basis <= id
      and step.sum < @sums.size
      and @sums[step.sum].gives(step.bound, replayed(@given, @steps[..step.basis]))
  }

  // Each cell has its own steps, in order.
  claim @steps_of.size == @given.size
  claim every id, step in @steps {
    step.bound.cell < @steps_of.size and @steps_of[step.bound.cell].has(id)
  }
  claim every cell, ids in @steps_of {
    every at, id in ids {
      id < @steps.size
        and @steps[id].bound.cell == cell
        and every earlier in 0..at { ids[earlier] < id }
    }
  }

// The ranges that a reader has after following these steps.
pub spec fn replayed(given: [Range], steps: [Step]) -> [Range] {
  claim result.size == given.size

  last = steps.last() else return given
  bound = last.bound
  ranges = replayed(given, steps[..steps.size - 1])
  range = ranges.get(bound.cell) else return ranges
  ranges.with_item_at(bound.cell, Range {
    low: if bound.relation is :at_most { range.low } else { bound.value },
    high: if bound.relation is :at_least { range.high } else { bound.value },
  })
}

spec fn Step.sets(self, cell: Cell, side: Side) -> Bool {
  @bound.cell == cell
    and if side is :low {
      @bound.relation is not :at_most
    } else {
      @bound.relation is not :at_least
    }
}

spec fn end_of(ranges: [Range], cell: Cell, side: Side) -> Int? {
  range = ranges.get(cell) else any_count
  if side is :low { range.low } else { range.high }
}

// The limit is where its range ended just before a step, and it has the source that it names.
pub spec fn Trail.has_limit(self, limit: Limit, before: Int) -> Bool {
  0 <= before <= @steps.size
    and limit.cell < @given.size
    and end_of(replayed(@given, @steps[..before]), limit.cell, limit.side) == limit.value
    and match limit.step {
      some(id) => id < before
        and @steps[id].sets(limit.cell, limit.side)
        and @steps[id].bound.value == limit.value
      none => end_of(@given, limit.cell, limit.side) == limit.value
    }
}

// One side of a step's bound is the total of these limits. There's one for each other cell of its
// sum, and one that's subtracted is from the opposite end of its range.
pub spec fn Trail.is_worked_out(self, id: Int, side: Side, limits: [Limit]) -> Bool {
  step = @steps.get(id) else return false
  sum = @sums.get(step.sum) else return false
  others = ([sum.whole] + sum.parts).filter(cell => cell != step.bound.cell)
  limits.size == others.size
    and (every at, limit in limits {
      limit.cell == others[at]
        and @has_limit(limit, step.basis)
        and (limit.side == side) == (sign_of(limit.cell, sum, step.bound) > 0)
    })
    and limits.sum(limit => signed(limit.value, limit.cell, sum, step.bound)) == step.bound.value
}

spec fn sign_of(cell: Int, sum: Sum, bound: Bound) -> Int {
  if cell == sum.whole or bound.cell == sum.whole { 1 } else { -1 }
}

spec fn signed(value: Int, cell: Int, sum: Sum, bound: Bound) -> Int {
  if sign_of(cell, sum, bound) > 0 { value } else { -value }
}

pub fn Trail.new(given: [Range], sums: [Sum]) -> Trail {
  proved require every sum in sums { sum.is_proper() }

  Trail { given, sums, steps: [], steps_of: List.filled(given.size, List<StepId>()) }
}

pub fn Trail.record(edit self, step: Step) {
  proved require step.basis <= @steps.size and step.sum < @sums.size
  proved require @sums[step.sum].gives(step.bound, replayed(@given, @steps[..step.basis]))

  spec before = @steps
  @steps_of[step.bound.cell].push(@steps.size)
  @steps.push(step)
  prove every size in 0..=before.size { identical(@steps[..size], before[..size]) }
}

// Returns one end of a cell's range as it stood before a step, or none if it had no upper limit.
fn Trail.limit_before(self, cell: Cell, side: Side, before: StepId) -> Limit? {
  proved require before <= @steps.size
  claim if result is some(limit) {
    limit.cell == cell and limit.side == side and @has_limit(limit, before)
  } else {
    end_of(replayed(@given, @steps[..before]), cell, side) is none
  }

  for step in reverse @steps_of[cell] {
    bound = @steps[step].bound
    if step < before and sides_of(bound.relation).has(side) {
      proof end_stays(@given, @steps, cell, side, step + 1, before)
      return Limit { cell, side, value: bound.value, step }
    }
  }

  proof end_stays(@given, @steps, cell, side, 0, before)
  value = match side {
    :low => @given[cell].low
    :high => try @given[cell].high
  }

  Limit { cell, side, value, step: none }
}

// Returns the ends of a cell's range after the last step. The low end is first.
pub fn Trail.limits_of(self, cell: Cell) -> List<Limit> {
  claim every limit in result { limit.cell == cell and @has_limit(limit, @steps.size) }
  claim result.map(limit => limit.side)
    == if end_of(replayed(@given, @steps), cell, :high) is none {
      [Side.low]
    } else {
      [Side.low, :high]
    }

  Side.all.filter_map(side => @limit_before(cell, side, @steps.size))
}

// Returns a low limit and a high one below it, for a cell that the last step left with no values,
// or that was given none.
pub fn Trail.clash(self, cell: Cell) -> List<Limit> {
  claim result is [low, high]
    and low.cell == cell
    and high.cell == cell
    and high.value < low.value
    and low.side is :low
    and high.side is :high
  claim every limit in result {
    @has_limit(limit, @steps.size) or @has_limit(limit, @steps.size - 1)
  }

  now = @steps.size
  before = max(now - 1, 0)
  for (low_at, high_at) in [(now, before), (before, now)] {
    low = @limit_before(cell, :low, low_at) else continue
    high = @limit_before(cell, :high, high_at) else continue
    if high.value < low.value { return [low, high] }
  }

  panic("the cell has no values")
}

// A part is the whole less the other parts, and a whole is all of its parts together.
fn Trail.subtracts(self, step: Step, cell: Cell) -> Bool {
  whole = @sums[step.sum].whole
  cell != whole and step.bound.cell != whole
}

// Returns the limits that led to one side of a step's bound. The whole's is first, if it's there.
fn Trail.limits_used(self, id: StepId, side: Side) -> List<Limit> {
  claim id < @steps.size
  claim if @steps[id].sets(@steps[id].bound.cell, side) { @is_worked_out(id, side, result) }

  step = @steps[id]
  others = @sums[step.sum].cells().filter(cell => cell != step.bound.cell)
  limits = others.map(cell => {
    @limit_before(cell, if @subtracts(step, cell) { side.opposite() } else { side }, step.basis)
      else panic("a step uses only the limits that exist")
  })

  prove if step.sets(step.bound.cell, side) { @is_worked_out(id, side, limits) } by {
    limits_add_up(@sums[step.sum], step.bound, side, replayed(@given, @steps[..step.basis]), limits)
  }

  limits
}

// Returns the terms that add up to a step's bound.
pub fn Trail.terms(self, id: StepId) -> List<Term> {
  claim every at, side in sides_of(@steps[id].bound.relation) {
    (every term in result { at < term.limits.size })
      and @is_worked_out(id, side, result.map(term => term.limits[at]))
  }

  claim every term in result {
    every limit in term.limits {
      term.is_subtracted == (sign_of(limit.cell, @sums[@steps[id].sum], @steps[id].bound) < 0)
    }
  }

  step = @steps[id]
  by_side = sides_of(step.bound.relation).map(side => @limits_used(id, side))
  List.filled_by(by_side[0].size, at => Term {
    is_subtracted: @subtracts(step, by_side[0][at].cell),
    limits: by_side.map(limits => limits[at]),
  })
}

// Returns the steps that these limits rest on, in order, apart from those that are `known` already.
// They're all known afterward.
pub fn Trail.steps_behind(self, limits: [Limit], edit known: Set<StepId>) -> List<StepId> {
  var found = List<StepId>(), waiting = limits.filter_map(limit => limit.step)
  while waiting.pop() is some(id) {
    if not known.add(id) { continue }
    found.push(id)
    for term in @terms(id) { waiting.append(term.limits.filter_map(limit => limit.step)) }
  }

  found.sorted()
}

// A measure of time that's the same on every run. Looking at one limit costs 1, and dealing with a
// step or a cell takes about this much longer.
const work_per_item = 25

// The work that it took to narrow the ranges.
pub fn Trail.work(self) -> Int { work_per_item * (@given.size + @steps.size) }

// Goes through the cells whose given ranges led to this cell's range, nearest first, and returns
// the first that's wanted, with the work that this took. Some may come up more than once.
pub fn Trail.find_behind(self, cell: Cell, is_wanted: fn(Cell) -> Bool) -> (Cell?, Int) {
  var limits = @limits_of(cell), waiting = Deque<StepId>(), known = Set<StepId>(), work = 0
  loop {
    work += work_per_item + limits.size
    for limit in limits {
      match limit.step {
        some(id) => if known.add(id) { waiting.push_back(id) }
        none => if is_wanted(limit.cell) { return (limit.cell, work) }
      }
    }

    id = waiting.pop_front() else return (none, work)
    limits = sides_of(@steps[id].bound.relation).flat_map(side => @limits_used(id, side))
  }
}

// A limit that was used, through other steps, to move that same end of that same range further.
pub data Circle { earlier: Limit, later: Limit }

fn Limit.is_tighter_than(self, other: Limit) -> Bool {
  if @side is :low { @value > other.value } else { @value < other.value }
}

// The counts fit what was given, and add up.
pub spec fn Trail.is_true_of(self, counts: [Int]) -> Bool {
  are_within(counts, @given) and every sum in @sums { sum.holds(counts) }
}

// Looks for a circle behind the last step. Consistent tables have none: a step's bound is as far
// from the true count as all of its terms together are from theirs, so it's never closer than a
// limit that it rests on. Inconsistent ones can go around a circle forever.
pub fn Trail.find_circle(self) -> Circle? {
  claim every counts: List<Int> {
    if @is_true_of(counts) { result is none }
  }

  last = (try @steps.last()).bound
  var limit = try @limit_before(last.cell, sides_of(last.relation)[0], @steps.size)
  var passed = Map<(Cell, Side), Limit>()
  spec var before = @steps.size
  loop {
    invariant @has_limit(limit, before)
    invariant every key, later in passed { key == (later.cell, later.side) }
    invariant every counts: List<Int> {
      if @is_true_of(counts) {
        every _, later in passed { gap(limit, counts) <= gap(later, counts) }
      }
    }

    if passed.get((limit.cell, limit.side)) is some(later) and later.is_tighter_than(limit) {
      return Circle { earlier: limit, later }
    }

    passed[(limit.cell, limit.side)] = limit

    // The newest term is from the same round or the one before, so this path is as long as the
    // number of rounds, and has to meet itself if they go on.
    id = try limit.step
    terms = @limits_used(id, limit.side)
    newest = try terms.max_by(used => used.step else -1)
    prove every counts: List<Int> {
      if @is_true_of(counts) { gap(newest, counts) <= gap(limit, counts) }
    } by {
      gap_grows(self, id, limit, terms, newest, counts)
    }

    spec before = @steps[id].basis
    limit = newest
  }
}
