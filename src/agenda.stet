// The sums that are due to be looked at, in rounds. A sum is due again whenever the range of one of
// its cells has changed.
import ./arithmetic { Cell, Range, Sum, lists_every_sum, sums_by_cell }

pub type Agenda { sums_of: List<List<Size>>, due: List<Size>, is_due: List<Bool> }

// Each sum that's due is in `round`, which is the rest of this round, or will be in the next.
pub spec fn Agenda.tracks(self, sums: [Sum], round: [Size]) -> Bool {
  lists_every_sum(@sums_of, sums)
    and @is_due.size == sums.size
    and every sum in 0..sums.size { @is_done(sum) or round.has(sum) or @due.has(sum) }
}

pub spec fn Agenda.is_done(self, sum: Int) -> Bool { @is_due.get(sum) == false }

// At first every sum is due. Short ones with few unknown cells come first, because a cell is
// explained by the first steps that reach it, and those sums give the plainest.
pub fn Agenda.new(ranges: [Range], sums: [Sum]) -> Agenda {
  claim result.tracks(sums, []) and every sum in 0..sums.size { not result.is_done(sum) }

  ranks = sums.map(sum => (sum.cells().count(cell => not ranges[cell].is_exact()), sum.parts.size))
  var due = List<Size>()
  for index in 0..sums.size { due.push(index) }
  due.sort_by(index => ranks[index])
  Agenda { sums_of: sums_by_cell(ranges.size, sums), due, is_due: List.filled(sums.size, true) }
}

pub fn Agenda.is_empty(self) -> Bool { @due.is_empty() }

// Returns the sums of the next round. Each stays due until `mark_done` is called for it.
pub fn Agenda.start_round(edit self) -> List<Size> { replace(edit @due, []) }

pub fn Agenda.mark_done(edit self, sum: Size) { @is_due[sum] = false }

pub fn Agenda.mark_changed(edit self, cell: Cell) {
  claim @sums_of == old @sums_of
    and @is_due.size == old @is_due.size
    and (old @due).is_prefix_of(@due)
  claim cell < @sums_of.size and every sum in @sums_of[cell] { not @is_done(sum) }
  claim every sum in 0..@is_due.size {
    @is_done(sum) == (old self).is_done(sum) or (@due.has(sum) and not @is_done(sum))
  }

  for sum in @sums_of[cell] {
    if @is_due[sum] { continue }
    @is_due[sum] = true
    @due.push(sum)
  }
}
