// The sums that are due to be looked at, in rounds. A sum is due again whenever the range of one of
// its cells has changed.
import ./arithmetic { Cell, Range, Sum, sums_by_cell }

pub type Agenda { sums_of: List<List<Size>>, due: List<Size>, is_due: List<Bool> }

// At first every sum is due. Short ones with few unknown cells come first, because a cell is
// explained by the first steps that reach it, and those sums give the plainest.
pub fn Agenda.new(ranges: [Range], sums: [Sum]) -> Agenda {
  ranks = sums.map(sum => (sum.cells().count(cell => not ranges[cell].is_exact()), sum.parts.size))
  var due = List<Size>()
  for index in 0..sums.size { due.push(index) }
  due.sort_by(index => ranks[index])
  Agenda { sums_of: sums_by_cell(ranges.size, sums), due, is_due: List.filled(sums.size, true) }
}

pub fn Agenda.is_empty(self) -> Bool { @due.is_empty() }

// Returns the sums of the next round. Each stays due until `mark_done` is called for it.
pub fn Agenda.start_round(edit self) -> List<Size> { replace(edit @due, []) }

pub fn Agenda.mark_done(edit self, sum: Size) { @is_due[sum] = false }

pub fn Agenda.mark_changed(edit self, cell: Cell) {
  for sum in @sums_of[cell] {
    if @is_due[sum] { continue }
    @is_due[sum] = true
    @due.push(sum)
  }
}
