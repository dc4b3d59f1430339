// The whole check, from a draft's text to its report.
import ./advice { advise }
import ./audit { MinValues, audit }
import ./draft { read_draft }
import ./grid { Grid }
import ./narrowing { narrow }
import ./report

pub table Verdict | exit_code: u8 {
  none_found      | 0
  exposed         | 1
  inconsistent    | 3
}

pub data Checked { verdict: Verdict, report: Text }

pub fn check_draft(text: Str, min_values: MinValues, max_combinations: Int) -> Checked {
  draft = read_draft(text)
  release = draft.release
  grid = Grid(release, max_combinations)
  found = audit(grid, release.entries, min_values)
  if report.contradiction(release, grid, found.narrowing) is some(contradiction) {
    return Checked { verdict: :inconsistent, report: contradiction }
  }

  if draft.with_true_counts() is some(revealed) {
    narrowing = narrow(grid.given_ranges(revealed.entries), grid.sums)
    if report.contradiction(revealed, grid, narrowing) is some(contradiction) {
      return Checked { verdict: :inconsistent, report: contradiction + report.true_counts_used }
    }
  }

  advice = advise(release, grid, found, min_values)
  Checked {
    verdict: if found.exposed.is_empty() { :none_found } else { :exposed },
    report: report.findings(release, grid, found, advice, min_values),
  }
}
