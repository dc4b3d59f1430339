// The whole check, from a draft's text to its report.
import ./advice { Advice, advise }
import ./arithmetic { Cell }
import ./audit { Audit, MinValues, Policy, audit, has_just_new_leaks, has_room }
import ./draft { Draft, read_draft }
import ./grid { Grid, truth_fits_grid }
import ./narrowing { narrow }
import ./release { Population, Release, count_in }
import ./report

pub table Verdict | exit_code: u8 {
  none_found      | 0
  exposed         | 1
  inconsistent    | 3
  partial         | 4  // none was found, but not every combination was examined
}

// A script can rely on 0 to mean that nothing was found.
claim every verdict: Verdict { (verdict.exit_code == 0) == (verdict is :none_found) }

pub data Checked { verdict: Verdict, report: Text }

spec fn has_room_at(place: [Size], grid: Grid, found: Audit, min_values: Int) -> Bool {
  found.narrowing.ranges.get(grid.cell_at(place)) is some(range) and has_room(range, min_values)
}

pub fn check_draft(text: Str, min_values: MinValues, max_combinations: Int) -> Checked {
  // The claims on `check` hold for whatever draft is read.
  claim if read_draft(text) returns draft {
    if succeeds { result == check(draft, min_values, max_combinations) }
  } else {
    fails
  }

  check(read_draft(text), min_values, max_combinations)
}

// Returns the audit of a release, which has none of the true counts in brackets.
fn audit_release(release: Release, policy: Policy, max_combinations: Int) -> (Grid, Audit) {
  proved require release.has_proper_splits()

  // Each range has its true count.
  claim every people: Population {
    if succeeds and release.is_true_of(people) {
      (grid, found) = result
      found.narrowing.outcome is :settled and every cell, place in grid.places {
        found.narrowing.ranges[cell].has(count_in(people, place))
      }
    }
  }

  claim if succeeds {
    result.0.is_for(release) and result.1.follows_from(result.0, release.entries)
  }

  claim if succeeds and result.0.has_every_combination { result.0.examines_all_of(release) }

  // Nothing is exposed just if every hidden figure has room, and with a hide: row, no count that's
  // in no table is exposed either.
  claim if succeeds {
    (grid, found) = result
    has_unlisted = policy.rule is not none
      and any cell in found.exposed { grid.entries_of.get(cell) is some([]) }
    found.exposed.is_empty()
      == (not has_unlisted and every entry in release.entries {
        entry.figure is :published(_) or has_room_at(entry.place, grid, found, policy.min_values)
      })
  }

  claim if succeeds {
    (grid, found) = result
    if found.narrowing.outcome is :settled {
      has_just_new_leaks(found.exposed, found.narrowing.ranges, grid, release.entries, policy)
    }
  }

  grid = Grid(release, max_combinations)
  found = audit(grid, release.entries, policy)
  prove every people: Population {
    if release.is_true_of(people) {
      found.narrowing.outcome is :settled and every cell, place in grid.places {
        found.narrowing.ranges[cell].has(count_in(people, place))
      }
    }
  } by {
    truth_fits_grid(release, grid, people)
  }

  (grid, found)
}

// Returns the report on a contradiction among the printed figures, or else with the true counts.
fn find_contradiction(draft: Draft, grid: Grid, found: Audit) -> Text? {
  proved require grid.is_for(draft.release)

  claim if succeeds and found.narrowing.outcome is not :settled {
    result is not none and result == report.contradiction(draft.release, grid, found.narrowing)
  }

  claim every people: Population {
    if succeeds and draft.is_true_of(people) and found.narrowing.outcome is :settled {
      result is none
    }
  }

  if report.contradiction(draft.release, grid, found.narrowing) is some(contradiction) {
    return contradiction
  }

  revealed = try draft.with_true_counts()
  narrowing = narrow(grid.given_ranges(revealed.entries), grid.sums)
  prove every people: Population {
    if draft.is_true_of(people) { narrowing.outcome is :settled }
  } by {
    truth_fits_grid(revealed, grid, people)
  }

  contradiction = try report.contradiction(revealed, grid, narrowing)
  contradiction + report.true_counts_used
}

pub data Findings { policy: Policy, grid: Grid, found: Audit, advice: Advice }

// What there is to say about a draft. A contradiction comes as its report.
pub type Examined = contradiction(Text) | findings(Findings)

// The report and --publish both start from this.
pub fn examine(draft: Draft, min_values: MinValues, max_combinations: Int) -> Examined {
  policy = Policy { min_values, rule: draft.rule }
  (grid, found) = audit_release(draft.release, policy, max_combinations)
  if find_contradiction(draft, grid, found) is some(contradiction) {
    return :contradiction(contradiction)
  }

  advice = advise(draft.release, grid, found, policy)
  :findings(Findings { policy, grid, found, advice })
}

// The verdict on consistent tables that have these exposures.
pub fn verdict_on(exposed: [Cell], grid: Grid) -> Verdict {
  if not exposed.is_empty() {
    :exposed
  } else if grid.has_every_combination {
    :none_found
  } else {
    :partial
  }
}

pub fn check(draft: Draft, min_values: MinValues, max_combinations: Int) -> Checked {
  spec policy = Policy { min_values, rule: draft.rule }

  // Consistent tables are never refused.
  claim every people: Population {
    if succeeds and draft.is_true_of(people) { result.verdict is not :inconsistent }
  }

  // Exit code 0 means that every combination was examined, and that nothing was exposed.
  claim if succeeds and result.verdict.exit_code == 0 {
    (grid, found) = audit_release(draft.release, policy, max_combinations)
    grid.examines_all_of(draft.release) and found.exposed.is_empty()
  }

  // A contradiction is reported in place of the ranges.
  claim if succeeds {
    (grid, found) = audit_release(draft.release, policy, max_combinations)
    if found.narrowing.outcome is not :settled {
      result.verdict is :inconsistent
        and report.contradiction(draft.release, grid, found.narrowing) == result.report
    }
  }

  // Otherwise the verdict and the report come from the release alone, and not from the true counts.
  claim if succeeds and result.verdict is not :inconsistent {
    (grid, found) = audit_release(draft.release, policy, max_combinations)
    found.narrowing.outcome is :settled
      and (result.verdict is :exposed) != found.exposed.is_empty()
      and (result.verdict is :none_found)
        == (found.exposed.is_empty() and grid.has_every_combination)
      and result.report == report.findings(
        draft.release,
        grid,
        found,
        advise(draft.release, grid, found, policy),
        policy,
      )
  }

  match examine(draft, min_values, max_combinations) {
    :contradiction(text) => Checked { verdict: :inconsistent, report: text }
    :findings(findings) => {
      (grid, found) = (findings.grid, findings.found)
      text = report.findings(draft.release, grid, found, findings.advice, findings.policy)
      Checked { verdict: verdict_on(found.exposed, grid), report: text }
    }
  }
}
