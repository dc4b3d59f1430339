import cli
import io
import system
import ./arithmetic { TooLarge }
import ./audit { MinValues }
import ./check { check_draft }
import ./mistake { Mistake }

// Checks a draft release of tables for hidden counts that its totals would give away.
// Exits with 0 if a full check finds no exposure, 4 if a partial check finds none, 1 if either
// finds some, 2 if it can't check the draft, and 3 if the tables are inconsistent.
data Options {
  draft: cli.FileOrDash,             // the draft, as CSV
  min_values: MinValues = 3,         // report a hidden cell with fewer possible values than this
  max_combinations: Size = 250_000,  // cross all categories if that gives at most this many cells
}

Options is cli.Cli { draft as "DRAFT" }

fn give_up(message: Str) -> u8 {
  io.report(2, "hidden-counts: {system.unquoted_line(message)}")
}

fn main() -> u8 {
  // The draft is checked with the options that were given.
  claim before check_draft(_, min_values, max_combinations) {
    any cli.read<Options>(_, _, _, _, _) returned options {
      min_values == options.min_values and max_combinations == options.max_combinations
    }
  }

  // Its report is written, and the exit code is its verdict's, or 2 if something went wrong.
  claim before io.write_stdout(written) {
    any check_draft(_, _, _) returned checked { written == checked.report.bytes }
  }

  claim result == 2
    or cli.read<Options> failed _
    or (io.write_stdout returned _
      and any check_draft(_, _, _) returned checked { result == checked.verdict.exit_code })

  options = cli.read<Options>("hidden-counts") catch e { return cli.report(e) }
  name = options.draft.text()
  bytes = io.reader_or_stdin(options.draft.path()).read_all() catch e {
    return give_up("{name}: {e.reason}")
  }

  text = bytes.utf8() else return give_up("{name}: it isn't UTF-8. Save it as \"CSV UTF-8\"")
  checked = check_draft(text, options.min_values, options.max_combinations) catch e {
    return give_up(match e {
      Mistake(mistake) => "{name}: line {mistake.line}: {mistake.message}"
      TooLarge(_) => "{name}: its counts are too large to add up"
    })
  }

  io.write_stdout(checked.report) catch e { return give_up("the report was lost: {e}") }
  checked.verdict.exit_code
}
