import cli
import io
import system
import ./arithmetic { TooLarge }
import ./audit { MinValues }
import ./check { check_draft }
import ./mistake { Mistake }
import ./publish { Refusal, publish_draft }
import ./report

// Checks a draft release of tables for hidden counts that its totals would give away.
// Exits with 0 if a full check finds no exposure, 4 if a partial check finds none, 1 if either
// finds some, 2 if it can't check the draft, and 3 if the tables are inconsistent.
// With --publish, that's said of the tables with the plan applied, which are printed only with 0.
data Options {
  draft: cli.FileOrDash,             // the draft, as CSV
  min_values: MinValues = 3,         // report a hidden cell with fewer possible values than this
  max_combinations: Size = 250_000,  // cross all categories if that gives at most this many cells
  publish: Bool,                     // print the tables to publish, in place of the report
}

Options is cli.Cli { draft as "DRAFT" }

fn give_up(message: Str, exit_code: u8 = 2) -> u8 {
  io.report(exit_code, "hidden-counts: {system.unquoted_line(message)}")
}

fn print_report(text: Str, options: Options) -> u8 {
  checked = check_draft(text, options.min_values, options.max_combinations)
  io.write_stdout(checked.report) catch e { return give_up("the report was lost: {e}") }
  checked.verdict.exit_code
}

fn print_tables(text: Str, options: Options) -> u8 {
  tables = publish_draft(text, options.min_values, options.max_combinations)
  io.write_stdout(tables) catch e { return give_up("the tables were lost: {e}") }
  io.print_error(report.caution.trim_end())
  0
}

fn main() -> u8 {
  // The draft is checked with the options that were given.
  claim before check_draft(_, min_values, max_combinations) {
    any cli.read<Options>(_, _, _, _, _) returned options {
      not options.publish
        and min_values == options.min_values
        and max_combinations == options.max_combinations
    }
  }

  claim before publish_draft(_, min_values, max_combinations) {
    any cli.read<Options>(_, _, _, _, _) returned options {
      options.publish
        and min_values == options.min_values
        and max_combinations == options.max_combinations
    }
  }

  // Only its report or its tables are written, so nothing is if it's refused.
  claim before io.write_stdout(written) {
    (any check_draft(_, _, _) returned checked { written == checked.report.bytes })
      or any publish_draft(_, _, _) returned tables { written == tables.bytes }
  }

  // The exit code is its verdict's, or 2 if something went wrong.
  claim result == 2
    or cli.read<Options> failed _
    or (io.write_stdout returned _
      and any check_draft(_, _, _) returned checked { result == checked.verdict.exit_code })
    or (io.write_stdout returned _ and publish_draft returned _ and result == 0)
    or (io.write_stdout never called and publish_draft failed _ and result != 0)

  options = cli.read<Options>("hidden-counts") catch e { return cli.report(e) }
  name = options.draft.text()
  bytes = io.reader_or_stdin(options.draft.path()).read_all() catch e {
    return give_up("{name}: {e.reason}")
  }

  text = bytes.utf8() else return give_up("{name}: it isn't UTF-8. Save it as \"CSV UTF-8\"")
  (if options.publish {
    print_tables(text, options)
  } else {
    print_report(text, options)
  }) catch e {
    match e {
      Mistake(mistake) => give_up("{name}: line {mistake.line}: {mistake.message}")
      TooLarge(_) => give_up("{name}: its counts are too large to add up")
      Refusal(refusal) => give_up("{name}: {refusal.reason}", refusal.exit_code)
    }
  }
}
