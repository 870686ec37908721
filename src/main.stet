// Reads an event, plans it, and says whether it fits.
import cli
import io
import system
import ./event_file
import ./report
import ./search
import ./sheet

// Fits tables into a function room, with a walkway from each to the kitchen and to an exit.
// Exits with 0 if every guest is seated, and with 1 if there's a shortfall.
data Options {
  // a JSON file with the room, the guests and the tables, or - for standard input
  event: cli.FileOrDash,
  out: cli.File?,  // save the drawing to this SVG file
}

Options is cli.Cli { event as "EVENT", out as "-o --out FILE" }

const exit_fits = 0
const exit_shortfall = 1
const exit_bad_input = 2
const exit_output_lost = 3

fn complain(exit_code: u8, message: Str) -> u8 {
  io.report(exit_code, "banquet: {system.unquoted_line(message)}")
}

fn overwrites_input(options: Options, source: [u8]) -> Bool {
  out = options.out?.path() else return false
  if options.event.path() is some(input) and io.is_same_file(input, out) { return true }

  // A pipe doesn't say which file the event came from, so that's told by what the file holds.
  io.stat(out) is some(stat)
    and stat.kind == :file
    and stat.size == source.size
    and io.read(out) == source
}

// If the drawing goes to standard output, the summary goes to standard error.
fn deliver(outcome: search.Outcome, out: cli.File?) {
  summary = report.summary(outcome)
  file = out else return io.write_stdout(summary)
  is_printed = io.is_same_file(file.path(), "/dev/stdout")
  io.save_or_print(file.path(), add => add(sheet.svg(outcome)))
  if is_printed { io.print_error(summary.trim_end()) } else { io.write_stdout(summary) }
}

fn main() -> u8 {
  options = cli.read<Options>("banquet") catch e { return cli.report(e) }
  source = io.reader_or_stdin(options.event.path()).read_all() catch e {
    return complain(exit_bad_input, "{e}")
  }

  event = event_file.parse(source) catch e { return complain(exit_bad_input, e.message) }
  would_overwrite = overwrites_input(options, source) catch e {
    return complain(exit_output_lost, "{e}")
  }

  if would_overwrite {
    return complain(exit_bad_input, "--out would overwrite the event file")
  }

  outcome = search.arrange(event)
  deliver(outcome, options.out) catch e { return complain(exit_output_lost, "{e}") }
  if outcome.plan.shortfall == 0 { exit_fits } else { exit_shortfall }
}
