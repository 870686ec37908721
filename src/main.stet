// Reads an event, plans it, and says whether it fits.
import cli
import file_details
import io
import system
import ./event { Guests }
import ./event_file
import ./report
import ./saved
import ./search
import ./sheet

// Fits tables into a function room, with a walkway from each to the kitchen and to an exit.
// Exits with 0 if every guest is seated, and with 1 if there's a shortfall.
data Options {
  // a JSON file with the room, the guests and the tables, or - for standard input
  event: cli.FileOrDash,
  guests: Guests?,  // plan for N guests in place of the file's number
  out: cli.File?,   // save the drawing to this SVG file
  save: cli.File?,  // save the event to this file, with every table of the plan fixed
}

Options is cli.Cli {
  event as "EVENT", guests as "--guests N", out as "-o --out FILE", save as "--save FILE"
}

const exit_fits = 0
const exit_shortfall = 1
const exit_bad_input = 2
const exit_output_lost = 3

fn complain(exit_code: u8, message: Str) -> u8 {
  io.report(exit_code, "banquet: {system.unquoted_line(message)}")
}

// Why the outputs can't go where the options say, if they can't.
fn clash(options: Options, source: [u8]) -> Text? {
  if overwrites_input(options.out, options.event, source) {
    return "--out would overwrite the event file"
  }

  if overwrites_input(options.save, options.event, source) {
    return "--save would overwrite the event file"
  }

  if options.out is some(out)
      and options.save is some(save)
      and are_one_file(out.path(), save.path()) {
    return "--out and --save name the same file"
  }

  none
}

fn are_one_file(a: Path, b: Path) -> Bool {
  if io.stat(a) is not none or io.stat(b) is not none { return io.is_same_file(a, b) }

  // Nothing is there yet, but two paths lead to one place if each is within the other.
  (first, second) = (file_details.resolve_link(a), file_details.resolve_link(b))
  io.is_within(first, second) and io.is_within(second, first)
}

fn overwrites_input(output: cli.File?, event: cli.FileOrDash, source: [u8]) -> Bool {
  out = output?.path() else return false
  if event.path() is some(input) and io.is_same_file(input, out) { return true }

  // A pipe doesn't say which file the event came from, so that's told by what the file holds.
  io.stat(out) is some(stat)
    and stat.kind == :file
    and stat.size == source.size
    and io.read(out) == source
}

// If the drawing or the saved event goes to standard output, the summary goes to standard error.
fn deliver(outcome: search.Outcome, options: Options, source: [u8]) {
  summary = report.summary(outcome)
  is_printed = is_stdout(options.out) or is_stdout(options.save)
  if options.out is some(file) {
    io.save_or_print(file.path(), add => add(sheet.svg(outcome)))
  }

  if options.save is some(file) {
    io.save_or_print(file.path(), add => add(saved.file(source, outcome.plan)))
  }

  if is_printed { io.print_error(summary.trim_end()) } else { io.write_stdout(summary) }
}

fn is_stdout(output: cli.File?) -> Bool {
  output is some(file) and io.is_same_file(file.path(), "/dev/stdout")
}

fn main() -> u8 {
  // With `--guests N`, the chairs and any shortfall add up to N.
  claim before deliver(delivered, given, _) {
    if given.guests is some(count) {
      delivered.plan.chairs.sum() + delivered.plan.shortfall == count
    }
  }

  options = cli.read<Options>("banquet") catch e { return cli.report(e) }
  source = io.reader_or_stdin(options.event.path()).read_all() catch e {
    return complain(exit_bad_input, "{e}")
  }

  event = event_file.parse(source, options.guests) catch e {
    return complain(exit_bad_input, e.message)
  }

  problem = clash(options, source) catch e { return complain(exit_output_lost, "{e}") }
  if problem is some(message) { return complain(exit_bad_input, message) }

  outcome = search.arrange(event)
  deliver(outcome, options, source) catch e { return complain(exit_output_lost, "{e}") }
  if outcome.plan.shortfall == 0 { return exit_fits }
  if not event.is_full { return exit_shortfall }
  complain(
    exit_shortfall,
    `"full" is true, so no tables were added. Remove it to look for more room.`,
  )
}
