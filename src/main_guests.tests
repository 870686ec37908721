// Trying another guest count with --guests.
import server/scenarios { CommandResult, read_file, run_command }
import ./main { with_tool }
import ./samples { ballroom_with, file_with, rounds }
import ./summaries { rounds_used, straight_layout, summary }

// The file for an event with five round tables in storage.
fn booked_for(guests: Int) -> Text {
  ballroom_with([("guests", "{guests}"), ("tables", "[{rounds(5)}]")])
}

// What that event prints if it fits.
fn booked_summary(verdict: Str, tables: Int, chairs: Int) -> Text {
  summary([verdict, straight_layout], [rounds_used(tables, of: 5)], chairs, tried: :roomy_layouts)
}

test "--guests plans for another number, and the file keeps its own" with scenarios {
  command = each("event.json --guests 45", "--guests 45 event.json")
  with_tool(() => {
    scenarios.write_file("event.json", booked_for(36))
    expect run_command(command)
      == CommandResult { stdout: booked_summary("Fits: 45 guests at 5 tables.", 5, 45) }
    expect read_file("event.json") == booked_for(36)
    expect run_command("event.json")
      == CommandResult { stdout: booked_summary("Fits: 36 guests at 4 tables.", 4, 36) }
  })
}

test "--guests goes from 1 to 10,000, and works with standard input" with scenarios {
  fits = booked_summary("Fits: 1 guest at 1 table.", 1, 1)
  short = summary(
    [
      "Short by 9,950 seats: 50 of 10,000 guests seated.",
      straight_layout,
      "The tables in storage only seat 50.",
    ],
    [rounds_used(5, of: 5)],
    chairs: 50,
    tried: :roomy_layouts,
  )

  with_tool(() => {
    expect run_command("--guests 1 -", input: booked_for(36)) == CommandResult { stdout: fits }
    expect run_command("- --guests 10000", input: booked_for(36))
      == CommandResult { exit_code: 1, stdout: short }
  })
}

test "any other --guests gets exit code 2, and no file is written" with scenarios {
  value = each("0", "10001", "-5", "12.5", "1,000", "1.000", "1_000", "1e2", "many", "")
  with_tool(() => {
    result = run_command("- -o plan.svg --save agreed.json --guests {value}", input: booked_for(36))
    expect result.exit_code == 2 and result.stdout == "" and result.stderr.contains("--guests")
    expect read_file("plan.svg") is none and read_file("agreed.json") is none
  })
}

test "with --guests, the file still needs a valid number of its own" with scenarios {
  input = each(booked_for(36).replace(`"guests": 36, `, ""), booked_for(0), booked_for(10_001))
  with_tool(() => {
    result = run_command("- --guests 20", input: input)
    expect result.exit_code == 2 and result.stderr.contains(`"guests"`)
  })
}

test "--guests prints, draws, saves and refuses just as editing the file would" with scenarios {
  (guests, exit_code) = each((7, 2), (8, 0), (21, 0), (99, 1))
  fixed = ("fixed", `[{"kind": 1, "at": [3.5, 2], "chairs": 8}]`)
  with_tool(() => {
    scenarios.write_file("event.json", file_with([fixed]))
    scenarios.write_file("edited.json", file_with([fixed, ("guests", "{guests}")]))
    tried = run_command("event.json --guests {guests} --out a.svg --save a.json")
    expect tried.exit_code == exit_code
    expect tried == run_command("edited.json --out b.svg --save b.json")
    expect read_file("a.svg") == read_file("b.svg") and read_file("a.json") == read_file("b.json")
  })
}

test "the help describes --guests" with scenarios {
  with_tool(() => { expect run_command("--help").stdout.contains("--guests N") })
}
