// The files that --out and --save write, and what a saved plan gives when it's run.
import server/scenarios { CommandResult, read_file, run_command }
import ./main { with_tool }
import ./samples { ballroom_with, file_with, longs, rounds }
import ./summaries { longs_used, rounds_used, straight_layout, summary }

test "the drawing is saved, even with a shortfall" with scenarios {
  with_tool(() => {
    expect run_command("event.json --out plan.svg").exit_code == 0
    expect (read_file("plan.svg") else "").contains("Fits: 20 guests at 3 tables.")
    expect run_command("- -o plan.svg", input: file_with([("tables", "[]")])).exit_code == 1
    expect (read_file("plan.svg") else "").contains("Short by 20 seats")
  })
}

test "the drawing never replaces the event, and one that can't be saved gets exit code 3"
    with scenarios {
  name = each("event.json", "./event.json")
  with_tool(() => {
    expect run_command("event.json --out {name}")
      == CommandResult { exit_code: 2, stderr: "banquet: --out would overwrite the event file\n" }
    expect read_file("event.json") == file_with([])
    expect run_command("event.json --out missing/plan.svg").exit_code == 3
  })
}

test "the drawing doesn't replace an event that was read from standard input" with scenarios {
  with_tool(() => {
    expect run_command("- --out event.json", input: file_with([]))
      == CommandResult { exit_code: 2, stderr: "banquet: --out would overwrite the event file\n" }
    expect read_file("event.json") == file_with([])
  })
}

test "a plan is saved beside its drawing, even with a shortfall" with scenarios {
  with_tool(() => {
    input = file_with([("guests", "99")])
    expect run_command("- -o plan.svg --save agreed.json", input: input).exit_code == 1
    expect (read_file("plan.svg") else "").contains("Short by")
    expect run_command("agreed.json").stdout.contains("Fixed in place")
  })
}

test "a saved plan never replaces the event or the drawing, and one that's lost gets exit code 3"
    with scenarios {
  (command, message) = each(
    ("event.json --out plan --save ./event.json", "--save would overwrite the event file"),
    ("- --out plan --save event.json", "--save would overwrite the event file"),
    ("event.json --out plan --save plan", "--out and --save name the same file"),
    ("event.json --out plan --save ./plan", "--out and --save name the same file"),
  )

  with_tool(() => {
    expect run_command(command, input: file_with([]))
      == CommandResult { exit_code: 2, stderr: "banquet: {message}\n" }
    expect read_file("event.json") == file_with([]) and read_file("plan") is none
    expect run_command("event.json --save missing/agreed.json").exit_code == 3
  })
}

test "a saved plan is run again with all of its tables fixed" with scenarios {
  event = ballroom_with([
    ("guests", "36"),
    ("tables", "[{rounds(5)}, {longs(1)}]"),
    ("fixed", `[{"kind": 2, "at": [10, 11.5], "side": "top", "name": "Noivos"}]`),
  ])

  first = summary(
    ["Fits: 36 guests at 5 tables.", "Fixed in place: 1 table.", straight_layout],
    [rounds_used(4, of: 5), longs_used(1, of: 1)],
    chairs: 36,
    tried: :roomy_layouts,
  )

  second = summary(
    ["Fits: 36 guests at 5 tables.", "Fixed in place: 5 tables."],
    [rounds_used(4, of: 5), longs_used(1, of: 1)],
    chairs: 36,
    tried: :no_layouts,
  )

  with_tool(() => {
    scenarios.write_file("event.json", event)
    expect run_command("event.json --save agreed.json") == CommandResult { stdout: first }
    expect run_command("agreed.json") == CommandResult { stdout: second }
  })
}

test "a saved plan that a second search could add to is kept as it is, until \"full\" is removed"
    with scenarios {
  input = file_with([
    ("guests", "120"),
    ("outline", "[[0, 0], [15, 0], [15, 11], [0, 11]]"),
    ("kitchen", `{"at": [0, 7], "width": 1.4}`),
    ("exits", `[{"at": [11, 0], "width": 1.6}]`),
    ("tables", "[{rounds(30)}, {longs(2)}]"),
  ])

  with_tool(() => {
    expect run_command("- --save agreed.json", input: input).stdout.contains("98 of 120")
    again = run_command("agreed.json")
    expect again.exit_code == 1 and again.stdout.contains("98 of 120")
    expect again.stderr.contains(`"full" is true, so no tables were added`)
    reopened = (read_file("agreed.json") else "").replace(",\n  \"full\": true", "")
    expect run_command("-", input: reopened).stdout.contains("106 of 120")
  })
}

test "with \"full\", the summary and the sheet say that no tables were added" with scenarios {
  input = ballroom_with([
    ("tables", "[{rounds(5)}]"),
    ("fixed", `[{"kind": 1, "at": [5, 4]}]`),
    ("full", "true"),
  ])

  stdout = summary(
    [
      "Short by 10 seats: 10 of 20 guests seated.",
      "Fixed in place: 1 table.",
      `No tables were added, since "full" is true.`,
    ],
    [rounds_used(1, of: 5)],
    chairs: 10,
    tried: :no_layouts,
  )

  stderr = "banquet: \"full\" is true, so no tables were added. Remove it to look for more room.\n"
  with_tool(() => {
    expect run_command("- --out plan.svg", input: input)
      == CommandResult { exit_code: 1, stdout, stderr }
    expect (read_file("plan.svg") else "").replace("&quot;", `"`).contains(stdout.lines()[3])
  })
}
