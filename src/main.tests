// These tests run the real main on a simulated machine, and look at its answers and exit codes. The
// files main_*.tests do the same, each for one subject.
import server/scenarios { CommandResult, run_command }
import ./samples { file_with, wedding }
import ./summaries { row, straight_layout, summary }

// Runs a test's commands on a machine that has the bare room in event.json.
pub fn with_tool(scene: fn()) {
  scenarios.run(main, autostart: false, files: [("event.json", file_with([]))], scene)
}

test "the example wedding prints what README.md shows" with scenarios {
  stdout = """
    Casamento de Inês e Tiago, Salão Atlântico
    Fits: 164 guests at 17 tables.
    The layout is staggered, with a walkway between all tables.

    Furniture
        14  round 1.80 m, for 10 (of 14 in storage)
         3  long 2.40 × 0.90 m, for 8 (of 6 in storage)
       164  chairs

    Guests seated by each layout that was tried
       164  straight, with a walkway between all tables
       164  staggered, with a walkway between all tables

    """

  with_tool(() => {
    expect run_command("-", input: wedding(164, 14, 6)) == CommandResult { stdout }
  })
}

test "an event that fits gets its furniture count, and exit code 0" with scenarios {
  stdout = summary(
    ["Fits: 14 guests at 2 tables.", straight_layout],
    [
      row(2, "round 1.50 m, for 8 (of 4 in storage)"),
      row(0, "long 2.00 × 0.80 m, for 6 (of 2 in storage)"),
    ],
    chairs: 14,
    tried: :roomy_layouts,
  )

  with_tool(() => {
    expect run_command("-", input: file_with([("guests", "14")])) == CommandResult { stdout }
  })
}

test "a shortfall is stated with its reasons, and exit code 1" with scenarios {
  (change, lines): ((Str, Str), Str) = each(
    (
      ("tables", `[{"diameter": 1.5, "seats": 8, "count": 2}]`),
      "Short by 4 seats: 16 of 20 guests seated.\nThe layout is straight, with a walkway between all tables.\nThe tables in storage only seat 16.\n\n",
    ),
    (
      ("tables", `[{"diameter": 7, "seats": 20, "count": 2}]`),
      "Short by 20 seats: 0 of 20 guests seated.\nNo room was found for more tables.\n\n",
    ),
    (
      ("walkway", "1.3"),
      "seated.\nNo walkway 1.30 m wide joins the kitchen to an exit.\nThe kitchen door is narrower than the walkway.\n\n",
    ),
  )

  with_tool(() => {
    result = run_command("-", input: file_with([change]))
    expect result.exit_code == 1 and result.stdout.contains(lines)
  })
}

test "bad input gets a message, and exit code 2" with scenarios {
  with_tool(() => {
    expect run_command("x")
      == CommandResult { exit_code: 2, stderr: "banquet: \"x\": no such file or folder\n" }
    expect run_command("-", input: file_with([("exits", "[]")]))
      == CommandResult { exit_code: 2, stderr: "banquet: \"exits\": needs at least one exit\n" }
    expect run_command("").exit_code == 2
    expect run_command("--help").stdout.contains("usage")
  })
}
