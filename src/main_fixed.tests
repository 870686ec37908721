// How the command plans around fixed tables, and how it refuses them.
import server/scenarios { CommandResult, read_file, run_command }
import ./main { with_tool }
import ./samples { ballroom_with, file_with, rounds }
import ./summaries { rounds_used, row, summary }

test "the wedding fits around its head table, and the sheet says that one is fixed" with scenarios {
  with_tool(() => {
    result = run_command("- --out plan.svg", input: samples.wedding_with_head_table())
    expect result.exit_code == 0
    expect result.stdout.lines()[1..3]
      == ["Fits: 164 guests at 18 tables.", "Fixed in place: 1 table."]
    expect (read_file("plan.svg") else "").contains("at 18 tables. Fixed in place: 1 table.")
  })
}

// The file for an event that fixes both of its tables. One has its bare edge by the dance floor.
fn facing_the_floor(y: Str) -> Text {
  round = `{"kind": 1, "at": [5, 4], "chairs": 7}`
  ballroom_with([
    ("guests", "15"),
    ("dance_floor", `{"at": [10, 9], "size": [4, 4]}`),
    ("tables", "[{rounds(1)}, " + `{"size": [2.4, 0.9], "seats": 7, "count": 1}]`),
    ("fixed", "[{round}, \{\"kind\": 2, \"at\": [10, {y}], \"side\": \"top\"}]"),
  ])
}

test "a fixed table counts at its chairs, or else at what it seats" with scenarios {
  stdout = summary(
    [
      "Short by 4 seats: 11 of 15 guests seated.",
      "Fixed in place: 2 tables.",
      "The tables in storage only seat 11.",
    ],
    [rounds_used(1, of: 1), row(1, "long 2.40 × 0.90 m, for 7 (of 1 in storage)")],
    chairs: 11,
    tried: :no_layouts,
  )

  with_tool(() => {
    expect run_command("-", input: facing_the_floor("11.51"))
      == CommandResult { exit_code: 1, stdout }
  })
}

test "if no table can be added, no layout is named, but all are listed" with scenarios {
  input = file_with([
    ("outline", "[[0, 0], [8, 0], [8, 4.6], [0, 4.6]]"),
    ("kitchen", `{"at": [0, 2.3], "width": 1.4}`),
    ("exits", `[{"at": [8, 2.3], "width": 1.6}]`),
    ("tables", "[{rounds(2)}]"),
    ("fixed", `[{"kind": 1, "at": [4, 1.75]}]`),
  ])

  stdout = summary(
    [
      "Short by 10 seats: 10 of 20 guests seated.",
      "Fixed in place: 1 table.",
      "No room was found for more tables.",
    ],
    [rounds_used(1, of: 2)],
    chairs: 10,
    tried: :all_layouts,
  )

  with_tool(() => {
    expect run_command("-", input: input) == CommandResult { exit_code: 1, stdout }
  })
}

test "a fixed table that breaks a rule gets exit code 2, and no file is written" with scenarios {
  across_the_room = file_with([
    ("guests", "30"),
    ("outline", "[[0, 0], [16, 0], [16, 7], [0, 7]]"),
    ("kitchen", `{"at": [0, 3.5], "width": 1.4}`),
    ("exits", `[{"at": [16, 3.5], "width": 1.6}]`),
    ("tables", "[{rounds(3)}]"),
    (
      "fixed",
      `[{"kind": 1, "at": [8, 1.75]}, {"kind": 1, "at": [8, 5.25]}, {"kind": 1, "at": [12, 1.75]}]`,
    ),
  ])

  too_few_guests = ballroom_with([
    ("guests", "9"),
    ("tables", "[{rounds(3)}]"),
    (
      "fixed",
      `[{"kind": 1, "at": [5, 4], "chairs": 8}, {"kind": 1, "at": [10, 4]}, {"kind": 1, "at": [15, 4]}]`,
    ),
  ])

  before_the_floor = ballroom_with([
    ("guests", "10"),
    ("outline", "[[0, 0], [20, 0], [20, 14], [12, 14], [12, 22], [8, 22], [8, 14], [0, 14]]"),
    ("tables", "[{rounds(2)}]"),
    ("dance_floor", `{"at": [10, 20], "size": [3, 3]}`),
    ("fixed", `[{"kind": 1, "at": [10, 15]}]`),
  ])

  (input, message) = each(
    (before_the_floor, `"fixed[0]": shuts off the dance floor`),
    (facing_the_floor("11.5"), `"fixed[1]": is too near the dance floor`),
    (across_the_room, `"fixed[1]": shuts off exit 1 ("exits[0]")`),
    (
      too_few_guests,
      `"fixed[2]": needs more guests than are coming: the fixed tables so far need 10, and "guests" is 9`,
    ),
  )

  with_tool(() => {
    expect run_command("- --out plan.svg --save agreed.json", input: input)
      == CommandResult { exit_code: 2, stderr: "banquet: {message}\n" }
    expect read_file("plan.svg") is none and read_file("agreed.json") is none
  })
}

test "a misspelt field of a fixed table is reported at its line in the file" with scenarios {
  input = """
    \{
      "guests": 20,
      "outline": [[0, 0], [20, 0], [20, 14], [0, 14]],
      "kitchen": \{"at": [0, 7], "width": 1.4},
      "exits": [\{"at": [20, 7], "width": 1.6}],
      "tables": [\{"diameter": 1.8, "seats": 10, "count": 5}],
      "fixed": [\{"kind": 1, "at": [5, 4], "nmae": "Noivos"}]
    }
    """

  stderr = "banquet: \"fixed[0].nmae\": line 7: nmae isn't allowed here. Did you mean name?\n"
  with_tool(() => {
    expect run_command("-", input: input) == CommandResult { exit_code: 2, stderr }
  })
}
