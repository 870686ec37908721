// These tests run the real main on a simulated machine.
import server/scenarios { CommandResult, read_file, run_command }
import ./samples { ballroom_with, file_with, longs, rounds, wedding }
import ./summaries { longs_used, rounds_used, row, straight_layout, summary }

// Runs a test's commands on a machine that has the bare room in event.json.
fn with_tool(scene: fn()) {
  scenarios.run(main, autostart: false, files: [("event.json", file_with([]))], scene)
}

test "an event that fits gets its furniture count, and exit code 0" with scenarios {
  stdout = summary(
    ["Fits: 14 guests at 2 tables.", straight_layout],
    [
      row(2, "round 1.50 m, for 8 (of 4 in storage)"),
      row(0, "long 2.00 × 0.80 m, for 6 (of 2 in storage)"),
    ],
    chairs: 14,
    tried: :roomy_layouts,
  )

  with_tool(() => {
    expect run_command("-", input: file_with([("guests", "14")])) == CommandResult { stdout }
  })
}

test "a shortfall is stated with its reasons, and exit code 1" with scenarios {
  (change, lines): ((Str, Str), Str) = each(
    (
      ("tables", `[{"diameter": 1.5, "seats": 8, "count": 2}]`),
      "Short by 4 seats: 16 of 20 guests seated.\nThe layout is straight, with a walkway between all tables.\nThe tables in storage only seat 16.\n\n",
    ),
    (
      ("tables", `[{"diameter": 7, "seats": 20, "count": 2}]`),
      "Short by 20 seats: 0 of 20 guests seated.\nNo room was found for more tables.\n\n",
    ),
    (
      ("walkway", "1.3"),
      "seated.\nNo walkway 1.30 m wide joins the kitchen to an exit.\nThe kitchen door is narrower than the walkway.\n\n",
    ),
  )

  with_tool(() => {
    result = run_command("-", input: file_with([change]))
    expect result.exit_code == 1 and result.stdout.contains(lines)
  })
}

test "an exit that's no use is pointed out" with scenarios {
  input = file_with([
    ("guests", "8"),
    (
      "exits",
      `[{"at": [2, 0], "width": 1}, {"at": [2, 8], "width": 0.8}, {"at": [5, 0], "width": 1}, {"at": [12, 4], "width": 1}]`,
    ),
    ("pillars", `[{"at": [5, 0.5], "diameter": 0.4}, {"at": [10, 4], "size": [0.4, 7]}]`),
  ])

  with_tool(() => {
    result = run_command("-", input: input)
    expect result.exit_code == 0
    expect result.stdout.lines().filter(line => line.starts_with("Exit")) == [
      "Exit 2 is narrower than the walkway, so it isn't counted.",
      "Exit 3 is obstructed, so it isn't counted.",
      "Exit 4 is cut off even in the empty room, so it isn't counted.",
    ]
  })
}

test "a wide door is used, though a pillar stands in front of its middle" with scenarios {
  input = file_with([
    ("guests", "8"),
    ("kitchen", `{"at": [0, 4], "width": 3}`),
    ("exits", `[{"at": [12, 4], "width": 4}]`),
    ("pillars", each(`[{"at": [0, 4], "diameter": 0.2}]`, `[{"at": [11.3, 4], "diameter": 0.3}]`)),
  ])

  with_tool(() => {
    result = run_command("-", input: input)
    expect result.exit_code == 0 and not result.stdout.contains("obstructed")
  })
}

test "bad input gets a message, and exit code 2" with scenarios {
  with_tool(() => {
    expect run_command("x")
      == CommandResult { exit_code: 2, stderr: "banquet: \"x\": no such file or folder\n" }
    expect run_command("-", input: file_with([("exits", "[]")]))
      == CommandResult { exit_code: 2, stderr: "banquet: \"exits\": needs at least one exit\n" }
    expect run_command("").exit_code == 2
    expect run_command("--help").stdout.contains("usage")
  })
}

test "the drawing is saved, even with a shortfall" with scenarios {
  with_tool(() => {
    expect run_command("event.json --out plan.svg").exit_code == 0
    expect (read_file("plan.svg") else "").contains("Fits: 20 guests at 3 tables.")
    expect run_command("- -o plan.svg", input: file_with([("tables", "[]")])).exit_code == 1
    expect (read_file("plan.svg") else "").contains("Short by 20 seats")
  })
}

test "the drawing never replaces the event, and one that can't be saved gets exit code 3"
    with scenarios {
  with_tool(() => {
    expect run_command("event.json --out ./event.json")
      == CommandResult { exit_code: 2, stderr: "banquet: --out would overwrite the event file\n" }
    expect read_file("event.json") == file_with([])
    expect run_command("event.json --out missing/plan.svg").exit_code == 3
  })
}

test "the drawing doesn't replace an event that was read from standard input" with scenarios {
  with_tool(() => {
    expect run_command("- --out event.json", input: file_with([]))
      == CommandResult { exit_code: 2, stderr: "banquet: --out would overwrite the event file\n" }
    expect read_file("event.json") == file_with([])
  })
}

test "the wedding fits, however many spare round tables there are" with scenarios {
  set_time_limit(120s)
  input = each(wedding(240, 20, 6), wedding(240, 21, 6), wedding(240, 30, 6), wedding(248, 30, 12))
  with_tool(() => { expect run_command("-", input: input).exit_code == 0 })
}

test "round tables stay in storage to make room for long ones" with scenarios {
  set_time_limit(120s)
  input = file_with([
    ("guests", "204"),
    ("outline", "[[0, 0], [23, 0], [23, 16], [0, 16]]"),
    ("kitchen", `{"at": [0, 13], "width": 1.4}`),
    ("exits", `[{"at": [13, 0], "width": 2}, {"at": [23, 4], "width": 1.6}]`),
    ("pillars", `[{"at": [7, 4], "diameter": 0.6}, {"at": [15, 4], "diameter": 0.6}]`),
    ("dance_floor", `{"at": [11, 13.5], "size": [5, 5]}`),
    ("tables", "[{rounds(30)}, {longs(10)}]"),
  ])

  with_tool(() => { expect run_command("-", input: input).exit_code == 0 })
}

test "round tables stay in storage to make room for smaller ones" with scenarios {
  set_time_limit(120s)
  smaller = `{"diameter": 1.5, "seats": 8, "count": 10}`
  input = file_with([
    ("guests", "268"),
    ("outline", "[[0, 0], [28, 0], [28, 17], [0, 17]]"),
    ("kitchen", `{"at": [0, 2], "width": 1.4}`),
    ("exits", `[{"at": [11, 0], "width": 2}, {"at": [28, 10], "width": 1.6}]`),
    ("pillars", `[{"at": [9, 4], "diameter": 0.6}, {"at": [18, 4], "diameter": 0.6}]`),
    ("dance_floor", `{"at": [14, 14.5], "size": [5, 5]}`),
    ("tables", "[{rounds(30)}, {smaller}]"),
  ])

  with_tool(() => { expect run_command("-", input: input).exit_code == 0 })
}

test "an event that fits with two kinds of table fits with a third in storage" with scenarios {
  set_time_limit(120s)
  larger = `{"diameter": 2.1, "seats": 12, "count": 2}`
  input = file_with([
    ("guests", "198"),
    ("outline", "[[0, 0], [24, 0], [24, 14], [0, 14]]"),
    ("kitchen", `{"at": [0, 12], "width": 1.4}`),
    ("exits", `[{"at": [9, 0], "width": 2}, {"at": [24, 2], "width": 1.6}]`),
    ("dance_floor", `{"at": [12, 11.5], "size": [5, 5]}`),
    ("tables", "[{rounds(30)}, {longs(11)}, {larger}]"),
  ])

  with_tool(() => { expect run_command("-", input: input).exit_code == 0 })
}

test "the example wedding prints what README.md shows" with scenarios {
  stdout = """
    Casamento de Inês e Tiago, Salão Atlântico
    Fits: 164 guests at 17 tables.
    The layout is staggered, with a walkway between all tables.

    Furniture
        14  round 1.80 m, for 10 (of 14 in storage)
         3  long 2.40 × 0.90 m, for 8 (of 6 in storage)
       164  chairs

    Guests seated by each layout that was tried
       164  straight, with a walkway between all tables
       164  staggered, with a walkway between all tables

    """

  with_tool(() => {
    expect run_command("-", input: wedding(164, 14, 6)) == CommandResult { stdout }
  })
}

test "once every table in storage is set out, no other layout is tried" with scenarios {
  input = file_with([
    ("guests", "30"),
    ("outline", "[[0, 0], [20, 0], [20, 14], [0, 14]]"),
    ("kitchen", `{"at": [0, 7], "width": 1.4}`),
    ("exits", `[{"at": [20, 7], "width": 1.6}]`),
    ("tables", "[{rounds(2)}, {longs(1)}]"),
  ])

  stdout = summary(
    [
      "Short by 2 seats: 28 of 30 guests seated.",
      straight_layout,
      "The tables in storage only seat 28.",
    ],
    [rounds_used(2, of: 2), longs_used(1, of: 1)],
    chairs: 28,
    tried: :roomy_layouts,
  )

  with_tool(() => {
    expect run_command("-", input: input) == CommandResult { exit_code: 1, stdout }
  })
}

test "a door that fills its wall is accepted, but not one that's wider" with scenarios {
  recess =
    ("outline", "[[0, 0], [12, 0], [12, 4], [13, 4], [13, 5.25], [12, 5.25], [12, 9], [0, 9]]")
  room = [recess, ("kitchen", `{"at": [0, 4.5], "width": 1.4}`), ("tables", "[{rounds(2)}]")]
  stdout = summary(
    ["Fits: 20 guests at 2 tables.", straight_layout],
    [rounds_used(2, of: 2)],
    chairs: 20,
    tried: :roomy_layouts,
  )

  stderr = "banquet: \"exits[0]\": isn't all in one wall (\"at\" is its middle)\n"
  fills = file_with(room + [("exits", `[{"at": [13, 4.62], "width": 1.25}]`)])
  wider = file_with(room + [("exits", `[{"at": [13, 4.63], "width": 1.26}]`)])
  with_tool(() => {
    expect run_command("-", input: fills) == CommandResult { stdout }
    expect run_command("-", input: wider) == CommandResult { exit_code: 2, stderr }
  })
}

// The file for a room that's 16 m long, with a door in the middle of each end and one long table.
fn gallery(width: Str, middle: Str, table_length: Int, guests: Int) -> Text {
  file_with([
    ("guests", "{guests}"),
    ("outline", "[[0, 0], [16, 0], [16, {width}], [0, {width}]]"),
    ("kitchen", "\{\"at\": [0, {middle}], \"width\": 1.4}"),
    ("exits", "[\{\"at\": [16, {middle}], \"width\": 1.6}]"),
    ("tables", "[\{\"size\": [{table_length}, 1], \"seats\": {guests}, \"count\": 1}]"),
  ])
}

test "a 10 m table isn't set where only one side has a walkway" with scenarios {
  stdout = summary(
    ["Short by 32 seats: 0 of 32 guests seated.", "No room was found for more tables."],
    [row(0, "long 10.00 × 1.00 m, for 32 (of 1 in storage)")],
    chairs: 0,
    tried: :all_layouts,
  )

  with_tool(() => {
    expect run_command("-", input: gallery("3.8", "1.9", 10, 32))
      == CommandResult { exit_code: 1, stdout }
  })
}

test "a 10 m table fits between two walkways, and a 6 m one beside one" with scenarios {
  (width, middle, length, guests) = each(("4.6", "2.3", 10, 32), ("3.8", "1.9", 6, 20))
  stdout = summary(
    ["Fits: {guests} guests at 1 table.", straight_layout],
    [row(1, "long {length}.00 × 1.00 m, for {guests} (of 1 in storage)")],
    chairs: guests,
    tried: :roomy_layouts,
  )

  with_tool(() => {
    expect run_command("-", input: gallery(width, middle, length, guests))
      == CommandResult { stdout }
  })
}

// The file for a room that one round table nearly fills from side to side. An 80 cm exit is at the
// far end from the kitchen.
fn with_narrow_exit(width: Str) -> Text {
  file_with([
    ("guests", "10"),
    ("outline", "[[0, 0], [12, 0], [12, {width}], [0, {width}]]"),
    ("walkway", "1.2"),
    ("kitchen", `{"at": [0, 1.8], "width": 1.4}`),
    ("exits", `[{"at": [1.5, 0], "width": 1.6}, {"at": [12, 1.8], "width": 0.8}]`),
    ("tables", "[{rounds(1)}]"),
  ])
}

test "a table isn't set where it would wall off a narrow exit" with scenarios {
  stdout = summary(
    [
      "Short by 10 seats: 0 of 10 guests seated.",
      "No room was found for more tables.",
      "Exit 2 is narrower than the walkway, so it isn't counted.",
    ],
    [rounds_used(0, of: 1)],
    chairs: 0,
    tried: :all_layouts,
  )

  with_tool(() => {
    expect run_command("-", input: with_narrow_exit("3.6"))
      == CommandResult { exit_code: 1, stdout }
  })
}

test "the path to a narrow exit needn't be as wide as the walkway" with scenarios {
  stdout = summary(
    [
      "Fits: 10 guests at 1 table.",
      straight_layout,
      "Exit 2 is narrower than the walkway, so it isn't counted.",
    ],
    [rounds_used(1, of: 1)],
    chairs: 10,
    tried: :roomy_layouts,
  )

  with_tool(() => {
    expect run_command("-", input: with_narrow_exit("4.3")) == CommandResult { stdout }
  })
}

test "the wedding fits around its head table, and the sheet says that one is fixed" with scenarios {
  with_tool(() => {
    result = run_command("- --out plan.svg", input: samples.wedding_with_head_table())
    expect result.exit_code == 0
    expect result.stdout.lines()[1..3]
      == ["Fits: 164 guests at 18 tables.", "Fixed in place: 1 table."]
    expect (read_file("plan.svg") else "").contains("at 18 tables. Fixed in place: 1 table.")
  })
}

// The file for an event that fixes both of its tables. One has its bare edge by the dance floor.
fn facing_the_floor(y: Str) -> Text {
  round = `{"kind": 1, "at": [5, 4], "chairs": 7}`
  ballroom_with([
    ("guests", "15"),
    ("dance_floor", `{"at": [10, 9], "size": [4, 4]}`),
    ("tables", "[{rounds(1)}, " + `{"size": [2.4, 0.9], "seats": 7, "count": 1}]`),
    ("fixed", "[{round}, \{\"kind\": 2, \"at\": [10, {y}], \"side\": \"top\"}]"),
  ])
}

test "a fixed table counts at its chairs, or else at what it seats" with scenarios {
  stdout = summary(
    [
      "Short by 4 seats: 11 of 15 guests seated.",
      "Fixed in place: 2 tables.",
      "The tables in storage only seat 11.",
    ],
    [rounds_used(1, of: 1), row(1, "long 2.40 × 0.90 m, for 7 (of 1 in storage)")],
    chairs: 11,
    tried: :no_layouts,
  )

  with_tool(() => {
    expect run_command("-", input: facing_the_floor("11.51"))
      == CommandResult { exit_code: 1, stdout }
  })
}

test "if no table can be added, no layout is named, but all are listed" with scenarios {
  input = file_with([
    ("outline", "[[0, 0], [8, 0], [8, 4.6], [0, 4.6]]"),
    ("kitchen", `{"at": [0, 2.3], "width": 1.4}`),
    ("exits", `[{"at": [8, 2.3], "width": 1.6}]`),
    ("tables", "[{rounds(2)}]"),
    ("fixed", `[{"kind": 1, "at": [4, 1.75]}]`),
  ])

  stdout = summary(
    [
      "Short by 10 seats: 10 of 20 guests seated.",
      "Fixed in place: 1 table.",
      "No room was found for more tables.",
    ],
    [rounds_used(1, of: 2)],
    chairs: 10,
    tried: :all_layouts,
  )

  with_tool(() => {
    expect run_command("-", input: input) == CommandResult { exit_code: 1, stdout }
  })
}

test "a fixed table that breaks a rule gets exit code 2, and no file is written" with scenarios {
  across_the_room = file_with([
    ("guests", "30"),
    ("outline", "[[0, 0], [16, 0], [16, 7], [0, 7]]"),
    ("kitchen", `{"at": [0, 3.5], "width": 1.4}`),
    ("exits", `[{"at": [16, 3.5], "width": 1.6}]`),
    ("tables", "[{rounds(3)}]"),
    (
      "fixed",
      `[{"kind": 1, "at": [8, 1.75]}, {"kind": 1, "at": [8, 5.25]}, {"kind": 1, "at": [12, 1.75]}]`,
    ),
  ])

  too_few_guests = ballroom_with([
    ("guests", "9"),
    ("tables", "[{rounds(3)}]"),
    (
      "fixed",
      `[{"kind": 1, "at": [5, 4], "chairs": 8}, {"kind": 1, "at": [10, 4]}, {"kind": 1, "at": [15, 4]}]`,
    ),
  ])

  (input, message) = each(
    (facing_the_floor("11.5"), `"fixed[1]": is too near the dance floor`),
    (across_the_room, `"fixed[1]": shuts off exit 1 ("exits[0]")`),
    (
      too_few_guests,
      `"fixed[2]": needs more guests than are coming: the fixed tables so far need 10, and "guests" is 9`,
    ),
  )

  with_tool(() => {
    expect run_command("- --out plan.svg --save agreed.json", input: input)
      == CommandResult { exit_code: 2, stderr: "banquet: {message}\n" }
    expect read_file("plan.svg") is none and read_file("agreed.json") is none
  })
}

test "a saved plan is run again with all of its tables fixed" with scenarios {
  event = ballroom_with([
    ("guests", "36"),
    ("tables", "[{rounds(5)}, {longs(1)}]"),
    ("fixed", `[{"kind": 2, "at": [10, 11.5], "side": "top", "name": "Noivos"}]`),
  ])

  first = summary(
    ["Fits: 36 guests at 5 tables.", "Fixed in place: 1 table.", straight_layout],
    [rounds_used(4, of: 5), longs_used(1, of: 1)],
    chairs: 36,
    tried: :roomy_layouts,
  )

  second = summary(
    ["Fits: 36 guests at 5 tables.", "Fixed in place: 5 tables."],
    [rounds_used(4, of: 5), longs_used(1, of: 1)],
    chairs: 36,
    tried: :no_layouts,
  )

  with_tool(() => {
    scenarios.write_file("event.json", event)
    expect run_command("event.json --save agreed.json") == CommandResult { stdout: first }
    expect run_command("agreed.json") == CommandResult { stdout: second }
  })
}

test "a plan is saved beside its drawing, even with a shortfall" with scenarios {
  with_tool(() => {
    input = file_with([("guests", "99")])
    expect run_command("- -o plan.svg --save agreed.json", input: input).exit_code == 1
    expect (read_file("plan.svg") else "").contains("Short by")
    expect run_command("agreed.json").stdout.contains("Fixed in place")
  })
}

test "a saved plan never replaces the event or the drawing, and one that's lost gets exit code 3"
    with scenarios {
  (command, message) = each(
    ("event.json --out plan --save ./event.json", "--save would overwrite the event file"),
    ("- --out plan --save event.json", "--save would overwrite the event file"),
    ("event.json --out plan --save ./plan", "--out and --save name the same file"),
  )

  with_tool(() => {
    expect run_command(command, input: file_with([]))
      == CommandResult { exit_code: 2, stderr: "banquet: {message}\n" }
    expect read_file("event.json") == file_with([]) and read_file("plan") is none
    expect run_command("event.json --save missing/agreed.json").exit_code == 3
  })
}

test "a saved plan that a second search could add to is kept as it is, until \"full\" is removed"
    with scenarios {
  input = file_with([
    ("guests", "120"),
    ("outline", "[[0, 0], [15, 0], [15, 11], [0, 11]]"),
    ("kitchen", `{"at": [0, 7], "width": 1.4}`),
    ("exits", `[{"at": [11, 0], "width": 1.6}]`),
    ("tables", "[{rounds(30)}, {longs(2)}]"),
  ])

  with_tool(() => {
    expect run_command("- --save agreed.json", input: input).stdout.contains("98 of 120")
    again = run_command("agreed.json")
    expect again.exit_code == 1 and again.stdout.contains("98 of 120")
    expect again.stderr.contains(`"full" is true, so no tables were added`)
    reopened = (read_file("agreed.json") else "").replace(",\n  \"full\": true", "")
    expect run_command("-", input: reopened).stdout.contains("106 of 120")
  })
}

// The file for an event with five round tables in storage.
fn booked_for(guests: Int) -> Text {
  ballroom_with([("guests", "{guests}"), ("tables", "[{rounds(5)}]")])
}

// What that event prints if it fits.
fn booked_summary(verdict: Str, tables: Int, chairs: Int) -> Text {
  summary([verdict, straight_layout], [rounds_used(tables, of: 5)], chairs, tried: :roomy_layouts)
}

test "--guests plans for another number, and the file keeps its own" with scenarios {
  command = each("event.json --guests 45", "--guests 45 event.json")
  with_tool(() => {
    scenarios.write_file("event.json", booked_for(36))
    expect run_command(command)
      == CommandResult { stdout: booked_summary("Fits: 45 guests at 5 tables.", 5, 45) }
    expect read_file("event.json") == booked_for(36)
    expect run_command("event.json")
      == CommandResult { stdout: booked_summary("Fits: 36 guests at 4 tables.", 4, 36) }
  })
}

test "--guests goes from 1 to 10,000, and works with standard input" with scenarios {
  fits = booked_summary("Fits: 1 guest at 1 table.", 1, 1)
  short = summary(
    [
      "Short by 9,950 seats: 50 of 10,000 guests seated.",
      straight_layout,
      "The tables in storage only seat 50.",
    ],
    [rounds_used(5, of: 5)],
    chairs: 50,
    tried: :roomy_layouts,
  )

  with_tool(() => {
    expect run_command("--guests 1 -", input: booked_for(36)) == CommandResult { stdout: fits }
    expect run_command("- --guests 10000", input: booked_for(36))
      == CommandResult { exit_code: 1, stdout: short }
  })
}

test "any other --guests gets exit code 2, and no file is written" with scenarios {
  value = each("0", "10001", "-5", "12.5", "1,000", "1.000", "1_000", "1e2", "many", "")
  with_tool(() => {
    result = run_command("- -o plan.svg --save agreed.json --guests {value}", input: booked_for(36))
    expect result.exit_code == 2 and result.stdout == "" and result.stderr.contains("--guests")
    expect read_file("plan.svg") is none and read_file("agreed.json") is none
  })
}

test "with --guests, the file still needs a valid number of its own" with scenarios {
  input = each(booked_for(36).replace(`"guests": 36, `, ""), booked_for(0), booked_for(10_001))
  with_tool(() => {
    result = run_command("- --guests 20", input: input)
    expect result.exit_code == 2 and result.stderr.contains(`"guests"`)
  })
}

test "--guests prints, draws, saves and refuses just as editing the file would" with scenarios {
  (guests, exit_code) = each((7, 2), (8, 0), (21, 0), (99, 1))
  fixed = ("fixed", `[{"kind": 1, "at": [3.5, 2], "chairs": 8}]`)
  with_tool(() => {
    scenarios.write_file("event.json", file_with([fixed]))
    scenarios.write_file("edited.json", file_with([fixed, ("guests", "{guests}")]))
    tried = run_command("event.json --guests {guests} --out a.svg --save a.json")
    expect tried.exit_code == exit_code
    expect tried == run_command("edited.json --out b.svg --save b.json")
    expect read_file("a.svg") == read_file("b.svg") and read_file("a.json") == read_file("b.json")
  })
}

test "the help describes --guests" with scenarios {
  with_tool(() => { expect run_command("--help").stdout.contains("--guests N") })
}

test "with \"full\", the summary and the sheet say that no tables were added" with scenarios {
  input = ballroom_with([
    ("tables", "[{rounds(5)}]"),
    ("fixed", `[{"kind": 1, "at": [5, 4]}]`),
    ("full", "true"),
  ])

  stdout = summary(
    [
      "Short by 10 seats: 10 of 20 guests seated.",
      "Fixed in place: 1 table.",
      `No tables were added, since "full" is true.`,
    ],
    [rounds_used(1, of: 5)],
    chairs: 10,
    tried: :no_layouts,
  )

  stderr = "banquet: \"full\" is true, so no tables were added. Remove it to look for more room.\n"
  with_tool(() => {
    expect run_command("- --out plan.svg", input: input)
      == CommandResult { exit_code: 1, stdout, stderr }
    expect (read_file("plan.svg") else "").replace("&quot;", `"`).contains(stdout.lines()[3])
  })
}

test "a misspelt field of a fixed table is reported at its line in the file" with scenarios {
  input = """
    \{
      "guests": 20,
      "outline": [[0, 0], [20, 0], [20, 14], [0, 14]],
      "kitchen": \{"at": [0, 7], "width": 1.4},
      "exits": [\{"at": [20, 7], "width": 1.6}],
      "tables": [\{"diameter": 1.8, "seats": 10, "count": 5}],
      "fixed": [\{"kind": 1, "at": [5, 4], "nmae": "Noivos"}]
    }
    """

  stderr = "banquet: \"fixed[0].nmae\": line 7: nmae isn't allowed here. Did you mean name?\n"
  with_tool(() => {
    expect run_command("-", input: input) == CommandResult { exit_code: 2, stderr }
  })
}

test "a fixed table may close one way around a post at a door, but not both" with scenarios {
  is_kitchen = each(false, true)
  stdout = summary(
    ["Fits: 10 guests at 1 table.", "Fixed in place: 1 table."],
    [rounds_used(1, of: 5)],
    chairs: 10,
    tried: :no_layouts,
  )

  stderr = "banquet: \"fixed[1]\": shuts off exit 1 (\"exits[0]\")\n"
  with_tool(() => {
    expect run_command("-", input: samples.post_at_wide_door(is_kitchen, ["[3.3, 7.2]"]))
      == CommandResult { stdout }
    expect run_command("-", input: samples.post_at_wide_door(is_kitchen, [
      "[3.3, 7.2]", "[1.8, 4]",
    ])) == CommandResult { exit_code: 2, stderr }
  })
}

test "an exit that fills a recess as wide as the walkway is counted, and kept open" with scenarios {
  in_front = [("guests", "10"), ("fixed", `[{"kind": 1, "at": [5.45, 6.7]}]`)]
  stderr = "banquet: \"fixed[0]\": shuts off exit 2 (\"exits[1]\")\n"
  with_tool(() => {
    result = run_command("-", input: samples.exit_in_recess([("guests", "50")]))
    expect result.exit_code == 1 and result.stdout.contains("40 of 50 guests seated")
    expect not result.stdout.contains("Exit 2")
    expect run_command("-", input: samples.exit_in_recess(in_front))
      == CommandResult { exit_code: 2, stderr }
  })
}

test "guests are seated though the kitchen door and the only exit both fill recesses"
    with scenarios {
  input = samples.exit_in_recess([
    ("guests", "10"),
    (
      "outline",
      "[[0, 0], [10.5, 0], [10.5, 3.5], [12.5, 3.5], [12.5, 4.4], [10.5, 4.4], [10.5, 9], [5.9, 9], [5.9, 10], [5, 10], [5, 9], [0, 9]]",
    ),
    ("kitchen", `{"at": [12.5, 3.95], "width": 0.9}`),
    ("exits", `[{"at": [5.45, 10], "width": 0.9}]`),
  ])

  stdout = summary(
    ["Fits: 10 guests at 1 table.", straight_layout],
    [rounds_used(1, of: 5)],
    chairs: 10,
    tried: :roomy_layouts,
  )

  with_tool(() => {
    expect run_command("-", input: input) == CommandResult { stdout }
  })
}

test "an exit around a bend as wide as the walkway isn't counted, but is kept open" with scenarios {
  bend: List<(Str, Str)> = [
    (
      "outline",
      "[[0, 0], [10.5, 0], [10.5, 9], [5.9, 9], [5.9, 10], [8, 10], [8, 10.9], [5, 10.9], [5, 9], [0, 9]]",
    ),
    ("exits", `[{"at": [10.5, 4], "width": 1.2}, {"at": [8, 10.45], "width": 0.9}]`),
  ]

  in_front = [("fixed", `[{"kind": 1, "at": [5.45, 6.7]}]`)]
  stderr = "banquet: \"fixed[0]\": shuts off exit 2 (\"exits[1]\")\n"
  with_tool(() => {
    result = run_command("-", input: samples.exit_in_recess(bend + [("guests", "50")]))
    expect result.exit_code == 1
    expect result.stdout.contains("\nThe way to exit 2 is too tight, so it isn't counted.\n\n")
    expect run_command("-", input: samples.exit_in_recess(bend + in_front))
      == CommandResult { exit_code: 2, stderr }
  })
}

test "an exit that takes a turn to reach, past a pillar, is obstructed but kept open"
    with scenarios {
  room = [
    samples.alcove,
    ("exits", `[{"at": [12, 4], "width": 1}, {"at": [6.25, 15], "width": 1.6}]`),
    ("pillars", `[{"at": [6.25, 14.1], "diameter": 0.3}]`),
    ("guests", "8"),
  ]

  in_the_mouth = file_with(room[..] + [("fixed", `[{"kind": 1, "at": [6.25, 9]}]`)])
  with_tool(() => {
    expect run_command("-", input: file_with(room)).stdout.contains("Exit 2 is obstructed")
    expect run_command("-", input: in_the_mouth).stderr.contains("shuts off exit 2")
  })
}
