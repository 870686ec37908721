// Which doors the command counts, what it says of the others, and the ways that it keeps open.
import server/scenarios { CommandResult, run_command }
import ./main { with_tool }
import ./samples { file_with, rounds }
import ./summaries { rounds_used, straight_layout, summary }

test "a door that fills its wall is accepted, but not one that's wider" with scenarios {
  recess =
    ("outline", "[[0, 0], [12, 0], [12, 4], [13, 4], [13, 5.25], [12, 5.25], [12, 9], [0, 9]]")
  room = [recess, ("kitchen", `{"at": [0, 4.5], "width": 1.4}`), ("tables", "[{rounds(2)}]")]
  stdout = summary(
    ["Fits: 20 guests at 2 tables.", straight_layout],
    [rounds_used(2, of: 2)],
    chairs: 20,
    tried: :roomy_layouts,
  )

  stderr = "banquet: \"exits[0]\": isn't all in one wall (\"at\" is its middle)\n"
  fills = file_with(room + [("exits", `[{"at": [13, 4.62], "width": 1.25}]`)])
  wider = file_with(room + [("exits", `[{"at": [13, 4.63], "width": 1.26}]`)])
  with_tool(() => {
    expect run_command("-", input: fills) == CommandResult { stdout }
    expect run_command("-", input: wider) == CommandResult { exit_code: 2, stderr }
  })
}

test "a wide door is used, though a pillar stands in front of its middle" with scenarios {
  input = file_with([
    ("guests", "8"),
    ("kitchen", `{"at": [0, 4], "width": 3}`),
    ("exits", `[{"at": [12, 4], "width": 4}]`),
    ("pillars", each(`[{"at": [0, 4], "diameter": 0.2}]`, `[{"at": [11.3, 4], "diameter": 0.3}]`)),
  ])

  with_tool(() => {
    result = run_command("-", input: input)
    expect result.exit_code == 0 and not result.stdout.contains("obstructed")
  })
}

test "a fixed table may close one way around a post at a door, but not both" with scenarios {
  is_kitchen = each(false, true)
  stdout = summary(
    ["Fits: 10 guests at 1 table.", "Fixed in place: 1 table."],
    [rounds_used(1, of: 5)],
    chairs: 10,
    tried: :no_layouts,
  )

  stderr = "banquet: \"fixed[1]\": shuts off exit 1 (\"exits[0]\")\n"
  with_tool(() => {
    expect run_command("-", input: samples.post_at_wide_door(is_kitchen, ["[3.3, 7.2]"]))
      == CommandResult { stdout }
    expect run_command("-", input: samples.post_at_wide_door(is_kitchen, [
      "[3.3, 7.2]", "[1.8, 4]",
    ])) == CommandResult { exit_code: 2, stderr }
  })
}

test "an exit that fills a recess as wide as the walkway is counted, and kept open" with scenarios {
  in_front = [("guests", "10"), ("fixed", `[{"kind": 1, "at": [5.45, 6.7]}]`)]
  stderr = "banquet: \"fixed[0]\": shuts off exit 2 (\"exits[1]\")\n"
  with_tool(() => {
    result = run_command("-", input: samples.exit_in_recess([("guests", "50")]))
    expect result.exit_code == 1 and result.stdout.contains("40 of 50 guests seated")
    expect not result.stdout.contains("Exit 2")
    expect run_command("-", input: samples.exit_in_recess(in_front))
      == CommandResult { exit_code: 2, stderr }
  })
}

test "guests are seated though the kitchen door and the only exit both fill recesses"
    with scenarios {
  input = samples.exit_in_recess([
    ("guests", "10"),
    (
      "outline",
      "[[0, 0], [10.5, 0], [10.5, 3.5], [12.5, 3.5], [12.5, 4.4], [10.5, 4.4], [10.5, 9], [5.9, 9], [5.9, 10], [5, 10], [5, 9], [0, 9]]",
    ),
    ("kitchen", `{"at": [12.5, 3.95], "width": 0.9}`),
    ("exits", `[{"at": [5.45, 10], "width": 0.9}]`),
  ])

  stdout = summary(
    ["Fits: 10 guests at 1 table.", straight_layout],
    [rounds_used(1, of: 5)],
    chairs: 10,
    tried: :roomy_layouts,
  )

  with_tool(() => {
    expect run_command("-", input: input) == CommandResult { stdout }
  })
}

test "an exit that's no use is pointed out" with scenarios {
  input = file_with([
    ("guests", "8"),
    (
      "exits",
      `[{"at": [2, 0], "width": 1}, {"at": [2, 8], "width": 0.8}, {"at": [5, 0], "width": 1}, {"at": [12, 4], "width": 1}]`,
    ),
    ("pillars", `[{"at": [5, 0.5], "diameter": 0.4}, {"at": [10, 4], "size": [0.4, 7]}]`),
  ])

  with_tool(() => {
    result = run_command("-", input: input)
    expect result.exit_code == 0
    expect result.stdout.lines().filter(line => line.starts_with("Exit")) == [
      "Exit 2 is narrower than the walkway, so it isn't counted.",
      "Exit 3 is obstructed, so it isn't counted.",
      "Exit 4 is cut off even in the empty room, so it isn't counted.",
    ]
  })
}

// The file for a room that one round table nearly fills from side to side. An 80 cm exit is at the
// far end from the kitchen.
fn with_narrow_exit(width: Str) -> Text {
  file_with([
    ("guests", "10"),
    ("outline", "[[0, 0], [12, 0], [12, {width}], [0, {width}]]"),
    ("walkway", "1.2"),
    ("kitchen", `{"at": [0, 1.8], "width": 1.4}`),
    ("exits", `[{"at": [1.5, 0], "width": 1.6}, {"at": [12, 1.8], "width": 0.8}]`),
    ("tables", "[{rounds(1)}]"),
  ])
}

test "a table isn't set where it would wall off a narrow exit" with scenarios {
  stdout = summary(
    [
      "Short by 10 seats: 0 of 10 guests seated.",
      "No room was found for more tables.",
      "Exit 2 is narrower than the walkway, so it isn't counted.",
    ],
    [rounds_used(0, of: 1)],
    chairs: 0,
    tried: :all_layouts,
  )

  with_tool(() => {
    expect run_command("-", input: with_narrow_exit("3.6"))
      == CommandResult { exit_code: 1, stdout }
  })
}

test "the path to a narrow exit needn't be as wide as the walkway" with scenarios {
  stdout = summary(
    [
      "Fits: 10 guests at 1 table.",
      straight_layout,
      "Exit 2 is narrower than the walkway, so it isn't counted.",
    ],
    [rounds_used(1, of: 1)],
    chairs: 10,
    tried: :roomy_layouts,
  )

  with_tool(() => {
    expect run_command("-", input: with_narrow_exit("4.3")) == CommandResult { stdout }
  })
}

test "an exit around a bend as wide as the walkway isn't counted, but is kept open" with scenarios {
  bend: List<(Str, Str)> = [
    (
      "outline",
      "[[0, 0], [10.5, 0], [10.5, 9], [5.9, 9], [5.9, 10], [8, 10], [8, 10.9], [5, 10.9], [5, 9], [0, 9]]",
    ),
    ("exits", `[{"at": [10.5, 4], "width": 1.2}, {"at": [8, 10.45], "width": 0.9}]`),
  ]

  in_front = [("fixed", `[{"kind": 1, "at": [5.45, 6.7]}]`)]
  stderr = "banquet: \"fixed[0]\": shuts off exit 2 (\"exits[1]\")\n"
  with_tool(() => {
    result = run_command("-", input: samples.exit_in_recess(bend + [("guests", "50")]))
    expect result.exit_code == 1
    expect result.stdout.contains("\nThe way to exit 2 is too tight, so it isn't counted.\n\n")
    expect run_command("-", input: samples.exit_in_recess(bend + in_front))
      == CommandResult { exit_code: 2, stderr }
  })
}

test "an exit that takes a turn to reach, past a pillar, is obstructed but kept open"
    with scenarios {
  room = [
    samples.alcove,
    ("exits", `[{"at": [12, 4], "width": 1}, {"at": [6.25, 15], "width": 1.6}]`),
    ("pillars", `[{"at": [6.25, 14.1], "diameter": 0.3}]`),
    ("guests", "8"),
  ]

  in_the_mouth = file_with(room[..] + [("fixed", `[{"kind": 1, "at": [6.25, 9]}]`)])
  with_tool(() => {
    expect run_command("-", input: file_with(room)).stdout.contains("Exit 2 is obstructed")
    expect run_command("-", input: in_the_mouth).stderr.contains("shuts off exit 2")
  })
}

// In the ballroom with these changes, a table that's fixed at this place seats all ten guests.
fn expect_remarks(changes: [(Str, Str)], at: Str, remarks: [Str]) {
  fixed = "[\{\"kind\": 1, \"at\": {at}}]"
  input = samples.ballroom_with(
    [("guests", "10"), ("tables", "[{rounds(2)}]"), ("fixed", fixed)] + changes
  )
  stdout = summary(
    ["Fits: 10 guests at 1 table.", "Fixed in place: 1 table."] + remarks,
    [rounds_used(1, of: 2)],
    chairs: 10,
    tried: :no_layouts,
  )
  with_tool(() => {
    expect run_command("-", input: input) == CommandResult { stdout }
  })
}

test "an exit around a tight bend is the only one that gets a remark" with scenarios {
  room = [
    (
      "outline",
      "[[0, 0], [20, 0], [20, 14], [5.9, 14], [5.9, 15], [8, 15], [8, 15.9], [5, 15.9], [5, 14], [0, 14]]",
    ),
    ("exits", `[{"at": [20, 7], "width": 1.6}, {"at": [8, 15.45], "width": 0.9}]`),
  ]

  expect_remarks(room, "[10, 4]", ["The way to exit 2 is too tight, so it isn't counted."])
}

test "exits that are no use are pointed out even if no layout is tried" with scenarios {
  room = [
    (
      "exits",
      `[{"at": [3, 0], "width": 1.6}, {"at": [3, 14], "width": 0.8}, {"at": [14, 0], "width": 1}, {"at": [20, 7], "width": 1.6}]`,
    ),
    ("pillars", `[{"at": [14, 0.5], "diameter": 0.4}, {"at": [17, 7], "size": [0.4, 13]}]`),
  ]

  expect_remarks(room, "[8, 7]", [
    "Exit 2 is narrower than the walkway, so it isn't counted.",
    "Exit 3 is obstructed, so it isn't counted.",
    "Exit 4 is cut off even in the empty room, so it isn't counted.",
  ])
}

test "if a tight gap divides the room, the exit on the unused side is too tight" with scenarios {
  (wall, at, exit) = each((8, "[4.5, 6.2]", 2), (2, "[11, 6.2]", 1))
  pillars = samples.wall_with_tight_gap(wall)
  room: List<(Str, Str)> = [
    ("outline", "[[0, 0], [20, 0], [20, 8], [0, 8]]"),
    ("kitchen", `{"at": [0, 4], "width": 1.2}`),
    ("exits", `[{"at": [1, 0], "width": 1}, {"at": [19, 0], "width": 1}]`),
    ("pillars", pillars),
  ]

  expect_remarks(room, at, ["The way to exit {exit} is too tight, so it isn't counted."])
}
