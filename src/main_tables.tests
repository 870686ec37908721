// Which tables the command takes from storage, and where a long one may stand.
import server/scenarios { CommandResult, run_command }
import ./main { with_tool }
import ./samples { file_with, longs, rounds, wedding }
import ./summaries { longs_used, rounds_used, row, straight_layout, summary }

test "once every table in storage is set out, no other layout is tried" with scenarios {
  input = file_with([
    ("guests", "30"),
    ("outline", "[[0, 0], [20, 0], [20, 14], [0, 14]]"),
    ("kitchen", `{"at": [0, 7], "width": 1.4}`),
    ("exits", `[{"at": [20, 7], "width": 1.6}]`),
    ("tables", "[{rounds(2)}, {longs(1)}]"),
  ])

  stdout = summary(
    [
      "Short by 2 seats: 28 of 30 guests seated.",
      straight_layout,
      "The tables in storage only seat 28.",
    ],
    [rounds_used(2, of: 2), longs_used(1, of: 1)],
    chairs: 28,
    tried: :roomy_layouts,
  )

  with_tool(() => {
    expect run_command("-", input: input) == CommandResult { exit_code: 1, stdout }
  })
}

test "the wedding fits, however many spare round tables there are" with scenarios {
  set_time_limit(120s)
  input = each(wedding(240, 20, 6), wedding(240, 21, 6), wedding(240, 30, 6), wedding(248, 30, 12))
  with_tool(() => { expect run_command("-", input: input).exit_code == 0 })
}

test "round tables stay in storage to make room for long ones" with scenarios {
  set_time_limit(120s)
  input = file_with([
    ("guests", "204"),
    ("outline", "[[0, 0], [23, 0], [23, 16], [0, 16]]"),
    ("kitchen", `{"at": [0, 13], "width": 1.4}`),
    ("exits", `[{"at": [13, 0], "width": 2}, {"at": [23, 4], "width": 1.6}]`),
    ("pillars", `[{"at": [7, 4], "diameter": 0.6}, {"at": [15, 4], "diameter": 0.6}]`),
    ("dance_floor", `{"at": [11, 13.5], "size": [5, 5]}`),
    ("tables", "[{rounds(30)}, {longs(10)}]"),
  ])

  with_tool(() => { expect run_command("-", input: input).exit_code == 0 })
}

test "round tables stay in storage to make room for smaller ones" with scenarios {
  set_time_limit(120s)
  smaller = `{"diameter": 1.5, "seats": 8, "count": 10}`
  input = file_with([
    ("guests", "268"),
    ("outline", "[[0, 0], [28, 0], [28, 17], [0, 17]]"),
    ("kitchen", `{"at": [0, 2], "width": 1.4}`),
    ("exits", `[{"at": [11, 0], "width": 2}, {"at": [28, 10], "width": 1.6}]`),
    ("pillars", `[{"at": [9, 4], "diameter": 0.6}, {"at": [18, 4], "diameter": 0.6}]`),
    ("dance_floor", `{"at": [14, 14.5], "size": [5, 5]}`),
    ("tables", "[{rounds(30)}, {smaller}]"),
  ])

  with_tool(() => { expect run_command("-", input: input).exit_code == 0 })
}

test "an event that fits with two kinds of table fits with a third in storage" with scenarios {
  set_time_limit(120s)
  larger = `{"diameter": 2.1, "seats": 12, "count": 2}`
  input = file_with([
    ("guests", "198"),
    ("outline", "[[0, 0], [24, 0], [24, 14], [0, 14]]"),
    ("kitchen", `{"at": [0, 12], "width": 1.4}`),
    ("exits", `[{"at": [9, 0], "width": 2}, {"at": [24, 2], "width": 1.6}]`),
    ("dance_floor", `{"at": [12, 11.5], "size": [5, 5]}`),
    ("tables", "[{rounds(30)}, {longs(11)}, {larger}]"),
  ])

  with_tool(() => { expect run_command("-", input: input).exit_code == 0 })
}

// The file for a room that's 16 m long, with a door in the middle of each end and one long table.
fn gallery(width: Str, middle: Str, table_length: Int, guests: Int) -> Text {
  file_with([
    ("guests", "{guests}"),
    ("outline", "[[0, 0], [16, 0], [16, {width}], [0, {width}]]"),
    ("kitchen", "\{\"at\": [0, {middle}], \"width\": 1.4}"),
    ("exits", "[\{\"at\": [16, {middle}], \"width\": 1.6}]"),
    ("tables", "[\{\"size\": [{table_length}, 1], \"seats\": {guests}, \"count\": 1}]"),
  ])
}

test "a 10 m table isn't set where only one side has a walkway" with scenarios {
  stdout = summary(
    ["Short by 32 seats: 0 of 32 guests seated.", "No room was found for more tables."],
    [row(0, "long 10.00 × 1.00 m, for 32 (of 1 in storage)")],
    chairs: 0,
    tried: :all_layouts,
  )

  with_tool(() => {
    expect run_command("-", input: gallery("3.8", "1.9", 10, 32))
      == CommandResult { exit_code: 1, stdout }
  })
}

test "a 10 m table fits between two walkways, and a 6 m one beside one" with scenarios {
  (width, middle, length, guests) = each(("4.6", "2.3", 10, 32), ("3.8", "1.9", 6, 20))
  stdout = summary(
    ["Fits: {guests} guests at 1 table.", straight_layout],
    [row(1, "long {length}.00 × 1.00 m, for {guests} (of 1 in storage)")],
    chairs: guests,
    tried: :roomy_layouts,
  )

  with_tool(() => {
    expect run_command("-", input: gallery(width, middle, length, guests))
      == CommandResult { stdout }
  })
}
