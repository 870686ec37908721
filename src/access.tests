import ./floor { cell_size }
import ./reach { aisle_slack }
import ./samples { alcove, event_with, long_at, round_at }

fn added(event: Event, tables: [Table]) -> List<Table> {
  var access = Access.of_empty_room(event) else panic("the empty room has a way through")
  access.add_each(event, tables)
  access.tables
}

test "a table is turned away if it would wall off the exit" {
  (low, high) = (round_at(6000, 2000), round_at(6000, 5900))
  expect added(event_with([]), [low, high]) == [low]
  expect added(event_with([]), [high, low]) == [high]
}

test "an aisle with the slack to spare is found, wherever the grid falls" {
  y = 1560 + each(0..cell_size)
  tables = [round_at(6000, y), round_at(6000, y + 3000 + 900 + aisle_slack)]
  expect added(event_with([]), tables) == tables
}

test "a table is turned away if it would shut in an earlier one, or can't be reached itself" {
  // The alcove at the top has room for two tables, one behind the other.
  event = event_with([alcove])
  (back, front) = (round_at(6250, 13_000), round_at(6250, 9000))
  expect added(event, [back, front]) == [back]
  expect added(event, [front, back]) == [front]
}

test "a long table is turned away if either side would be boxed in, or it would box one in" {
  event = event_with([])
  long = long_at(6000, 1210)

  // Its lower chairs have their backs to the wall, so they're served from an end of the row.
  (left, right) = (long_at(3940, 1210), long_at(8060, 1210))
  expect added(event, [long, left, right]) == [long, left]
  expect added(event, [left, right, long]) == [left, right]
}

test "a room has no access if a door is too narrow, or the dance floor splits it" {
  change: (Str, Str) = each(
    ("kitchen", `{"at": [0, 4], "width": 0.8}`),
    ("exits", `[{"at": [12, 4], "width": 0.8}]`),
    ("dance_floor", `{"at": [6, 4], "size": [2, 6.4]}`),
  )

  expect Access.of_empty_room(event_with([change])) is none
}

test "a table is turned away if it would wall off one of two exits, or the dance floor" {
  at_the_back: (Str, Str) = each(
    ("exits", `[{"at": [12, 4], "width": 1}, {"at": [6, 15], "width": 1}]`),
    ("dance_floor", `{"at": [6.25, 13.5], "size": [3, 3]}`),
  )

  expect added(event_with([alcove]), [round_at(6250, 9000)]).size == 1
  expect added(event_with([alcove, at_the_back]), [round_at(6250, 9000)]).is_empty()
}

test "a table is turned away if it would wall off a narrow exit that has a path of its own width" {
  // A screen across the alcove leaves a gap of 90, 80 or 70 cm.
  (width, screen, is_kept): (Str, Str, Bool) = each(
    ("0.89", "[]", true),
    ("0.5", "[]", true),
    ("0.49", "[]", false),
    ("0.8", `[{"at": [5.8, 12], "size": [2.6, 0.1]}]`, true),
    ("0.8", `[{"at": [5.85, 12], "size": [2.7, 0.1]}]`, true),
    ("0.81", `[{"at": [5.85, 12], "size": [2.7, 0.1]}]`, false),
    ("0.8", `[{"at": [5.9, 12], "size": [2.8, 0.1]}]`, false),
    ("0.6", `[{"at": [5.9, 12], "size": [2.8, 0.1]}]`, true),
  )

  exits = "[\{\"at\": [12, 4], \"width\": 1}, \{\"at\": [6, 15], \"width\": {width}}]"
  event = event_with([alcove, ("exits", exits), ("pillars", screen)])
  expect added(event, [round_at(6250, 9000)]).is_empty() == is_kept
}

test "each narrow exit needs just its own width, past a table that leaves 70 cm" {
  // This alcove is 30 cm wider than the usual one.
  outline = "[[0, 0], [12, 0], [12, 8], [8.3, 8], [8.3, 15], [4.5, 15], [4.5, 8], [0, 8]]"
  (first, second, is_added) =
    each(("0.6", "0.6", true), ("0.5", "0.6", true), ("0.6", "0.71", false))
  narrow = "\{\"at\": [5, 15], \"width\": {first}}, \{\"at\": [7, 15], \"width\": {second}}"
  event =
    event_with([("outline", outline), ("exits", "[\{\"at\": [12, 4], \"width\": 1}, {narrow}]")])
  expect added(event, [round_at(6100, 9000)]).size == Int(is_added)
}

test "a table is turned away if it would wall off a double exit with a post in its middle" {
  event = event_with([
    alcove,
    ("exits", `[{"at": [12, 4], "width": 1}, {"at": [6.25, 15], "width": 2.4}]`),
    ("pillars", `[{"at": [6.25, 15], "size": [0.1, 0.1]}]`),
  ])

  expect added(event, [round_at(6250, 9000)]).is_empty()
}

test "the dance floor isn't reached through a thin partition or screen that it touches" {
  // The floor is at the back of a bay, 3.5 m wide, and the rest of the room is open.
  outline = "[[0, 0], [12, 0], [12, 15], [0, 15]]"
  (walls, pillars): (Str, Str) = each(
    ("[[0, 0], [12, 0], [12, 15], [3.51, 15], [3.51, 8], [3.5, 8], [3.5, 15], [0, 15]]", "[]"),
    (outline, `[{"at": [3.51, 11.5], "size": [0.02, 7]}]`),
  )

  floor = `{"at": [1.75, 13.5], "size": [3.5, 3]}`
  event = event_with([("outline", walls), ("pillars", pillars), ("dance_floor", floor)])
  (in_the_bay, behind_it) = (round_at(1810, 10_140), round_at(5100, 13_400))
  expect added(event, [in_the_bay, behind_it]) == [behind_it]
}

test "if a screen at the kitchen door splits the room, the larger part with an exit is used" {
  (exits, used): (Str, Int) = each(
    (`[{"at": [12, 1], "width": 1}, {"at": [12, 6], "width": 1}]`, 1),
    (`[{"at": [12, 1], "width": 1}]`, 0),
  )

  event = event_with([
    ("kitchen", "\{\"at\": [0, {each("2.5", "3.5")}], \"width\": 4}"),
    ("pillars", `[{"at": [6, 3], "size": [12, 0.1]}]`),
    ("exits", exits),
  ])

  access = Access.of_empty_room(event) else panic("there's a way through")
  expect access.exits.map(exit => Int(exit.door)) == [used]
}
