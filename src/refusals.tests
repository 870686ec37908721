import ./event { FixedTable }
import ./geometry { point }
import ./rooms { Room }
import ./samples { alcove, event_with, long_at, round_at }

// What's said of these fixed tables, in the bare room with these changes.
fn answer(changes: [(Str, Str)], tables: [Table]) -> Text {
  event = Event { ..event_with(changes), fixed: tables.map(table => FixedTable { table }) }
  refusal = first(event) else return "accepted"
  "{refusal.entry} {refusal.reason}"
}

test "a table that doesn't stand clear is told what it's too near" {
  fixtures = [
    ("pillars", `[{"at": [1, 1], "diameter": 0.4}, {"at": [11, 1], "diameter": 0.4}]`),
    ("dance_floor", `{"at": [1, 7], "size": [2, 2]}`),
  ]

  expect answer(fixtures, [round_at(6000, 1560)]) == "accepted"
  expect answer(fixtures, [round_at(6000, 1550)]) == "0 is too near a wall"
  expect answer(fixtures, [round_at(20_000, 4000)]) == "0 is outside the room"
  expect answer(fixtures, [round_at(9500, 1600)]) == `0 is too near a pillar ("pillars[1]")`
  expect answer(fixtures, [round_at(3500, 6400)]) == "0 is too near the dance floor"
  expect answer(fixtures, [round_at(3000, 4000)]) == "0 is too near the kitchen door"
  expect answer(fixtures, [round_at(9000, 4000)]) == `0 is too near exit 1 ("exits[0]")`
  expect answer(fixtures, [round_at(6000, 1560), round_at(6000, 4610)])
    == `1 is too near table 1 ("fixed[0]")`
}

test "a bare edge stays 6 cm from a wall, and needs no walkway" {
  stock = [("tables", `[{"size": [7, 0.8], "seats": 20, "count": 1}]`)]
  expect answer(stock, [Table { kind: 0, centre: point(6000, 460), sides: :high }]) == "accepted"
  expect answer(stock, [Table { kind: 0, centre: point(6000, 450), sides: :high }])
    == "0 is too near a wall"
  expect answer(stock, [Table { kind: 0, centre: point(6000, 1210), sides: :low }])
    == "0 has chairs with no walkways to the kitchen and an exit"
}

test "everything that a table has to clear has a name" (room: Room) {
  expect kept_clear(room.event()).map(((shape, _)) => shape) == room.event().no_table_zones()
}

test "a table that cuts something off is told which" {
  mouth = round_at(6250, 9000)
  exits = "[\{\"at\": [12, 4], \"width\": 1}, \{\"at\": [6, 15], \"width\": {each("1", "0.8")}}]"
  expect answer([alcove, ("exits", exits)], [mouth]) == `0 shuts off exit 2 ("exits[1]")`
  expect answer([alcove, ("dance_floor", `{"at": [6.25, 13.5], "size": [3, 3]}`)], [mouth])
    == "0 shuts off the dance floor"
  expect answer([alcove], [long_at(6000, 1210), round_at(6250, 13_000), mouth, long_at(2500, 1210)])
    == `2 leaves table 2 ("fixed[1]") without its walkways`
  expect answer([("walkway", "1.3")], [round_at(6000, 1560)]).starts_with("0 has no walkways")
}

test "a table may wall off a wide exit behind a narrow gap, or a narrow exit that's obstructed" {
  (width, pillars) = each(
    ("1.6", `[{"at": [5.85, 12], "size": [2.7, 0.1]}]`),
    ("0.8", `[{"at": [6, 14.7], "diameter": 0.2}]`),
  )

  exits = "[\{\"at\": [12, 4], \"width\": 1}, \{\"at\": [6, 15], \"width\": {width}}]"
  expect answer([alcove, ("exits", exits), ("pillars", pillars)], [round_at(6250, 9000)])
    == "accepted"
}

test "the first table at fault is refused, whatever is wrong with later ones" {
  (low, high, outside) = (round_at(6000, 2000), round_at(6000, 5900), round_at(20_000, 4000))
  expect answer([], [low, high, outside]) == `1 shuts off exit 1 ("exits[0]")`
  expect answer([], [long_at(2000, 1210), long_at(6000, 1210), long_at(10_000, 1210), outside])
    == "2 exceeds the stock of kind 2, which has 2 in storage"
  expect answer([("guests", "1")], [low, long_at(2000, 1210), high])
    == `1 needs more guests than are coming: the fixed tables so far need 2, and "guests" is 1`
}

test "tables may divide the floor at the kitchen door, if each part that has a table has an exit" {
  // With the screen, the first table makes a wall from the kitchen door to the far side.
  room = [
    ("kitchen", `{"at": [0, 4], "width": 3}`),
    ("pillars", `[{"at": [2.5, 4], "size": [5, 0.1]}]`),
    (
      "tables",
      `[{"size": [6.8, 0.8], "seats": 6, "count": 1}, {"size": [2, 0.8], "seats": 6, "count": 1}]`,
    ),
  ]

  (low, high) = (`{"at": [2, 0], "width": 1}`, `{"at": [2, 8], "width": 1}`)
  tables = [Table { kind: 0, centre: point(8500, 4000), sides: :low }, long_at(8000, 6700)]
  expect answer(room + [("exits", "[{low}, {high}]")], tables) == "accepted"
  expect answer(room + [("exits", "[{low}]")], tables)
    == "1 has chairs with no walkways to the kitchen and an exit"
}

test "a table may not close an exit's only way, for a gap at the door that's just too narrow" {
  // The way past the first pier is 64 cm wide, and the way past the second is just wide enough.
  room = [
    ("walkway", "0.69"),
    ("outline", "[[0, 0], [12, 0], [12, 12.21], [0, 12.21]]"),
    ("exits", `[{"at": [12, 4], "width": 1.5}, {"at": [7.05, 12.21], "width": 1.79}]`),
    (
      "pillars",
      `[{"at": [6.88, 11.8], "size": [0.21, 0.47]}, {"at": [7.62, 11.36], "size": [0.52, 0.32]}]`,
    ),
  ]

  expect answer(room, [long_at(9300, 11_000)]) == `0 shuts off exit 2 ("exits[1]")`
  expect answer(room, [long_at(4800, 11_000)]) == "accepted"
}
