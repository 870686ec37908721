// Events for the tests.
import ./event { Event }
import ./event_file
import ./furniture { Table }
import ./geometry { point }

// A bare room of 12 by 8 m. The kitchen is in the left wall, and the exit is in the right one.
const plain_fields: List<(Text, Text)> = [
  ("guests", "20"),
  ("outline", "[[0, 0], [12, 0], [12, 8], [0, 8]]"),
  ("kitchen", `{"at": [0, 4], "width": 1.2}`),
  ("exits", `[{"at": [12, 4], "width": 1.6}]`),
  (
    "tables",
    `[{"diameter": 1.5, "seats": 8, "count": 4}, {"size": [2, 0.8], "seats": 6, "count": 2}]`,
  ),
]

// The file for the bare room, with these fields added or replaced.
pub fn file_with(changes: [(Str, Str)]) -> Text {
  var fields = Map.of_pairs(plain_fields)
  for (name, value) in changes { fields[name] = value }
  "\{" + fields.map((name, value) => "\"{name}\": {value}").join(", ") + "}"
}

pub fn event_with(changes: [(Str, Str)]) -> Event { event_file.parse(file_with(changes)) }

// Tables of the bare room's two kinds.
pub fn round_at(x: Int, y: Int) -> Table { Table { kind: 0, centre: point(x, y) } }
pub fn long_at(x: Int, y: Int) -> Table { Table { kind: 1, centre: point(x, y) } }

// Gives the bare room an alcove in its top wall, 3.5 m wide and 7 m deep. One round table closes
// it.
pub const alcove =
  ("outline", "[[0, 0], [12, 0], [12, 8], [8, 8], [8, 15], [4.5, 15], [4.5, 8], [0, 8]]")

// The entries of "tables" for the hotel's usual kinds.
pub fn rounds(count: Int) -> Text { "\{\"diameter\": 1.8, \"seats\": 10, \"count\": {count}}" }
pub fn longs(count: Int) -> Text { "\{\"size\": [2.4, 0.9], \"seats\": 8, \"count\": {count}}" }

// The file for a room with a stage against its top wall, and only long tables.
pub fn banquet_with_stage() -> Text {
  file_with([
    ("guests", "240"),
    ("outline", "[[0, 0], [20, 0], [20, 16], [0, 16]]"),
    ("kitchen", `{"at": [0, 6], "width": 1.4}`),
    ("exits", `[{"at": [11, 0], "width": 2}, {"at": [20, 9], "width": 1.6}]`),
    ("pillars", `[{"at": [10.0, 14.5], "size": [6, 3]}]`),
    ("tables", `[{"size": [1.83, 0.76], "seats": 6, "count": 50}]`),
  ])
}

// The file for the room of examples/wedding.json, with any changes.
pub fn wedding(guests: Int, round_count: Int, long_count: Int, changes: [(Str, Str)] = []) -> Text {
  file_with(
    [
      ("title", `"Casamento de Inês e Tiago, Salão Atlântico"`),
      ("guests", "{guests}"),
      ("outline", "[[0, 0], [27, 0], [27, 13], [23, 18], [8, 18], [8, 14], [0, 14]]"),
      (
        "pillars",
        `[{"at": [8, 5], "diameter": 0.6}, {"at": [20, 5], "diameter": 0.6}, {"at": [20, 12], "size": [0.6, 0.6]}]`,
      ),
      ("dance_floor", `{"at": [14, 15], "size": [6, 6]}`),
      ("kitchen", `{"at": [0, 11.5], "width": 1.4}`),
      ("exits", `[{"at": [14, 0], "width": 2}, {"at": [25, 15.5], "width": 1.6}]`),
      ("tables", "[{rounds(round_count)}, {longs(long_count)}]"),
    ] + changes
  )
}

// The same, with a head table beside the dance floor.
pub fn wedding_with_head_table() -> Text {
  head = `{"size": [4.8, 0.9], "seats": 16, "count": 1}`
  wedding(164, 14, 6, [
    ("tables", "[{rounds(14)}, {longs(6)}, {head}]"),
    (
      "fixed",
      `[{"kind": 3, "at": [10.4, 15.4], "turned": true, "side": "left", "chairs": 6, "name": "Inês e Tiago"}]`,
    ),
  ])
}

// The file for a bare room of 20 by 14 m, with these fields added or replaced.
pub fn ballroom_with(changes: [(Str, Str)]) -> Text {
  file_with(
    [
      ("outline", "[[0, 0], [20, 0], [20, 14], [0, 14]]"),
      ("kitchen", `{"at": [0, 7], "width": 1.4}`),
      ("exits", `[{"at": [20, 7], "width": 1.6}]`),
    ] + changes
  )
}

// The file for a room with a post in front of a wide door, which is the kitchen's or else the exit.
// A round table is fixed at each of these places.
pub fn post_at_wide_door(is_kitchen: Bool, places: [Str]) -> Text {
  (wide, other) = (`{"at": [0, 7.7], "width": 2.4}`, `{"at": [14, 4.5], "width": 1.2}`)
  file_with([
    ("guests", "10"),
    ("outline", "[[0, 0], [14, 0], [14, 9], [0, 9]]"),
    ("kitchen", if is_kitchen { wide } else { other }),
    ("exits", "[{if is_kitchen { other } else { wide }}]"),
    ("pillars", `[{"at": [1, 7.7], "diameter": 0.3}]`),
    ("tables", "[{rounds(5)}]"),
    ("fixed", "[{places.map(at => "\{\"kind\": 1, \"at\": {at}}").join(", ")}]"),
  ])
}

// The file for a room whose second exit fills a recess, which is just as wide as the walkway.
pub fn exit_in_recess(changes: [(Str, Str)]) -> Text {
  file_with(
    [
      ("outline", "[[0, 0], [10.5, 0], [10.5, 9], [5.9, 9], [5.9, 10], [5, 10], [5, 9], [0, 9]]"),
      ("exits", `[{"at": [10.5, 4], "width": 1.2}, {"at": [5.45, 10], "width": 0.9}]`),
      ("tables", "[{rounds(5)}]"),
    ] + changes
  )
}

// The "pillars" for a wall across a room that's 8 m deep. Its gap is straight in from the bare
// room's kitchen door, and just as wide as the walkway.
pub fn wall_with_tight_gap(x: Int) -> Text {
  "[\{\"at\": [{x}, 0], \"size\": [0.2, 7.1]}, \{\"at\": [{x}, 8], \"size\": [0.2, 7.1]}]"
}
