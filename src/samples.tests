// Events for the tests.
import ./event { Event }
import ./event_file

// A bare room of 12 by 8 m. The kitchen is in the left wall, and the exit is in the right one.
const plain_fields: List<(Text, Text)> = [
  ("guests", "20"),
  ("outline", "[[0, 0], [12, 0], [12, 8], [0, 8]]"),
  ("kitchen", `{"at": [0, 4], "width": 1.2}`),
  ("exits", `[{"at": [12, 4], "width": 1.6}]`),
  (
    "tables",
    `[{"diameter": 1.5, "seats": 8, "count": 4}, {"size": [2, 0.8], "seats": 6, "count": 2}]`,
  ),
]

// The file for the bare room, with these fields added or replaced.
pub fn file_with(changes: [(Str, Str)]) -> Text {
  var fields = Map.of_pairs(plain_fields)
  for (name, value) in changes { fields[name] = value }
  "\{" + fields.map((name, value) => "\"{name}\": {value}").join(", ") + "}"
}

pub fn event_with(changes: [(Str, Str)]) -> Event { event_file.parse(file_with(changes)) }
