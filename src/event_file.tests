import random
import ./samples { event_with }

fn refusal_of_file(source: Str) -> Text {
  _ = parse(source) catch e { return e.message }
  "accepted"
}

fn refusal(name: Str, value: Str) -> Text { refusal_of_file(samples.file_with([(name, value)])) }

test "metres become millimetres, and settings have defaults" {
  event = event_with([
    ("pillars", `[{"at": [3, 2.5], "diameter": 0.45}]`),
    ("dance_floor", `{"at": [6, 6], "size": [3, 4]}`),
    ("tables", `[{"size": [0.76, 1.83], "seats": 6, "count": 9}]`),
  ])

  expect event.pillars == [disc(point(3000, 2500), 225)]
  expect event.dance_floor == rectangle(point(6000, 6000), point(3000, 4000))
  expect event.storage == [TableKind { top: :long(1830, 760), seats: 6, owned: 9 }]
  expect (event.walkway, event.chair_depth, event.door_clearance) == (900, 750, 1500)
}

test "a room that makes no sense is refused, with the place and the reason" {
  expect refusal("outline", "[[0, 0], [12, 8], [12, 0], [0, 8]]")
    == `"outline": has walls that cross or touch`
  expect refusal("exits", "[]") == `"exits": needs at least one exit`
  expect refusal("kitchen", `{"at": [1, 4], "width": 1}`)
    == `"kitchen": isn't all in one wall ("at" is its middle)`
  expect refusal("pillars", `[{"at": [13, 4], "diameter": 1}]`)
    == `"pillars[0]": is outside the room`
  expect refusal("pillars", `[{"at": [12, 2], "diameter": 1}]`) == "accepted"
  expect refusal("pillars", `[{"at": [3, 4]}]`)
    == `"pillars[0]": needs either a "diameter" or a "size"`
  expect refusal("dance_floor", `{"at": [1, 4], "size": [3, 3]}`)
    == `"dance_floor": isn't all inside the room ("at" is its centre)`
}

test "a table can't have more seats than fit around it" {
  expect refusal("tables", `[{"diameter": 1.5, "seats": 12, "count": 1}]`)
    == `"tables[0]": has room for at most 11 seats`
  expect refusal("tables", `[{"size": [1.8, 0.8], "seats": 9, "count": 1}]`)
    == `"tables[0]": has room for at most 8 seats`
}

test "a number that's out of range or too exact, or a misspelled name, is refused" {
  expect refusal("guests", "0") == `"guests": must be 1 to 10000`
  expect refusal("walkway", "90") == `"walkway": must be from 0.5 to 10 metres`
  expect refusal("walkway", "0.905").starts_with(`"walkway": `)
  expect refusal("walk_way", "1.2").contains("walk_way")
}

test "a fixed table is read with its direction, side, chairs and name" {
  head =
    `{"kind": 2, "at": [0.46, 6.5], "turned": true, "side": "right", "chairs": 3, "name": "Inês"}`
  expect event_with([("fixed", "[{head}, " + `{"kind": 1, "at": [6, 2]}]`)]).fixed == [
    FixedTable {
      table: Table { kind: 1, centre: point(460, 6500), is_turned: true, sides: :high },
      chairs: 3,
      name: "Inês",
    },
    FixedTable { table: Table { kind: 0, centre: point(6000, 2000) } },
  ]
}

fn refusal_of_entry(fields: Str) -> Text { refusal("fixed", "[\{\"at\": [6, 2], {fields}}]") }

test "a fixed table is refused for a value that's ruled out" {
  sides = `side": must be "top" or "bottom", or if turned, "left" or "right"`
  (fields, ending) = each(
    (`"kind": 0`, `kind": isn't a place in "tables", counting from 1`),
    (`"kind": 3`, `kind": isn't a place in "tables", counting from 1`),
    (`"kind": 1, "turned": true`, `turned": is only for a long table`),
    (`"kind": 1, "side": "top"`, `side": is only for a long table`),
    (`"kind": 2, "side": "left"`, sides),
    (`"kind": 2, "side": "both"`, sides),
    (`"kind": 2, "side": "top", "turned": true`, sides),
    (`"kind": 1, "chairs": 0`, `chairs": must be 1 to 8`),
    (`"kind": 1, "chairs": 9`, `chairs": must be 1 to 8`),
    (`"kind": 2, "side": "top", "chairs": 4`, `chairs": must be 1 to 3`),
    (`"kind": 1, "name": ""`, `name": must have 1 to 24 characters`),
    (`"name": "Noivos"`, `kind": is needed`),
  )

  expect refusal_of_entry(fields) == "\"fixed[0].{ending}"
}

test "a name may have 24 characters, however they're encoded" {
  letter = each("a", "ê", `e\u0302`)
  expect refusal_of_entry("\"kind\": 1, \"name\": \"{letter.repeat(24)}\"") == "accepted"
  expect refusal_of_entry("\"kind\": 1, \"name\": \"{letter.repeat(25)}\"") != "accepted"
}

test "a misplaced table is refused before a later entry that can't be read, and after an earlier one" {
  outside = `{"kind": 1, "at": [30, 2]}`
  unreadable = each(`{"kind": 9, "at": [6, 2]}`, `{"kind": 1, "at": [6, 2], "seats": 1}`, "7")
  expect refusal("fixed", "[{outside}, {unreadable}]") == `"fixed[0]": is outside the room`
  expect refusal("fixed", "[{unreadable}, {outside}]").starts_with(`"fixed[0]`)
}

test "a damaged file is read or refused, and never crashes the reader" (at: u16, byte: u8?) {
  pillars = ("pillars", `[{"at": [3, 2], "size": [1, 1]}]`)
  fixed = ("fixed", `[{"kind": 2, "at": [6, 6], "side": "top", "chairs": 2, "name": "Noivos"}]`)
  var source = samples.file_with([pillars, fixed]).into_bytes()
  index = Int(at) % source.size
  if byte is some(new) { source[index] = new } else { _ = source.remove(index) }
  _ = parse(source) catch e { expect not e.message.is_empty() }
}

test "another guest count changes nothing else in the event" (guests: Guests) {
  expect parse(samples.file_with([]), guests) == event_with([("guests", "{guests}")])
}

test "the fixed tables are held to the other guest count, and not to the file's" {
  fixed = ("fixed", `[{"kind": 1, "at": [6, 4], "chairs": 8}]`)
  expect parse(samples.file_with([("guests", "7"), fixed]), guests: 8).guests == 8
  expect parse(samples.file_with([("guests", "20"), fixed]), guests: 7) fails BadEvent {
    message: `"fixed[0]": needs more guests than are coming: the fixed tables so far need 8, and "guests" is 7`,
  }
}

// Which of the nine objects in the next test's file is at fault.
type Culprit = Int where 0 <= it <= 8

test "however a file is laid out, the line and column in a message are those of the mistake" (
  culprit: Culprit,
  seed: u16,
) {
  plain = samples.file_with([
    ("pillars", `[{"at": [1, 1], "diameter": 0.4}]`),
    (
      "fixed",
      `[{"kind": 1, "at": [6, 2], "name": "Inês"}, {"kind": 2, "at": [6, 6.5]}, {"kind": 0}]`,
    ),
  ])

  // A name like this is too odd to be quoted, so its column is given.
  var objects = plain.split('{').map(piece => copy piece)
  objects[culprit + 1].insert(0, `"??": 1, `)
  var source = "", rng = random.new(seed)
  for word in objects.join("\{").words() {
    source += word + [" ", "   ", "\n", "\r\n\t"][rng.below(4)]
  }

  lines_before = source.cut_text(`"??"`).0.split('\n').list()
  (line, column) = (lines_before.size, lines_before[lines_before.size - 1].char_count() + 1)
  message = refusal_of_file(source)
  expect message.ends_with("line {line}: the name at column {column} isn't allowed here")
  if culprit >= 6 { expect message.starts_with("\"fixed[{culprit - 6}]") }
}

test "of two entries that can't be read, the first is named" {
  unreadable = [
    `{"kind": 1, "at": [6, 2], "nmae": "A"}`,
    `{"kind": 1, "at": [6, 2], "name": "\ud83d"}`,
    `{"kind": 1, "at": [6, 2.001]}`,
    `{"kind": 1}`,
    "null",
  ]

  first = each(unreadable)
  expect refusal("fixed", "[{first}, {each(unreadable)}]") == refusal("fixed", "[{first}]")
  expect refusal("fixed", "[{first}]").starts_with(`"fixed[0]`)
}
