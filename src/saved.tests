import ./event_file
import ./rooms { Room }
import ./samples { longs, rounds }

fn plan_for(source: Str) -> Plan { search.arrange(event_file.parse(source)).plan }

test "the file has the same event, with a line for each table, and nothing given for added ones" {
  head =
    `{"name": "\"Inês\"", "chairs": 2, "side": "right", "turned": true, "at": [0.51, 2], "kind": 2}`
  source = samples.ballroom_with([
    ("guests", "9"),
    ("tables", "[{rounds(1)}, {longs(1)}]"),
    ("fixed", "[{head}]"),
    ("walkway", "1.10"),
  ])

  expect file(source, plan_for(source)).lines() == [
    `{`,
    `  "guests": 9,`,
    `  "outline": [[0, 0], [20, 0], [20, 14], [0, 14]],`,
    `  "kitchen": {"at": [0, 7], "width": 1.4},`,
    `  "exits": [{"at": [20, 7], "width": 1.6}],`,
    `  "tables": [{"diameter": 1.8, "seats": 10, "count": 1}, {"size": [2.4, 0.9], "seats": 8, "count": 1}],`,
    `  "fixed": [`,
    `    {"kind": 2, "at": [0.51, 2.00], "turned": true, "side": "right", "chairs": 2, "name": "\"Inês\""},`,
    `    {"kind": 1, "at": [10.00, 7.00]}`,
    `  ],`,
    `  "walkway": 1.10`,
    `}`,
  ]
}

test "late replies move none of an agreed plan's tables" {
  source = samples.wedding(156, 14, 6)
  agreed = plan_for(source)
  (guests, count) = each((164, 17), (140, 16))
  later = plan_for(file(source, agreed).replace(`"guests": 156`, "\"guests\": {guests}"))
  expect later.tables[..16] == agreed.tables and later.tables.size == count
  expect later.chairs.sum() == guests
}

fn expect_same_again(source: Str, plan: Plan) {
  saved = file(source, plan)
  again = plan_for(saved)
  expect (again.tables, again.chairs) == (plan.tables, plan.chairs)
  expect again.event.fixed[..plan.event.fixed.size] == plan.event.fixed
  expect Event { ..again.event, fixed: plan.event.fixed, is_full: false } == plan.event
  expect file(saved, again) == saved
}

test "in any room, a saved plan gives the same tables, numbers and chairs" (room: Room, seed: u8?) {
  set_time_limit(300s)
  event = if seed is some(n) { rooms.with_some_fixed(room.event(), n) } else { room.event() }
  expect_same_again(room.source(), search.arrange(event).plan)
}

test "so does one that fell short in a crowded room" {
  set_time_limit(300s)
  seed = each(0..24)
  room = Room.crowded(seed)
  event = if seed % 2 == 0 { rooms.with_some_fixed(room.event(), seed) } else { room.event() }
  expect_same_again(room.source(), search.arrange(event).plan)
}

test "so does one for another guest count than the file's" {
  source = samples.file_with([])
  event = event_file.parse(source, guests: each(1, 19, 21, 10_000))
  expect_same_again(source, search.arrange(event).plan)
}
