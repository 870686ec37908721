import ./event_file
import ./samples { longs, rounds }
import ./search

fn plan_for(source: Str) -> Plan { search.arrange(event_file.parse(source)).plan }

test "the file has the same event, with a line for each table, and nothing given for added ones" {
  head =
    `{"name": "\"Inês\"", "chairs": 2, "side": "right", "turned": true, "at": [0.51, 2], "kind": 2}`
  source = samples.ballroom_with([
    ("guests", "9"),
    ("tables", "[{rounds(1)}, {longs(1)}]"),
    ("fixed", "[{head}]"),
    ("walkway", "1.10"),
  ])

  expect file(source, plan_for(source)).lines() == [
    `{`,
    `  "guests": 9,`,
    `  "outline": [[0, 0], [20, 0], [20, 14], [0, 14]],`,
    `  "kitchen": {"at": [0, 7], "width": 1.4},`,
    `  "exits": [{"at": [20, 7], "width": 1.6}],`,
    `  "tables": [{"diameter": 1.8, "seats": 10, "count": 1}, {"size": [2.4, 0.9], "seats": 8, "count": 1}],`,
    `  "fixed": [`,
    `    {"kind": 2, "at": [0.51, 2.00], "turned": true, "side": "right", "chairs": 2, "name": "\"Inês\""},`,
    `    {"kind": 1, "at": [10.00, 7.00]}`,
    `  ],`,
    `  "walkway": 1.10`,
    `}`,
  ]
}

test "late replies move none of an agreed plan's tables" {
  source = samples.wedding(156, 14, 6)
  agreed = plan_for(source)
  (guests, count) = each((164, 17), (140, 16))
  later = plan_for(file(source, agreed).replace(`"guests": 156`, "\"guests\": {guests}"))
  expect later.tables[..16] == agreed.tables and later.tables.size == count
  expect later.chairs.sum() == guests
}
