import ./report
import ./samples { event_with }
import ./search

test "a larger hall beyond a tight gap is used, unless the nearer one has an exit and room for a table" {
  (wall, exit, is_far_hall_used, tight): (Int, Str, Bool, List<u8>) = each(
    (6, `{"at": [1, 0], "width": 1}`, false, ['2']),
    (6, `{"at": [20, 4], "width": 1}`, true, []),
    (2, `{"at": [1, 0], "width": 1}`, true, ['1']),
  )

  outcome = search.arrange(event_with([
    ("guests", "6"),
    ("outline", "[[0, 0], [20, 0], [20, 8], [0, 8]]"),
    ("exits", "[{exit}, " + `{"at": [19, 0], "width": 1}]`),
    ("pillars", samples.wall_with_tight_gap(wall)),
  ]))

  expect outcome.plan.tables.map(table => table.centre.x > 6000) == [is_far_hall_used]
  expect report.remarks(outcome)
      .filter_map(remark => remark.strip_prefix("The way to exit ").map(rest => rest[0]))
    == tight
}

test "each exit that isn't counted has its problem, whether or not another counts" {
  (width, has_way_out) = each(("1", true), ("0.8", false))
  others = `{"at": [5, 0], "width": 1}, {"at": [12, 4], "width": 1}`
  event = event_with([
    ("exits", "[{others}, \{\"at\": [2, 8], \"width\": {width}}]"),
    ("pillars", `[{"at": [5, 0.5], "diameter": 0.4}, {"at": [10, 4], "size": [0.4, 7]}]`),
  ])

  var exits: List<(Size, Problem)> = [(0, :obstructed), (1, :cut_off)]
  if not has_way_out { exits.push((2, :narrow)) }
  expect door_problems(event) == DoorProblems { has_way_out, kitchen: none, exits }
}
