import ./event { FixedTable }
import ./event_file
import ./geometry
import ./samples { event_with, longs, rounds }

const hall = ("outline", "[[0, 0], [12, 0], [12, 20], [0, 20]]")
const many_rounds = ("tables", `[{"diameter": 1.5, "seats": 8, "count": 99}]`)

test "a small party gets a walkway between all tables, and no more tables than it needs" {
  outcome = arrange(event_with([hall, ("guests", "22")]))
  expect outcome.plan.chairs == [8, 7, 7] and outcome.plan.shortfall == 0
  expect outcome.chosen?.spacing == :roomy
  expect outcome.attempts.map(attempt => attempt.pattern) == [:straight, :staggered]
}

test "the kind that's listed first is used up before the next" {
  plan = arrange(event_with([hall, ("guests", "35")])).plan
  expect plan.tables.map(table => table.kind).sorted() == [0, 0, 0, 0, 1]
  expect plan.shortfall == 0
}

test "if the storage runs out, all of it is used and the rest is the shortfall" {
  plan = arrange(event_with([hall, ("guests", "50")])).plan
  expect plan.tables.size == 6 and plan.shortfall == 6
}

test "tables are crowded together only when that seats more guests" {
  full = arrange(event_with([hall, many_rounds, ("guests", "500")]))
  roomy = full.attempts.filter(each => each.spacing == :roomy).map(each => each.seated).max() else 0
  seated = full.plan.chairs.sum()
  expect 96 <= roomy < seated and full.chosen?.seated == seated

  expect arrange(event_with([hall, many_rounds, ("guests", "{roomy}")])).chosen?.spacing == :roomy
  expect arrange(event_with([hall, many_rounds, ("guests", "{seated}")])).plan.shortfall == 0
}

test "a later kind is used if the first is too big for the room" {
  tables = `[{"diameter": 7, "seats": 40, "count": 1}, {"size": [2, 0.8], "seats": 6, "count": 9}]`
  plan = arrange(event_with([("tables", tables)])).plan
  expect plan.tables.all(table => table.kind == 1) and plan.shortfall == 0
}

test "no table goes in a wing that a server can't get into" {
  // A passage of this width leads to a second room on top, which is 12 by 8 m as well.
  (width, is_used) = each(("0.8", false), ("1.0", true))
  outline = "[[0, 0], [12, 0], [12, 8], [{width}, 8], [{width}, 9], [12, 9], [12, 17], [0, 17]]"
  plan = arrange(event_with([("outline", outline), many_rounds, ("guests", "200")])).plan
  expect plan.tables.any(table => table.centre.y > 9000) == is_used
}

test "with no tables, or no way out, nobody is seated" {
  change: (Str, Str) = each(("tables", "[]"), ("exits", `[{"at": [12, 4], "width": 0.8}]`))
  outcome = arrange(event_with([change]))
  expect outcome.plan.shortfall == 20 and outcome.chosen is none
}

test "tables are numbered row by row from the top left" {
  centres =
    [(5, 1), (1, 1), (9, 9), (1, 8), (4, 5)].map(((x, y)) => geometry.point(x * 1000, y * 1000))
  ordered = in_reading_order(centres.map(centre => Table { kind: 0, centre }))
  expect ordered.map(table => table.centre)
    == [centres[3], centres[2], centres[4], centres[1], centres[0]]
}

test "rows are straight unless staggering them gains something" {
  expect arrange(event_with([hall, many_rounds, ("guests", "{each(1..=4) * 8}")])).chosen?.pattern
    == :straight
}

test "smaller counts are tried in up to 600 square metres of floor, whatever the room's bounds" {
  set_time_limit(120s)

  // With all of the round tables on offer, these rooms seat 408, 258 and 408.
  (outline, seated) = each(
    ("[[0, 0], [30, 0], [30, 20], [0, 20]]", 420),
    ("[[0, 22], [10, 22], [10, 10], [32, 10], [32, 0], [0, 0]]", 268),
    ("[[0, 0], [30.01, 0], [30.01, 20], [0, 20]]", 408),
  )

  event = event_with([
    ("guests", "500"),
    ("outline", outline),
    ("exits", `[{"at": [13, 0], "width": 2}]`),
    ("tables", "[{rounds(40)}, {longs(12)}]"),
  ])

  expect arrange(event).plan.chairs.sum() == seated
}

test "with only one kind, a smaller count can seat more than the largest there is" {
  event = event_with([
    ("guests", "156"),
    ("outline", "[[0, 13], [0, 0], [19, 0], [19, 6], [9.5, 13]]"),
    ("kitchen", `{"at": [0, 3], "width": 1.4}`),
    ("exits", `[{"at": [7, 0], "width": 1.6}]`),
    ("pillars", `[{"at": [3, 2], "size": [0.5, 0.73]}]`),
    ("dance_floor", `{"at": [6, 4], "diameter": 3}`),
    ("tables", `[{"size": [1, 0.9], "seats": 4, "count": 4294967295}]`),
  ])

  expect arrange(event).plan.shortfall == 0
}

test "a third kind fills the gaps that the best counts of two leave" {
  set_time_limit(120s)
  var event = event_file.parse(samples.wedding(250, 21, 6))
  expect arrange(event).plan.shortfall == 2
  event.storage += event_with([
    ("tables", `[{"size": [0.6, 0.6], "seats": 2, "count": 1}]`),
  ]).storage
  expect arrange(event).plan.shortfall == 0
}

// The hall, with a head table for two against its bottom wall, and a round table in its middle.
fn with_two_fixed(guests: Int) -> Event {
  head = Table { kind: 1, centre: geometry.point(6000, 460), sides: :high }
  round = Table { kind: 0, centre: geometry.point(6000, 10_000) }
  Event {
    ..event_with([hall, ("guests", "{guests}")]),
    fixed: [FixedTable { table: head, chairs: 2 }, FixedTable { table: round }],
  }
}

test "tables are added from what the fixed ones leave in storage, and are numbered after them" {
  event = with_two_fixed(50)
  outcome = arrange(event)
  (fixed, added) = (outcome.plan.tables[..2], outcome.plan.tables[2..])
  expect fixed == event.fixed.map(entry => entry.table)
  expect added.map(table => table.kind).sorted() == [0, 0, 0, 1]
    and added == in_reading_order(added)
  expect outcome.plan.shortfall == 10 and outcome.chosen?.seated == 40
}

test "no layout is tried if the fixed tables seat everyone" {
  outcome = arrange(with_two_fixed(each(3, 10)))
  expect outcome.plan.chairs == [2, outcome.plan.event.guests - 2]
  expect outcome.chosen is none and outcome.attempts.is_empty()
  expect arrange(with_two_fixed(11)).plan.chairs == [2, 5, 4]
}
