import ./geometry { rectangle }
import ./model
import ./samples

test "chairs go all around a round table, and down the sides of a long one" {
  event = samples.event_with([])
  centre = point(5000, 4000)
  expect Table { kind: 0, centre }.zone(event) == disc(centre, 1500)
  expect Table { kind: 1, centre }.zone(event) == rectangle(centre, point(2000, 2300))
  expect Table { kind: 1, centre, is_turned: true }.zone(event)
    == rectangle(centre, point(2300, 2000))
}

test "each side of a long table has the fewest equal stretches of at most 3 m" {
  (length, count) = each(("2.4", 1), ("3", 1), ("3.01", 2), ("6", 2), ("7", 3), ("10", 4))
  event =
    samples.event_with([("tables", "[\{\"size\": [{length}, 1], \"seats\": 8, \"count\": 1}]")])
  (sides, rows): (Sides, Int) = each((:both, 2), (:low, 1), (:high, 1))
  table = Table { kind: 0, centre: point(9000, 8000), is_turned: each(false, true), sides }
  (stretches, expected) = (table.stretches(event), model.stretches(event, table))
  expect stretches.size == rows * count and expected.size == rows * count
  for index, stretch in stretches {
    expect stretch.bounds().low.distance_to(expected[index].bounds().low) <= 1
    expect stretch.bounds().high.distance_to(expected[index].bounds().high) <= 1
  }
}

test "a table with chairs on one side takes no floor on the other, and seats half, rounded up" {
  (seats, half) = each((8, 4), (7, 4), (1, 1))
  event =
    samples.event_with([("tables", "[\{\"size\": [2, 0.8], \"seats\": {seats}, \"count\": 1}]")])
  (is_turned, sides, zone): (Bool, Sides, Shape) = each(
    (false, :low, rectangle(point(5000, 3625), point(2000, 1550))),
    (false, :high, rectangle(point(5000, 4375), point(2000, 1550))),
    (true, :low, rectangle(point(4625, 4000), point(1550, 2000))),
    (true, :high, rectangle(point(5375, 4000), point(1550, 2000))),
  )

  table = Table { kind: 0, centre: point(5000, 4000), is_turned, sides }
  expect table.zone(event) == zone and model.with_chairs_out(event, table) == zone
  expect table.top(event) == Table { ..table, sides: :both }.top(event)
  expect table.seats(event) == half
}
