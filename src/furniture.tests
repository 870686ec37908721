import ./model
import ./samples

test "chairs go all around a round table, and down the sides of a long one" {
  event = samples.event_with([])
  centre = point(5000, 4000)
  expect Table { kind: 0, centre }.zone(event) == disc(centre, 1500)
  expect Table { kind: 1, centre }.zone(event) == rectangle(centre, point(2000, 2300))
  expect Table { kind: 1, centre, is_turned: true }.zone(event)
    == rectangle(centre, point(2300, 2000))
}

test "each side of a long table has the fewest equal stretches of at most 3 m" {
  (length, count) = each(("2.4", 1), ("3", 1), ("3.01", 2), ("6", 2), ("7", 3), ("10", 4))
  event =
    samples.event_with([("tables", "[\{\"size\": [{length}, 1], \"seats\": 8, \"count\": 1}]")])
  table = Table { kind: 0, centre: point(9000, 8000), is_turned: each(false, true) }
  (stretches, expected) = (table.stretches(event), model.stretches(event, table))
  expect stretches.size == 2 * count and expected.size == 2 * count
  for index, stretch in stretches {
    expect stretch.bounds().low.distance_to(expected[index].bounds().low) <= 1
    expect stretch.bounds().high.distance_to(expected[index].bounds().high) <= 1
  }
}
