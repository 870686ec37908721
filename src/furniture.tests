import ./samples

test "chairs go all around a round table, and down the sides of a long one" {
  event = samples.event_with([])
  centre = point(5000, 4000)
  expect Table { kind: 0, centre }.zone(event) == disc(centre, 1500)
  expect Table { kind: 1, centre }.zone(event) == rectangle(centre, point(2000, 2300))
  expect Table { kind: 1, centre, is_turned: true }.zone(event)
    == rectangle(centre, point(2300, 2000))
}
