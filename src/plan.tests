// The search shouldn't ever propose a bad arrangement, so these are made by hand.
import ./event { FixedTable, Seats }
import ./geometry { point }
import ./samples { event_with, round_at }

// One straight path from the door to a stop for each table.
fn straight_to(stops: [Point]) -> Walkways {
  Walkways {
    waypoints: stops.map(at => Waypoint { at, next: :door(0, 0) }),
    stops: List.filled_by(stops.size, index => index),
  }
}

// Two tables on either side of an aisle from the kitchen to the exit. Their chairs reach 1.5 m
// from their centres.
fn across_an_aisle(width: Int) -> Proposal {
  ways = straight_to([point(6000, 4000), point(6000, 4000)])
  Proposal {
    tables: [round_at(6000, 2500 - width / 2), round_at(6000, 5500 + width / 2)],
    to_kitchen: ways,
    to_exits: ways,
    thoroughfares: ways,
  }
}

test "a plan seats the guests exactly, or states the shortfall" {
  fits = accept(event_with([("guests", "15")]), across_an_aisle(900))
  expect fits.chairs == [8, 7] and fits.shortfall == 0
  short = accept(event_with([("guests", "19")]), across_an_aisle(900))
  expect short.chairs == [8, 8] and short.shortfall == 3
}

test "a table that would have no guest is refused" {
  expect accept(event_with([("guests", "2")]), across_an_aisle(900)).chairs == [1, 1]
  expect accept(event_with([("guests", "1")]), across_an_aisle(900)) fails :empty_table
}

// The bare room, in which the first table across the aisle is fixed.
fn with_first_fixed(guests: Int, chairs: Seats?) -> Event {
  table = across_an_aisle(900).tables[0]
  Event { ..event_with([("guests", "{guests}")]), fixed: [FixedTable { table, chairs }] }
}

test "a fixed table has the chairs that it gives, however many guests there are" {
  aisle = across_an_aisle(900)
  expect accept(with_first_fixed(9, none), aisle).chairs == [5, 4]
  expect accept(with_first_fixed(9, 8), aisle).chairs == [8, 1]
  expect accept(with_first_fixed(16, 3), aisle).chairs == [3, 8]
  expect accept(with_first_fixed(8, 8), aisle) fails :empty_table
  expect accept(with_first_fixed(16, 9), aisle) fails :too_many_chairs
}

test "a fixed table may not be dropped, renumbered or changed, and only it may have a bare side" {
  aisle = across_an_aisle(900)
  (fixed, added) = (aisle.tables[0], aisle.tables[1])
  tables: List<Table> = each(
    [],
    [added, fixed],
    [Table { ..fixed, centre: fixed.centre.plus(point(1, 0)) }, added],
    [Table { ..fixed, kind: 1 }, added],
    [fixed, Table { ..added, kind: 1, sides: :low }],
  )

  expect accept(with_first_fixed(16, none), Proposal { ..aisle, tables }) fails :not_as_fixed
}

test "tables that the hotel doesn't own are refused" {
  tables = each(`[{"diameter": 1.5, "seats": 8, "count": 1}]`, "[]")
  expect accept(event_with([("tables", tables)]), across_an_aisle(900)) fails :not_in_storage
}

test "a table is refused if its chairs touch anything, or it's outside the room" {
  event = event_with([
    ("pillars", `[{"at": [11, 1], "diameter": 0.4}]`),
    ("dance_floor", `{"at": [1, 7], "size": [2, 2]}`),
  ])

  expect are_all_clear(event, [round_at(6000, 1560), round_at(6000, 4620)])
  expect not are_all_clear(event, [round_at(6000, 1560), round_at(6000, 4619)])
  expect not are_all_clear(event, [round_at(6000, 1559)])  // a wall
  expect not are_all_clear(event, [round_at(9500, 1600)])  // the pillar
  expect not are_all_clear(event, [round_at(3500, 6400)])  // the dance floor
  expect not are_all_clear(event, [round_at(3000, 4000)])  // the kitchen door
  expect not are_all_clear(event, [round_at(9000, 4000)])  // the exit
  expect not are_all_clear(event, [round_at(20_000, 4000)])
}

test "an aisle that's too narrow, or that doesn't come up to the chairs, is refused" {
  expect accept(event_with([]), across_an_aisle(each(898, 1020))) fails :no_way_to_kitchen
}

test "a path is refused if anything stands in the middle of it" {
  pillar = event_with([("pillars", `[{"at": [3, 4.5], "diameter": 0.2}]`)])
  expect accept(pillar, across_an_aisle(900)) fails :no_way_to_kitchen
  floor = event_with([("dance_floor", `{"at": [9, 4], "size": [1, 1]}`)])
  expect accept(floor, across_an_aisle(900)) fails :no_way_out
}

test "a path through a door that's too narrow is refused" {
  event = event_with([("exits", `[{"at": [12, 4], "width": 0.89}]`)])
  expect accept(event, across_an_aisle(900)) fails :no_way_out
}

test "a path is refused if only its step through the doorway is too narrow" {
  // The post is 44 cm from the door's middle, and well clear of the doorstep.
  at_kitchen = event_with([("pillars", `[{"at": [0, 4.45], "diameter": 0.02}]`)])
  expect accept(at_kitchen, across_an_aisle(900)) fails :no_way_to_kitchen
  at_exit = event_with([("pillars", `[{"at": [12, 4.45], "diameter": 0.02}]`)])
  expect accept(at_exit, across_an_aisle(900)) fails :no_way_out
}

test "a path that comes up to another table doesn't count" {
  event = event_with([])
  (low, high) = (point(6000, 3950), point(6000, 4050))
  (right, swapped) = (straight_to([low, high]), straight_to([high, low]))
  proposal = Proposal { ..across_an_aisle(1000), to_kitchen: right, to_exits: right }
  expect accept(event, proposal).tables.size == 2
  expect accept(event, Proposal { ..proposal, to_kitchen: swapped }) fails :no_way_to_kitchen
  expect accept(event, Proposal { ..proposal, to_exits: swapped }) fails :no_way_out
}

test "a long table is refused unless the paths come up to every stretch of both sides" {
  event = event_with([("tables", `[{"size": [6, 1], "seats": 20, "count": 1}]`)])
  tables: List<Table> = [Table { kind: 0, centre: point(6000, 4000) }]

  // These go around the table's corners, to the backs of the chairs at the middle of each side.
  var waypoints: List<Waypoint> = [Waypoint { at: point(2500, 4000), next: :door(0, 0) }]
  for y in [2250, 5750] {
    waypoints.push(Waypoint { at: point(2500, y), next: :waypoint(0) })
    waypoints.push(Waypoint { at: point(5000, y), next: :waypoint(waypoints.size - 1) })
    waypoints.push(Waypoint { at: point(7000, y), next: :waypoint(waypoints.size - 1) })
  }

  waypoints.push(Waypoint { at: point(2500, 3000), next: :waypoint(0) })
  (stops, is_served): (List<Size>, Bool) = each(
    ([2, 3, 5, 6], true),
    ([7, 3, 5, 6], true),   // the end of a row
    ([0, 3, 5, 6], false),  // the end of the table, between its rows
    ([2, 2, 5, 6], false),
    ([2, 3, 2, 3], false),
    ([2, 3, 5], false),
  )

  expect serves_every_table(event, tables, Walkways { waypoints, stops }, [event.kitchen])
    == is_served
}

test "a path that's missing, goes in a circle or ends at no door is refused" {
  at = point(6000, 4000)
  to_exits = each(
    Walkways {},
    straight_to([at]),
    Walkways { waypoints: [], stops: [0, 0] },
    Walkways { waypoints: [Waypoint { at, next: :waypoint(0) }], stops: [0, 0] },
    Walkways { waypoints: [Waypoint { at, next: :door(1, 0) }], stops: [0, 0] },
  )

  expect accept(event_with([]), Proposal { ..across_an_aisle(900), to_exits }) fails :no_way_out
}

// One table in the mouth of a bay, or else beside it. A partition 1 cm thick makes the bay's right
// side. There's a thoroughfare to the first exit, and one that goes straight up the room to `end`.
fn by_the_bay(is_in_mouth: Bool, end: Point) -> Proposal {
  x = if is_in_mouth { 1750 } else { 9000 }
  ways = straight_to([point(x, 7000)])
  var thoroughfares = straight_to([point(end.x, 4000)])
  thoroughfares.waypoints.push(Waypoint { at: end, next: :waypoint(0) })
  thoroughfares.stops.push(1)
  Proposal { tables: [round_at(x, 8950)], to_kitchen: ways, to_exits: ways, thoroughfares }
}

const bay =
  ("outline", "[[0, 0], [12, 0], [12, 15], [3.51, 15], [3.51, 8], [3.5, 8], [3.5, 15], [0, 15]]")

const exit_in_bay = ("exits", `[{"at": [12, 4], "width": 1}, {"at": [1.75, 15], "width": 1}]`)
const floor_in_bay = ("dance_floor", `{"at": [1.75, 13.5], "size": [3.5, 3]}`)

test "a table that shuts off a second exit, or the dance floor, is refused" {
  event = event_with([bay, each(exit_in_bay, floor_in_bay)])
  end = point(1750, 11_500)
  expect accept(event, by_the_bay(false, end)).tables.size == 1
  expect accept(event_with([bay]), by_the_bay(true, point(1750, 5000))).tables.size == 1

  // A path may not go through the table, stop short, end behind the partition or be left out.
  for wrong_end in [end, point(1750, 5000), point(4000, 13_500)] {
    expect accept(event, by_the_bay(true, wrong_end)) fails :shuts_off
  }

  for thoroughfares in [Walkways {}, straight_to([point(6000, 4000)])] {
    expect accept(event, Proposal { ..by_the_bay(true, end), thoroughfares }) fails :shuts_off
  }
}

test "a table that shuts off a narrow exit, or leaves less than its width, is refused" {
  event =
    event_with([bay, ("exits", `[{"at": [12, 4], "width": 1}, {"at": [1.75, 15], "width": 0.8}]`)])
  end = point(1750, 11_500)

  // This path goes up the bay, at this distance from its left wall.
  for (x, is_wide_enough) in [(400, true), (399, false)] {
    var lane = straight_to([point(800, 4000)])
    for index, at in [point(x, 5000), point(x, 12_000), end] {
      lane.waypoints.push(Waypoint { at, next: :waypoint(index) })
    }

    lane.stops = [3]
    expect leaves_lanes_open(event, [round_at(9000, 8950)], [lane]) == is_wide_enough
    expect accept(event, Proposal {
      ..by_the_bay(true, point(1750, 5000)),
      lanes: [lane],
    }) fails :shuts_off
  }

  // The path may not be left out, or stop short.
  for ways in [List<Walkways>(), [Walkways {}], [straight_to([point(6000, 4000)])]] {
    expect accept(event, Proposal {
      ..by_the_bay(true, point(1750, 5000)),
      lanes: ways,
    }) fails :shuts_off
  }
}

test "a squeezed path is refused unless a table leaves the whole width of the door" {
  // The door fills a recess, and the path goes along the top wall, 37 cm from it.
  event = event_with([
    ("outline", "[[0, 0], [12, 0], [12, 7.2], [14, 7.2], [14, 8], [0, 8]]"),
    ("exits", `[{"at": [12, 4], "width": 1}, {"at": [14, 7.6], "width": 0.8}]`),
  ])

  var lane = straight_to([point(800, 4000)])
  for index, at in [point(800, 7630), point(13_600, 7630)] {
    lane.waypoints.push(Waypoint { at, next: :waypoint(index) })
  }

  lane.stops = [2]
  expect leaves_lanes_open(event, [round_at(6000, 5700)], [lane])
  expect not leaves_lanes_open(event, [round_at(6000, 5701)], [lane])
}

test "a path to an exit that's too tight is refused if it stops short, or passes too near a table" {
  // The door is in the side of a passage, and the path goes along the top wall, 42 cm from it.
  event = event_with([
    ("outline", "[[0, 0], [12, 0], [12, 7.1], [15, 7.1], [15, 8], [0, 8]]"),
    ("exits", `[{"at": [12, 4], "width": 1}, {"at": [14, 7.1], "width": 0.9}]`),
  ])

  var lane = straight_to([point(800, 4000)])
  for index, at in [point(800, 7580), point(14_000, 7580)] {
    lane.waypoints.push(Waypoint { at, next: :waypoint(index) })
  }

  lane.stops = [2]
  expect leaves_lanes_open(event, [round_at(6000, 5630)], [lane])
  expect not leaves_lanes_open(event, [round_at(6000, 5631)], [lane])
  expect not leaves_lanes_open(event, [], [Walkways { ..lane, stops: [1] }])
  expect not leaves_lanes_open(event, [], [])
}

test "what's shut off even in the empty room needn't be reached" {
  stage = ("pillars", `[{"at": [1.75, 11], "size": [3, 0.5]}]`)
  event = event_with([bay, stage, each(exit_in_bay, floor_in_bay)])
  expect accept(event, by_the_bay(true, point(1750, 5000))).tables.size == 1
}
