// Every stretch of every table has a path of the walkway's width to the kitchen, and one to an
// exit. Thoroughfares and lanes are paths of the same sort, and their legs are checked here too.
part of plan

// From a waypoint, a path goes out through a door, or straight on to an earlier waypoint. `aside`
// is how far it is from the door's middle.
pub type Next = door(index: Size, aside: Int) | waypoint(Size)
pub data Waypoint { at: Point, next: Next }

// Paths that merge on their way to some doors. A stop is the waypoint where one begins, by its
// index. For the tables, there's a stop for every stretch of each in turn.
pub data Walkways { waypoints: List<Waypoint> = [], stops: List<Size> = [] }

fn Walkways.stop(self, index: Size) -> Waypoint? { @waypoints.get(try @stops.get(index)) }

// What a walkway has to avoid once the tables are set out, each with this margin around it.
pub fn in_the_way(event: Event, tables: [Table], margin: Int = 0) -> List<Shape> {
  claim event.is_listed_in(result)
  claim every table in tables {
    result.has(Shape { ..table.zone(event), radius: table.zone(event).radius + margin })
  }

  event.obstacles() + tables.map(table => table.zone(event).grown(margin))
}

// From this point, a path of the full width goes straight to the doorstep, and out through the
// door.
spec fn leads_out(width: Int, at: Point, door: Door, aside: Int, obstacles: [Shape]) -> Bool {
  is_clear_doorway(width, door, aside, obstacles)
    and clears_all(line(at, doorstep_of(width, door, aside)), obstacles, width.ceil_div(2))
}

fn can_walk_out(width: Int, at: Point, door: Door, aside: Int, obstacles: [Shape]) -> Bool {
  claim if result { leads_out(width, at, door, aside, obstacles) }

  can_pass(width, door, aside, obstacles)
    and is_apart_from_all(line(at, doorstep_of(width, door, aside)), obstacles, half_width(width))
}

// The path from this waypoint goes out through a door, or to an earlier waypoint, so it can't go in
// a circle. On the way it keeps half of its width from every obstacle.
spec fn leads_on(
  width: Int,
  points: [Waypoint],
  index: Int,
  doors: [Door],
  obstacles: [Shape],
) -> Bool {
  match points[index].next {
    :door(door, aside) =>
      door < doors.size and leads_out(width, points[index].at, doors[door], aside, obstacles)
    :waypoint(next) => next < index
      and clears_all(line(points[index].at, points[next].at), obstacles, width.ceil_div(2))
  }
}

spec fn all_lead_on(width: Int, points: [Waypoint], doors: [Door], obstacles: [Shape]) -> Bool {
  every i in 0..points.size { leads_on(width, points, i, doors, obstacles) }
}

fn has_clear_legs(width: Int, points: [Waypoint], doors: [Door], obstacles: [Shape]) -> Bool {
  claim if result { all_lead_on(width, points, doors, obstacles) }

  for index, from in points {
    is_clear = match from.next {
      :door(door, aside) =>
        door < doors.size and can_walk_out(width, from.at, doors[door], aside, obstacles)
      :waypoint(next) => next < index
        and is_apart_from_all(line(from.at, points[next].at), obstacles, half_width(width))
    }

    if not is_clear { return false }
  }

  true
}

// Whether a walkway with its middle at this point comes nearer to the shape than 6 cm.
fn comes_up_to(event: Event, at: Point, shape: Shape) -> Bool {
  claim if result { shape.comes_within(at, event.walkway.ceil_div(2) + 60) }

  shape.is_near(at, half_width(event.walkway) + elbow_room)
}

fn all_stretches(event: Event, tables: [Table]) -> List<Shape> {
  claim every table in tables {
    every stretch in table.stretches(event) { result.has(stretch) }
  }

  tables.flat_map(table => table.stretches(event))
}

// Each stretch has a waypoint at its chairs, and from every waypoint a path leads out through a
// door.
spec fn all_connect(event: Event, tables: [Table], ways: Walkways, doors: [Door]) -> Bool {
  stretches = all_stretches(event, tables)
  ways.stops.size == stretches.size
    and every i, stop in ways.stops {
      stop < ways.waypoints.size
        and stretches[i].comes_within(ways.waypoints[stop].at, event.walkway.ceil_div(2) + 60)
    }
    and all_lead_on(event.walkway, ways.waypoints, doors, in_the_way(event, tables))
}

fn serves_every_table(event: Event, tables: [Table], ways: Walkways, doors: [Door]) -> Bool {
  claim if result { all_connect(event, tables, ways, doors) }

  if not has_clear_legs(event.walkway, ways.waypoints, doors, in_the_way(event, tables)) {
    return false
  }

  stretches = all_stretches(event, tables)
  if ways.stops.size != stretches.size { return false }
  for index, stretch in stretches {
    stop = ways.stop(index) else return false
    if not comes_up_to(event, stop.at, stretch) { return false }
  }

  true
}
