// Tables leave a walkway from the kitchen to each exit that counts, and to the dance floor.
part of plan

spec fn reaches_exit(
  event: Event,
  width: Int,
  points: [Waypoint],
  exit: Doorway,
  obstacles: [Shape],
) -> Bool {
  opaque
  event.exits.get(exit.door) is some(door) and any stop in points {
    any way in exit.entrances { leads_out(width, stop.at, door, way.aside, obstacles) }
  }
}

fn stops_at_exit(
  event: Event,
  width: Int,
  ways: Walkways,
  index: Size,
  exit: Doorway,
  obstacles: [Shape],
) -> Bool {
  claim if result { reaches_exit(event, width, ways.waypoints, exit, obstacles) }

  stop = ways.stop(index) else return false
  exit.entrances.any(
    way => can_walk_out(width, stop.at, event.exits[exit.door], way.aside, obstacles)
  )
}

// At some waypoint, the walkway comes nearer to the dance floor than 6 cm, with nothing in between.
spec fn reaches_dance_floor(event: Event, points: [Waypoint]) -> Bool {
  opaque
  event.dance_floor is some(floor) and any stop in points {
    floor.comes_within(stop.at, event.walkway.ceil_div(2) + 60)
      and event.is_in_sight(stop.at, floor.nearest_to(stop.at))
  }
}

fn stops_at_dance_floor(event: Event, ways: Walkways, index: Size) -> Bool {
  claim if result { reaches_dance_floor(event, ways.waypoints) }

  ways.stop(index) is some(stop)
    and event.dance_floor is some(floor)
    and comes_up_to(event, stop.at, floor)
    and event.faces_dance_floor(stop.at)
}

// The waypoints all lead to the kitchen, and they reach whatever could be reached in the empty
// room.
spec fn all_stay_open(event: Event, tables: [Table], points: [Waypoint]) -> Bool {
  empty_room = Access.of_empty_room(event) else return true
  obstacles = in_the_way(event, tables)
  all_lead_on(event.walkway, points, [event.kitchen], obstacles)
    and every exit in empty_room.exits {
      reaches_exit(event, event.walkway, points, exit, obstacles)
    }
    and (empty_room.dance_floor.is_empty() or reaches_dance_floor(event, points))
}

fn leaves_all_open(event: Event, tables: [Table], ways: Walkways) -> Bool {
  claim if result { all_stay_open(event, tables, ways.waypoints) }

  // The empty room is explored afresh, so that a proposal can't choose what it has to reach.
  empty_room = Access.of_empty_room(event) else return true
  obstacles = in_the_way(event, tables)
  if not has_clear_legs(event.walkway, ways.waypoints, [event.kitchen], obstacles) { return false }
  for index, exit in empty_room.exits {
    if not stops_at_exit(event, event.walkway, ways, index, exit, obstacles) { return false }
  }

  empty_room.dance_floor.is_empty() or stops_at_dance_floor(event, ways, empty_room.exits.size)
}
