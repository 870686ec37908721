// Tables leave each lane open, from the kitchen to the exits that aren't counted.
part of plan

// What the paths of a lane have to avoid.
pub fn in_the_lane(event: Event, tables: [Table], lane: Lane) -> List<Shape> {
  obstacles = in_the_way(event, tables, lane.table_margin())
  match lane.goal {
    :narrow_exits => obstacles
    :tight_exit(door) => event.with_exit_opened(obstacles, door)
  }
}

// From some waypoint, a path of the full width goes straight to the sill, at any angle.
spec fn reaches_sill(
  event: Event,
  width: Int,
  points: [Waypoint],
  exit: Doorway,
  obstacles: [Shape],
) -> Bool {
  opaque
  event.exits.get(exit.door) is some(door) and any stop in points {
    any way in exit.entrances {
      2 * way.aside.abs() <= door.width
        and clears_all(line(stop.at, door.offset(way.aside, 0)), obstacles, width.ceil_div(2))
    }
  }
}

fn stops_at_sill(
  event: Event,
  width: Int,
  ways: Walkways,
  index: Size,
  exit: Doorway,
  obstacles: [Shape],
) -> Bool {
  claim if result { reaches_sill(event, width, ways.waypoints, exit, obstacles) }

  stop = ways.stop(index) else return false
  door = event.exits[exit.door]
  exit.entrances.any(way => {
    2 * way.aside.abs() <= door.width
      and is_apart_from_all(line(stop.at, door.offset(way.aside, 0)), obstacles, half_width(width))
  })
}

// The waypoints all lead to the kitchen, and reach each of the lane's exits, by paths as wide as
// those doors or the walkway, less any squeeze.
spec fn lane_stays_open(event: Event, tables: [Table], lane: Lane, points: [Waypoint]) -> Bool {
  opaque
  width = lane.width - lane.squeeze
  obstacles = in_the_lane(event, tables, lane)
  all_lead_on(width, points, [event.kitchen], obstacles) and every exit in lane.exits {
    match lane.goal {
      :narrow_exits => event.exits.get(exit.door)?.width == lane.width
        and reaches_exit(event, width, points, exit, obstacles)
      :tight_exit(door) => exit.door == door
        and lane.width == event.walkway
        and reaches_sill(event, width, points, exit, obstacles)
    }
  }
}

fn leaves_lane_open(event: Event, tables: [Table], lane: Lane, ways: Walkways) -> Bool {
  claim if result { lane_stays_open(event, tables, lane, ways.waypoints) }

  width = lane.squeezed_width()
  obstacles = in_the_lane(event, tables, lane)
  if not has_clear_legs(width, ways.waypoints, [event.kitchen], obstacles) { return false }
  for index, exit in lane.exits {
    is_reached = match lane.goal {
      :narrow_exits => event.exits[exit.door].width == lane.width
        and stops_at_exit(event, width, ways, index, exit, obstacles)
      :tight_exit(door) => exit.door == door
        and lane.width == event.walkway
        and stops_at_sill(event, width, ways, index, exit, obstacles)
    }

    if not is_reached { return false }
  }

  true
}

spec fn all_lanes_stay_open(event: Event, tables: [Table], ways: [Walkways]) -> Bool {
  wanted = lanes_to_keep(event)
  ways.size == wanted.size
    and every i, lane in wanted { lane_stays_open(event, tables, lane, ways[i].waypoints) }
}

fn leaves_lanes_open(event: Event, tables: [Table], ways: [Walkways]) -> Bool {
  claim if result { all_lanes_stay_open(event, tables, ways) }

  wanted = lanes_to_keep(event)
  if ways.size != wanted.size { return false }
  for index, lane in wanted {
    // With `wanted` in place of the call, the proof needs a far longer search.
    invariant every i in 0..index {
      lane_stays_open(event, tables, lanes_to_keep(event)[i], ways[i].waypoints)
    }

    if not leaves_lane_open(event, tables, lane, ways[index]) { return false }
  }

  true
}
