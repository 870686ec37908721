// The rules that an arrangement has to meet. The search only proposes tables and paths, and
// nothing is reported or drawn until `accept` has made a Plan of them.
import ./access { Access }
import ./empty_room { lanes_to_keep, used_part }
import ./event { Event }
import ./furniture { Table, elbow_room }
import ./geometry { Point, Shape, are_apart, keep_gap, line }
import ./lanes { Lane }
import ./outline { Door }
import ./reach { Doorway, can_pass, doorstep_of, half_width, is_clear_doorway }
import ./seating

// From a waypoint, a path goes out through a door, or straight on to an earlier waypoint. `aside`
// is how far it is from the door's middle.
pub type Next = door(index: Size, aside: Int) | waypoint(Size)
pub data Waypoint { at: Point, next: Next }

// Paths that merge on their way to some doors. `stops` has the waypoint where each begins: for
// the tables, one for every stretch of each in turn.
pub data Walkways { waypoints: List<Waypoint> = [], stops: List<Size> = [] }

fn Walkways.stop(self, index: Size) -> Waypoint? { @waypoints.get(try @stops.get(index)) }

// The tables are in the order of their numbers.
pub data Proposal {
  tables: List<Table>,
  to_kitchen: Walkways,
  to_exits: Walkways,
  // Paths to the kitchen that show that nothing is shut off, and aren't drawn. They have a stop for
  // each exit that can be reached in the empty room, and then one for the dance floor if it can be.
  thoroughfares: Walkways = Walkways {},
  // The same for each lane of the empty room, with a stop for each of its exits.
  lanes: List<Walkways> = [],
}

pub type Plan {
  pub readonly event: Event,
  pub readonly tables: List<Table>,
  pub readonly chairs: List<Size>,  // for each table
  pub readonly shortfall: Size,     // the guests who have no chair
  pub readonly to_kitchen: Walkways,
  pub readonly to_exits: Walkways,
  pub readonly thoroughfares: Walkways,
  pub readonly lanes: List<Walkways>,
}
  claim @chairs.sum() + @shortfall == @event.guests
  claim every table in @tables { table.kind < @event.storage.size }
  claim @chairs.size == @tables.size
    and every i in 0..@tables.size { 1 <= @chairs[i] <= @event.storage[@tables[i].kind].seats }
  // A table seats fewer than its kind if it has chairs on one side.
  claim @chairs.size == @tables.size
    and every i in 0..@tables.size { @chairs[i] <= @tables[i].seats(@event) }
  // The fixed tables come first, exactly as given. Any others have chairs on both sides.
  claim begins_with_fixed(@event, @tables)
  claim @event.fixed.size <= @chairs.size and every i, fixed in @event.fixed {
    if fixed.chairs is some(given) { @chairs[i] == given }
  }
  // A guest only goes without a chair if every table is full, or has the chairs that it gives.
  claim @chairs.size == @tables.size
    and if @shortfall > 0 {
      every i in 0..@tables.size {
        @chairs[i] == (@event.given_chairs(i) else @tables[i].seats(@event))
      }
    }
  claim every kind in 0..@event.storage.size {
    @tables.count(table => table.kind == kind) <= @event.storage[kind].owned
  }
  // Every table and all of its chairs are in the room.
  claim every table in @tables { is_in_room(@event, table) }
  // The chairs are 6 cm from the walls, pillars, dance floor, door zones and other tables' chairs.
  claim all_stand_clear(@event, @tables)
  // Every stretch of every table connects to the kitchen and to an exit by a path of the required
  // width.
  claim all_connect(@event, @tables, @to_kitchen, [@event.kitchen])
  claim all_connect(@event, @tables, @to_exits, @event.exits)
  // Tables never shut off an exit, or the dance floor, that could be reached in the empty room.
  // - Finding which of them could be is only tested.
  claim @tables.is_empty() or all_stay_open(@event, @tables, @thoroughfares.waypoints)
  // That goes for a narrow exit too, whose path is as wide as its door, and for one that's hard
  // to reach, whose path is as wide as the walkway.
  // - If the empty room leaves it nothing to spare, its width past the walls and fixtures is only
  //   proved to within 6 cm.
  claim @tables.is_empty() or all_lanes_stay_open(@event, @tables, @lanes)

pub type BrokenRule =
  | not_in_storage
  | not_as_fixed
  | too_many_chairs
  | empty_table
  | not_clear
  | no_way_to_kitchen
  | no_way_out
  | shuts_off

pub fn accept(event: Event, proposal: Proposal) -> Plan {
  // A guest only goes without a chair if every table is full, or has the chairs that it gives.
  claim if succeeds {
    result.chairs.sum() == min(event.guests, most_chairs(event, proposal.tables).sum())
  }

  claim if succeeds {
    identical(result.event, event) and result.tables == proposal.tables
  }

  tables = proposal.tables
  if tables.any(table => table.kind >= event.storage.size) { fail BrokenRule.not_in_storage }
  for kind, stored in event.storage {
    if tables.count(table => table.kind == kind) > stored.owned { fail BrokenRule.not_in_storage }
  }

  if not keeps_fixed(event, tables) { fail BrokenRule.not_as_fixed }
  if event.fixed.any(fixed => fixed.chairs is some(given) and given > fixed.table.seats(event)) {
    fail BrokenRule.too_many_chairs
  }

  fewest = List.filled_by(tables.size, index => Size(event.given_chairs(index) else 1))
  if fewest.sum() > event.guests { fail BrokenRule.empty_table }
  if not are_all_clear(event, tables) { fail BrokenRule.not_clear }
  if not serves_every_table(event, tables, proposal.to_kitchen, [event.kitchen]) {
    fail BrokenRule.no_way_to_kitchen
  }

  if not serves_every_table(event, tables, proposal.to_exits, event.exits) {
    fail BrokenRule.no_way_out
  }

  if not tables.is_empty() and not leaves_all_open(event, tables, proposal.thoroughfares) {
    fail BrokenRule.shuts_off
  }

  if not tables.is_empty() and not leaves_lanes_open(event, tables, proposal.lanes) {
    fail BrokenRule.shuts_off
  }

  chairs = seating.share_out(most_chairs(event, tables), fewest, event.guests)
  Plan {
    event,
    tables,
    chairs,
    shortfall: event.guests - chairs.sum(),
    to_kitchen: proposal.to_kitchen,
    to_exits: proposal.to_exits,
    thoroughfares: proposal.thoroughfares,
    lanes: proposal.lanes,
  }
}

fn most_chairs(event: Event, tables: [Table]) -> List<Size> {
  List.filled_by(tables.size, i => Size(event.given_chairs(i) else tables[i].seats(event)))
}

spec fn begins_with_fixed(event: Event, tables: [Table]) -> Bool {
  event.fixed.size <= tables.size and every i, table in tables {
    if i < event.fixed.size { table == event.fixed[i].table } else { table.sides == :both }
  }
}

fn keeps_fixed(event: Event, tables: [Table]) -> Bool {
  claim result == begins_with_fixed(event, tables)

  for index, table in tables {
    is_right = if event.fixed.get(index) is some(fixed) {
      table == fixed.table
    } else {
      table.sides == :both
    }

    if not is_right { return false }
  }

  event.fixed.size <= tables.size
}

spec fn clears_all(shape: Shape, others: [Shape], gap: Int) -> Bool {
  every other in others { keep_gap(shape, other, gap) }
}

fn is_apart_from_all(shape: Shape, others: [Shape], gap: Int) -> Bool {
  claim if result { clears_all(shape, others, gap) }

  others.all(other => are_apart(shape, other, gap))
}

spec fn is_in_room(event: Event, table: Table) -> Bool {
  event.outline.encloses(table.centre.x, table.centre.y)
    and event.outline.encloses_all(table.zone(event))
}

spec fn all_stand_clear(event: Event, tables: [Table]) -> Bool {
  every i in 0..tables.size {
    clears_all(tables[i].zone(event), event.no_table_zones(), 60)
      and every j in 0..i { keep_gap(tables[i].zone(event), tables[j].zone(event), 60) }
  }
}

fn fits_empty_room(event: Event, table: Table, kept_clear: [Shape]) -> Bool {
  proved require event.is_listed_in(kept_clear)
  claim if result {
    is_in_room(event, table) and clears_all(table.zone(event), kept_clear, 60)
  }

  zone = table.zone(event)
  if not event.outline.contains(table.centre) { return false }
  if not is_apart_from_all(zone, kept_clear, elbow_room) { return false }
  proof outline.clear_shape_is_enclosed(event.outline, kept_clear, zone, table.centre)
  true
}

fn are_all_clear(event: Event, tables: [Table]) -> Bool {
  claim if result {
    every table in tables { is_in_room(event, table) }
  }

  claim if result { all_stand_clear(event, tables) }

  kept_clear = event.no_table_zones()
  zones = tables.map(table => table.zone(event))
  for index, zone in zones {
    if not fits_empty_room(event, tables[index], kept_clear) { return false }
    if not is_apart_from_all(zone, zones[..index], elbow_room) { return false }
  }

  true
}

// What a walkway has to avoid once the tables are set out, each with this margin around it.
pub fn in_the_way(event: Event, tables: [Table], margin: Int = 0) -> List<Shape> {
  claim event.is_listed_in(result)
  claim every table in tables {
    result.has(Shape { ..table.zone(event), radius: table.zone(event).radius + margin })
  }

  event.obstacles() + tables.map(table => table.zone(event).grown(margin))
}

// From this point, a path of the full width goes straight to the doorstep, and out through the
// door.
spec fn leads_out(width: Int, at: Point, door: Door, aside: Int, obstacles: [Shape]) -> Bool {
  is_clear_doorway(width, door, aside, obstacles)
    and clears_all(line(at, doorstep_of(width, door, aside)), obstacles, width.ceil_div(2))
}

fn can_walk_out(width: Int, at: Point, door: Door, aside: Int, obstacles: [Shape]) -> Bool {
  claim if result { leads_out(width, at, door, aside, obstacles) }

  can_pass(width, door, aside, obstacles)
    and is_apart_from_all(line(at, doorstep_of(width, door, aside)), obstacles, half_width(width))
}

// The path from this waypoint goes out through a door, or to an earlier waypoint, so it can't go in
// a circle. On the way it keeps half of its width from every obstacle.
spec fn leads_on(
  width: Int,
  points: [Waypoint],
  index: Int,
  doors: [Door],
  obstacles: [Shape],
) -> Bool {
  match points[index].next {
    :door(door, aside) =>
      door < doors.size and leads_out(width, points[index].at, doors[door], aside, obstacles)
    :waypoint(next) => next < index
      and clears_all(line(points[index].at, points[next].at), obstacles, width.ceil_div(2))
  }
}

spec fn all_lead_on(width: Int, points: [Waypoint], doors: [Door], obstacles: [Shape]) -> Bool {
  every i in 0..points.size { leads_on(width, points, i, doors, obstacles) }
}

fn has_clear_legs(width: Int, points: [Waypoint], doors: [Door], obstacles: [Shape]) -> Bool {
  claim if result { all_lead_on(width, points, doors, obstacles) }

  for index, from in points {
    is_clear = match from.next {
      :door(door, aside) =>
        door < doors.size and can_walk_out(width, from.at, doors[door], aside, obstacles)
      :waypoint(next) => next < index
        and is_apart_from_all(line(from.at, points[next].at), obstacles, half_width(width))
    }

    if not is_clear { return false }
  }

  true
}

// Whether a walkway with its middle at this point comes nearer to the shape than 6 cm.
fn comes_up_to(event: Event, at: Point, shape: Shape) -> Bool {
  claim if result { shape.comes_within(at, event.walkway.ceil_div(2) + 60) }

  shape.is_near(at, half_width(event.walkway) + elbow_room)
}

fn all_stretches(event: Event, tables: [Table]) -> List<Shape> {
  claim every table in tables {
    every stretch in table.stretches(event) { result.has(stretch) }
  }

  tables.flat_map(table => table.stretches(event))
}

// Each stretch has a waypoint at its chairs, and from every waypoint a path leads out through a
// door.
spec fn all_connect(event: Event, tables: [Table], ways: Walkways, doors: [Door]) -> Bool {
  stretches = all_stretches(event, tables)
  ways.stops.size == stretches.size
    and every i, stop in ways.stops {
      stop < ways.waypoints.size
        and stretches[i].comes_within(ways.waypoints[stop].at, event.walkway.ceil_div(2) + 60)
    }
    and all_lead_on(event.walkway, ways.waypoints, doors, in_the_way(event, tables))
}

fn serves_every_table(event: Event, tables: [Table], ways: Walkways, doors: [Door]) -> Bool {
  claim if result { all_connect(event, tables, ways, doors) }

  if not has_clear_legs(event.walkway, ways.waypoints, doors, in_the_way(event, tables)) {
    return false
  }

  stretches = all_stretches(event, tables)
  if ways.stops.size != stretches.size { return false }
  for index, stretch in stretches {
    stop = ways.stop(index) else return false
    if not comes_up_to(event, stop.at, stretch) { return false }
  }

  true
}

spec fn reaches_exit(
  event: Event,
  width: Int,
  points: [Waypoint],
  exit: Doorway,
  obstacles: [Shape],
) -> Bool {
  opaque
  event.exits.get(exit.door) is some(door) and any stop in points {
    any way in exit.entrances { leads_out(width, stop.at, door, way.aside, obstacles) }
  }
}

fn stops_at_exit(
  event: Event,
  width: Int,
  ways: Walkways,
  index: Size,
  exit: Doorway,
  obstacles: [Shape],
) -> Bool {
  claim if result { reaches_exit(event, width, ways.waypoints, exit, obstacles) }

  stop = ways.stop(index) else return false
  exit.entrances.any(
    way => can_walk_out(width, stop.at, event.exits[exit.door], way.aside, obstacles)
  )
}

// At some waypoint, the walkway comes nearer to the dance floor than 6 cm, with nothing in between.
spec fn reaches_dance_floor(event: Event, points: [Waypoint]) -> Bool {
  opaque
  event.dance_floor is some(floor) and any stop in points {
    floor.comes_within(stop.at, event.walkway.ceil_div(2) + 60)
      and event.is_in_sight(stop.at, floor.nearest_to(stop.at))
  }
}

fn stops_at_dance_floor(event: Event, ways: Walkways, index: Size) -> Bool {
  claim if result { reaches_dance_floor(event, ways.waypoints) }

  ways.stop(index) is some(stop)
    and event.dance_floor is some(floor)
    and comes_up_to(event, stop.at, floor)
    and event.faces_dance_floor(stop.at)
}

// The waypoints all lead to the kitchen, and they reach whatever could be reached in the empty
// room.
spec fn all_stay_open(event: Event, tables: [Table], points: [Waypoint]) -> Bool {
  empty_room = Access.of_empty_room(event) else return true
  obstacles = in_the_way(event, tables)
  all_lead_on(event.walkway, points, [event.kitchen], obstacles)
    and every exit in empty_room.exits {
      reaches_exit(event, event.walkway, points, exit, obstacles)
    }
    and (empty_room.dance_floor.is_empty() or reaches_dance_floor(event, points))
}

fn leaves_all_open(event: Event, tables: [Table], ways: Walkways) -> Bool {
  claim if result { all_stay_open(event, tables, ways.waypoints) }

  // The empty room is explored afresh, so that a proposal can't choose what it has to reach.
  empty_room = Access.of_empty_room(event) else return true
  obstacles = in_the_way(event, tables)
  if not has_clear_legs(event.walkway, ways.waypoints, [event.kitchen], obstacles) { return false }
  for index, exit in empty_room.exits {
    if not stops_at_exit(event, event.walkway, ways, index, exit, obstacles) { return false }
  }

  empty_room.dance_floor.is_empty() or stops_at_dance_floor(event, ways, empty_room.exits.size)
}

// What the paths of a lane have to avoid.
pub fn in_the_lane(event: Event, tables: [Table], lane: Lane) -> List<Shape> {
  obstacles = in_the_way(event, tables, lane.table_margin())
  match lane.goal {
    :narrow_exits => obstacles
    :tight_exit(door) => event.with_exit_opened(obstacles, door)
  }
}

// From some waypoint, a path of the full width goes straight to the sill, at any angle.
spec fn reaches_sill(
  event: Event,
  width: Int,
  points: [Waypoint],
  exit: Doorway,
  obstacles: [Shape],
) -> Bool {
  opaque
  event.exits.get(exit.door) is some(door) and any stop in points {
    any way in exit.entrances {
      2 * way.aside.abs() <= door.width
        and clears_all(line(stop.at, door.offset(way.aside, 0)), obstacles, width.ceil_div(2))
    }
  }
}

fn stops_at_sill(
  event: Event,
  width: Int,
  ways: Walkways,
  index: Size,
  exit: Doorway,
  obstacles: [Shape],
) -> Bool {
  claim if result { reaches_sill(event, width, ways.waypoints, exit, obstacles) }

  stop = ways.stop(index) else return false
  door = event.exits[exit.door]
  exit.entrances.any(way => {
    2 * way.aside.abs() <= door.width
      and is_apart_from_all(line(stop.at, door.offset(way.aside, 0)), obstacles, half_width(width))
  })
}

// The waypoints all lead to the kitchen, and reach each of the lane's exits, by paths as wide as
// those doors or the walkway, less any squeeze.
spec fn lane_stays_open(event: Event, tables: [Table], lane: Lane, points: [Waypoint]) -> Bool {
  opaque
  width = lane.width - lane.squeeze
  obstacles = in_the_lane(event, tables, lane)
  all_lead_on(width, points, [event.kitchen], obstacles) and every exit in lane.exits {
    match lane.goal {
      :narrow_exits => event.exits.get(exit.door)?.width == lane.width
        and reaches_exit(event, width, points, exit, obstacles)
      :tight_exit(door) => exit.door == door
        and lane.width == event.walkway
        and reaches_sill(event, width, points, exit, obstacles)
    }
  }
}

fn leaves_lane_open(event: Event, tables: [Table], lane: Lane, ways: Walkways) -> Bool {
  claim if result { lane_stays_open(event, tables, lane, ways.waypoints) }

  width = lane.squeezed_width()
  obstacles = in_the_lane(event, tables, lane)
  if not has_clear_legs(width, ways.waypoints, [event.kitchen], obstacles) { return false }
  for index, exit in lane.exits {
    is_reached = match lane.goal {
      :narrow_exits => event.exits[exit.door].width == lane.width
        and stops_at_exit(event, width, ways, index, exit, obstacles)
      :tight_exit(door) => exit.door == door
        and lane.width == event.walkway
        and stops_at_sill(event, width, ways, index, exit, obstacles)
    }

    if not is_reached { return false }
  }

  true
}

spec fn all_lanes_stay_open(event: Event, tables: [Table], ways: [Walkways]) -> Bool {
  wanted = lanes_to_keep(event, used_part(event))
  ways.size == wanted.size
    and every i, lane in wanted { lane_stays_open(event, tables, lane, ways[i].waypoints) }
}

fn leaves_lanes_open(event: Event, tables: [Table], ways: [Walkways]) -> Bool {
  claim if result { all_lanes_stay_open(event, tables, ways) }

  wanted = lanes_to_keep(event, used_part(event))
  if ways.size != wanted.size { return false }
  for index, lane in wanted {
    invariant every i in 0..index { lane_stays_open(event, tables, wanted[i], ways[i].waypoints) }

    if not leaves_lane_open(event, tables, lane, ways[index]) { return false }
  }

  true
}
