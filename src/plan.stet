// The rules that an arrangement has to meet. The search only proposes tables and paths, and
// nothing is reported or drawn until `accept` has made a Plan of them.
import ./event { Event }
import ./furniture { Table, elbow_room }
import ./geometry { Point, Shape, are_apart, keep_gap, line }
import ./outline { Door }
import ./seating

// From a waypoint, a path goes out through a door, or straight on to an earlier waypoint.
pub type Next = door(Size) | waypoint(Size)
pub data Waypoint { at: Point, next: Next }

// Paths that merge on their way to some doors. Table i's path begins at waypoint `stops[i]`.
pub data Walkways { waypoints: List<Waypoint> = [], stops: List<Size> = [] }

// The tables are in the order of their numbers.
pub data Proposal { tables: List<Table>, to_kitchen: Walkways, to_exits: Walkways }

pub type Plan {
  pub readonly event: Event,
  pub readonly tables: List<Table>,
  pub readonly chairs: List<Size>,  // for each table
  pub readonly shortfall: Size,     // the guests who have no chair
  pub readonly to_kitchen: Walkways,
  pub readonly to_exits: Walkways,
}
  claim @chairs.sum() + @shortfall == @event.guests
  claim every table in @tables { table.kind < @event.storage.size }
  claim @chairs.size == @tables.size
    and every i in 0..@tables.size { 1 <= @chairs[i] <= @event.storage[@tables[i].kind].seats }
  // A guest only goes without a chair if every seat at these tables is taken.
  claim @chairs.size == @tables.size
    and if @shortfall > 0 {
      every i in 0..@tables.size { @chairs[i] == @event.storage[@tables[i].kind].seats }
    }
  claim every kind in 0..@event.storage.size {
    @tables.count(table => table.kind == kind) <= @event.storage[kind].owned
  }
  // Every table and all of its chairs are in the room.
  claim every table in @tables { is_in_room(@event, table) }
  // The chairs are 6 cm from the walls, pillars, dance floor, door zones and other tables' chairs.
  claim all_stand_clear(@event, @tables)
  // Every table connects to the kitchen and to an exit by a path of the required width.
  claim all_connect(@event, @tables, @to_kitchen, [@event.kitchen])
  claim all_connect(@event, @tables, @to_exits, @event.exits)

pub type BrokenRule = not_in_storage | empty_table | not_clear | no_way_to_kitchen | no_way_out

pub fn accept(event: Event, proposal: Proposal) -> Plan {
  // A guest only goes without a chair if every seat at these tables is taken.
  claim if succeeds {
    result.chairs.sum() == min(event.guests, proposal.tables.map(table => table.seats(event)).sum())
  }

  claim if succeeds {
    identical(result.event, event) and result.tables == proposal.tables
  }

  tables = proposal.tables
  if tables.any(table => table.kind >= event.storage.size) { fail BrokenRule.not_in_storage }
  for kind, stored in event.storage {
    if tables.count(table => table.kind == kind) > stored.owned { fail BrokenRule.not_in_storage }
  }

  if tables.size > event.guests { fail BrokenRule.empty_table }
  if not are_all_clear(event, tables) { fail BrokenRule.not_clear }
  if not serves_every_table(event, tables, proposal.to_kitchen, [event.kitchen]) {
    fail BrokenRule.no_way_to_kitchen
  }

  if not serves_every_table(event, tables, proposal.to_exits, event.exits) {
    fail BrokenRule.no_way_out
  }

  chairs = seating.share_out(tables.map(table => table.seats(event)), event.guests)
  Plan {
    event,
    tables,
    chairs,
    shortfall: event.guests - chairs.sum(),
    to_kitchen: proposal.to_kitchen,
    to_exits: proposal.to_exits,
  }
}

spec fn clears_all(shape: Shape, others: [Shape], gap: Int) -> Bool {
  every other in others { keep_gap(shape, other, gap) }
}

fn is_apart_from_all(shape: Shape, others: [Shape], gap: Int) -> Bool {
  claim if result { clears_all(shape, others, gap) }

  others.all(other => are_apart(shape, other, gap))
}

spec fn is_in_room(event: Event, table: Table) -> Bool {
  event.outline.encloses(table.centre.x, table.centre.y)
    and event.outline.encloses_all(table.zone(event))
}

spec fn all_stand_clear(event: Event, tables: [Table]) -> Bool {
  every i in 0..tables.size {
    clears_all(tables[i].zone(event), event.no_table_zones(), 60)
      and every j in 0..i { keep_gap(tables[i].zone(event), tables[j].zone(event), 60) }
  }
}

fn fits_empty_room(event: Event, table: Table, fixed: [Shape]) -> Bool {
  proved require event.is_listed_in(fixed)
  claim if result {
    is_in_room(event, table) and clears_all(table.zone(event), fixed, 60)
  }

  zone = table.zone(event)
  if not event.outline.contains(table.centre) { return false }
  if not is_apart_from_all(zone, fixed, elbow_room) { return false }
  proof outline.clear_shape_is_enclosed(event.outline, fixed, zone, table.centre)
  true
}

fn are_all_clear(event: Event, tables: [Table]) -> Bool {
  claim if result {
    every table in tables { is_in_room(event, table) }
  }

  claim if result { all_stand_clear(event, tables) }

  fixed = event.no_table_zones()
  zones = tables.map(table => table.zone(event))
  for index, zone in zones {
    if not fits_empty_room(event, tables[index], fixed) { return false }
    if not is_apart_from_all(zone, zones[..index], elbow_room) { return false }
  }

  true
}

// What a walkway has to avoid once the tables are set out.
pub fn in_the_way(event: Event, tables: [Table]) -> List<Shape> {
  claim event.is_listed_in(result)
  claim every table in tables { result.has(table.zone(event)) }

  event.obstacles() + tables.map(table => table.zone(event))
}

// The path from this waypoint goes out through a clear doorway, or to an earlier waypoint, so it
// can't go in a circle. On the way it keeps half of its width from every obstacle.
spec fn leads_on(
  event: Event,
  points: [Waypoint],
  index: Int,
  doors: [Door],
  obstacles: [Shape],
) -> Bool {
  half_width = event.walkway.ceil_div(2)
  match points[index].next {
    :door(door) => door < doors.size
      and event.is_clear_doorway(doors[door], obstacles)
      and clears_all(line(points[index].at, event.doorstep(doors[door])), obstacles, half_width)
    :waypoint(next) =>
      next < index and clears_all(line(points[index].at, points[next].at), obstacles, half_width)
  }
}

fn has_clear_leg(
  event: Event,
  points: [Waypoint],
  index: Size,
  doors: [Door],
  obstacles: [Shape],
) -> Bool {
  require index < points.size
  claim if result { leads_on(event, points, index, doors, obstacles) }

  end = match points[index].next {
    :door(door) if door < doors.size and event.can_pass(doors[door], obstacles) =>
      event.doorstep(doors[door])
    :waypoint(next) if next < index => points[next].at
    else => return false
  }

  is_apart_from_all(line(points[index].at, end), obstacles, event.walkway.ceil_div(2))
}

// Whether a walkway with its middle at this point comes nearer to the shape than 6 cm.
fn comes_up_to(event: Event, at: Point, shape: Shape) -> Bool {
  claim if result { shape.comes_within(at, event.walkway.ceil_div(2) + 60) }

  shape.is_near(at, event.walkway.ceil_div(2) + elbow_room)
}

// Each table has a waypoint at its chairs, and from every waypoint a path leads out through a door.
spec fn all_connect(event: Event, tables: [Table], ways: Walkways, doors: [Door]) -> Bool {
  ways.stops.size == tables.size
    and every i, stop in ways.stops {
      stop < ways.waypoints.size
        and tables[i].zone(event)
          .comes_within(ways.waypoints[stop].at, event.walkway.ceil_div(2) + 60)
    }
    and every i in 0..ways.waypoints.size {
      leads_on(event, ways.waypoints, i, doors, in_the_way(event, tables))
    }
}

fn serves_every_table(event: Event, tables: [Table], ways: Walkways, doors: [Door]) -> Bool {
  claim if result { all_connect(event, tables, ways, doors) }

  obstacles = in_the_way(event, tables)
  for index in 0..ways.waypoints.size {
    if not has_clear_leg(event, ways.waypoints, index, doors, obstacles) { return false }
  }

  if ways.stops.size != tables.size { return false }
  for index, table in tables {
    stop = ways.waypoints.get(ways.stops[index]) else return false
    if not comes_up_to(event, stop.at, table.zone(event)) { return false }
  }

  true
}
