// The rules that an arrangement has to meet. The search only proposes tables and paths, and
// nothing is reported or drawn until `accept` has made a Plan of them.
import ./event { Event }
import ./furniture { Table, elbow_room }
import ./geometry { Point, are_apart, disc, line }
import ./outline { Door }
import ./seating

// From a waypoint, a path goes out through a door, or straight on to an earlier waypoint.
pub type Next = door(Size) | waypoint(Size)
pub data Waypoint { at: Point, next: Next }

// Paths that merge on their way to some doors. Table i's path begins at waypoint `stops[i]`.
pub data Walkways { waypoints: List<Waypoint> = [], stops: List<Size> = [] }

// The tables are in the order of their numbers.
pub data Proposal { tables: List<Table>, to_kitchen: Walkways, to_exits: Walkways }

pub type Plan {
  pub readonly event: Event,
  pub readonly tables: List<Table>,
  pub readonly chairs: List<Size>,  // for each table
  pub readonly shortfall: Size,     // the guests who have no chair
  pub readonly to_kitchen: Walkways,
  pub readonly to_exits: Walkways,
}
  claim @chairs.sum() + @shortfall == @event.guests
  claim every table in @tables { table.kind < @event.storage.size }
  claim @chairs.size == @tables.size
    and every i in 0..@tables.size { @chairs[i] <= @event.storage[@tables[i].kind].seats }
  claim every kind in 0..@event.storage.size {
    @tables.count(table => table.kind == kind) <= @event.storage[kind].owned
  }
  claim are_all_clear(@event, @tables)
  claim serves_every_table(@event, @tables, @to_kitchen, [@event.kitchen])
  claim serves_every_table(@event, @tables, @to_exits, @event.exits)

pub type BrokenRule = not_in_storage | not_clear | no_way_to_kitchen | no_way_out

pub fn accept(event: Event, proposal: Proposal) -> Plan {
  // A guest only goes without a chair if every seat at these tables is taken.
  claim if succeeds {
    result.chairs.sum() == min(event.guests, proposal.tables.map(table => table.seats(event)).sum())
  }

  claim if succeeds {
    identical(result.event, event) and result.tables == proposal.tables
  }

  tables = proposal.tables
  if tables.any(table => table.kind >= event.storage.size) { fail BrokenRule.not_in_storage }
  for kind, stored in event.storage {
    if tables.count(table => table.kind == kind) > stored.owned { fail BrokenRule.not_in_storage }
  }

  if not are_all_clear(event, tables) { fail BrokenRule.not_clear }
  if not serves_every_table(event, tables, proposal.to_kitchen, [event.kitchen]) {
    fail BrokenRule.no_way_to_kitchen
  }

  if not serves_every_table(event, tables, proposal.to_exits, event.exits) {
    fail BrokenRule.no_way_out
  }

  chairs = seating.share_out(tables.map(table => table.seats(event)), event.guests)
  Plan {
    event,
    tables,
    chairs,
    shortfall: event.guests - chairs.sum(),
    to_kitchen: proposal.to_kitchen,
    to_exits: proposal.to_exits,
  }
}

// Whether every table is in the room, and its chairs are clear of all that's there.
fn are_all_clear(event: Event, tables: [Table]) -> Bool {
  var taken = event.no_table_zones()
  for table in tables {
    zone = table.zone(event)
    if not event.outline.contains(table.centre) { return false }
    if not taken.all(other => are_apart(zone, other, elbow_room)) { return false }
    taken.push(zone)
  }

  true
}

// Whether the walkways lead from every table out through one of the doors, and keep half of their
// width from everything on both sides.
fn serves_every_table(event: Event, tables: [Table], ways: Walkways, doors: [Door]) -> Bool {
  obstacles = event.obstacles() + tables.map(table => table.zone(event))
  half_width = event.walkway.ceil_div(2)
  for index, waypoint in ways.waypoints {
    end = match waypoint.next {
      :door(door) if door < doors.size and event.can_pass(doors[door], obstacles) =>
        event.doorstep(doors[door])

      // Since a path only leads to earlier waypoints, it can't go in a circle.
      :waypoint(next) if next < index => ways.waypoints[next].at
      else => return false
    }

    leg = line(waypoint.at, end)
    if not obstacles.all(obstacle => are_apart(leg, obstacle, half_width)) { return false }
  }

  if ways.stops.size != tables.size { return false }
  for index, table in tables {
    stop = ways.waypoints.get(ways.stops[index]) else return false
    if are_apart(disc(stop.at, half_width), table.zone(event), elbow_room) { return false }
  }

  true
}
