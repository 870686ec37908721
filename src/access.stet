// Keeps track of where a server can walk while tables are added, and turns away any table that
// would cut off a stretch of its own chairs or of another table's, an exit or the dance floor.
import ./empty_room { Part }
import ./event { Event }
import ./floor { Cell, Floor, Patch }
import ./furniture { Table, elbow_room }
import ./geometry { Shape }
import ./lanes { Lane }
import ./reach { Doorway, half_width, step_margin }

pub type Access {
  pub readonly floor: Floor,  // only what can be reached from the kitchen and an exit is open
  pub readonly kitchen: Doorway,
  pub readonly exits: List<Doorway>,
  pub readonly dance_floor: List<Cell>,  // where it could be stepped onto from, in the empty room
  pub readonly lanes: List<Lane>,        // to the exits that aren't among `exits`
  pub readonly tables: List<Table> = [],
  // for each stretch of each table, the cells that it can be served from
  pub readonly serving_areas: List<Patch> = [],
}

// Returns none if there's no path from the kitchen to an exit, even without tables.
pub fn Access.of_empty_room(event: Event) -> Access? {
  Part { floor, kitchen, exits } = try empty_room.used_part(event)
  edge = event.dance_floor.map(shape => beside(event, floor, shape).cells()) else []
  dance_floor =
    edge.filter(cell => floor.is_open(cell) and event.faces_dance_floor(floor.position(cell)))
  Access { floor, kitchen, exits, dance_floor, lanes: empty_room.lanes_to_keep(event) }
}

// The cells from which a walkway comes up to a shape.
fn beside(event: Event, floor: Floor, shape: Shape) -> Patch {
  floor.patch(shape, half_width(event.walkway) + elbow_room - 1)
}

// A table, with the cells that it blocks and those that each stretch can be served from.
data Footprint { table: Table, blocked: Patch, serving_areas: List<Patch> }

fn Footprint.new(event: Event, floor: Floor, table: Table) -> Footprint {
  Footprint {
    table,
    blocked: floor.patch(table.zone(event), half_width(event.walkway) + step_margin),
    serving_areas: table.stretches(event).map(stretch => beside(event, floor, stretch)),
  }
}

fn Footprint.is_served(self, floor: Floor) -> Bool {
  @serving_areas.all(area => floor.has_open_cell_in(area))
}

// Adds each table in turn, unless it would cut something off. Their zones have to be clear.
pub fn Access.add_each(edit self, event: Event, tables: [Table]) {
  footprints = tables.map(table => Footprint(event, @floor, table))
  @add_by_halves(event, footprints.filter(each => each.is_served(@floor)))
}

// Adds tables that are already known to cut nothing off.
pub fn Access.add_all(edit self, event: Event, tables: [Table]) {
  expected = @tables.size + tables.size
  @add_each(event, tables)
  if @tables.size != expected { panic("a table that had its walkway was turned away") }
}

// If a group can be added, so can each of its tables in turn. So this ends as adding them one at
// a time would, with far fewer floods.
fn Access.add_by_halves(edit self, event: Event, group: [Footprint]) {
  if group.is_empty() or @add_together(event, group) is none or group.size == 1 { return }
  @add_by_halves(event, group[..group.size / 2])
  @add_by_halves(event, group[group.size / 2..])
}

// What a table would cut off: its own chairs, a stretch of an earlier table's, by its index in
// `serving_areas`, the exit with this index in the event, or the dance floor.
pub type CutOff = itself | stretch(Size) | exit(Size) | dance_floor

// Adds the tables in turn, as far as the first that would cut something off, and says what that is.
pub fn Access.add_until_cut_off(edit self, event: Event, tables: [Table]) -> CutOff? {
  cut_off = try @add_together(event, tables.map(table => Footprint(event, @floor, table)))
  if tables.size == 1 { return cut_off }
  @add_until_cut_off(event, tables[..tables.size / 2])
    else @add_until_cut_off(event, tables[tables.size / 2..])
}

// Adds the whole group, unless it would cut something off.
fn Access.add_together(edit self, event: Event, group: [Footprint]) -> CutOff? {
  tables = group.map(each => each.table)
  kitchen = @kitchen.past(event, tables)
  exits = @exits.map(exit => exit.past(event, tables))
  var floor = copy @floor
  for each in group { floor.block(each.blocked) }
  parts = floor.keep_reachable(kitchen.cells())
  if shut_exit(exits, floor) is some(door) { return :exit(door) }

  // Tables may divide the floor at the kitchen door, and leave a part of it with no exit.
  if parts.size > 1 {
    _ = floor.keep_reachable(exits.flat_map(exit => exit.cells()))
  }

  if not @dance_floor.is_empty() and not @dance_floor.any(cell => floor.is_open(cell)) {
    return :dance_floor
  }

  if not group.all(each => each.is_served(floor)) { return :itself }
  if @serving_areas.find_where(area => not floor.has_open_cell_in(area)) is some(at) {
    return :stretch(at)
  }

  narrowed = @lanes.map(lane => lane.past(event, tables))
  for lane in narrowed {
    if shut_exit(lane.exits, lane.floor) is some(door) { return :exit(door) }
  }

  @floor = floor
  @kitchen = kitchen
  @exits = exits
  @lanes = narrowed
  @tables += tables
  for each in group { @serving_areas += each.serving_areas }
  none
}

fn shut_exit(exits: [Doorway], floor: Floor) -> Size? {
  exits.first_where(exit => exit.first_onto(floor) is none)?.door
}
