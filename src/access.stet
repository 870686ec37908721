// Keeps track of where a server can walk while tables are added, and turns away any table that
// would cut off a stretch of its own chairs or of another table's, an exit or the dance floor.
import ./event { Event }
import ./floor { Cell, Floor, Patch, cell_size }
import ./furniture { Table, elbow_room }
import ./geometry { Point, Shape, are_apart, line }
import ./outline { Door }

// A diagonal step between two open cells can pass this much closer to a corner than either cell
// is. That's for the narrowest walkway that an event may have, and it's less for a wider one.
const step_margin = 3

// However the grid falls, an aisle that's this much wider than the walkway has open cells all
// along.
pub const aisle_slack = cell_size + 2 * step_margin + 4

// The cell where paths through a door join the grid. `door` is an index among the doors of its
// kind, and `aside` is how far from its middle they go through it.
pub data Entrance { door: Size, aside: Int, cell: Cell }

pub type Access {
  pub readonly floor: Floor,  // only what can be reached from the kitchen is open
  pub readonly kitchen: Entrance,
  pub readonly exits: List<Entrance>,
  pub readonly dance_floor: List<Cell>,  // where it could be stepped onto from, in the empty room
  pub readonly tables: List<Table> = [],
  // for each stretch of each table, the cells that it can be served from
  pub readonly stops: List<Patch> = [],
}

fn half_width(event: Event) -> Int { event.walkway.ceil_div(2) }

// Returns none if there's no path from the kitchen to an exit, even without tables.
pub fn Access.of_empty_room(event: Event) -> Access? {
  var floor = Floor(event.outline.bounds())
  for obstacle in event.obstacles() {
    floor.block(floor.patch(obstacle, half_width(event) + step_margin))
  }

  // Something that stands at the kitchen door may split the room. The largest part is used.
  var parts = List<(Entrance, Floor)>()
  for kitchen in entrances(event, event.kitchen, 0, floor) {
    if parts.any(((_, part)) => part.is_open(kitchen.cell)) { continue }
    var part = copy floor
    part.keep_reachable(kitchen.cell)
    parts.push((kitchen, part))
  }

  usable = parts.filter_map(((kitchen, part)) => Access.of_part(event, kitchen, part))
  usable.max_by(access => access.floor.open_cell_count())
}

// `floor` is what can be reached from this entrance. Returns none if it has no exit.
fn Access.of_part(event: Event, kitchen: Entrance, floor: Floor) -> Access? {
  var exits = List<Entrance>()
  for index, exit in event.exits {
    if entrances(event, exit, index, floor).first() is some(entrance) { exits.push(entrance) }
  }

  if exits.is_empty() { return none }

  edge = event.dance_floor.map(shape => beside(event, floor, shape).cells()) else []
  dance_floor =
    edge.filter(cell => floor.is_open(cell) and event.faces_dance_floor(floor.position(cell)))
  Access { floor, kitchen, exits, dance_floor }
}

// The cells from which a walkway comes up to a shape.
fn beside(event: Event, floor: Floor, shape: Shape) -> Patch {
  floor.patch(shape, half_width(event) + elbow_room - 1)
}

// How far from a door's middle a path can go through it, with the nearest places first.
pub fn ways_through(event: Event, door: Door) -> List<Int> {
  obstacles = event.obstacles()
  steps = door.width / 2 / cell_size
  List
    .filled_by(2 * steps + 1, step => (step - steps) * cell_size)
    .filter(aside => event.can_pass(door, aside, obstacles))
    .sorted_by(aside => aside.abs())
}

// Those ways through a door that join the open floor.
fn entrances(event: Event, door: Door, index: Size, floor: Floor) -> List<Entrance> {
  obstacles = event.obstacles()
  ways_through(event, door).filter_map(aside => {
    entrance_cell(event, event.doorstep(door, aside), obstacles, floor)
      .map(cell => Entrance { door: index, aside, cell })
  })
}

// An open cell beside a doorstep. It's well inside the door's zone, so no table can block it.
fn entrance_cell(event: Event, doorstep: Point, obstacles: [Shape], floor: Floor) -> Cell? {
  middle = floor.nearest_cell(doorstep)
  around =
    List.filled_by(9, i => Cell { column: middle.column + i % 3 - 1, row: middle.row + i / 3 - 1 })
  for cell in around.sorted_by(cell => floor.position(cell).distance_to(doorstep)) {
    leg = line(doorstep, floor.position(cell))
    if floor.is_open(cell) and obstacles.all(other => are_apart(leg, other, half_width(event))) {
      return cell
    }
  }

  none
}

// A table, with the cells that it blocks and those that each stretch can be served from.
data Footprint { table: Table, blocked: Patch, stops: List<Patch> }

fn Footprint.is_served(self, floor: Floor) -> Bool {
  @stops.all(stops => floor.has_open_cell_in(stops))
}

// Adds each table in turn, unless it would cut something off. Their zones have to be clear.
pub fn Access.add_each(edit self, event: Event, tables: [Table]) {
  footprints = tables.map(table => Footprint {
    table,
    blocked: @floor.patch(table.zone(event), half_width(event) + step_margin),
    stops: table.stretches(event).map(stretch => beside(event, @floor, stretch)),
  })

  @add_by_halves(footprints.filter(each => each.is_served(@floor)))
}

// Adds tables that are already known to cut nothing off.
pub fn Access.add_all(edit self, event: Event, tables: [Table]) {
  expected = @tables.size + tables.size
  @add_each(event, tables)
  if @tables.size != expected { panic("a table that had its walkway was turned away") }
}

// If a group can be added, so can each of its tables in turn. So this ends as adding them one at
// a time would, with far fewer floods.
fn Access.add_by_halves(edit self, group: [Footprint]) {
  if group.is_empty() or @add_together(group) or group.size == 1 { return }
  @add_by_halves(group[..group.size / 2])
  @add_by_halves(group[group.size / 2..])
}

fn Access.add_together(edit self, group: [Footprint]) -> Bool {
  var floor = copy @floor
  for each in group { floor.block(each.blocked) }
  floor.keep_reachable(@kitchen.cell)
  is_connected = @exits.all(exit => floor.is_open(exit.cell))
    and (@dance_floor.is_empty() or @dance_floor.any(cell => floor.is_open(cell)))
    and group.all(each => each.is_served(floor))
    and @stops.all(stops => floor.has_open_cell_in(stops))

  if not is_connected { return false }
  @floor = floor
  for each in group {
    @tables.push(each.table)
    @stops += each.stops
  }

  true
}
