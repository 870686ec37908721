// Keeps track of where a server can walk while tables are added, and turns away any table that
// would cut off itself, another table, an exit or the dance floor.
import ./event { Event }
import ./floor { Cell, Floor, Patch, cell_size }
import ./furniture { Table, elbow_room }
import ./geometry { Shape, are_apart, line }
import ./outline { Door }

// A diagonal step between two open cells can pass this much closer to a corner than either cell
// is. That's for the narrowest walkway that an event may have, and it's less for a wider one.
const step_margin = 3

// However the grid falls, an aisle that's this much wider than the walkway has open cells all
// along.
pub const aisle_slack = cell_size + 2 * step_margin + 4

// The cell where paths through a door join the grid. `door` is an index among the doors of its
// kind.
pub data Entrance { door: Size, cell: Cell }

pub type Access {
  pub readonly floor: Floor,  // only what can be reached from the kitchen is open
  pub readonly kitchen: Entrance,
  pub readonly exits: List<Entrance>,
  pub readonly dance_floor: List<Cell>,  // where it could be stepped onto from, in the empty room
  pub readonly tables: List<Table> = [],
  pub readonly stops: List<Patch> = [],  // for each table, the cells that it can be served from
}

fn half_width(event: Event) -> Int { event.walkway.ceil_div(2) }

// Returns none if there's no path from the kitchen to an exit, even without tables.
pub fn Access.of_empty_room(event: Event) -> Access? {
  obstacles = event.obstacles()
  var floor = Floor(event.outline.bounds())
  for obstacle in obstacles {
    floor.block(floor.patch(obstacle, half_width(event) + step_margin))
  }

  kitchen = Entrance { door: 0, cell: try entrance_cell(event, event.kitchen, obstacles, floor) }
  floor.keep_reachable(kitchen.cell)
  var exits = List<Entrance>()
  for door, exit in event.exits {
    if entrance_cell(event, exit, obstacles, floor) is some(cell) {
      exits.push(Entrance { door, cell })
    }
  }

  if exits.is_empty() { return none }

  edge = event.dance_floor.map(shape => beside(event, floor, shape).cells()) else []
  dance_floor =
    edge.filter(cell => floor.is_open(cell) and event.faces_dance_floor(floor.position(cell)))
  Access { floor, kitchen, exits, dance_floor }
}

// The cells from which a walkway comes up to a shape.
fn beside(event: Event, floor: Floor, shape: Shape) -> Patch {
  floor.patch(shape, half_width(event) + elbow_room - 1)
}

// An open cell beside the doorstep. It's well inside the door's zone, so no table can block it.
fn entrance_cell(event: Event, door: Door, obstacles: [Shape], floor: Floor) -> Cell? {
  if not event.can_pass(door, obstacles) { return none }
  doorstep = event.doorstep(door)
  middle = floor.nearest_cell(doorstep)
  around =
    List.filled_by(9, i => Cell { column: middle.column + i % 3 - 1, row: middle.row + i / 3 - 1 })
  for cell in around.sorted_by(cell => floor.position(cell).distance_to(doorstep)) {
    leg = line(doorstep, floor.position(cell))
    if floor.is_open(cell) and obstacles.all(other => are_apart(leg, other, half_width(event))) {
      return cell
    }
  }

  none
}

// A table, with the cells that it blocks and those that it can be served from.
data Footprint { table: Table, blocked: Patch, stops: Patch }

// Adds each table in turn, unless it would cut something off. Their zones have to be clear.
pub fn Access.add_each(edit self, event: Event, tables: [Table]) {
  footprints = tables.map(table => Footprint {
    table,
    blocked: @floor.patch(table.zone(event), half_width(event) + step_margin),
    stops: beside(event, @floor, table.zone(event)),
  })

  @add_by_halves(footprints.filter(each => @floor.has_open_cell_in(each.stops)))
}

// If a group can be added, so can each of its tables in turn. So this ends as adding them one at
// a time would, with far fewer floods.
fn Access.add_by_halves(edit self, group: [Footprint]) {
  if group.is_empty() or @add_together(group) or group.size == 1 { return }
  @add_by_halves(group[..group.size / 2])
  @add_by_halves(group[group.size / 2..])
}

fn Access.add_together(edit self, group: [Footprint]) -> Bool {
  var floor = copy @floor
  for each in group { floor.block(each.blocked) }
  floor.keep_reachable(@kitchen.cell)
  is_connected = @exits.all(exit => floor.is_open(exit.cell))
    and (@dance_floor.is_empty() or @dance_floor.any(cell => floor.is_open(cell)))
    and group.all(each => floor.has_open_cell_in(each.stops))
    and @stops.all(stops => floor.has_open_cell_in(stops))

  if not is_connected { return false }
  @floor = floor
  for each in group {
    @tables.push(each.table)
    @stops.push(each.stops)
  }

  true
}
