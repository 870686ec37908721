// Where a path as wide as the walkway can go in the empty room, and how it gets through the doors.
import ./event { Event }
import ./floor { Cell, Floor, cell_size }
import ./geometry { Point, Shape, are_apart, line }
import ./outline { Door }

// A diagonal step between two open cells can pass this much closer to a corner than either cell
// is. That's for the narrowest path that's ever sought, 44 cm, and it's less for a wider one.
pub const step_margin = 3

// However the grid falls, an aisle that's this much wider than the walkway has open cells all
// along.
pub const aisle_slack = cell_size + 2 * step_margin + 4

// A cell where a path through a door joins the grid. `aside` is how far from the door's middle it
// goes through.
pub data Entrance { aside: Int, cell: Cell }

// The ways through a door, with the best first. It's open while any of them is. `door` is an index
// among the doors of its kind.
pub data Doorway { door: Size, entrances: List<Entrance> }

pub fn Doorway.cells(self) -> List<Cell> { @entrances.map(entrance => entrance.cell) }

pub fn Doorway.first_onto(self, floor: Floor) -> Entrance? {
  @entrances.first_where(entrance => floor.is_open(entrance.cell))
}

pub fn half_width(event: Event) -> Int { event.walkway.ceil_div(2) }

pub fn empty_floor(event: Event) -> Floor {
  var floor = Floor(event.outline.bounds())
  for obstacle in event.obstacles() {
    floor.block(floor.patch(obstacle, half_width(event) + step_margin))
  }

  floor
}

// The separate parts of a floor that can be reached from the kitchen door, each with its ways in.
pub fn parts_from_kitchen(event: Event, floor: Floor) -> List<(Doorway, Floor)> {
  all = entrances(event, event.kitchen, floor)
  var parts = List<(Doorway, Floor)>()
  for first in all {
    if parts.any(((_, part)) => part.is_open(first.cell)) { continue }
    var part = copy floor
    _ = part.keep_reachable([first.cell])
    parts.push((Doorway { door: 0, entrances: all.filter(each => part.is_open(each.cell)) }, part))
  }

  parts
}

// How far from a door's middle a path can go through it, with the nearest places first.
pub fn ways_through(event: Event, door: Door) -> List<Int> {
  obstacles = event.obstacles()
  steps = door.width / 2 / cell_size
  List
    .filled_by(2 * steps + 1, step => (step - steps) * cell_size)
    .filter(aside => event.can_pass(door, aside, obstacles))
    .sorted_by(aside => aside.abs())
}

// The ways from the open floor through the exit with this index, if there are any.
pub fn exit_from(event: Event, door: Size, floor: Floor) -> Doorway? {
  found = entrances(event, event.exits[door], floor)
  if found.is_empty() { none } else { Doorway { door, entrances: found } }
}

// Those ways through a door that join the open floor.
fn entrances(event: Event, door: Door, floor: Floor) -> List<Entrance> {
  obstacles = event.obstacles()
  ways_through(event, door).filter_map(aside => {
    entrance_cell(event, event.doorstep(door, aside), obstacles, floor)
      .map(cell => Entrance { aside, cell })
  })
}

// An open cell beside a doorstep. It's well inside the door's zone, so no table can block it.
fn entrance_cell(event: Event, doorstep: Point, obstacles: [Shape], floor: Floor) -> Cell? {
  middle = floor.nearest_cell(doorstep)
  around =
    List.filled_by(9, i => Cell { column: middle.column + i % 3 - 1, row: middle.row + i / 3 - 1 })

  for cell in around.sorted_by(cell => floor.position(cell).distance_to(doorstep)) {
    leg = line(doorstep, floor.position(cell))
    if floor.is_open(cell) and obstacles.all(other => are_apart(leg, other, half_width(event))) {
      return cell
    }
  }

  none
}
