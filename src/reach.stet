// Where a path can go in the empty room, and how it gets through the doors. Throughout, `width` is
// the path's, and `aside` is how far along the wall it is from a door's middle.
//
// A place is such an aside, and it's passable if the step straight through the door is clear there.
// An entrance takes more than that, since it also has to join an open cell of the floor.
import ./event { Event }
import ./floor { Cell, Floor, cell_size }
import ./furniture { Table }
import ./geometry { Bounds, Point, Shape, are_apart, keep_gap, line, point }
import ./outline { Door }

// A diagonal step between two open cells can pass this much closer to a corner than either cell
// is. That's for the narrowest path that's ever sought, 44 cm, and it's less for a wider one.
pub const step_margin = 3

// However the grid falls, an aisle that's this much wider than the walkway has open cells all
// along.
pub const aisle_slack = cell_size + 2 * step_margin + 4

// A cell where a path through a door joins the grid. `aside` is how far from the door's middle it
// goes through. The cell is beside the doorstep, unless there's a run to it.
pub data Entrance { aside: Int, cell: Cell, run: StraightRun? = none }

// A path that goes on from a doorstep, straight through a gap that's too tight for the grid, and
// then steps onto a cell. Unlike a doorstep, it may be where a table could stand.
pub data StraightRun { doorstep: Point, end: Point, onto: Point }

fn StraightRun.clears(self, width: Int, other: Shape) -> Bool {
  are_apart(line(@doorstep, @end), other, half_width(width))
    and are_apart(line(@end, @onto), other, half_width(width))
}

// The ways through a door, with the best first. It's open while any of them is. `door` is an index
// among the doors of its kind.
pub data Doorway { door: Size, entrances: List<Entrance> }

pub fn Doorway.cells(self) -> List<Cell> { @entrances.map(entrance => entrance.cell) }

pub fn Doorway.asides(self) -> List<Int> { @entrances.map(entrance => entrance.aside) }

pub fn Doorway.first_onto(self, floor: Floor) -> Entrance? {
  @entrances.first_where(entrance => floor.is_open(entrance.cell))
}

// Leaves out the runs that these tables stand in the way of.
pub fn Doorway.past(self, event: Event, tables: [Table]) -> Doorway {
  left = @entrances.filter(entrance => {
    entrance.run is not some(run)
      or tables.all(table => run.clears(event.walkway, table.zone(event)))
  })

  Doorway { door: @door, entrances: left }
}

// Whether the floor is reached from the door only through a gap that's too tight for the grid.
pub fn Doorway.needs_a_run(self) -> Bool { @entrances.all(entrance => entrance.run is not none) }

// How far the middle of a path has to be from anything.
pub fn half_width(width: Int) -> Int { width.ceil_div(2) }

// Where a path through this door has come far enough in to be clear of the door's wall.
pub fn doorstep_of(width: Int, door: Door, aside: Int) -> Point {
  door.offset(aside, width / 2 + 10)
}

// The path is between the door's sides, and the step from the door to the doorstep keeps half of
// its width from everything but the wall that it goes through. `obstacles` begins with the walls.
pub spec fn is_clear_doorway(width: Int, door: Door, aside: Int, obstacles: [Shape]) -> Bool {
  way_in = line(door.offset(aside, 0), doorstep_of(width, door, aside))
  -door.width <= 2 * aside - width
    and 2 * aside + width <= door.width
    and every index, obstacle in obstacles {
      index == door.wall or keep_gap(way_in, obstacle, width.ceil_div(2))
    }
}

// Whether a path can come straight in through this part of a door.
pub fn can_pass(width: Int, door: Door, aside: Int, obstacles: [Shape]) -> Bool {
  claim if result { is_clear_doorway(width, door, aside, obstacles) }

  if door.width < width + 2 * aside.abs() { return false }
  way_in = line(door.offset(aside, 0), doorstep_of(width, door, aside))
  for index, obstacle in obstacles {
    if index != door.wall and not are_apart(way_in, obstacle, half_width(width)) { return false }
  }

  true
}

pub fn floor_among(width: Int, room: Bounds, obstacles: [Shape]) -> Floor {
  var floor = Floor(room)
  for obstacle in obstacles {
    floor.block(floor.patch(obstacle, half_width(width) + step_margin))
  }

  floor
}

// The separate parts of a floor that these ways from the kitchen lead to, each with its own.
pub fn parts_from(kitchen: [Entrance], floor: Floor) -> List<(Doorway, Floor)> {
  var parts = List<(Doorway, Floor)>()
  for first in kitchen {
    if parts.any(((_, part)) => part.is_open(first.cell)) { continue }
    var part = copy floor
    _ = part.keep_reachable([first.cell])
    parts.push(
      (Doorway { door: 0, entrances: kitchen.filter(each => part.is_open(each.cell)) }, part)
    )
  }

  parts
}

// The places where a path can go straight through a door, whatever lies beyond the doorstep. The
// best come first.
pub fn passable_places(width: Int, door: Door, obstacles: [Shape]) -> List<Int> {
  (spaced_places(door) + flush_places(width, door, obstacles)).filter(
    aside => can_pass(width, door, aside, obstacles)
  )
}

// The places across a door that are a whole number of cells from its middle.
fn spaced_places(door: Door) -> List<Int> {
  steps = door.width / 2 / cell_size
  List.filled_by(2 * steps + 1, step => (step - steps) * cell_size).sorted_by(aside => aside.abs())
}

// The middle, and the places where a path is flush with a side of the door, or of anything that it
// passes if it goes straight on. A gap with nothing to spare has no others.
fn flush_places(width: Int, door: Door, obstacles: [Shape]) -> List<Int> {
  leeway = (door.width - width) / 2
  var asides = Set.of([0, -leeway, leeway])
  if door.is_upright() {
    sideways = door.offset(1, 0).minus(door.centre)
    for obstacle in obstacles {
      bounds = obstacle.bounds().grown(half_width(width))
      asides.extend([bounds.low, bounds.high].map(side => side.minus(door.centre).dot(sideways)))
    }
  }

  asides.keys().sorted_by(aside => aside.abs())
}

// The entrances at the spaced places, which are enough if there's `aisle_slack` to spare.
pub fn entrances_with_slack(
  width: Int,
  door: Door,
  obstacles: [Shape],
  floor: Floor,
) -> List<Entrance> {
  spaced_places(door)
    .filter(aside => can_pass(width, door, aside, obstacles))
    .filter_map(aside => entrance_at_place(width, door, aside, obstacles, floor))
}

// Those, and then the entrances at the flush places, and the runs from there. These need nothing to
// spare.
pub fn entrances_even_if_flush(
  width: Int,
  door: Door,
  obstacles: [Shape],
  floor: Floor,
) -> List<Entrance> {
  var found = entrances_with_slack(width, door, obstacles, floor), runs = List<Entrance>()
  for aside in flush_places(width, door, obstacles) {
    if not can_pass(width, door, aside, obstacles) { continue }
    near = entrance_at_place(width, door, aside, obstacles, floor)
    if near is some(entrance) { found.push_unique(entrance) }
    if door.is_upright() {
      runs += straight_runs(width, door, aside, obstacles, floor, starts_on_grid: near is not none)
    }
  }

  found + runs
}

// The entrance at one passable place, if there's an open cell beside its doorstep.
fn entrance_at_place(
  width: Int,
  door: Door,
  aside: Int,
  obstacles: [Shape],
  floor: Floor,
) -> Entrance? {
  doorstep = doorstep_of(width, door, aside)
  Entrance { aside, cell: try entrance_cell(width, doorstep, doorstep, obstacles, floor) }
}

// The ways through a door that's been cut out of its wall. These go from the sill to a cell just
// inside it, and need no doorstep.
pub fn sill_entrances(width: Int, door: Door, obstacles: [Shape], floor: Floor) -> List<Entrance> {
  spaced_places(door).filter_map(aside => {
    inside = door.offset(aside, 2 * cell_size)
    Entrance {
      aside,
      cell: try entrance_cell(width, door.offset(aside, 0), inside, obstacles, floor),
    }
  })
}

// Follows a path straight in from a doorstep, until something stops it. Wherever it comes out of a
// gap that has no open cells, it joins the grid, in the nearest line of cells and those on each
// side.
fn straight_runs(
  width: Int,
  door: Door,
  aside: Int,
  obstacles: [Shape],
  floor: Floor,
  starts_on_grid: Bool,
) -> List<Entrance> {
  doorstep = doorstep_of(width, door, aside)
  sideways = door.offset(cell_size, 0).minus(door.centre)
  shifts: List<Point> = [point(0, 0), sideways, point(-sideways.x, -sideways.y)]
  var end = doorstep, found = List<Entrance>()

  // These are the lines of cells that the path has yet to step onto since it was last in a gap.
  // Each gets one entrance after each gap, since the grid takes the path on from there.
  var shifts_to_join: List<Point> = if starts_on_grid { [] } else { copy shifts }
  while floor.bounds.square_distance_to(end) == 0 {
    end = end.plus(sideways.turned_left())
    if not shifts.any(shift => floor.is_open(floor.nearest_cell(end.plus(shift)))) {
      shifts_to_join = copy shifts
    }

    for shift in copy shifts_to_join {
      cell = floor.nearest_cell(end.plus(shift))
      if not floor.is_open(cell) { continue }
      if not obstacles.all(other => are_apart(line(doorstep, end), other, half_width(width))) {
        return found
      }

      run = StraightRun { doorstep, end, onto: floor.position(cell) }
      if obstacles.all(other => run.clears(width, other)) {
        found.push(Entrance { aside, cell, run })
        shifts_to_join.retain(other => other != shift)
      }
    }
  }

  found
}

// An open cell beside `near`, with a clear step to it from `from`. Both are well inside the door's
// zone, so no table can block that step.
fn entrance_cell(width: Int, from: Point, near: Point, obstacles: [Shape], floor: Floor) -> Cell? {
  middle = floor.nearest_cell(near)
  around =
    List.filled_by(9, i => Cell { column: middle.column + i % 3 - 1, row: middle.row + i / 3 - 1 })

  for cell in around.sorted_by(cell => floor.position(cell).distance_to(near)) {
    leg = line(from, floor.position(cell))
    if floor.is_open(cell) and obstacles.all(other => are_apart(leg, other, half_width(width))) {
      return cell
    }
  }

  none
}
