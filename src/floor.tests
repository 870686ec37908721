import ./geometry { disc, line, rectangle }
import ./model

const side = 21

fn small_floor() -> Floor {
  Floor(Bounds { low: point(30, 70), high: point(1030, 1070) })
}

fn all_cells() -> List<Cell> {
  List.filled_by(side * side, index => Cell { column: index % side, row: index / side })
}

type Position = Int where -10 <= it <= 120
type Distance = Int where 1 <= it <= 150
type Form = disc | line | rectangle
data Blocker { form: Form, x: Position, y: Position, u: Position, v: Position, distance: Distance }

fn Blocker.shape(self) -> Shape {
  at = point(@x * 10, @y * 10)
  match @form {
    :disc => disc(at, @u.abs())
    :line => line(at, point(@u * 10, @v * 10))
    :rectangle => rectangle(at, point(@u.abs() * 4, @v.abs() * 4))
  }
}

fn floor_with(blockers: [Blocker]) -> Floor {
  var floor = small_floor()
  for blocker in blockers { floor.block(floor.patch(blocker.shape(), blocker.distance)) }
  floor
}

test "a cell is open unless it's near a shape" (given: List<Blocker>) {
  blockers = given.first_items(5)
  floor = floor_with(blockers)
  for cell in all_cells() {
    at = disc(floor.position(cell), 0)
    spares = blockers.map(each => model.gap_between(at, each.shape()) - F64(each.distance))
    if spares.all(spare => spare > 0.001) { expect floor.is_open(cell) }
    if spares.any(spare => spare < -0.001) { expect not floor.is_open(cell) }
  }
}

test "the flood agrees with a search cell by cell" (
  given: List<Blocker>,
  places: [u16; 3],
  probe: Blocker,
) {
  before = floor_with(given.first_items(8))
  starts = places.map(at => all_cells()[Int(at) % (side * side)])
  var reached = Set<Cell>(), firsts = List<Cell>()
  for start in starts {
    if before.is_open(start) and not reached.has(start) { firsts.push(start) }
    var pending: List<Cell> = [start]
    while pending.pop() is some(cell) {
      if not before.is_open(cell) or reached.has(cell) { continue }
      reached.add(cell)
      for step in 0..9 {
        pending.push(Cell { column: cell.column + step % 3 - 1, row: cell.row + step / 3 - 1 })
      }
    }
  }

  var after = copy before
  expect after.keep_reachable(starts) == firsts
  for cell in all_cells() { expect after.is_open(cell) == reached.has(cell) }

  outside_probe = floor_with([probe])
  expect after.has_open_cell_in(after.patch(probe.shape(), probe.distance))
    == reached.any(cell => not outside_probe.is_open(cell))
}

test "a line across the floor shuts off the far side" {
  var floor = small_floor()
  floor.block(floor.patch(line(point(0, 0), point(1100, 1100)), 60))
  _ = floor.keep_reachable([floor.nearest_cell(point(900, 100))])
  expect floor.is_open(floor.nearest_cell(point(1000, 800)))
  expect not floor.is_open(floor.nearest_cell(point(100, 900)))
}
