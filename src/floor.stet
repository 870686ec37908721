// A grid of the places where the middle of a walkway can be. Each row is kept as runs of open
// cells, because the search copies and floods the grid thousands of times.
import ./geometry { Bounds, Point, Shape, point }

pub const cell_size = 50

pub data Cell { column: Int, row: Int }

// The columns `from..to` of one row.
pub data Run { from: Int, to: Int }

// The cells that a convex shape covers: a run, which may be empty, for each of some rows.
pub data Patch { first_row: Int, runs: List<Run> }

pub fn Patch.cells(self) -> List<Cell> {
  var cells = List<Cell>()
  for index, run in @runs {
    for column in run.from..run.to { cells.push(Cell { column, row: @first_row + index }) }
  }

  cells
}

pub type Floor {
  pub readonly bounds: Bounds,
  pub readonly columns: Int,
  pub readonly rows: List<List<Run>>,  // each in order, with gaps between its runs
}

// A floor on which every cell is open.
pub fn Floor.new(bounds: Bounds) -> Floor {
  columns = bounds.extent().x / cell_size + 1
  whole_row: List<Run> = [Run { from: 0, to: columns }]
  rows = List.filled(bounds.extent().y / cell_size + 1, whole_row)
  Floor { bounds, columns, rows }
}

pub fn Floor.position(self, cell: Cell) -> Point {
  @bounds.low.plus(point(cell.column * cell_size, cell.row * cell_size))
}

pub fn Floor.nearest_cell(self, at: Point) -> Cell {
  offset = at.minus(@bounds.low).plus(point(cell_size / 2, cell_size / 2))
  Cell { column: offset.x.floor_div(cell_size), row: offset.y.floor_div(cell_size) }
}

// The cells within `distance` of a shape.
pub fn Floor.patch(self, shape: Shape, distance: Int) -> Patch {
  covered = shape.bounds().grown(distance)
  first_row = max((covered.low.y - @bounds.low.y).ceil_div(cell_size), 0)
  end_row = min((covered.high.y - @bounds.low.y).floor_div(cell_size) + 1, @rows.size)
  var runs = List<Run>()
  for row in first_row..end_row {
    (left, right) = cross_section(shape, distance, @bounds.low.y + row * cell_size)

    // The part that's off the grid is cut away.
    from = ((left - F64(@bounds.low.x)) / F64(cell_size)).ceil().to_int_clamped(0, @columns)
    last = ((right - F64(@bounds.low.x)) / F64(cell_size)).floor().to_int_clamped(-1, @columns - 1)
    runs.push(Run { from, to: max(from, last + 1) })
  }

  Patch { first_row, runs }
}

// The least and greatest x at height `y` that are within `distance` of a shape. The edge of that
// area is made of arcs around the corners, and of the sides moved outward.
fn cross_section(shape: Shape, distance: Int, y: Int) -> (F64, F64) {
  radius = F64(shape.radius + distance)
  var left = F64.infinity(), right = -F64.infinity()
  for index, corner in shape.corners {
    rise = F64(y - corner.y)
    if rise.abs() <= radius {
      half_chord = (radius * radius - rise * rise).sqrt()
      left = min(left, F64(corner.x) - half_chord)
      right = max(right, F64(corner.x) + half_chord)
    }

    side = shape.corners[(index + 1) % 4].minus(corner)
    if side.y == 0 { continue }
    length = F64(side.dot(side)).sqrt()
    for shift in [radius / length, -radius / length] {
      share = (rise - F64(side.x) * shift) / F64(side.y)
      if 0.0 <= share <= 1.0 {
        x = F64(corner.x) - F64(side.y) * shift + share * F64(side.x)
        left = min(left, x)
        right = max(right, x)
      }
    }
  }

  (left, right)
}

// The position of the first run that ends after this column.
fn first_past(runs: [Run], column: Int) -> Size { runs.partition_point(run => run.to <= column) }

pub fn Floor.block(edit self, patch: Patch) {
  for index, cut in patch.runs {
    if cut.from == cut.to { continue }
    edit runs = @rows[patch.first_row + index]
    var at = first_past(runs, cut.from)
    while at < runs.size and runs[at].from < cut.to {
      run = runs.remove(at)
      for rest in [Run { from: run.from, to: cut.from }, Run { from: cut.to, to: run.to }] {
        if rest.from < rest.to {
          runs.insert(at, rest)
          at += 1
        }
      }
    }
  }
}

pub fn Floor.is_open(self, cell: Cell) -> Bool {
  runs = @rows.get(cell.row) else return false
  runs.get(first_past(runs, cell.column)) is some(run) and run.from <= cell.column
}

pub fn Floor.open_cell_count(self) -> Int { @rows.sum(runs => runs.sum(run => run.to - run.from)) }

pub fn Floor.has_open_cell_in(self, patch: Patch) -> Bool {
  for index, wanted in patch.runs {
    if wanted.from == wanted.to { continue }
    runs = @rows[patch.first_row + index]
    if runs.get(first_past(runs, wanted.from)) is some(run) and run.from < wanted.to { return true }
  }

  false
}

// Blocks every cell that can't be reached from any of `starts` by straight and diagonal steps.
// Returns the first of them in each separate part that's left.
pub fn Floor.keep_reachable(edit self, starts: [Cell]) -> List<Cell> {
  // The runs of all the rows are numbered in one sequence.
  var first_number = List<Size>(), count = 0
  for runs in @rows {
    first_number.push(count)
    count += runs.size
  }

  var is_reached = List.filled(count, false), pending = List<(Int, Run)>(), firsts = List<Cell>()
  for start in starts {
    if not @is_open(start) { continue }
    first = first_past(@rows[start.row], start.column)
    if replace(edit is_reached[first_number[start.row] + first], true) { continue }
    firsts.push(start)
    pending.push((start.row, @rows[start.row][first]))
    while pending.pop() is some((row, run)) {
      for next_row in [row - 1, row + 1] {
        runs = @rows.get(next_row) else continue
        for at in first_past(runs, run.from - 1)..runs.size {
          if runs[at].from > run.to { break }
          if not replace(edit is_reached[first_number[next_row] + at], true) {
            pending.push((next_row, runs[at]))
          }
        }
      }
    }
  }

  for row, edit runs in @rows {
    for at in reverse 0..runs.size {
      if not is_reached[first_number[row] + at] { _ = runs.remove(at) }
    }
  }

  firsts
}
