// Finds the paths from each stretch of each table to the kitchen and to its nearest exit.
import ./access { Access }
import ./event { Event }
import ./floor { Cell, Floor, Patch }
import ./furniture { Table }
import ./geometry { Point, Shape, are_apart, disc, line }
import ./lanes { Lane }
import ./plan { Next, Proposal, Walkways, Waypoint }
import ./reach { Doorway, Entrance, half_width }

// A step costs more the nearer it is to anything, up to this many cells away. That keeps paths to
// the middle of the aisles, where they merge.
const comfortable_cells = 14

// How far a straightened path may stray from the cells that it was found on.
const straightening = 150

// The access has to have the plan's tables, in the order of their numbers.
pub fn propose(event: Event, access: Access) -> Proposal {
  grid = Grid(access.floor)
  obstacles = plan.in_the_way(event, access.tables)
  router = Router { floor: access.floor, grid, obstacles, width: event.walkway }
  (to_kitchen, thoroughfares) = router.to_kitchen(access)
  Proposal {
    tables: access.tables,
    to_kitchen,
    to_exits: router.to_exits(access),
    thoroughfares,
    lanes: access.lanes.map(lane => along_lane(event, access.tables, lane)),
  }
}

// The paths to the kitchen from a lane's exits.
fn along_lane(event: Event, tables: [Table], lane: Lane) -> Walkways {
  obstacles = plan.in_the_lane(event, tables, lane)
  grid = Grid(lane.floor)
  router = Router { floor: lane.floor, grid, obstacles, width: lane.squeezed_width() }
  kitchen = ends_at([lane.kitchen], lane.floor)
  router.walkways(kitchen, router.grid.paths_to(kitchen), router.exit_cells(lane.exits))
}

// Where paths end, at the door with this index.
data End { door: Size, entrance: Entrance }

// Each separate part of the floor uses its best way through each door.
fn ends_at(doors: [Doorway], floor: Floor) -> List<End> {
  doors.flat_map(way => {
    var flooded = copy floor
    flooded.keep_reachable(way.cells()).map(cell => {
      entrance = way.entrances.first_where(each => each.cell == cell) else panic("it was a start")
      End { door: way.door, entrance }
    })
  })
}

// The floor's cells in one list. Each holds its distance in cells from the nearest blocked one.
// The outermost cells are all blocked, since they're at or beyond a wall.
data Grid { columns: Int, room_around: List<u8> }

fn Grid.new(floor: Floor) -> Grid {
  columns = floor.columns
  var room = List.filled(columns * floor.rows.size, u8(0))
  for row, runs in floor.rows {
    for run in runs {
      for at in row * columns + run.from..row * columns + run.to {
        room[at] = min(min(room[at - 1], room[at - columns]) + 1, comfortable_cells)
      }
    }
  }

  for at in reverse 0..room.size {
    if room[at] > 0 {
      room[at] = min(room[at], min(room[at + 1], room[at + columns]) + 1)
    }
  }

  Grid { columns, room_around: room }
}

fn Grid.index(self, cell: Cell) -> Int { cell.row * @columns + cell.column }
fn Grid.cell(self, index: Int) -> Cell { Cell { column: index % @columns, row: index / @columns } }

// For each cell, the cost of its cheapest path to a door, and the next cell on that path. A door's
// own cell is its own next.
data Paths { cost: List<u32>, next: List<u32> }

// This is Dijkstra's algorithm.
fn Grid.paths_to(self, ends: [End]) -> Paths {
  var cost = List.filled(@room_around.size, u32.max_value())
  var next = List.filled(@room_around.size, u32(0)), queue = Heap<(Int, Int)>()
  for end in ends {
    at = @index(end.entrance.cell)
    cost[at] = 0
    next[at] = u32(at)
    queue.push((0, at), (a, b) => a < b)
  }

  // Each step has an offset and a length. A diagonal is about 7/5 of a side.
  up = @columns
  steps = [(1, 5), (-1, 5), (up, 5), (-up, 5), (up + 1, 7), (up - 1, 7), (1 - up, 7), (-1 - up, 7)]
  while queue.pop((a, b) => a < b) is some((so_far, at)) {
    if so_far > cost[at] { continue }
    for (offset, length) in steps {
      room = Int(@room_around[at + offset])
      total = so_far + length * (2 * comfortable_cells - room)
      if room > 0 and total < cost[at + offset] {
        cost[at + offset] = u32(total)
        next[at + offset] = u32(at)
        queue.push((total, at + offset), (a, b) => a < b)
      }
    }
  }

  Paths { cost, next }
}

fn Grid.cheapest_of(self, cells: [Cell], paths: Paths) -> Int {
  cells.map(cell => @index(cell)).min_by(at => paths.cost[at])
    else panic("there's a cell to choose")
}

data Router { floor: Floor, grid: Grid, obstacles: List<Shape>, width: Int }

fn Router.position(self, index: Int) -> Point { @floor.position(@grid.cell(index)) }

// The paths from the tables, and those from the exits and the dance floor.
fn Router.to_kitchen(self, access: Access) -> (Walkways, Walkways) {
  kitchen = ends_at([access.kitchen], @floor)
  paths = @grid.paths_to(kitchen)
  var others = @exit_cells(access.exits)
  if not access.dance_floor.is_empty() { others.push(@grid.cheapest_of(access.dance_floor, paths)) }
  var thoroughfares = @walkways(kitchen, paths, others)

  // A path to an exit stops where it can go straight out.
  for index, exit in access.exits {
    run = exit.first_onto(@floor)?.run else continue
    thoroughfares.waypoints.push(Waypoint {
      at: run.end,
      next: :waypoint(thoroughfares.stops[index]),
    })

    thoroughfares.stops[index] = thoroughfares.waypoints.size - 1
  }

  (@walkways(kitchen, paths, @serving_cells(access, paths)), thoroughfares)
}

fn Router.to_exits(self, access: Access) -> Walkways {
  exits = ends_at(access.exits, @floor)
  paths = @grid.paths_to(exits)
  @walkways(exits, paths, @serving_cells(access, paths))
}

fn Router.exit_cells(self, exits: [Doorway]) -> List<Int> {
  exits.map(exit => @grid.index(exit.first_onto(@floor)?.cell else panic("no exit is shut off")))
}

fn Router.serving_cells(self, access: Access, paths: Paths) -> List<Int> {
  access.serving_areas.map(area => @grid.cheapest_of(area.cells(), paths))
}

// A path begins at each of `first_cells`, which are indexes in the grid.
fn Router.walkways(self, ends: [End], paths: Paths, first_cells: [Int]) -> Walkways {
  // A branch runs from a door or an earlier branch to one of those.
  var branches = List<List<Int>>(), used = Set.of(ends.map(end => @grid.index(end.entrance.cell)))
  for cell in first_cells {
    var branch: List<Int> = [cell], at = cell
    while not used.has(at) {
      used.add(at)
      at = paths.next[at]
      branch.push(at)
    }

    branches.push(branch.reversed())
  }

  var waypoints = List<Waypoint>(), waypoint_at = Map<Int, Size>()
  for End { door, entrance } in ends {
    var next: Next = :door(door, entrance.aside)
    if entrance.run is some(run) {
      waypoints.push(Waypoint { at: run.end, next })
      next = :waypoint(waypoints.size - 1)
    }

    waypoint_at[@grid.index(entrance.cell)] = waypoints.size
    waypoints.push(Waypoint { at: @floor.position(entrance.cell), next })
  }

  // A branch is straightened only between forks, so that the others still meet it.
  forks = Set.of(branches.map(branch => branch[0]))
  for branch in branches {
    var last = waypoint_at[branch[0]], start = 0
    for end in 1..branch.size {
      if end < branch.size - 1 and not forks.has(branch[end]) { continue }
      for at in @straightened(branch[start..end + 1].map(index => @position(index))) {
        waypoints.push(Waypoint { at, next: :waypoint(last) })
        last = waypoints.size - 1
      }

      waypoint_at[branch[end]] = last
      start = end
    }
  }

  Walkways { waypoints, stops: first_cells.map(cell => waypoint_at[cell]) }
}

// The points after the first at which a path has to turn or end.
fn Router.straightened(self, path: [Point]) -> List<Point> {
  (first, last) = (path[0], path[path.size - 1])
  leg = line(first, last)
  if path.size == 2 { return [last] }
  is_near = path.all(at => not are_apart(disc(at, 0), leg, straightening))
  if is_near and @obstacles.all(other => are_apart(leg, other, half_width(@width))) {
    return [last]
  }

  // The path is split where it's farthest from the straight line.
  inner = path[1..path.size - 1]
  farthest = inner.find_max_by(at => last.minus(first).cross(at.minus(first)).abs())
    else panic("the path has an inner point")

  @straightened(path[..farthest + 2]) + @straightened(path[farthest + 1..])
}
