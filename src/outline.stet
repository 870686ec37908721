// The walls of a room, and the doors in them.
part proofs/outline

import ./geometry { Bounds, Point, Shape, Weights, are_apart, keep_gap, line, point }

// How far from a wall a door may be given, since a slanted wall has few points that can be typed.
const door_tolerance = 50

// A door that's flush with the end of its wall may have a middle that can't be typed either. So
// one that overhangs by less than this is moved along.
const overhang_tolerance = 10.0

// A polygon that doesn't touch itself. Its corners run anticlockwise, so the room is on the left
// of each wall.
pub type Outline { pub readonly corners: List<Point> }

pub table OutlineError | message: Str {
  too_few_corners      | "needs at least three corners that aren't in one line"
  walls_meet           | "has walls that cross or touch"
}

// Takes the corners in either direction, and the first may be repeated at the end.
pub fn Outline.new(given: [Point]) -> Outline {
  var outline = Outline { corners: true_corners(given) }
  count = outline.corners.size
  if count < 3 { fail OutlineError.too_few_corners }

  for i in 0..count {
    if outline.along(i).cross(outline.along((i + 1) % count)) == 0 { fail OutlineError.walls_meet }
    for j in 0..i - 1 {
      are_neighbours = j == 0 and i == count - 1
      if not are_neighbours and not are_apart(outline.wall(i), outline.wall(j), 1) {
        fail OutlineError.walls_meet
      }
    }
  }

  if outline.twice_area() < 0 { outline.corners.reverse() }
  outline
}

// Leaves out repeated points, and those where a wall goes straight on.
fn true_corners(given: [Point]) -> List<Point> {
  var points = copy given
  points.dedup()
  if points.size > 1 and points[0] == points[points.size - 1] { _ = points.pop() }

  var corners = List<Point>()
  for i, corner in points {
    before = corner.minus(points[(i + points.size - 1) % points.size])
    after = points[(i + 1) % points.size].minus(corner)
    if before.cross(after) != 0 or before.dot(after) < 0 { corners.push(corner) }
  }

  corners
}

pub fn Outline.wall_end(self, index: Int) -> Point { @corners[(index + 1) % @corners.size] }
pub fn Outline.wall(self, index: Int) -> Shape { line(@corners[index], @wall_end(index)) }

pub fn Outline.walls(self) -> List<Shape> {
  claim @is_listed_in(result)

  List.filled_by(@corners.size, index => @wall(index))
}

pub fn Outline.bounds(self) -> Bounds { Bounds.of(@corners) }
fn Outline.along(self, index: Int) -> Point { @wall_end(index).minus(@corners[index]) }

// In square millimetres, and doubled so that it's whole. It's negative for clockwise corners, which
// only `new` can meet.
pub fn Outline.twice_area(self) -> Int {
  var total = 0
  for index, corner in @corners { total += corner.cross(@wall_end(index)) }
  total
}

// This is positive if (x, y) is on the left of a wall.
spec fn leftness(from: Point, to: Point, x: Int, y: Int) -> Int {
  (to.x - from.x) * (y - from.y) - (to.y - from.y) * (x - from.x)
}

// Whether a wall is crossed on the way from (x, y) straight to the right.
spec fn is_crossed(from: Point, to: Point, x: Int, y: Int) -> Bool {
  if leftness(from, to, x, y) > 0 { from.y <= y < to.y } else { to.y <= y < from.y }
}

// Whether an odd number of the first `count` walls are crossed on that way.
spec fn Outline.crosses_odd(self, count: Int, x: Int, y: Int) -> Bool {
  if count <= 0 or count > @corners.size { return false }
  @crosses_odd(count - 1, x, y)
    != is_crossed(@corners[count - 1], @corners[count % @corners.size], x, y)
}

// A point is in the room if a straight way out from it crosses an odd number of walls.
pub spec fn Outline.encloses(self, x: Int, y: Int) -> Bool { @crosses_odd(@corners.size, x, y) }

// Every point of the shape that's on whole millimetres is in the room.
pub spec fn Outline.encloses_all(self, shape: Shape) -> Bool {
  every at: Point {
    if shape.covers(at.x, at.y) { @encloses(at.x, at.y) }
  }
}

// The shapes begin with the walls, in their order.
pub spec fn Outline.is_listed_in(self, shapes: [Shape]) -> Bool {
  @corners.size <= shapes.size and every i in 0..@corners.size {
    shapes[i].is_line(@corners[i], @corners[(i + 1) % @corners.size])
  }
}

// A point that's exactly on a wall may count as inside or outside.
pub fn Outline.contains(self, at: Point) -> Bool {
  claim result == @encloses(at.x, at.y)

  var is_inside = false
  for index, from in @corners {
    to = @wall_end(index)
    is_level = (from.y > at.y) != (to.y > at.y)
    is_to_the_right = (@along(index).cross(at.minus(from)) > 0) == (to.y > from.y)
    if is_level and is_to_the_right { is_inside = not is_inside }
  }

  is_inside
}

// An opening in the wall with this index. `along` is that wall's direction.
pub data Door { wall: Size, centre: Point, width: Int, along: Point }

// Returns none unless a wall passes through `centre`, and has room there for the whole width, give
// or take the tolerances.
pub fn Outline.door_at(self, centre: Point, width: Int) -> Door? {
  var best: (Int, Door)? = none
  for wall, from in @corners {
    along = @along(wall)
    length = length_of(along)
    position = F64(along.dot(centre.minus(from))) / length
    miss = from.plus(scaled(along, position / length)).distance_to(centre)
    half = F64(width) / 2.0
    fits = F64(width) <= length and half - min(position, length - position) < overhang_tolerance
    if fits and miss <= door_tolerance and (best is not some((least, _)) or miss < least) {
      on_wall = from.plus(scaled(along, position.clamp(half, length - half) / length))
      best = (miss, Door { wall, centre: on_wall, width, along })
    }
  }

  best.map(((_, door)) => door)
}

// Whether its wall runs along x or y.
pub fn Door.is_upright(self) -> Bool { @along.x == 0 or @along.y == 0 }

// The point that's `sideways` from the door's middle along its wall, and `inward` into the room.
pub fn Door.offset(self, sideways: Int, inward: Int) -> Point {
  step = scaled(@along, F64(sideways) / length_of(@along))
  @centre.plus(step).plus(scaled(@along.turned_left(), F64(inward) / length_of(@along)))
}

// The line across the door, from one side to the other.
pub fn Door.sill(self) -> Shape { line(@offset(-@width / 2, 0), @offset(@width / 2, 0)) }

fn length_of(step: Point) -> F64 { F64(step.dot(step)).sqrt() }

fn scaled(step: Point, factor: F64) -> Point {
  point(nearest(F64(step.x) * factor), nearest(F64(step.y) * factor))
}

fn nearest(length: F64) -> Int { length.round().to_int() else panic("no wall has length 0") }
