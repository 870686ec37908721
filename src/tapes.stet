// Each table's distances from the walls, which the setup crew measures by tape.
import ./event { Event }
import ./geometry { Point, Shape, are_apart, keep_gap, line, point }

// A unit step toward each side.
pub table Side | x: Int | y: Int {
  left         | -1     | 0
  right        | 1      | 0
  bottom       | 0      | -1
  top          | 0      | 1
}

// How far it is, straight across or straight up or down the drawing, to the first wall on that
// side. It's blocked if it meets a pillar on the way.
pub data Tape { side: Side, length: Int, is_blocked: Bool = false }

// A measurement from the left or the right wall, and one from the bottom or the top wall.
pub fn tapes_to(event: Event, at: Point) -> (Tape, Tape) {
  // No tape passes through a pillar, or touches one, without being marked.
  claim every pillar in event.pillars {
    (result.0.is_blocked or result.0.misses(at, pillar))
      and (result.1.is_blocked or result.1.misses(at, pillar))
  }

  corners = event.outline.corners
  (left, right) = to_walls(corners, at)
  (bottom, top) = to_walls(corners.map(corner => point(corner.y, corner.x)), point(at.y, at.x))
  (
    better(Tape(event, at, :left, left), Tape(event, at, :right, right)),
    better(Tape(event, at, :bottom, bottom), Tape(event, at, :top, top)),
  )
}

// Laid out from `at`, the tape stays a millimetre from the shape.
pub spec fn Tape.misses(self, at: Point, shape: Shape) -> Bool {
  wall = match @side {
    :left => point(at.x - @length, at.y)
    :right => point(at.x + @length, at.y)
    :bottom => point(at.x, at.y - @length)
    :top => point(at.x, at.y + @length)
  }

  keep_gap(line(at, wall), shape, 1)
}

fn Tape.new(event: Event, at: Point, side: Side, length: Int) -> Tape {
  path = line(at, at.plus(point(side.x * length, side.y * length)))
  Tape { side, length, is_blocked: not event.pillars.all(pillar => are_apart(path, pillar, 1)) }
}

// The shorter of two tapes, unless only the other is clear.
fn better(a: Tape, b: Tape) -> Tape {
  if (a.is_blocked, a.length) <= (b.is_blocked, b.length) { a } else { b }
}

// The distances from a point in the room to the first wall on its left, and the first on its right.
fn to_walls(corners: [Point], at: Point) -> (Int, Int) {
  var hits = List<Int>()
  for index, from in corners {
    to = corners[(index + 1) % corners.size]
    if from.y != to.y and min(from.y, to.y) <= at.y <= max(from.y, to.y) {
      hits.push(from.x + (to.x - from.x) * (at.y - from.y) / (to.y - from.y) - at.x)
    }
  }

  left = hits.filter(hit => hit < 0).max() else panic("there's a wall on each side of a table")
  right = hits.filter(hit => hit > 0).min() else panic("there's a wall on each side of a table")
  (-left, right)
}
