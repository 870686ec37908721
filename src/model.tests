// Slow and obvious geometry in floats, which the tests compare the exact code with. It reads the
// program's types, but calls none of its functions.
import math { pi }
import ./event { Event }
import ./furniture { Table }
import ./geometry { Point, Shape }
import ./outline { Door }

pub fn distance_to_segment(at: Point, from: Point, to: Point) -> F64 {
  (x, y) = (F64(at.x - from.x), F64(at.y - from.y))
  (dx, dy) = (F64(to.x - from.x), F64(to.y - from.y))
  share = if from == to { 0.0 } else { ((x * dx + y * dy) / (dx * dx + dy * dy)).clamp(0.0, 1.0) }
  (x - share * dx).hypot(y - share * dy)
}

// Adds up the angles that the sides make at the point, which come to a full turn only inside.
pub fn is_inside(at: Point, corners: [Point]) -> Bool {
  var angle = 0.0
  for i, from in corners {
    to = corners[(i + 1) % corners.size]
    (ax, ay, bx, by) = (from.x - at.x, from.y - at.y, to.x - at.x, to.y - at.y)
    angle += F64(ax * by - ay * bx).atan2(F64(ax * bx + ay * by))
  }

  angle.abs() > 4.0
}

fn side(at: Point, from: Point, to: Point) -> Int {
  ((to.x - from.x) * (at.y - from.y) - (to.y - from.y) * (at.x - from.x)).sign()
}

// The distance between two shapes, which is 0 or less if they meet.
pub fn gap_between(a: Shape, b: Shape) -> F64 {
  var least = F64.infinity()
  for i in 0..4 {
    for j in 0..4 {
      (p, q) = (a.corners[i], a.corners[(i + 1) % 4])
      (r, s) = (b.corners[j], b.corners[(j + 1) % 4])
      if side(p, r, s) * side(q, r, s) < 0 and side(r, p, q) * side(s, p, q) < 0 { least = 0.0 }
      least = min(least, min(distance_to_segment(p, r, s), distance_to_segment(r, p, q)))
    }
  }

  if is_inside(a.corners[0], b.corners) or is_inside(b.corners[0], a.corners) { least = 0.0 }
  least - F64(a.radius + b.radius)
}

// The point that's `sideways` from the middle of a door, along its wall, and `inward` into the
// room. It finds the wall, and which side of it the room is on, for itself.
pub fn from_door(corners: [Point], middle: Point, sideways: Int, inward: Int) -> Point {
  walls = List.filled_by(corners.size, i => (corners[i], corners[(i + 1) % corners.size]))
  (from, to) =
    walls.min_by(((a, b)) => distance_to_segment(middle, a, b)) else panic("a room has walls")
  is_anticlockwise = walls.sum(((a, b)) => (a.x - b.x) * (a.y + b.y)) > 0
  angle = F64(to.y - from.y).atan2(F64(to.x - from.x)) + if is_anticlockwise { 0.0 } else { pi }
  Point {
    x: middle.x + rounded(F64(sideways) * angle.cos() - F64(inward) * angle.sin()),
    y: middle.y + rounded(F64(sideways) * angle.sin() + F64(inward) * angle.cos()),
  }
}

pub fn rounded(length: F64) -> Int { length.round().to_int() else panic("a length is finite") }

// The floor that NOTES.md says is kept clear at a door.
pub fn clear_floor(event: Event, door: Door) -> Shape {
  (half, depth) = (door.width / 2 + 100, max(event.door_clearance, event.walkway + 150))
  steps = [(-half, 0), (half, 0), (half, depth), (-half, depth)]
  at = steps.map(((x, y)) => from_door(event.outline.corners, door.centre, x, y))
  Shape { corners: [at[0], at[1], at[2], at[3]] }
}

pub fn stroke(from: Point, to: Point) -> Shape { Shape { corners: [from, to, to, from] } }

pub fn with_chairs_out(event: Event, table: Table) -> Shape {
  (x, y) = (table.centre.x, table.centre.y)
  match event.storage[table.kind].top {
    :round(diameter) => Shape {
      corners: [table.centre; 4],
      radius: diameter / 2 + event.chair_depth,
    }
    :long(length, width) => {
      (along, across) = (length / 2, width / 2 + event.chair_depth)
      (w, h) = if table.is_turned { (across, along) } else { (along, across) }
      var left = x - w, right = x + w, bottom = y - h, top = y + h
      match (table.sides, table.is_turned) {
        (:both, _) => {}
        (:low, false) => top -= event.chair_depth
        (:high, false) => bottom += event.chair_depth
        (:low, true) => right -= event.chair_depth
        (:high, true) => left += event.chair_depth
      }

      Shape {
        corners: [
          Point { x: left, y: bottom },
          Point { x: right, y: bottom },
          Point { x: right, y: top },
          Point { x: left, y: top },
        ],
      }
    }
  }
}

// The pulled-out chairs that each need a walkway, cut up to the nearest millimetre.
pub fn stretches(event: Event, table: Table) -> List<Shape> {
  :long(length, width) = event.storage[table.kind].top else return [with_chairs_out(event, table)]
  var count = 1, all = List<Shape>()
  while F64(length) / F64(count) > 3000.0 { count += 1 }
  for side in [-1, 1] {
    if (table.sides, side) is (:low, 1) | (:high, -1) { continue }
    (edge, back) = (side * width / 2, side * (width / 2 + event.chair_depth))
    for part in 0..count {
      from = rounded(F64(length * part) / F64(count)) - length / 2
      to = rounded(F64(length * (part + 1)) / F64(count)) - length / 2
      at = [(from, edge), (to, edge), (to, back), (from, back)].map(((along, across)) => {
        (x, y) = if table.is_turned { (across, along) } else { (along, across) }
        Point { x: table.centre.x + x, y: table.centre.y + y }
      })

      all.push(Shape { corners: [at[0], at[1], at[2], at[3]] })
    }
  }

  all
}

pub fn walls_and_fixtures(event: Event) -> List<Shape> {
  corners = event.outline.corners
  var all = List.filled_by(corners.size, i => stroke(corners[i], corners[(i + 1) % corners.size]))
  all += event.pillars
  if event.dance_floor is some(floor) { all.push(floor) }
  all
}
