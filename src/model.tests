// Slow and obvious geometry in floats, which the tests compare the exact code with. It reads the
// program's types, but calls none of its functions.
import ./geometry { Point, Shape }

pub fn distance_to_segment(at: Point, from: Point, to: Point) -> F64 {
  (x, y) = (F64(at.x - from.x), F64(at.y - from.y))
  (dx, dy) = (F64(to.x - from.x), F64(to.y - from.y))
  share = if from == to { 0.0 } else { ((x * dx + y * dy) / (dx * dx + dy * dy)).clamp(0.0, 1.0) }
  (x - share * dx).hypot(y - share * dy)
}

// Adds up the angles that the sides make at the point, which come to a full turn only inside.
pub fn is_inside(at: Point, corners: [Point]) -> Bool {
  var angle = 0.0
  for i, from in corners {
    to = corners[(i + 1) % corners.size]
    (ax, ay, bx, by) = (from.x - at.x, from.y - at.y, to.x - at.x, to.y - at.y)
    angle += F64(ax * by - ay * bx).atan2(F64(ax * bx + ay * by))
  }

  angle.abs() > 4.0
}

fn side(at: Point, from: Point, to: Point) -> Int {
  ((to.x - from.x) * (at.y - from.y) - (to.y - from.y) * (at.x - from.x)).sign()
}

// The distance between two shapes, which is 0 or less if they meet.
pub fn gap_between(a: Shape, b: Shape) -> F64 {
  var least = F64.infinity()
  for i in 0..4 {
    for j in 0..4 {
      (p, q) = (a.corners[i], a.corners[(i + 1) % 4])
      (r, s) = (b.corners[j], b.corners[(j + 1) % 4])
      if side(p, r, s) * side(q, r, s) < 0 and side(r, p, q) * side(s, p, q) < 0 { least = 0.0 }
      least = min(least, min(distance_to_segment(p, r, s), distance_to_segment(r, p, q)))
    }
  }

  if is_inside(a.corners[0], b.corners) or is_inside(b.corners[0], a.corners) { least = 0.0 }
  least - F64(a.radius + b.radius)
}
