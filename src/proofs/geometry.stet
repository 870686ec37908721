// Why a strip between two shapes' corners keeps all of their points apart.
part of geometry

spec fn along(at: Point, direction: Point) -> Int { at.x * direction.x + at.y * direction.y }

spec fn lies_within(shape: Shape, direction: Point, low: Int, high: Int) -> Bool {
  low <= along(shape.corners[0], direction) <= high
    and low <= along(shape.corners[1], direction) <= high
    and low <= along(shape.corners[2], direction) <= high
    and low <= along(shape.corners[3], direction) <= high
}

// If the corners are within some limits along a direction, so is every point between them.
proof fn points_lie_within(shape: Shape, direction: Point, low: Int, high: Int, u: Weights) {
  require lies_within(shape, direction, low, high), u.are_valid()
  claim low * u.total() <= u.x(shape) * direction.x + u.y(shape) * direction.y <= high * u.total()

  spec a = along(shape.corners[0], direction)
  spec b = along(shape.corners[1], direction)
  spec c = along(shape.corners[2], direction)
  spec d = along(shape.corners[3], direction)
  prove u.x(shape) * direction.x + u.y(shape) * direction.y == u.mix(a, b, c, d)
}

proof fn larger_square(n: Int, least: Int) {
  require least >= 0, n >= least or n <= -least
  claim square(n) >= square(least)
}

// A step (x, y) is at least as long as its shadow along (dx, dy). This is Cauchy and Schwarz's
// inequality.
proof fn step_spans_strip(x: Int, y: Int, dx: Int, dy: Int, space: Int, width: Int, total: Int) {
  require dx * dx + dy * dy > 0, space >= 0, total >= 0
  require space * space >= width * width * (dx * dx + dy * dy)
  require x * dx + y * dy >= space * total or x * dx + y * dy <= -(space * total)
  claim square(x) + square(y) >= square(width * total)

  spec length_squared = dx * dx + dy * dy

  // The step splits into a part along the direction and a part across it.
  prove (square(x) + square(y)) * length_squared
    == square(x * dx + y * dy) + square(x * dy - y * dx)
  prove square(x * dy - y * dx) >= 0
  larger_square(x * dx + y * dy, space * total)
  prove square(space * total) >= square(width * total) * length_squared
}

proof fn strip_keeps_distance(
  a: Shape,
  b: Shape,
  direction: Point,
  width: Int,
  a_low: Int,
  a_high: Int,
  b_low: Int,
  b_high: Int,
  space: Int,
) {
  require lies_within(a, direction, a_low, a_high), lies_within(b, direction, b_low, b_high)
  require space == b_low - a_high or space == a_low - b_high
  require along(direction, direction) > 0, space >= 0
  require space * space >= width * width * along(direction, direction)
  claim keep_distance(a, b, width)

  prove every u: Weights, v: Weights {
    if u.are_valid() and v.are_valid() and u.total() == v.total() {
      square(v.x(b) - u.x(a)) + square(v.y(b) - u.y(a)) >= square(width * u.total())
    }
  } by {
    // Each point is on its own side of the strip, so the step between them crosses it.
    points_lie_within(a, direction, a_low, a_high, u)
    points_lie_within(b, direction, b_low, b_high, v)
    step_spans_strip(
      v.x(b) - u.x(a),
      v.y(b) - u.y(a),
      direction.x,
      direction.y,
      space,
      width,
      u.total(),
    )
  }
}
