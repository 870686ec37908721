// Why a strip between two shapes' corners keeps all of their points apart, and what that means for
// the points that a disc or a rectangle covers.
part of geometry

spec fn along(at: Point, direction: Point) -> Int { at.x * direction.x + at.y * direction.y }

spec fn lies_within(shape: Shape, direction: Point, low: Int, high: Int) -> Bool {
  low <= along(shape.corners[0], direction) <= high
    and low <= along(shape.corners[1], direction) <= high
    and low <= along(shape.corners[2], direction) <= high
    and low <= along(shape.corners[3], direction) <= high
}

// If the corners are within some limits along a direction, so is every point between them.
proof fn points_lie_within(shape: Shape, direction: Point, low: Int, high: Int, u: Weights) {
  require lies_within(shape, direction, low, high), u.are_valid()
  claim low * u.total() <= u.x(shape) * direction.x + u.y(shape) * direction.y <= high * u.total()

  spec a = along(shape.corners[0], direction)
  spec b = along(shape.corners[1], direction)
  spec c = along(shape.corners[2], direction)
  spec d = along(shape.corners[3], direction)
  prove u.x(shape) * direction.x + u.y(shape) * direction.y == u.mix(a, b, c, d)
}

proof fn larger_square(n: Int, least: Int) {
  require least >= 0, n >= least or n <= -least
  claim square(n) >= square(least)
}

// A step (x, y) is at least as long as its shadow along (dx, dy). This is Cauchy and Schwarz's
// inequality.
proof fn step_spans_strip(x: Int, y: Int, dx: Int, dy: Int, space: Int, width: Int, total: Int) {
  require dx * dx + dy * dy > 0, space >= 0, total >= 0
  require space * space >= width * width * (dx * dx + dy * dy)
  require x * dx + y * dy >= space * total or x * dx + y * dy <= -(space * total)
  claim square(x) + square(y) >= square(width * total)

  spec length_squared = dx * dx + dy * dy

  // The step splits into a part along the direction and a part across it.
  prove (square(x) + square(y)) * length_squared
    == square(x * dx + y * dy) + square(x * dy - y * dx)
  prove square(x * dy - y * dx) >= 0
  larger_square(x * dx + y * dy, space * total)
  prove square(space * total) >= square(width * total) * length_squared
}

proof fn strip_keeps_distance(
  a: Shape,
  b: Shape,
  direction: Point,
  width: Int,
  a_low: Int,
  a_high: Int,
  b_low: Int,
  b_high: Int,
  space: Int,
) {
  require lies_within(a, direction, a_low, a_high), lies_within(b, direction, b_low, b_high)
  require space == b_low - a_high or space == a_low - b_high
  require along(direction, direction) > 0, space >= 0
  require space * space >= width * width * along(direction, direction)
  claim keep_distance(a, b, width)

  prove every u: Weights, v: Weights {
    if u.are_valid() and v.are_valid() and u.total() == v.total() {
      square(v.x(b) - u.x(a)) + square(v.y(b) - u.y(a)) >= square(width * u.total())
    }
  } by {
    // Each point is on its own side of the strip, so the step between them crosses it.
    points_lie_within(a, direction, a_low, a_high, u)
    points_lie_within(b, direction, b_low, b_high, v)
    step_spans_strip(
      v.x(b) - u.x(a),
      v.y(b) - u.y(a),
      direction.x,
      direction.y,
      space,
      width,
      u.total(),
    )
  }
}

// Weights that make a point of a box's core from its corners.
spec fn Shape.weights_of(self, at: Point) -> Weights {
  require @has_in_core(at)
  claim result.are_valid() and result.total() > 0
  claim result.x(self) == at.x * result.total() and result.y(self) == at.y * result.total()

  (low, high) = (@corners[0], @corners[2])
  (left, right) = (if low.x == high.x { 1 } else { high.x - at.x }, at.x - low.x)
  (lower, upper) = (if low.y == high.y { 1 } else { high.y - at.y }, at.y - low.y)
  Weights { first: left * lower, second: right * lower, third: right * upper, fourth: left * upper }
}

spec fn Weights.times(self, n: Int) -> Weights {
  Weights { first: @first * n, second: @second * n, third: @third * n, fourth: @fourth * n }
}

// Scaling the weights doesn't move the point.
proof fn scaled_weights(u: Weights, n: Int, shape: Shape) {
  require u.are_valid(), n >= 0
  claim u.times(n).are_valid() and u.times(n).total() == u.total() * n
  claim u.times(n).x(shape) == u.x(shape) * n and u.times(n).y(shape) == u.y(shape) * n
}

proof fn scale_cancels(x: Int, y: Int, length: Int, n: Int) {
  require n > 0, square(x * n) + square(y * n) >= square(length * n)
  claim square(x) + square(y) >= square(length)
}

proof fn core_keeps_distance(a: Shape, b: Shape, distance: Int, inner: Point, v: Weights) {
  require keep_distance(a, b, distance), a.has_in_core(inner), v.are_valid()
  claim square(v.x(b) - inner.x * v.total()) + square(v.y(b) - inner.y * v.total())
    >= square(distance * v.total())

  // Each point's weights are scaled by the other's total, so that the totals are equal.
  spec u = a.weights_of(inner)
  scaled_weights(u, v.total(), a)
  scaled_weights(v, u.total(), b)
  scale_cancels(
    v.x(b) - inner.x * v.total(),
    v.y(b) - inner.y * v.total(),
    distance * v.total(),
    u.total(),
  )
}

// Adding up to 1 to each side of a step adds less than 2 to its length. x and y are scaled by n.
proof fn nudged_step(x: Int, y: Int, n: Int, dx: Int, dy: Int, length: Int, gap: Int) {
  require n > 0, dx >= 0, dy >= 0, length >= 0, gap >= 2, square(dx) + square(dy) <= square(length)
  require -(dx + 1) * n <= x <= (dx + 1) * n, -(dy + 1) * n <= y <= (dy + 1) * n
  claim square(x) + square(y) < square((length + gap) * n)

  prove dx <= length and dy <= length

  larger_square((dx + 1) * n, max(x, -x))
  larger_square((dy + 1) * n, max(y, -y))
  prove (square(dx + 1) + square(dy + 1)) * square(n) < square(length + gap) * square(n)
}

// Whether the point with these weights is within a millimetre of (x, y), both in x and in y.
pub spec fn Weights.is_beside(self, shape: Shape, x: Int, y: Int) -> Bool {
  @are_valid()
    and @total() > 0
    and (x - 1) * @total() <= @x(shape) <= (x + 1) * @total()
    and (y - 1) * @total() <= @y(shape) <= (y + 1) * @total()
}

// If two shapes keep a gap, no point of one is beside a point of the other.
pub proof fn nothing_is_beside(a: Shape, b: Shape, gap: Int, x: Int, y: Int, v: Weights) {
  require keep_gap(a, b, gap), gap >= 2, b.radius >= 0, a.covers(x, y)
  claim not v.is_beside(b, x, y)

  if v.is_beside(b, x, y) {
    spec (low, high) = (a.corners[0], a.corners[2])
    spec inner = Point { x: min(max(x, low.x), high.x), y: min(max(y, low.y), high.y) }
    core_keeps_distance(a, b, a.radius + b.radius + gap, inner, v)
    nudged_step(
      v.x(b) - inner.x * v.total(),
      v.y(b) - inner.y * v.total(),
      v.total(),
      beyond(x, low.x, high.x),
      beyond(y, low.y, high.y),
      a.radius,
      b.radius + gap,
    )
  }
}

proof fn rounds_inward(n: Int, divisor: Int) {
  require divisor > 0
  claim square(n / divisor) * square(divisor) <= square(n)
}

// A step of at most `length` that's scaled by `radius / length` is at most `radius` long.
proof fn shortened_step(x: Int, y: Int, length: Int, radius: Int) {
  require length > 0, square(x) + square(y) <= square(length)
  claim square(x * radius / length) + square(y * radius / length) <= square(radius)

  rounds_inward(x * radius, length)
  rounds_inward(y * radius, length)  // Rounding lengthens neither side.
  prove (square(x) + square(y)) * square(radius) <= square(length) * square(radius)
}

proof fn covers_short_step(shape: Shape, inner: Point, x: Int, y: Int) {
  require shape.has_in_core(inner), square(x) + square(y) <= square(shape.radius)
  claim if shape.radius >= 0 { shape.covers(inner.x + x, inner.y + y) }

  spec (low, high) = (shape.corners[0], shape.corners[2])
  larger_square(x, beyond(inner.x + x, low.x, high.x))  // It ends no more than x out.
  larger_square(y, beyond(inner.y + y, low.y, high.y))  // The same holds in y.
}
