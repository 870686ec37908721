// Exact plane geometry. Every length is in millimetres, x runs to the right and y runs up.
part proofs/geometry

pub data Point { x: Int, y: Int }

pub fn point(x: Int, y: Int) -> Point { Point { x, y } }
pub fn Point.plus(self, other: Point) -> Point { point(@x + other.x, @y + other.y) }
pub fn Point.minus(self, other: Point) -> Point { point(@x - other.x, @y - other.y) }
pub fn Point.dot(self, other: Point) -> Int { @x * other.x + @y * other.y }
pub fn Point.cross(self, other: Point) -> Int { @x * other.y - @y * other.x }
pub fn Point.turned_left(self) -> Point { point(-@y, @x) }

// The distance, rounded down.
pub fn Point.distance_to(self, other: Point) -> Int {
  step = other.minus(self)
  step.dot(step).isqrt()
}

// A step in the same direction as this one, which can't be zero. It's rounded toward zero.
pub fn Point.with_length(self, length: Int) -> Point {
  whole = @distance_to(point(0, 0))
  point(@x * length / whole, @y * length / whole)
}

// An upright rectangle, which includes its edges.
pub data Bounds { low: Point, high: Point }

pub fn Bounds.of(points: [Point]) -> Bounds {
  var low = points[0], high = points[0]
  for corner in points {
    low = point(min(low.x, corner.x), min(low.y, corner.y))
    high = point(max(high.x, corner.x), max(high.y, corner.y))
  }

  Bounds { low, high }
}

pub fn Bounds.extent(self) -> Point { @high.minus(@low) }
pub fn Bounds.centre(self) -> Point { point((@low.x + @high.x) / 2, (@low.y + @high.y) / 2) }

pub fn Bounds.grown(self, by: Int) -> Bounds {
  Bounds { low: @low.minus(point(by, by)), high: @high.plus(point(by, by)) }
}

// The square of the distance to a point, which is 0 inside.
pub fn Bounds.square_distance_to(self, at: Point) -> Int {
  step =
    point(max(max(@low.x - at.x, at.x - @high.x), 0), max(max(@low.y - at.y, at.y - @high.y), 0))
  step.dot(step)
}

// Everything within `radius` of a convex quadrilateral, whose corners are in order around it.
// Corners may coincide, so this one type is also a disc, a wall and a straight piece of walkway.
pub data Shape { corners: [Point; 4], radius: Int = 0 }

// The next three say what a shape is without building one, so claims that use them share no code
// with the functions that do.
pub spec fn Shape.is_disc(self, centre: Point, radius: Int) -> Bool {
  @radius == radius and every corner in @corners { corner == centre }
}

pub spec fn Shape.is_line(self, from: Point, to: Point) -> Bool {
  @radius == 0
    and @corners[0] == from
    and @corners[1] == to
    and @corners[2] == to
    and @corners[3] == from
}

// An upright rectangle that reaches this far from its centre in each direction.
pub spec fn Shape.is_rectangle(
  self,
  centre: Point,
  left: Int,
  right: Int,
  down: Int,
  up: Int,
) -> Bool {
  @radius == 0
    and (@corners[0].x - centre.x, @corners[0].y - centre.y) == (-left, -down)
    and (@corners[1].x - centre.x, @corners[1].y - centre.y) == (right, -down)
    and (@corners[2].x - centre.x, @corners[2].y - centre.y) == (right, up)
    and (@corners[3].x - centre.x, @corners[3].y - centre.y) == (-left, up)
}

pub fn disc(centre: Point, radius: Int) -> Shape {
  claim result.is_disc(centre, radius)

  Shape { corners: [centre; 4], radius }
}

pub fn line(from: Point, to: Point) -> Shape {
  claim result.is_line(from, to)

  Shape { corners: [from, to, to, from] }
}

pub fn rectangle(centre: Point, extent: Point) -> Shape {
  half = point(extent.x.ceil_div(2), extent.y.ceil_div(2))
  Bounds { low: centre.minus(half), high: centre.plus(half) }.shape()
}

pub fn Bounds.shape(self) -> Shape {
  Shape { corners: [@low, point(@high.x, @low.y), @high, point(@low.x, @high.y)] }
}

pub fn Shape.bounds(self) -> Bounds { Bounds.of(@corners).grown(@radius) }

pub fn Shape.grown(self, by: Int) -> Shape { Shape { ..self, radius: @radius + by } }

// Whether no side slants, so that the quadrilateral fills the bounds of its corners.
pub fn Shape.is_upright(self) -> Bool {
  for index, corner in @corners {
    next = @corners[(index + 1) % 4]
    if corner.x != next.x and corner.y != next.y { return false }
  }

  true
}

// Whether the corners are those of `rectangle`, or all in one place as those of `disc` are. The
// shape's core is then the box between corners 0 and 2.
pub fn Shape.is_box(self) -> Bool {
  (low, high) = (@corners[0], @corners[2])
  low.x <= high.x
    and low.y <= high.y
    and @corners[1] == point(high.x, low.y)
    and @corners[3] == point(low.x, high.y)
}

pub spec fn Shape.has_in_core(self, at: Point) -> Bool {
  @is_box() and @corners[0].x <= at.x <= @corners[2].x and @corners[0].y <= at.y <= @corners[2].y
}

pub spec fn square_distance(a: Point, b: Point) -> Int { square(a.x - b.x) + square(a.y - b.y) }

// Whether some of the shape is nearer to the point than `distance`.
pub spec fn Shape.comes_within(self, at: Point, distance: Int) -> Bool {
  any inner: Point {
    @has_in_core(inner) and square_distance(at, inner) < square(@radius + distance)
  }
}

// How far a number is outside of a range.
spec fn beyond(n: Int, low: Int, high: Int) -> Int { max(max(low - n, n - high), 0) }

// Whether a point is part of a disc or an upright rectangle.
pub spec fn Shape.covers(self, x: Int, y: Int) -> Bool {
  (low, high) = (@corners[0], @corners[2])
  @is_box()
    and @radius >= 0
    and square(beyond(x, low.x, high.x)) + square(beyond(y, low.y, high.y)) <= square(@radius)
}

fn Shape.nearest_in_core(self, at: Point) -> Point {
  require @is_box()
  claim @has_in_core(result)

  point(at.x.clamp(@corners[0].x, @corners[2].x), at.y.clamp(@corners[0].y, @corners[2].y))
}

// The point of a disc or an upright rectangle that's nearest to another, rounded toward its core.
pub fn Shape.nearest_to(self, at: Point) -> Point {
  claim if @radius >= 0 { @covers(result.x, result.y) }

  inner = @nearest_in_core(at)
  step = at.minus(inner)
  length = max(inner.distance_to(at) + 1, @radius)
  to_edge = point(step.x * @radius / length, step.y * @radius / length)
  proof {
    shortened_step(step.x, step.y, length, @radius)
    covers_short_step(self, inner, to_edge.x, to_edge.y)
  }

  inner.plus(to_edge)
}

pub fn Shape.is_near(self, at: Point, distance: Int) -> Bool {
  claim if result { @comes_within(at, distance) }

  step = at.minus(@nearest_in_core(at))
  step.dot(step) < (@radius + distance) * (@radius + distance)
}

// A point of a quadrilateral is a weighted mean of its corners.
pub spec data Weights { first: Int, second: Int, third: Int, fourth: Int }

pub spec fn Weights.total(self) -> Int { @first + @second + @third + @fourth }

pub spec fn Weights.are_valid(self) -> Bool {
  @first >= 0 and @second >= 0 and @third >= 0 and @fourth >= 0
}

spec fn Weights.mix(self, a: Int, b: Int, c: Int, d: Int) -> Int {
  @first * a + @second * b + @third * c + @fourth * d
}

// That point's coordinates, multiplied by the total weight so that they're whole.
pub spec fn Weights.x(self, shape: Shape) -> Int {
  @mix(shape.corners[0].x, shape.corners[1].x, shape.corners[2].x, shape.corners[3].x)
}

pub spec fn Weights.y(self, shape: Shape) -> Int {
  @mix(shape.corners[0].y, shape.corners[1].y, shape.corners[2].y, shape.corners[3].y)
}

pub spec fn square(n: Int) -> Int { n * n }

// Whether every point of one quadrilateral is at least `distance` from every point of the other.
pub spec fn keep_distance(a: Shape, b: Shape, distance: Int) -> Bool {
  every u: Weights, v: Weights {
    if u.are_valid() and v.are_valid() and u.total() == v.total() {
      square(v.x(b) - u.x(a)) + square(v.y(b) - u.y(a)) >= square(distance * u.total())
    }
  }
}

// Whether nothing of one shape is within `gap` of the other.
pub spec fn keep_gap(a: Shape, b: Shape, gap: Int) -> Bool {
  keep_distance(a, b, a.radius + b.radius + gap)
}

// Whether a strip at least `width` wide, at right angles to `direction`, lies between the corners
// of the two shapes.
inline fn is_strip_between(a: Shape, b: Shape, direction: Point, width: Int) -> Bool {
  claim if result { keep_distance(a, b, width) }

  (a_low, a_high) = shadow(a, direction)
  (b_low, b_high) = shadow(b, direction)

  // This is the strip's width times the direction's length, so comparing squares needs no root.
  space = i128(max(b_low - a_high, a_low - b_high))
  length_squared = i128(direction.dot(direction))
  is_wide_enough =
    length_squared > 0 and space >= 0 and space * space >= i128(width * width) * length_squared
  prove if is_wide_enough { keep_distance(a, b, width) } by {
    strip_keeps_distance(a, b, direction, width, a_low, a_high, b_low, b_high, space)
  }

  is_wide_enough
}

// The least and the greatest position of a shape's corners along a direction.
inline fn shadow(shape: Shape, direction: Point) -> (Int, Int) {
  first = shape.corners[0].dot(direction)
  second = shape.corners[1].dot(direction)
  third = shape.corners[2].dot(direction)
  fourth = shape.corners[3].dot(direction)
  (min(min(first, second), min(third, fourth)), max(max(first, second), max(third, fourth)))
}

// Whether there's at least `gap` between two shapes. With a gap of 0, they may touch.
pub fn are_apart(a: Shape, b: Shape, gap: Int) -> Bool {
  claim if result { keep_gap(a, b, gap) }

  width = a.radius + b.radius + gap

  // The two axes settle most pairs at once.
  if is_strip_between(a, b, point(1, 0), width) { return true }
  if is_strip_between(a, b, point(0, 1), width) { return true }

  // The shortest way between convex shapes joins two corners, or is at right angles to an edge.
  for i in 0..4 {
    if is_strip_between(a, b, edge_normal(a, i), width) { return true }
    if is_strip_between(a, b, edge_normal(b, i), width) { return true }
    for j in 0..4 {
      if is_strip_between(a, b, b.corners[j].minus(a.corners[i]), width) { return true }
    }
  }

  false
}

fn edge_normal(shape: Shape, edge: Int) -> Point {
  shape.corners[(edge + 1) % 4].minus(shape.corners[edge]).turned_left()
}

// The shortest line between the quadrilaterals of two shapes that are apart, to the millimetre.
pub fn shortest_link(a: Shape, b: Shape) -> Shape {
  var links = List<(Point, Point)>()
  for (one, other) in [(a, b), (b, a)] {
    for corner in one.corners {
      for i, from in other.corners {
        links.push((corner, nearest_between(from, other.corners[(i + 1) % 4], corner)))
      }
    }
  }

  (from, to) = links.min_by(((p, q)) => p.distance_to(q)) else panic("a shape has corners")
  line(from, to)
}

// The point of a straight line that's nearest to `at`.
fn nearest_between(from: Point, to: Point, at: Point) -> Point {
  if from == to { return from }
  along = to.minus(from)
  whole = along.dot(along)
  part = along.dot(at.minus(from)).clamp(0, whole)
  from.plus(point(along.x * part / whole, along.y * part / whole))
}
