import ./model

test "a gap is measured exactly, even on a slant" {
  // The centres are 5 m apart.
  expect are_apart(disc(point(0, 0), 1000), disc(point(3000, 4000), 1500), 2500)
  expect not are_apart(disc(point(0, 0), 1000), disc(point(3000, 4000), 1500), 2501)

  // The point is 2.4 m from the middle part of the wall.
  wall = line(point(3000, 0), point(0, 4000))
  expect are_apart(wall, disc(point(0, 0), 0), 2400)
  expect not are_apart(wall, disc(point(0, 0), 0), 2401)
}

test "shapes that touch are apart by 0, and those that cross or nest aren't" {
  square = rectangle(point(0, 0), point(1000, 1000))
  expect are_apart(square, rectangle(point(1000, 0), point(1000, 1000)), 0)
  expect not are_apart(square, rectangle(point(1000, 0), point(1000, 1000)), 1)
  expect not are_apart(square, line(point(-900, -800), point(900, 800)), 0)
  expect not are_apart(square, disc(point(10, 10), 5), 0)
}

type Near = Int where -40 <= it <= 40
type Small = Int where 0 <= it <= 20
type Form = disc | line | rectangle | slanted
data Sample { form: Form, x: Near, y: Near, dx: Near, dy: Near, radius: Small }

// A scale of 5,000 reaches the size of the largest room.
fn Sample.shape(self, scale: Int) -> Shape {
  at = point(@x * scale, @y * scale)
  step = point(@dx * scale, @dy * scale)
  across = step.turned_left()
  core = match @form {
    :disc => disc(at, 0)
    :line => line(at, at.plus(step))
    :rectangle => rectangle(at, point(step.x.abs(), step.y.abs()))
    :slanted => Shape { corners: [at, at.plus(step), at.plus(step).plus(across), at.plus(across)] }
  }

  Shape { ..core, radius: @radius * scale }
}

test "are_apart agrees with the measured distance" (first: Sample, second: Sample) {
  scale = each(1, 5000)
  (a, b) = (first.shape(scale), second.shape(scale))
  measured = model.gap_between(a, b)
  just_under = (measured - 0.001).floor().to_int() else panic("the distance is finite")
  if just_under >= 0 { expect are_apart(a, b, just_under) }
  expect not are_apart(a, b, max(just_under + 2, 1))
}

test "is_near and nearest_to agree with the measured distance" (
  sample: Sample,
  is_round: Bool,
  x: Near,
  y: Near,
) {
  scale = each(1, 5000)
  shape = Sample { ..sample, form: if is_round { :disc } else { :rectangle } }.shape(scale)
  at = point(x * scale, y * scale)
  measured = max(model.gap_between(shape, disc(at, 0)), 0.0)
  rounded_down = (measured + 1e-8).floor().to_int() else panic("the distance is finite")
  expect shape.is_near(at, rounded_down + 1)
  if rounded_down > 0 { expect not shape.is_near(at, rounded_down) }

  // Rounding can add a millimetre to the length, and one in each of x and y.
  expect measured - 1e-8
    <= model.distance_to_segment(shape.nearest_to(at), at, at)
    < measured + 2.42
}

test "the shortest link joins two shapes, and is as long as the gap" (
  first: Sample,
  second: Sample,
) {
  scale = each(100, 5000)
  (a, b) = (Shape { ..first.shape(scale), radius: 0 }, Shape { ..second.shape(scale), radius: 0 })
  gap = model.gap_between(a, b)
  if gap <= 0.0 { return }
  link = shortest_link(a, b)
  expect model.gap_between(link, a) < 1.5 and model.gap_between(link, b) < 1.5
  expect (F64(link.corners[0].distance_to(link.corners[1])) - gap).abs() < 2.5
}
