// Why a shape is all in the room if one of its points is, and it's clear of the walls. A walk from
// that point to any other, a millimetre at a time, never comes beside a wall, and such a step can't
// change whether the number of walls to the right is odd.
part of outline

spec fn is_off_wall(wall: Shape, x: Int, y: Int) -> Bool {
  every v: Weights { not v.is_beside(wall, x, y) }
}

// A point of a wall, as a mix of its two ends.
spec fn between_ends(from: Int, to: Int) -> Weights {
  Weights { first: max(from, -from), second: max(to, -to), third: 0, fourth: 0 }
}

proof fn step_right(wall: Shape, from: Point, to: Point, x: Int, y: Int) {
  require wall.is_line(from, to), is_off_wall(wall, x, y)
  claim is_crossed(from, to, x, y) == is_crossed(from, to, x + 1, y)

  // Otherwise the wall's point at this height would be on the step.
  prove not between_ends(to.y - y, y - from.y).is_beside(wall, x, y)
}

proof fn stays_on_its_side(wall: Shape, from: Point, to: Point, x: Int, y: Int) {
  require wall.is_line(from, to),
    is_off_wall(wall, x, y),
    min(from.y, to.y) <= y < max(from.y, to.y)
  claim (leftness(from, to, x, y) > 0) == (leftness(from, to, x, y + 1) > 0)

  if min(from.x, to.x) <= x <= max(from.x, to.x) {
    // Otherwise the wall's point at this x would be on the step.
    prove not between_ends(to.x - x, x - from.x).is_beside(wall, x, y)
  } else {
    // Both ends are on one side of x, so the two terms of this sum have the same sign. They do
    // at y + 1 as well.
    prove leftness(from, to, x, y) == (to.x - x) * (y - from.y) + (from.x - x) * (to.y - y)
  }
}

// Whether the way to the right comes to this corner as it moves up from y to y + 1.
spec fn is_swept(corner: Point, x: Int, y: Int) -> Bool { corner.y == y + 1 and corner.x > x }

// A step up changes whether a wall is crossed just if one of its ends is swept.
proof fn step_up(wall: Shape, from: Point, to: Point, x: Int, y: Int) {
  require wall.is_line(from, to), is_off_wall(wall, x, y)
  claim (is_crossed(from, to, x, y) == is_crossed(from, to, x, y + 1))
    == (is_swept(from, x, y) == is_swept(to, x, y))

  if min(from.y, to.y) <= y < max(from.y, to.y) { stays_on_its_side(wall, from, to, x, y) }

  // A flat wall at the top of the step has both of its ends on one side.
  if from.y == y + 1 and to.y == y + 1 {
    prove not between_ends(to.x - x, x - from.x).is_beside(wall, x, y)
    prove (from.x > x) == (to.x > x)
  }

  // Level with an end of the wall, the side depends only on x, and the step isn't at that end.
  prove if from.y == y + 1 {
    leftness(from, to, x, y + 1) == (to.y - from.y) * (from.x - x)
  }

  prove if to.y == y + 1 { leftness(from, to, x, y + 1) == (to.y - from.y) * (to.x - x) }
  prove not between_ends(1, 0).is_beside(wall, x, y)
  prove not between_ends(0, 1).is_beside(wall, x, y)
}

// Each corner ends one wall and begins the next, so the changes cancel all along a chain of walls.
proof fn steps_past_walls(room: Outline, walls: [Shape], count: Int, x: Int, y: Int) {
  require room.is_listed_in(walls), 0 < count <= room.corners.size
  require every i in 0..count { is_off_wall(walls[i], x, y) }
  claim room.crosses_odd(count, x, y) == room.crosses_odd(count, x + 1, y)
  claim (room.crosses_odd(count, x, y) == room.crosses_odd(count, x, y + 1))
    == (is_swept(room.corners[0], x, y) == is_swept(room.corners[count % room.corners.size], x, y))

  if count > 1 { steps_past_walls(room, walls, count - 1, x, y) }
  spec (from, to) = (room.corners[count - 1], room.corners[count % room.corners.size])
  step_right(walls[count - 1], from, to, x, y)
  step_up(walls[count - 1], from, to, x, y)
}

spec fn clears_walls(room: Outline, walls: [Shape], shape: Shape) -> Bool {
  room.is_listed_in(walls) and every wall in walls { keep_gap(shape, wall, 60) }
}

proof fn steps_stay_inside(room: Outline, walls: [Shape], shape: Shape, x: Int, y: Int) {
  require clears_walls(room, walls, shape), shape.covers(x, y)
  claim room.encloses(x, y) == room.encloses(x + 1, y)
  claim room.encloses(x, y) == room.encloses(x, y + 1)

  prove every i in 0..room.corners.size { is_off_wall(walls[i], x, y) } by {
    prove every v: Weights { not v.is_beside(walls[i], x, y) } by {
      geometry.nothing_is_beside(shape, walls[i], 60, x, y, v)
    }
  }

  if room.corners.size > 0 { steps_past_walls(room, walls, room.corners.size, x, y) }
}

proof fn walk_in(room: Outline, walls: [Shape], shape: Shape, inner: Point, x: Int, y: Int) {
  require clears_walls(room, walls, shape), shape.has_in_core(inner), shape.covers(x, y)
  decreases max(x - inner.x, inner.x - x) + max(y - inner.y, inner.y - y)
  claim room.encloses(x, y) == room.encloses(inner.x, inner.y)

  if x == inner.x and y == inner.y { return }
  spec next_x = if x < inner.x { x + 1 } else if x > inner.x { x - 1 } else { x }
  spec next_y = if x != inner.x { y } else if y < inner.y { y + 1 } else { y - 1 }
  steps_stay_inside(room, walls, shape, x, y)
  steps_stay_inside(room, walls, shape, next_x, next_y)
  walk_in(room, walls, shape, inner, next_x, next_y)
}

pub proof fn clear_shape_is_enclosed(room: Outline, walls: [Shape], shape: Shape, inner: Point) {
  require clears_walls(room, walls, shape), room.encloses(inner.x, inner.y)
  require if shape.is_box() { shape.has_in_core(inner) }
  claim room.encloses_all(shape)

  prove every at: Point {
    if shape.covers(at.x, at.y) { room.encloses(at.x, at.y) }
  } by {
    walk_in(room, walls, shape, inner, at.x, at.y)
  }
}
