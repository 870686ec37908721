import ./model

fn in_metres(corners: [(Int, Int)]) -> List<Point> {
  corners.map(((x, y)) => point(x * 1000, y * 1000))
}

fn l_shape() -> Outline {
  Outline(in_metres([(0, 0), (8, 0), (8, 4), (4, 4), (4, 8), (0, 8)]))
}

test "an outline may run either way, repeat a corner and have points along a wall" {
  outline = Outline(in_metres([(0, 0), (0, 3), (0, 6), (9, 6), (9, 6), (9, 0), (0, 0)]))
  expect outline.corners == in_metres([(9, 0), (9, 6), (0, 6), (0, 0)])
}

test "an outline that isn't one room is refused" {
  expect Outline([]) fails :too_few_corners
  expect Outline(in_metres([(0, 0), (4, 0), (8, 0)])) fails :too_few_corners
  expect Outline(in_metres([(0, 0), (4, 4), (4, 0), (0, 4)])) fails :walls_meet
  expect Outline(in_metres([(0, 0), (8, 0), (4, 0), (4, 4)])) fails :walls_meet
  expect Outline(in_metres([(0, 0), (8, 0), (8, 4), (4, 0), (0, 4)])) fails :walls_meet
}

type Grid = Int where 0 <= it <= 6
data Corner { x: Grid, y: Grid }

test "contains agrees with the winding angle" (a: Corner, b: Corner, c: Corner, rest: [Corner]) {
  corners = in_metres(([a, b, c] + rest.first_items(3)).map(corner => (corner.x, corner.y)))
  outline = Outline(corners) catch _ { l_shape() }
  for x in -500..7000 by 500 {
    for y in -500..7000 by 500 {
      at = point(x, y)
      if outline.walls().any(wall => model.gap_between(wall, line(at, at)) < 1.0) { continue }
      expect outline.contains(at) == model.is_inside(at, outline.corners)
    }
  }
}

test "a door has to be in a wall, and to fit in it" {
  expect l_shape().door_at(point(6000, 4040), 1200)?.centre == point(6000, 4000)
  expect l_shape().door_at(point(6000, 4100), 1200) is none
  expect l_shape().door_at(point(7400, 4000), 1200) is not none
  expect l_shape().door_at(point(7410, 4000), 1200) is none
}

test "a door faces into the room, whichever way the outline was given" {
  corners = in_metres([(0, 0), (8, 0), (0, 6)])
  outline = Outline(if each(true, false) { corners } else { corners.reversed() })
  door = outline.door_at(point(4000, 3000), 1000) else panic("it's on the long wall")
  expect door.offset(0, 1000) == point(3400, 2200)
}
