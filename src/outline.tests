import ./model

fn in_metres(corners: [(Int, Int)]) -> List<Point> {
  corners.map(((x, y)) => point(x * 1000, y * 1000))
}

fn l_shape() -> Outline {
  Outline(in_metres([(0, 0), (8, 0), (8, 4), (4, 4), (4, 8), (0, 8)]))
}

test "an outline may run either way, repeat a corner and have points along a wall" {
  outline = Outline(in_metres([(0, 0), (0, 3), (0, 6), (9, 6), (9, 6), (9, 0), (0, 0)]))
  expect outline.corners == in_metres([(9, 0), (9, 6), (0, 6), (0, 0)])
}

test "an outline that isn't one room is refused" {
  expect Outline([]) fails :too_few_corners
  expect Outline(in_metres([(0, 0), (4, 0), (8, 0)])) fails :too_few_corners
  expect Outline(in_metres([(0, 0), (4, 4), (4, 0), (0, 4)])) fails :walls_meet
  expect Outline(in_metres([(0, 0), (8, 0), (4, 0), (4, 4)])) fails :walls_meet
  expect Outline(in_metres([(0, 0), (8, 0), (8, 4), (4, 0), (0, 4)])) fails :walls_meet
}

type Grid = Int where 0 <= it <= 6
data Corner { x: Grid, y: Grid }

test "contains agrees with the winding angle" (a: Corner, b: Corner, c: Corner, rest: [Corner]) {
  corners = in_metres(([a, b, c] + rest.first_items(3)).map(corner => (corner.x, corner.y)))
  outline = Outline(corners) catch _ { l_shape() }
  for x in -500..7000 by 500 {
    for y in -500..7000 by 500 {
      at = point(x, y)
      if outline.walls().any(wall => model.gap_between(wall, line(at, at)) < 1.0) { continue }
      expect outline.contains(at) == model.is_inside(at, outline.corners)
    }
  }
}

test "a door has to be in a wall, and to fit in it" {
  expect l_shape().door_at(point(6000, 4040), 1200)?.centre == point(6000, 4000)
  expect l_shape().door_at(point(6000, 4100), 1200) is none
  expect l_shape().door_at(point(7400, 4000), 1200) is not none
  expect l_shape().door_at(point(7410, 4000), 1200) is none
}

// Lengths are in centimetres, as a file has them.
type Run = Int where 50 <= it <= 500
type Rise = Int where -500 <= it <= 500
type Spare = Int where 0 <= it <= 40

// Each of its walls faces another way.
fn square_room(run: Run, rise: Rise) -> Outline {
  side = point(run * 10, rise * 10)
  Outline([point(0, 0), side, side.plus(side.turned_left()), side.turned_left()])
}

fn as_typed(at: Point) -> Point {
  point((at.x + 5).floor_div(10) * 10, (at.y + 5).floor_div(10) * 10)
}

test "a door that's no wider than its wall can be typed in, flush with either end" (
  run: Run,
  rise: Rise,
  spare: Spare,
) {
  for outline in [square_room(run, 0), square_room(run, rise)] {
    for index, from in outline.corners {
      to = outline.wall_end(index)
      length = model.distance_to_segment(from, to, to)
      width = (from.distance_to(to) / 10 - spare) * 10
      for (near, far) in [(from, to), (to, from)] {
        share = F64(width) / 2.0 / length
        at = as_typed(near.plus(scaled(far.minus(near), share)))
        door = outline.door_at(at, width) else panic("a door at {at} was refused")
        expect door.wall == index and door.width == width and door.centre.distance_to(at) < 10

        // Its middle is rounded to the millimetre.
        expect model.distance_to_segment(door.centre, from, to) < 0.71
        for end in [from, to] {
          expect model.distance_to_segment(door.centre, end, end) > F64(width) / 2.0 - 0.71
        }
      }
    }
  }
}

test "a door is moved only if it overhangs by less than 1 cm, and isn't wider than its wall" {
  outline = square_room(125, 0)
  (given, width, placed): (Int, Int, Int?) = each(
    (620, 1250, 625),
    (630, 1250, 625),
    (610, 1250, none),
    (620, 1260, none),
    (625, 1251, none),
    (400, 790, 400),
    (391, 800, 400),
    (390, 800, none),
    (859, 800, 850),
    (860, 800, none),
  )

  // Moving it along doesn't count toward how far off the wall it may be given.
  expect outline.door_at(point(given, each(0, 50)), width)?.centre == placed.map(x => point(x, 0))
}

test "a door faces into the room, whichever way the outline was given" {
  corners = in_metres([(0, 0), (8, 0), (0, 6)])
  outline = Outline(if each(true, false) { corners } else { corners.reversed() })
  door = outline.door_at(point(4000, 3000), 1000) else panic("it's on the long wall")
  expect door.offset(0, 1000) == point(3400, 2200)
}
