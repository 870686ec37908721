import ./geometry { Bounds, point }
import ./model
import ./reach { can_pass, doorstep_of }
import ./samples { event_with }

test "the floor is kept clear in front of a door, and for at least the width of a walkway" {
  event = event_with([])
  expect event.door_zone(event.kitchen).bounds()
    == Bounds { low: point(0, 3300), high: point(1500, 4700) }

  shallow = event_with([("door_clearance", "0")])
  expect shallow.door_zone(shallow.kitchen).bounds().high.x == 1050
}

// Lengths are in centimetres.
type Run = Int where 300 <= it <= 20_000
type Rise = Int where -20_000 <= it <= 20_000
type Breadth = Int where 50 <= it <= 290

fn is_same_place(a: Point, b: Point) -> Bool { (a.x - b.x).abs() <= 1 and (a.y - b.y).abs() <= 1 }

test "in a wall at any slant, a door's clear floor and its doorstep are square to the wall" (
  run: Run,
  rise: Rise,
  width: Breadth,
  walkway: Breadth,
  clearance: Breadth,
) {
  var event = Event { ..event_with([]), walkway: walkway * 10, door_clearance: clearance * 10 }

  // The room is a square, so each of its walls faces another way.
  (origin, side) = (point(0, 0), point(run * 10, rise * 10))
  square: List<Point> = [origin, side, side.plus(side.turned_left()), side.turned_left()]
  for corners in [square, square.reversed()] {
    event.outline = Outline(corners)
    for wall in event.outline.walls() {
      door = event.outline.door_at(wall.bounds().centre(), width * 10) else panic("the door fits")
      (zone, expected) = (event.door_zone(door), model.clear_floor(event, door))
      for i in 0..4 { expect is_same_place(zone.corners[i], expected.corners[i]) }
      expect doorstep_of(event.walkway, door, 0)
        == model.from_door(corners, door.centre, 0, event.walkway / 2 + 10)
      expect can_pass(event.walkway, door, 0, event.obstacles()) == (width >= walkway)

      // A path may go along either side of the door, and no farther out.
      for sign in [-1, 1] {
        aside = sign * (width - walkway).abs() * 5
        expect is_same_place(
          doorstep_of(event.walkway, door, aside),
          model.from_door(corners, door.centre, aside, event.walkway / 2 + 10),
        )
        expect can_pass(event.walkway, door, aside, event.obstacles()) == (width >= walkway)
        expect not can_pass(event.walkway, door, aside + sign, event.obstacles())
      }
    }
  }
}
