import ./geometry { Bounds, point }
import ./samples { event_with }

test "the floor is kept clear in front of a door, and for at least the width of a walkway" {
  event = event_with([])
  expect event.door_zone(event.kitchen).bounds()
    == Bounds { low: point(0, 3300), high: point(1500, 4700) }

  shallow = event_with([("door_clearance", "0")])
  expect shallow.door_zone(shallow.kitchen).bounds().high.x == 1050
}

fn can_leave_kitchen(name: Str, value: Str) -> Bool {
  event = event_with([(name, value)])
  event.can_pass(event.kitchen, event.obstacles())
}

test "a door can be passed if it's as wide as the walkway, and nothing is in the way" {
  expect can_leave_kitchen("walkway", "1.2")
  expect not can_leave_kitchen("walkway", "1.21")
  expect can_leave_kitchen("pillars", `[{"at": [0, 4.55], "size": [0.2, 0.2]}]`)
  expect not can_leave_kitchen("pillars", `[{"at": [0, 4.54], "size": [0.2, 0.2]}]`)
}
