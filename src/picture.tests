import ./canvas { between, numbers }
import ./furniture { Sides }
import ./geometry { Point, point }
import ./model
import ./samples { event_with }

// Where the middle of a drawn chair is in the room.
fn place_of(drawn: Html) -> Point {
  text = drawn.text()
  origin = numbers(between(text, "translate(", ")"))
  angle = F64(numbers(between(text, "rotate(", "."))[0]).to_radians()
  x = F64(numbers(between(text, ` x="`, `"`))[0] + chair_size / 2)
  y = F64(numbers(between(text, ` y="`, `"`))[0] + chair_size / 2)
  point(
    origin[0] + model.rounded(x * angle.cos() - y * angle.sin()),
    -origin[1] - model.rounded(x * angle.sin() + y * angle.cos()),
  )
}

test "a long table's chairs are drawn apart, on just the sides that have them" {
  event = event_with([])
  placed = Table {
    kind: 1,
    centre: point(5000, 4000),
    is_turned: each(false, true),
    sides: each(Sides.all),
  }

  places = chairs(event, placed, placed.seats(event)).map(place_of)
  rows = model.stretches(event, placed)
  expect places.size == 3 * rows.size
  expect rows.all(row => places.count(at => model.is_inside(at, row.corners)) == 3)
  for index, at in places {
    expect places[..index].all(other => other.distance_to(at) > 600)
  }
}
