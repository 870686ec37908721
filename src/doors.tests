import random
import ./canvas { Canvas }
import ./event { Event }
import ./geometry { point }
import ./model
import ./outline { Door, Outline }
import ./pen
import ./samples { event_with }
import ./search
import ./sheet

// A room with a recess, a notch, a partition and a slanted wall. Each exit is in any wall, or else
// at or beside the last door.
fn room_with_many_doors(seed: Int) -> Event {
  var rng = random.new(seed)
  (width, height) = (rng.between(12, 44) * 1000, rng.between(8, 20) * 1000)
  (recess, notch) = (rng.between(30, 200) * 10, rng.between(30, 250) * 10)
  corners = [
    (0, 0),
    (3000, 0),
    (3000, -recess),
    (4200, -recess),
    (4200, 0),
    (width, 0),
    (width, height - 2000),
    (width - 1500, height),
    (7000 + notch, height),
    (7000 + notch, height - 3000),
    (7000, height - 3000),
    (7000, height),
    (4010, height),
    (4010, height - 4000),
    (4000, height - 4000),
    (4000, height),
    (0, height),
  ]

  outline = Outline(corners.map(((x, y)) => point(x, y)))
  var doors: List<Door> = [outline.door_at(point(0, 2000), 1200) else panic("the door fits")]
  while doors.size < 2 + seed % 8 {
    wall = outline.wall(rng.below(corners.size)).corners
    along = wall[1].minus(wall[0])
    share = rng.below(101)
    at = if rng.chance(0.5) {
      wall[0].plus(point(along.x * share / 100, along.y * share / 100))
    } else {
      doors[doors.size - 1].offset(rng.between(-2, 2) * 500, 0)
    }

    if outline.door_at(at, rng.between(7, 16) * 100) is some(door) { doors.push(door) }
  }

  Event { ..event_with([]), outline, kitchen: doors[0], exits: copy doors[1..] }
}

test "wherever the doors are, each name is seen beside its door, and no lettering meets" {
  set_time_limit(120s)
  event = room_with_many_doors(each(0..100))
  drawn = Canvas(sheet.svg(search.arrange(event)))
  expect drawn.collisions().is_empty() and drawn.cut_off().is_empty()
  for index, door in event.doors() {
    name = if index == 0 { "KITCHEN" } else { "EXIT {index}" }
    colour = if index == 0 { pen.kitchen_colour } else { pen.exit_colour }
    [written] = drawn.words.filter(each => each.text == name) else panic("{name} isn't there once")
    middle = written.box.bounds().centre()
    expect drawn.colour_at(middle) == colour
    expect event.doors().all(other => {
      model.gap_between(written.box, model.stroke(other.offset(0, 0), other.offset(0, -200))) > 0.0
    })

    // Only the names of the doors around it may come between, and each takes 4 mm of paper.
    neighbours =
      event.doors().count(other => other.centre.distance_to(door.centre) < 30 * drawn.scale)
    expect model.gap_between(written.box, door.sill()) <= F64(200 + 4 * neighbours * drawn.scale)
    expect List.filled_by(9, step => drawn.colour_at(door.offset(0, -20 - 20 * step))).has(colour)
  }
}
