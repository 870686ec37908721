// Where a server can surely walk in the empty room, by a flood that shares nothing with the
// program's. It only goes where there's 6 cm to spare, which is what README.md says is enough.
import ./event { Event }
import ./geometry { Point }
import ./model { gap_between, stroke, walls_and_fixtures }
import ./outline { Door }
import ./samples { event_with }

const step = 100

// The room that's needed on each side at a point of the grid, so that there's 3 cm all along a
// step.
const to_spare = 35

// `width` is that of the path.
pub type Survey { event: Event, width: Int, reached: Set<Point> }

pub fn Survey.new(event: Event) -> Survey { Survey.at_width(event, event.walkway) }

// If something at the kitchen door splits the room, this is the largest part that has an exit.
pub fn Survey.at_width(event: Event, width: Int) -> Survey {
  var parts: List<Survey> = [Survey { event, width, reached: Set() }]
  for start in in_front_of(event, width, event.kitchen) {
    if not parts.any(part => part.reaches(start)) { parts.push(flood(event, width, start)) }
  }

  parts.max_by(part => (event.exits.any(exit => part.reaches_door(exit)), part.reached.size))
    else panic("there's the empty part")
}

fn flood(event: Event, width: Int, start: Point) -> Survey {
  obstacles = walls_and_fixtures(event)
  needed = F64(width / 2 + to_spare)
  var reached = Set<Point>(), pending: List<Point> = [start]
  while pending.pop() is some(at) {
    if reached.has(at) { continue }
    if obstacles.any(other => gap_between(stroke(at, at), other) < needed) { continue }
    reached.add(at)
    for (x, y) in [(step, 0), (-step, 0), (0, step), (0, -step)] {
      pending.push(Point { x: at.x + x, y: at.y + y })
    }
  }

  Survey { event, width, reached }
}

fn on_grid(at: Point) -> Point {
  Point { x: (at.x + step / 2) / step * step, y: (at.y + step / 2) / step * step }
}

// The points of the grid in front of any part of a door, but for where the way through is doubtful.
fn in_front_of(event: Event, width: Int, door: Door) -> List<Point> {
  var points = List<Point>()
  leeway = (door.width - width) / 2
  for aside in -leeway..=leeway by 5 {
    // Near a jamb, there has to be room to spare as well.
    if aside != 0 and aside.abs() > leeway - to_spare { continue }
    sill = model.from_door(event.outline.corners, door.centre, aside, 0)
    at = model.from_door(event.outline.corners, door.centre, aside, width / 2 + step)
    near = walls_and_fixtures(event).count(other => {
      gap_between(stroke(sill, at), other) < F64(width / 2 + to_spare)
    })

    if near == 1 { points.push_unique(on_grid(at)) }
  }

  points
}

pub fn Survey.reaches(self, at: Point) -> Bool { @reached.has(on_grid(at)) }

pub fn Survey.reaches_door(self, door: Door) -> Bool {
  in_front_of(@event, @width, door).any(at => @reaches(at))
}

// Whether it gets within a step of the dance floor, at a place where nothing else is near.
pub fn Survey.reaches_dance_floor(self) -> Bool {
  floor = @event.dance_floor else return false
  others = walls_and_fixtures(Event { ..@event, dance_floor: none })
  near = F64(@width / 2 + to_spare + step)
  @reached.any(at => {
    gap_between(stroke(at, at), floor) <= near
      and others.all(other => gap_between(stroke(at, at), other) > near + F64(step))
  })
}

test "the survey gets past a screen if the gap is wide enough" {
  (length, is_open) = each(("14.4", false), ("13.8", true))
  event = event_with([
    ("pillars", "[\{\"at\": [4, 0], \"size\": [0.02, {length}]}]"),
    ("dance_floor", `{"at": [8, 4], "diameter": 2}`),
  ])

  survey = Survey(event)
  expect survey.reaches(Point { x: 2000, y: 1000 })
  expect survey.reaches_door(event.exits[0]) == is_open and survey.reaches_dance_floor() == is_open
}
