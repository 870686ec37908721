// Plans generated rooms, and holds each plan to the rules in NOTES.md. The measuring is done by the
// model, with none of the program's geometry.
import ./event { Event }
import ./event_file
import ./furniture { Table }
import ./geometry { Point, Shape }
import ./model { gap_between }
import ./outline { Door }
import ./plan { Plan, Walkways }
import ./search
import ./sheet

// Lengths are in centimetres, and places in hundredths of the room's width and height.
type Side = Int where 600 <= it <= 2200
type Share = Int where 0 <= it <= 100
type Thickness = Int where 1 <= it <= 250
type WalkwayWidth = Int where 50 <= it <= 160
type ChairDepth = Int where 40 <= it <= 100
type TopSize = Int where 80 <= it <= 300
type Party = Int where 1 <= it <= 300
type Owned = Int where 0 <= it <= 40

// A partition is a wall, 1 cm thick, that comes part of the way down from the top.
type Form = rectangle | l_shape | cut_corner | partition
data Pillar { x: Share, y: Share, size: Thickness, is_round: Bool }
data Kind { is_round: Bool, size: TopSize, owned: Owned }

data Room {
  form: Form,
  width: Side,
  height: Side,
  kitchen: Share,
  exit: Share,
  pillars: List<Pillar>,
  has_dance_floor: Bool,
  kinds: (Kind, Kind),
  guests: Party,
  walkway: WalkwayWidth,
  chair_depth: ChairDepth,
}

fn m(centimetres: Int) -> Text { "{centimetres / 100}.{(centimetres % 100).zero_pad(2)}" }
fn pair(x: Int, y: Int) -> Text { "[{m(x)}, {m(y)}]" }

fn sized(is_round: Bool, length: Int, width: Int) -> Text {
  if is_round { "\"diameter\": {m(length)}" } else { "\"size\": {pair(length, width)}" }
}

fn door(x: Int, y: Int) -> Text { "\{\"at\": {pair(x, y)}, \"width\": 1.5}" }

fn Room.file(self) -> Text {
  (w, h) = (@width, @height)
  top_right: List<(Int, Int)> = match @form {
    :rectangle => [(w, h)]
    :l_shape => [(w, h / 2), (w / 2, h / 2), (w / 2, h)]
    :cut_corner => [(w, h / 2), (w / 2, h)]
    :partition => [(w, h), (w / 2 + 1, h), (w / 2 + 1, h / 2), (w / 2, h / 2), (w / 2, h)]
  }

  corners = [(0, h), (0, 0), (w, 0)] + top_right
  var exits: List<Text> = [door(80 + (w - 160) * @exit / 100, 0)]
  if @form == :cut_corner { exits.push(door(w * 3 / 4, h * 3 / 4)) }

  // These stay in the lower half, which every form has.
  pillars = @pillars.first_items(5).map(each => {
    at = pair(1 + (w - 2) * each.x / 100, 1 + (h / 2 - 2) * each.y / 100)
    "\{\"at\": {at}, {sized(each.is_round, each.size, each.size)}}"
  })

  floor = "\{\"at\": {pair(w / 3, h / 3)}, \"size\": {pair(w / 4, h / 4)}}"
  tables = [@kinds.0, @kinds.1].map(each => {
    "\{{sized(each.is_round, each.size, 75)}, \"seats\": {each.size / 40 * 2}, \"count\": {each.owned}}"
  })

  """
    \{"guests": {@guests}, "walkway": {m(@walkway)}, "chair_depth": {m(@chair_depth)},
    "outline": [{corners.map(((x, y)) => pair(x, y)).join(", ")}],
    "kitchen": {door(0, 80 + (h - 160) * @kitchen / 100)}, "exits": [{exits.join(", ")}],
    "pillars": [{pillars.join(", ")}], "dance_floor": {if @has_dance_floor { floor } else { "null" }},
    "tables": [{tables.join(", ")}]}
    """
}

fn stroke(from: Point, to: Point) -> Shape { Shape { corners: [from, to, to, from] } }

fn with_chairs_out(event: Event, table: Table) -> Shape {
  (x, y) = (table.centre.x, table.centre.y)
  match event.storage[table.kind].top {
    :round(diameter) => Shape {
      corners: [table.centre; 4],
      radius: diameter / 2 + event.chair_depth,
    }
    :long(length, width) => {
      (along, across) = (length / 2, width / 2 + event.chair_depth)
      (w, h) = if table.is_turned { (across, along) } else { (along, across) }
      Shape {
        corners: [
          Point { x: x - w, y: y - h },
          Point { x: x + w, y: y - h },
          Point { x: x + w, y: y + h },
          Point { x: x - w, y: y + h },
        ],
      }
    }
  }
}

fn walls_and_fixtures(event: Event) -> List<Shape> {
  corners = event.outline.corners
  var all = List.filled_by(corners.size, i => stroke(corners[i], corners[(i + 1) % corners.size]))
  all += event.pillars
  if event.dance_floor is some(floor) { all.push(floor) }
  all
}

fn expect_right_counts(plan: Plan) {
  event = plan.event
  expect plan.chairs.sum() + plan.shortfall == event.guests
  for index, table in plan.tables {
    seats = event.storage[table.kind].seats
    expect 1 <= plan.chairs[index] <= seats
    if plan.shortfall > 0 { expect plan.chairs[index] == seats }
    expect plan.tables.count(other => other.kind == table.kind) <= event.storage[table.kind].owned
  }
}

fn expect_clear_tables(plan: Plan) {
  event = plan.event
  zones = plan.tables.map(table => with_chairs_out(event, table))
  for index, zone in zones {
    expect model.is_inside(plan.tables[index].centre, event.outline.corners)
    expect (walls_and_fixtures(event) + zones[..index]).all(
      other => gap_between(zone, other) > 59.999
    )

    // The doors are 1.5 m wide, and so is the floor that's kept clear in front of them.
    for each in [event.kitchen] + event.exits {
      expect gap_between(zone, stroke(each.centre, each.centre)) > 750.0
    }
  }
}

// Walks from each table to its door.
fn expect_walkways(plan: Plan, ways: Walkways, doors: [Door]) {
  event = plan.event
  zones = plan.tables.map(table => with_chairs_out(event, table))
  obstacles = walls_and_fixtures(event) + zones
  half_width = F64(event.walkway) / 2.0
  var walked = Set<Int>()
  for index, zone in zones {
    var number = ways.stops[index]
    start = ways.waypoints[number].at
    expect gap_between(stroke(start, start), zone) < half_width + 60.0

    // A path that joins an earlier one needn't be walked again.
    while not walked.has(number) {
      walked.add(number)
      at = ways.waypoints[number].at
      end = if ways.waypoints[number].next is :waypoint(next) {
        ways.waypoints[next].at
      } else {
        at
      }

      expect model.is_inside(at, event.outline.corners)
      expect obstacles.all(other => gap_between(stroke(at, end), other) > half_width - 0.001)
      match ways.waypoints[number].next {
        :waypoint(next) => {
          expect next < number
          number = next
        }
        :door(which) => {
          expect doors[which].width >= event.walkway
          expect model.distance_to_segment(doors[which].centre, at, at) < half_width + 120.0
        }
      }
    }
  }
}

test "in any room, the plan keeps the rules and can be drawn" (room: Room) {
  set_time_limit(120s)
  outcome = search.arrange(event_file.parse(room.file()))
  plan = outcome.plan
  expect_right_counts(plan)
  expect_clear_tables(plan)
  expect_walkways(plan, plan.to_kitchen, [plan.event.kitchen])
  expect_walkways(plan, plan.to_exits, plan.event.exits)
  expect (outcome.chosen?.seated else 0) == plan.chairs.sum()
  expect sheet.svg(outcome).count(`class="chair"`) == plan.chairs.sum()

  // A search that gave up would keep every rule above. With a straight grid of one kind of table,
  // and a walkway between them and all around, a bare room is known to seat this many.
  if room.form == :rectangle
      and room.pillars.is_empty()
      and not room.has_dance_floor
      and room.walkway <= 150 {
    for index, kind in [room.kinds.0, room.kinds.1] {
      pitch = kind.size + 2 * room.chair_depth + room.walkway + 10
      places = max(room.width - 400, 0) / pitch * (max(room.height - 400, 0) / pitch)
      expect plan.chairs.sum()
        >= min(room.guests, min(places, kind.owned) * plan.event.storage[index].seats)
    }
  }
}

// A coordinator who's told that so many can be seated may quote for that many, or for fewer.
test "a room seats the same number, whatever the guest count" (room: Room) {
  set_time_limit(120s)
  capacity = seated(Room { ..room, guests: 300 })
  expect seated(room) == min(room.guests, capacity)
  if capacity > 0 { expect seated(Room { ..room, guests: capacity }) == capacity }
}

fn seated(room: Room) -> Int {
  search.arrange(event_file.parse(room.file())).plan.chairs.sum()
}

test "a room that seats 40 of 300 guests seats 40 of 40" {
  room = Room {
    form: :partition,
    width: 1964,
    height: 600,
    kitchen: 26,
    exit: 0,
    pillars: [Pillar { x: 23, y: 11, size: 2, is_round: false }],
    has_dance_floor: true,
    kinds: (
      Kind { is_round: false, size: 80, owned: 0 },
      Kind { is_round: false, size: 95, owned: 13 },
    ),
    guests: 300,
    walkway: 99,
    chair_depth: 72,
  }

  expect seated(room) == 40 and seated(Room { ..room, guests: 40 }) == 40
}
