// Plans generated rooms, and holds each plan to the rules in NOTES.md. The measuring is done by the
// model, with none of the program's geometry.
import random
import ./access { Access }
import ./empty_room { lanes_to_keep }
import ./event { Event, FixedTable, TableKind }
import ./event_file
import ./geometry { Point, Shape }
import ./model { gap_between, stroke, walls_and_fixtures, with_chairs_out }
import ./outline { Door }
import ./plan { Plan, Walkways }
import ./reach { doorstep_of }
import ./refusals
import ./rooms { BackExit, DoorPost, Kind, Pillar, Room }
import ./samples
import ./search
import ./sheet
import ./survey { Survey }
import ./furniture { Table }

fn expect_right_counts(plan: Plan) {
  event = plan.event
  expect plan.chairs.sum() + plan.shortfall == event.guests
  expect plan.tables[..event.fixed.size] == event.fixed.map(fixed => fixed.table)
  for index, table in plan.tables {
    whole = Int(event.storage[table.kind].seats)
    seats = if table.sides == :both { whole } else { whole - whole / 2 }
    expect 1 <= plan.chairs[index] <= seats
    if index < event.fixed.size and event.fixed[index].chairs is some(given) {
      expect plan.chairs[index] == given
    } else if plan.shortfall > 0 {
      expect plan.chairs[index] == seats
    }

    expect plan.tables.count(other => other.kind == table.kind) <= event.storage[table.kind].owned
  }
}

fn expect_clear_tables(plan: Plan) {
  event = plan.event
  zones = plan.tables.map(table => with_chairs_out(event, table))
  for index, zone in zones {
    expect model.is_inside(plan.tables[index].centre, event.outline.corners)
    expect (walls_and_fixtures(event) + zones[..index]).all(
      other => gap_between(zone, other) > 59.999
    )

    for door in [event.kitchen] + event.exits {
      // On a slant, the two sets of corners may be rounded a millimetre apart in x and in y.
      rounding = if door.along.x == 0 or door.along.y == 0 { 0.001 } else { 1.42 }
      expect gap_between(zone, model.clear_floor(event, door)) > 60.0 - rounding
    }
  }
}

fn in_the_way(plan: Plan) -> List<Shape> {
  walls_and_fixtures(plan.event) + plan.tables.map(table => with_chairs_out(plan.event, table))
}

// Walks from a point to the front of a door, and straight out through it, `aside` from its middle.
fn expect_way_through(
  event: Event,
  width: Int,
  obstacles: [Shape],
  at: Point,
  door: Door,
  aside: Int,
) {
  half_width = F64(width) / 2.0
  sill = model.from_door(event.outline.corners, door.centre, aside, 0)
  expect F64(aside.abs()) + half_width <= F64(door.width) / 2.0
  far_in = model.from_door(event.outline.corners, door.centre, aside, 200_000)
  expect model.distance_to_segment(sill, at, at) < half_width + 120.0
    or model.distance_to_segment(at, sill, far_in) < 0.001

  // event.tests compares the doorstep with the model's.
  front = doorstep_of(width, door, aside)
  expect obstacles.all(other => gap_between(stroke(at, front), other) > half_width - 0.001)

  // All that's in the way is the wall that the door is in.
  met = obstacles.filter(other => gap_between(stroke(front, sill), other) < half_width - 0.001)
  expect met.size == 1 and gap_between(stroke(door.centre, door.centre), met[0]) < 1.0
}

// Walks every leg, and so from any waypoint out through one of the doors.
fn expect_clear_legs(event: Event, width: Int, obstacles: [Shape], ways: Walkways, doors: [Door]) {
  half_width = F64(width) / 2.0
  for number, waypoint in ways.waypoints {
    expect model.is_inside(waypoint.at, event.outline.corners)
    match waypoint.next {
      :waypoint(next) => {
        leg = stroke(waypoint.at, ways.waypoints[next].at)
        expect next < number
        expect obstacles.all(other => gap_between(leg, other) > half_width - 0.001)
      }
      :door(which, aside) =>
        expect_way_through(event, width, obstacles, waypoint.at, doors[which], aside)
    }
  }
}

fn expect_walkways(plan: Plan, ways: Walkways, doors: [Door]) {
  expect_clear_legs(plan.event, plan.event.walkway, in_the_way(plan), ways, doors)
  stretches = plan.tables.flat_map(table => model.stretches(plan.event, table))
  for index, stretch in stretches {
    start = ways.waypoints[ways.stops[index]].at
    expect gap_between(stroke(start, start), stretch) < F64(plan.event.walkway) / 2.0 + 60.0
  }
}

// Whatever the survey reaches in the empty room, a path still reaches among the tables.
fn expect_nothing_shut_off(plan: Plan, survey: Survey) {
  if plan.tables.is_empty() { return }
  event = plan.event
  half_width = F64(event.walkway) / 2.0
  expect_clear_legs(event, event.walkway, in_the_way(plan), plan.thoroughfares, [event.kitchen])
  places = plan.thoroughfares.waypoints.map(waypoint => waypoint.at)
  doorways = Access.of_empty_room(event)?.exits else panic("a plan with tables has a way out")
  for index, exit in event.exits {
    if not survey.reaches_door(exit) { continue }

    // The program may choose which part of the door to use.
    found = doorways.find_where(each => each.door == index) else panic("an exit was missed")
    stop = places[plan.thoroughfares.stops[found]]
    entrance = doorways[found].entrances.first_where(each => {
      front = doorstep_of(event.walkway, exit, each.aside)
      (model.distance_to_segment(stop, front, front) < 110.0 or each.run?.end == stop)
        and event.obstacles().all(other => gap_between(stroke(stop, front), other) >= half_width)
    }) else panic("there's no path")

    expect_way_through(event, event.walkway, in_the_way(plan), stop, exit, entrance.aside)
  }

  if event.dance_floor is some(floor) and survey.reaches_dance_floor() {
    middle = floor.bounds().centre()
    walls = walls_and_fixtures(Event { ..event, pillars: [], dance_floor: none })
    expect places.any(at => {
      gap_between(stroke(at, at), floor) < half_width + 60.0
        and walls.all(wall => gap_between(stroke(at, middle), wall) > 0.0)
    })
  }
}

// Each narrow exit that the survey reaches at its own width still has a path that wide.
fn expect_narrow_exits_open(plan: Plan) {
  if plan.tables.is_empty() { return }
  event = plan.event
  for index, exit in event.exits {
    width = exit.width
    if not (500 <= width < event.walkway and Survey.at_width(event, width).reaches_door(exit)) {
      continue
    }

    found = lanes_to_keep(event).find_where(lane => lane.exits.any(each => each.door == index))
    ways = plan.lanes[found else panic("a narrow exit was missed")]
    expect_clear_legs(event, width, in_the_way(plan), ways, [event.kitchen])
    front = doorstep_of(width, exit, 0)
    nearest = ways.waypoints.min_by(each => model.distance_to_segment(each.at, front, front))
      else panic("there's no path")
    expect_way_through(event, width, in_the_way(plan), nearest.at, exit, 0)
  }
}

// What anyone could seat with squared paper: one kind of table on a straight grid, less the places
// that are out of reach or have no walkway all around them. Such tables can't be in anyone's way.
// Fixed tables may be, so the survey has to go around them, and their own seats aren't counted.
fn seats_on_a_grid(event: Event, empty_room: Survey) -> Int {
  if not event.exits.any(exit => empty_room.reaches_door(exit)) { return 0 }
  fixed = walls_and_fixtures(with_fixed_as_pillars(event))
  door_zones = ([event.kitchen] + event.exits).map(door => model.clear_floor(event, door))
  aisle = event.walkway + 100
  far = event.outline.bounds().high
  var most = 0
  for kind, stored in event.storage {
    for is_turned in [false, true] {
      sample = Table { kind, centre: Point { x: 0, y: 0 }, is_turned }
      half = with_chairs_out(event, sample).bounds().high
      var places = 0
      for x in aisle + half.x..far.x by 2 * half.x + aisle {
        for y in aisle + half.y..far.y by 2 * half.y + aisle {
          zone = with_chairs_out(event, Table { ..sample, centre: Point { x, y } })
          is_free = empty_room.reaches(Point { x, y })
            and fixed.all(other => gap_between(zone, other) > F64(aisle - 1))
            and door_zones.all(other => gap_between(zone, other) > F64(aisle / 2))

          if is_free { places += 1 }
        }
      }

      left = Int(stored.owned) - event.fixed.count(entry => entry.table.kind == kind)
      most = max(most, min(places, left) * stored.seats)
    }
  }

  most
}

fn with_fixed_as_pillars(event: Event) -> Event {
  Event {
    ..event,
    pillars: event.pillars + event.fixed.map(fixed => with_chairs_out(event, fixed.table)),
  }
}

pub fn measured_plan(room: Room) -> Plan { measured_plan_for(room.event()) }

// Plans an event, and holds the plan to the rules.
pub fn measured_plan_for(event: Event) -> Plan {
  outcome = search.arrange(event)
  plan = outcome.plan
  expect_right_counts(plan)
  expect_clear_tables(plan)
  expect_walkways(plan, plan.to_kitchen, [plan.event.kitchen])
  expect_walkways(plan, plan.to_exits, plan.event.exits)
  empty_room = Survey(plan.event)
  expect_nothing_shut_off(plan, empty_room)
  expect_narrow_exits_open(plan)
  is_added_to = plan.tables.size > event.fixed.size
  expect outcome.chosen?.seated == if is_added_to { plan.chairs.sum() } else { none }
  expect sheet.svg(outcome).count(`class="chair"`) == plan.chairs.sum()
  around_fixed = if event.fixed.is_empty() {
    empty_room
  } else {
    Survey(with_fixed_as_pillars(event))
  }

  expect plan.chairs.sum()
    >= min(event.guests, event.fixed_seats() + seats_on_a_grid(event, around_fixed))
  plan
}

test "in any room, the plan keeps the rules and can be drawn" (room: Room) {
  set_time_limit(120s)
  plan = measured_plan(room)

  // A search that gave up would keep every rule above. With a straight grid of one kind of table,
  // and a walkway between them and all around, a bare room is known to seat this many.
  if room.form == :rectangle
      and room.pillars.is_empty()
      and room.door_post is none
      and room.dance_floor is none
      and room.walkway <= 150 {
    for index, kind in [room.kinds.0, room.kinds.1] {
      pitch = kind.size + 2 * room.chair_depth + room.walkway + 10
      places = max(room.width - 400, 0) / pitch * (max(room.height - 400, 0) / pitch)
      expect plan.chairs.sum()
        >= min(room.guests, min(places, kind.owned) * plan.event.storage[index].seats)
    }
  }
}

test "wherever a post stands at a double door, what's left of the door is used" (
  room: Room,
  post: DoorPost,
) {
  set_time_limit(120s)
  _ = measured_plan(Room { ..room, doors: :double, door_post: post })
}

test "nobody is boxed in at a banquet of long tables" {
  expect measured_plan_for(event_file.parse(samples.banquet_with_stage())).shortfall == 0
}

test "in any room, every stretch of a very long table has its paths" {
  set_time_limit(120s)
  seed = each(0..24)
  var event = Room.crowded(seed).event()
  length = [3010, 4500, 6000, 7000, 9010, 10_000][seed % 6]
  event.storage[0] = TableKind { top: :long(length, 900), seats: length / 600 * 2, owned: 20 }
  _ = measured_plan_for(event)
}

test "a crowded room leaves a way to a narrow exit at the back" {
  set_time_limit(120s)
  seed = each(0..24)
  back_exit = BackExit { x: seed * 37 % 101, width: 70 + seed }
  _ = measured_plan(Room { ..Room.crowded(seed), walkway: 95 + seed, back_exit })
}

// In these, the floor touches the partition, and tables once shut it off.
test "a crowded room leaves a way to the dance floor on its own side of a wall" {
  expect measured_plan(Room.crowded(each(181, 276))).shortfall > 0
}

// A coordinator who's told that so many can be seated may quote for that many, or for fewer.
test "a room seats the same number, whatever the guest count" (room: Room) {
  set_time_limit(480s)
  capacity = Room { ..room, guests: 300 }.seated()
  expect room.seated() == min(room.guests, capacity)
  if capacity > 0 {
    expect Room { ..room, guests: capacity }.seated() == capacity
  }
}

test "a room that seats 32 of 300 guests seats 32 of 32" {
  room = Room {
    form: :partition,
    width: 1964,
    height: 600,
    kitchen: 26,
    exit: 0,
    pillars: [Pillar { x: 23, y: 11, size: 2, is_round: false }],
    dance_floor: :middle,
    kinds: (
      Kind { is_round: false, size: 80, owned: 0 },
      Kind { is_round: false, size: 95, owned: 13 },
    ),
    guests: 300,
    walkway: 99,
    chair_depth: 72,
  }

  expect room.seated() == 32 and Room { ..room, guests: 32 }.seated() == 32
}

// Here, a search that let the guest count steer its choice of lattice would fall short.
test "a room that seats 92 of 300 guests seats 92 of 92" {
  room = Room.crowded(18)
  expect room.seated() == 92 and Room { ..room, guests: 92 }.seated() == 92
}

test "around fixed tables, a crowded room keeps the rules, and seats the same whatever the guest count" {
  set_time_limit(300s)
  seed = each(0..24)
  event = rooms.with_some_fixed(Room.crowded(seed).event(), seed)
  capacity = measured_plan_for(event).chairs.sum()
  fewest = event.fixed.sum(fixed => Int(fixed.chairs else 1))
  for guests in [capacity, (capacity + fewest) / 2, fewest] {
    if guests > 0 {
      expect measured_plan_for(Event { ..event, guests }).shortfall == 0
    }
  }
}

test "a table with a walkway all around it may be fixed, and one that's too near may not" {
  seed = each(0..24)
  event = Room.crowded(seed).event()
  survey = Survey(event)
  has_way_out = event.exits.any(exit => survey.reaches_door(exit))
  others = walls_and_fixtures(event)
    + ([event.kitchen] + event.exits).map(door => model.clear_floor(event, door))
  var rng = random.new(seed)
  for _ in 0..30 {
    table = rooms.any_table(event, edit rng)
    gaps = others.map(other => gap_between(with_chairs_out(event, table), other))
    refusal = refusals.first(Event { ..event, fixed: [FixedTable { table }] })
    if not model.is_inside(table.centre, event.outline.corners) or gaps.any(gap => gap < 58.0) {
      expect refusal is not none
    } else if has_way_out
        and survey.reaches(table.centre)
        and gaps.all(gap => gap > F64(event.walkway + 60)) {
      expect refusal is none
    }
  }
}

test "a fixed table shuts off a door only if it leaves no way through any part of it" {
  set_time_limit(120s)
  var event = event_file.parse(samples.post_at_wide_door(each(false, true), []))
  var rng = random.new(each(0..20))
  post = Point { x: rng.between(95, 130) * 10, y: rng.between(750, 790) * 10 }
  event.pillars = [Shape { corners: [post; 4], radius: rng.between(5, 20) * 10 }]
  if rng.chance(0.5) {
    event.exits.push(
      event.outline.door_at(Point { x: 7000, y: 0 }, 800) else panic("the door fits")
    )
  }

  // One table is in front of the post, and the other is beside the door.
  for (x, y) in [(321, 690), (171, 400)] {
    centre = Point { x: rng.between(x, x + 50) * 10, y: rng.between(y - 60, y + 39) * 10 }
    event.fixed.push(FixedTable { table: Table { kind: 0, centre } })
    refusal = refusals.first(event) else continue
    if refusal.reason.starts_with("shuts off") {
      expect not Survey(with_fixed_as_pillars(event)).reaches_door(event.exits[0])
    }

    _ = event.fixed.pop()
  }

  _ = measured_plan_for(Event { ..event, guests: 40 })
}
