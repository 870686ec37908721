// What the room allows before any table is set out: which part of it is used, which exits count as
// ways out, why the others don't, and which lanes are kept open to those.
import ./event { Event }
import ./floor { Floor }
import ./lanes { Lane }
import ./outline { Door }
import ./reach { Doorway, aisle_slack, entrances_even_if_flush, half_width, passable_places }

// A door that's narrower than this gets no lane.
const narrowest_exit = 500

// A connected part of the floor that the walkway can cover, with its ways to the kitchen and to the
// exits.
pub data Part { floor: Floor, kitchen: Doorway, exits: List<Doorway> }

// Something at the kitchen door may split the room, and so may a tight gap straight in from it.
// Tables stand in just one part. Returns none if no walkway joins the kitchen to an exit.
pub fn used_part(event: Event) -> Part? {
  parts = parts_with_an_exit(event).sorted_by(part => -part.floor.open_cell_count())
  largest = try parts.first()
  if not largest.is_beyond_a_tight_gap() { return largest }

  // A smaller part that's easier to reach is better, unless it's a mere passage.
  nearer = parts.first_where(part => not part.is_beyond_a_tight_gap()) else return largest
  if has_room_for_a_table(event, nearer.floor) { nearer } else { largest }
}

fn parts_with_an_exit(event: Event) -> List<Part> {
  (width, obstacles) = (event.walkway, event.obstacles())
  whole = reach.floor_among(width, event.outline.bounds(), obstacles)
  from_kitchen = entrances_even_if_flush(width, event.kitchen, obstacles, whole)
  var parts = List<Part>()
  for (kitchen, floor) in reach.parts_from(from_kitchen, whole) {
    var exits = List<Doorway>()
    for door, exit in event.exits {
      entrances = entrances_even_if_flush(width, exit, obstacles, floor)
      if not entrances.is_empty() { exits.push(Doorway { door, entrances }) }
    }

    if not exits.is_empty() { parts.push(Part { floor, kitchen, exits }) }
  }

  parts
}

// Whether such a gap lies between it and the kitchen, or between it and every exit.
fn Part.is_beyond_a_tight_gap(self) -> Bool {
  @kitchen.needs_a_run() or @exits.all(exit => exit.needs_a_run())
}

// This goes by a round table that's as wide as the walkway, so that the part that's used doesn't
// depend on what's in storage.
fn has_room_for_a_table(event: Event, floor: Floor) -> Bool {
  var centres = copy floor
  for zone in event.no_table_zones() {
    centres.block(centres.patch(zone, half_width(event.walkway) + event.chair_depth))
  }

  centres.open_cell_count() > 0
}

// An exit counts if the walkway reaches it in the part that's used. These are the others' indexes.
fn uncounted_exits(event: Event, used: Part?) -> List<Size> {
  List
    .filled_by(event.exits.size, door => Size(door))
    .filter(door => used is not some(part) or part.exits.all(exit => exit.door != door))
}

// Between them, these have each narrow exit that a path as wide as its door can reach, and each
// other exit that the walkway can reach but that isn't counted.
pub fn lanes_to_keep(event: Event) -> List<Lane> {
  used = used_part(event)
  var narrow_by_width = Map<Int, List<Size>>(), tight = List<Lane>()
  for door in uncounted_exits(event, used) {
    exit = event.exits[door]
    if not is_narrow(event, exit) {
      tight += lanes.to_tight_exit(event, door, used?.kitchen)
    } else if exit.width >= narrowest_exit {
      narrow_by_width.get_or_insert(exit.width, []).push(door)
    }
  }

  narrow_by_width.entry_list()
      .flat_map(entry => lanes.to_narrow_exits(event, entry.value, entry.key))
    + tight
}

pub type Problem =
  | narrow      // The door is narrower than the walkway.
  | obstructed  // No part of it has a clear step straight through.
  | too_tight   // The walkway reaches it, but with too little to spare.
  | cut_off     // The door itself is fine, but the walkway doesn't reach it.

// `exits` has each exit that isn't counted, by its index. There's a way out if any exit is.
pub data DoorProblems { has_way_out: Bool, kitchen: Problem?, exits: List<(Size, Problem)> }

pub fn door_problems(event: Event) -> DoorProblems {
  used = used_part(event)
  DoorProblems {
    has_way_out: used is not none,
    kitchen: problem_at(event, event.kitchen),
    exits: uncounted_exits(event, used).map(door => (door, why_uncounted(event, used, door))),
  }
}

fn why_uncounted(event: Event, used: Part?, door: Size) -> Problem {
  problem = problem_at(event, event.exits[door]) else Problem.cut_off
  if problem == :narrow or not lanes.has_way(event, door, used?.kitchen, event.walkway) {
    return problem
  }

  // A door with no straight step through it, but with plenty of room to turn, is just obstructed.
  with_slack = event.walkway + aisle_slack
  if problem == :obstructed and lanes.has_way(event, door, used?.kitchen, with_slack) {
    return problem
  }

  :too_tight
}

// What's wrong at the door itself, whatever the rest of the room is like.
fn problem_at(event: Event, door: Door) -> Problem? {
  if is_narrow(event, door) { return :narrow }
  if passable_places(event.walkway, door, event.obstacles()).is_empty() { return :obstructed }
  none
}

fn is_narrow(event: Event, door: Door) -> Bool { door.width < event.walkway }
