// What the room allows before any table is set out.
import ./event { Event }
import ./floor { Floor }
import ./reach { Doorway, entrances_even_if_flush, half_width }

// A connected part of the floor that the walkway can cover, with its ways to the kitchen and to the
// exits.
pub data Part { floor: Floor, kitchen: Doorway, exits: List<Doorway> }

// Something at the kitchen door may split the room, and so may a tight gap straight in from it.
// Tables stand in just one part. Returns none if no walkway joins the kitchen to an exit.
pub fn used_part(event: Event) -> Part? {
  parts = parts_with_an_exit(event).sorted_by(part => -part.floor.open_cell_count())
  largest = try parts.first()
  if not largest.is_beyond_a_tight_gap() { return largest }

  // A smaller part that's easier to reach is better, unless it's a mere passage.
  nearer = parts.first_where(part => not part.is_beyond_a_tight_gap()) else return largest
  if has_room_for_a_table(event, nearer.floor) { nearer } else { largest }
}

fn parts_with_an_exit(event: Event) -> List<Part> {
  (width, obstacles) = (event.walkway, event.obstacles())
  whole = reach.floor_among(width, event.outline.bounds(), obstacles)
  from_kitchen = entrances_even_if_flush(width, event.kitchen, obstacles, whole)
  var parts = List<Part>()
  for (kitchen, floor) in reach.parts_from(from_kitchen, whole) {
    var exits = List<Doorway>()
    for door, exit in event.exits {
      entrances = entrances_even_if_flush(width, exit, obstacles, floor)
      if not entrances.is_empty() { exits.push(Doorway { door, entrances }) }
    }

    if not exits.is_empty() { parts.push(Part { floor, kitchen, exits }) }
  }

  parts
}

// Whether such a gap lies between it and the kitchen, or between it and every exit.
fn Part.is_beyond_a_tight_gap(self) -> Bool {
  @kitchen.needs_a_run() or @exits.all(exit => exit.needs_a_run())
}

// This goes by a round table that's as wide as the walkway, so that the part that's used doesn't
// depend on what's in storage.
fn has_room_for_a_table(event: Event, floor: Floor) -> Bool {
  var centres = copy floor
  for zone in event.no_table_zones() {
    centres.block(centres.patch(zone, half_width(event.walkway) + event.chair_depth))
  }

  centres.open_cell_count() > 0
}
