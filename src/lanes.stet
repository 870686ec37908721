// Keeps a way from the kitchen to each exit that's narrower than the walkway. Such an exit isn't
// any table's way out, but guests will still run for it.
import ./event { Event }
import ./floor { Floor }
import ./furniture { Table }
import ./reach { Entrance, entrances, step_margin }

// A door that's narrower than this gets no path.
const narrowest_exit = 500

// Where a path can go from the kitchen to some narrow exits, whose doors are all this wide.
pub type Lane {
  pub readonly width: Int,
  pub readonly floor: Floor,  // only what can be reached from the kitchen is open
  pub readonly kitchen: Entrance,
  pub readonly exits: List<Entrance>,
}

// Between them, these have each narrow exit that a path as wide as its door can reach.
pub fn of_empty_room(event: Event) -> List<Lane> {
  widths =
    event.exits.map(exit => exit.width).filter(width => narrowest_exit <= width < event.walkway)
  Set.of(widths).keys().flat_map(width => of_width(event, width))
}

// There's more than one lane only if something at the kitchen door splits the room.
fn of_width(event: Event, width: Int) -> List<Lane> {
  narrowed = Event { ..event, walkway: width }
  var lanes = List<Lane>()
  for (kitchen, floor) in reach.parts_from_kitchen(narrowed, reach.empty_floor(narrowed)) {
    var exits = List<Entrance>()
    for index, exit in event.exits {
      if exit.width != width { continue }
      if entrances(narrowed, exit, index, floor).first() is some(entrance) { exits.push(entrance) }
    }

    if not exits.is_empty() { lanes.push(Lane { width, floor, kitchen, exits }) }
  }

  lanes
}

// What's left of the lane with these tables added, or none if they shut off one of its exits.
pub fn Lane.past(self, event: Event, tables: [Table]) -> Lane? {
  var floor = copy @floor
  for table in tables {
    floor.block(floor.patch(table.zone(event), @width.ceil_div(2) + step_margin))
  }

  floor.keep_reachable(@kitchen.cell)
  if not @exits.all(exit => floor.is_open(exit.cell)) { return none }
  Lane { ..self, floor }
}
