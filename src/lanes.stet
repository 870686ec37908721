// Keeps a way from the kitchen to each exit that's narrower than the walkway. Such an exit isn't
// any table's way out, but guests will still run for it.
import ./event { Event }
import ./floor { Floor, cell_size }
import ./furniture { Table }
import ./geometry { Shape, are_apart }
import ./reach { Doorway, aisle_slack, spaced_entrances, step_margin }

// A door that's narrower than this gets no path.
const narrowest_exit = 500

// Any step that crosses a line has one of its ends this near to it.
const half_diagonal = cell_size * 3 / 4

pub type Squeeze = Int where it == 0 or it == 60

// Where a path can go from the kitchen to some narrow exits, whose doors are all this wide.
//
// The grid misses a gap that's only just wide enough, such as a recess that the door fills. The
// path is then `squeeze` narrower than the door, and tables keep that much farther from it, so any
// gap that they leave still has the whole width.
pub type Lane {
  pub readonly width: Size,
  pub readonly squeeze: Squeeze,
  pub readonly floor: Floor,  // only what can be reached from the kitchen is open
  pub readonly kitchen: Doorway,
  pub readonly exits: List<Doorway>,
}

pub fn Lane.half_width(self) -> Int { (@width - @squeeze).ceil_div(2) }

// Between them, these have each narrow exit that a path as wide as its door can reach.
pub fn of_empty_room(event: Event) -> List<Lane> {
  widths =
    event.exits.map(exit => exit.width).filter(width => narrowest_exit <= width < event.walkway)
  Set.of(widths).keys().flat_map(width => of_width(event, width))
}

fn of_width(event: Event, width: Int) -> List<Lane> {
  doors = List
    .filled_by(event.exits.size, door => Size(door))
    .filter(door => event.exits[door].width == width)
  found = leading_to(event, doors, width, 0)
  missed = doors.filter(door => not found.any(lane => lane.exits.any(exit => exit.door == door)))
  if missed.is_empty() { found } else { found + leading_to(event, missed, width, aisle_slack) }
}

// There's more than one lane only if something at the kitchen door splits the room.
fn leading_to(event: Event, doors: [Size], width: Int, squeeze: Squeeze) -> List<Lane> {
  narrowed = Event { ..event, walkway: width - squeeze }
  var whole = reach.empty_floor(narrowed), lanes = List<Lane>()
  if squeeze > 0 {
    close_gaps(edit whole, event.obstacles(), narrowed.walkway, width)
  }

  for (kitchen, floor) in reach.parts_from(
    spaced_entrances(narrowed, event.kitchen, whole),
    whole,
  ) {
    exits = doors
      .map(door => Doorway {
        door,
        entrances: spaced_entrances(narrowed, event.exits[door], floor),
      })
      .filter(exit => not exit.entrances.is_empty())
    if not exits.is_empty() { lanes.push(Lane { width, squeeze, floor, kitchen, exits }) }
  }

  lanes
}

// Bars the gaps between obstacles that the squeezed path would get through, and the whole one
// wouldn't.
fn close_gaps(edit floor: Floor, obstacles: [Shape], squeezed: Int, whole: Int) {
  for index, a in obstacles {
    for b in obstacles[..index] {
      if not are_apart(a, b, whole) and are_apart(a, b, squeezed) {
        floor.block(floor.patch(geometry.shortest_link(a, b), half_diagonal))
      }
    }
  }
}

// What's left of the lane with these tables added. They may shut off some of its exits.
pub fn Lane.past(self, event: Event, tables: [Table]) -> Lane {
  var floor = copy @floor
  for table in tables {
    floor.block(floor.patch(table.zone(event), @half_width() + @squeeze + step_margin))
  }

  _ = floor.keep_reachable(@kitchen.cells())
  Lane { ..self, floor }
}
