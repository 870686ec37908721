// Keeps a way from the kitchen to each exit that isn't counted, because it's narrower than the
// walkway or hard to reach. Such an exit isn't any table's way out, but guests will still run for
// it.
import ./event { Event }
import ./floor { Floor, cell_size }
import ./furniture { Table }
import ./geometry { Shape, are_apart, line }
import ./reach { Doorway, aisle_slack, half_width, spaced_entrances, step_margin, ways_through }

// A door that's narrower than this gets no path.
const narrowest_exit = 500

// Any step that crosses a line has one of its ends this near to it.
const half_diagonal = cell_size * 3 / 4

// The sides of a door in a slanted wall are rounded, so a gap beside one may seem this much
// narrower.
const rounding = 3

pub type Squeeze = Int where it == 0 or it == 60

// Where a path of this width can go from the kitchen. It leads to some narrow exits, whose doors
// are all that wide, or else it's as wide as the walkway, and leads to the exit that's `opened`.
// That door is taken out of its wall, so that the path may turn as it goes through.
//
// The grid misses a gap that's only just wide enough, such as a recess that the door fills. The
// path is then `squeeze` narrower than its width, but any gap that tables leave it still has the
// whole width.
pub type Lane {
  pub readonly width: Size,
  pub readonly squeeze: Squeeze,
  pub readonly opened: Size?,
  pub readonly floor: Floor,  // only what can be reached from the kitchen is open
  pub readonly kitchen: Doorway,
  pub readonly exits: List<Doorway>,
}

pub fn Lane.squeezed_width(self) -> Int { @width - @squeeze }

// Between them, these have each narrow exit that a path as wide as its door can reach, and each
// other exit that the walkway can reach but that isn't counted.
pub fn of_empty_room(event: Event) -> List<Lane> {
  widths =
    event.exits.map(exit => exit.width).filter(width => narrowest_exit <= width < event.walkway)
  var lanes = Set.of(widths).keys().flat_map(width => to_narrow_exits(event, width))
  used = reach.used_part(event)
  for door, exit in event.exits {
    is_counted = used is some(part) and part.exits.any(each => each.door == door)
    if exit.width >= event.walkway and not is_counted {
      lanes += to_wide_exit(event, door, used?.kitchen)
    }
  }

  lanes
}

fn to_narrow_exits(event: Event, width: Int) -> List<Lane> {
  starts = ways_through(width, event.kitchen, event.obstacles())
  doors = List
    .filled_by(event.exits.size, door => Size(door))
    .filter(door => event.exits[door].width == width)
  found = leading_to(event, starts, doors, width, 0)
  missed = doors.filter(door => not found.any(lane => lane.exits.any(exit => exit.door == door)))
  if missed.is_empty() { return found }
  found + leading_to(event, starts, missed, width, aisle_slack)
}

// If the room is split at the kitchen door, a way from the part that's used comes before any other.
fn to_wide_exit(event: Event, door: Size, used: Doorway?) -> List<Lane> {
  for starts in [
    used?.asides() else [],
    ways_through(event.walkway, event.kitchen, event.obstacles()),
  ] {
    for squeeze in [0, aisle_slack] {
      found = leading_to(event, starts, [door], event.walkway, squeeze, opened: door)
      if not found.is_empty() { return found }
    }
  }

  []
}

// Whether that's why an exit isn't counted. `used` has the kitchen's ways into the part of the room
// that's used, if any is.
pub fn is_too_tight(event: Event, door: Size, used: Doorway?) -> Bool {
  exit = event.exits[door]
  starts = used?.asides() else ways_through(event.walkway, event.kitchen, event.obstacles())
  if exit.width < event.walkway or not has_way(event, starts, door, event.walkway) { return false }

  // A door with no straight step through it, but with plenty of room to turn, is just obstructed.
  not (ways_through(event.walkway, exit, event.obstacles()).is_empty()
    and has_way(event, starts, door, event.walkway + aisle_slack))
}

fn has_way(event: Event, starts: [Int], door: Size, width: Int) -> Bool {
  not leading_to(event, starts, [door], width, aisle_slack, opened: door).is_empty()
}

// `starts` are places in the kitchen door that have the whole width. There's more than one lane
// only if something there splits the room.
fn leading_to(
  event: Event,
  starts: [Int],
  doors: [Size],
  width: Int,
  squeeze: Squeeze,
  opened: Size? = none,
) -> List<Lane> {
  squeezed = width - squeeze
  obstacles = event.with_exit_opened(event.obstacles(), opened)
  is_rounded = opened is some(door) and not event.exits[door].is_upright()
  least = if is_rounded { width - rounding } else { width }
  var whole = reach.floor_among(squeezed, event.outline.bounds(), obstacles)
  var bars = List<Shape>()
  var lanes = List<Lane>()
  if squeeze > 0 {
    for index, shape in obstacles {
      bars += too_narrow(shape, obstacles[..index], squeezed, least)
    }
  }

  bar(edit whole, bars)

  // A path stops just short of an opened door, and doesn't leave the room.
  if opened is some(door) {
    whole.block(whole.patch(event.exits[door].sill(), cell_size))
  }

  ways_in = spaced_entrances(squeezed, event.kitchen, obstacles, whole)
    .filter(entrance => starts.any(start => 2 * (entrance.aside - start).abs() <= cell_size))
  for (kitchen, floor) in reach.parts_from(ways_in, whole) {
    exits = doors.filter_map(door => {
      exit = event.exits[door]
      entrances = if opened is none {
        spaced_entrances(squeezed, exit, obstacles, floor)
      } else {
        reach.sill_entrances(squeezed, exit, obstacles, floor).filter(entrance => {
          step = line(exit.offset(entrance.aside, 0), floor.position(entrance.cell))
          bars.all(other => are_apart(step, other, 1))
        })
      }

      if entrances.is_empty() { none } else { Doorway { door, entrances } }
    })

    if not exits.is_empty() {
      lanes.push(Lane { width, squeeze, opened, floor, kitchen, exits })
    }
  }

  lanes
}

// A line across each gap between a shape and others that the squeezed path would get through, and
// the whole one wouldn't.
fn too_narrow(shape: Shape, others: [Shape], squeezed: Int, whole: Int) -> List<Shape> {
  others
    .filter(other => not are_apart(shape, other, whole) and are_apart(shape, other, squeezed))
    .map(other => geometry.shortest_link(shape, other))
}

fn bar(edit floor: Floor, lines: [Shape]) {
  for each in lines { floor.block(floor.patch(each, half_diagonal)) }
}

// What's left of the lane with these tables added. They may shut off some of its exits.
pub fn Lane.past(self, event: Event, tables: [Table]) -> Lane {
  var floor = copy @floor
  zones = tables.map(table => table.zone(event))
  if @opened is none or @squeeze == 0 {
    for zone in zones {
      floor.block(floor.patch(zone, half_width(@squeezed_width()) + @squeeze + step_margin))
    }
  } else {
    // With the whole squeeze as a margin, this lane would miss the aisles that walkways use.
    obstacles = event.obstacles()
    for zone in zones {
      floor.block(floor.patch(zone, half_width(@width) + step_margin))
      bar(edit floor, too_narrow(zone, obstacles, @squeezed_width(), @width))
    }
  }

  _ = floor.keep_reachable(@kitchen.cells())
  Lane { ..self, floor }
}
