// Keeps a way from the kitchen to each exit that isn't counted, because it's narrower than the
// walkway or hard to reach. Such an exit isn't any table's way out, but guests will still run for
// it.
import ./event { Event }
import ./floor { Floor, cell_size }
import ./furniture { Table }
import ./geometry { Shape, are_apart, line }
import ./outline { Door }
import ./reach {
  Doorway, Entrance, aisle_slack, half_width, entrances_with_slack, step_margin, passable_places,
}

// Any step that crosses a line has one of its ends this near to it.
const half_diagonal = cell_size * 3 / 4

// The sides of a door in a slanted wall are rounded, so a gap beside one may seem this much
// narrower.
const rounding = 3

// The grid misses a gap that's only just wide enough, such as a recess that the door fills. So a
// path may be sought that's this much narrower than it has to be.
pub type Squeeze = Int where it == 0 or it == aisle_slack

// What a Plan promises of a squeezed path falls short of the whole width by at most 6 cm.
claim every squeeze: Squeeze { squeeze <= 60 }

pub type Goal =
  // Exits of one width, which is less than the walkway's. The path is as wide as their doors, and
  // goes straight through them.
  | narrow_exits
  // The exit with this index, which is wide enough but hard to reach. The path is as wide as the
  // walkway, and the door is cut out of its wall, so that the path may turn as it goes through.
  | tight_exit(door: Size)

// Where a path of this width can go from the kitchen, on the way to its goal. Even if the path is
// squeezed, any gap that tables leave it has the whole width.
pub type Lane {
  pub readonly goal: Goal,
  pub readonly width: Size,
  pub readonly squeeze: Squeeze,
  pub readonly floor: Floor,  // only what can be reached from the kitchen is open
  pub readonly kitchen: Doorway,
  pub readonly exits: List<Doorway>,
}

pub fn Lane.squeezed_width(self) -> Int { @width - @squeeze }

// How much more room a squeezed path is given by every table, to make up its width.
pub fn Lane.table_margin(self) -> Int {
  // The whole width is left between two tables, and on the way to a narrow exit, beside any one.
  claim 2 * result >= @squeeze
  claim if @goal is :narrow_exits { result >= @squeeze }

  match @goal {
    :narrow_exits => @squeeze

    // With the whole squeeze as a margin, this lane would miss the aisles that walkways use.
    :tight_exit(_) => @squeeze / 2
  }
}

// Between them, these lanes lead to each of the doors that can be reached. All have this width.
pub fn to_narrow_exits(event: Event, doors: [Size], width: Int) -> List<Lane> {
  starts = passable_places(width, event.kitchen, event.obstacles())
  found = narrow_lanes(event, starts, doors, width, 0)
  missed = doors.filter(door => not found.any(lane => lane.exits.any(exit => exit.door == door)))
  if missed.is_empty() { return found }
  found + narrow_lanes(event, starts, missed, width, aisle_slack)
}

// Here and in `has_way`, `used` has the kitchen's ways into the part of the room that's used, if
// any is. A way from that part comes before any other.
pub fn to_tight_exit(event: Event, door: Size, used: Doorway?) -> List<Lane> {
  for starts in [
    used?.asides() else [],
    passable_places(event.walkway, event.kitchen, event.obstacles()),
  ] {
    for squeeze in [0, aisle_slack] {
      found = tight_lanes(event, starts, door, event.walkway, squeeze)
      if not found.is_empty() { return found }
    }
  }

  []
}

// Whether a path of this width reaches an exit from the part that's used, however tight its way is.
pub fn has_way(event: Event, door: Size, used: Doorway?, width: Int) -> Bool {
  starts = used?.asides() else passable_places(event.walkway, event.kitchen, event.obstacles())
  not tight_lanes(event, starts, door, width, aisle_slack).is_empty()
}

// Here and below, `starts` are places in the kitchen door that have the whole width. There's more
// than one lane only if something there splits the room.
fn narrow_lanes(
  event: Event,
  starts: [Int],
  doors: [Size],
  width: Int,
  squeeze: Squeeze,
) -> List<Lane> {
  ground = Ground(event, event.obstacles(), width - squeeze, least_gap: width)
  var lanes = List<Lane>()
  for (kitchen, floor) in ground.parts_from(event.kitchen, starts) {
    var exits = List<Doorway>()
    for door in doors {
      entrances = entrances_with_slack(ground.width, event.exits[door], ground.obstacles, floor)
      if not entrances.is_empty() { exits.push(Doorway { door, entrances }) }
    }

    if exits.is_empty() { continue }
    lanes.push(Lane { goal: :narrow_exits, width, squeeze, floor, kitchen, exits })
  }

  lanes
}

fn tight_lanes(
  event: Event,
  starts: [Int],
  door: Size,
  width: Int,
  squeeze: Squeeze,
) -> List<Lane> {
  exit = event.exits[door]
  obstacles = event.with_exit_opened(event.obstacles(), door)
  least_gap = if exit.is_upright() { width } else { width - rounding }
  var ground = Ground(event, obstacles, width - squeeze, least_gap), lanes = List<Lane>()

  // The path stops just short of the opened door, and doesn't leave the room.
  ground.floor.block(ground.floor.patch(exit.sill(), cell_size))
  for (kitchen, floor) in ground.parts_from(event.kitchen, starts) {
    entrances = ground.unbarred_sill_entrances(exit, floor)
    if entrances.is_empty() { continue }
    exits: List<Doorway> = [Doorway { door, entrances }]
    lanes.push(Lane { goal: :tight_exit(door), width, squeeze, floor, kitchen, exits })
  }

  lanes
}

// The empty room, as it is for a path that's been squeezed to this width. The bars close each gap
// that only the squeeze would let it through.
data Ground { width: Int, obstacles: List<Shape>, bars: List<Shape>, floor: Floor }

fn Ground.new(event: Event, take obstacles: List<Shape>, width: Int, least_gap: Int) -> Ground {
  var floor = reach.floor_among(width, event.outline.bounds(), obstacles), bars = List<Shape>()
  for index, shape in obstacles {
    bars += bars_between(shape, obstacles[..index], width, least_gap)
  }

  block_bars(edit floor, bars)
  Ground { width, obstacles, bars, floor }
}

// The separate parts of the floor that these places in the kitchen door lead to.
fn Ground.parts_from(self, kitchen: Door, starts: [Int]) -> List<(Doorway, Floor)> {
  entrances = entrances_with_slack(@width, kitchen, @obstacles, @floor)
    .filter(entrance => starts.any(start => 2 * (entrance.aside - start).abs() <= cell_size))
  reach.parts_from(entrances, @floor)
}

fn Ground.unbarred_sill_entrances(self, exit: Door, part: Floor) -> List<Entrance> {
  reach.sill_entrances(@width, exit, @obstacles, part).filter(entrance => {
    step = line(exit.offset(entrance.aside, 0), part.position(entrance.cell))
    @bars.all(bar => are_apart(step, bar, 1))
  })
}

// A line across each gap between a shape and others that a path of this width would get through,
// but that's narrower than `least_gap`.
fn bars_between(shape: Shape, others: [Shape], width: Int, least_gap: Int) -> List<Shape> {
  if width >= least_gap { return [] }
  others
    .filter(other => not are_apart(shape, other, least_gap) and are_apart(shape, other, width))
    .map(other => geometry.shortest_link(shape, other))
}

fn block_bars(edit floor: Floor, bars: [Shape]) {
  for bar in bars { floor.block(floor.patch(bar, half_diagonal)) }
}

// What's left of the lane with these tables added. They may shut off some of its exits.
pub fn Lane.past(self, event: Event, tables: [Table]) -> Lane {
  var floor = copy @floor
  zones = tables.map(table => table.zone(event))
  distance = half_width(@squeezed_width()) + @table_margin() + step_margin
  for zone in zones { floor.block(floor.patch(zone, distance)) }

  // A margin that's less than the squeeze isn't enough between a table and anything else.
  if @table_margin() < @squeeze {
    obstacles = event.obstacles()
    for zone in zones {
      block_bars(edit floor, bars_between(zone, obstacles, @squeezed_width(), @width))
    }
  }

  _ = floor.keep_reachable(@kitchen.cells())
  Lane { ..self, floor }
}
