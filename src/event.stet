// What the coordinator knows: the room, the guests and the furniture. Lengths are in millimetres.
import ./furniture { Table }
import ./geometry { Point, Shape, are_apart, keep_gap, line }
import ./outline { Door, Outline }

pub type Guests = Int where 1 <= it <= 10_000
pub type Seats = Int where 1 <= it <= 100

// A long table has chairs down its two long sides, and none at its ends.
pub type Top = round(diameter: Size) | long(length: Size, width: Size)

pub data TableKind { top: Top, seats: Seats, owned: u32 }

// A table that the coordinator has placed. If it gives `chairs`, exactly that many guests sit
// there.
pub data FixedTable { table: Table, chairs: Seats? = none, name: Text? = none }

pub data Event {
  title: Text,
  guests: Guests,
  outline: Outline,
  pillars: List<Shape>,
  dance_floor: Shape?,
  kitchen: Door,
  exits: List<Door>,
  storage: List<TableKind>,      // in order of preference
  fixed: List<FixedTable> = [],  // in the order of their numbers
  is_full: Bool = false,         // no tables may be added to the fixed ones
  walkway: Int,                  // the least width of a path
  chair_depth: Size,             // how far a pulled-out chair reaches from the table's edge
  door_clearance: Int,           // how far into the room the floor is kept clear at a door
}

// The margins around the first piece of walkway at a door, which leave room to turn off it.
const door_side_margin = 100
const door_front_margin = 150

pub fn Event.doors(self) -> List<Door> { [@kitchen] + @exits }

// How many tables of a kind aren't among the fixed ones.
pub fn Event.left_in_storage(self, kind: Size) -> Int {
  Int(@storage[kind].owned) - @fixed.count(fixed => fixed.table.kind == kind)
}

pub fn Event.fixed_seats(self) -> Int {
  @fixed.sum(fixed => Int(fixed.chairs else fixed.table.seats(self)))
}

// What the fixed tables would seat, together with all of the others.
pub fn Event.seats_in_storage(self) -> Int {
  var seats = @fixed_seats()
  for kind, stored in @storage { seats += stored.seats * @left_in_storage(kind) }
  seats
}

// The `chairs` of the table with this index in a plan, if it's fixed and gives any.
pub fn Event.given_chairs(self, index: Size) -> Seats? {
  claim if index < @fixed.size { result == @fixed[index].chairs } else { result is none }

  (try @fixed.get(index)).chairs
}

pub fn Event.given_name(self, index: Size) -> Text? { (try @fixed.get(index)).name }

// What nobody can walk through, even in the empty room. The walls come first, in their own order.
pub fn Event.obstacles(self) -> List<Shape> {
  claim @is_listed_in(result)

  var obstacles = @outline.walls() + @pillars
  if @dance_floor is some(floor) { obstacles.push(floor) }
  obstacles
}

// The shapes begin with the walls in their order, and have every pillar and the dance floor.
pub spec fn Event.is_listed_in(self, shapes: [Shape]) -> Bool {
  @outline.is_listed_in(shapes)
    and every pillar in @pillars { shapes.has(pillar) }
    and (@dance_floor is not some(floor) or shapes.has(floor))
}

// Cuts the exit with this index out of its wall. `obstacles` begins with the walls. The
// piece on the kitchen's side takes the wall's place, since the kitchen door may be in it.
pub fn Event.with_exit_opened(self, take obstacles: List<Shape>, exit: Size) -> List<Shape> {
  claim @has_opened(result, obstacles, @exits[exit])

  door = @exits[exit]
  before = line(@outline.corners[door.wall], door.offset(-door.width / 2, 0))
  after = line(door.offset(door.width / 2, 0), @outline.wall_end(door.wall))
  is_kitchen_before = @kitchen.centre.minus(door.centre).dot(door.along) < 0
  var opened = obstacles
  opened[door.wall] = if is_kitchen_before { before } else { after }
  opened.push(if is_kitchen_before { after } else { before })
  opened
}

// All that's missing from the shapes is the door's own width of its wall.
spec fn Event.has_opened(self, opened: [Shape], shapes: [Shape], door: Door) -> Bool {
  (start, end) = (@outline.corners[door.wall], @outline.wall_end(door.wall))
  opened.size > shapes.size
    and every i, shape in shapes { i == door.wall or opened[i] == shape }
    and opened.has(line(start, door.offset(-door.width / 2, 0)))
    and opened.has(line(door.offset(door.width / 2, 0), end))
}

// The floor in front of a door, where people may walk but no furniture may stand.
pub fn Event.door_zone(self, door: Door) -> Shape {
  // It's 10 cm wider than the door on each side. It's as deep as the file asks, and at least 15 cm
  // deeper than the walkway is wide.
  // - `Door.offset`, which turns those lengths into points, is only tested.
  spec half = door.width / 2 + 100
  spec deep = max(@door_clearance, @walkway + 150)
  claim result.radius == 0
    and result.corners[0] == door.offset(-half, 0)
    and result.corners[1] == door.offset(half, 0)
    and result.corners[2] == door.offset(half, deep)
    and result.corners[3] == door.offset(-half, deep)

  side = door.width / 2 + door_side_margin
  depth = max(@door_clearance, @walkway + door_front_margin)
  Shape {
    corners: [
      door.offset(-side, 0),
      door.offset(side, 0),
      door.offset(side, depth),
      door.offset(-side, depth),
    ],
  }
}

// Everything in the empty room that a table and its chairs have to keep clear of.
pub fn Event.no_table_zones(self) -> List<Shape> {
  claim @is_listed_in(result)
  claim result.has(@door_zone(@kitchen))
  claim every exit in @exits { result.has(@door_zone(exit)) }

  @obstacles() + @doors().map(door => @door_zone(door))
}

// No wall or pillar is between the two points.
pub spec fn Event.is_in_sight(self, from: Point, to: Point) -> Bool {
  every other in @outline.walls() + @pillars { keep_gap(line(from, to), other, 1) }
}

// Whether the nearest part of the dance floor is in sight. Unlike a table, the floor may touch a
// thin partition, so being near it isn't enough.
pub fn Event.faces_dance_floor(self, at: Point) -> Bool {
  claim if result {
    @dance_floor is some(floor) and @is_in_sight(at, floor.nearest_to(at))
  }

  edge = @dance_floor.map(shape => shape.nearest_to(at)) else return false
  (@outline.walls() + @pillars).all(other => are_apart(line(at, edge), other, 1))
}
