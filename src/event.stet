// What the coordinator knows: the room, the guests and the furniture. Lengths are in millimetres.
import ./geometry { Point, Shape, are_apart, line }
import ./outline { Door, Outline }

pub type Guests = Int where 1 <= it <= 10_000
pub type Seats = Int where 1 <= it <= 100

// A long table has chairs down its two long sides, and none at its ends.
pub type Top = round(diameter: Int) | long(length: Int, width: Int)

pub data TableKind { top: Top, seats: Seats, owned: u32 }

pub data Event {
  title: Text,
  guests: Guests,
  outline: Outline,
  pillars: List<Shape>,
  dance_floor: Shape?,
  kitchen: Door,
  exits: List<Door>,
  storage: List<TableKind>,  // in order of preference
  walkway: Int,              // the least width of a path
  chair_depth: Int,          // how far a pulled-out chair reaches from the table's edge
  door_clearance: Int,       // how far into the room the floor is kept clear at a door
}

// The margins around the first piece of walkway at a door, which leave room to turn off it.
const door_side_margin = 100
const door_front_margin = 150

pub fn Event.doors(self) -> List<Door> { [@kitchen] + @exits }

pub fn Event.seats_in_storage(self) -> Int { @storage.sum(kind => kind.seats * kind.owned) }

// What nobody can walk through, even in the empty room. The walls come first, in their own order.
pub fn Event.obstacles(self) -> List<Shape> {
  var obstacles = @outline.walls() + @pillars
  if @dance_floor is some(floor) { obstacles.push(floor) }
  obstacles
}

// The floor in front of a door, where people may walk but no furniture may stand.
pub fn Event.door_zone(self, door: Door) -> Shape {
  side = door.width / 2 + door_side_margin
  depth = max(@door_clearance, @walkway + door_front_margin)
  Shape {
    corners: [
      door.offset(-side, 0),
      door.offset(side, 0),
      door.offset(side, depth),
      door.offset(-side, depth),
    ],
  }
}

// Everything fixed that a table and its chairs have to keep clear of.
pub fn Event.no_table_zones(self) -> List<Shape> {
  @obstacles() + @doors().map(door => @door_zone(door))
}

// Where a path through this door has come far enough in to be clear of the door's wall.
pub fn Event.doorstep(self, door: Door) -> Point { door.offset(0, @walkway / 2 + 10) }

// Whether a path of the required width can come straight in through the middle of this door.
// `obstacles` begins with the walls.
pub fn Event.can_pass(self, door: Door, obstacles: [Shape]) -> Bool {
  if door.width < @walkway { return false }
  way_in = line(door.centre, @doorstep(door))
  for index, obstacle in obstacles {
    if index != door.wall and not are_apart(way_in, obstacle, @walkway.ceil_div(2)) { return false }
  }

  true
}
