// Rooms for the tests to generate. Each is written out as an event file, and read as a user's is.
import random
import ./event { Event, FixedTable, Seats }
import ./event_file
import ./furniture { Sides, Table }
import ./geometry { Point, point }
import ./outline { Outline }
import ./refusals
import ./samples
import ./search

// Lengths are in centimetres, and places in hundredths of the room's width and height.
pub type Side = Int where 600 <= it <= 2200
pub type Share = Int where 0 <= it <= 100
pub type Thickness = Int where 1 <= it <= 250
pub type WalkwayWidth = Int where 50 <= it <= 160
pub type ChairDepth = Int where 40 <= it <= 100
pub type DoorWidth = Int where 70 <= it <= 240
pub type Clearance = Int where 0 <= it <= 300
pub type TopSize = Int where 80 <= it <= 300
pub type Party = Int where 1 <= it <= 300
pub type Owned = Int where 0 <= it <= 40

// A partition is a wall, 1 cm thick, that comes part of the way down from the top.
pub type Form = rectangle | l_shape | cut_corner | partition
pub data Pillar { x: Share, y: Share, size: Thickness, is_round: Bool }
pub data Kind { is_round: Bool, size: TopSize, owned: Owned }

// The width of the kitchen door and the first exit. A tight one is just as wide as the walkway.
pub type Doors = usual | tight | double

// The back is the upper left quarter of the room, which tables can easily shut off. A dance floor
// there touches the partition, if there is one.
pub type DanceFloor = middle | round | at_the_back
pub data BackExit { x: Share, width: DoorWidth }

// A post that stands in, or just in front of, each door in an upright wall. It's `aside` from the
// door's middle.
pub type Aside = Int where -100 <= it <= 100
pub type Inward = Int where 0 <= it <= 100
pub data DoorPost { aside: Aside, inward: Inward, is_round: Bool }

pub data Room {
  form: Form,
  width: Side,
  height: Side,
  kitchen: Share,
  exit: Share,
  doors: Doors = :usual,
  back_exit: BackExit? = none,
  door_clearance: Clearance = 150,
  door_post: DoorPost? = none,
  pillars: List<Pillar>,
  dance_floor: DanceFloor?,
  kinds: (Kind, Kind),
  guests: Party,
  walkway: WalkwayWidth,
  chair_depth: ChairDepth,
}

// A room with more guests and tables than are likely to fit. A test's own inputs lean toward small
// numbers, and so toward rooms that are tiny or half empty, but these are spread evenly.
pub fn Room.crowded(seed: Int) -> Room {
  var rng = random.new(seed)
  back_exit = BackExit { x: rng.between(0, 100), width: rng.between(70, 240) }
  dance_floor = DanceFloor.all[rng.below(3)]
  var pillars = List<Pillar>()
  for _ in 0..rng.below(6) {
    (x, y) = (rng.between(0, 100), rng.between(0, 100))
    pillars.push(Pillar { x, y, size: rng.between(1, 150), is_round: rng.chance(0.5) })
  }

  Room {
    form: Form.all[rng.below(4)],
    width: rng.between(900, 2200),
    height: rng.between(900, 2200),
    kitchen: rng.between(0, 100),
    exit: rng.between(0, 100),
    doors: Doors.all[rng.below(3)],
    back_exit: if rng.chance(0.5) { back_exit } else { none },
    door_clearance: rng.between(0, 300),
    pillars,
    dance_floor: if rng.chance(0.75) { dance_floor } else { none },
    kinds: (Kind.plentiful(edit rng), Kind.plentiful(edit rng)),
    guests: 300,
    walkway: rng.between(50, 150),
    chair_depth: rng.between(40, 100),
  }
}

fn Kind.plentiful(edit rng: random.Rng) -> Kind {
  Kind { is_round: rng.chance(0.5), size: rng.between(80, 260), owned: rng.between(5, 40) }
}

fn m(centimetres: Int) -> Text { "{centimetres / 100}.{(centimetres % 100).zero_pad(2)}" }
fn pair(x: Int, y: Int) -> Text { "[{m(x)}, {m(y)}]" }

fn sized(is_round: Bool, length: Int, width: Int) -> Text {
  if is_round { "\"diameter\": {m(length)}" } else { "\"size\": {pair(length, width)}" }
}

fn fixture(x: Int, y: Int, size: Str) -> Text { "\{\"at\": {pair(x, y)}, {size}}" }
fn door(x: Int, y: Int, width: Int) -> Text { "\{\"at\": {pair(x, y)}, \"width\": {m(width)}}" }

// The middle of a door in a wall of this length. Its sides stay 5 cm from the corners.
fn door_place(length: Int, width: Int, share: Share) -> Int {
  margin = width / 2 + 5
  margin + (length - 2 * margin) * share / 100
}

fn Room.file(self, width: Int) -> Text {
  (w, h) = (width, @height)
  top_right: List<(Int, Int)> = match @form {
    :rectangle => [(w, h)]
    :l_shape => [(w, h / 2), (w / 2, h / 2), (w / 2, h)]
    :cut_corner => [(w, h / 2), (w / 2, h)]
    :partition => [(w, h), (w / 2 + 1, h), (w / 2 + 1, h / 2), (w / 2, h / 2), (w / 2, h)]
  }

  corners = [(0, h), (0, 0), (w, 0)] + top_right
  door_width: Int = match @doors {
    :usual => 150
    :tight => @walkway
    :double => 240
  }

  kitchen = door(0, door_place(h, door_width, @kitchen), door_width)
  var exits: List<Text> = [door(door_place(w, door_width, @exit), 0, door_width)]
  if @form == :cut_corner { exits.push(door(w * 3 / 4, h * 3 / 4, door_width)) }
  if @back_exit is some(back) {
    exits.push(door(door_place(w / 2, back.width, back.x), h, back.width))
  }

  // These stay in the lower half, which every form has.
  var pillars = @pillars.first_items(5).map(each => {
    (x, y) = (1 + (w - 2) * each.x / 100, 1 + (h / 2 - 2) * each.y / 100)
    fixture(x, y, sized(each.is_round, each.size, each.size))
  })

  if @door_post is some(post) {
    var places: List<(Int, Int)> = [
      (post.inward, door_place(h, door_width, @kitchen) + post.aside),
      (door_place(w, door_width, @exit) + post.aside, post.inward),
    ]

    if @back_exit is some(back) {
      places.push((min(door_place(w / 2, back.width, back.x) + post.aside, w / 2), h - post.inward))
    }

    for (x, y) in places {
      pillars.push(fixture(x.clamp(0, w), y.clamp(0, h), sized(post.is_round, 20, 20)))
    }
  }

  floor: Text = match @dance_floor {
    none => "null"
    some(:middle) => fixture(w / 3, h / 3, sized(false, w / 4, h / 4))
    some(:round) => fixture(w / 3, h / 3, sized(true, min(w, h) / 3, 0))
    some(:at_the_back) => fixture(w / 2 - 100, h - 100, sized(false, 200, 200))
  }

  tables = [@kinds.0, @kinds.1].map(each => {
    "\{{sized(each.is_round, each.size, 75)}, \"seats\": {each.size / 40 * 2}, \"count\": {each.owned}}"
  })

  """
    \{"guests": {@guests}, "walkway": {m(@walkway)}, "chair_depth": {m(@chair_depth)},
    "outline": [{corners.map(((x, y)) => pair(x, y)).join(", ")}],
    "kitchen": {kitchen}, "exits": [{exits.join(", ")}], "door_clearance": {m(@door_clearance)},
    "pillars": [{pillars.join(", ")}], "dance_floor": {floor}, "tables": [{tables.join(", ")}]}
    """
}

pub fn Room.source(self) -> Text { @file(@width) }
pub fn Room.event(self) -> Event { event_file.parse(@source()) }
pub fn Room.seated(self) -> Int { search.arrange(@event()).plan.chairs.sum() }

// The same room, stretched in x until it has 600 square metres of floor, or very nearly.
pub fn Room.stretched(self) -> Event {
  eighths = match @form {
    :rectangle | :partition => 8
    :cut_corner => 7
    :l_shape => 6
  }

  event_file.parse(@file(600 * 100 * 100 * 8 / (eighths * @height)))
}

// A table of any kind, direction and side, anywhere in the room's bounds.
pub fn any_table(event: Event, edit rng: random.Rng) -> Table {
  far = event.outline.bounds().high
  kind = rng.below(event.storage.size)
  centre = point(rng.below(far.x / 10) * 10, rng.below(far.y / 10) * 10)
  if event.storage[kind].top is :round(_) { return Table { kind, centre } }
  Table { kind, centre, is_turned: rng.chance(0.5), sides: Sides.all[rng.below(3)] }
}

// The event with a few tables fixed, each at the first random place where it's accepted.
pub fn with_some_fixed(take event: Event, seed: Int) -> Event {
  var rng = random.new(seed)
  wanted = rng.between(1, 4)
  for _ in 0..100 {
    if event.fixed.size == wanted { break }
    table = any_table(event, edit rng)
    chairs = Seats(rng.between(1, table.seats(event)))
    event.fixed.push(FixedTable { table, chairs: if rng.chance(0.4) { chairs } else { none } })
    if refusals.first(event) is not none { _ = event.fixed.pop() }
  }

  event
}

// One of the eight ways to turn or mirror a room of up to 30 m each way. Lengths are in
// millimetres.
pub data Facing { flips_x: Bool, flips_y: Bool, swaps: Bool }

pub const unturned = Facing { flips_x: false, flips_y: false, swaps: false }

pub fn Facing.place(self, x: Int, y: Int) -> Point {
  at = point(if @flips_x { 30_000 - x } else { x }, if @flips_y { 30_000 - y } else { y })
  if @swaps { point(at.y, at.x) } else { at }
}

// The usual event in another room. Each door is a middle and a width, and the kitchen's is first.
pub fn Facing.event(self, corners: [(Int, Int)], doors: [((Int, Int), Int)]) -> Event {
  outline = Outline(corners.map(((x, y)) => @place(x, y)))
  placed = doors.map((((x, y), width)) => {
    outline.door_at(@place(x, y), width) else panic("the door fits")
  })

  Event { ..samples.event_with([]), outline, kitchen: placed[0], exits: copy placed[1..] }
}

// That event's long table, of 2 by 0.8 m, along x with its chairs below it.
pub fn Facing.head_table(self, x: Int, y: Int) -> Table {
  sides: Sides = if @flips_y { :high } else { :low }
  Table { kind: 1, centre: @place(x, y), is_turned: @swaps, sides }
}
