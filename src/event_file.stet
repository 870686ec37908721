// Reads the coordinator's JSON file, which is in metres, and refuses one that makes no sense.
import json { Json, RawJson }
import unicode
import ./event { Event, FixedTable, Guests, Seats, TableKind, Top }
import ./furniture { Sides, Table, side_name }
import ./geometry { Point, Shape, are_apart, disc, point, rectangle }
import ./outline { Door, Outline }
import ./refusals

// With less of the table's edge than this for each guest, a seat count has to be a mistake.
const least_edge_per_seat = 400

type Metres = Decimal(2)

// The upper limits also catch a length that was typed in centimetres.
type Coordinate = Metres where 0 <= it <= 200, "must be from 0 to 200 metres"
type Length = Metres where 0 < it <= 200, "must be more than 0 and at most 200 metres"
type WalkwayWidth = Metres where 0.5 <= it <= 10, "must be from 0.5 to 10 metres"
type ChairDepth = Metres where 0.4 <= it <= 10, "must be from 0.4 to 10 metres"

type Name = Text where 1 <= unicode.grapheme_count(it) <= 24, "must have 1 to 24 characters"

data FixtureEntry { at: [Coordinate; 2], diameter: Length?, size: [Length; 2]? }
data DoorEntry { at: [Coordinate; 2], width: Length }
data TableEntry { diameter: Length?, size: [Length; 2]?, seats: Seats, count: u32 }

data FixedEntry {
  kind: Int,
  at: [Coordinate; 2],
  turned: Bool?,
  side: Text?,
  chairs: Int?,
  name: Name?,
}

data EventFile<Entry> {
  title: Text = "Banquet room setup plan",
  guests: Guests,
  outline: List<[Coordinate; 2]>,
  pillars: List<FixtureEntry> = [],
  dance_floor: FixtureEntry?,
  kitchen: DoorEntry,
  exits: List<DoorEntry>,
  tables: List<TableEntry>,
  fixed: List<Entry> = [],
  full: Bool = false,
  walkway: WalkwayWidth = 0.9,
  chair_depth: ChairDepth = 0.75,
  door_clearance: Coordinate = 1.5,
}

EventFile<Entry: Json> is Json
FixedEntry is Json

pub data BadEvent { message: Text }

fn bad(path: Str, reason: Str) -> BadEvent { BadEvent { message: "\"{path}\": {reason}" } }

// If `guests` is given, it replaces the file's number before the fixed tables are checked.
pub fn parse(source: [u8], guests: Guests? = none) -> Event {
  claim if succeeds and guests is some(count) { result.guests == count }

  // The fixed tables are read one by one, to find the first at fault.
  file = json.decode_strict<EventFile<RawJson>>(source) catch e { fail BadEvent { message: "{e}" } }
  outline = Outline(file.outline.map(to_point)) catch e { fail bad("outline", e.message) }
  if file.exits.is_empty() { fail bad("exits", "needs at least one exit") }

  var pillars = List<Shape>(), exits = List<Door>(), storage = List<TableKind>()
  for i, entry in file.pillars { pillars.push(to_pillar(entry, outline, "pillars[{i}]")) }
  for i, entry in file.exits { exits.push(to_door(entry, outline, "exits[{i}]")) }
  for i, entry in file.tables { storage.push(to_kind(entry, "tables[{i}]")) }
  dance_floor = if file.dance_floor is some(entry) { to_dance_floor(entry, outline) } else { none }
  kitchen = to_door(file.kitchen, outline, "kitchen")

  var event = Event {
    title: file.title,
    guests: guests else file.guests,
    outline,
    pillars,
    dance_floor,
    kitchen,
    exits,
    storage,
    is_full: file.full,
    walkway: millimetres(file.walkway),
    chair_depth: millimetres(file.chair_depth),
    door_clearance: millimetres(file.door_clearance),
  }

  for i, entry in file.fixed {
    fixed = to_fixed(read_entry(entry, source), event, "fixed[{i}]") catch e {
      check_fixed(event)  // An earlier entry's fault comes first.
      fail e
    }

    event.fixed.push(fixed)
  }

  check_fixed(event)
  event
}

fn check_fixed(event: Event) {
  if refusals.first(event) is some(refusal) { fail bad("fixed[{refusal.entry}]", refusal.reason) }
}

fn millimetres(length: Metres) -> Int { length.units * 10 }
fn to_point(at: [Coordinate; 2]) -> Point { point(millimetres(at[0]), millimetres(at[1])) }

const needs_one_shape = "needs either a \"diameter\" or a \"size\""

fn to_shape(entry: FixtureEntry, path: Str) -> Shape {
  match (entry.diameter, entry.size) {
    (some(diameter), none) => disc(to_point(entry.at), millimetres(diameter) / 2)
    (none, some(size)) =>
      rectangle(to_point(entry.at), point(millimetres(size[0]), millimetres(size[1])))
    else => fail bad(path, needs_one_shape)
  }
}

fn overlaps_a_wall(shape: Shape, outline: Outline) -> Bool {
  outline.walls().any(wall => not are_apart(shape, wall, 0))
}

// A pillar may be partly in a wall.
fn to_pillar(entry: FixtureEntry, outline: Outline, path: Str) -> Shape {
  pillar = to_shape(entry, path)
  if not outline.contains(to_point(entry.at)) and not overlaps_a_wall(pillar, outline) {
    fail bad(path, "is outside the room")
  }

  pillar
}

fn to_dance_floor(entry: FixtureEntry, outline: Outline) -> Shape {
  floor = to_shape(entry, "dance_floor")
  if not outline.contains(to_point(entry.at)) or overlaps_a_wall(floor, outline) {
    fail bad("dance_floor", "isn't all inside the room (\"at\" is its centre)")
  }

  floor
}

fn to_door(entry: DoorEntry, outline: Outline, path: Str) -> Door {
  outline.door_at(to_point(entry.at), millimetres(entry.width))
    else fail bad(path, "isn't all in one wall (\"at\" is its middle)")
}

fn to_kind(entry: TableEntry, path: Str) -> TableKind {
  top: Top = match (entry.diameter, entry.size) {
    (some(diameter), none) => :round(millimetres(diameter))
    (none, some([a, b])) => :long(millimetres(max(a, b)), millimetres(min(a, b)))
    else => fail bad(path, needs_one_shape)
  }

  most = most_seats(top)
  if entry.seats > most {
    fail bad(path, "has room for at most {most.with_noun("seat")}")
  }

  TableKind { top, seats: entry.seats, owned: entry.count }
}

fn most_seats(top: Top) -> Int {
  match top {
    :round(diameter) => diameter * 355 / 113 / least_edge_per_seat  // 355 / 113 is pi.
    :long(length, _) => 2 * (length / least_edge_per_seat)
  }
}

// The entries of `source` before this one have to be readable.
fn read_entry(entry: RawJson, source: [u8]) -> FixedEntry {
  json.decode_strict<FixedEntry>(entry.text()) catch _ {
    // That failure counts lines and columns from the entry. The whole file has the same one.
    _ = json.decode_strict<EventFile<FixedEntry>>(source) catch e { fail bad(e.path, "{e.reason}") }
    panic("an entry that can't be read alone can't be read in its file")
  }
}

fn to_fixed(entry: FixedEntry, event: Event, path: Str) -> FixedTable {
  if not (1 <= entry.kind <= event.storage.size) {
    fail bad("{path}.kind", "isn't a place in \"tables\", counting from 1")
  }

  kind = entry.kind - 1
  if event.storage[kind].top is :round(_) {
    if entry.turned is not none { fail bad("{path}.turned", "is only for a long table") }
    if entry.side is not none { fail bad("{path}.side", "is only for a long table") }
  }

  is_turned = entry.turned == true
  sides = Sides.all.first_where(each => side_name(each, is_turned) == entry.side)
    else fail bad("{path}.side", `must be "top" or "bottom", or if turned, "left" or "right"`)

  table = Table { kind, centre: to_point(entry.at), is_turned, sides }
  if entry.chairs is some(chairs) and not (1 <= chairs <= table.seats(event)) {
    fail bad("{path}.chairs", "must be 1 to {table.seats(event)}")
  }

  FixedTable { table, chairs: entry.chairs.map(chairs => Seats(chairs)), name: entry.name }
}
