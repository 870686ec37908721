// Plans the same generated ballroom with more and with less in storage, and compares the numbers
// seated. Most rooms are small, so that they fill up, and so that the tests are quick.
import random
import ./access { Access }
import ./counts
import ./draft { Draft }
import ./event { Event, TableKind }
import ./lattice { Pattern, Spacing, Style }
import ./rooms { Room }
import ./samples { event_with }
import ./search

table Model   | entry: Str {
  large_round | `"diameter": 2.1, "seats": 12`
  round       | `"diameter": 1.8, "seats": 10`
  small_round | `"diameter": 1.2, "seats": 6`
  long        | `"size": [2.4, 0.9], "seats": 8`
  short       | `"size": [1.8, 0.75], "seats": 6`
}

type Count = Int where 0 <= it <= 15
data Kind { model: Model, count: Count }

// Lengths are in metres.
type Width = Int where 10 <= it <= 17
type Height = Int where 8 <= it <= 12
type Place = Int where 1 <= it <= 7

data Ballroom {
  width: Width,
  height: Height,
  kitchen: Place,
  exit: Place,
  pillar: (Place, Place),
  has_dance_floor: Bool,
}

const crowd = 1000

fn Ballroom.event(self, kinds: [Kind], guests: Int = crowd) -> Event {
  floor = "\{\"at\": [{@width - 2}, {@height - 2}], \"size\": [4, 4]}"
  tables = kinds.map(kind => "\{{kind.model.entry}, \"count\": {kind.count}}")
  event_with([
    ("guests", "{guests}"),
    ("outline", "[[0, 0], [{@width}, 0], [{@width}, {@height}], [0, {@height}]]"),
    ("kitchen", "\{\"at\": [0, {@kitchen}], \"width\": 1.4}"),
    ("exits", "[\{\"at\": [{@width - @exit}, 0], \"width\": 1.6}]"),
    ("pillars", "[\{\"at\": [{@pillar.0 + 2}, {@pillar.1 + 1}], \"diameter\": 0.6}]"),
    ("dance_floor", if @has_dance_floor { floor } else { "null" }),
    ("tables", "[{tables.join(", ")}]"),
  ])
}

fn Ballroom.seated(self, kinds: [Kind], guests: Int = crowd) -> Int {
  search.arrange(@event(kinds, guests)).plan.chairs.sum()
}

type Step = Int where 1 <= it <= 6

test "with two kinds, raising either count never seats fewer" (
  room: Ballroom,
  kinds: [Kind; 2],
  step: Step,
) {
  set_time_limit(300s)
  seated = room.seated(kinds)
  for index in 0..2 {
    var fewer = copy kinds
    fewer[index].count = max(kinds[index].count - step, 0)
    expect seated >= room.seated(fewer)
  }
}

test "with one kind, raising the count never seats fewer" (room: Ballroom, kind: Kind, step: Step) {
  set_time_limit(300s)
  expect room.seated([kind]) >= room.seated([Kind { ..kind, count: max(kind.count - step, 0) }])
}

type Absent = Int where 0 <= it <= 5

test "three kinds seat as many as any two, and seat that many in full" (
  room: Ballroom,
  kinds: [Kind; 3],
  absent: Absent,
) {
  set_time_limit(300s)
  seated = room.seated(kinds)
  for (first, second) in [(0, 1), (0, 2), (1, 2)] {
    expect seated >= room.seated([kinds[first], kinds[second]])
  }

  guests = seated - absent
  if guests > 0 { expect room.seated(kinds, guests) == guests }
}

// The slow way to be sure: understate the counts in every way, and fill the room afresh each time.
test "the best counts seat as many as the best of all smaller storerooms" (
  room: Ballroom,
  kinds: [Kind; 2],
  style: Style,
) {
  set_time_limit(300s)
  event = room.event(kinds)
  access = Access.of_empty_room(event) else panic("a ballroom has a way through")
  empty = Draft { style, access }
  var most = 0
  for first in 0..=kinds[0].count {
    for second in 0..=kinds[1].count {
      understated =
        room.event([Kind { ..kinds[0], count: first }, Kind { ..kinds[1], count: second }])
      var filled = copy empty
      for kind in 0..2 { filled.fill_with(understated, kind) }
      most = max(most, filled.seats)
    }
  }

  for to_beat in [-1, most - 1] {
    expect counts.best_filling(event, empty, [0, 1], to_beat)?.seats == most
  }

  expect counts.best_filling(event, empty, [0, 1], most) is none
}

fn capacity(room: Event, storage: [TableKind]) -> Int {
  search.arrange(Event { ..room, storage, guests: 10_000 }).plan.chairs.sum()
}

test "in a room of any form, with any walkway, raising either count never seats fewer" (
  room: Room,
  is_first: Bool,
  step: Step,
) {
  set_time_limit(1200s)
  event = room.event()
  var fewer = copy event.storage
  edit kind = fewer[if is_first { 0 } else { 1 }]
  kind.owned = u32(max(Int(kind.owned) - step, 0))
  expect capacity(event, event.storage) >= capacity(event, fewer)
}

// The most that's seated by setting out any count of one kind, and then all that fit of another.
// That's where a spare table does its harm, and a random step seldom lands on the count that shows
// it.
fn best_by_understating(room: Event, first: TableKind, second: TableKind) -> Int {
  access = Access.of_empty_room(room) else panic("these rooms have a way through")
  var most = 0
  for spacing in [Spacing.rows, :paired] {
    for pattern in Pattern.all {
      for runs_up in [false, true] {
        for owned in 0..=first.owned {
          event = Event { ..room, storage: [TableKind { ..first, owned }, second], guests: 10_000 }
          var filled = Draft { style: Style { pattern, spacing, runs_up }, access }
          filled.fill_with(event, 0)
          is_full = filled.access.tables.size < owned
          filled.fill_with(event, 1)
          most = max(most, filled.seats)
          if is_full { break }
        }
      }
    }
  }

  most
}

// The hotel's five kinds in a random order, each with a count in this range.
fn storeroom(seed: Int, fewest: Int, most: Int) -> List<TableKind> {
  var rng = random.new(seed), entries = List<Text>()
  for model in Model.all {
    entries.push("\{{model.entry}, \"count\": {rng.between(fewest, most)}}")
  }

  rng.shuffle(edit entries)
  event_with([("tables", "[{entries.join(", ")}]")]).storage
}

fn in_each_form(seed: Int) -> Room {
  Room { ..Room.crowded(seed), form: rooms.Form.all[seed % 4] }
}

test "in 600 square metres of any form, no smaller count seats more" {
  set_time_limit(300s)

  // Rooms 41, 46 and 51 are known to seat fewer if no tables are held back.
  seed = each(0, 1, 2, 3, 41, 46, 47, 51)
  event = in_each_form(seed).stretched()
  expect 599_000_000 < event.outline.twice_area() / 2 <= 600_000_000
  kinds = storeroom(seed, 25, 45)
  expect capacity(event, kinds[..2]) >= best_by_understating(event, kinds[0], kinds[1])
}

test "five kinds seat as many as any two of them, in a room of any form" {
  set_time_limit(300s)
  seed = each(1..=8)
  event = in_each_form(seed).event()
  kinds = storeroom(seed, 3, 15)
  seated = capacity(event, kinds)
  for second in 0..kinds.size {
    for first in 0..second {
      expect seated >= capacity(event, [kinds[first], kinds[second]])
    }
  }
}

test "around fixed tables, raising either count never seats fewer, and a used-up kind doesn't count" {
  set_time_limit(300s)
  seed = each(1, 2, 3, 4, 5, 6, 8, 9)  // Room 7 has no way out, so nothing can be fixed there.
  var event = rooms.with_some_fixed(
    Event { ..in_each_form(seed).event(), storage: storeroom(seed, 8, 16)[..3] },
    seed,
  )
  used_up = event.fixed[0].table.kind
  event.storage[used_up].owned = u32(event.fixed.count(fixed => fixed.table.kind == used_up))
  seated = capacity(event, event.storage)
  for kind in [0, 1, 2].filter(kind => kind != used_up) {
    for step in [1, 4] {
      var fewer = copy event.storage
      fewer[kind].owned -= u32(step)
      expect seated >= capacity(event, fewer)
    }
  }
}

test "beside a head table, more round tables in storage never crowd out the long ones" {
  set_time_limit(300s)
  event = event_with([
    ("outline", "[[0, 0], [23, 0], [23, 16], [0, 16]]"),
    ("exits", `[{"at": [13, 0], "width": 2}]`),
    ("tables", "[{samples.rounds(30)}, {samples.longs(10)}]"),
    ("fixed", `[{"kind": 2, "at": [11, 15.49], "side": "bottom", "chairs": 2}]`),
  ])

  var seated = List<Int>(), storage = copy event.storage
  for owned in [12, 14, 16, 18, 30] {
    storage[0].owned = u32(owned)
    seated.push(capacity(event, storage))
  }

  expect seated.is_sorted()
}
