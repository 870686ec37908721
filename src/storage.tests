// Plans the same generated ballroom with more and with less in storage, and compares the numbers
// seated. The rooms are small, so that they fill up, and so that the tests are quick.
import ./access { Access }
import ./counts
import ./draft { Draft }
import ./event { Event }
import ./lattice { Style }
import ./samples { event_with }
import ./search

table Model   | entry: Str {
  large_round | `"diameter": 2.1, "seats": 12`
  round       | `"diameter": 1.8, "seats": 10`
  small_round | `"diameter": 1.2, "seats": 6`
  long        | `"size": [2.4, 0.9], "seats": 8`
  short       | `"size": [1.8, 0.75], "seats": 6`
}

type Count = Int where 0 <= it <= 15
data Kind { model: Model, count: Count }

// Lengths are in metres.
type Width = Int where 10 <= it <= 17
type Height = Int where 8 <= it <= 12
type Place = Int where 1 <= it <= 7

data Ballroom {
  width: Width,
  height: Height,
  kitchen: Place,
  exit: Place,
  pillar: (Place, Place),
  has_dance_floor: Bool,
}

const crowd = 1000

fn Ballroom.event(self, kinds: [Kind], guests: Int = crowd) -> Event {
  floor = "\{\"at\": [{@width - 2}, {@height - 2}], \"size\": [4, 4]}"
  tables = kinds.map(kind => "\{{kind.model.entry}, \"count\": {kind.count}}")
  event_with([
    ("guests", "{guests}"),
    ("outline", "[[0, 0], [{@width}, 0], [{@width}, {@height}], [0, {@height}]]"),
    ("kitchen", "\{\"at\": [0, {@kitchen}], \"width\": 1.4}"),
    ("exits", "[\{\"at\": [{@width - @exit}, 0], \"width\": 1.6}]"),
    ("pillars", "[\{\"at\": [{@pillar.0 + 2}, {@pillar.1 + 1}], \"diameter\": 0.6}]"),
    ("dance_floor", if @has_dance_floor { floor } else { "null" }),
    ("tables", "[{tables.join(", ")}]"),
  ])
}

fn Ballroom.seated(self, kinds: [Kind], guests: Int = crowd) -> Int {
  search.arrange(@event(kinds, guests)).plan.chairs.sum()
}

type Step = Int where 1 <= it <= 6

test "with two kinds, raising either count never seats fewer" (
  room: Ballroom,
  kinds: [Kind; 2],
  step: Step,
) {
  set_time_limit(300s)
  seated = room.seated(kinds)
  for index in 0..2 {
    var fewer = copy kinds
    fewer[index].count = max(kinds[index].count - step, 0)
    expect seated >= room.seated(fewer)
  }
}

test "with one kind, raising the count never seats fewer" (room: Ballroom, kind: Kind, step: Step) {
  set_time_limit(300s)
  expect room.seated([kind]) >= room.seated([Kind { ..kind, count: max(kind.count - step, 0) }])
}

type Absent = Int where 0 <= it <= 5

test "three kinds seat as many as any two, and seat that many in full" (
  room: Ballroom,
  kinds: [Kind; 3],
  absent: Absent,
) {
  set_time_limit(300s)
  seated = room.seated(kinds)
  for (first, second) in [(0, 1), (0, 2), (1, 2)] {
    expect seated >= room.seated([kinds[first], kinds[second]])
  }

  guests = seated - absent
  if guests > 0 { expect room.seated(kinds, guests) == guests }
}

// The slow way to be sure: understate the counts in every way, and fill the room afresh each time.
test "the best counts seat as many as the best of all smaller storerooms" (
  room: Ballroom,
  kinds: [Kind; 2],
  style: Style,
) {
  set_time_limit(300s)
  event = room.event(kinds)
  access = Access.of_empty_room(event) else panic("a ballroom has a way through")
  empty = Draft { style, access }
  var most = 0
  for first in 0..=kinds[0].count {
    for second in 0..=kinds[1].count {
      understated =
        room.event([Kind { ..kinds[0], count: first }, Kind { ..kinds[1], count: second }])
      var filled = copy empty
      for kind in 0..2 { filled.fill_with(understated, kind) }
      most = max(most, filled.seats)
    }
  }

  for to_beat in [-1, most - 1] {
    expect counts.best_filling(event, empty, [0, 1], to_beat)?.seats == most
  }

  expect counts.best_filling(event, empty, [0, 1], most) is none
}
