// An exit is at the end of a passage, which is no wider than the path to it, or hardly.
import ./event { FixedTable, TableKind }
import ./refusals
import ./report
import ./rooms { Facing }
import ./samples { event_with, rounds }
import ./search

// Lengths are in centimetres.
type Width = Int where 50 <= it <= 119
type Depth = Int where 1 <= it <= 300
type Shift = Int where 0 <= it <= 9

// The kitchen door and the first exit, which are both at the room's left end.
const near_doors: List<((Int, Int), Int)> = [((0, 1800), 1400), ((1500, 0), 1600)]

fn for_one_table(event: Event, walkway: Int) -> Event {
  storage = event_with([("tables", "[{rounds(1)}]")]).storage
  Event { ..event, guests: 10, walkway, storage }
}

// The passage to a second exit that's narrower than the walkway, which is 1.2 m.
data NarrowWay { width: Width, depth: Depth, shift: Shift, has_bend: Bool }

// A room of 12 m by `height`, with the passage in its right wall. A round table leaves a gap of
// `height` less 3.36 m, at most, beside it.
fn NarrowWay.event(self, height: Int, door_width: Int) -> Event {
  (low, high, end) = (100 + @shift, 100 + @shift + @width, 1200 + @depth)
  (passage, middle): (List<(Int, Int)>, (Int, Int)) = if @has_bend {
    (
      [(end + door_width, low), (end + door_width, 400), (end, 400), (end, high)],
      (10 * end + 5 * door_width, 4000),
    )
  } else {
    ([(end, low), (end, high)], (10 * end, 5 * (low + high)))
  }

  corners = [(0, 0), (1200, 0), (1200, low)] + passage + [(1200, high), (1200, height), (0, height)]
  event = rooms.unturned.event(
    corners.map(((x, y)) => (10 * x, 10 * y)),
    near_doors + [(middle, 10 * door_width)],
  )

  for_one_table(event, walkway: 1200)
}

fn seated(event: Event) -> Int { search.arrange(event).plan.chairs.sum() }

test "a passage that's just as wide as the door keeps a way to it of the whole width" (
  way: NarrowWay,
) {
  expect seated(way.event(336 + way.width - 1, way.width)) == 0
  expect seated(way.event(336 + way.width + 12, way.width)) == 10
}

test "a passage that's a centimetre narrower than the door needn't be kept open" (way: NarrowWay) {
  narrower = NarrowWay { ..way, width: min(way.width, 118), has_bend: true }
  expect seated(narrower.event(360, narrower.width + 1)) == 10
}

// How the second exit is reached, if it's no narrower than the walkway. None is straight along x.
type Way = bend | side_door | slant | slanted_door | behind_a_post
type Spare = Int where 0 <= it <= 5

data TightWay { way: Way, walkway: Width, spare: Spare, depth: Depth, shift: Shift, facing: Facing }

// A room like a NarrowWay's, in which a round table leaves a gap of at most `beside` centimetres.
fn TightWay.event(self, beside: Int) -> Event {
  (width, low, height) = (10 * (@walkway + @spare), 1000 + 10 * @shift, 3360 + 10 * beside)
  (high, end) = (low + width, 14_000 + 10 * @depth)
  var passage: List<(Int, Int)> = [(end, low), (end, high), (12_000, high)]
  var middle = (end - 900, high), door_width = width
  match @way {
    :bend => {
      passage = [(end + width, low), (end + width, 4000), (end, 4000), (end, high), (12_000, high)]
      middle = (end + width / 2, 4000)
    }
    :side_door => door_width += 300
    :slant => {
      // It runs 4 across for every 3 up.
      (x, y) = (13_600 + 8 * @depth, low + 1200 + 6 * @depth)
      passage = [
        (x, y),
        (x - width * 3 / 5, y + width * 4 / 5),
        (12_000, low + (width * 5).ceil_div(4)),
      ]
      middle = (x - width * 3 / 10, y + width * 2 / 5)
    }
    :slanted_door => {
      passage[1] = (end + width, high)
      middle = (end + width / 2, low + width / 2)
      door_width = (2 * width * width).isqrt()
    }
    :behind_a_post => {
      passage = []
      middle = (12_000, low + 900)
    }
  }

  var event = @facing.event(
    [(0, 0), (12_000, 0), (12_000, low)] + passage + [(12_000, height), (0, height)],
    near_doors + [(middle, door_width)],
  )

  // The post is as far from each side of the door as the door is wide.
  if @way == :behind_a_post {
    inward = ((width + 10).pow(2) - (width / 2).pow(2)).isqrt() + 1
    event.pillars = [geometry.disc(@facing.place(12_000 - inward, middle.1), 10)]
  }

  for_one_table(event, walkway: 10 * @walkway)
}

test "any way to an exit that has the walkway's width is kept open" (tight: TightWay) {
  set_time_limit(120s)
  expect seated(tight.event(tight.walkway - 1)) == 0
  outcome = search.arrange(tight.event(tight.walkway + 6))
  expect outcome.plan.shortfall == 0

  // It's counted, or else said to be too tight.
  remarks = report.remarks(outcome).filter(remark => remark.contains("xit 2"))
  expect remarks.all(remark => remark == "The way to exit 2 is too tight, so it isn't counted.")
}

test "an aisle between tables leads to such an exit if it has 6 cm to spare, and not if it's too narrow" (
  tight: TightWay,
) {
  set_time_limit(120s)
  for (aisle, is_refused) in [(tight.walkway + 6, false), (tight.walkway - 1, true)] {
    event = tight.event(336 + aisle)
    fixed = [1710, 5010 + 10 * aisle].map(y => FixedTable {
      table: Table { kind: 0, centre: tight.facing.place(6000, y) },
    })

    both = Event {
      ..event,
      fixed,
      storage: event.storage.map(kind => TableKind { ..kind, owned: 2 }),
    }

    expect (refusals.first(both) is not none) == is_refused
    if not is_refused { expect seated(both) == 10 }
  }
}

test "a way that's too narrow isn't taken for a tight one" (tight: TightWay) {
  event = TightWay { ..tight, spare: 0 }.event(400)
  outcome = search.arrange(Event { ..event, walkway: event.walkway + 70 })
  expect not report.summary(outcome).contains("too tight")
}
