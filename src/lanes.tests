// The narrow exit is at the end of a passage, which is no wider than its door, or hardly.
import ./geometry { point }
import ./outline { Outline }
import ./samples { event_with, rounds }
import ./search

// Lengths are in centimetres.
type Width = Int where 50 <= it <= 119
type Depth = Int where 1 <= it <= 300
type Shift = Int where 0 <= it <= 9

data Passage { width: Width, depth: Depth, shift: Shift, has_bend: Bool }

// A room of 12 m by `height`, with the passage in its right wall. A round table leaves a gap of
// `height` less 3.36 m, at most, beside it.
fn Passage.event(self, height: Int, door_width: Int) -> Event {
  (low, high, end) = (100 + @shift, 100 + @shift + @width, 1200 + @depth)
  (passage, middle): (List<(Int, Int)>, (Int, Int)) = if @has_bend {
    (
      [(end + door_width, low), (end + door_width, 400), (end, 400), (end, high)],
      (10 * end + 5 * door_width, 4000),
    )
  } else {
    ([(end, low), (end, high)], (10 * end, 5 * (low + high)))
  }

  corners = [(0, 0), (1200, 0), (1200, low)] + passage + [(1200, high), (1200, height), (0, height)]
  var event = event_with([
    ("guests", "10"),
    ("walkway", "1.2"),
    ("kitchen", `{"at": [0, 1.8], "width": 1.4}`),
    ("exits", `[{"at": [1.5, 0], "width": 1.6}]`),
    ("tables", "[{rounds(1)}]"),
  ])

  event.outline = Outline(corners.map(((x, y)) => point(10 * x, 10 * y)))
  doors = [
    (point(0, 1800), 1400),
    (point(1500, 0), 1600),
    (point(middle.0, middle.1), 10 * door_width),
  ].map(((at, width)) => event.outline.door_at(at, width) else panic("the door fits"))
  Event { ..event, kitchen: doors[0], exits: copy doors[1..] }
}

fn seated(event: Event) -> Int { search.arrange(event).plan.chairs.sum() }

test "a passage that's just as wide as the door keeps a way to it of the whole width" (
  passage: Passage,
) {
  expect seated(passage.event(336 + passage.width - 1, passage.width)) == 0
  expect seated(passage.event(336 + passage.width + 12, passage.width)) == 10
}

test "a passage that's a centimetre narrower than the door needn't be kept open" (
  passage: Passage,
) {
  narrower = Passage { ..passage, width: min(passage.width, 118), has_bend: true }
  expect seated(narrower.event(360, narrower.width + 1)) == 10
}
