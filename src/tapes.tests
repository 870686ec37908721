import ./outline { Outline }
import ./samples { event_with }

test "a tape runs to the nearest real wall, and not to the room's bounds" {
  corners = [(0, 0), (12, 0), (12, 4), (8, 10), (4, 10), (4, 6), (0, 6)]
  outline = Outline(corners.map(((x, y)) => point(x * 1000, y * 1000)))
  event = Event { ..event_with([]), outline }
  expect tapes_to(event, point(2000, 4500))
    == (Tape { side: :left, length: 2000 }, Tape { side: :top, length: 1500 })
  expect tapes_to(event, point(5500, 8000))
    == (Tape { side: :left, length: 1500 }, Tape { side: :top, length: 2000 })
  expect tapes_to(event, point(9000, 7000))
    == (Tape { side: :right, length: 1000 }, Tape { side: :top, length: 1500 })
  expect tapes_to(event, point(9000, 1000))
    == (Tape { side: :right, length: 3000 }, Tape { side: :bottom, length: 1000 })
}

test "a tape that would meet a pillar comes from the opposite wall, or is marked if both would" {
  (left, right) = (Tape { side: :left, length: 4000 }, Tape { side: :right, length: 8000 })
  (pillars, across): (Str, Tape) = each(
    (`[{"at": [2, 3], "diameter": 0.4}]`, right),
    (`[{"at": [0, 3], "size": [0.2, 0.2]}]`, right),  // It's partly in the wall.
    (`[{"at": [2, 3.2], "diameter": 0.4}]`, right),   // The tape would touch it.
    (`[{"at": [2, 3.21], "diameter": 0.4}]`, left),
    (`[{"at": [9, 3], "diameter": 0.4}]`, left),
    (
      `[{"at": [2, 3], "diameter": 0.4}, {"at": [9, 3], "size": [1, 1]}]`,
      Tape { ..left, is_blocked: true },
    ),
  )

  event = event_with([("pillars", pillars), ("dance_floor", `{"at": [4, 0.5], "size": [1, 1]}`)])
  expect tapes_to(event, point(4000, 3000)) == (across, Tape { side: :bottom, length: 3000 })
}

test "a pillar behind the wall doesn't stop a tape" {
  event = event_with([
    ("outline", "[[0, 0], [12, 0], [12, 8], [6.01, 8], [6.01, 2], [6, 2], [6, 8], [0, 8]]"),
    ("pillars", `[{"at": [6.51, 5], "size": [1, 1]}]`),
  ])

  expect tapes_to(event, point(4000, 5000)).0 == Tape { side: :right, length: 2000 }
}
