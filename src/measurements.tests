import ./samples { event_with }
import ./search

test "a tape runs to the nearest real wall, and not to the room's bounds" {
  corners = [(0, 0), (12, 0), (12, 4), (8, 10), (4, 10), (4, 6), (0, 6)]
  outline = Outline(corners.map(((x, y)) => point(x * 1000, y * 1000)))
  event = Event { ..event_with([]), outline }
  expect tapes(event, point(2000, 4500))
    == (Tape { side: :left, length: 2000 }, Tape { side: :top, length: 1500 })
  expect tapes(event, point(5500, 8000))
    == (Tape { side: :left, length: 1500 }, Tape { side: :top, length: 2000 })
  expect tapes(event, point(9000, 7000))
    == (Tape { side: :right, length: 1000 }, Tape { side: :top, length: 1500 })
  expect tapes(event, point(9000, 1000))
    == (Tape { side: :right, length: 3000 }, Tape { side: :bottom, length: 1000 })
}

test "a tape that would meet a pillar comes from the opposite wall, or is marked if both would" {
  (left, right) = (Tape { side: :left, length: 4000 }, Tape { side: :right, length: 8000 })
  (pillars, across): (Str, Tape) = each(
    (`[{"at": [2, 3], "diameter": 0.4}]`, right),
    (`[{"at": [0, 3], "size": [0.2, 0.2]}]`, right),  // It's partly in the wall.
    (`[{"at": [2, 3.2], "diameter": 0.4}]`, right),   // The tape would touch it.
    (`[{"at": [2, 3.21], "diameter": 0.4}]`, left),
    (`[{"at": [9, 3], "diameter": 0.4}]`, left),
    (
      `[{"at": [2, 3], "diameter": 0.4}, {"at": [9, 3], "size": [1, 1]}]`,
      Tape { ..left, is_blocked: true },
    ),
  )

  event = event_with([("pillars", pillars), ("dance_floor", `{"at": [4, 0.5], "size": [1, 1]}`)])
  expect tapes(event, point(4000, 3000)) == (across, Tape { side: :bottom, length: 3000 })
}

test "a pillar behind the wall doesn't stop a tape" {
  event = event_with([
    ("outline", "[[0, 0], [12, 0], [12, 8], [6.01, 8], [6.01, 2], [6, 2], [6, 8], [0, 8]]"),
    ("pillars", `[{"at": [6.51, 5], "size": [1, 1]}]`),
  ])

  expect tapes(event, point(4000, 5000)).0 == Tape { side: :right, length: 2000 }
}

fn drawn_for(plan: Plan) -> Text {
  Dimensions(plan, doors.place_names(plan, 100), 100).draw().text()
}

test "the walls' lengths are drawn, and a table's centre is marked from the room's corner" {
  plan = search.arrange(event_with([
    ("guests", "8"),
    ("outline", "[[5, 1], [17.5, 1], [17.5, 9], [5, 9]]"),
    ("kitchen", `{"at": [5, 4], "width": 1}`),
    ("exits", `[{"at": [17.5, 4], "width": 1}]`),
  ])).plan

  expect plan.tables[0].centre == point(11_250, 5000)
  drawn = drawn_for(plan)
  expect [">12.50<", ">8.00<", ">6.25<", ">4.00<"].map(text => drawn.count(text)) == [2, 2, 1, 1]
}

test "a stray table's mark doesn't take the place of a whole row's" {
  expect legible([4620, 4780, 4780, 8470], 375) == [0, 4780, 8470]
}

test "the sides of a notch get their lengths only if the whole numbers fit in it" {
  (right, count) = each(("5.01", 0), ("6.3", 0), ("7.5", 2))
  outline = "[[0, 0], [12, 0], [12, 8], [{right}, 8], [{right}, 4.7], [5, 4.7], [5, 8], [0, 8]]"
  plan = search.arrange(event_with([("outline", outline), ("tables", "[]")])).plan
  expect drawn_for(plan).count(">3.30<") == count
}
