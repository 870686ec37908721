import ./model
import ./samples { event_with }

fn every_placement(event: Event, style: Style, kind: Size) -> List<List<Table>> {
  keepouts = event.no_table_zones().map(shape => Keepout { shape, gap: elbow_room })
  var all = List<List<Table>>()
  for lattice in lattices(event, style, kind) {
    for at_one_offset in lattice.placements(event, keepouts) { all += at_one_offset }
  }

  all
}

test "in every style, the places are on whole centimetres, and clear of the room and each other" {
  event = event_with([
    ("outline", "[[0, 0], [12, 0], [12, 8], [7, 12.5], [0, 12.5]]"),
    ("pillars", `[{"at": [5, 5], "diameter": 0.5}]`),
    (
      "tables",
      `[{"diameter": 1.53, "seats": 8, "count": 9}, {"size": [1.83, 0.75], "seats": 6, "count": 9}]`,
    ),
  ])

  style = Style {
    pattern: each(Pattern.all),
    spacing: each(Spacing.all),
    runs_up: each(true, false),
  }

  gap = if style.spacing == :roomy { 960.0 } else { 60.0 }
  fixed = event.no_table_zones()
  for places in every_placement(event, style, each(0, 1)) {
    expect not places.is_empty()
    for index, table in places {
      zone = table.zone(event)
      expect table.centre.x % 10 == 0 and table.centre.y % 10 == 0
      expect model.is_inside(table.centre, event.outline.corners)
      expect fixed.all(other => model.gap_between(zone, other) > 59.999)
      expect places[..index].all(other => model.gap_between(zone, other.zone(event)) > gap - 0.001)
    }
  }
}

fn most_places(outline: Str, pattern: Pattern) -> Int {
  event = event_with([
    ("outline", outline),
    ("kitchen", `{"at": [0, 1], "width": 1}`),
    ("exits", `[{"at": [0, 2], "width": 1}]`),
  ])

  style = Style { pattern, spacing: :roomy, runs_up: false }
  every_placement(event, style, 0).map(places => places.size).max() else panic("there are offsets")
}

// Rows of tables with 3 m of chairs are 3.96 m apart if straight, and 3.43 m if staggered.
test "staggered round tables get a third row into a room where straight ones have two" {
  outline = "[[0, 0], [23, 0], [23, 10], [0, 10]]"
  expect most_places(outline, :straight) < most_places(outline, :staggered)
}

type Position = Int where 0 <= it <= 800
type Form = disc | line | rectangle

test "a keepout takes away just the places that aren't apart from it" (
  style: Style,
  is_long: Bool,
  form: Form,
  numbers: [Position; 5],
) {
  event = event_with([])
  (at, other) = (point(numbers[0] * 10, numbers[1] * 10), point(numbers[2] * 10, numbers[3] * 10))
  shape = match form {
    :disc => geometry.disc(at, numbers[2] * 5)
    :line => geometry.line(at, other)
    :rectangle => geometry.rectangle(at, other)
  }

  gap = elbow_room + numbers[4]
  for lattice in lattices(event, style, Int(is_long)) {
    expected = lattice.placements(event, []).map(at_one_offset => {
      at_one_offset.map(places => places.filter(table => are_apart(table.zone(event), shape, gap)))
    })

    expect lattice.placements(event, [Keepout { shape, gap }]) == expected
  }
}
