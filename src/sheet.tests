import ./canvas { Canvas, between, legs_of, numbers }
import ./event_file
import ./geometry
import ./model
import ./outline { Door }
import ./reach { doorstep_of }
import ./rooms { Room }
import ./samples { event_with }
import ./search

const hall = ("outline", "[[0, 0], [12, 0], [12, 20], [0, 20]]")

test "each table is drawn in its place, at its size, with its number and its chairs" {
  outcome = search.arrange(event_with([hall, ("guests", "41")]))
  drawing = svg(outcome)
  expect drawing.count(`id="table-`) == 6 and drawing.count(`class="chair"`) == 41
  for index, table in outcome.plan.tables {
    group = between(drawing, "id=\"table-{index + 1}\"", "\n</g>")
    top = between(group, `<g fill="white">`, "</g>")
    (x, y) = (table.centre.x, -table.centre.y)
    if table.kind == 0 {
      expect top == "<circle cx='{x}' cy='{y}' r='750'/>"
    } else {
      (w, h) = if table.is_turned { (400, 1000) } else { (1000, 400) }
      expect numbers(between(top, "'", "'"))
        == [x - w, y + h, x + w, y + h, x + w, y - h, x - w, y - h]
    }

    expect group.contains(">{index + 1}</text>")
    expect group.count(`class="chair"`) == outcome.plan.chairs[index]
  }
}

test "the paths that are drawn are those that were checked, leg for leg" {
  // A post keeps the paths from the middle of the first exit.
  var event = event_file.parse(samples.wedding(164, 14, 6))
  event.pillars.push(geometry.disc(geometry.point(14_300, 0), 100))
  outcome = search.arrange(event)
  (name, ways, doors) = each(
    ("kitchen-paths", outcome.plan.to_kitchen, List.filled(1, event.kitchen)),
    ("exit-paths", outcome.plan.to_exits, event.exits),
  )

  var checked = List<(geometry.Point, geometry.Point)>()
  for waypoint in ways.waypoints {
    match waypoint.next {
      :waypoint(next) => checked.push((ways.waypoints[next].at, waypoint.at))
      :door(door, aside) => {
        doorstep = doorstep_of(event.walkway, doors[door], aside)
        checked.push((doors[door].offset(aside, 0), doorstep))
        checked.push((doorstep, waypoint.at))
      }
    }
  }

  expect legs_of(between(svg(outcome), "id=\"{name}\" d=\"", `"`)) == checked
}

test "the drawing is at the scale that it states, and the whole room is in view" {
  (width, height, stated) =
    each((12, 8, "1:75 on A3"), (12, 30, "1:175 on A3"), (100, 70, "1:175 on A1"))
  outline = "[[0, 0], [{width}, 0], [{width}, {height}], [0, {height}]]"
  exits = "[\{\"at\": [{width}, 4], \"width\": 1.6}]"
  drawing = svg(search.arrange(event_with([("outline", outline), ("exits", exits)])))
  expect between(drawing, "Scale ", ".") == stated

  // A unit of the outer SVG is a millimetre of paper.
  paper = numbers(between(drawing, `viewBox="`, `"`))
  expect drawing.contains("width=\"{paper[2]}mm\" height=\"{paper[3]}mm\"")

  inner = between(drawing, "<svg x=", ">")
  scale = numbers(between(stated, ":", " "))[0]
  view = numbers(between(inner, `viewBox="`, `"`))
  expect view[2] == numbers(between(inner, `width="`, `"`))[0] * scale
  expect view[3] == numbers(between(inner, `height="`, `"`))[0] * scale
  expect view[0] < 0 and view[0] + view[2] > width * 1000
  expect view[1] < -height * 1000 and view[1] + view[3] > 0
}

test "a title can't put markup in the drawing" {
  drawing = svg(search.arrange(event_with([("title", `"Inês & <b>Tiago"`)])))
  expect drawing.contains("<title>Inês &amp; &lt;b&gt;Tiago</title>")
    and not drawing.contains("<b>")
}

test "a pillar that stands on the dance floor is drawn over it" {
  drawing = svg(search.arrange(event_with([
    ("pillars", `[{"at": [6, 6], "diameter": 0.8}]`),
    ("dance_floor", `{"at": [6, 6], "size": [4, 4]}`),
  ])))

  expect between(drawing, "points='4000,-4000 8000,-4000", "</svg>").contains("r='400'")
}

// A crowded room, with a party that's small enough to be planned quickly.
fn small_party(seed: Int) -> Room { Room { ..Room.crowded(seed), guests: 20 } }

test "nothing is drawn over any part of a pillar" {
  event = small_party(each(0..40)).event()
  drawn = Canvas(svg(search.arrange(event)))
  for pillar in event.pillars {
    bounds = pillar.bounds()
    for x in bounds.low.x + 5..bounds.high.x by 100 {
      for y in bounds.low.y + 5..bounds.high.y by 100 {
        at = point(x, y)
        is_pillar = pillar.radius == 0 or at.distance_to(bounds.centre()) < pillar.radius
        if is_pillar and model.is_inside(at, event.outline.corners) {
          expect drawn.colour_at(at) == ink
        }
      }
    }
  }
}

const partitioned =
  ("outline", "[[0, 0], [12, 0], [12, 20], [6.01, 20], [6.01, 8], [6, 8], [6, 20], [0, 20]]")

test "a partition is one line that can be seen, with no others beside it" {
  drawn = Canvas(svg(search.arrange(event_with([partitioned, ("tables", "[]")]))))
  across = List.filled_by(4000, x => drawn.colour_at(point(4000 + x, 14_000)))
  expect across.count(colour => colour == faint_ink) == 0
  expect across.count(colour => colour == ink) >= drawn.scale / 4
}

test "no measurement can be seen on the room's floor, or over a table" {
  drawn = Canvas(svg(search.arrange(small_party(each(0..20)).event())))
  measures = drawn.marks.filter(mark => mark.colour == faint_ink)
  expect not measures.is_empty()
  for mark in measures {
    :stroke(from, to, _) = mark.area else panic("a measurement is a line or a text")
    for part in 0..=10 {
      at = point(from.x + (to.x - from.x) * part / 10, from.y + (to.y - from.y) * part / 10)
      if model.is_inside(at, drawn.room) { expect drawn.colour_at(at) != faint_ink }
    }
  }
}

test "however thin a wall or a screen is, it's a quarter of a millimetre wide on paper" {
  (thickness, length) = (each("01", "02", "05"), each(8, 20, 39))
  wall = "[6.{thickness}, {length}], [6.{thickness}, 6], [6, 6], [6, {length}]"
  drawn = Canvas(svg(search.arrange(event_with([
    ("outline", "[[0, 0], [12, 0], [12, {length}], {wall}, [0, {length}]]"),
    ("pillars", "[\{\"at\": [6, 1], \"size\": [0.{thickness}, 2]}]"),
    ("tables", "[]"),
  ]))))

  for y in [1000, 7000] {
    across = List.filled_by(200, x => drawn.colour_at(point(5900 + x, y)))
    expect across.count(colour => colour == ink) >= drawn.scale / 4
  }
}

// The widths of A to Z in bold Helvetica, in thousandths of the font's size.
const capital_widths = [
  722, 722, 722, 722, 667, 611, 778, 722, 278, 556, 722, 611, 833, 722, 778, 667, 778, 722, 667,
  611, 722, 667, 944, 667, 667, 611,
]

// Whether a title of capitals and spaces is between the margins of A3.
fn fits_the_sheet(title: Str) -> Bool {
  drawing = svg(search.arrange(event_with([("title", "\"{title}\""), ("tables", "[]")])))
  size = between(drawing, `font-size="`, `"`).to_float() else panic("the title has a size")
  width = title.bytes.sum(letter => if letter == ' ' { 278 } else { capital_widths[letter - 'A'] })
  size * F64(width) / 1000.0 <= 396.0
}

test "a long title in capitals stays on the sheet" {
  couple = "MARIA MADALENA GONCALVES E MANUEL DOMINGOS MONTEIRO"
  expect fits_the_sheet("CASAMENTO DE {couple} NO SALAO DOM MANUEL DO GRANDE HOTEL")
}

test "a title of any one capital stays on the sheet, at any length" {
  expect fits_the_sheet("{Char(u8(each(65..=90)))}".repeat(each(1, 56, 60, 95, 200, 1000)))
}

test "fixed tables look different from added ones, as the key shows if there are any" {
  outcome = search.arrange(event_file.parse(samples.wedding_with_head_table()))
  drawing = svg(outcome)
  drawn = Canvas(drawing)
  var colours = Set<Text>()
  for index, table in outcome.plan.tables {
    colour = drawn.colour_at(
      table.centre.plus(if table.is_turned { point(-350, 700) } else { point(700, 350) })
    )
    meaning = if index == 0 { "Table fixed in place" } else { "Table added" }
    expect drawing.lines().any(line => line.contains(meaning) and line.contains("fill='{colour}'"))
    colours.add(colour)
  }

  expect colours.size == 2
  expect not svg(search.arrange(event_with([]))).contains("ixed")
}

test "a ruler's numbers are whole on a sheet that the room just fills" {
  named = event_with([
    ("guests", "120"),
    ("outline", "[[0, 0], [24.6, 0], [24.6, 16], [0, 16]]"),
    ("kitchen", `{"at": [0, 8], "width": 1.4}`),
    ("exits", `[{"at": [12, 0], "width": 2}]`),
    ("tables", "[{samples.rounds(14)}, " + `{"size": [0.8, 0.8], "seats": 2, "count": 1}]`),
    ("fixed", `[{"kind": 2, "at": [22, 3], "name": "Acompanhantes"}]`),
  ])

  small = event_with([
    ("guests", "8"),
    ("outline", "[[0, 0], [5.7, 0], [5.7, 4.5], [0, 4.5]]"),
    ("kitchen", `{"at": [0, 1], "width": 1}`),
    ("exits", `[{"at": [0, 3.5], "width": 1}]`),
    ("tables", `[{"diameter": 1.5, "seats": 8, "count": 1}]`),
  ])

  (event, mark) = each((named, "12.26"), (small, "2.25"))
  drawn = Canvas(svg(search.arrange(event)))
  expect drawn.scale == 25 and drawn.words.any(each => each.text == mark)
  expect drawn.cut_off().is_empty()
}

test "at every scale, all lettering is in view, however nearly the room fills the sheet" {
  // Beside one column of text, A3 takes a room of 228 by 171 mm.
  scale = each(scales)
  (width, height) = ((228 - each(0, 3, 50)) * scale / 10, (171 - each(0, 3)) * scale / 10)
  (x, y) = (report.metres(10 * width), report.metres(10 * height))
  at = "[{report.metres(10 * width - 1300)}, {report.metres(10 * height - 1300)}]"
  drawn = Canvas(svg(search.arrange(event_with([
    ("guests", "1"),
    ("outline", "[[0, 0], [{x}, 0], [{x}, {y}], [0, {y}]]"),
    ("kitchen", `{"at": [0, 0.5], "width": 1}`),
    ("exits", `[{"at": [0.5, 0], "width": 1}]`),
    ("tables", `[{"diameter": 0.8, "seats": 2, "count": 1}]`),
    ("fixed", "[\{\"kind\": 1, \"at\": {at}}]"),
  ]))))

  expect drawn.scale == scale and drawn.cut_off().is_empty()
}

// The colours that are seen on the way out through a door, at its middle.
fn colours_of(drawn: Canvas, door: Door) -> List<Text> {
  List.filled_by(9, step => drawn.colour_at(door.offset(0, -20 - 20 * step)))
}

test "a kitchen door that's also an exit shows both names and both colours" {
  event =
    event_with([("exits", `[{"at": [0, 4], "width": 1.2}]`), ("tables", "[{samples.rounds(2)}]")])
  drawn = Canvas(svg(search.arrange(event)))
  expect drawn.collisions().is_empty()
  expect ["KITCHEN", "EXIT 1", "8.00"].map(text => drawn.words.count(each => each.text == text))
    == [1, 1, 2]
  expect Set.of(colours_of(drawn, event.kitchen))
    == Set.of([pen.kitchen_colour, pen.exit_colour].map(colour => copy colour))
}

test "the names of doors that are side by side don't meet" {
  event = event_file.parse(samples.wedding(164, 14, 6, [
    ("kitchen", `{"at": [0, 11.5], "width": 1.2}`),
    (
      "exits",
      `[{"at": [14, 0], "width": 2}, {"at": [25, 15.5], "width": 1.6}, {"at": [0, 10.3], "width": 0.9}]`,
    ),
  ]))

  expect Canvas(svg(search.arrange(event))).collisions().is_empty()
}
