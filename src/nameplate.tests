import random
import ./canvas { between, numbers }
import ./event { FixedTable }
import ./event_file
import ./model
import ./rooms { Room }
import ./samples
import ./search
import ./sheet

const names = [
  "A",
  "Inês e Tiago",
  "Família do noivo, Açores",
  "WWWWWWWWWWWWWWWWWWWWWWWW",
  "a b c d e f g h i j k l",
]

fn drawing_of(name: Str) -> Text {
  var event = event_file.parse(samples.ballroom_with([
    ("guests", "6"),
    ("fixed", `[{"kind": 2, "at": [9, 5]}]`),
  ]))
  event.fixed[0].name = name
  sheet.svg(search.arrange(event))
}

test "the whole name is at its table with the number, and is 2.5 mm high on paper" {
  name = each(names)
  drawing = drawing_of(name)
  group = between(drawing, `id="table-1"`, "\n</g>")
  lettering = between(group, "<text font-size=", "</text>")
  expect lettering.split('<').filter_map(part => part.cut('>').1).join("") == name
  expect 2 * numbers(between(lettering, `"`, `"`))[0]
    >= 5 * numbers(between(drawing, "Scale 1:", " "))[0]
  expect group.contains(">1</text>")
  expect group.count("<rect x=") == group.count("<tspan") + 1  // The number has a backing too.
}

test "a name changes the scale only if it wouldn't fit" {
  (name, scale) = each(
    ("Família do noivo, Açores", "1:100 on A3"),
    ("Administração-Geral", "1:75 on A2"),
    ("WWWWWWWWWWWWWWWWWWWWWWWW", "1:25 on A0"),
  )

  expect between(drawing_of(name), "Scale ", ".") == scale
}

test "a name can't put markup in the drawing" {
  drawing = drawing_of("<b>&")
  expect drawing.count("&lt;b&gt;&amp;") == 2 and not drawing.contains("<b>")
}

test "a name that's said to fit is within its own table and chairs" (seed: u16) {
  var event = Room.crowded(seed).event(), rng = random.new(seed)
  table = rooms.any_table(event, edit rng)
  event.fixed = [FixedTable { table, name: names[rng.below(names.size)] }]
  scale = 25 * rng.between(1, 8)
  plate = of_table(event, 0, scale) else panic("the table has a name")
  zone = model.with_chairs_out(event, table)
  expect all_fit(event, scale)
    == plate.area().corners.all(at => model.gap_between(model.stroke(at, at), zone) < 1.0)
}
