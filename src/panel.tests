import ./geometry
import ./samples { event_with }
import ./search

// The text in a row, with a space between its cells.
fn text_of(row: Html) -> Text {
  row.text().split('<').filter_map(part => part.cut('>').1).filter(text => text != "").join(" ")
}

test "the panel counts the furniture, and says where a table goes" {
  outcome =
    search.arrange(event_with([("guests", "7"), ("outline", "[[0, 0], [12, 0], [12, 7], [0, 7]]")]))
  expect outcome.plan.tables.map(table => table.centre) == [geometry.point(6000, 3500)]

  rows = Panel(outcome).columns(230)[0].map(text_of)
  expect rows.has("1 round 1.50 m, for 8 (of 4 in storage)") and rows.has("7 chairs")
  expect rows.last() == "1 round 1.50 m 7 6.00 3.50 6.00 left 3.50 bottom"
}

test "at any height, every table is listed once, in order, and under a header" {
  outcome = search.arrange(event_with([
    ("guests", "240"),
    ("outline", "[[0, 0], [12, 0], [12, 60], [0, 60]]"),
    ("tables", `[{"diameter": 1.5, "seats": 8, "count": 30}]`),
  ]))

  panel = Panel(outcome)
  for height in 50..250 by 5 {
    var listed = List<Int>()
    for column in panel.columns(height) {
      expect column.size * row_height <= height
      var has_header = false
      for row in column.map(text_of) {
        if has_header {
          listed.push(row.cut(' ').0.to_int() else panic("{row} isn't a table"))
        }

        if row.starts_with("No. ") { has_header = true }
      }
    }

    expect listed == List.filled_by(30, index => index + 1)
  }
}

test "the dance floor's size and place are given" {
  expect dance_floor(event_with([("dance_floor", `{"at": [6, 6.5], "size": [4, 3]}`)]))
    == "4.00 × 3.00 m, centred at x 6.00 and y 6.50."
  expect dance_floor(event_with([("dance_floor", `{"at": [5, 4], "diameter": 3.5}`)]))
    == "Round 3.50 m, centred at x 5.00 and y 4.00."
}
