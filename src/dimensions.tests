import ./samples { event_with }
import ./search

fn drawn_for(plan: Plan) -> Text {
  Dimensions(plan, doors.place_names(plan, 100), 100).draw().text()
}

test "the walls' lengths are drawn, and a table's centre is marked from the room's corner" {
  plan = search.arrange(event_with([
    ("guests", "8"),
    ("outline", "[[5, 1], [17.5, 1], [17.5, 9], [5, 9]]"),
    ("kitchen", `{"at": [5, 4], "width": 1}`),
    ("exits", `[{"at": [17.5, 4], "width": 1}]`),
  ])).plan

  expect plan.tables[0].centre == point(11_250, 5000)
  drawn = drawn_for(plan)
  expect [">12.50<", ">8.00<", ">6.25<", ">4.00<"].map(text => drawn.count(text)) == [2, 2, 1, 1]
}

test "a stray table's mark doesn't take the place of a whole row's" {
  expect legible([4620, 4780, 4780, 8470], 375) == [0, 4780, 8470]
}

test "the sides of a notch get their lengths only if the whole numbers fit in it" {
  (right, count) = each(("5.01", 0), ("6.3", 0), ("7.5", 2))
  outline = "[[0, 0], [12, 0], [12, 8], [{right}, 8], [{right}, 4.7], [5, 4.7], [5, 8], [0, 8]]"
  plan = search.arrange(event_with([("outline", outline), ("tables", "[]")])).plan
  expect drawn_for(plan).count(">3.30<") == count
}
