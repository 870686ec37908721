import ./event_file
import ./geometry { Point, point }
import ./model
import ./rooms { Room }
import ./samples { event_with }
import ./search

// The text in a row, with a space between its cells.
fn text_of(row: Html) -> Text {
  row.text().split('<').filter_map(part => part.cut('>').1).filter(text => text != "").join(" ")
}

test "the panel counts the furniture, and says where a table goes" {
  outcome =
    search.arrange(event_with([("guests", "7"), ("outline", "[[0, 0], [12, 0], [12, 7], [0, 7]]")]))
  expect outcome.plan.tables.map(table => table.centre) == [point(6000, 3500)]

  rows = Panel(outcome).columns(230)[0].map(text_of)
  expect rows.has("1 round 1.50 m, for 8 (of 4 in storage)") and rows.has("7 chairs")
  expect rows.last() == "1 round 1.50 m 7 6.00 3.50 6.00 left 3.50 bottom"
}

// Walks from a point until it's out of the room. Returns how far that was, to the next centimetre,
// and whether a pillar was met.
fn walk_to_wall(event: Event, from: Point, step: Point) -> (Int, Bool) {
  walls = model.walls_and_fixtures(Event { ..event, pillars: [], dance_floor: none })
  var to = from
  while walls.all(wall => model.gap_between(model.stroke(from, to), wall) > 0.0) {
    to = to.plus(step)
  }

  is_met = event.pillars.any(pillar => model.gap_between(model.stroke(from, to), pillar) < 1.0)
  (from.distance_to(to), is_met)
}

// Follows each row of the schedule as the crew would.
fn expect_true_tapes(event: Event) {
  outcome = search.arrange(event)
  panel = Panel(outcome)
  rows = panel.schedule.map(entry => text_of(entry[0]))
  for index, table in outcome.plan.tables {
    [across, across_wall, up, up_wall] = rows[index].words().list().last_items(4) else {
      panic("a row ends with two tapes")
    }

    for (length, wall, names, step) in [
      (across, across_wall, ["left", "right"], point(10, 0)),
      (up, up_wall, ["bottom", "top"], point(0, 10)),
    ] {
      walks = [point(-step.x, -step.y), step].map(way => walk_to_wall(event, table.centre, way))
      named = names.find(wall.trim_suffix("*")) else panic("{wall} isn't a wall")
      ((distance, is_met), (other_distance, is_other_met)) = (walks[named], walks[1 - named])
      expect [metres(distance), metres(distance - 10)].has(length)
      expect wall.ends_with("*") == is_met
      if is_met { expect is_other_met }
      if is_met == is_other_met { expect distance <= other_distance }
    }
  }

  explained = panel.notes.map(text_of).count(note => note.starts_with("*"))
  expect explained == Int(rows.any(row => row.contains("*")))
}

test "no tape goes through the stage" {
  expect_true_tapes(event_file.parse(samples.banquet_with_stage()))
}

test "in any room, a tape is from the nearer wall that's clear, and is marked if neither is" {
  expect_true_tapes(Room { ..Room.crowded(each(0..40)), guests: 60 }.event())
}

test "a tape that has a pillar either way is marked, and the mark is explained by the schedule" {
  outcome = search.arrange(event_with([
    ("guests", "7"),
    ("pillars", `[{"at": [6, 0], "size": [12, 0.2]}, {"at": [6, 8], "size": [12, 0.2]}]`),
  ]))

  expect Panel(outcome).columns(230)[0].map(text_of).last_items(3) == [
    "* The tape meets a pillar from this wall, and from the opposite one.",
    "No. Table Chairs x y Tape from the walls",
    "1 round 1.50 m 7 6.00 4.00 6.00 left 4.00 bottom*",
  ]
}

test "at any height, every table is listed once, in order, and under a header" {
  outcome = search.arrange(event_with([
    ("guests", "240"),
    ("outline", "[[0, 0], [12, 0], [12, 60], [0, 60]]"),
    ("tables", `[{"diameter": 1.5, "seats": 8, "count": 30}]`),
  ]))

  panel = Panel(outcome)
  for height in 50..250 by 5 {
    var listed = List<Int>()
    for column in panel.columns(height) {
      expect column.size * row_height <= height
      var has_header = false
      for row in column.map(text_of) {
        if has_header {
          listed.push(row.cut(' ').0.to_int() else panic("{row} isn't a table"))
        }

        if row.starts_with("No. ") { has_header = true }
      }
    }

    expect listed == List.filled_by(30, index => index + 1)
  }
}

test "the dance floor's size and place are given" {
  expect dance_floor(event_with([("dance_floor", `{"at": [6, 6.5], "size": [4, 3]}`)]))
    == "4.00 × 3.00 m, centred at x 6.00 and y 6.50."
  expect dance_floor(event_with([("dance_floor", `{"at": [5, 4], "diameter": 3.5}`)]))
    == "Round 3.50 m, centred at x 5.00 and y 4.00."
}

test "the schedule says which way every long table runs, and gives any name and side" {
  outcome = search.arrange(
    event_file.parse(each(samples.wedding_with_head_table(), samples.banquet_with_stage()))
  )
  event = outcome.plan.event
  for index, entry in Panel(outcome).schedule {
    (rows, top) = (entry.map(text_of), outcome.plan.tables[index].top(event).bounds().extent())
    expect rows[0].contains(" m along x ") == (top.x > top.y)
    expect rows[0].contains(" m along y ") == (top.y > top.x)
    if index < event.fixed.size {
      expect rows[1..] == ["Inês e Tiago", "Chairs on the left side only"]
    } else {
      expect rows.size == 1
    }
  }
}

test "at any height, a table's name and side stay in its column" {
  panel = Panel(search.arrange(event_file.parse(samples.wedding_with_head_table())))
  for height in 50..250 by 5 {
    columns = panel.columns(height)
    expect columns.all(column => column.size * row_height <= height)
    holding =
      columns.map(column => panel.schedule[0].count(row => column.map(text_of).has(text_of(row))))
    expect holding.filter(count => count > 0) == [3]
  }
}
