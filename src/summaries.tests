// The summary that a test expects the command to print. It shares no code with report.stet.

const layouts = [
  "straight, with a walkway between all tables",
  "staggered, with a walkway between all tables",
  "straight, with a walkway between rows",
  "staggered, with a walkway between rows",
  "straight, with a walkway between pairs of rows",
  "staggered, with a walkway between pairs of rows",
]

// How far down that list the search went.
pub table Tried | count: Size {
  no_layouts    | 0
  roomy_layouts | 2
  all_layouts   | 6
}

pub const straight_layout = "The layout is straight, with a walkway between all tables."

// This is for an event with no title. Each layout that was tried seats as many as there are chairs.
pub fn summary(sentences: [Str], tables: [Text], chairs: Int, tried: Tried) -> Text {
  var text = "Banquet room setup plan\n{sentences.join("\n")}\n\nFurniture\n{tables.join("")}"
  text += row(chairs, if chairs == 1 { "chair" } else { "chairs" })
  if tried.count > 0 { text += "\nGuests seated by each layout that was tried\n" }
  for layout in layouts[..tried.count] { text += row(chairs, layout) }
  text
}

pub fn row(count: Int, what: Str) -> Text { "{count}".pad_start(6) + "  {what}\n" }

// The rows for `samples.rounds` and `samples.longs`.
pub fn rounds_used(count: Int, of: Int) -> Text {
  row(count, "round 1.80 m, for 10 (of {of} in storage)")
}

pub fn longs_used(count: Int, of: Int) -> Text {
  row(count, "long 2.40 × 0.90 m, for 8 (of {of} in storage)")
}
