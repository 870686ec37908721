// The text beside the drawing: the remarks, the furniture count, a key, and a schedule of where
// each table goes. It's a list of equally high rows that flow down columns. The units are
// millimetres of paper.
import markup
import unicode/wrapping
import ./dimensions
import ./event { Event }
import ./furniture { Table, side_name }
import ./pen { faint_ink }
import ./plan { Plan }
import ./report { metres }
import ./search { Outcome }
import ./tapes { Tape, tapes_to }

const plain_column_width = 112
const runs_width = 12  // If there are long tables, the schedule says which way they run.
const gutter = 6
const row_height = 5
const characters_per_row = 68.0
const blocked_mark = "*"

// Each row is drawn with its baseline at 0. The schedule has one or more for each table.
pub type Panel {
  notes: List<Html>,
  header: Html,
  schedule: List<List<Html>>,
  pub readonly column_width: Int,
}

pub fn Panel.new(outcome: Outcome) -> Panel {
  plan = outcome.plan
  var notes = List<Html>()
  for remark in report.remarks(outcome) { notes += paragraph(remark) }
  notes += heading("Furniture")
  for (count, what) in report.furniture(plan) {
    notes.push("<g font-weight='bold'>{number(8, count.with_commas())}</g>{words(11, what)}")
  }

  if dance_floor(plan.event) is some(text) { notes += heading("Dance floor") + paragraph(text) }
  notes += heading("Key") + key(plan)
  if not plan.tables.is_empty() {
    notes += heading("Where each table goes") + paragraph(
      "Measure to the table's centre: x and y from the 0.00 marks, or by tape from the walls, named as they're drawn."
    )
  }

  tapes = plan.tables.map(table => tapes_to(plan.event, table.centre))
  if tapes.any(((across, up)) => across.is_blocked or up.is_blocked) {
    notes.push(
      words(0, "{blocked_mark} The tape meets a pillar from this wall, and from the opposite one.")
    )
  }

  extra = if plan.tables.any(table => runs(plan.event, table) is not none) { runs_width } else { 0 }
  Panel {
    notes,
    header: schedule_header(extra),
    schedule: List.filled_by(tapes.size, index => schedule_rows(plan, index, tapes[index], extra)),
    column_width: plain_column_width + extra,
  }
}

// Splits the rows into columns of this height. The schedule's header is repeated in each.
pub fn Panel.columns(self, height: Int) -> List<List<Html>> {
  capacity = height / row_height
  var columns = List<List<Html>>()
  for rows in @notes.chunks(capacity) { columns.push(copy rows) }
  for index, rows in @schedule {
    rows_needed = if index == 0 { rows.size + 1 } else { rows.size }
    is_full = columns[columns.size - 1].size + rows_needed > capacity
    if is_full { columns.push([]) }
    edit column = columns[columns.size - 1]
    if is_full or index == 0 { column.push(@header) }
    column.extend(rows)
  }

  columns
}

pub fn Panel.draw(self, columns: [List<Html>], left: Int, top: Int) -> Html {
  var placed = List<Html>()
  for across, column in columns {
    for down, row in column {
      (x, y) = (left + gutter + across * @column_width, top + (down + 1) * row_height - 1)
      placed.push("<g transform='translate({x},{y})'>{row}</g>\n")
    }
  }

  "<g font-size='3'>\n{placed}</g>"
}

fn words(x: Int, text: Str) -> Html { "<text x='{x}'>{text}</text>" }
fn number(right: Int, text: Str) -> Html { "<text x='{right}' text-anchor='end'>{text}</text>" }

fn paragraph(text: Str) -> List<Html> {
  lines = wrapping.at_spaces(text, characters_per_row, line => F64(line.char_count()))
  lines.map(line => words(0, line))
}

fn heading(text: Str) -> List<Html> {
  ["", "<text font-size='3.8' font-weight='bold'>{text}</text>"]
}

// The crew may have to lay the dance floor too.
fn dance_floor(event: Event) -> Text? {
  floor = try event.dance_floor
  extent = floor.bounds().extent()
  at = dimensions.position(event.outline, floor.bounds().centre())
  size = if floor.radius > 0 {
    "Round {metres(extent.x)}"
  } else {
    "{metres(extent.x)} × {metres(extent.y)}"
  }

  "{size} m, centred at x {metres(at.x)} and y {metres(at.y)}."
}

fn key(plan: Plan) -> List<Html> {
  event = plan.event
  var rows = List<Html>()
  if not event.fixed.is_empty() {
    rows.push(key_table(pen.fixed_colour, 0.6, "Table fixed in place"))
    rows.push(key_table("white", 0.2, "Table added around the fixed ones"))
  }

  rows + [
    key_area(pen.chair_zone_colour, "Chairs, pulled out {metres(event.chair_depth)} m"),
    key_area(pen.walkway_colour, "Walkway, {metres(event.walkway)} m wide"),
    key_area(pen.door_zone_colour, "Kept clear at a door"),
    key_line(pen.kitchen_colour, "none", "Path from the kitchen"),
    key_line(pen.exit_colour, "1 1", "Path to an exit"),
  ]
}

fn key_table(colour: Str, edge: F64, meaning: Str) -> Html {
  "<rect y='-2.8' width='8' height='3.4' fill='{colour}' stroke='{pen.ink}' stroke-width='{edge}'/>{words(11, meaning)}"
}

fn key_area(colour: Str, meaning: Str) -> Html {
  "<rect y='-2.8' width='8' height='3.4' fill='{colour}'/>{words(11, meaning)}"
}

fn key_line(colour: Str, dashes: Str, meaning: Str) -> Html {
  "<path d='M0,-1H8' stroke='{colour}' stroke-width='0.4' stroke-dasharray='{dashes}'/>{words(11, meaning)}"
}

fn runs(event: Event, table: Table) -> Str? {
  match event.storage[table.kind].top {
    :round(_) => none
    :long(_, _) => if table.is_turned { "along y" } else { "along x" }
  }
}

// Here and below, `extra` is the width of the "Runs" column, or 0 if there's none.
fn text_width(extra: Int) -> Int { plain_column_width + extra - gutter }

fn schedule_header(extra: Int) -> Html {
  var cells: List<Html> = [number(7, "No."), words(9, "Table")]
  if extra > 0 { cells.push(words(37, "Runs")) }
  cells += [
    number(extra + 44, "Chairs"),
    number(extra + 55, "x"),
    number(extra + 66, "y"),
    words(extra + 72, "Tape from the walls"),
  ]

  """
    <g font-weight="bold">{cells}</g><path d="M0,1.3H{text_width(extra)}" stroke="{faint_ink}" stroke-width="0.2"/>
    """
}

// A table's name and its side, if it has them, each get a row below its own.
fn schedule_rows(plan: Plan, index: Int, tapes: (Tape, Tape), extra: Int) -> List<Html> {
  table = plan.tables[index]
  at = dimensions.position(plan.event.outline, table.centre)
  var cells: List<Html> = [
    number(7, "{index + 1}"),
    words(9, report.kind_name(plan.event.storage[table.kind])),
  ]

  if runs(plan.event, table) is some(direction) { cells.push(words(37, direction)) }
  cells += [
    number(extra + 44, "{plan.chairs[index]}"),
    number(extra + 55, metres(at.x)),
    number(extra + 66, metres(at.y)),
    tape(extra + 77, tapes.0),
    tape(extra + 95, tapes.1),
  ]

  var rows: List<Html> = ["{cells}"]
  if plan.event.given_name(index) is some(name) {
    rows.push("<g font-weight='bold'>{words(9, name)}</g>")
  }

  if side_name(table.sides, table.is_turned) is some(side) {
    rows.push(words(9, "Chairs on the {side} side only"))
  }

  stripe = if index % 2 == 1 { "#f1f3f5" } else { "none" }
  rows.map(row => striped(row, text_width(extra), stripe))
}

fn striped(row: Html, width: Int, colour: Str) -> Html {
  "<rect y='-3.6' width='{width}' height='{row_height}' fill='{colour}'/>{row}"
}

fn tape(right: Int, measured: Tape) -> Html {
  mark = if measured.is_blocked { blocked_mark } else { "" }
  "{number(right, metres(measured.length))}{words(right + 1, measured.side.name + mark)}"
}
