// Regular arrangements of one kind of table, and the places in them that are free.
import ./event { Event }
import ./furniture { Table, elbow_room }
import ./geometry { Bounds, Point, Shape, are_apart, point }
import ./reach { aisle_slack }

// In a staggered pattern, every other row is shifted by half a table.
pub type Pattern = straight | staggered

// From the most comfortable to the most crowded.
pub table Spacing | description: Str {
  roomy           | "a walkway between all tables"
  rows            | "a walkway between rows"
  paired          | "a walkway between pairs of rows"
}

// Rows run from left to right, unless they run up.
pub data Style { pattern: Pattern, spacing: Spacing, runs_up: Bool }

// A lattice is tried at this many offsets in each direction, besides centred and flush with a wall.
const even_offsets = 12

// Centres are on whole centimetres, so that the measurements on the drawing are exact.
const centimetre = 10

// The least gap between the chairs of any two tables.
pub fn Spacing.least_gap(self, event: Event) -> Int {
  if self == :roomy { aisle(event) } else { elbow_room }
}

fn aisle(event: Event) -> Int { event.walkway + aisle_slack }

// Here x is along a row and y is across the rows.
pub type Lattice {
  style: Style,
  sample: Table,
  centres: Bounds,      // where a centre can be, going by the room's bounds alone
  zone: Point,          // the size of a table with its chairs
  pitch: Int,           // from one table to the next in its row
  row_steps: [Int; 2],  // from an even row to the next, and from an odd one
}

// The lattices in this style for a kind of table: one for each way that it can face.
pub fn lattices(event: Event, style: Style, kind: Size) -> List<Lattice> {
  crosswise =
    Lattice(event, style, Table { kind, centre: point(0, 0), is_turned: not style.runs_up })
  lengthwise = Lattice(event, style, Table { kind, centre: point(0, 0), is_turned: style.runs_up })
  match event.storage[kind].top {
    :round(_) => [Lattice(event, style, Table { kind, centre: point(0, 0) })]

    // Two rows of tables set end to end would trap the guests who sit between them.
    :long(_, _) if style.spacing == :paired => [crosswise]
    :long(_, _) => [lengthwise, crosswise]
  }
}

// Converts between the room's axes and the lattice's, in either direction.
fn Style.flipped(self, at: Point) -> Point {
  if @runs_up { point(at.y, at.x) } else { at }
}

fn Lattice.new(event: Event, style: Style, sample: Table) -> Lattice {
  zone = style.flipped(sample.zone(event).bounds().extent())
  pitch = (zone.x + style.spacing.least_gap(event)).round_up(2 * centimetre)
  nests = style.pattern == :staggered and event.storage[sample.kind].top is :round(_)
  first_gap = if style.spacing == :paired { elbow_room } else { aisle(event) }
  row_steps = [
    row_step(zone.y + first_gap, pitch, nests),
    row_step(zone.y + aisle(event), pitch, nests),
  ]

  room = event.outline.bounds()
  inset = point(
    (zone.x / 2 + elbow_room).round_up(centimetre),
    (zone.y / 2 + elbow_room).round_up(centimetre),
  )

  centres = Bounds {
    low: style.flipped(room.low).plus(inset),
    high: style.flipped(room.high).minus(inset),
  }

  Lattice { style, sample, centres, zone, pitch, row_steps }
}

// The step between rows whose tables are to be `distance` apart. Staggered round tables nest into
// each other's gaps, which brings their rows closer.
fn row_step(distance: Int, pitch: Int, nests: Bool) -> Int {
  step = if nests { (distance * distance - pitch * pitch / 4).isqrt() + 1 } else { distance }
  step.round_up(centimetre)
}

// Where to start something that repeats every `period`, in a space that's `span` long.
fn offsets(span: Int, period: Int) -> List<Int> {
  flush = span.floor_mod(period)
  var offsets: List<Int> = [flush / 2, (flush + period) / 2, flush]
  for step in 0..even_offsets { offsets.push(period * step / even_offsets) }
  offsets.map(offset => offset - offset % centimetre)
}

// A shape that a table's chairs have to stay `gap` away from.
pub data Keepout { shape: Shape, gap: Int }

// A keepout can only be in the way of a table whose centre is nearer than `reach` to `core`. An
// upright one always is then, which saves the slower test that any shape can take.
data Nearby { keepout: Keepout, core: Bounds, reach: Int, is_upright: Bool }

fn Nearby.reaches(self, centre: Point) -> Bool {
  @core.low.x - @reach < centre.x < @core.high.x + @reach
    and @core.square_distance_to(centre) < @reach * @reach
}

// A row of a lattice, and what's near enough to be in its way.
data Row { y: Int, shift: Int, nearby: List<Nearby> }

// Slides the lattice across its rows and along them. The result has a list for each offset across,
// which has the free places for each offset along.
pub fn Lattice.placements(self, event: Event, keepouts: [Keepout]) -> List<List<List<Table>>> {
  span = @centres.extent()
  period = if @style.spacing == :paired { @row_steps.sum() } else { @row_steps[0] }
  nearby = keepouts.map(keepout => @nearby(event, keepout))
  offsets(span.y, period).map(across => {
    rows = @rows_from(@centres.low.y + across - period, nearby)
    offsets(span.x, @pitch).map(along => @free_places(event, rows, along))
  })
}

fn Lattice.nearby(self, event: Event, keepout: Keepout) -> Nearby {
  zone = @sample.zone(event)
  half = Bounds.of(zone.corners).high
  bounds = Bounds.of(keepout.shape.corners)
  core = Bounds {
    low: @style.flipped(bounds.low.minus(half)),
    high: @style.flipped(bounds.high.plus(half)),
  }

  reach = keepout.shape.radius + keepout.gap + zone.radius
  Nearby { keepout, core, reach, is_upright: keepout.shape.is_upright() }
}

fn Lattice.rows_from(self, first_y: Int, all: [Nearby]) -> List<Row> {
  var rows = List<Row>(), y = first_y, parity = 0
  while y <= @centres.high.y {
    if y >= @centres.low.y {
      nearby = all.filter(each => each.core.low.y - each.reach < y < each.core.high.y + each.reach)
      shift = if @style.pattern == :staggered { parity * @pitch / 2 } else { 0 }
      rows.push(Row { y, shift, nearby })
    }

    y += @row_steps[parity]
    parity = 1 - parity
  }

  rows
}

fn Lattice.free_places(self, event: Event, rows: [Row], along: Int) -> List<Table> {
  var places = List<Table>()
  for row in rows {
    var x = @centres.low.x + (along + row.shift) % @pitch
    while x <= @centres.high.x {
      table = Table { ..@sample, centre: @style.flipped(point(x, row.y)) }
      is_free = row.nearby.all(each => {
        not each.reaches(point(x, row.y))
          or (not each.is_upright
            and are_apart(table.zone(event), each.keepout.shape, each.keepout.gap))
      })

      if is_free and event.outline.contains(table.centre) { places.push(table) }
      x += @pitch
    }
  }

  places
}
