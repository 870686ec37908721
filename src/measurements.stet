// What the setup crew measures: each table's distances from the walls, and the dimensions that are
// drawn around the room.
import markup
import ./event { Event }
import ./geometry { Point, Shape, are_apart, disc, keep_gap, line, point }
import ./outline { Outline }
import ./picture { coordinates, faint_ink, label }
import ./plan { Plan }
import ./report { metres }

// A unit step toward each side.
pub table Side | x: Int | y: Int {
  left         | -1     | 0
  right        | 1      | 0
  bottom       | 0      | -1
  top          | 0      | 1
}

// How far it is, straight across or straight up or down the drawing, to the first wall on that
// side. It's blocked if it meets a pillar on the way.
pub data Tape { side: Side, length: Int, is_blocked: Bool = false }

// A measurement from the left or the right wall, and one from the bottom or the top wall.
pub fn tapes(event: Event, at: Point) -> (Tape, Tape) {
  // No tape passes through a pillar, or touches one, without being marked.
  claim every pillar in event.pillars {
    (result.0.is_blocked or result.0.misses(at, pillar))
      and (result.1.is_blocked or result.1.misses(at, pillar))
  }

  corners = event.outline.corners
  (left, right) = to_walls(corners, at)
  (bottom, top) = to_walls(corners.map(corner => point(corner.y, corner.x)), point(at.y, at.x))
  (
    better(Tape(event, at, :left, left), Tape(event, at, :right, right)),
    better(Tape(event, at, :bottom, bottom), Tape(event, at, :top, top)),
  )
}

// Laid out from `at`, the tape stays a millimetre from the shape.
pub spec fn Tape.misses(self, at: Point, shape: Shape) -> Bool {
  wall = match @side {
    :left => point(at.x - @length, at.y)
    :right => point(at.x + @length, at.y)
    :bottom => point(at.x, at.y - @length)
    :top => point(at.x, at.y + @length)
  }

  keep_gap(line(at, wall), shape, 1)
}

fn Tape.new(event: Event, at: Point, side: Side, length: Int) -> Tape {
  path = line(at, at.plus(point(side.x * length, side.y * length)))
  Tape { side, length, is_blocked: not event.pillars.all(pillar => are_apart(path, pillar, 1)) }
}

// The shorter of two tapes, unless only the other is clear.
fn better(a: Tape, b: Tape) -> Tape {
  if (a.is_blocked, a.length) <= (b.is_blocked, b.length) { a } else { b }
}

// The distances from a point in the room to the first wall on its left, and the first on its right.
fn to_walls(corners: [Point], at: Point) -> (Int, Int) {
  var hits = List<Int>()
  for index, from in corners {
    to = corners[(index + 1) % corners.size]
    if from.y != to.y and min(from.y, to.y) <= at.y <= max(from.y, to.y) {
      hits.push(from.x + (to.x - from.x) * (at.y - from.y) / (to.y - from.y) - at.x)
    }
  }

  left = hits.filter(hit => hit < 0).max() else panic("there's a wall on each side of a table")
  right = hits.filter(hit => hit > 0).min() else panic("there's a wall on each side of a table")
  (-left, right)
}

// A table's centre, from the leftmost and the lowest points of the room.
pub fn position(outline: Outline, at: Point) -> Point { at.minus(outline.bounds().low) }

// The length of each wall, and a ruler below the room and one beside it that mark the tables'
// centres. The units are those of `picture.room`, which has to be drawn over this, since the end
// of a line may reach into another part of the room.
pub fn dimensions(plan: Plan, scale: Int) -> Html {
  outline = plan.event.outline
  positions = plan.tables.map(table => position(outline, table.centre))
  low = outline.bounds().low
  extent = outline.bounds().extent()
  walls = List.filled_by(outline.corners.size, wall => wall_length(outline, wall, scale))
  below = ruler(low, point(1, 0), positions.map(at => at.x), extent.x, scale)
  beside = ruler(low, point(0, 1), positions.map(at => at.y), extent.y, scale)
  "<g fill='{faint_ink}'>{walls}</g>\n{below}\n{beside}"
}

fn wall_length(outline: Outline, wall: Size, scale: Int) -> Html {
  (from, to) = (outline.corners[wall], outline.wall_end(wall))
  length = from.distance_to(to)
  if length < 8 * scale { return "" }  // There's no room for the number.

  // The line is beyond the doors' names.
  along = to.minus(from)
  start = from.plus(outside(along, picture.wall_thickness + 6 * scale))
  end = start.plus(along)
  tick = outside(along, scale)
  middle = point((start.x + end.x) / 2, (start.y + end.y) / 2).plus(outside(along, 2 * scale))

  // Behind a partition or a narrow notch, there's more of the room where the number would go.
  // A digit is 1.4 mm wide.
  number = disc(middle, metres(length).size * 7 * scale / 10)
  is_clear = outline.walls().all(other => are_apart(number, other, picture.wall_thickness))
  if outline.contains(middle) or not is_clear { return "" }

  strokes = segment(start, end)
    + segment(start.minus(tick), start.plus(tick))
    + segment(end.minus(tick), end.plus(tick))

  "{lines(strokes, scale)}{label(metres(length), middle, 5 * scale / 2, along)}\n"
}

// A step of this length out of the room, through a wall that runs in the direction `along`.
fn outside(along: Point, distance: Int) -> Point {
  length = along.distance_to(point(0, 0))
  point(along.y * distance / length, -along.x * distance / length)
}

// Zero, and as many marks as have `spacing` for their numbers. Where two are too close, the one
// that more tables share is kept. The schedule has them all.
fn legible(marks: [Int], spacing: Int) -> List<Int> {
  var counts = Map<Int, Int>(), kept: List<Int> = [0]
  for mark in marks { counts.increment(mark) }
  for entry in counts.entry_list().sorted_by(entry => -entry.value) {
    if kept.all(other => (entry.key - other).abs() >= spacing) { kept.push(entry.key) }
  }

  kept
}

// `axis` is a unit step along the ruler.
fn ruler(origin: Point, axis: Point, marks: [Int], length: Int, scale: Int) -> Html {
  sideways = point(axis.y, axis.x)
  var strokes =
    segment(ruler_point(origin, axis, 0, 13 * scale), ruler_point(origin, axis, length, 13 * scale))
  var labels = List<Html>()
  for mark in legible(marks, 3 * scale) {
    strokes += segment(
      ruler_point(origin, axis, mark, 23 * scale / 2),
      ruler_point(origin, axis, mark, 14 * scale),
    )
    labels.push(
      label(metres(mark), ruler_point(origin, axis, mark, 19 * scale), 5 * scale / 2, sideways)
    )
  }

  name = label(
    if axis.x == 1 { "x" } else { "y" },
    ruler_point(origin, axis, length + 2 * scale, 13 * scale),
    3 * scale,
  )
  "{lines(strokes, scale)}{labels}<g font-style='italic'>{name}</g>"
}

fn ruler_point(origin: Point, axis: Point, along: Int, out: Int) -> Point {
  beyond_wall = picture.wall_thickness + out
  origin.plus(point(axis.x * along - axis.y * beyond_wall, axis.y * along - axis.x * beyond_wall))
}

fn segment(from: Point, to: Point) -> Text { "M{coordinates(from)}L{coordinates(to)}" }

fn lines(strokes: Str, scale: Int) -> Html {
  "<path d='{strokes}' fill='none' stroke='{faint_ink}' stroke-width='{scale / 6}'/>"
}
