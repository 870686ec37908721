// What the setup crew measures: each table's distances from the walls, and the dimensions that are
// drawn around the room.
import markup
import ./geometry { Point, are_apart, disc, point }
import ./outline { Outline }
import ./picture { coordinates, faint_ink, label }
import ./plan { Plan }
import ./report { metres }

pub type Side = left | right | bottom | top

// How far it is, straight across or straight up or down the drawing, to the first wall on that
// side.
pub data Tape { side: Side, length: Int }

// The measurements from the nearer of the left and right walls, and of the bottom and top ones.
pub fn tapes(outline: Outline, at: Point) -> (Tape, Tape) {
  mirrored = outline.corners.map(corner => point(corner.y, corner.x))
  across = to_nearest_wall(outline.corners, at)
  up = to_nearest_wall(mirrored, point(at.y, at.x))
  (
    Tape { side: if across < 0 { :left } else { :right }, length: across.abs() },
    Tape { side: if up < 0 { :bottom } else { :top }, length: up.abs() },
  )
}

// The signed distance along x from a point in the room to the nearest wall.
fn to_nearest_wall(corners: [Point], at: Point) -> Int {
  var hits = List<Int>()
  for index, from in corners {
    to = corners[(index + 1) % corners.size]
    if from.y != to.y and min(from.y, to.y) <= at.y <= max(from.y, to.y) {
      hits.push(from.x + (to.x - from.x) * (at.y - from.y) / (to.y - from.y) - at.x)
    }
  }

  hits.min_by(hit => (hit.abs(), hit)) else panic("there are walls all around a table")
}

// A table's centre, from the leftmost and the lowest points of the room.
pub fn position(outline: Outline, at: Point) -> Point { at.minus(outline.bounds().low) }

// The length of each wall, and a ruler below the room and one beside it that mark the tables'
// centres. The units are those of `picture.room`, which has to be drawn over this, since the end
// of a line may reach into another part of the room.
pub fn dimensions(plan: Plan, scale: Int) -> Html {
  outline = plan.event.outline
  positions = plan.tables.map(table => position(outline, table.centre))
  low = outline.bounds().low
  extent = outline.bounds().extent()
  walls = List.filled_by(outline.corners.size, wall => wall_length(outline, wall, scale))
  below = ruler(low, point(1, 0), positions.map(at => at.x), extent.x, scale)
  beside = ruler(low, point(0, 1), positions.map(at => at.y), extent.y, scale)
  "<g fill='{faint_ink}'>{walls}</g>\n{below}\n{beside}"
}

fn wall_length(outline: Outline, wall: Size, scale: Int) -> Html {
  (from, to) = (outline.corners[wall], outline.wall_end(wall))
  length = from.distance_to(to)
  if length < 8 * scale { return "" }  // There's no room for the number.

  // The line is beyond the doors' names.
  along = to.minus(from)
  start = from.plus(outside(along, picture.wall_thickness + 6 * scale))
  end = start.plus(along)
  tick = outside(along, scale)
  middle = point((start.x + end.x) / 2, (start.y + end.y) / 2).plus(outside(along, 2 * scale))

  // Behind a partition or a narrow notch, there's more of the room where the number would go.
  // A digit is 1.4 mm wide.
  number = disc(middle, metres(length).size * 7 * scale / 10)
  is_clear = outline.walls().all(other => are_apart(number, other, picture.wall_thickness))
  if outline.contains(middle) or not is_clear { return "" }

  strokes = segment(start, end)
    + segment(start.minus(tick), start.plus(tick))
    + segment(end.minus(tick), end.plus(tick))

  "{lines(strokes, scale)}{label(metres(length), middle, 5 * scale / 2, along)}\n"
}

// A step of this length out of the room, through a wall that runs in the direction `along`.
fn outside(along: Point, distance: Int) -> Point {
  length = along.distance_to(point(0, 0))
  point(along.y * distance / length, -along.x * distance / length)
}

// Zero, and as many marks as have `spacing` for their numbers. Where two are too close, the one
// that more tables share is kept. The schedule has them all.
fn legible(marks: [Int], spacing: Int) -> List<Int> {
  var counts = Map<Int, Int>(), kept: List<Int> = [0]
  for mark in marks { counts.increment(mark) }
  for entry in counts.entry_list().sorted_by(entry => -entry.value) {
    if kept.all(other => (entry.key - other).abs() >= spacing) { kept.push(entry.key) }
  }

  kept
}

// `axis` is a unit step along the ruler.
fn ruler(origin: Point, axis: Point, marks: [Int], length: Int, scale: Int) -> Html {
  sideways = point(axis.y, axis.x)
  var strokes =
    segment(ruler_point(origin, axis, 0, 13 * scale), ruler_point(origin, axis, length, 13 * scale))
  var labels = List<Html>()
  for mark in legible(marks, 3 * scale) {
    strokes += segment(
      ruler_point(origin, axis, mark, 23 * scale / 2),
      ruler_point(origin, axis, mark, 14 * scale),
    )
    labels.push(
      label(metres(mark), ruler_point(origin, axis, mark, 19 * scale), 5 * scale / 2, sideways)
    )
  }

  name = label(
    if axis.x == 1 { "x" } else { "y" },
    ruler_point(origin, axis, length + 2 * scale, 13 * scale),
    3 * scale,
  )
  "{lines(strokes, scale)}{labels}<g font-style='italic'>{name}</g>"
}

fn ruler_point(origin: Point, axis: Point, along: Int, out: Int) -> Point {
  beyond_wall = picture.wall_thickness + out
  origin.plus(point(axis.x * along - axis.y * beyond_wall, axis.y * along - axis.x * beyond_wall))
}

fn segment(from: Point, to: Point) -> Text { "M{coordinates(from)}L{coordinates(to)}" }

fn lines(strokes: Str, scale: Int) -> Html {
  "<path d='{strokes}' fill='none' stroke='{faint_ink}' stroke-width='{scale / 6}'/>"
}
