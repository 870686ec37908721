// Draws the measurements around the room. The units are those of pen.stet.
import markup
import ./doors { Name }
import ./geometry { Bounds, Point, Shape, are_apart, disc, line, point }
import ./lettering { Label }
import ./outline { Outline }
import ./pen { coordinates, faint_ink, wall_thickness }
import ./plan { Plan }
import ./report { metres }

fn number_size(scale: Int) -> Int { 5 * scale / 2 }
fn digits_width(count: Int, scale: Int) -> Int { count * 14 * scale / 10 }
fn tick_length(scale: Int) -> Int { scale }

// Going out from a wall, there are its doors' names, a line, and the number for its length. A
// distance to or from a text is measured at the text's middle.
fn wall_to_line(scale: Int) -> Int { 6 * scale }
fn name_to_line(scale: Int) -> Int { 7 * scale / 2 }
fn line_to_number(scale: Int) -> Int { 2 * scale }
fn shortest_measured_wall(scale: Int) -> Int { 8 * scale }  // A number needs this much room.

// A ruler is beyond all of those. Its ticks are longer toward the room, and its numbers are
// outside.
fn wall_to_ruler(scale: Int) -> Int { 13 * scale }
fn gap_before_ruler(scale: Int) -> Int { 2 * scale }
fn inward_tick_length(scale: Int) -> Int { 3 * scale / 2 }
fn ruler_to_number(scale: Int) -> Int { 6 * scale }
fn least_mark_spacing(scale: Int) -> Int { 3 * scale }
fn ruler_to_axis_name(scale: Int) -> Int { 2 * scale }
fn axis_name_size(scale: Int) -> Int { 3 * scale }

// A table's centre, from the leftmost and the lowest points of the room.
pub fn position(outline: Outline, at: Point) -> Point { at.minus(outline.bounds().low) }

// The length of each wall, and a ruler below the room and one beside it that mark the tables'
// centres. The room has to be drawn over this, since the end of a line may reach into another part
// of the room.
pub type Dimensions {
  scale: Int,
  // These are drawn with the doors, but everything here has to keep clear of them.
  names: List<Name>,
  lines: List<Shape> = [],
  lengths: List<Label> = [],
  marks: List<Label> = [],
  axes: List<Label> = [],
}

pub fn Dimensions.new(plan: Plan, names: [Name], scale: Int) -> Dimensions {
  outline = plan.event.outline
  var drawn = Dimensions { scale, names }
  for wall in 0..outline.corners.size { drawn.add_length(outline, wall) }

  positions = plan.tables.map(table => position(outline, table.centre))
  (room, used) = (outline.bounds(), drawn.bounds().low)
  drawn.add_ruler(room, point(1, 0), positions.map(at => at.x), room.low.y - used.y)
  drawn.add_ruler(room, point(0, 1), positions.map(at => at.y), room.low.x - used.x)
  drawn
}

// What has to be in view.
pub fn Dimensions.bounds(self) -> Bounds {
  shapes =
    @lines + (@names.map(name => name.label) + @lengths + @marks + @axes).map(label => label.area())
  Bounds.of(shapes.flat_map(shape => copy shape.corners[..]))
}

pub fn Dimensions.draw(self) -> Html {
  strokes = @lines.map(each => "M{coordinates(each.corners[0])}L{coordinates(each.corners[1])}")
  """
    <path d='{strokes.join("")}' fill='none' stroke='{faint_ink}' stroke-width='{pen.hairline(@scale)}'/>
    <g fill='{faint_ink}'>{@lengths.map(label => label.draw_on_white())}</g>
    {@marks.map(label => label.draw())}
    <g font-style='italic'>{@axes.map(label => label.draw())}</g>
    """
}

fn Dimensions.add_length(edit self, outline: Outline, wall: Size) {
  (from, to) = (outline.corners[wall], outline.wall_end(wall))
  length = from.distance_to(to)
  if length < shortest_measured_wall(@scale) { return }

  // The line is beyond the names of the wall's doors, and farther out if its number would meet
  // other lettering.
  along = to.minus(from)
  var out = wall_thickness + wall_to_line(@scale)
  for name in @names {
    if name.door.wall == wall { out = max(out, name.outward + name_to_line(@scale)) }
  }

  taken = (@names.map(name => name.label) + @lengths).map(label => label.area())
  loop {
    start = from.plus(outside(along, out))
    numbers = [2, 1, 3].map(quarters => {
      on_line = start.plus(point(along.x * quarters / 4, along.y * quarters / 4))
      at = on_line.plus(outside(along, line_to_number(@scale)))
      Label { text: metres(length), at, size: number_size(@scale), along }
    })

    if not @is_outside(outline, numbers[0]) { return }
    free = numbers.first_where(number => {
      @is_outside(outline, number) and taken.all(other => are_apart(number.area(), other, 1))
    })

    if free is some(number) {
      (end, tick) = (start.plus(along), outside(along, tick_length(@scale)))
      @lines.push(line(start, end))
      for at in [start, end] { @lines.push(line(at.minus(tick), at.plus(tick))) }
      return @lengths.push(number)
    }

    out += doors.row_height(@scale)
  }
}

// Behind a partition or a narrow notch, there's more of the room where a number would go.
fn Dimensions.is_outside(self, outline: Outline, number: Label) -> Bool {
  around = disc(number.at, digits_width(number.text.size, @scale) / 2)
  not outline.contains(number.at)
    and outline.walls().all(other => are_apart(around, other, wall_thickness))
}

// A step of this length out of the room, through a wall that runs in the direction `along`.
fn outside(along: Point, distance: Int) -> Point { along.turned_left().with_length(-distance) }

// Zero, and as many marks as have `spacing` for their numbers. Where two are too close, the one
// that more tables share is kept. The schedule has them all.
fn legible(marks: [Int], spacing: Int) -> List<Int> {
  var counts = Map<Int, Int>(), kept: List<Int> = [0]
  for mark in marks { counts.increment(mark) }
  for entry in counts.entry_list().sorted_by(entry => -entry.value) {
    if kept.all(other => (entry.key - other).abs() >= spacing) { kept.push(entry.key) }
  }

  kept
}

// `axis` is a unit step along the ruler. Other lettering takes up `used` of the space on its side.
fn Dimensions.add_ruler(edit self, room: Bounds, axis: Point, marks: [Int], used: Int) {
  length = room.extent().dot(axis)
  origin = ruler_point(
    room.low,
    axis,
    0,
    max(wall_thickness + wall_to_ruler(@scale), used + gap_before_ruler(@scale)),
  )
  @lines.push(line(origin, ruler_point(origin, axis, length, 0)))
  for mark in legible(marks, least_mark_spacing(@scale)) {
    @lines.push(
      line(
        ruler_point(origin, axis, mark, -inward_tick_length(@scale)),
        ruler_point(origin, axis, mark, tick_length(@scale)),
      )
    )
    @marks.push(Label {
      text: metres(mark),
      at: ruler_point(origin, axis, mark, ruler_to_number(@scale)),
      size: number_size(@scale),
      along: point(axis.y, axis.x),
    })
  }

  @axes.push(Label {
    text: if axis.x == 1 { "x" } else { "y" },
    at: ruler_point(origin, axis, length + ruler_to_axis_name(@scale), 0),
    size: axis_name_size(@scale),
  })
}

fn ruler_point(origin: Point, axis: Point, along: Int, out: Int) -> Point {
  origin.plus(point(axis.x * along - axis.y * out, axis.y * along - axis.x * out))
}
