// Sets a named table's number and name on it, along its length. The lettering has the same size on
// paper at any scale, so it's the scale that gives way if there's too little room. The units are
// those of pen.stet.
import markup
import unicode/wrapping
import ./event { Event }
import ./geometry { Point, Shape, point, rectangle }
import ./lettering { Label, width_of }
import ./pen { coordinates, fixed_colour }

// `extent` is the size of all the lettering, with x along its lines. The number, which stays
// upright, takes `number_extent` of that.
pub type Nameplate {
  number: Text,
  lines: List<Text>,
  scale: Int,
  centre: Point,
  is_turned: Bool,
  extent: Point,
  number_extent: Point,
}

fn name_size(scale: Int) -> Int { (5 * scale).ceil_div(2) }
fn line_height(scale: Int) -> Int { 11 * scale / 4 }
fn number_size(scale: Int) -> Int { 7 * scale / 2 }
fn number_height(scale: Int) -> Int { 3 * scale }
fn number_padding(scale: Int) -> Int { scale }

// Returns none unless the table with this index is fixed, and has a name.
pub fn of_table(event: Event, index: Size, scale: Int) -> Nameplate? {
  name = try event.given_name(index)
  table = event.fixed[index].table
  top = flipped(table.top(event).bounds().extent(), table.is_turned)
  lines = wrapping.at_spaces(name.words().list().join(" "), 0.9 * F64(top.x), word => {
    F64(width_of(word, name_size(scale)))
  })

  number = "{index + 1}"
  number_width = width_of(number, number_size(scale)) + number_padding(scale)
  digits = flipped(point(number_width, number_height(scale)), table.is_turned)
  var extent = digits
  for line in lines {
    extent = point(max(extent.x, width_of(line, name_size(scale))), extent.y + line_height(scale))
  }

  // What's too deep for the top spreads over the chairs, and not past a bare edge.
  overhang = max(extent.y - top.y, 0).ceil_div(2)
  shift = overhang * (Int(table.sides.has_high) - Int(table.sides.has_low))
  centre = table.centre.plus(flipped(point(0, shift), table.is_turned))
  Nameplate {
    number,
    lines,
    scale,
    centre,
    is_turned: table.is_turned,
    extent,
    number_extent: digits,
  }
}

// Whether each name is within its own table and chairs, where it can't be over anything else.
pub fn all_fit(event: Event, scale: Int) -> Bool {
  for index, fixed in event.fixed {
    plate = of_table(event, index, scale) else continue
    zone = fixed.table.zone(event)
    if not plate.area().corners.all(corner => zone.is_near(corner, 1)) { return false }
  }

  true
}

fn Nameplate.area(self) -> Shape { rectangle(@centre, flipped(@extent, @is_turned)) }

// Converts between the room's axes and a table's, in either direction.
fn flipped(at: Point, is_turned: Bool) -> Point {
  if is_turned { point(at.y, at.x) } else { at }
}

// The number and each line have a backing, in case they reach over the table's edge or a chair.
pub fn Nameplate.draw(self) -> Html {
  (size, height) = (name_size(@scale), line_height(@scale))
  var backings: List<Html> = [backing(-@extent.y / 2, @number_extent)], spans = List<Html>()
  for index, line in @lines {
    (width, top) = (width_of(line, size), @number_extent.y + index * height - @extent.y / 2)
    space = if index == 0 { "" } else { " " }
    backings.push(backing(top, point(width, height)))
    spans.push("{space}<tspan x='0' y='{top + size * 85 / 100}'>{line}</tspan>")
  }

  rise = (@extent.y - @number_extent.y) / 2
  (degrees, to_number) = if @is_turned { (-90, point(-rise, 0)) } else { (0, point(0, rise)) }
  number = Label { text: @number, at: @centre.plus(to_number), size: number_size(@scale) }
  """
    <g transform="translate({coordinates(@centre)}) rotate({degrees})"><g fill="{fixed_colour}">{backings}</g>
    <text font-size="{size}" font-weight="normal" text-anchor="middle">{spans}</text></g>
    {number.draw()}
    """
}

fn backing(top: Int, extent: Point) -> Html {
  "<rect x='{-extent.x / 2}' y='{top}' width='{extent.x}' height='{extent.y}'/>"
}
