// A table that's been put somewhere, and the floor that it takes up.
import ./event { Event, Seats }
import ./geometry { Bounds, Point, Shape, disc, point }

// Pulled-out chairs stop this far short of anything else. A walkway serves chairs if it comes
// closer to them than this, so no wall or pillar can be between the two.
pub const elbow_room = 60

// Each side of a long table is served in stretches, of at most this length.
const longest_stretch = 3000

// The sides of a long table that have chairs. The low one is the bottom, or the left if the table
// is turned.
pub table Sides | has_low: Bool | has_high: Bool {
  both          | true          | true
  low           | true          | false
  high          | false         | true
}

// What the only side with chairs is called, in the event file and on the sheet.
pub table side_name(sides: Sides, is_turned: Bool) -> Str? {
  :both | _     => none
  :low  | false => "bottom"
  :high | false => "top"
  :low  | true  => "left"
  :high | true  => "right"
}

// `kind` is an index into the event's storage. A long table runs left to right unless it's turned.
pub data Table { kind: Size, centre: Point, is_turned: Bool = false, sides: Sides = :both }

pub fn Table.seats(self, event: Event) -> Seats {
  // With chairs on one side, it seats half of what its kind does, rounded up.
  claim if @sides == :both {
    result == event.storage[@kind].seats
  } else {
    0 <= 2 * result - event.storage[@kind].seats <= 1
  }

  seats = event.storage[@kind].seats
  if @sides == :both { seats } else { (seats + 1) / 2 }
}

pub fn Table.top(self, event: Event) -> Shape { @with_border(event, 0) }

// The table with every chair pulled out, whether or not all of them are set.
pub fn Table.zone(self, event: Event) -> Shape {
  claim @takes_up(event, result)

  @with_border(event, event.chair_depth)
}

// Chairs reach out all around a round table, and from those sides of a long one that have them.
pub spec fn Table.takes_up(self, event: Event, zone: Shape) -> Bool {
  if @kind >= event.storage.size { return false }
  match event.storage[@kind].top {
    :round(diameter) => zone.is_disc(@centre, diameter.ceil_div(2) + event.chair_depth)
    :long(length, width) => {
      to_end = length.ceil_div(2)
      to_low = width.ceil_div(2) + if @sides == :high { 0 } else { event.chair_depth }
      to_high = width.ceil_div(2) + if @sides == :low { 0 } else { event.chair_depth }
      if @is_turned {
        zone.is_rectangle(@centre, to_low, to_high, to_end, to_end)
      } else {
        zone.is_rectangle(@centre, to_end, to_end, to_low, to_high)
      }
    }
  }
}

fn Table.with_border(self, event: Event, border: Int) -> Shape {
  match event.storage[@kind].top {
    :round(diameter) => disc(@centre, diameter.ceil_div(2) + border)
    :long(length, width) => {
      to_end = length.ceil_div(2)
      to_low = width.ceil_div(2) + if @sides.has_low { border } else { 0 }
      to_high = width.ceil_div(2) + if @sides.has_high { border } else { 0 }
      Bounds { low: @offset(-to_end, -to_low), high: @offset(to_end, to_high) }.shape()
    }
  }
}

// The parts of the zone that each need a walkway. A round table's chairs are all one stretch. A
// long table has the stretches of each side with chairs, from end to end, with the low side first.
pub fn Table.stretches(self, event: Event) -> List<Shape> {
  claim @is_divided_into(event, result)

  :long(length, width) = event.storage[@kind].top else return [@zone(event)]
  count = length.ceil_div(longest_stretch)
  edge = width.ceil_div(2)
  back = edge + event.chair_depth
  low = @row_of_chairs(length, count, -back, -edge)
  high = @row_of_chairs(length, count, edge, back)
  match @sides {
    :both => low + high
    :low => low
    :high => high
  }
}

// A row from `low` to `high` across the table, in `count` stretches. Their ends are rounded inward.
fn Table.row_of_chairs(self, length: Int, count: Int, low: Int, high: Int) -> List<Shape> {
  claim result.size == count
    and every i, stretch in result { @is_in_stretch(stretch, length, count, i, low, high) }

  List.filled_by(count, index => {
    from = ((2 * index - count) * length).ceil_div(2 * count)
    to = ((2 * index + 2 - count) * length).floor_div(2 * count)
    Bounds { low: @offset(from, low), high: @offset(to, high) }.shape()
  })
}

fn Table.offset(self, along: Int, across: Int) -> Point {
  @centre.plus(if @is_turned { point(across, along) } else { point(along, across) })
}

// Each side of a long table that has chairs has the fewest equal stretches of at most 3 m, and
// there's a shape in the pulled-out chairs of each.
pub spec fn Table.is_divided_into(self, event: Event, shapes: [Shape]) -> Bool {
  if @kind >= event.storage.size { return false }
  match event.storage[@kind].top {
    :round(_) => shapes.size == 1 and @takes_up(event, shapes[0])
    :long(length, width) => {
      count = if @sides == :both { shapes.size / 2 } else { shapes.size }
      first_high = if @sides == :both { count } else { 0 }
      edge = width.ceil_div(2)
      back = edge + event.chair_depth
      3000 * (count - 1) < length <= 3000 * count and every i in 0..count {
        (@sides == :high or @is_in_stretch(shapes[i], length, count, i, -back, -edge))
          and (@sides == :low
            or @is_in_stretch(shapes[first_high + i], length, count, i, edge, back))
      }
    }
  }
}

// The shape is within this one of `count` equal parts of the table's length, and reaches from `low`
// to `high` across it.
spec fn Table.is_in_stretch(
  self,
  shape: Shape,
  length: Int,
  count: Int,
  index: Int,
  low: Int,
  high: Int,
) -> Bool {
  (x0, y0) = (shape.corners[0].x - @centre.x, shape.corners[0].y - @centre.y)
  (x1, y1) = (shape.corners[2].x - @centre.x, shape.corners[2].y - @centre.y)
  (from, to, across) = if @is_turned { (y0, y1, (x0, x1)) } else { (x0, x1, (y0, y1)) }
  shape.radius == 0
    and across == (low, high)
    and count * (2 * from + length) >= 2 * index * length
    and count * (2 * to + length) <= 2 * (index + 1) * length
}
