// A table that's been put somewhere, and the floor that it takes up.
import ./event { Event }
import ./geometry { Point, Shape, disc, point, rectangle }

// Pulled-out chairs stop this far short of anything else. A walkway serves a table if it comes
// closer to the chairs than this, so no wall or pillar can be between the two.
pub const elbow_room = 60

// `kind` is an index into the event's storage. A long table runs left to right unless it's turned.
pub data Table { kind: Size, centre: Point, is_turned: Bool = false }

pub fn Table.seats(self, event: Event) -> Size { event.storage[@kind].seats }

pub fn Table.top(self, event: Event) -> Shape { @with_border(event, 0) }

// The table with every chair pulled out, whether or not all of them are set.
pub fn Table.zone(self, event: Event) -> Shape {
  claim @takes_up(event, result)

  @with_border(event, event.chair_depth)
}

// Chairs reach out all around a round table, and from the two long sides of a long one.
pub spec fn Table.takes_up(self, event: Event, zone: Shape) -> Bool {
  if @kind >= event.storage.size { return false }
  match event.storage[@kind].top {
    :round(diameter) => zone.is_disc(@centre, diameter.ceil_div(2) + event.chair_depth)
    :long(length, width) => {
      to_end = length.ceil_div(2)
      to_chair_back = width.ceil_div(2) + event.chair_depth
      if @is_turned {
        zone.is_rectangle(@centre, to_chair_back, to_end)
      } else {
        zone.is_rectangle(@centre, to_end, to_chair_back)
      }
    }
  }
}

fn Table.with_border(self, event: Event, border: Int) -> Shape {
  match event.storage[@kind].top {
    :round(diameter) => disc(@centre, diameter.ceil_div(2) + border)
    :long(length, width) => {
      across = width + 2 * border
      rectangle(@centre, if @is_turned { point(across, length) } else { point(length, across) })
    }
  }
}
