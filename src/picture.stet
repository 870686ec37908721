// Draws the room and what's in it. The units are those of pen.stet.
import markup
import math { tau }
import ./doors
import ./event { Event }
import ./furniture { Table }
import ./geometry { Shape }
import ./lettering { Label }
import ./nameplate
import ./outline { Door }
import ./pen {
  chair_zone_colour, coordinates, door_zone_colour, exit_colour, fixed_colour, ink, kitchen_colour,
  point_list, walkway_colour, wall_thickness,
}
import ./plan { Plan, Walkways }
import ./reach { doorstep_of }

const chair_size = 380

// A table's number and the dance floor's caption are smaller if they wouldn't fit.
const largest_number_size = 650
fn largest_caption_size(scale: Int) -> Int { 4 * scale }

pub fn room(plan: Plan, door_names: [doors.Name], scale: Int) -> Html {
  event = plan.event
  corners = point_list(event.outline.corners)
  door_zones = event.doors().map(door => shape(event.door_zone(door)))
  kitchen_paths = path_data(event, plan.to_kitchen, [event.kitchen])
  exit_paths = path_data(event, plan.to_exits, event.exits)
  tables = List.filled_by(plan.tables.size, index => table(plan, index, scale))

  // The floor covers the inner half of the walls' stroke, so the room keeps its true size. Walls
  // and pillars then get a fine edge, without which a thin one couldn't be seen.
  """
    <clipPath id="room"><polygon points="{corners}"/></clipPath>
    <pattern id="metres" x="{event.outline.bounds().low.x}" y="{-event.outline.bounds().low.y}" width="1000" height="1000" patternUnits="userSpaceOnUse">
    <rect width="1000" height="1000" fill="none" stroke="{ink}" stroke-opacity="0.13" stroke-width="{pen.thin_line(scale)}"/></pattern>
    <polygon points="{corners}" fill="none" stroke="{ink}" stroke-width="{2 * wall_thickness}"/>
    <polygon points="{corners}" fill="white"/>
    <g clip-path="url(#room)">
    <path d="{kitchen_paths} {exit_paths}" fill="none" stroke="{walkway_colour}" stroke-width="{event.walkway}" stroke-linecap="round" stroke-linejoin="round"/>
    <g fill="{door_zone_colour}" fill-opacity="0.75">{door_zones}</g>
    <polygon points="{corners}" fill="url(#metres)"/>
    </g>
    {dance_floor(event, scale)}
    <g stroke="{ink}" stroke-width="{pen.medium_line(scale)}">
    <polygon points="{corners}" fill="none"/>
    <g clip-path="url(#room)" fill="{ink}">{event.pillars.map(shape)}</g>
    </g>
    <g fill="none" stroke-linejoin="round">
    <path id="kitchen-paths" d="{kitchen_paths}" stroke="{kitchen_colour}" stroke-width="{pen.medium_line(scale)}"/>
    <path id="exit-paths" d="{exit_paths}" stroke="{exit_colour}" stroke-width="{pen.thick_line(scale)}" stroke-dasharray="{scale} {scale}"/>
    </g>
    {tables}
    {doors.draw(event, door_names)}
    """
}

// Everything that's drawn is either a disc or a polygon with sharp corners.
fn shape(drawn: Shape) -> Html {
  if drawn.radius == 0 { return "<polygon points='{point_list(drawn.corners)}'/>" }
  "<circle cx='{drawn.corners[0].x}' cy='{-drawn.corners[0].y}' r='{drawn.radius}'/>"
}

fn path_data(event: Event, ways: Walkways, through: [Door]) -> Text {
  var data = ""
  for index, waypoint in ways.waypoints {
    match waypoint.next {
      :door(door, aside) => {
        sill = through[door].offset(aside, 0)
        doorstep = doorstep_of(event.walkway, through[door], aside)
        data += "M{coordinates(sill)}L{coordinates(doorstep)}"
      }

      // A leg that goes on from the last one is joined to it, so that dashes flow around the bend.
      :waypoint(next) => if next != index - 1 { data += "M{coordinates(ways.waypoints[next].at)}" }
    }

    data += "L{coordinates(waypoint.at)}"
  }

  data
}

fn dance_floor(event: Event, scale: Int) -> Html {
  floor = event.dance_floor else return ""
  size = min(largest_caption_size(scale), floor.bounds().extent().x / 8)
  label = Label { text: "Dance floor", at: floor.bounds().centre(), size }
  """
    <g fill="#e9dff2" stroke="#8668a6" stroke-width="{pen.medium_line(scale)}">{shape(floor)}</g>
    <g fill="#654a82">{label.draw()}</g>
    """
}

fn table(plan: Plan, index: Int, scale: Int) -> Html {
  placed = plan.tables[index]
  top = placed.top(plan.event)
  extent = top.bounds().extent()
  number_size = min(min(extent.x / 2, extent.y * 3 / 4), largest_number_size)
  lettering = nameplate.of_table(plan.event, index, scale).map(plate => plate.draw())
    else Label { text: "{index + 1}", at: placed.centre, size: number_size }.draw()

  """
    <g id="table-{index + 1}" stroke="{ink}" stroke-width="{pen.thin_line(scale)}">
    <g fill="{chair_zone_colour}" stroke="#cdbb94">{shape(placed.zone(plan.event))}</g>
    <g fill="#b89b6a" stroke="none">{chairs(plan.event, placed, plan.chairs[index])}</g>
    {table_top(top, index < plan.event.fixed.size, scale)}
    <g stroke="none" font-weight="bold">{lettering}</g>
    </g>

    """
}

// A fixed table has a heavy edge, so that it shows without colour too.
fn table_top(top: Shape, is_fixed: Bool, scale: Int) -> Html {
  if not is_fixed { return "<g fill=\"white\">{shape(top)}</g>" }
  "<g fill='{fixed_colour}' stroke-width='{pen.heavy_line(scale)}'>{shape(top)}</g>"
}

// Each chair is drawn in the middle of the space that it has to be pulled out in.
fn chairs(event: Event, placed: Table, count: Int) -> List<Html> {
  match event.storage[placed.kind].top {
    :round(diameter) => List.filled_by(count, index => {
      degrees = (tau * F64(index) / F64(count)).to_degrees()
      chair(placed, degrees, 0, (diameter + event.chair_depth) / 2)
    })

    :long(length, width) => List.filled_by(count, index => {
      rows = if placed.sides == :both { 2 } else { 1 }
      row = index % rows
      in_this_row = (count - row).ceil_div(rows)
      sideways = length * (2 * (index / rows) + 1) / (2 * in_this_row) - length / 2
      is_low = row == 1 or placed.sides == :low
      degrees = (if is_low { 180 } else { 0 }) + if placed.is_turned { 90 } else { 0 }
      chair(placed, F64(degrees), sideways, (width + event.chair_depth) / 2)
    })
  }
}

fn chair(placed: Table, degrees: F64, sideways: Int, outward: Int) -> Html {
  half = chair_size / 2
  """
    <rect class="chair" transform="translate({coordinates(placed.centre)}) rotate({degrees.to_fixed(1)})" x="{sideways - half}" y="{-outward - half}" width="{chair_size}" height="{chair_size}" rx="90"/>
    """
}
