// Draws the doors, and finds a place beside each where its name can be read. The units are those of
// pen.stet.
import markup
import ./event { Event }
import ./geometry { Shape, are_apart }
import ./lettering { Label }
import ./outline { Door }
import ./pen { exit_colour, kitchen_colour, point_list, wall_thickness }
import ./plan { Plan }

// A door is drawn a little thicker than its wall, so that none of the wall shows behind it.
const leaf_thickness = wall_thickness + 20

// An exit has its index among the event's exits.
pub type Role = kitchen | exit(index: Size)

fn Role.caption(self) -> Text {
  match self {
    :kitchen => "KITCHEN"
    :exit(index) => "EXIT {index + 1}"
  }
}

table colour_of(role: Role) -> Str {
  :kitchen => kitchen_colour
  :exit(_) => exit_colour
}

// `outward` is how far the middle of the label is beyond the door's sill. It's negative in the
// room.
pub data Name { door: Door, role: Role, label: Label, outward: Int }

fn name_size(scale: Int) -> Int { 3 * scale }

// Names stand in rows along their wall. These are measured to the middle of a row.
fn wall_to_first_row(scale: Int) -> Int { 5 * scale / 2 }
pub fn row_height(scale: Int) -> Int { 18 * scale / 5 }

// The kitchen's name, and then the exits'. No two of them meet.
pub fn place_names(plan: Plan, scale: Int) -> List<Name> {
  event = plan.event
  var space = Space { plan, scale, taken: event.doors().map(door => leaf(door, wall_thickness)) }
  var placed: List<Name> = [space.take_place(event.kitchen, :kitchen)]
  for index, exit in event.exits { placed.push(space.take_place(exit, :exit(index))) }
  placed
}

// `taken` has the doors, and the areas of the names so far.
data Space { plan: read Plan, scale: Int, taken: List<Shape> }

fn Space.take_place(edit self, door: Door, role: Role) -> Name {
  name = @best_place(door, role)
  @taken.push(name.label.area())
  name
}

fn Space.best_place(self, door: Door, role: Role) -> Name {
  // A name is best in front of its door, but a corner may push it along until its end is there.
  half_name = lettering.width_of(role.caption(), name_size(@scale)) / 2
  for is_inside in [false, true] {
    for slide in [door.width / 3, door.width / 2 + half_name] {
      if @in_clear_space(door, role, is_inside, slide) is some(name) { return name }
    }
  }

  // It has to cover something, such as chairs, but never other lettering or another door.
  event = @plan.event
  var lettered = copy @taken
  if event.dance_floor is some(floor) { lettered.push(floor) }
  for index, table in @plan.tables {
    lettered.push(
      if event.given_name(index) is none { table.top(event) } else { table.zone(event) }
    )
  }

  var row = 0
  loop {
    places = [true, false].flat_map(is_inside => @in_row(door, role, is_inside, row, half_name))
    if places.first_where(name => name.clears(lettered, 1)) is some(name) { return name }
    row += 1
  }
}

// The first row on one side of the wall that has room, unless something other than a name fills a
// row before it.
fn Space.in_clear_space(self, door: Door, role: Role, is_inside: Bool, slide: Int) -> Name? {
  event = @plan.event
  solids = if is_inside { plan.in_the_way(event, @plan.tables) } else { event.outline.walls() }
  var row = 0
  loop {
    places = @in_row(door, role, is_inside, row, slide).filter(name => {
      event.outline.contains(name.label.at) == is_inside
        and name.clears(solids, if is_inside { 1 } else { wall_thickness })
    })

    if places.is_empty() { return none }
    if places.first_where(name => name.clears(@taken, 1)) is some(name) { return name }
    row += 1
  }
}

// Places in a row, from the door's middle to `slide` on either side of it.
fn Space.in_row(self, door: Door, role: Role, is_inside: Bool, row: Int, slide: Int) -> List<Name> {
  from_wall = wall_to_first_row(@scale) + row * row_height(@scale)
  outward = if is_inside { -from_wall } else { wall_thickness + from_wall }
  text = role.caption()
  [0, 1, -1, 2, -2, 3, -3, 4, -4].map(quarters => {
    at = door.offset(slide * quarters / 4, -outward)
    Name {
      door,
      role,
      label: Label { text, at, size: name_size(@scale), along: door.along },
      outward,
    }
  })
}

fn Name.clears(self, shapes: [Shape], gap: Int) -> Bool {
  area = @label.area()
  shapes.all(other => are_apart(area, other, gap))
}

pub fn draw(event: Event, names: [Name]) -> List<Html> {
  var drawn = List<Html>()
  for name in names {
    colour = colour_of(name.role)
    corners = point_list(leaf(name.door, leaf_thickness).corners)
    drawn.push(
      "<g fill='{colour}' font-weight='bold'><polygon points='{corners}'/>{name.label.draw_on_white()}</g>\n"
    )
  }

  // Where the kitchen door is an exit too, each colour has half of its thickness.
  kitchen = event.kitchen
  if event.exits.any(exit => overlap(exit, kitchen)) {
    corners = point_list(leaf(kitchen, leaf_thickness / 2).corners)
    drawn.push("<g fill='{kitchen_colour}'><polygon points='{corners}'/></g>\n")
  }

  drawn
}

fn overlap(a: Door, b: Door) -> Bool {
  a.wall == b.wall and 2 * a.centre.distance_to(b.centre) < a.width + b.width
}

// The door's part of the wall, from its sill outward.
fn leaf(door: Door, thickness: Int) -> Shape {
  half = door.width / 2
  Shape {
    corners: [
      door.offset(-half, 0),
      door.offset(half, 0),
      door.offset(half, -thickness),
      door.offset(-half, -thickness),
    ],
  }
}
