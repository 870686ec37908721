// Draws the doors, and finds a place beside each where its name can be read. The units are those of
// pen.stet.
import markup
import ./geometry { Shape, are_apart }
import ./lettering { Label }
import ./outline { Door }
import ./pen { exit_colour, kitchen_colour, point_list, wall_thickness }
import ./plan { Plan }

// A door is drawn a little thicker than its wall, so that none of the wall shows behind it.
const leaf_thickness = wall_thickness + 20

// `outward` is how far the middle of the label is beyond the door's sill. It's negative in the
// room.
pub data Name { door: Door, label: Label, outward: Int }

// Names stand in rows along their wall, which are this far apart.
pub fn row_height(scale: Int) -> Int { 18 * scale / 5 }

// The kitchen's name, and then the exits'. No two of them meet.
pub fn names(plan: Plan, scale: Int) -> List<Name> {
  event = plan.event
  leaves = event.doors().map(door => leaf(door, wall_thickness))
  var space = Space { plan, scale, taken: leaves }, placed = List<Name>()
  for index, door in event.doors() {
    name = space.place(door, if index == 0 { "KITCHEN" } else { "EXIT {index}" })
    space.taken.push(name.label.area())
    placed.push(name)
  }

  placed
}

// `taken` has the doors, and the areas of the names so far.
data Space { plan: read Plan, scale: Int, taken: List<Shape> }

fn Space.place(self, door: Door, text: Str) -> Name {
  // A name is best in front of its door, but a corner may push it along until its end is there.
  half_name = lettering.width_of(text, 3 * @scale) / 2
  for is_inside in [false, true] {
    for slide in [door.width / 3, door.width / 2 + half_name] {
      if @in_clear_space(door, text, is_inside, slide) is some(name) { return name }
    }
  }

  // It has to cover something, such as chairs, but never other lettering or another door.
  event = @plan.event
  var lettered = copy @taken
  if event.dance_floor is some(floor) { lettered.push(floor) }
  for index, table in @plan.tables {
    lettered.push(
      if event.given_name(index) is none { table.top(event) } else { table.zone(event) }
    )
  }

  var row = 0
  loop {
    places = [true, false].flat_map(is_inside => @in_row(door, text, is_inside, row, half_name))
    if places.first_where(name => name.clears(lettered, 1)) is some(name) { return name }
    row += 1
  }
}

// The first row on one side of the wall that has room, unless something other than a name fills a
// row before it.
fn Space.in_clear_space(self, door: Door, text: Str, is_inside: Bool, slide: Int) -> Name? {
  event = @plan.event
  solids = if is_inside { plan.in_the_way(event, @plan.tables) } else { event.outline.walls() }
  var row = 0
  loop {
    places = @in_row(door, text, is_inside, row, slide).filter(name => {
      event.outline.contains(name.label.at) == is_inside
        and name.clears(solids, if is_inside { 1 } else { wall_thickness })
    })

    if places.is_empty() { return none }
    if places.first_where(name => name.clears(@taken, 1)) is some(name) { return name }
    row += 1
  }
}

// Places in a row, from the door's middle to `slide` on either side of it.
fn Space.in_row(self, door: Door, text: Str, is_inside: Bool, row: Int, slide: Int) -> List<Name> {
  from_wall = 5 * @scale / 2 + row * row_height(@scale)
  outward = if is_inside { -from_wall } else { wall_thickness + from_wall }
  [0, 1, -1, 2, -2, 3, -3, 4, -4].map(quarters => {
    at = door.offset(slide * quarters / 4, -outward)
    Name { door, label: Label { text, at, size: 3 * @scale, along: door.along }, outward }
  })
}

fn Name.clears(self, shapes: [Shape], gap: Int) -> Bool {
  area = @label.area()
  shapes.all(other => are_apart(area, other, gap))
}

pub fn draw(plan: Plan, scale: Int) -> List<Html> {
  var drawn = List<Html>()
  for index, name in names(plan, scale) {
    colour = if index == 0 { kitchen_colour } else { exit_colour }
    corners = point_list(leaf(name.door, leaf_thickness).corners)
    drawn.push(
      "<g fill='{colour}' font-weight='bold'><polygon points='{corners}'/>{name.label.draw_on_white()}</g>\n"
    )
  }

  // Where the kitchen door is an exit too, each colour has half of its thickness.
  kitchen = plan.event.kitchen
  if plan.event.exits.any(exit => overlap(exit, kitchen)) {
    corners = point_list(leaf(kitchen, leaf_thickness / 2).corners)
    drawn.push("<g fill='{kitchen_colour}'><polygon points='{corners}'/></g>\n")
  }

  drawn
}

fn overlap(a: Door, b: Door) -> Bool {
  a.wall == b.wall and 2 * a.centre.distance_to(b.centre) < a.width + b.width
}

// The door's part of the wall, from its sill outward.
fn leaf(door: Door, thickness: Int) -> Shape {
  half = door.width / 2
  Shape {
    corners: [
      door.offset(-half, 0),
      door.offset(half, 0),
      door.offset(half, -thickness),
      door.offset(-half, -thickness),
    ],
  }
}
