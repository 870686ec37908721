// Reads the room's part of a drawing back. It says what colour is seen at a point, for which a text
// is taken as a thick line, and which texts meet or are cut off, for which each has its box in
// Helvetica. It knows the few SVG elements that are used there, and leaves out the chairs, the
// tables' names and the backings behind lettering.
import ./geometry { Bounds, Point, Shape }
import ./model { distance_to_segment, is_inside }

// The paint is inside a polygon, or within `radius` of a line.
pub type Area = polygon(List<Point>) | stroke(from: Point, to: Point, radius: F64)
pub data Mark { colour: Text, area: Area, is_clipped: Bool }

// A text, and the box that a browser would give it.
pub data Words { text: Text, box: Shape }

// The marks are in the order that they're painted. Nothing outside the `view` is seen. `scale` is
// the room's millimetres to the paper's.
pub data Canvas {
  marks: List<Mark>,
  words: List<Words>,
  view: Bounds,
  room: List<Point>,
  scale: Int,
}

type Attributes = Map<Text, Text>

pub fn between(text: Str, before: Str, after: Str) -> Str {
  (text.cut_text(before).1 else panic("there's no {before}")).cut_text(after).0
}

pub fn numbers(text: Str) -> List<Int> {
  text.replace(",", " ").words().map(word => word.to_int() else panic("{word} isn't a number"))
}

// With y running up again.
fn points(text: Str) -> List<Point> {
  numbers(text).chunks(2).map(xy => Point { x: xy[0], y: -xy[1] })
}

// The straight legs of an SVG path.
pub fn legs_of(data: Str) -> List<(Point, Point)> {
  var legs = List<(Point, Point)>()
  for stroke in data.split('M') {
    ends = points(stroke.replace("L", " "))
    for i in 1..ends.size { legs.push((ends[i - 1], ends[i])) }
  }

  legs
}

pub fn Canvas.new(drawing: Str) -> Canvas {
  var marks = List<Mark>(), words = List<Words>(), groups: List<Attributes> = [Map()]
  groups[0]["fill"] = between(drawing, `fill="`, `"`)
  for element in between(drawing, "<svg x=", "</svg>").replace("'", `"`).split('<') {
    (tag, content) = element.cut('>')
    name = tag.cut(' ').0
    var attributes = copy groups[groups.size - 1]
    for pair in tag.split('"').list().chunks(2) {
      if pair is [before, value] {
        attributes[(before.cut_last(' ').1 else "").trim_suffix("=")] = value
      }
    }

    match name {
      "g" => groups.push(attributes)
      "clipPath" => groups.push(Map())  // Nothing in it is painted.
      "/g" | "/clipPath" => { _ = groups.pop() }
      else => marks += marks_of(name, attributes, content else "")
    }

    if name == "text" and content is some(text) and not text.is_empty() {
      words.push(Words { text, box: box_of(attributes, text) })
    }
  }

  room = points(between(between(drawing, "<clipPath", "</clipPath>"), `points="`, `"`))
  [left, top, width, height] = numbers(
    between(between(drawing, "<svg x=", ">"), `viewBox="`, `"`)
  ) else {
    panic("a view has four numbers")
  }

  view = Bounds {
    low: Point { x: left, y: -top - height },
    high: Point { x: left + width, y: -top },
  }

  Canvas { marks, words, view, room, scale: numbers(between(drawing, "Scale 1:", " "))[0] }
}

fn number(text: Str) -> F64 { text.to_float() else panic("{text} isn't a number") }

fn marks_of(name: Str, attributes: Attributes, content: Str) -> List<Mark> {
  pen = number(attributes.get("stroke-width") else "0") / 2.0
  var areas = List<(Str, Area)>()
  match name {
    "polygon" => {
      corners = points(attributes["points"])
      areas.push(("fill", :polygon(corners)))
      for i, from in corners {
        areas.push(("stroke", :stroke(from, corners[(i + 1) % corners.size], pen)))
      }
    }
    "circle" => {
      centre = points("{attributes["cx"]} {attributes["cy"]}")[0]
      areas.push(("stroke", :stroke(centre, centre, number(attributes["r"]) + pen)))
      areas.push(("fill", :stroke(centre, centre, number(attributes["r"]) - pen)))
    }
    "path" => for (from, to) in legs_of(attributes["d"]) {
      areas.push(("stroke", :stroke(from, to, pen)))
    }
    "text" if not content.is_empty() => areas.push(("fill", lettering(attributes, content)))
    else => {}
  }

  areas.filter_map(((paint, area)) => {
    colour = try attributes.get(paint)
    is_see_through = colour == "none" or colour.starts_with("url(")
    if is_see_through {
      none
    } else {
      Mark { colour, area, is_clipped: attributes.has("clip-path") }
    }
  })
}

// A digit is 0.56 of the font's size wide, and 0.7 of it high.
fn lettering(attributes: Attributes, text: Str) -> Area {
  middle = points(between(attributes["transform"], "translate(", ")"))[0]
  angle = -number(between(attributes["transform"], "rotate(", ")")).to_radians()
  size = number(attributes["font-size"])
  half = size * 0.28 * F64(text.size - 1)
  step = Point { x: model.rounded(half * angle.cos()), y: model.rounded(half * angle.sin()) }
  :stroke(middle.minus(step), middle.plus(step), size * 0.35)
}

// In bold Helvetica, which reaches 0.91 of its size above the baseline and 0.22 below.
fn box_of(attributes: Attributes, text: Str) -> Shape {
  origin = points(between(attributes["transform"], "translate(", ")"))[0]
  angle = -number(between(attributes["transform"], "rotate(", ")")).to_radians()
  size = number(attributes["font-size"])
  half = size * F64(text.bytes.sum(thousandths_wide)) / 2000.0
  baseline = -number(attributes["y"])
  (low, high) = (baseline - 0.22 * size, baseline + 0.91 * size)
  at = [(-half, low), (half, low), (half, high), (-half, high)].map(((x, y)) => Point {
    x: origin.x + model.rounded(x * angle.cos() - y * angle.sin()),
    y: origin.y + model.rounded(x * angle.sin() + y * angle.cos()),
  })

  Shape { corners: [at[0], at[1], at[2], at[3]] }
}

fn thousandths_wide(letter: u8) -> Int {
  match letter {
    ' ' | '.' | 'I' => 278
    'A'..='Z' => 722
    else => 556
  }
}

// The texts that reach out of the view.
pub fn Canvas.cut_off(self) -> List<Text> {
  @words
    .filter(each => each.box.corners.any(at => @view.square_distance_to(at) > 0))
    .map(each => each.text)
}

// The pairs of texts that meet.
pub fn Canvas.collisions(self) -> List<(Text, Text)> {
  var pairs = List<(Text, Text)>()
  for index, one in @words {
    for other in @words[..index] {
      if model.gap_between(one.box, other.box) <= 0.0 { pairs.push((other.text, one.text)) }
    }
  }

  pairs
}

fn Area.covers(self, at: Point) -> Bool {
  match self {
    :polygon(corners) => is_inside(at, corners)
    :stroke(from, to, radius) => distance_to_segment(at, from, to) <= radius
  }
}

pub fn Canvas.colour_at(self, at: Point) -> Text {
  is_in_room = is_inside(at, @room)
  @marks.last_where(mark => mark.area.covers(at) and (is_in_room or not mark.is_clipped))?.colour
    else "white"
}
