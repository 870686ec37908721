// Text in and around the room, and the space that it takes. The units are those of pen.stet.
import markup
import unicode
import ./geometry { Point, Shape, point }
import ./pen { coordinates }

// Text that's centred on a point, and runs along a direction or its opposite, whichever isn't
// upside down.
pub data Label { text: Text, at: Point, size: Int, along: Point = point(1, 0) }

pub fn Label.draw(self) -> Html {
  """
    <text transform="{@transform()}" y="{@size * 35 / 100}" font-size="{@size}" text-anchor="middle">{@text}</text>
    """
}

// The backing hides any line that would run through the text.
pub fn Label.draw_on_white(self) -> Html {
  half = @half_extent()
  """
    <rect transform="{@transform()}" x="{-half.x}" y="{-half.y}" width="{2 * half.x}" height="{2 * half.y}" fill="white"/>{@draw()}
    """
}

fn Label.transform(self) -> Text {
  is_upright = @along.x > 0 or (@along.x == 0 and @along.y > 0)
  forward = if is_upright { @along } else { point(-@along.x, -@along.y) }
  degrees = F64(-forward.y).atan2(F64(forward.x)).to_degrees().to_fixed(1)
  "translate({coordinates(@at)}) rotate({degrees})"
}

// From the middle of the text to a little beyond its end, and to its top.
fn Label.half_extent(self) -> Point {
  point(width_of(@text, @size) / 2 + @size / 10, @size * 58 / 100)
}

pub fn Label.area(self) -> Shape {
  forward = @along.with_length(@half_extent().x)
  up = @along.turned_left().with_length(@half_extent().y)
  (start, end) = (@at.minus(forward), @at.plus(forward))
  Shape { corners: [start.minus(up), end.minus(up), end.plus(up), start.plus(up)] }
}

// The viewer picks the font, so this goes by Helvetica, and errs on the wide side.
pub fn width_of(text: Str, size: Int) -> Int {
  unicode.graphemes(text).map(letter => hundredths_wide(letter.char_list()[0])).sum() * size / 100
}

fn hundredths_wide(letter: Char) -> Int {
  match letter {
    ' ' | '.' | ',' | 'I' | 'f' | 'i' | 'j' | 'l' | 't' | 'í' => 28
    '-' | 'r' => 34
    '%' | '@' | 'M' | 'W' | 'm' | 'w' | 'Æ' | 'æ' => 102
    '0'..='9' | 'a'..='z' | 'à'..='ÿ' => 58
    '!'..='ß' => 78
    else => 125
  }
}
