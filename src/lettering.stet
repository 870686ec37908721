// Text around the room, and the space that it takes. The units are those of `picture.room`.
import markup
import unicode
import ./geometry { Point, Shape, point }
import ./picture

// Text that's centred on a point, and runs along a direction.
pub data Label { text: Text, at: Point, size: Int, along: Point = point(1, 0) }

pub fn Label.draw(self) -> Html { picture.label(@text, @at, @size, @along) }

// The backing hides any line that would run through the text.
pub fn Label.draw_on_white(self) -> Html {
  half = @half_extent()
  """
    <rect transform="{picture.reading_along(@at, @along)}" x="{-half.x}" y="{-half.y}" width="{2 * half.x}" height="{2 * half.y}" fill="white"/>{@draw()}
    """
}

// From the middle of the text to a little beyond its end, and to its top.
fn Label.half_extent(self) -> Point {
  point(width_of(@text, @size) / 2 + @size / 10, @size * 58 / 100)
}

pub fn Label.area(self) -> Shape {
  forward = @along.with_length(@half_extent().x)
  up = @along.turned_left().with_length(@half_extent().y)
  (start, end) = (@at.minus(forward), @at.plus(forward))
  Shape { corners: [start.minus(up), end.minus(up), end.plus(up), start.plus(up)] }
}

// The viewer picks the font, so this goes by Helvetica, and errs on the wide side.
pub fn width_of(text: Str, size: Int) -> Int {
  unicode.graphemes(text).map(letter => hundredths_wide(letter.char_list()[0])).sum() * size / 100
}

fn hundredths_wide(letter: Char) -> Int {
  match letter {
    ' ' | '.' | ',' | 'I' | 'f' | 'i' | 'j' | 'l' | 't' | 'í' => 28
    '-' | 'r' => 34
    '%' | '@' | 'M' | 'W' | 'm' | 'w' | 'Æ' | 'æ' => 102
    '0'..='9' | 'a'..='z' | 'à'..='ÿ' => 58
    '!'..='ß' => 78
    else => 125
  }
}
