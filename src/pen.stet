// The colours and coordinates that all parts of the drawing share. In and around the room, the SVG
// units are the room's own millimetres, with y negated so that it runs up the page. A `scale` is
// how many of them make a millimetre of paper, so `3 * scale` is 3 mm on the sheet.
import ./geometry { Point }

pub const ink = "#27303a"
pub const faint_ink = "#6b7480"
pub const kitchen_colour = "#c9661a"
pub const exit_colour = "#1d8a52"
pub const walkway_colour = "#dfeaf4"
pub const chair_zone_colour = "#f6eedd"
pub const door_zone_colour = "#f7dcd7"
pub const fixed_colour = "#ffe08a"

pub const wall_thickness = 200

// The widths of lines, from the finest to the heaviest.
pub fn hairline(scale: Int) -> Int { scale / 6 }
pub fn thin_line(scale: Int) -> Int { scale / 5 }
pub fn medium_line(scale: Int) -> Int { 3 * scale / 10 }
pub fn thick_line(scale: Int) -> Int { 4 * scale / 10 }
pub fn heavy_line(scale: Int) -> Int { 6 * scale / 10 }

pub fn coordinates(at: Point) -> Text { "{at.x},{-at.y}" }
pub fn point_list(points: [Point]) -> Text { points.map(coordinates).join(" ") }
