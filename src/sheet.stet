// Puts the drawing on a sheet of paper, at a standard scale. The SVG units here are millimetres of
// paper.
import markup
import ./dimensions { Dimensions }
import ./doors
import ./geometry { Bounds, Point, point }
import ./nameplate
import ./panel { Panel }
import ./pen { faint_ink, ink }
import ./picture
import ./plan { Plan }
import ./report
import ./search { Outcome }

// At 1:200, a table's number is about as small as can be read, so a larger room gets larger paper.
const scales = [25, 50, 75, 100, 125, 150, 175, 200]

const margin = 12
const heading_height = 22
const footer_height = 12

// The least space on each side of the room, for the doors' names and the measurements.
const border = 28

// `doublings` counts up from A3.
data Paper { doublings: Int = 0, extent: Point = point(420, 297) }

fn Paper.larger(self) -> Paper {
  extent = match @doublings {
    1 => point(841, 594)
    2 => point(1189, 841)
    else => point(2 * @extent.y, @extent.x)
  }

  Paper { doublings: @doublings + 1, extent }
}

fn Paper.name(self) -> Text {
  if @doublings <= 3 { "A{3 - @doublings}" } else { "{2.pow(@doublings - 3)}A0" }
}

fn Paper.body_height(self) -> Int { @extent.y - 2 * margin - heading_height - footer_height }

// `area` is the size of the part that's left for the room.
data Page {
  paper: Paper,
  scale: Int,
  area: Point,
  columns: List<List<Html>>,
  door_names: List<doors.Name>,
  dimensions: Dimensions,
}

// The smallest paper that will do, and the largest scale that fits on it.
fn choose_page(plan: Plan, text: Panel) -> Page {
  event = plan.event
  room = event.outline.bounds().extent()
  legible = scales.filter(scale => scale == scales[0] or nameplate.all_fit(event, scale))
  var paper = Paper {}
  loop {
    columns = text.columns(paper.body_height())
    area =
      point(paper.extent.x - 2 * margin - columns.size * text.column_width, paper.body_height())
    for scale in legible {
      fits = room.x <= (area.x - 2 * border) * scale and room.y <= (area.y - 2 * border) * scale
      if not fits { continue }
      door_names = doors.place_names(plan, scale)
      dimensions = Dimensions(plan, door_names, scale)
      needed = in_view(plan, dimensions).extent()
      if needed.x <= area.x * scale and needed.y <= area.y * scale {
        return Page { paper, scale, area, columns, door_names, dimensions }
      }
    }

    paper = paper.larger()
  }
}

// The room with its walls, and everything around it.
fn in_view(plan: Plan, dimensions: Dimensions) -> Bounds {
  (room, around) = (plan.event.outline.bounds().grown(pen.wall_thickness), dimensions.bounds())
  Bounds.of([room.low, room.high, around.low, around.high])
}

pub fn svg(outcome: Outcome) -> Text {
  plan = outcome.plan
  bounds = plan.event.outline.bounds()
  text = Panel(outcome)
  Page { paper, scale, area, columns, door_names, dimensions } = choose_page(plan, text)
  (width, height) = (paper.extent.x, paper.extent.y)

  // A long title is shrunk to fit. The widest letters are as wide as the font's size.
  title_size = min(7.0, F64(width - 2 * margin) / F64(plan.event.title.char_count() + 1))
  verdict_colour = if plan.shortfall == 0 { pen.exit_colour } else { "#c0271d" }

  // The inner view shows `area` times the scale, in the room's millimetres. The room is in its
  // middle, unless that would cut something off.
  view = point(area.x * scale, area.y * scale)
  shown = in_view(plan, dimensions)
  corner = point(
    (bounds.centre().x - view.x / 2).clamp(shown.high.x - view.x, shown.low.x),
    (bounds.centre().y + view.y / 2).clamp(shown.high.y, shown.low.y + view.y),
  )

  document: Html = """
    <svg xmlns="http://www.w3.org/2000/svg" width="{width}mm" height="{height}mm" viewBox="0 0 {width} {height}" font-family="Helvetica, Arial, sans-serif" fill="{ink}">
    <title>{plan.event.title}</title>
    <rect width="{width}" height="{height}" fill="white"/>
    <text x="{margin}" y="{margin + 6}" font-size="{title_size.to_fixed(1)}" font-weight="bold">{plan.event.title}</text>
    <text x="{margin}" y="{margin + 14}" font-size="5" font-weight="bold" fill="{verdict_colour}">{report.headline(plan).join(" ")}</text>
    <path d="M{margin},{margin + 18}H{width - margin}" stroke="{ink}" stroke-width="0.3"/>
    <svg x="{margin}" y="{margin + heading_height}" width="{area.x}" height="{area.y}" viewBox="{corner.x} {-corner.y} {view.x} {view.y}">
    {dimensions.draw()}
    {picture.room(plan, door_names, scale)}
    </svg>
    {text.draw(columns, margin + area.x, margin + heading_height)}
    {scale_bar(paper, scale)}
    </svg>

    """

  document.xml()
}

// The bar stays true if the sheet is printed at another size.
fn scale_bar(paper: Paper, scale: Int) -> Html {
  metre = 1000.0 / F64(scale)
  count = if scale <= 50 { 2 } else { 5 }
  y = paper.extent.y - margin - 2
  var parts = List<Html>()
  for index in 0..=count {
    x = (F64(margin) + F64(index) * metre).to_fixed(2)
    fill = if index % 2 == 0 { ink } else { "white" }
    parts.push("<text x='{x}' y='{y - 1}' text-anchor='middle'>{index}</text>")
    if index < count {
      parts.push("""
        <rect x="{x}" y="{y}" width="{metre.to_fixed(2)}" height="2" fill="{fill}" stroke="{ink}" stroke-width="0.2"/>
        """)
    }
  }

  caption_x = (F64(margin + 5) + F64(count) * metre).to_fixed(2)
  """
    <g font-size="3">{parts}
    <text x="{caption_x}" y="{y + 2}" fill="{faint_ink}">Scale 1:{scale} on {paper.name()}. Lengths are in metres, and the grid has 1 m squares.</text></g>
    """
}
