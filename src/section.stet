// Draws the lengthwise section: an upright cut that follows the axis, and is then unrolled.
part section_axes, section_bars, section_labels, section_rock

import markup
import vectors { vec2 }
import ./canvas { Canvas, Font, Paint, faint_ink, ink, possible_color, support_color }
import ./forecast { Row, Stretch }
import ./geology { Boundary, Contact, Piece }
import ./label { Label }
import ./rocks { RockId }
import ./site { Site }
import ./solid { Solid }
import ./units { Point, up }

const max_panel_meters = 250

// The layout is in pixels. The room left of the plot is for the elevations and the bars' names.
const margin = 16.0
const plot_left = 170.0
const plot_width = 900.0
const plot_height = 280.0

// From a panel's top down to the baselines of its title and its caption, and from the caption's
// last baseline down to the plot.
const title_drop = 32.0
const caption_drop = 50.0
const caption_to_plot = 26.0

// From the middle of plain text down to its baseline.
const half_letter = 4.0

const fault_color = "#c21f1f"

// Divides a stretch into panels of about the same length, each short enough to read on one page.
pub fn panels(stretch: Stretch) -> List<Stretch> {
  // The panels run end to end.
  claim result.size > 0 and result[0].from == stretch.from
  claim result[result.size - 1].to == stretch.to
  claim every at in 1..result.size { result[at].from == result[at - 1].to }

  length = stretch.to - stretch.from
  step = length.ceil_div(length.ceil_div(max_panel_meters)).round_up(10)
  List.filled_by(length.ceil_div(step), index => {
    from = stretch.from + index * step
    Stretch { from, to: min(from + step, stretch.to) }
  })
}

// `rows` is the whole distance table.
pub fn draw(site: Site, rows: [Row], stretch: Stretch) -> Html {
  var picture = Canvas.new(site, "section{stretch.from}"), top = 0.0
  for panel in panels(stretch) {
    var plot = Plot.new(site, panel)
    plot.top = plot.draw_heading(edit picture, top)
    shapes = plot.shapes()
    plot.draw_rock(edit picture, shapes)
    plot.draw_labels(edit picture, shapes)
    plot.draw_bore(edit picture)
    plot.draw_axes(edit picture)
    top = plot.draw_bars(edit picture, panel.clip(rows)) + margin
  }

  picture.finish(plot_left + plot_width + 2.0 * margin, top)
}

// Maps one panel's chainages and elevations to pixels. `scale` is in pixels for each meter.
data Plot {
  site: read Site,
  panel: Stretch,
  lowest: F64,
  highest: F64,
  scale: Point,
  top: F64 = 0.0,
}

fn Plot.new(site: Site, panel: Stretch) -> Plot {
  var low = F64.infinity(), high = -F64.infinity()
  for chainage in panel.from..=panel.to {
    elevation = site.bore.route.station(chainage).center.z
    low = min(low, elevation)
    high = max(high, elevation)
  }

  // Dips are drawn true to scale, unless the bore and the rock around it wouldn't fit.
  across = plot_width / F64(panel.to - panel.from)
  upward = min(across, plot_height / (high - low + 2.0 * site.bore.height))
  (middle, reach) = ((low + high) / 2.0, plot_height / upward / 2.0)
  Plot { site, panel, lowest: middle - reach, highest: middle + reach, scale: vec2(across, upward) }
}

fn Plot.x(self, chainage: F64) -> F64 { plot_left + (chainage - F64(@panel.from)) * @scale.x }
fn Plot.y(self, elevation: F64) -> F64 { @top + (@highest - elevation) * @scale.y }

fn Plot.caption(self) -> Text {
  if @scale.y == @scale.x { return "Expected rock along the axis, true to scale." }
  "Expected rock along the axis, with lengths stretched {(@scale.x / @scale.y).to_fixed(1)} times."
}

// Returns where the plot begins.
fn Plot.draw_heading(self, edit picture: Canvas, top: F64) -> F64 {
  picture.text(
    vec2(margin, top + title_drop),
    "Section from {@panel.from} to {@panel.to} m",
    :title,
  )
  caption = "{@site.name}. {@caption()}"
  next_line =
    picture.paragraph(vec2(margin, top + caption_drop), plot_left + plot_width, caption, :note)
  next_line - Font.note.line_height() + caption_to_plot
}

fn Plot.draw_bore(self, edit picture: Canvas) {
  half = vec2(0.0, @site.bore.height * @scale.y / 2.0)
  axis = List.filled_by(@panel.to - @panel.from + 1, along => {
    chainage = @panel.from + along
    vec2(@x(F64(chainage)), @y(@site.bore.route.station(chainage).center.z))
  })

  outline = axis.map(point => point - half) + axis.reversed().map(point => point + half)
  picture.polygons([outline], Paint { fill: "rgba(255,255,255,0.35)", stroke: ink, width: 2.5 })
}
