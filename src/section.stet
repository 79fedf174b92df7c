// Draws the lengthwise section: an upright cut that follows the axis, and is then unrolled.
import markup
import vectors { vec2 }
import ./canvas { Canvas, Font, Paint, faint_ink, ink, possible_color, support_color }
import ./forecast { Row, Stretch }
import ./geology { Boundary, Contact, Piece }
import ./label { Label }
import ./rocks { RockId }
import ./site { Site }
import ./solid { Solid }
import ./units { Point, up }

const max_panel_meters = 250
const margin = 16.0
const plot_left = 170.0
const plot_width = 900.0
const plot_height = 280.0
const bar_height = 20.0
const fault_color = "#c21f1f"

// A plane that parts from the section by less than a centimeter in a kilometer runs along it.
const parallel_sine = 1e-5

// Divides a stretch into panels of about the same length, each short enough to read on one page.
pub fn panels(stretch: Stretch) -> List<Stretch> {
  // The panels run end to end.
  claim result.size > 0 and result[0].from == stretch.from
  claim result[result.size - 1].to == stretch.to
  claim every at in 1..result.size { result[at].from == result[at - 1].to }

  length = stretch.to - stretch.from
  step = length.ceil_div(length.ceil_div(max_panel_meters)).round_up(10)
  List.filled_by(length.ceil_div(step), index => {
    from = stretch.from + index * step
    Stretch { from, to: min(from + step, stretch.to) }
  })
}

// `rows` is the whole distance table.
pub fn draw(site: Site, rows: [Row], stretch: Stretch) -> Html {
  var picture = Canvas.new(site, "section{stretch.from}"), top = 0.0
  for panel in panels(stretch) {
    var plot = Plot.new(site, panel)
    picture.text(vec2(margin, top + 32.0), "Section from {panel.from} to {panel.to} m", :title)
    caption = "{site.name}. {plot.caption()}"
    plot.top =
      picture.paragraph(vec2(margin, top + 50.0), plot_left + plot_width, caption, :note) + 12.25
    plot.draw_rock(edit picture)
    plot.draw_bore(edit picture)
    plot.draw_axes(edit picture)
    top = plot.draw_bars(edit picture, panel.clip(rows)) + margin
  }

  picture.finish(plot_left + plot_width + 2.0 * margin, top)
}

// Maps one panel's chainages and elevations to pixels. `scale` is in pixels for each meter.
data Plot {
  site: read Site,
  panel: Stretch,
  lowest: F64,
  highest: F64,
  scale: Point,
  top: F64 = 0.0,
}

fn Plot.new(site: Site, panel: Stretch) -> Plot {
  var low = F64.infinity(), high = -F64.infinity()
  for chainage in panel.from..=panel.to {
    elevation = site.bore.route.station(chainage).center.z
    low = min(low, elevation)
    high = max(high, elevation)
  }

  // Dips are drawn true to scale, unless the bore and the rock around it wouldn't fit.
  across = plot_width / F64(panel.to - panel.from)
  upward = min(across, plot_height / (high - low + 2.0 * site.bore.height))
  (middle, reach) = ((low + high) / 2.0, plot_height / upward / 2.0)
  Plot { site, panel, lowest: middle - reach, highest: middle + reach, scale: vec2(across, upward) }
}

fn Plot.x(self, chainage: F64) -> F64 { plot_left + (chainage - F64(@panel.from)) * @scale.x }
fn Plot.y(self, elevation: F64) -> F64 { @top + (@highest - elevation) * @scale.y }

fn Plot.caption(self) -> Text {
  if @scale.y == @scale.x { return "Expected rock along the axis, true to scale." }
  "Expected rock along the axis, with lengths stretched {(@scale.x / @scale.y).to_fixed(1)} times."
}

// The outline of a flat shape that's in the strip at `meter`.
fn Plot.polygon(self, meter: Int, shape: Solid) -> List<Point> {
  corners = shape.corners()
  positions = @site.bore.locate(meter, corners)
  List.filled_by(corners.size, at => vec2(@x(positions[at].chainage), @y(corners[at].z)))
}

fn Plot.strip(self, meter: Int) -> Solid {
  corners = [(meter, @lowest), (meter + 1, @lowest), (meter + 1, @highest), (meter, @highest)]
  Solid.flat(corners.map(((chainage, elevation)) => {
    center = @site.bore.route.station(chainage).center
    center + up * (elevation - center.z)
  }))
}

fn Plot.runs_along(self, meter: Int, boundary: Boundary) -> Bool {
  route = @site.bore.route
  step = route.station(meter + 1).center - route.station(meter).center
  facing = step.cross(up).normalize() else panic("a route isn't plumb")
  facing.cross(@site.geology.normal_of(boundary)).length() < parallel_sine
}

// What each rock and each boundary takes up, in pixels, as a polygon for every meter. `lines` has
// the part of each boundary that crosses the section.
data Shapes {
  rocks: Map<RockId, List<List<Point>>> = Map(),
  boundaries: Map<Boundary, List<List<Point>>> = Map(),
  lines: Map<Boundary, List<List<Point>>> = Map(),
}

// Whether a contact is filled with its fault's crushed rock.
fn Plot.shows_zone(self, contact: Contact, pieces: [Piece]) -> Bool {
  :fault(index) = contact.boundary else return false
  rock = @site.geology.zone_rock(index) else return false
  pieces.has(Piece { rock, solid: contact.solid })
}

fn Plot.shapes(self) -> Shapes {
  var shapes = Shapes {}
  for meter in @panel.from..@panel.to {
    found = @site.geology.carve(@strip(meter), :expected)
    for piece in found.pieces {
      shapes.rocks.get_or_insert(piece.rock, []).push(@polygon(meter, piece.solid))
    }

    for contact in found.contacts {
      Contact { boundary, solid } = contact
      polygon = @polygon(meter, solid)
      if not @runs_along(meter, boundary) {
        shapes.lines.get_or_insert(boundary, []).push(polygon)
      } else if not @shows_zone(contact, found.pieces) {
        continue
      }

      shapes.boundaries.get_or_insert(boundary, []).push(polygon)
    }
  }

  shapes
}

fn Plot.draw_rock(self, edit picture: Canvas) {
  shapes = @shapes()
  for rock, strips in shapes.rocks {
    fill = picture.hatching(rock)
    picture.polygons(strips, Paint { fill })
  }

  for boundary, strips in shapes.boundaries {
    line = shapes.lines.get(boundary) else []
    match boundary {
      :base(_) => picture.polygons(line, Paint { stroke: ink })
      :fault(index) => {
        picture.polygons(line, Paint { stroke: fault_color, width: 3.0 })

        // Painting a zone again hides the strokes between its strips, and leaves its edges.
        fill = picture.hatching(@site.geology.zone_rock(index) else continue)
        picture.polygons(strips, Paint { fill })
      }
    }
  }

  var taken = List<Label>()
  for boundary, strips in shapes.boundaries {
    if boundary is :fault(_) {
      @draw_label(edit picture, @site.geology.name_of(boundary), strips, fault_color, edit taken)
    }
  }

  for rock, strips in shapes.rocks {
    @draw_label(edit picture, @site.rocks[rock].name, strips, "none", edit taken)
  }
}

// Places on a shape where a label could stand. Those that are well inside it come first, and of
// those the ones nearest to its middle.
fn label_spots(strips: [List<Point>]) -> List<Point> {
  var spots = List<(F64, Point)>(), total = vec2(0.0, 0.0), total_weight = 0.0
  for strip in strips {
    (some(upper), some(lower)) = (strip.min_by(point => point.y), strip.max_by(point => point.y))
      else panic("a polygon has corners")
    for share in [0.15, 0.3, 0.5, 0.7, 0.85] {
      spot = upper.mix(lower, share)
      clearance = min(spot.y - upper.y, lower.y - spot.y)
      spots.push((min((clearance / 10.0).floor(), 3.0), spot))
      weight = clearance + 1.0  // A fault's line has no thickness, but still has a middle.
      total = total + spot * weight
      total_weight += weight
    }
  }

  middle = total / total_weight
  spots.sorted_by(((depth, spot)) => (-depth, (spot - middle).length())).map(((_, spot)) => spot)
}

// Whether a label is inside the plot, and clear of the bore.
fn Plot.has_room_for(self, label: Label) -> Bool {
  from_middle = (label.middle - vec2(plot_left + plot_width / 2.0, @top + plot_height / 2.0)).abs()
  room = (vec2(plot_width, plot_height) - label.size) / 2.0 - from_middle
  if room.x < 0.0 or room.y < 0.0 { return false }
  along = ((label.middle.x - plot_left) / @scale.x).to_int() else panic("it's inside the plot")
  axis = @y(@site.bore.route.station(@panel.from + along).center.z)
  (label.middle.y - axis).abs() > @site.bore.height * @scale.y / 2.0 + label.size.y
}

// Names a shape, unless the name would hide the bore or another name wherever it stood.
fn Plot.draw_label(
  self,
  edit picture: Canvas,
  name: Str,
  strips: [List<Point>],
  border: Str,
  edit taken: List<Label>,
) {
  var label = Label.new(name, :name_of_shape, vec2(0.0, 0.0))
  for spot in label_spots(strips) {
    label.middle = spot
    if @has_room_for(label) and not taken.any(other => other.overlaps(label)) {
      label.draw(edit picture, border)
      taken.push(label)
      return
    }
  }
}

fn Plot.draw_bore(self, edit picture: Canvas) {
  half = vec2(0.0, @site.bore.height * @scale.y / 2.0)
  axis = List.filled_by(@panel.to - @panel.from + 1, along => {
    chainage = @panel.from + along
    vec2(@x(F64(chainage)), @y(@site.bore.route.station(chainage).center.z))
  })

  outline = axis.map(point => point - half) + axis.reversed().map(point => point + half)
  picture.polygons([outline], Paint { fill: "rgba(255,255,255,0.35)", stroke: ink, width: 2.5 })
}

// Round whole numbers from low to high, at least `spacing` apart.
fn ticks(low: F64, high: F64, spacing: F64) -> List<Int> {
  var step = 1
  while F64(step) * 5.0 < spacing { step *= 10 }
  step *= if F64(step) >= spacing { 1 } else if F64(step) * 2.0 >= spacing { 2 } else { 5 }

  var found = List<Int>(), count = (low / F64(step)).ceil().to_int() else panic("an axis is finite")
  while F64(count * step) <= high {
    found.push(count * step)
    count += 1
  }

  found
}

fn Plot.draw_axes(self, edit picture: Canvas) {
  bottom = @top + plot_height
  picture.box(vec2(plot_left, @top), vec2(plot_width, plot_height), Paint { stroke: ink })
  picture.text(vec2(margin, bottom + 19.0), "Chainage (m)", :note)
  for chainage in ticks(F64(@panel.from), F64(@panel.to), 70.0 / @scale.x) {
    x = @x(F64(chainage))
    picture.line([vec2(x, bottom), vec2(x, bottom + 6.0)], Paint { stroke: ink })
    picture.text(vec2(x, bottom + 19.0), "{chainage}", :plain, :middle)
  }

  picture.text(vec2(margin, @top + 10.0), "Elevation (m)", :note)
  for elevation in ticks(@lowest, @highest, 35.0 / @scale.y) {
    y = @y(F64(elevation))
    picture.line([vec2(plot_left - 6.0, y), vec2(plot_left, y)], Paint { stroke: ink })
    picture.text(vec2(plot_left - 9.0, y + 4.0), "{elevation}", :plain, :end)
  }
}

// The unbroken stretches of rows that pass a test.
fn runs(rows: [Row], is_wanted: fn(Row) -> Bool) -> List<Stretch> {
  // A meter has a bar just when a row that covers it passes the test.
  claim every meter: Int {
    result.any(run => run.from <= meter < run.to)
      == rows.any(row => row.from <= meter < row.to and is_wanted(row))
  }

  var found = List<Stretch>()
  for row in rows {
    if not is_wanted(row) { continue }
    if edit found.last() is some(run) and run.to == row.from {
      run = Stretch { from: run.from, to: row.to }
    } else {
      found.push(Stretch { from: row.from, to: row.to })
    }
  }

  found
}

fn Plot.draw_bar(self, edit picture: Canvas, run: Stretch, top: F64, paint: Paint) {
  picture.box(
    vec2(@x(F64(run.from)), top),
    vec2(F64(run.to - run.from) * @scale.x, bar_height),
    paint,
  )
}

// Draws the table's rows as bars under the plot, with a line for each support class and each rock.
// Returns where they end.
fn Plot.draw_bars(self, edit picture: Canvas, rows: [Row]) -> F64 {
  var top = @top + plot_height + 32.0
  for class in reverse @site.classes {
    needed = runs(rows, row => row.outlook.support == class)
    if needed.is_empty() { continue }
    next = draw_track(edit picture, top, "Support {class.name}", :strong)
    paint = Paint { fill: support_color(@site, class), stroke: ink }
    for run in needed { @draw_bar(edit picture, run, top, paint) }
    top = next
  }

  top += 8.0
  for id, rock in @site.rocks {
    named = runs(rows, row => row.outlook.names(id))
    if named.is_empty() { continue }
    next = draw_track(edit picture, top, "{id + 1}. {rock.name}", :plain)
    doubtful = Paint { fill: possible_color, stroke: ink, is_dashed: true }
    for run in named { @draw_bar(edit picture, run, top, doubtful) }
    paint = Paint { fill: picture.hatching(id), stroke: ink }
    for run in runs(rows, row => row.outlook.expected.has(id)) {
      @draw_bar(edit picture, run, top, paint)
    }

    top = next
  }

  help =
    "Bars cover the bore's whole width: colored where a rock is expected, dashed where possible."
  picture.text(vec2(plot_left, top + 12.0), help, :note)
  top + 12.0
}

// Draws the name and the guide line for a row of bars, and returns where the next row begins.
fn draw_track(edit picture: Canvas, top: F64, name: Str, font: Font) -> F64 {
  y = top + bar_height / 2.0
  picture.line([vec2(plot_left, y), vec2(plot_left + plot_width, y)], Paint {
    stroke: faint_ink,
    width: 0.3,
  })

  picture.paragraph(vec2(margin, y + 4.0), plot_left - margin, name, font) - 6.0
}
