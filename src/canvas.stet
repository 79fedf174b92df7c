// An SVG picture in the making. Its units are pixels, with y running down.
import markup
import unicode
import vectors { vec2, vec3 }
import ./rocks { Hatching, RockId, SupportClass }
import ./site { Site }
import ./units { Point }

pub const ink = "#1f2933"
pub const faint_ink = "#5f6b7a"
pub const possible_color = "#e4e7eb"

// Rocks differ in hatching as well as color, since sheets get photocopied. The two lists' sizes
// have no common factor, so the first 44 rocks all look different.
const rock_colors: List<Text> = [
  "#9ecae8", "#c9c79a", "#dcb8dc", "#f5d77a", "#f2b5a7", "#a8927d",
  "#a5d6b0", "#b4b4e6", "#f0bf8a", "#8fd0cf", "#c8ccd0",
]

// The other hatchings would tell a geologist what kind of rock it is, so only a site chooses those.
const plain_hatchings: List<Hatching> = [:rising, :falling, :upright, :lattice]

pub fn rock_color(site: Site, rock: RockId) -> Text {
  site.rocks[rock].color else rock_colors[rock % rock_colors.size]
}

// Runs from green for the site's least demanding class, through yellow, to red for its most.
pub fn support_color(site: Site, class: SupportClass) -> Text {
  (green, yellow, red) =
    (vec3(150.0, 210.0, 150.0), vec3(250.0, 225.0, 110.0), vec3(240.0, 110.0, 95.0))
  easier = site.classes.count(other => other.demand < class.demand)
  heat = if site.classes.size == 1 { 1.0 } else { 2.0 * F64(easier) / F64(site.classes.size - 1) }
  color = if heat < 1.0 { green.mix(yellow, heat) } else { yellow.mix(red, heat - 1.0) }
  "rgb({color.x.round()},{color.y.round()},{color.z.round()})"
}

pub table Font | size: F64 | weight: Str | color: Str {
  title        | 20.0      | "bold"      | ink
  strong       | 13.0      | "bold"      | ink
  plain        | 12.0      | "normal"    | ink
  note         | 11.0      | "normal"    | faint_ink
}

// A generous guess, since the viewer chooses the typeface.
pub fn Font.width_of(self, text: Str) -> F64 {
  F64(unicode.display_width(text)) * @size * if @weight == "bold" { 0.72 } else { 0.6 }
}

pub fn Font.line_height(self) -> F64 { @size * 1.25 }

// Breaks text at spaces and hyphens, and inside a word that's too wide for a line of its own.
pub fn Font.wrap(self, text: Str, width: F64) -> List<Text> {
  var lines = List<Text>(), line = ""
  for letter in text.chars {
    if letter != ' ' and @width_of("{line}{letter}") > width {
      end = line.bytes.find_last_where(byte => byte is ' ' | '-').map(at => at + 1) else line.size
      lines.push(line[..end].trim_end())
      line = copy line[end..]
    }

    line.push_char(letter)
  }

  lines.push(line)
  lines
}

pub type Anchor = start | middle | end

pub data Paint {
  fill: Text = "none",
  stroke: Text = "none",
  width: F64 = 1.0,
  is_dashed: Bool = false,
}

// `id` keeps one picture's patterns apart from those of the others on a page.
pub type Canvas { site: read Site, id: Text, marks: List<Html> = [], hatched: Set<RockId> = Set() }

pub fn Canvas.new(site: Site, take id: Text) -> Canvas { Canvas { site, id } }

fn pixels(value: F64) -> Text { value.to_fixed(1) }

// A fill of the rock's color and hatching.
pub fn Canvas.hatching(edit self, rock: RockId) -> Text {
  @hatched.add(rock)
  "url(#{@id}-rock{rock})"
}

// Paints polygons as one shape, so that no seam shows where they meet.
pub fn Canvas.polygons(edit self, polygons: [List<Point>], paint: Paint) {
  var path = ""
  for polygon in polygons {
    if polygon.is_empty() { continue }
    path += "M" + polygon.map(corner => "{pixels(corner.x)} {pixels(corner.y)}").join(" ") + "Z"
  }

  @path(path, paint)
}

pub fn Canvas.line(edit self, points: [Point], paint: Paint) {
  @path("M" + points.map(point => "{pixels(point.x)} {pixels(point.y)}").join(" "), paint)
}

// A line that ends in a dot, whose white rim sets it off from the edges of a thin bed.
pub fn Canvas.pointer(edit self, from: Point, to: Point) {
  @marks.push("""
    <line x1="{pixels(from.x)}" y1="{pixels(from.y)}" x2="{pixels(to.x)}" y2="{pixels(to.y)}"
      stroke="{ink}"/>
    <circle cx="{pixels(to.x)}" cy="{pixels(to.y)}" r="1.8" fill="{ink}" stroke="white"
      stroke-width="0.6"/>\n
    """)
}

fn Canvas.path(edit self, steps: Str, paint: Paint) {
  if steps.is_empty() { return }
  dashes = if paint.is_dashed { "5 3" } else { "none" }
  @marks.push("""
    <path fill="{paint.fill}" stroke="{paint.stroke}" stroke-width="{paint.width}"
      stroke-dasharray="{dashes}" d="{steps}"/>\n
    """)
}

pub fn Canvas.box(edit self, corner: Point, size: Point, paint: Paint) {
  @polygons(
    [[corner, corner + vec2(size.x, 0.0), corner + size, corner + vec2(0.0, size.y)]],
    paint,
  )
}

// `at` is on the text's baseline.
pub fn Canvas.text(edit self, at: Point, text: Str, font: Font, anchor: Anchor = :start) {
  @marks.push("""
    <text x="{pixels(at.x)}" y="{pixels(at.y)}" font-size="{font.size}" font-weight="{font.weight}"
      fill="{font.color}" text-anchor="{anchor.name}">{text}</text>\n
    """)
}

// Wraps text to a width, and returns the baseline of the line that would come next.
pub fn Canvas.paragraph(edit self, at: Point, width: F64, text: Str, font: Font) -> F64 {
  var baseline = at.y
  for line in font.wrap(text, width) {
    if not line.is_empty() { @text(vec2(at.x, baseline), line, font) }
    baseline += font.line_height()
  }

  baseline
}

fn Canvas.pattern(self, rock: RockId) -> Html {
  hatching = @site.rocks[rock].hatching else plain_hatchings[rock % plain_hatchings.size]
  """
    <pattern id="{@id}-rock{rock}" width="16" height="16" patternUnits="userSpaceOnUse">
      <rect width="16" height="16" fill="{rock_color(@site, rock)}"/>
      <path d="{hatching.path}" fill="none" stroke="{ink}"
        stroke-opacity="0.4" stroke-width="0.7"/>
    </pattern>\n
    """
}

pub fn Canvas.finish(self, width: F64, height: F64) -> Html {
  """
    <svg xmlns="http://www.w3.org/2000/svg" width="{width.ceil()}" height="{height.ceil()}"
      viewBox="0 0 {width.ceil()} {height.ceil()}" font-family="sans-serif" stroke-linejoin="round">
    <defs>{@hatched.keys().map(rock => @pattern(rock))}</defs>
    <rect width="100%" height="100%" fill="white"/>
    {@marks}</svg>\n
    """
}
