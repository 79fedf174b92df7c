// Draws a face, with a key that names each rock and shows where it may turn up.
import markup
import vectors { vec2 }
import ./canvas { Canvas, Font, Paint, faint_ink, ink, possible_color, rock_color, support_color }
import ./face { Face, Patch }
import ./label { Label }
import ./numbers { Outcrop }
import ./polygon { area, encloses }
import ./rocks { RockId }
import ./site { Site }
import ./units { Point }

// The layout is in pixels. These hold if no number stands beside the face.
const width = 560.0
const margin = 16.0
const profile_size = 250.0
const thumbnail_size = 40.0
const key_left = 290.0

// Maps meters on the face to pixels.
data View { center: Point, scale: F64 }

fn View.fitting(site: Site, corner: Point, size: F64) -> View {
  View {
    center: corner + vec2(size, size) / 2.0,
    scale: size / max(site.bore.width, site.bore.height),
  }
}

fn View.point(self, on_face: Point) -> Point { @center + vec2(on_face.x, -on_face.y) * @scale }
fn View.polygon(self, corners: [Point]) -> List<Point> { corners.map(corner => @point(corner)) }

fn of_rock(patches: [Patch], rock: RockId) -> List<Patch> {
  patches.filter(patch => patch.rock == rock)
}

// One face's drawing. Numbers that stand left of the face push it and its key right by `indent`,
// and make the picture that much wider.
data Layout { site: read Site, face: read Face, numbers: List<Label>, indent: F64 }

fn Layout.of(site: Site, face: Face) -> Layout {
  labels = arrange_numbers(site, face)
  indent = labels.map(number => max(-profile_size / 2.0 - number.corner().x, 0.0)).max() else 0.0
  Layout { site, face, numbers: labels, indent }
}

fn Layout.whole_width(self) -> F64 { width + @indent }

// A place in the face or its key, by where it would be with no indent.
fn Layout.indented(self, left: F64, top: F64) -> Point { vec2(@indent + left, top) }

pub fn draw(site: Site, face: Face) -> Html {
  var picture = Canvas.new(site, "face{face.chainage}")
  layout = Layout.of(site, face)
  top = layout.draw_heading(edit picture)
  layout.draw_profile(edit picture, top)
  var key_bottom = top
  for rock in face.outlook.expected + face.outlook.possible {
    key_bottom = layout.draw_key_entry(edit picture, rock, key_bottom)
  }

  // A long column of numbers reaches below the face, and yet isn't counted here. That relies on the
  // key reaching farther: each number's rock has an entry there, which is taller than the `pitch`
  // in numbers.stet.
  bottom = max(top + profile_size, key_bottom) + margin
  help = "Small faces show the next meter: colored where expected, dashed where possible."
  picture.text(vec2(margin, bottom), help, :note)
  picture.finish(layout.whole_width(), bottom + margin)
}

// Returns where the heading ends.
fn Layout.draw_heading(self, edit picture: Canvas) -> F64 {
  support = @face.outlook.support
  inner = @whole_width() - 2.0 * margin
  picture.text(vec2(margin, 32.0), "Face at {@face.chainage} m", :title)
  top = picture.paragraph(vec2(margin, 50.0), inner, "{@site.name}, looking ahead", :note) - 5.0
  (class, room) = ("Support {support.name}", inner - 16.0)
  height = 24.0 + Font.strong.line_height() * F64(Font.strong.wrap(class, room).size - 1)
  picture.box(vec2(margin, top), vec2(inner, height), Paint { fill: support_color(@site, support) })
  _ = picture.paragraph(vec2(margin + 8.0, top + 17.0), room, class, :strong)
  picture.paragraph(vec2(margin + 8.0, top + height + 16.0), inner, support.measures, :plain)
}

// The large face, with its numbers.
fn Layout.draw_profile(self, edit picture: Canvas, top: F64) {
  view = View.fitting(@site, @indented(margin, top), profile_size)
  for rock in @face.outlook.expected {
    exposed = of_rock(@face.expected, rock).map(patch => view.polygon(patch.exposed))
    fill = picture.hatching(rock)
    picture.polygons(exposed, Paint { fill, stroke: ink })
  }

  picture.polygons([view.polygon(@site.bore.outline)], Paint { stroke: ink, width: 2.5 })
  for number in @numbers { number.draw(edit picture, ink, view.center) }
}

// Where the numbers stand, from the middle of the large face.
fn arrange_numbers(site: Site, face: Face) -> List<Label> {
  view = View.fitting(site, vec2(profile_size, profile_size) / -2.0, profile_size)
  outcrops = face.outlook.expected.filter_map(rock => {
    patches = of_rock(face.expected, rock).filter(patch => not patch.exposed.is_empty())
    largest = try patches.max_by(patch => area(patch.exposed))

    // A picture's y runs down, which would make the area negative.
    Outcrop { rock, outline: view.polygon(largest.exposed).reversed() }
  })

  numbers.arrange(outcrops, profile_size)
}

// Returns where the next entry begins.
fn Layout.draw_key_entry(self, edit picture: Canvas, rock: RockId, top: F64) -> F64 {
  view = View.fitting(@site, @indented(key_left, top), thumbnail_size)
  allowed = outermost(of_rock(@face.allowed, rock)).map(patch => view.polygon(patch.outline))
  expected = of_rock(@face.expected, rock).map(patch => view.polygon(patch.outline))

  // The fill hides the dashes inside overlapping patches, and leaves those around them all.
  picture.polygons(allowed, Paint { stroke: ink, width: 2.5, is_dashed: true })
  picture.polygons(allowed, Paint { fill: possible_color })
  picture.polygons(expected, Paint { fill: rock_color(@site, rock), stroke: ink, width: 0.5 })
  picture.polygons([view.polygon(@site.bore.outline)], Paint { stroke: faint_ink, width: 0.7 })

  left = key_left + thumbnail_size + 10.0
  name = "{rock + 1}. {@site.rocks[rock].name}"
  next = picture.paragraph(@indented(left, top + 17.0), width - left, name, :strong)
  detail = "{@site.rocks[rock].support.name}, {likelihood(@face, rock)}"
  picture.paragraph(@indented(left, next), width - left, detail, :plain)
}

// Leaves out the patches that lie inside a larger one. A swarm of faults makes hundreds of those.
fn outermost(patches: [Patch]) -> List<Patch> {
  var kept = List<Patch>()
  for patch in patches.sorted_by(each_patch => -area(each_patch.outline)) {
    is_hidden = kept.any(larger => patch.outline.all(corner => encloses(larger.outline, corner)))
    if not is_hidden { kept.push(patch) }
  }

  kept
}

fn likelihood(face: Face, rock: RockId) -> Text {
  if not face.outlook.expected.has(rock) { return "possible" }
  percent = 100.0 * face.share_of(rock)
  if percent == 0.0 { return "expected within 1 m" }
  if percent < 1.0 { return "under 1% of the face" }
  "{percent.round()}% of the face"
}
