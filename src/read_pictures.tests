// Reads a finished picture back: what's painted at each spot, and where that is by the picture's
// own scales.
import vectors { vec2 }
import ./units { Point }

// The parts of a text that follow each `opening`, up to the next `closing` or `opening`.
pub fn parts(text: Str, opening: Str, closing: Str) -> List<Text> {
  found: List<Text> = text.split_text(opening).map(part => copy part.cut_text(closing).0)
  copy found[1..]
}

fn attribute(element: Str, name: Str) -> Text { parts(element, " {name}=\"", `"`)[0] }
fn number(text: Str) -> F64 { text.to_float() else panic("it's a number") }
pub fn number_in(element: Str, name: Str) -> F64 { number(attribute(element, name)) }

// Corners are written to a tenth of a pixel, and so are the marks that give the scale.
pub const rounding = 0.4

// One path of a picture. If it's filled with a hatching, `hatching` is that pattern's color.
pub data Mark {
  fill: Text,
  hatching: Text?,
  stroke: Text,
  is_dashed: Bool,
  polygons: List<List<Point>>,
}

// As in a browser, a fill refers to the first pattern on the whole page that has its id.
fn pattern_color(page: Str, fill: Str) -> Text? {
  id = (try fill.strip_prefix("url(#")).trim_suffix(")")
  pattern = page.cut_text("<pattern id=\"{id}\"").1 else panic("the pattern is defined")
  attribute(pattern.cut_text("</pattern>").0, "fill")
}

fn marks_in(page: Str, drawing: Str) -> List<Mark> {
  parts(drawing, "<path", "/>").map(element => {
    polygons = parts(attribute(element, "d"), "M", "Z").map(steps => {
      numbers = steps.words().map(word => number(word))
      List.filled_by(numbers.size / 2, at => vec2(numbers[2 * at], numbers[2 * at + 1]))
    })

    fill = attribute(element, "fill")
    Mark {
      fill,
      hatching: pattern_color(page, fill),
      stroke: attribute(element, "stroke"),
      is_dashed: attribute(element, "stroke-dasharray") != "none",
      polygons,
    }
  })
}

// Whether a spot is inside the mark, by SVG's nonzero rule, or within `spare` pixels of its edge.
pub fn Mark.covers(self, spot: Point, spare: F64) -> Bool {
  var winding = 0
  for polygon in @polygons {
    for at, corner in polygon {
      (edge, offset) = (polygon[(at + 1) % polygon.size] - corner, spot - corner)
      share = (edge.dot(offset) / max(edge.length_squared(), 1e-9)).clamp(0.0, 1.0)
      if (offset - edge * share).length() < spare { return true }
      if 0.0 <= offset.y < edge.y and edge.cross(offset) > 0.0 { winding += 1 }
      if edge.y <= offset.y < 0.0 and edge.cross(offset) < 0.0 { winding -= 1 }
    }
  }

  winding != 0
}

// The fill that shows at a spot, or would if no label stood there. Rounding can leave a hairline
// between two polygons, so each counts as a tenth of a pixel wider.
pub fn fill_at(marks: [Mark], spot: Point) -> read Mark? {
  marks.last_where(mark => mark.fill != "none" and mark.fill != "white" and mark.covers(spot, 0.1))
}

// Maps meters to pixels. `unit` is the pixels in a meter, to the right and upward.
pub data Scale { origin: Point, unit: Point }

pub fn Scale.spot(self, meters: Point) -> Point { @origin + meters.times(@unit) }
pub fn Scale.meters(self, spot: Point) -> Point { (spot - @origin).over(@unit) }

// How many meters a corner may be from where it's written.
pub fn Scale.slack(self) -> F64 { rounding / min(@unit.x.abs(), @unit.y.abs()) }

// Where zero is on one axis, and the pixels in a meter, by the numbers that are written along it.
fn read_axis(drawing: Str, anchor: Str, coordinate: Str) -> (F64, F64) {
  ticks = parts(drawing, "<text", "</text>").filter_map(element => {
    if attribute(element, "text-anchor") != anchor { return none }
    value = try (try element.cut('>').1).to_int()
    some((F64(value), number_in(element, coordinate)))
  })

  [first, .., last] = ticks else panic("an axis has two numbers")
  unit = (last.1 - first.1) / (last.0 - first.0)
  (first.1 - first.0 * unit, unit)
}

// One panel of the section. Its meters are a chainage and an elevation. `marks` has what's drawn
// under the bore, and `low` and `high` are the corners of its frame, in meters.
pub data Panel { scale: Scale, low: Point, high: Point, marks: List<Mark> }

pub fn panels(page: Str) -> List<Panel> {
  parts(page, ">Section from ", "</svg>").map(drawing => {
    (across, upward) = (read_axis(drawing, "middle", "x"), read_axis(drawing, "end", "y"))

    // An elevation's baseline is 4 pixels under its tick.
    scale = Scale { origin: vec2(across.0, upward.0 - 4.0), unit: vec2(across.1, upward.1) }
    marks = marks_in(page, drawing)
    bore = marks.find_where(mark => mark.fill.starts_with("rgba")) else panic("the bore is drawn")
    [a, _, b, _] = marks[bore + 1].polygons[0].map(corner => scale.meters(corner))
      else panic("the frame comes next")
    Panel { scale, low: a.min(b), high: a.max(b), marks: copy marks[..bore] }
  })
}

// The corners of the box around some points.
pub fn bounds(points: [Point]) -> (Point, Point) {
  var low = points[0], high = low
  for point in points {
    low = low.min(point)
    high = high.max(point)
  }

  (low, high)
}

// The scale of a face, by its outline and the bore's width and height. Its meters are to the right
// of the axis and above it.
fn Mark.scale(self, size: Point) -> Scale {
  (low, high) = bounds(@polygons.join([]))
  Scale { origin: low.mix(high, 0.5), unit: (high - low).over(vec2(size.x, -size.y)) }
}

// A rock's small face in the key, with the first line of the name that stands beside it.
pub data SmallFace { name: Text, scale: Scale, patches: List<Mark> }

fn SmallFace.read(drawing: Str, marks: [Mark], outline: Mark, size: Point) -> SmallFace {
  (low, high) = bounds(outline.polygons.join([]))
  middle = low.mix(high, 0.5)
  texts = parts(drawing, "<text", "</text>").filter(text => number_in(text, "x") > high.x)
  beside = texts.min_by(text => (number_in(text, "y") - middle.y).abs()) else panic("it's named")
  patches = marks.filter(mark => {
    corner = mark.polygons[0][0]
    mark != outline and (corner - corner.max(low).min(high)).length() < rounding
  })

  name = beside.cut('>').1 else panic("a tag is closed")
  SmallFace { name, scale: outline.scale(size), patches }
}

// A rock's number on the large face, and the corners of the white box that it's written in.
pub data Tag { number: Int, low: Point, high: Point }

pub fn Tag.overlaps(self, other: Tag) -> Bool {
  common = @high.min(other.high) - @low.max(other.low)
  common.x > 0.0 and common.y > 0.0
}

// A line that leads from a number to a spot of its rock.
pub data Pointer { from: Point, to: Point }

fn pointers_in(drawing: Str) -> List<Pointer> {
  parts(drawing, "<line", "/>").map(line => Pointer {
    from: vec2(number_in(line, "x1"), number_in(line, "y1")),
    to: vec2(number_in(line, "x2"), number_in(line, "y2")),
  })
}

// Each number is written straight after its box.
fn tags_in(drawing: Str, marks: [Mark]) -> List<Tag> {
  boxes = marks.filter(mark => mark.fill == "white")
  texts =
    parts(drawing, "<text", "</text>").filter(text => attribute(text, "text-anchor") == "middle")
  expect boxes.size == texts.size
  List.filled_by(boxes.size, at => {
    (low, high) = bounds(boxes[at].polygons.join([]))
    written = vec2(number_in(texts[at], "x"), number_in(texts[at], "y"))
    expect written == written.max(low).min(high)
    number = texts[at].cut('>').1?.to_int() else panic("it's a whole number")
    Tag { number, low, high }
  })
}

// The drawing of one face. `scale` is that of the large face.
pub data Front {
  chainage: Int,
  scale: Scale,
  marks: List<Mark>,
  tags: List<Tag>,
  pointers: List<Pointer>,
  key: List<SmallFace>,
}

pub fn fronts(page: Str, size: Point) -> List<Front> {
  parts(page, ">Face at ", "</svg>").map(drawing => {
    chainage = drawing.cut(' ').0.to_int() else panic("the title has the chainage")
    marks = marks_in(page, drawing)
    outlines = marks.filter(mark => mark.fill == "none" and not mark.is_dashed)
    key = outlines[1..].map(outline => SmallFace.read(drawing, marks, outline, size))
    Front {
      chainage,
      scale: outlines[0].scale(size),
      marks,
      tags: tags_in(drawing, marks),
      pointers: pointers_in(drawing),
      key,
    }
  })
}
