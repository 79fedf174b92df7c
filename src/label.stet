// Text in a white box: a name on the section, or a rock's number on a face.
import vectors { vec2 }
import ./canvas { Canvas, Font, Paint }
import ./units { Point }

const height = 18.0

// `padding` is that of both sides together, and `drop` leads from the middle down to the baseline.
pub table Style  | font: Font | padding: F64 | least_width: F64 | drop: F64 {
  name_of_shape  | :plain     | 6.0          | 0.0              | 4.0
  number_of_rock | :strong    | 3.0          | 22.0             | 4.5
}

// A label that doesn't stand on what it names has a line to `target`.
pub type Label {
  text: Text,
  style: Style,
  pub readonly size: Point,
  pub middle: Point,
  pub target: Point? = none,
}

pub fn Label.new(take text: Text, style: Style, middle: Point) -> Label {
  size = vec2(max(style.font.width_of(text) + style.padding, style.least_width), height)
  Label { text, style, size, middle }
}

pub fn Label.corner(self) -> Point { @middle - @size / 2.0 }

// Where its line begins.
pub fn Label.right_side(self) -> Point { @middle + vec2(@size.x / 2.0, 0.0) }

pub fn Label.overlaps(self, other: Label) -> Bool {
  gap = (@middle - other.middle).abs() - (@size + other.size) / 2.0
  gap.x < 0.0 and gap.y < 0.0
}

// Whether its line passes within two pixels of another label.
pub fn Label.line_meets(self, other: Label) -> Bool {
  (from, to) = (@right_side(), @target else return false)
  (half_line, half_box) = ((to - from) / 2.0, other.size / 2.0 + vec2(2.0, 2.0))
  apart = other.middle - from.mix(to, 0.5)
  beyond = apart.abs() - half_box - half_line.abs()
  beyond.x < 0.0
    and beyond.y < 0.0
    and half_line.cross(apart).abs() < half_line.perpendicular().abs().dot(half_box)
}

// Its places are measured from `origin`.
pub fn Label.draw(self, edit picture: Canvas, border: Str, origin: Point = vec2(0.0, 0.0)) {
  if @target is some(target) { picture.pointer(origin + @right_side(), origin + target) }
  picture.box(origin + @corner(), @size, Paint { fill: "white", stroke: border })
  picture.text(origin + @middle + vec2(0.0, @style.drop), @text, @style.font, :middle)
}
