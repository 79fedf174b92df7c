// Finds room for the rocks' numbers on a face. A number that doesn't fit on its own rock stands in
// a column to the left, with a line to that rock. Places are in pixels from the face's middle.
import vectors { vec2 }
import ./canvas { Font }
import ./polygon { centroid, encloses, spot_near }
import ./rocks { RockId }
import ./units { Point }

const box_height = 18.0
const pitch = 24.0

// From the right of the column to the face.
const gap = 20.0

// A rock's largest part of the face. That's convex, with a positive area.
pub data Outcrop { rock: RockId, outline: List<Point> }

// The box that a rock's number is written in. If that's in the column, it points to `target`.
pub data Tag { rock: RockId, middle: Point, target: Point? = none }

pub fn Tag.text(self) -> Text { "{@rock + 1}" }

pub fn Tag.size(self) -> Point {
  vec2(max(Font.strong.width_of(@text()) + 3.0, 22.0), box_height)
}

pub fn Tag.corner(self) -> Point { @middle - @size() / 2.0 }

// Where its line begins.
pub fn Tag.right_side(self) -> Point { @middle + vec2(@size().x / 2.0, 0.0) }

// The face is within a square of `size`. A long column goes on below that.
pub fn arrange(outcrops: [Outcrop], size: F64) -> List<Tag> {
  var inside = outcrops.filter(outcrop => outcrop.holds(outcrop.own_tag()))
  loop {
    outside = column(outcrops.filter(outcrop => not inside.has(outcrop)), size)

    // A number that's in the way of a line joins the column too.
    clear = inside.filter(outcrop => not outside.any(tag => tag.line_meets(outcrop.own_tag())))
    if clear.size == inside.size { return inside.map(outcrop => outcrop.own_tag()) + outside }
    inside = clear
  }
}

fn Outcrop.own_tag(self) -> Tag { Tag { rock: @rock, middle: centroid(@outline) } }

fn Outcrop.holds(self, tag: Tag) -> Bool {
  corners = [vec2(0.0, 0.0), vec2(1.0, 0.0), vec2(0.0, 1.0), vec2(1.0, 1.0)]
  corners.all(corner => encloses(@outline, tag.corner() + tag.size().times(corner)))
}

fn Tag.line_meets(self, other: Tag) -> Bool {
  (from, to) = (@right_side(), @target else return false)
  (half_line, half_box) = ((to - from) / 2.0, other.size() / 2.0 + vec2(2.0, 2.0))
  apart = other.middle - from.mix(to, 0.5)
  beyond = apart.abs() - half_box - half_line.abs()
  beyond.x < 0.0
    and beyond.y < 0.0
    and half_line.cross(apart).abs() < half_line.perpendicular().abs().dot(half_box)
}

// Each number is about level with its rock.
fn column(outcrops: [Outcrop], size: F64) -> List<Tag> {
  downward = outcrops.sorted_by(outcrop => centroid(outcrop.outline).y)
  levels = spread(downward.map(outcrop => centroid(outcrop.outline).y), size)
  List.filled_by(downward.size, at => {
    var tag = downward[at].own_tag()
    tag.middle = vec2(-size / 2.0 - gap - tag.size().x / 2.0, levels[at])
    tag.target = spot_near(downward[at].outline, tag.right_side())
    tag
  })
}

// Moves levels that are in order at least `pitch` apart, as much upward as downward.
fn spread(wanted: [F64], size: F64) -> List<F64> {
  var lowered = copy wanted, raised = copy wanted
  for at in 1..wanted.size { lowered[at] = max(lowered[at], lowered[at - 1] + pitch) }
  for at in reverse 1..wanted.size { raised[at - 1] = min(raised[at - 1], raised[at] - pitch) }
  List.filled_by(wanted.size, at => {
    highest = -size / 2.0 + pitch * (F64(at) + 0.5)
    lowest = size / 2.0 - pitch * (F64(wanted.size - at) - 0.5)
    max(min((lowered[at] + raised[at]) / 2.0, lowest), highest)
  })
}
