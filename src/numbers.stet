// Finds room for the rocks' numbers on a face. A number that doesn't fit on its own rock stands in
// a column to the left, with a line to that rock. Places are in pixels from the face's middle.
import vectors { vec2 }
import ./label { Label }
import ./polygon { centroid, encloses, spot_near }
import ./rocks { RockId }
import ./units { Point }

// From one number in the column to the next.
const pitch = 24.0

// From the right of the column to the face.
const gap = 20.0

// A rock's largest part of the face. That's convex, with a positive area.
pub data Outcrop { rock: RockId, outline: List<Point> }

// The face is within a square of `size`. A long column goes on below that.
pub fn arrange(outcrops: [Outcrop], size: F64) -> List<Label> {
  var inside = outcrops.filter(outcrop => outcrop.holds(outcrop.own_number()))
  loop {
    outside = column(outcrops.filter(outcrop => not inside.has(outcrop)), size)

    // A number that's in the way of a line joins the column too.
    clear =
      inside.filter(outcrop => not outside.any(number => number.line_meets(outcrop.own_number())))
    if clear.size == inside.size { return inside.map(outcrop => outcrop.own_number()) + outside }
    inside = clear
  }
}

fn Outcrop.own_number(self) -> Label {
  Label.new("{@rock + 1}", :number_of_rock, centroid(@outline))
}

fn Outcrop.holds(self, number: Label) -> Bool {
  corners = [vec2(0.0, 0.0), vec2(1.0, 0.0), vec2(0.0, 1.0), vec2(1.0, 1.0)]
  corners.all(corner => encloses(@outline, number.corner() + number.size.times(corner)))
}

// Each number is about level with its rock.
fn column(outcrops: [Outcrop], size: F64) -> List<Label> {
  downward = outcrops.sorted_by(outcrop => centroid(outcrop.outline).y)
  levels = spread(downward.map(outcrop => centroid(outcrop.outline).y), size)
  List.filled_by(downward.size, at => {
    var number = downward[at].own_number()
    number.middle = vec2(-size / 2.0 - gap - number.size.x / 2.0, levels[at])
    number.target = spot_near(downward[at].outline, number.right_side())
    number
  })
}

// Moves levels that are in order at least `pitch` apart, as much upward as downward.
fn spread(wanted: [F64], size: F64) -> List<F64> {
  var lowered = copy wanted, raised = copy wanted
  for at in 1..wanted.size { lowered[at] = max(lowered[at], lowered[at - 1] + pitch) }
  for at in reverse 1..wanted.size { raised[at - 1] = min(raised[at - 1], raised[at] - pitch) }
  List.filled_by(wanted.size, at => {
    highest = -size / 2.0 + pitch * (F64(at) + 0.5)
    lowest = size / 2.0 - pitch * (F64(wanted.size - at) - 0.5)
    max(min((lowered[at] + raised[at]) / 2.0, lowest), highest)
  })
}
