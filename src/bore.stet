// The space that's dug out: an upright profile that's carried along the route.
import json { Json }
import math { pi }
import vectors { vec2 }
import ./route { Alignment, Route, Station }
import ./solid { Solid }
import ./units { Point, Vector, up }

const sides_of_half_circle = 24

pub type Span = F64 where 0.1 <= it <= 1000.0, "must be from 0.1 to 1,000 meters"

pub data Circle { diameter: Span }

// A flat floor, upright walls and a round roof. The roof is flattened if the arch is too low for
// half a circle.
pub data Arch { width: Span, height: Span }

// The route's axis passes through the middle of the profile's width and height.
pub type Profile = circle(Circle) | arch(Arch)
pub Profile is Json { tag = :member("shape") }

// The corners of a polygon around the upper half of an ellipse, from right to left. Its sides touch
// the ellipse from outside, so that no rock in the bore is missed.
fn vault(half_width: F64, rise: F64) -> List<Point> {
  step = pi / F64(sides_of_half_circle)
  List.filled_by(sides_of_half_circle, index => {
    angle = (F64(index) + 0.5) * step
    vec2(half_width * angle.cos(), rise * angle.sin()) / (step / 2.0).cos()
  })
}

fn Profile.outline(self) -> List<Point> {
  match self {
    :circle(circle) => {
      roof = vault(circle.diameter / 2.0, circle.diameter / 2.0)
      roof + roof.map(corner => -corner)
    }
    :arch(arch) => {
      half = vec2(arch.width, arch.height) / 2.0
      rise = min(half.x, arch.height)
      roof = vault(half.x, rise).map(corner => corner + vec2(0.0, half.y - rise))
      roof + [-half, vec2(half.x, -half.y)]
    }
  }
}

pub type Bore {
  pub readonly route: Route,
  pub readonly outline: List<Point>,
  pub readonly width: F64,
  pub readonly height: F64,
}

pub fn Bore.new(alignment: Alignment, profile: Profile) -> Bore {
  (width, height) = match profile {
    :circle(circle) => (circle.diameter, circle.diameter)
    :arch(arch) => (arch.width, arch.height)
  }

  Bore { route: Route.new(alignment, width), outline: profile.outline(), width, height }
}

fn Bore.face(self, station: Station) -> List<Vector> {
  right = station.right()
  @outline.map(corner => station.center + right * corner.x + up * corner.y)
}

// What's dug out between chainages `meter` and `meter + 1`. A solid is convex, so the meter is
// divided wherever the grade changes.
pub fn Bore.slices(self, meter: Int) -> List<Solid> {
  marks = @route.marks(meter)
  List.filled_by(
    marks.size - 1,
    at => Solid.prism(@face(marks[at].station), @face(marks[at + 1].station)),
  )
}

// A place in the bore, as the crew would give it.
pub data Position { chainage: F64, on_face: Point }

// A mark, with the level directions there.
data Frame { chainage: F64, center: Vector, ahead: Vector, right: Vector }

// The positions of places that are in the slices at `meter`.
pub fn Bore.locate(self, meter: Int, places: [Vector]) -> List<Position> {
  frames = @route.marks(meter).map(mark => Frame {
    chainage: mark.chainage,
    center: mark.station.center,
    ahead: mark.station.ahead(),
    right: mark.station.right(),
  })

  places.map(place => position_among(frames, place))
}

fn position_among(frames: [Frame], place: Vector) -> Position {
  passed = frames[1..frames.size - 1].count(frame => frame.ahead.dot(place - frame.center) > 0.0)
  (front, back) = (frames[passed], frames[passed + 1])
  past_front = front.ahead.dot(place - front.center)
  before_back = back.ahead.dot(back.center - place)
  share = past_front / (past_front + before_back)
  offset = place - front.center.mix(back.center, share)
  right = front.right.mix(back.right, share)
  chainage = front.chainage + share * (back.chainage - front.chainage)
  Position { chainage, on_face: vec2(right.dot(offset), offset.z) }
}

type Third = low | middle | high

fn third(offset: F64, span: F64) -> Third {
  if offset < -span / 6.0 { :low } else if offset > span / 6.0 { :high } else { :middle }
}

table sector_name(upward: Third, rightward: Third) -> Str {
  :high   | :low    => "upper left"
  :high   | :middle => "crown"
  :high   | :high   => "upper right"
  :middle | :low    => "left wall"
  :middle | :middle => "mid-face"
  :middle | :high   => "right wall"
  :low    | :low    => "lower left"
  :low    | :middle => "floor"
  :low    | :high   => "lower right"
}

// The crew's word for a part of the face.
pub fn Bore.sector(self, on_face: Point) -> Text {
  sector_name(third(on_face.y, @height), third(on_face.x, @width))
}
