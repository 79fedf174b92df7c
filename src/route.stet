// The tunnel's axis. Distance along it is called chainage, and is measured on the level.
import json { Json }
import math { pi }
import vectors { vec3 }
import ./units { Azimuth, Coordinate, Length, Vector, compass, up }

const max_length = 1e6

// A leg that begins this near to a whole chainage is taken to begin there.
const on_mark_distance = 1e-5

pub type Grade = F64 where -100.0 <= it <= 100.0, "must be from -100 to 100 percent"
pub type Radius = F64 where 1.0 <= it <= 1e8, "must be from 1 meter to 100,000 km"
pub type StartChainage = Int where 0 <= it <= 100_000_000

pub table Turn | sign: F64 {
  left         | -1.0
  right        | 1.0
}

pub data Start {
  chainage: StartChainage = 0,
  east: Coordinate,
  north: Coordinate,
  elevation: Coordinate,
  azimuth: Azimuth,
}

pub data Straight { length: Length, grade: Grade = 0.0 }
pub data Arc { length: Length, grade: Grade = 0.0, turn: Turn, radius: Radius }

// A clothoid. It's straight at an end that has no radius.
pub data Spiral {
  length: Length,
  grade: Grade = 0.0,
  turn: Turn,
  start_radius: Radius? = none,
  end_radius: Radius? = none,
} where start_radius is not none or end_radius is not none, "needs a start_radius or an end_radius"

pub type Leg = straight(Straight) | arc(Arc) | spiral(Spiral)
pub Leg is Json { tag = :member("kind") }

// The route as the surveyor gives it.
pub data Alignment { start: Start, legs: List<Leg> }
pub Alignment is Json

pub table RouteError | message: Str {
  no_legs            | "needs at least one leg"
  too_long           | "is longer than 1,000 km"
  too_tight          | "has a curve whose radius is no more than half the bore's width"
}

// Any leg, as a curvature that changes evenly along it. Positive curvature turns right.
data Curve { length: F64, grade: F64, start_curvature: F64 = 0.0, end_curvature: F64 = 0.0 }

fn curvature(turn: Turn, radius: Radius?) -> F64 {
  if radius is some(meters) { turn.sign / meters } else { 0.0 }
}

fn Leg.curve(self) -> Curve {
  match self {
    :straight(leg) => Curve { length: leg.length, grade: leg.grade }
    :arc(leg) => Curve {
      length: leg.length,
      grade: leg.grade,
      start_curvature: curvature(leg.turn, leg.radius),
      end_curvature: curvature(leg.turn, leg.radius),
    }
    :spiral(leg) => Curve {
      length: leg.length,
      grade: leg.grade,
      start_curvature: curvature(leg.turn, leg.start_radius),
      end_curvature: curvature(leg.turn, leg.end_radius),
    }
  }
}

// A meter more, to take the route to its last mark. A spiral that went on tightening could turn
// more sharply than the bore allows.
fn Curve.carried_on(self) -> Curve {
  Curve { ..self, length: 1.0, start_curvature: @end_curvature }
}

// How many radians the curve has turned after `along` meters.
fn Curve.turned(self, along: F64) -> F64 {
  along * (@start_curvature + (@end_curvature - @start_curvature) * along / (2.0 * @length))
}

// Moves a station that's `from` meters into the curve on to `to`, by Simpson's rule. That's only
// accurate for a short step.
fn Curve.advance(self, station: Station, from: F64, to: F64) -> Station {
  entry_heading = station.heading - @turned(from)
  halfway = entry_heading + @turned((from + to) / 2.0)
  heading = entry_heading + @turned(to)
  level = (compass(station.heading) + compass(halfway) * 4.0 + compass(heading)) / 6.0
  Station { center: station.center + (level + up * (@grade / 100.0)) * (to - from), heading }
}

// A place on the axis, and the direction of digging there in radians clockwise from north.
pub data Station { center: Vector, heading: F64 }

pub fn Station.ahead(self) -> Vector { compass(@heading) }
pub fn Station.right(self) -> Vector { compass(@heading + pi / 2.0) }

pub data Mark { chainage: F64, station: Station }

data PlacedLeg { curve: Curve, entry: Mark }

// The axis, with a station at each whole chainage from `start` to `end`.
pub type Route {
  pub readonly start: Int,
  pub readonly end: Int,
  stations: List<Station>,
  legs: List<PlacedLeg>,
} where 0 <= start < end

pub fn Route.new(alignment: Alignment, bore_width: F64) -> Route {
  curves = alignment.legs.map(leg => leg.curve())
  if curves.is_empty() { fail RouteError.no_legs }
  length = curves.sum(curve => curve.length)
  if length > max_length { fail RouteError.too_long }
  for curve in curves {
    sharpest = max(curve.start_curvature.abs(), curve.end_curvature.abs())
    if sharpest * bore_width >= 2.0 { fail RouteError.too_tight }
  }

  // A last part of a meter counts as a whole one, unless it's only rounding error in the sum.
  meters = (length - 1e-6).ceil().to_int() else panic("the length is finite")
  set_out(alignment.start, curves + [curves[curves.size - 1].carried_on()], meters)
}

fn set_out(start: Start, curves: [Curve], meters: Int) -> Route {
  var station = Station {
    center: vec3(start.east, start.north, start.elevation),
    heading: start.azimuth.to_radians(),
  }

  var stations: List<Station> = [station], legs = List<PlacedLeg>(), curve_start = 0.0
  for curve in curves {
    entry = Mark { chainage: F64(start.chainage) + curve_start, station }
    legs.push(PlacedLeg { curve, entry })
    var along = 0.0
    while stations.size <= meters {
      next = F64(stations.size) - curve_start
      if next > curve.length { break }
      station = curve.advance(station, along, next)
      stations.push(station)
      along = next
    }

    station = curve.advance(station, along, curve.length)
    curve_start += curve.length
  }

  Route { start: start.chainage, end: start.chainage + meters, stations, legs }
}

pub fn Route.station(self, chainage: Int) -> Station {
  require @start <= chainage <= @end

  @stations[chainage - @start]
}

fn Route.mark(self, chainage: Int) -> Mark {
  Mark { chainage: F64(chainage), station: @station(chainage) }
}

// How many legs begin at or before a chainage.
fn Route.legs_begun(self, chainage: F64) -> Int {
  @legs.partition_point(leg => leg.entry.chainage <= chainage)
}

// The ends of a meter, and in between them each place where the grade changes.
pub fn Route.marks(self, meter: Int) -> List<Mark> {
  var found: List<Mark> = [@mark(meter)]
  for at in @legs_begun(F64(meter) + on_mark_distance)..@legs_begun(
    F64(meter + 1) - on_mark_distance
  ) {
    if @legs[at].curve.grade != @legs[at - 1].curve.grade { found.push(@legs[at].entry) }
  }

  found.push(@mark(meter + 1))
  found
}

// The place at any chainage, `right` of the axis and `above` it, or none if that's off the route.
pub fn Route.place(self, chainage: F64, right: F64 = 0.0, above: F64 = 0.0) -> Vector? {
  if not F64(@start) <= chainage <= F64(@end) { return none }
  PlacedLeg { curve, entry } = @legs[@legs_begun(chainage) - 1]
  whole = @mark(try chainage.floor().to_int())
  from = if whole.chainage < entry.chainage { entry } else { whole }
  station = curve.advance(from.station, from.chainage - entry.chainage, chainage - entry.chainage)
  station.center + station.right() * right + up * above
}
