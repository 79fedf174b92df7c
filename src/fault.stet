// A fault: a plane along which the rock has moved, perhaps with a zone of crushed rock around it.
import math { pi }
import ./plane { AngleMargin, Bands, Dip, Envelope, Margin, Plane, Reading, upward_normal }
import ./rocks { RockId }
import ./solid { Solid }
import ./units { Azimuth, Length, Vector, compass, up }

pub type Rake = F64 where -180.0 <= it <= 180.0, "must be from -180 to 180 degrees"

// How the hanging wall, which is the plane's upper side, has moved against the footwall.
pub type Slip { direction: Vector, swing: Swing, distance: Margin, uncertainty: Margin }

// The first three are those of the fault's plane.
pub fn Slip.new(
  dip: Dip,
  dip_direction: Azimuth,
  angle_uncertainty: AngleMargin,
  rake: Rake,
  distance: Margin,
  uncertainty: Margin = 0.0,
) -> Slip {
  Slip {
    direction: slip_direction(dip, dip_direction, rake),
    swing: Swing.of(dip, rake, angle_uncertainty),
    distance,
    uncertainty,
  }
}

// Follows Aki and Richards: a rake of 90 is a reverse fault, -90 a normal one and 0 left-lateral.
fn slip_direction(dip: Dip, dip_direction: Azimuth, rake: Rake) -> Vector {
  strike = compass(dip_direction.to_radians() - pi / 2.0)
  up_dip = upward_normal(dip, dip_direction).cross(strike)
  strike * rake.to_radians().cos() + up_dip * rake.to_radians().sin()
}

// How far a meter of slip may end from where it's described, if its fault is tilted and keeps its
// rake. That's a change of dip, and then a turn of the strike about the plumb line.
type Swing {
  by_dip: F64,
  turn: Turn,
  most: F64,  // from both together, in any direction
}

type Turn = up_to(sine: F64, cosine: F64) | all_round

// How far a turn moves the tip of an arrow that's a meter long.
fn chord(radians: F64) -> F64 { 2.0 * (radians / 2.0).sin() }

fn Swing.of(dip: Dip, rake: Rake, angle_uncertainty: AngleMargin) -> Swing {
  (steepness, tilt) = (dip.to_radians(), angle_uncertainty.to_radians())
  if tilt == 0.0 {
    return Swing { by_dip: 0.0, turn: :up_to(0.0, 1.0), most: 0.0 }
  }

  by_dip = chord(tilt) * rake.to_radians().sin().abs()

  // The gentler the dip, the farther a tilt turns the strike. A flat fault may have any strike.
  sine = tilt.sin() / steepness.sin()
  if sine >= 1.0 { return Swing { by_dip, turn: :all_round, most: 2.0 } }
  turn = sine.asin()
  by_strike = chord(turn) * slip_direction(dip, 0.0, rake).xy().length()

  // Taken together, they're the tilt and a twist within the plane, at right angles to each other.
  // The twist is the turn's chord times the cosine of the mean of the two dips. For an upright
  // fault, the most that this comes to is known exactly.
  twist = if dip == 90.0 {
    1.0 - tilt.cos().sqrt()
  } else {
    chord(turn) * (steepness - tilt / 2.0).cos()
  }

  most = min(by_dip + by_strike, chord(tilt).hypot(twist))
  Swing { by_dip, turn: :up_to(sine, turn.cos()), most }
}

// The part of the swing that's square to a plane.
fn Slip.swing_across(self, normal: Vector) -> F64 {
  sideways = normal.dot(up.cross(@direction)).abs()
  backward = normal.xy().dot(@direction.xy()).abs()
  by_strike = match @swing.turn {
    :up_to(sine, cosine) => sideways * sine + backward * (1.0 - cosine)
    :all_round => backward + (sideways * sideways + backward * backward).sqrt()
  }

  min(@swing.by_dip + by_strike, @swing.most)
}

// The plane runs through the middle of the zone. `uncertainty` is that of its whole width.
pub data Zone { rock: RockId, width: Length, uncertainty: Margin = 0.0 }

pub data Fault { name: Text, plane: Plane, slip: Slip? = none, zone: Zone? = none }

// The least and the most that the zone reaches to each side of the plane.
fn Fault.half_widths(self, reading: Reading) -> (F64, F64) {
  zone = @zone else return (0.0, 0.0)
  match reading {
    :expected => (zone.width / 2.0, zone.width / 2.0)
    :possible => {
      widest = @plane.tilt.as_height(zone.width + zone.uncertainty)
      (max(zone.width - zone.uncertainty, 0.0) / 2.0, widest / 2.0)
    }
  }
}

// The farthest that the zone may reach from the plane.
pub fn Fault.reach(self) -> F64 { @half_widths(:possible).1 }

// The parts of a solid on each side of a fault, in its zone, and touching its zone or its plane.
pub data Split { hanging_wall: Solid?, zone: List<Solid>, footwall: Solid?, contacts: List<Solid> }

// `bands` says where the fault's plane may lie, once younger faults have moved it.
pub fn Fault.split(self, solid: Solid, bands: Bands, reading: Reading) -> Split {
  (least, most) = @half_widths(reading)
  Split {
    hanging_wall: bands.above(solid, least),
    zone: if @zone is none { [] } else { bands.near(solid, most) },
    footwall: bands.below(solid, least),
    contacts: bands.touching(solid, most),
  }
}

// `either` stands for both walls at once, and for every slip in between.
pub table Wall | share_of_slip: F64 | doubt: F64 {
  footwall     | 0.0                | 0.0
  hanging_wall | 1.0                | 0.0
  either       | 0.5                | 0.5
}

// Faults cut the mountain into blocks. A block is named by its wall of each fault, youngest first.
pub type Block = List<Wall>

// A fault with no slip has the same rocks in both walls, so its footwall stands for both.
pub fn Fault.counts_as(self, wall: Wall) -> Wall {
  if @slip is none { :footwall } else { wall }
}

// The wall that a point that may be off by `stray` is in, if the fault's plane is at one of
// `places`.
pub fn Fault.wall_of(self, point: Vector, stray: F64, places: [Envelope]) -> Wall {
  if @slip is none { return :footwall }
  if places.any(place => place.leaves_in_doubt(point, stray)) { return :either }
  under_point = places.count(place => place.height_of(point) > 0.0)
  if under_point == 0 {
    :footwall
  } else if under_point == places.size {
    :hanging_wall
  } else {
    :either
  }
}

// Where an older plane that's known in one wall continues in the other. It's less certain there.
pub fn Fault.carry(self, older: Envelope, from: Wall, to: Wall) -> Envelope {
  slip = @slip else return older
  along_slip = slip.uncertainty + slip.distance * (from.doubt + to.doubt)

  // A tilted fault's slip may be tilted along with it, or may keep its rake.
  (longest, tilt) = (slip.distance + slip.uncertainty, @plane.tilt.radians)
  any_way = longest * max(tilt, slip.swing.most)
  across = along_slip * older.normal.dot(slip.direction).abs()
    + longest * max(tilt, slip.swing_across(older.normal))

  // An error along the older plane matters too, since it moves the point that it may tilt about.
  by_tilt = (along_slip + any_way) * older.tilt.tangent
  Envelope {
    ..older,
    point: older.point + slip.direction * (slip.distance * (to.share_of_slip - from.share_of_slip)),
    margin: older.margin + across + by_tilt,
  }
}
