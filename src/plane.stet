// A tilted plane whose place and tilt aren't known exactly.
import ./solid { Solid, tolerance }
import ./units { Azimuth, Vector, compass, up }

pub type Dip = F64 where 0.0 <= it <= 90.0, "must be from 0 to 90 degrees"
pub type Margin = F64 where 0.0 <= it <= 1e6, "must be from 0 to 1,000,000 meters"
pub type AngleMargin = F64 where 0.0 <= it < 90.0, "must be at least 0 and under 90 degrees"

// Whether to take every estimate as right, or to allow for all that uncertainty leaves open.
pub type Reading = expected | possible

// The true plane may be up to `uncertainty` meters to either side, and from there it may be tilted
// about `point` by up to `angle_uncertainty` degrees, in any direction.
pub data Plane {
  point: Vector,
  normal: Vector,
  uncertainty: F64 = 0.0,
  angle_uncertainty: AngleMargin = 0.0,
}

// The unit normal on a plane's upper side. An upright plane's upper side faces its dip direction.
pub fn upward_normal(dip: Dip, dip_direction: Azimuth) -> Vector {
  compass(dip_direction.to_radians()) * dip.to_radians().sin() + up * dip.to_radians().cos()
}

pub fn Plane.height_of(self, place: Vector) -> F64 { @normal.dot(place - @point) }

// Where a plane may lie as it passes one solid: within `margin` of `normal.dot(place) == level`.
pub data Band { normal: Vector, level: F64, margin: F64 }

pub fn Plane.band(self, solid: Solid, reading: Reading) -> Band {
  margin = match reading {
    :expected => 0.0
    :possible => {
      // A tilt matters more, the farther along the plane the solid reaches from the known point.
      reach = @normal.cross(solid.center - @point).length() + solid.radius
      @uncertainty + reach * @angle_uncertainty.to_radians().tan()
    }
  }

  Band { normal: @normal, level: @normal.dot(@point), margin }
}

// The part of a solid that may be above the plane. It overlaps the part that may be below.
pub fn Band.above(self, solid: Solid) -> Solid? { solid.above(@normal, @level - @margin) }
pub fn Band.below(self, solid: Solid) -> Solid? { solid.below(@normal, @level + @margin) }

// The part of a solid that may be within `distance` of the plane, even if it only touches.
pub fn Band.touching(self, solid: Solid, distance: F64 = 0.0) -> Solid? {
  solid.near(@normal, @level, @margin + distance + 3.0 * tolerance)
}
