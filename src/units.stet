// The numbers that a site's description may hold. The ranges are far wider than any real site
// needs. They keep out infinities, and keep rounding errors well under a micrometer.
import vectors { Vec2, Vec3 }

// A place or a direction in the mountain, in meters: x is east, y is north and z is up.
pub type Vector = Vec3<F64>

// A place on a flat figure. On a face, x is right of the axis and y is above it, looking ahead.
pub type Point = Vec2<F64>

// Distances under a micrometer are rounding error. A plane that only touches a shape doesn't cut
// it, so a boundary that's exactly on a meter mark leaves no sliver in the meter before.
pub const tolerance = 1e-6

pub type Coordinate = F64 where -1e8 <= it <= 1e8, "must be within 100,000 km of zero"
pub type Length = F64 where 0.001 <= it <= 1e6, "must be from 0.001 to 1,000,000 meters"
pub type Azimuth = F64 where 0.0 <= it <= 360.0, "must be from 0 to 360 degrees"

// The level direction that lies this many radians clockwise from north.
pub fn compass(radians: F64) -> Vector { vectors.vec3(radians.sin(), radians.cos(), 0.0) }

pub const up: Vector = vectors.vec3(0.0, 0.0, 1.0)
