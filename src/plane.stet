// A tilted plane whose place and tilt aren't known exactly.
import ./solid { Solid }
import ./units { Azimuth, Vector, compass, tolerance, up }

// Bands that are this near to each other meet. On a sharp spiral, a find's place is worked out only
// to a micrometer or so.
const meeting_distance = 1e-5

// A point that's nearer than this to a plane isn't on either side of it.
pub const on_plane_distance = 0.001

pub type Dip = F64 where 0.0 <= it <= 90.0, "must be from 0 to 90 degrees"
pub type Margin = F64 where 0.0 <= it <= 1e6, "must be from 0 to 1,000,000 meters"
pub type AngleMargin = F64 where 0.0 <= it < 90.0, "must be at least 0 and under 90 degrees"

// Whether to take every estimate as right, or to allow for all that uncertainty leaves open.
pub type Reading = expected | possible

// An angle, with the ratios that every meter needs worked out once.
pub data Tilt { radians: F64 = 0.0, tangent: F64 = 0.0, cosine: F64 = 1.0 }

pub fn Tilt.of(degrees: AngleMargin) -> Tilt {
  radians = degrees.to_radians()
  Tilt { radians, tangent: radians.tan(), cosine: radians.cos() }
}

// Uncertainties and widths are measured square to the true plane, and heights square to the
// described one. This is the most height that such a distance can come to.
pub fn Tilt.as_height(self, distance: F64) -> F64 { distance / @cosine }

// A plane as its description or a find gives it. The true plane may be tilted about `point` by up
// to `tilt`, in any direction, and then moved square to itself by up to `uncertainty` meters. The
// point may be that far off too, in any direction.
pub data Plane { point: Vector, normal: Vector, uncertainty: F64 = 0.0, tilt: Tilt = Tilt {} }

// The unit normal on a plane's upper side. An upright plane's upper side faces its dip direction.
pub fn upward_normal(dip: Dip, dip_direction: Azimuth) -> Vector {
  compass(dip_direction.to_radians()) * dip.to_radians().sin() + up * dip.to_radians().cos()
}

// The same plane, known at another point instead.
pub fn Plane.through(self, point: Vector, uncertainty: Margin) -> Plane {
  Plane { ..self, point, uncertainty }
}

// One place where a plane may lie, as worked out from what's given. At `point`, the true plane is
// within a height of `margin` from it. Farther along, its tilt adds to that.
pub data Envelope { point: Vector, normal: Vector, margin: F64 = 0.0, tilt: Tilt = Tilt {} }

// Where the plane may lie in the block that its point is in.
pub fn Plane.envelope(self) -> Envelope {
  Envelope { point: @point, normal: @normal, margin: @tilt.as_height(@uncertainty), tilt: @tilt }
}

pub fn Envelope.height_of(self, place: Vector) -> F64 { @normal.dot(place - @point) }

// How far its tilt may take the true plane from this one, anywhere within `radius` of a place.
pub fn Envelope.sway_near(self, place: Vector, radius: F64) -> F64 {
  // A tilt matters more, the farther along the plane it reaches from the known point.
  (@normal.cross(place - @point).length() + radius) * @tilt.tangent
}

// The same, with the margin at its point.
fn Envelope.margin_near(self, place: Vector, radius: F64) -> F64 {
  @margin + @sway_near(place, radius)
}

// Whether a place that may be off by `stray` meters can be on either side of the true plane.
pub fn Envelope.leaves_in_doubt(self, place: Vector, stray: F64) -> Bool {
  @height_of(place).abs() < @margin_near(place, 0.0) + @tilt.as_height(stray) - tolerance
}

// Whether a plane may be nowhere in a solid or anywhere in it. If neither is plain, it's `partial`.
pub type Overlap = clear | partial | full

// `clear` and `full` both hold with more than `distance` to spare.
pub fn Envelope.overlap(self, solid: Solid, distance: F64) -> Overlap {
  beyond_margin = @height_of(solid.center).abs() - @margin_near(solid.center, solid.radius)
  spare = solid.radius + distance + 0.001  // The millimeter is for what only touches.
  if beyond_margin > spare { :clear } else if beyond_margin < -spare { :full } else { :partial }
}

// Where a plane may lie as it passes one solid: within `margin` of `normal.dot(place) == level`.
pub data Band { level: F64, margin: F64 }

pub fn Band.low(self) -> F64 { @level - @margin }
pub fn Band.high(self) -> F64 { @level + @margin }

pub fn Band.between(low: F64, high: F64) -> Band {
  Band { level: (low + high) / 2.0, margin: (high - low) / 2.0 }
}

// Whether this takes in all of the other, but for rounding error.
pub fn Band.covers(self, other: Band) -> Bool {
  (@level - other.level).abs() + other.margin <= @margin + tolerance / 10.0
}

pub fn Envelope.band(self, solid: Solid, reading: Reading) -> Band {
  margin = match reading {
    :expected => 0.0
    :possible => @margin_near(solid.center, solid.radius)
  }

  Band { level: @normal.dot(@point), margin }
}

// A plane lies in one of these bands. They're in rising order, and don't overlap.
pub type Bands { normal: Vector, lower: List<Band> = [], highest: Band }

pub fn Bands.single(place: Envelope, solid: Solid, reading: Reading) -> Bands {
  Bands { normal: place.normal, highest: place.band(solid, reading) }
}

pub fn Bands.only(normal: Vector, band: Band) -> Bands { Bands { normal, highest: band } }

// `places` has each place where one plane may be, so they're parallel.
pub fn Bands.any_of(places: [Envelope], solid: Solid) -> Bands {
  require not places.is_empty()

  Bands.of(places[0].normal, places.map(place => place.band(solid, :possible)))
    else panic("a plane's margin isn't negative")
}

// Leaves out the bands that are upside down, and gives none if they all are.
pub fn Bands.of(normal: Vector, take bands: List<Band>) -> Bands? {
  bands.retain(band => band.margin >= 0.0)
  bands.sort_by(band => band.low())
  var lower = List<Band>(), highest = try bands.first()
  for band in bands[1..] {
    if band.low() <= highest.high() {
      highest = Band.between(highest.low(), max(highest.high(), band.high()))
    } else {
      lower.push(highest)
      highest = band
    }
  }

  Bands { normal, lower, highest }
}

fn Bands.each_band(self) -> List<Band> { @lower + [@highest] }

fn Bands.any(self, is_wanted: fn(Band) -> Bool) -> Bool {
  is_wanted(@highest) or @lower.any(is_wanted)
}

pub fn Bands.union(self, other: Bands) -> Bands {
  Bands.of(@normal, @each_band() + other.each_band()) else panic("there's a highest band")
}

// Where both let the plane lie, if there's any such place. Bands that only just meet have one.
pub fn Bands.intersection(self, other: Bands) -> Bands? {
  var common = List<Band>()
  others = other.each_band()
  for own in @each_band() {
    for band in others {
      (low, high) = (max(own.low(), band.low()), min(own.high(), band.high()))
      if low <= high + meeting_distance {
        common.push(Band.between(min(low, high), max(low, high)))
      }
    }
  }

  Bands.of(@normal, common)
}

pub fn Bands.covers(self, others: Bands) -> Bool {
  not others.any(other => not @any(own => own.covers(other)))
}

// False if a band is clear of all of these, to one side.
pub fn Bands.may_meet(self, band: Band) -> Bool {
  (@lower.first() else @highest).low() <= band.high() + meeting_distance
    and band.low() <= @highest.high() + meeting_distance
}

// Whether the plane is sure to pass more than `distance` under a place.
pub fn Bands.are_under(self, place: Vector, distance: F64) -> Bool {
  @highest.high() + meeting_distance < @normal.dot(place) - distance
}

// How far these reach past all of `others`, on the side where that's farther.
pub fn Bands.most_cut_by(self, others: [Band]) -> F64 {
  var under = F64.infinity(), over = F64.infinity()
  for other in others {
    under = min(under, other.low() - (@lower.first() else @highest).low())
    over = min(over, @highest.high() - other.high())
  }

  max(under, over)
}

// The plane at one level, known at its nearest point to a place.
fn Bands.plane_at(self, level: F64, place: Vector) -> Envelope {
  Envelope { point: place + @normal * (level - @normal.dot(place)), normal: @normal }
}

// The plane that lies in one of the bands, and passes as near as it can to a place.
pub fn Bands.nearest_to(self, place: Vector) -> Envelope {
  wanted = @normal.dot(place)
  levels = @each_band().map(band => wanted.clamp(band.low(), band.high()))
  nearest = levels.min_by(level => (level - wanted).abs()) else panic("there's a highest band")
  @plane_at(nearest, place)
}

// Each band as an envelope, if these are the bands at `place`.
pub fn Bands.places(self, place: Vector, tilt: Tilt) -> List<Envelope> {
  @each_band().map(band => Envelope { ..@plane_at(band.level, place), margin: band.margin, tilt })
}

// The part of a solid that may be at least `distance` above the plane. It can overlap the part that
// may be below.
pub fn Bands.above(self, solid: Solid, distance: F64 = 0.0) -> Solid? {
  lowest = @lower.first() else @highest
  solid.above(@normal, lowest.level + distance - lowest.margin)
}

pub fn Bands.below(self, solid: Solid, distance: F64 = 0.0) -> Solid? {
  solid.below(@normal, @highest.level - distance + @highest.margin)
}

// The parts of a solid that may be within `distance` of the plane.
pub fn Bands.near(self, solid: Solid, distance: F64) -> List<Solid> {
  var parts = @lower.filter_map(band => solid.near(@normal, band.level, band.margin + distance))
  if solid.near(@normal, @highest.level, @highest.margin + distance) is some(part) {
    parts.push(part)
  }

  parts
}

// The same, with the parts that only touch.
pub fn Bands.touching(self, solid: Solid, distance: F64 = 0.0) -> List<Solid> {
  @near(solid, distance + 3.0 * tolerance)
}
