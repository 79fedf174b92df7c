// The plain model's tunnel: a random route and profile. It calls none of the program's geometry.
import random { Rng }
import vectors { Vec2, Vec3, vec2, vec3 }
import ./samples { coordinates, object }

pub const length = 40

pub type Place = Vec3<F64>

const portal: Place = vec3(2_700_000.0, 1_170_000.0, 900.0)

// Gives the ends half of the time, since mistakes are likeliest there.
pub fn between(edit rng: Rng, low: F64, high: F64) -> F64 {
  match rng.below(4) {
    0 => low
    1 => high
    else => low + (high - low) * rng.float()
  }
}

// A leg begins `from` meters past the portal. It's straight at an end that has no radius.
data Leg {
  from: F64,
  origin: Place,
  heading: F64,
  length: F64,
  grade: F64,
  turns_right: Bool,
  first_radius: F64?,
  last_radius: F64?,
}

fn Leg.heading_at(self, along: F64) -> F64 {
  first = @first_radius.map(radius => 1.0 / radius) else 0.0
  last = @last_radius.map(radius => 1.0 / radius) else 0.0
  turned = along * (first + (last - first) * along / @length / 2.0)
  @heading + if @turns_right { turned } else { -turned }
}

// Adds up the directions from the start of the leg, by Gauss's three-point rule.
fn Leg.axis_at(self, along: F64) -> Place {
  var moved = vec3(0.0, 0.0, along * @grade / 100.0)
  for step in 0..4 {
    for (offset, weight) in [(-(0.15.sqrt()), 5.0), (0.0, 8.0), (0.15.sqrt(), 5.0)] {
      heading = @heading_at(along * (F64(step) + 0.5 + offset) / 4.0)
      moved = moved + vec3(heading.sin(), heading.cos(), 0.0) * (along / 4.0 * weight / 18.0)
    }
  }

  @origin + moved
}

// The last of `legs` isn't in the description. It carries the route on to a whole meter.
pub data Tunnel { start: Int, legs: List<Leg>, is_arch: Bool, width: F64, height: F64 }

pub fn Tunnel.end(self) -> Int { @start + length }

// Up to four legs of any kind, which may meet inside a meter. The last may stop short of its mark.
pub fn any_tunnel(edit rng: Rng, is_straight: Bool) -> Tunnel {
  var legs = List<Leg>(), from = 0.0, origin = portal, heading = rng.float() * 6.28
  count = 1 + rng.below(4)
  for number in 1..=count {
    rough = if number < count {
      between(edit rng, 0.3, 12.0)
    } else {
      F64(length) - from - rng.float() * 0.9
    }

    end = if rng.below(2) == 0 { (from + rough).ceil() } else { from + rough }
    (first, last) = (between(edit rng, 40.0, 2000.0), between(edit rng, 40.0, 2000.0))
    radii: [(F64?, F64?)] = [
      (none, none),
      (first, first),
      (first, first),
      (none, last),
      (first, none),
      (first, last),
    ]
    (first_radius, last_radius) = radii[if is_straight { 0 } else { rng.below(radii.size) }]
    grade = if rng.below(4) == 0 {
      legs.last()?.grade else 0.0
    } else {
      between(edit rng, -12.0, 12.0)
    }

    turns_right = rng.below(2) == 0
    leg = Leg {
      from,
      origin,
      heading,
      length: end - from,
      grade,
      turns_right,
      first_radius,
      last_radius,
    }

    legs.push(leg)
    from = end
    origin = leg.axis_at(leg.length)
    heading = leg.heading_at(leg.length)
  }

  final = legs[count - 1]
  legs.push(Leg { ..final, from, origin, heading, length: 1.0, first_radius: final.last_radius })

  (is_arch, width) = (rng.below(2) == 0, between(edit rng, 4.0, 10.0))
  height = if is_arch { between(edit rng, 3.0, 10.0) } else { width }
  Tunnel { start: rng.below(2) * rng.below(60_000), legs, is_arch, width, height }
}

// Often a meter mark, which may be an end of the tunnel, or a chainage where two legs meet.
pub fn any_chainage(tunnel: Tunnel, edit rng: Rng) -> F64 {
  F64(tunnel.start) + match rng.below(4) {
    0 => F64(rng.below(length + 1))
    1 => tunnel.legs[rng.below(tunnel.legs.size)].from
    else => rng.float() * F64(length)
  }
}

// The place on the axis at a chainage, and the level directions ahead and to the right.
fn Tunnel.frame(self, chainage: F64) -> (Place, Place, Place) {
  distance = chainage - F64(@start)
  leg = @legs.last_where(each_leg => each_leg.from <= distance) else @legs[0]
  heading = leg.heading_at(distance - leg.from)
  (east, north) = (heading.sin(), heading.cos())
  (leg.axis_at(distance - leg.from), vec3(east, north, 0.0), vec3(north, -east, 0.0))
}

pub fn Tunnel.place(self, chainage: F64, right: F64, above: F64) -> Place {
  (axis, _, rightward) = @frame(chainage)
  axis + rightward * right + vec3(0.0, 0.0, above)
}

// The roof is the upper half of an ellipse. This is how high it rises, and where it springs from.
fn Tunnel.roof(self) -> (F64, F64) {
  rise = min(@width / 2.0, @height)
  (rise, @height / 2.0 - rise)
}

// Any spot on the face, to the right of the axis and above it, and often one at its edge. The
// program takes each meter of a curve as straight, so it keeps 5 mm from the wall, and 1 cm from a
// flat floor, which a climbing curve twists.
pub fn Tunnel.any_spot(self, edit rng: Rng) -> Vec2<F64> {
  (rise, spring) = @roof()
  (half, floor) = (@width / 2.0 - 0.005, -@height / 2.0 + 0.01)
  (reach, angle) = (between(edit rng, 0.001, 1.0), rng.float() * 6.3)
  (right, above) = (reach * half * angle.cos(), spring + reach * (rise - 0.005) * angle.sin())
  if not @is_arch { return vec2(right, above) }
  if angle.sin() > 0.0 { return vec2(right, max(above, floor)) }
  vec2(between(edit rng, -half, half), between(edit rng, floor, max(spring, floor)))
}

// Any place in a meter, and often one at its edge.
pub fn Tunnel.any_place(self, meter: Int, edit rng: Rng) -> Place {
  chainage = F64(meter) + between(edit rng, 0.001, 0.999)
  spot = @any_spot(edit rng)
  @place(chainage, spot.x, spot.y)
}

// Whether a place is in a meter of the bore, or in the 2 cm around it that the program may add.
pub fn Tunnel.holds(self, meter: Int, place: Place) -> Bool {
  var chainage = F64(meter) + 0.5
  for _ in 0..5 {
    (axis, ahead, _) = @frame(chainage)
    chainage += ahead.dot(place - axis)
  }

  (axis, _, rightward) = @frame(chainage)
  (rise, spring) = @roof()
  above = place.z - axis.z
  across = rightward.dot(place - axis) / (@width / 2.0 + 0.02)
  upward = (if @is_arch { max(above - spring, 0.0) } else { above }) / (rise + 0.02)
  (chainage - F64(meter) - 0.5).abs() < 0.501
    and across * across + upward * upward < 1.0
    and above > -@height / 2.0 - 0.02
}

fn Leg.json(self) -> Text {
  var members: List<(Text, Text)> = [("length", "{@length}"), ("grade", "{@grade}")]
  if @first_radius is none and @last_radius is none {
    return object(members + [("kind", `"straight"`)])
  }

  members.push(("turn", if @turns_right { `"right"` } else { `"left"` }))
  if @first_radius is some(radius) and @last_radius == radius {
    return object(members + [("kind", `"arc"`), ("radius", "{radius}")])
  }

  if @first_radius is some(radius) { members.push(("start_radius", "{radius}")) }
  if @last_radius is some(radius) { members.push(("end_radius", "{radius}")) }
  object(members + [("kind", `"spiral"`)])
}

pub fn Tunnel.route_json(self) -> Text {
  setting_out: List<(Text, Text)> = [
    ("chainage", "{@start}"),
    ("azimuth", "{@legs[0].heading.to_degrees()}"),
  ]
  legs = @legs[..@legs.size - 1].map(leg => leg.json()).join(", ")
  object([("start", object(coordinates(portal) + setting_out)), ("legs", "[{legs}]")])
}

pub fn Tunnel.profile_json(self) -> Text {
  if not @is_arch {
    return object([("shape", `"circle"`), ("diameter", "{@width}")])
  }

  object([("shape", `"arch"`), ("width", "{@width}"), ("height", "{@height}")])
}
