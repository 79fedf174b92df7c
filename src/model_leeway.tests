// Bounds the forecast from above, since naming every rock everywhere would surprise nobody either.
// The program only proposes the place to look at. The model decides what may be there.
import random { Rng }
import vectors { vec3 }
import ./crossings
import ./forecast
import ./geology { Boundary }
import ./model { Case, Surface, any_case }
import ./model_tunnel { Place, between }
import ./plane { Reading }
import ./samples { granite_over_schist, layer, normal_slip }
import ./site { Site }
import ./solid { Solid }

// Whether a place is in the hanging wall of each fault, youngest first.
pub type Walls = List<Bool>

// Adds up errors as NOTES.md allows, without asking whether they can all happen together. `homes`
// has the walls that each surface's point may be in. Each surface gets `slack` meters more.
pub data Leeway { case: Case, slack: F64, homes: List<List<Walls>> = [] }

// The least and the most that a place may be above a surface, and the nearest that it may be to it.
pub data Heights { least: F64, most: F64, nearest: F64 }

// How far a tilt may move the end of a meter of slip: square to a surface, and in any direction.
// The slip may be tilted along with its fault. Or it keeps its rake, and then a change of dip is
// added to a turn of the strike, up to the most that the whole fault can be rotated.
fn swings(fault: Surface, degrees: F64, normal: Place) -> (F64, F64) {
  if degrees == 0.0 { return (0.0, 0.0) }
  (unit, tilt) = (Surface { ..fault, slip: 1.0 }, degrees.to_radians())
  way = unit.movement()
  by_dip = (Surface { ..unit, dip: unit.dip + degrees }.movement() - way).length()
  if fault.dip <= degrees {
    by_strike = normal.xy().length() * way.xy().length() + normal.xy().dot(way.xy()).abs()
    return (max(tilt, min(by_dip + by_strike, 2.0)), 2.0)
  }

  turn = (tilt.sin() / fault.dip.to_radians().sin()).asin()
  [left, right] = [-turn, turn].map(radians => {
    Surface { ..unit, direction: unit.direction + radians.to_degrees() }.movement() - way
  }) else panic("there are two")

  twist = if fault.dip == 90.0 {
    1.0 - tilt.cos().sqrt()
  } else {
    2.0 * (turn / 2.0).sin() * (fault.dip - degrees / 2.0).to_radians().cos()
  }

  most = min(by_dip + left.length(), (2.0 - 2.0 * tilt.cos() + twist * twist).sqrt())
  across = by_dip + max(normal.dot(left).abs(), normal.dot(right).abs())
  (max(tilt, min(across, most)), max(tilt, most))
}

// How high a place is above a surface whose point is in `home`, and how far off that may be. A tilt
// may be reckoned up to `blur` meters farther from the surface's point than the place is.
pub fn height_and_doubt(
  case: Case,
  surface: Surface,
  limit: Surface,
  home: [Bool],
  place: Place,
  walls: [Bool],
  blur: F64,
) -> (F64, F64) {
  var offset = place - surface.point, across = 0.0, along = blur
  for younger, is_hanging in walls {
    if is_hanging == home[younger] { continue }
    (fault, error) = (case.described.surfaces[younger], case.limits[younger])
    offset = offset + fault.movement() * if is_hanging { -1.0 } else { 1.0 }
    (square, any_way) = swings(fault, error.dip, surface.normal())
    across += Surface { ..fault, slip: error.slip }.movement().dot(surface.normal()).abs()
      + (fault.slip + error.slip) * square
    along += error.slip + (fault.slip + error.slip) * any_way
  }

  tilt = limit.dip.to_radians()
  along += surface.normal().cross(offset).length()
  (surface.normal().dot(offset), across + (limit.shift + along * tilt.sin()) / tilt.cos())
}

// The place itself may be off by `stray` meters.
fn Leeway.heights(
  self,
  index: Int,
  place: Place,
  walls: [Bool],
  blur: F64 = 0.0,
  stray: F64 = 0.0,
) -> Heights {
  (surface, limit) = (@case.described.surfaces[index], @case.limits[index])
  Heights.of(@homes[index].map(home => {
    (height, doubt) = height_and_doubt(@case, surface, limit, home, place, walls, blur)
    spare = doubt + @slack + stray / limit.dip.to_radians().cos()
    (height - spare, height + spare)
  }))
}

// Each range is from a least height to a greatest.
pub fn Heights.of(ranges: [(F64, F64)]) -> Heights {
  var found = Heights { least: F64.infinity(), most: -F64.infinity(), nearest: F64.infinity() }
  for (least, most) in ranges {
    found.least = min(found.least, least)
    found.most = max(found.most, most)
    found.nearest = min(found.nearest, max(least, -most))
  }

  found
}

// The walls that a place may be in, if it's at least `clearance` from the next fault.
pub fn Heights.divide(self, walls: Walls, clearance: F64) -> List<Walls> {
  var found = List<Walls>()
  if @most > clearance { found.push(walls + [true]) }
  if @least < -clearance { found.push(walls + [false]) }
  found
}

pub fn Leeway.of(case: Case, slack: F64) -> Leeway {
  var leeway = Leeway { case, slack }
  for index, surface in case.described.surfaces {
    stray = case.limits[index].shift
    var homes: List<Walls> = [[]]
    for younger in 0..min(index, case.described.faults) {
      homes = homes.flat_map(
        walls => leeway.heights(younger, surface.point, walls, stray: stray).divide(walls, 0.0)
      )
    }

    leeway.homes.push(homes)
  }

  leeway
}

// Takes every estimate as right.
pub fn Leeway.exact(case: Case, slack: F64) -> Leeway {
  Leeway.of(Case { ..case, limits: case.limits.map(_ => Surface {}) }, slack)
}

pub data Allowed { rocks: List<Int> = [], boundaries: List<Boundary> = [] }

pub fn Leeway.allowed_at(self, place: Place) -> Allowed {
  allowed_by(@case, (index, walls, blur) => @heights(index, place, walls, blur))
}

// What may be at a place, given its heights above each surface in each block, with a blur.
pub fn allowed_by(case: Case, heights_of: fn(Int, [Bool], F64) -> Heights) -> Allowed {
  (surfaces, faults) = (case.described.surfaces, case.described.faults)
  blur = case.tunnel.width.hypot(case.tunnel.height) + 1.0
  var allowed = Allowed {}, blocks: List<Walls> = [[]]
  for index, surface in surfaces {
    limit = case.limits[index]
    widest = (surface.width + limit.width) / limit.dip.to_radians().cos()
    var beyond = List<Walls>()
    for walls in blocks {
      heights = heights_of(index, walls, blur)
      if index < faults {
        if heights.nearest < widest / 2.0 {
          allowed.boundaries.push(:fault(index))
          if surface.width > 0.0 { allowed.rocks.push(index) }
        }

        beyond += heights.divide(walls, max(surface.width - limit.width, 0.0) / 2.0)
      } else {
        if heights.nearest < 0.0 { allowed.boundaries.push(:base(index - faults)) }
        if heights.most > 0.0 { allowed.rocks.push(index) }
        if heights.least < 0.0 { beyond.push(walls) }
      }
    }

    blocks = beyond
  }

  if not blocks.is_empty() { allowed.rocks.push(surfaces.size) }
  allowed
}

// What's allowed at any corner of any of the solids, which has to be in that meter of the bore.
fn Leeway.allowed_in(self, meter: Int, solids: [Solid], edit rng: Rng) -> Allowed {
  expect not solids.is_empty()
  corners = solids[rng.below(solids.size)].corners()
  corner = corners[rng.below(corners.size)]
  expect @case.tunnel.holds(meter, corner)
  @allowed_at(corner)
}

pub fn contacts_at(site: Site, meter: Int, reading: Reading, boundary: Boundary) -> List<Solid> {
  found = site.bore.slices(meter).flat_map(slice => site.geology.carve(slice, reading).contacts)
  found.filter(contact => contact.boundary == boundary).map(contact => contact.solid)
}

// More than six faults in doubt may name more rocks.
pub fn any_bounded_case(is_clustered: Bool, edit rng: Rng) -> Case {
  var case = any_case(edit rng, most_faults: 4 + rng.below(3))
  if is_clustered { case.cluster(edit rng) }
  case
}

test "a rock is possible only where the uncertainties add up to it" (
  seed: u32,
  is_clustered: Bool,
) {
  var rng = random.new(seed)
  case = any_bounded_case(is_clustered, edit rng)
  site = case.site() else return
  leeway = Leeway.of(case, 0.001)
  for row in forecast.distance_table(site) {
    named = row.outlook.expected + row.outlook.possible
    expect named.map(rock => case.demands[rock]).max() == row.outlook.support.demand
    for meter in row.from..row.to {
      pieces = forecast.pieces_at(site, meter, :possible)
      for rock in named {
        solids = pieces.filter(piece => piece.rock == rock).map(piece => piece.solid)
        expect leeway.allowed_in(meter, solids, edit rng).rocks.has(rock)
      }
    }
  }
}

test "a boundary is listed only where the uncertainties add up to it" (
  seed: u32,
  is_clustered: Bool,
) {
  var rng = random.new(seed)
  case = any_bounded_case(is_clustered, edit rng)
  site = case.site() else return
  leeway = Leeway.of(case, 0.001)
  for crossing in crossings.find(site) {
    for meter in crossing.earliest..crossing.latest {
      solids = contacts_at(site, meter, :possible, crossing.boundary)
      expect leeway.allowed_in(meter, solids, edit rng).boundaries.has(crossing.boundary)
    }
  }
}

test "a boundary is really there where it enters, where it leaves and in between" (seed: u32) {
  var rng = random.new(seed)
  case = any_case(edit rng)
  site = case.site() else return
  exact = Leeway.exact(case, 0.02)
  for crossing in crossings.find(site) {
    run = crossing.expected else continue
    for end in [run.enters, run.leaves] {
      place = case.tunnel.place(end.chainage, end.on_face.x, end.on_face.y)
      expect exact.allowed_at(place).boundaries.has(crossing.boundary)
      expect F64(crossing.earliest) - 0.001 <= end.chainage <= F64(crossing.latest) + 0.001
    }

    for meter in crossing.earliest..crossing.latest {
      if not run.enters.chainage < F64(meter) + 0.5 < run.leaves.chainage { continue }
      solids = contacts_at(site, meter, :expected, crossing.boundary)
      expect exact.allowed_in(meter, solids, edit rng).boundaries.has(crossing.boundary)
    }
  }
}

// How far into one meter of the straight sample bore the rock on one side of a lone plane can get,
// if the plane is tilted toward that meter and moved as far as it may be. The second number counts
// the tilt from a bore's radius beyond the meter's middle, and the wall as a polygon.
fn deepest_reach(point: Place, normal: Place, limit: Surface, meter: Int) -> (F64, F64) {
  middle = vec3(0.0, F64(meter) + 0.5, 0.0) - point
  to_edge = vec3(normal.x, 0.0, normal.z).normalize_or_zero() * 5.0
    + vec3(0.0, if normal.y > 0.0 { 0.5 } else { -0.5 }, 0.0)
  (height, tilt) = (normal.dot(middle + to_edge), limit.dip.to_radians())
  shifted = height * tilt.cos() + limit.shift
  (
    shifted + normal.cross(middle + to_edge).length() * tilt.sin(),
    shifted + (normal.cross(middle).length() + 5.04) * tilt.sin() + 0.011,
  )
}

// Random mountains seldom have every error at its worst for one place, so this works that case out.
test "a lone base's rocks and window reach as far as its worst case, and no farther" (seed: u32) {
  var rng = random.new(seed)
  base = Surface {
    point: vec3(rng.float() * 60.0 - 30.0, rng.float() * 200.0, rng.float() * 60.0 - 30.0),
    dip: between(edit rng, 0.0, 90.0),
    direction: between(edit rng, 0.0, 360.0),
  }

  limit = Surface { shift: between(edit rng, 0.0, 30.0), dip: between(edit rng, 0.0, 15.0) }
  site = granite_over_schist(base.plane_json(limit))
  listed = crossings.find(site)
  for row in forecast.distance_table(site) {
    for meter in row.from..row.to {
      granite = deepest_reach(base.point, base.normal(), limit, meter)
      schist = deepest_reach(base.point, -base.normal(), limit, meter)
      is_listed = listed.any(crossing => crossing.earliest <= meter < crossing.latest)
      for (is_shown, least, most) in [
        (row.outlook.names(0), granite.0, granite.1),
        (row.outlook.names(2), schist.0, schist.1),
        (row.outlook.support.name == "medium", schist.0, schist.1),
        (is_listed, min(granite.0, schist.0), min(granite.1, schist.1)),
      ] {
        expect if is_shown { most > 0.0 } else { least < 0.001 }
      }
    }
  }
}

// The fault is tilted toward the point and moved as far as it may be. The point is then set a
// millimeter nearer to it than the point's own uncertainty, or just that far, or a millimeter more.
test "a point is in doubt just when its own uncertainty reaches past a fault's worst case" (
  seed: u32,
) {
  var rng = random.new(seed)
  [fault, older] = List.filled_by(2, _ => Surface {
    dip: between(edit rng, 0.0, 90.0),
    direction: between(edit rng, 0.0, 360.0),
  }) else panic("there are two")

  [limit, own] = List.filled_by(2, _ => Surface {
    shift: between(edit rng, 0.01, 30.0),
    dip: between(edit rng, 0.0, 40.0),
  }) else panic("there are two")

  worst = Surface { ..fault, dip: fault.dip + limit.dip }
  (gap, side) = (each(-0.001, 0.0, 0.001), each(-1.0, 1.0))
  distance = limit.shift + own.shift + gap

  // From here on, the point is up the dip, so the steepest fault is the one that comes nearest.
  along = distance * limit.dip.to_radians().tan() + between(edit rng, 0.0, 100.0)
  point =
    (worst.normal() * distance + Surface { ..worst, rake: 90.0, slip: along }.movement()) * side
  plane = Surface { ..older, point }.plane_json(own)
  younger = samples.fault("F", fault.plane_json(limit), normal_slip(40.0, 3.0))
  site = granite_over_schist(plane, [younger, samples.fault("Old", plane)])
  in_doubt = site.geology.warnings().filter(warning => warning.contains("either side of F"))
  expect in_doubt.size == if gap < 0.0 { 2 } else { 0 }
}

// The earlier base is tilted toward the find and moved as far as it may be. The find is then set a
// millimeter nearer to it than the find's own uncertainty, or just that far, or a millimeter more.
test "a find of a base conflicts just when it can't reach out of an earlier layer's worst case" (
  seed: u32,
) {
  var rng = random.new(seed)
  cover = Surface { dip: between(edit rng, 0.0, 90.0), direction: between(edit rng, 0.0, 360.0) }
  limit = Surface { shift: between(edit rng, 0.0, 30.0), dip: between(edit rng, 0.0, 40.0) }
  (uncertainty, gap) = (between(edit rng, 0.0, 5.0), each(-0.001, 0.0, 0.001))
  toward = rng.float() * 6.3
  worst = cover.tilted(limit.dip, toward)
  distance = limit.shift + uncertainty + gap

  // Along the worst case, away from the side that it leans to.
  uphill = cover.tilted(limit.dip - 90.0, toward).normal()
  along = distance * limit.dip.to_radians().tan() + between(edit rng, 0.0, 100.0)
  to_find = worst.normal() * distance + uphill * along
  found = vec3(0.0, 100.0, 0.0)
  layers = [
    layer("Granite", Surface { ..cover, point: found - to_find }.plane_json(limit)),
    layer("Schist", Surface { point: found }.plane_json()),
    `{ "rock": "Gouge" }`,
  ]
  log = [samples.find("A", "Base of Schist", 100.0, uncertainty)]
  site = Site.read(samples.with_log(samples.straight_json(layers.join(", ")), log))
  expect site.log[0].outcome == if gap > 0.0 { :conflicts } else { :agrees }
}
