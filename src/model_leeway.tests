// A model of all that the uncertainties add up to at one place. It calls none of the program's
// geometry.
import ./geology { Boundary }
import ./model { Case, Surface }
import ./model_tunnel { Place }

// Whether a place is in the hanging wall of each fault, youngest first.
pub type Walls = List<Bool>

// Adds up errors as NOTES.md allows, without asking whether they can all happen together. `homes`
// has the walls that each surface's point may be in. Each surface gets `slack` meters more.
pub data Leeway { case: Case, slack: F64, homes: List<List<Walls>> = [] }

// The least and the most that a place may be above a surface, and the nearest that it may be to it.
pub data Heights { least: F64, most: F64, nearest: F64 }

// How far a tilt may move the end of a meter of slip: square to a surface, and in any direction.
// The slip may be tilted along with its fault. Or it keeps its rake, and then a change of dip is
// added to a turn of the strike, up to the most that the whole fault can be rotated.
fn swings(fault: Surface, degrees: F64, normal: Place) -> (F64, F64) {
  if degrees == 0.0 { return (0.0, 0.0) }
  (unit, tilt) = (Surface { ..fault, slip: 1.0 }, degrees.to_radians())
  way = unit.movement()
  by_dip = (Surface { ..unit, dip: unit.dip + degrees }.movement() - way).length()
  if fault.dip <= degrees {
    by_strike = normal.xy().length() * way.xy().length() + normal.xy().dot(way.xy()).abs()
    return (max(tilt, min(by_dip + by_strike, 2.0)), 2.0)
  }

  turn = (tilt.sin() / fault.dip.to_radians().sin()).asin()
  [left, right] = [-turn, turn].map(radians => {
    Surface { ..unit, direction: unit.direction + radians.to_degrees() }.movement() - way
  }) else panic("there are two")

  twist = if fault.dip == 90.0 {
    1.0 - tilt.cos().sqrt()
  } else {
    2.0 * (turn / 2.0).sin() * (fault.dip - degrees / 2.0).to_radians().cos()
  }

  most = min(by_dip + left.length(), (2.0 - 2.0 * tilt.cos() + twist * twist).sqrt())
  across = by_dip + max(normal.dot(left).abs(), normal.dot(right).abs())
  (max(tilt, min(across, most)), max(tilt, most))
}

// How high a place is above a surface whose point is in `home`, and how far off that may be. A tilt
// may be reckoned up to `blur` meters farther from the surface's point than the place is.
pub fn height_and_doubt(
  case: Case,
  surface: Surface,
  limit: Surface,
  home: [Bool],
  place: Place,
  walls: [Bool],
  blur: F64,
) -> (F64, F64) {
  var offset = place - surface.point, across = 0.0, along = blur
  for younger, is_hanging in walls {
    if is_hanging == home[younger] { continue }
    (fault, error) = (case.described.surfaces[younger], case.limits[younger])
    offset = offset + fault.movement() * if is_hanging { -1.0 } else { 1.0 }
    (square, any_way) = swings(fault, error.dip, surface.normal())
    across += Surface { ..fault, slip: error.slip }.movement().dot(surface.normal()).abs()
      + (fault.slip + error.slip) * square
    along += error.slip + (fault.slip + error.slip) * any_way
  }

  tilt = limit.dip.to_radians()
  along += surface.normal().cross(offset).length()
  (surface.normal().dot(offset), across + (limit.shift + along * tilt.sin()) / tilt.cos())
}

// The place itself may be off by `stray` meters.
fn Leeway.heights(
  self,
  index: Int,
  place: Place,
  walls: [Bool],
  blur: F64 = 0.0,
  stray: F64 = 0.0,
) -> Heights {
  (surface, limit) = (@case.described.surfaces[index], @case.limits[index])
  Heights.of(@homes[index].map(home => {
    (height, doubt) = height_and_doubt(@case, surface, limit, home, place, walls, blur)
    spare = doubt + @slack + stray / limit.dip.to_radians().cos()
    (height - spare, height + spare)
  }))
}

// Each range is from a least height to a greatest.
pub fn Heights.of(ranges: [(F64, F64)]) -> Heights {
  var found = Heights { least: F64.infinity(), most: -F64.infinity(), nearest: F64.infinity() }
  for (least, most) in ranges {
    found.least = min(found.least, least)
    found.most = max(found.most, most)
    found.nearest = min(found.nearest, max(least, -most))
  }

  found
}

// The walls that a place may be in, if it's at least `clearance` from the next fault.
pub fn Heights.divide(self, walls: Walls, clearance: F64) -> List<Walls> {
  var found = List<Walls>()
  if @most > clearance { found.push(walls + [true]) }
  if @least < -clearance { found.push(walls + [false]) }
  found
}

pub fn Leeway.of(case: Case, slack: F64) -> Leeway {
  var leeway = Leeway { case, slack }
  for index, surface in case.described.surfaces {
    stray = case.limits[index].shift
    var homes: List<Walls> = [[]]
    for younger in 0..min(index, case.described.faults) {
      homes = homes.flat_map(
        walls => leeway.heights(younger, surface.point, walls, stray: stray).divide(walls, 0.0)
      )
    }

    leeway.homes.push(homes)
  }

  leeway
}

// Takes every estimate as right.
pub fn Leeway.exact(case: Case, slack: F64) -> Leeway {
  Leeway.of(Case { ..case, limits: case.limits.map(_ => Surface {}) }, slack)
}

pub data Allowed { rocks: List<Int> = [], boundaries: List<Boundary> = [] }

pub fn Leeway.allowed_at(self, place: Place) -> Allowed {
  allowed_by(@case, (index, walls, blur) => @heights(index, place, walls, blur))
}

// What may be at a place, given its heights above each surface in each block, with a blur.
pub fn allowed_by(case: Case, heights_of: fn(Int, [Bool], F64) -> Heights) -> Allowed {
  (surfaces, faults) = (case.described.surfaces, case.described.faults)
  blur = case.tunnel.width.hypot(case.tunnel.height) + 1.0
  var allowed = Allowed {}, blocks: List<Walls> = [[]]
  for index, surface in surfaces {
    limit = case.limits[index]
    widest = (surface.width + limit.width) / limit.dip.to_radians().cos()
    var beyond = List<Walls>()
    for walls in blocks {
      heights = heights_of(index, walls, blur)
      if index < faults {
        if heights.nearest < widest / 2.0 {
          allowed.boundaries.push(:fault(index))
          if surface.width > 0.0 { allowed.rocks.push(index) }
        }

        beyond += heights.divide(walls, max(surface.width - limit.width, 0.0) / 2.0)
      } else {
        if heights.nearest < 0.0 { allowed.boundaries.push(:base(index - faults)) }
        if heights.most > 0.0 { allowed.rocks.push(index) }
        if heights.least < 0.0 { beyond.push(walls) }
      }
    }

    blocks = beyond
  }

  if not blocks.is_empty() { allowed.rocks.push(surfaces.size) }
  allowed
}
