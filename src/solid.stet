// Convex shapes that planes can cut: a meter of the bore, or a flat strip of the section.
import math { pi }
import ./polygon { convex_hull }
import ./units { Point, Vector, compass, tolerance, up }

const bands_of_ball = 16

// A convex shape, as the polygons of its surface. A flat shape has just one. It lies within
// `radius` of `center`, which settles most cuts without a look at its corners.
pub type Solid {
  facets: Frozen<List<List<Vector>>>,
  pub readonly center: Vector,
  pub readonly radius: F64,
  pub readonly is_uncut: Bool = true,
}

fn of_facets(take facets: List<List<Vector>>) -> Solid {
  var low = facets[0][0], high = low
  for facet in facets {
    for corner in facet {
      low = low.min(corner)
      high = high.max(corner)
    }
  }

  center = low.mix(high, 0.5)
  var farthest = 0.0
  for facet in facets {
    for corner in facet { farthest = max(farthest, (corner - center).length_squared()) }
  }

  Solid { facets: Frozen.of(facets), center, radius: farthest.sqrt() }
}

pub fn Solid.point(place: Vector) -> Solid { of_facets([[place]]) }
pub fn Solid.flat(take corners: List<Vector>) -> Solid { of_facets([corners]) }

// The shape between two polygons whose corners correspond.
pub fn Solid.prism(take front: List<Vector>, take back: List<Vector>) -> Solid {
  require front.size == back.size

  var facets = sides_between(front, back)
  facets.push(front)
  facets.push(back)
  of_facets(facets)
}

fn sides_between(front: [Vector], back: [Vector]) -> List<List<Vector>> {
  var facets = List<List<Vector>>()
  for at in 0..front.size {
    next = (at + 1) % front.size
    facets.push([front[at], front[next], back[next], back[at]])
  }

  facets
}

// A shape whose facets enclose a ball, and stay within a hundredth of its radius from it.
pub fn Solid.ball(center: Vector, radius: F64) -> Solid {
  step = pi / F64(bands_of_ball)
  outer = radius / (step / 2.0).cos().powi(2)
  rings = List.filled_by(bands_of_ball + 1, ring => {
    (across, height) = (outer * (F64(ring) * step).sin(), outer * (F64(ring) * step).cos())
    List.filled_by(2 * bands_of_ball, at => center + compass(F64(at) * step) * across + up * height)
  })

  var facets = List<List<Vector>>()
  for ring in 0..bands_of_ball { facets += sides_between(rings[ring], rings[ring + 1]) }
  of_facets(facets)
}

// A corner is listed once for each facet that has it. A flat shape's are in order.
pub fn Solid.corners(self) -> List<Vector> { @facets.join([]) }

// Where a shape lies as to the plane of places p with `normal.dot(p) == level`.
pub type Side = above | below | both

// A flat shape that lies in the plane counts as above it. `normal` has to be of unit length.
pub fn Solid.side(self, normal: Vector, level: F64) -> Side {
  height = normal.dot(@center) - level
  if height > @radius { return :above }
  if height < -@radius - tolerance { return :below }
  if not @has_corner(corner => normal.dot(corner) < level - tolerance) { return :above }
  if @has_corner(corner => normal.dot(corner) > level + tolerance) { :both } else { :below }
}

fn Solid.has_corner(self, is_wanted: fn(Vector) -> Bool) -> Bool {
  @facets.any(facet => facet.any(corner => is_wanted(corner)))
}

pub fn Solid.above(self, normal: Vector, level: F64) -> Solid? {
  match @side(normal, level) {
    :above => self
    :below => none
    :both => @cut(normal, level)
  }
}

pub fn Solid.below(self, normal: Vector, level: F64) -> Solid? {
  match @side(normal, level) {
    :above => none
    :below => self
    :both => @cut(-normal, -level)
  }
}

// The part that's within `distance` of the plane.
pub fn Solid.near(self, normal: Vector, level: F64, distance: F64) -> Solid? {
  upper = try @above(normal, level - distance)
  upper.below(normal, level + distance)
}

// Keeps what's above a plane that passes through the shape.
fn Solid.cut(self, normal: Vector, level: F64) -> Solid {
  var facets = List<List<Vector>>(), rim = List<Vector>()
  for facet in @facets {
    var kept = List<Vector>()
    for at, corner in facet {
      next = facet[(at + 1) % facet.size]
      height = normal.dot(corner) - level
      next_height = normal.dot(next) - level
      if height > 0.0 { kept.push(corner) }
      if (height > 0.0) != (next_height > 0.0) {
        crossing = corner + (next - corner) * (height / (height - next_height))
        kept.push(crossing)
        rim.push(crossing)
      }
    }

    if not kept.is_empty() { facets.push(kept) }
  }

  across = normal.unit_perpendicular() else panic("a normal has unit length")
  along = normal.cross(across)
  cap = convex_hull(rim, place => Point {
    x: across.dot(place - @center),
    y: along.dot(place - @center),
  })

  if cap.size >= 3 { facets.push(cap) }
  Solid { ..of_facets(facets), is_uncut: false }
}
