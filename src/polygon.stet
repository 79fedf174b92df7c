// Convex polygons, as lists of their corners. Those run counterclockwise, so an area is positive.
import vectors { vec2 }
import ./units { Point, tolerance }

// The items on the outline of all of them, counterclockwise, by Andrew's monotone chain.
pub fn convex_hull<T: Plain>(items: [T], position: fn(T) -> Point) -> List<T> {
  var sorted = items.map(item => (position(item), item))
  sorted.sort_by(((point, _)) => (point.x, point.y))

  var hull = List<T>()
  for _ in 0..2 {
    var chain = List<(Point, T)>()
    for entry in sorted {
      while chain is [.., (before, _), (last, _)] and (last - before).cross(entry.0 - last) <= 0.0 {
        _ = chain.pop()
      }

      chain.push(entry)
    }

    _ = chain.pop()  // The other chain starts here.
    for (_, item) in chain { hull.push(item) }
    sorted.reverse()
  }

  hull
}

pub fn area(corners: [Point]) -> F64 {
  var doubled = 0.0
  for at, corner in corners { doubled += corner.cross(corners[(at + 1) % corners.size]) }
  doubled / 2.0
}

pub fn encloses(corners: [Point], point: Point) -> Bool {
  for at, corner in corners {
    edge = corners[(at + 1) % corners.size] - corner
    if edge.cross(point - corner) < -tolerance { return false }
  }

  true
}

pub fn centroid(corners: [Point]) -> Point {
  var weighted = vec2(0.0, 0.0)
  for at, corner in corners {
    next = corners[(at + 1) % corners.size]
    weighted = weighted + (corner + next) * corner.cross(next)
  }

  weighted / (6.0 * area(corners))
}

// A spot that's halfway across the polygon, and as near to a place along it as its ends allow.
pub fn spot_near(corners: [Point], place: Point) -> Point {
  start = farthest_from(corners, centroid(corners))
  lengthwise = farthest_from(corners, start) - start
  share = (lengthwise.dot(place - start) / lengthwise.length_squared()).clamp(0.15, 0.85)
  heights = corners.map(corner => lengthwise.dot(corner - start - lengthwise * share))
  var total = vec2(0.0, 0.0), crossings = 0.0
  for at, corner in corners {
    next = (at + 1) % corners.size
    if (heights[at] > 0.0) == (heights[next] > 0.0) { continue }
    total = total + corner.mix(corners[next], heights[at] / (heights[at] - heights[next]))
    crossings += 1.0
  }

  total / crossings
}

fn farthest_from(corners: [Point], place: Point) -> Point {
  corners.max_by(corner => (corner - place).length_squared()) else panic("it has corners")
}
