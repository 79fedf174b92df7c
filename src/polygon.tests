import vectors { vec2 }

test "a hull holds every point" (pairs: List<(i8, i8)>) {
  points = pairs.map(((x, y)) => vec2(F64(x), F64(y)))
  hull = convex_hull(points, point => point)
  expect hull.size >= 2 or points.all(point => point == points[0])
  for at, corner in hull {
    edge = hull[(at + 1) % hull.size] - corner
    expect points.has(corner) and points.all(point => edge.cross(point - corner) >= 0.0)
  }
}
