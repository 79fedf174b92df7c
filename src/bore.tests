import vectors { vec3 }
import ./route { Arc, Leg, Start, Straight }

// It starts northward at the origin, and turns right around (100, 0).
fn curving(profile: Profile) -> Bore {
  start = Start { east: 0.0, north: 0.0, elevation: 0.0, azimuth: 0.0 }
  Bore.new(
    Alignment { start, legs: [:arc(Arc { length: 90.0, turn: :right, radius: 100.0 })] },
    profile,
  )
}

test "a circle's outline lies just outside it" {
  outline = curving(:circle(Circle { diameter: 10.0 })).outline
  for at, corner in outline {
    expect 5.0 < corner.length() < 5.011
    expect (corner.mix(outline[(at + 1) % outline.size], 0.5).length() - 5.0).abs() < 1e-9
  }
}

test "an arch is convex, and as wide and high as it's said to be" {
  height = each(3.0, 5.0, 8.0)
  outline = curving(:arch(Arch { width: 10.0, height })).outline
  for direction in [vec2(1.0, 0.0), vec2(-1.0, 0.0), vec2(0.0, 1.0), vec2(0.0, -1.0)] {
    reach = outline.map(corner => corner.dot(direction)).max() else panic("it has corners")
    expect (reach - direction.abs().dot(vec2(5.0, height / 2.0))).abs() < 1e-9
  }

  for at, corner in outline {
    edge = outline[(at + 1) % outline.size] - corner
    expect outline.all(other => edge.cross(other - corner) > -1e-9)
  }
}

test "a place on a curve is found by chainage and by where it is on the face" {
  bore = curving(:circle(Circle { diameter: 10.0 }))
  angle = 0.6025
  found = bore.locate(60, [vec3(100.0 - 97.0 * angle.cos(), 97.0 * angle.sin(), -2.0)])[0]
  expect (found.chainage - 60.25).abs() < 0.001
  expect (found.on_face - vec2(3.0, -2.0)).length() < 0.002
}

test "a place is found by the axis beside it, where the grade changes inside a meter" {
  start = Start { east: 0.0, north: 0.0, elevation: 0.0, azimuth: 0.0 }
  legs = [(0.2, 50.0), (0.4, -50.0), (9.4, 0.0)].map(((length, grade)) => Leg.straight(Straight {
    length,
    grade,
  }))

  bore = Bore.new(Alignment { start, legs }, :circle(Circle { diameter: 10.0 }))
  expect bore.slices(0).size == 3 and bore.slices(1).size == 1
  for (chainage, axis) in [(0.1, 0.05), (0.2, 0.1), (0.5, -0.05), (0.8, -0.1)] {
    found = bore.locate(0, [vec3(3.0, chainage, axis + 2.0)])[0]
    expect (found.chainage - chainage).abs() + (found.on_face - vec2(3.0, 2.0)).length() < 1e-9
  }
}
