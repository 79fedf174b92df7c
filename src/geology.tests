import vectors { vec3 }
import ./bore { Bore, Circle }
import ./plane { Dip, upward_normal }
import ./route { Alignment, Start, Straight }
import ./units { Azimuth }

// The stretch in which a rock is found, in a level bore that's 10 m across and runs 200 m north.
fn Geology.extent(self, rock: RockId, reading: Reading) -> (Int, Int)? {
  start = Start { east: 0.0, north: 0.0, elevation: 0.0, azimuth: 0.0 }
  alignment = Alignment { start, legs: [:straight(Straight { length: 200.0 })] }
  tunnel = Bore.new(alignment, :circle(Circle { diameter: 10.0 }))
  meters = List
    .filled_by(200, meter => meter)
    .filter(meter => @carve(tunnel.slice(meter), reading).any(piece => piece.rock == rock))
  (try meters.first(), (try meters.last()) + 1)
}

fn through(chainage: F64, dip: Dip, dip_direction: Azimuth) -> Plane {
  Plane { point: vec3(0.0, chainage, 0.0), normal: upward_normal(dip, dip_direction) }
}

// Each layer's rock is its number, and the basement has the next.
fn layered(bases: [Plane]) -> Geology {
  layers = List.filled_by(bases.size, rock => Layer { name: "", rock, base: bases[rock] })
  Geology { layers, basement: bases.size }
}

test "an upright boundary on a meter mark parts the rocks exactly there" {
  mountain = layered([through(100.0, 90.0, 180.0)])
  expect mountain.extent(0, each(Reading.all)) == (0, 100)
  expect mountain.extent(1, each(Reading.all)) == (100, 200)
}

test "a boundary at 45 degrees is in the bore for one diameter" {
  mountain = layered([through(100.0, 45.0, 0.0)])
  expect mountain.extent(1, :expected) == (0, 105) and mountain.extent(0, :expected) == (95, 200)
}

test "a seam that lies between two meter marks is found" {
  mountain = layered([through(50.3, 90.0, 180.0), through(50.31, 90.0, 180.0)])
  expect mountain.extent(1, :expected) == (50, 51)
}

test "an earlier layer cuts off a later one" {
  mountain = layered([through(120.0, 90.0, 180.0), through(80.0, 90.0, 180.0)])
  expect mountain.extent(1, :possible) is none and mountain.extent(2, :possible) == (120, 200)
}

test "uncertainty widens what's possible, and not what's expected" {
  mountain = layered([Plane { ..through(100.0, 90.0, 180.0), uncertainty: 7.0 }])
  expect mountain.extent(0, :possible) == (0, 107) and mountain.extent(1, :possible) == (93, 200)
  expect mountain.extent(0, :expected) == (0, 100)
}

test "an uncertain tilt grows with the distance from the known point" {
  outcrop = vec3(0.0, 100.0, 500.0)
  mountain =
    layered([Plane { ..through(0.0, 90.0, 180.0), point: outcrop, angle_uncertainty: 3.0 }])

  // The floor is 505 m below the outcrop, and 505 m * tan 3 degrees is 26.5 m.
  expect mountain.extent(0, :possible) == (0, 127) and mountain.extent(1, :possible) == (73, 200)
}
