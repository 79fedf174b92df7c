import vectors { vec3 }
import ./units { up }

const east: Vector = vec3(1.0, 0.0, 0.0)
const north: Vector = vec3(0.0, 1.0, 0.0)

fn square(z: F64) -> List<Vector> {
  [vec3(0.0, 0.0, z), vec3(4.0, 0.0, z), vec3(4.0, 4.0, z), vec3(0.0, 4.0, z)]
}

fn cube() -> Solid { Solid.prism(square(0.0), square(4.0)) }

test "a plane cuts a cube in two" {
  expect cube().above(up, 1.0) is some(top) and top.corners().all(p => p.z == 1.0 or p.z == 4.0)
  expect cube().below(up, 1.0) is some(base) and base.corners().all(p => p.z == 0.0 or p.z == 1.0)
}

test "a plane that only touches leaves no sliver" {
  expect cube().above(up, 4.0 - 1e-9) is none and cube().below(up, 1e-9) is none
}

test "a flat shape that lies in the plane isn't lost" {
  expect Solid.flat(square(1.0)).side(up, 1.0) == :above
}

test "cuts are capped, so a core that touches no outer facet is found" {
  core = cube().near(up, 2.0, 1.0)?.near(east, 2.0, 1.0)?.near(north, 2.0, 1.0)
  expect core is some(found) and found.center == vec3(2.0, 2.0, 2.0) and found.corners().size == 24
}

test "a ball reaches its radius in every direction, and not a hundredth more" (a: u16, b: u16) {
  way = compass(F64(a)) * F64(b).cos() + up * F64(b).sin()
  ball = Solid.ball(up * 7.0, 2.0)
  reach = ball.corners().map(corner => way.dot(corner - up * 7.0)).max()
  expect reach is some(meters) and 2.0 <= meters < 2.02
}
