// How far a fault's uncertain tilt may take what the fault displaces.
import math { tau }
import random { Rng }
import vectors { Vec3, vec3 }
import ./forecast { distance_table }
import ./model { Surface }
import ./model_tunnel { Place, between }
import ./plane { Tilt }
import ./read_tables { log_lines, table_lines }
import ./samples { find, normal_slip, plane_at, plane_through, rock_entry }
import ./site { Site }

// The bore is 600 m long, and in the thrust's hanging wall. The base is known in its footwall.
fn thrust_json(dip: F64, dip_direction: F64, tilt: F64) -> Text {
  base = plane_through(vec3(0.0, 300.0, -200.0), 90.0, 1.0)
  plane = plane_through(vec3(0.0, 300.0, -100.0), dip, 1.0, tilt, dip_direction)
  slip = `, "slip": { "distance": 200, "rake": 90, "uncertainty": 1 }`
  samples.granite_over_schist_json(base, [samples.fault("Thrust", plane, slip)])
    .replace(`"length": 200`, `"length": 600`)
}

test "a gently dipping thrust may keep its rake as it tilts" {
  rows = distance_table(Site.read(thrust_json(15.0, 90.0, 5.0)))
  expect 200 <= rows[0].to <= 234 and rows[1..].all(row => row.outlook.support.name == "medium")
}

test "what's met beyond a thrust that has kept its rake agrees" {
  description = thrust_json(15.0, 90.0, 5.0)
  rocks = [
    rock_entry("Face 199", "Schist", 199.0),
    rock_entry("Face 238", "Schist", 238.0),
    rock_entry("Face 362", "Granite", 362.0),
  ]
  expect log_lines(Site.read(samples.with_log(description, rocks)))
    == ["Face 199|Schist||conflicts", "Face 238|Schist||agrees", "Face 362|Granite||agrees"]
  found = [find("Face 237", "Base of Granite", 237.0, 0.5)]
  expect log_lines(Site.read(samples.with_log(description, found)))
    == ["Face 237|Base of Granite|63.0|agrees"]
}

// Dipping 88 toward 180 with that rake, the fault would lift the schist into the bore.
test "a fault that may lean past upright keeps its hanging wall" {
  base = plane_through(vec3(0.0, 20.0, -20.0), 0.0, 1.0, dip_direction: 0.0)
  leaning = plane_at(100.0, 88.0, 1.0, 5.0, dip_direction: 0.0)
  site = samples.granite_over_schist(base, [samples.fault("F", leaning, normal_slip(40.0))])
  expect table_lines(site) == ["0|200|200|light|Granite|"]
}

fn any_fault(edit rng: Rng) -> Surface {
  Surface {
    dip: between(edit rng, 0.0, 90.0),
    direction: between(edit rng, 0.0, 360.0),
    rake: between(edit rng, -180.0, 180.0),
    slip: 1.0,
  }
}

fn any_normal(edit rng: Rng) -> Place { any_fault(edit rng).normal() }

// How far off an exact plane may be across a fault, if only the fault's tilt is uncertain.
fn doubt_across(fault: Surface, tilt: F64, normal: Place) -> F64 {
  plane = Plane { point: Vec3.zero(), normal: fault.normal(), tilt: Tilt.of(tilt) }
  slip = Slip.new(fault.dip, fault.direction, tilt, fault.rake, fault.slip)
  older = Envelope { point: Vec3.zero(), normal }
  Fault { name: "F", plane, slip }.carry(older, :footwall, :hanging_wall).margin
}

// The farthest that keeping its rake changes a fault's movement square to a plane, by trying tilts.
fn worst_across(fault: Surface, tilt: F64, normal: Place) -> F64 {
  // Flat and dipping this way, the fault slips straight at the plane.
  facing = normal.x.atan2(normal.y).to_degrees() + 90.0 + fault.rake
  var worst = 0.0
  for step in 0..360 {
    var tried = [0.25, 0.5, 1.0].map(share => fault.tilted(share * tilt, F64(step) * tau / 360.0))
    if fault.dip <= tilt {
      tried.push(Surface { ..fault, dip: 0.0, direction: facing + F64(step) })
    }

    for other in tried {
      worst = max(worst, normal.dot(other.movement() - fault.movement()).abs())
    }
  }

  worst
}

// Random mountains seldom have the worst tilt for a plane, so this looks for it.
test "a plane may be wherever a kept rake or a turned slip takes it, and not much farther" (
  seed: u32,
  is_wild: Bool,
) {
  var rng = random.new(seed)
  (fault, normal) = (any_fault(edit rng), any_normal(edit rng))
  tilt = between(edit rng, 0.001, if is_wild { 89.9 } else { 15.0 })
  (worst, turned) = (worst_across(fault, tilt, normal), tilt.to_radians())
  expect max(worst, turned) - 1e-9 <= doubt_across(fault, tilt, normal) <= worst + 2.0 * turned
}

test "a flat fault whose tilt is exact slips just as it's described" (seed: u32) {
  var rng = random.new(seed)
  expect doubt_across(Surface { ..any_fault(edit rng), dip: 0.0 }, 0.0, any_normal(edit rng)) == 0.0
}

test "an upright fault's slip turns by no more than its tilt, up to 70 degrees" (seed: u32) {
  var rng = random.new(seed)
  (fault, tilt) = (Surface { ..any_fault(edit rng), dip: 90.0 }, between(edit rng, 0.0, 70.0))
  expect doubt_across(fault, tilt, any_normal(edit rng)) == tilt.to_radians()
}

// This is where "the crew never meets a rock that the table doesn't name" has to come first.
test "past 72 degrees, an upright fault's oblique slip may swing farther than its tilt" {
  fault = Surface { dip: 90.0, rake: 45.0, slip: 1.0 }
  swings = List.filled_by(360, step => {
    fault.tilted(85.0, F64(step) * tau / 360.0).movement() - fault.movement()
  })

  farthest = swings.max_by(swing => swing.length()) else panic("there are some")
  normal = farthest.normalize_or_zero()
  expect 85.0.to_radians() < farthest.length() <= doubt_across(fault, 85.0, normal)
  expect doubt_across(Surface { ..fault, rake: each(-90.0, 0.0, 90.0, 180.0) }, 85.0, normal)
    == 85.0.to_radians()
}
