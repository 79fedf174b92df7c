// Holds the forecast against a lone plane whose errors are all at their worst for one place.
import random
import vectors { vec3 }
import ./crossings
import ./forecast
import ./model { Surface }
import ./model_tunnel { Place, between }
import ./samples { granite_over_schist, layer, normal_slip }
import ./site { Site }

// How far into one meter of the straight sample bore the rock on one side of a lone plane can get,
// if the plane is tilted toward that meter and moved as far as it may be. The second number counts
// the tilt from a bore's radius beyond the meter's middle, and the wall as a polygon.
fn deepest_reach(point: Place, normal: Place, limit: Surface, meter: Int) -> (F64, F64) {
  middle = vec3(0.0, F64(meter) + 0.5, 0.0) - point
  to_edge = vec3(normal.x, 0.0, normal.z).normalize_or_zero() * 5.0
    + vec3(0.0, if normal.y > 0.0 { 0.5 } else { -0.5 }, 0.0)
  (height, tilt) = (normal.dot(middle + to_edge), limit.dip.to_radians())
  shifted = height * tilt.cos() + limit.shift
  (
    shifted + normal.cross(middle + to_edge).length() * tilt.sin(),
    shifted + (normal.cross(middle).length() + 5.04) * tilt.sin() + 0.011,
  )
}

// Random mountains seldom have every error at its worst for one place, so this works that case out.
test "a lone base's rocks and window reach as far as its worst case, and no farther" (seed: u32) {
  var rng = random.new(seed)
  base = Surface {
    point: vec3(rng.float() * 60.0 - 30.0, rng.float() * 200.0, rng.float() * 60.0 - 30.0),
    dip: between(edit rng, 0.0, 90.0),
    direction: between(edit rng, 0.0, 360.0),
  }

  limit = Surface { shift: between(edit rng, 0.0, 30.0), dip: between(edit rng, 0.0, 15.0) }
  site = granite_over_schist(base.plane_json(limit))
  listed = crossings.find(site)
  for row in forecast.distance_table(site) {
    for meter in row.from..row.to {
      granite = deepest_reach(base.point, base.normal(), limit, meter)
      schist = deepest_reach(base.point, -base.normal(), limit, meter)
      is_listed = listed.any(crossing => crossing.earliest <= meter < crossing.latest)
      for (is_shown, least, most) in [
        (row.outlook.names(0), granite.0, granite.1),
        (row.outlook.names(2), schist.0, schist.1),
        (row.outlook.support.name == "medium", schist.0, schist.1),
        (is_listed, min(granite.0, schist.0), min(granite.1, schist.1)),
      ] {
        expect if is_shown { most > 0.0 } else { least < 0.001 }
      }
    }
  }
}

// The fault is tilted toward the point and moved as far as it may be. The point is then set a
// millimeter nearer to it than the point's own uncertainty, or just that far, or a millimeter more.
test "a point is in doubt just when its own uncertainty reaches past a fault's worst case" (
  seed: u32,
) {
  var rng = random.new(seed)
  [fault, older] = List.filled_by(2, _ => Surface {
    dip: between(edit rng, 0.0, 90.0),
    direction: between(edit rng, 0.0, 360.0),
  }) else panic("there are two")

  [limit, own] = List.filled_by(2, _ => Surface {
    shift: between(edit rng, 0.01, 30.0),
    dip: between(edit rng, 0.0, 40.0),
  }) else panic("there are two")

  worst = Surface { ..fault, dip: fault.dip + limit.dip }
  (gap, side) = (each(-0.001, 0.0, 0.001), each(-1.0, 1.0))
  distance = limit.shift + own.shift + gap

  // From here on, the point is up the dip, so the steepest fault is the one that comes nearest.
  along = distance * limit.dip.to_radians().tan() + between(edit rng, 0.0, 100.0)
  point =
    (worst.normal() * distance + Surface { ..worst, rake: 90.0, slip: along }.movement()) * side
  plane = Surface { ..older, point }.plane_json(own)
  younger = samples.fault("F", fault.plane_json(limit), normal_slip(40.0, 3.0))
  site = granite_over_schist(plane, [younger, samples.fault("Old", plane)])
  in_doubt = site.geology.warnings().filter(warning => warning.contains("either side of F"))
  expect in_doubt.size == if gap < 0.0 { 2 } else { 0 }
}

// The earlier base is tilted toward the find and moved as far as it may be. The find is then set a
// millimeter nearer to it than the find's own uncertainty, or just that far, or a millimeter more.
test "a find of a base conflicts just when it can't reach out of an earlier layer's worst case" (
  seed: u32,
) {
  var rng = random.new(seed)
  cover = Surface { dip: between(edit rng, 0.0, 90.0), direction: between(edit rng, 0.0, 360.0) }
  limit = Surface { shift: between(edit rng, 0.0, 30.0), dip: between(edit rng, 0.0, 40.0) }
  (uncertainty, gap) = (between(edit rng, 0.0, 5.0), each(-0.001, 0.0, 0.001))
  toward = rng.float() * 6.3
  worst = cover.tilted(limit.dip, toward)
  distance = limit.shift + uncertainty + gap

  // Along the worst case, away from the side that it leans to.
  uphill = cover.tilted(limit.dip - 90.0, toward).normal()
  along = distance * limit.dip.to_radians().tan() + between(edit rng, 0.0, 100.0)
  to_find = worst.normal() * distance + uphill * along
  found = vec3(0.0, 100.0, 0.0)
  layers = [
    layer("Granite", Surface { ..cover, point: found - to_find }.plane_json(limit)),
    layer("Schist", Surface { point: found }.plane_json()),
    `{ "rock": "Gouge" }`,
  ]
  log = [samples.find("A", "Base of Schist", 100.0, uncertainty)]
  site = Site.read(samples.with_log(samples.straight_json(layers.join(", ")), log))
  expect site.log[0].outcome == if gap > 0.0 { :conflicts } else { :agrees }
}
