import vectors { vec3 }
import ./read_tables { boundary_lines }
import ./samples {
  granite_over_schist, granite_over_schist_json, normal_slip, plane_at, plane_through,
  upright_fault,
}

test "an upright boundary is listed once, even on a meter mark or at an end of the route" {
  at = each(0, 100, 200)
  base = plane_at(F64(at), 90.0)
  expect boundary_lines(granite_over_schist(base))
    == ["Base of Granite|{at}|{at}.0|mid-face|{at}.0|mid-face|{at}"]
}

// It reaches 5 m * tan 60 degrees = 8.66 m to each side, and 1 m of uncertainty is 2 m of chainage.
test "a slanting boundary enters at one wall and leaves at the other" {
  base = plane_at(100.0, 90.0, 1.0, dip_direction: 60.0)
  expect boundary_lines(granite_over_schist(base))
    == ["Base of Granite|89|91.3|right wall|108.7|left wall|111"]
}

test "a boundary that misses the bore is listed only if uncertainty brings it in" {
  point = vec3(0.0, 0.0, 8.0)
  misses = granite_over_schist(plane_through(point, 0.0, 2.9, dip_direction: 0.0))
  reaches = granite_over_schist(plane_through(point, 0.0, 3.1, dip_direction: 0.0))
  expect boundary_lines(misses).is_empty()
  expect boundary_lines(reaches) == ["Base of Granite|0||only possible|||200"]
}

test "a fault brings a boundary through the bore again" {
  (base, fault) = (plane_at(60.0, 45.0), upright_fault("F", 100.5, 0.0, normal_slip(70.0, 3.0)))
  expect boundary_lines(granite_over_schist(base, [fault])) == [
    "Base of Granite|55|55.0|floor|65.0|crown|65",
    "F|100|100.5|mid-face|100.5|mid-face|101",
    "Base of Granite|122|125.0|floor|135.0|crown|138",
  ]
}

// The walls' radii are 65 and 55 m, so they reach 30 m north at 60 * asin(30 / 65) = 28.8 m and at
// 60 * asin(30 / 55) = 34.6 m, and again as far before the half turn at 188.5 m.
test "a curve brings a boundary through the bore again" {
  base = plane_through(vec3(0.0, 30.0, 0.0), 90.0)
  looping =
    granite_over_schist_json(base).replace(`"straight"`, `"arc", "turn": "right", "radius": 60`)
  expect boundary_lines(Site.read(looping)) == [
    "Base of Granite|28|28.8|left wall|34.6|right wall|35",
    "Base of Granite|153|153.9|right wall|159.7|left wall|160",
  ]
}

// If it went on tightening up to the meter mark, this spiral would turn through half a circle.
test "a short last spiral doesn't move a boundary that's before it" {
  base = plane_at(20.3, 90.0)
  legs = `"length": 20.5 }, { "kind": "spiral", "length": 0.001, "turn": "right", "end_radius": 40`
  site = Site.read(granite_over_schist_json(base).replace(`"length": 200`, legs))
  expect find(site) is [Crossing { earliest: 20, expected: some(run), latest: 21, .. }]
    and (run.enters.chainage - 20.3).abs() < 0.03
    and (run.leaves.chainage - 20.3).abs() < 0.03
}

test "on a left curve, a boundary enters an arch by the right wall, at the site's own chainage" {
  base = plane_through(vec3(0.0, 50.0, 0.0), 90.0, 3.0)
  curving = granite_over_schist_json(base)
    .replace(`"circle", "diameter": 10`, `"arch", "width": 8, "height": 6`)
    .replace(`"azimuth": 0`, `"azimuth": 0, "chainage": 1000`)
    .replace(`"straight"`, `"arc", "turn": "left", "radius": 100`)
  expect boundary_lines(Site.read(curving))
    == ["Base of Granite|1046|1050.2|lower right|1054.8|lower left|1059"]
}
