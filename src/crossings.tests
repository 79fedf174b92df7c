import ./read_tables { boundary_lines }
import ./samples

fn granite_over_schist(base: Str, faults: Str = "") -> Text {
  samples.straight_json(
    "\{ \"rock\": \"Granite\", \"base\": \{ {base} } }, " + `{ "rock": "Schist" }`,
    faults,
  )
}

test "an upright boundary is listed once, even on a meter mark or at an end of the route" {
  at = each(0, 100, 200)
  base = "\"chainage\": {at}, " + `"dip": 90, "dip_direction": 180, "uncertainty": 0`
  expect boundary_lines(Site.read(granite_over_schist(base)))
    == ["Base of Granite|{at}|{at}.0|mid-face|{at}.0|mid-face|{at}"]
}

// It reaches 5 m * tan 60 degrees = 8.66 m to each side, and 1 m of uncertainty is 2 m of chainage.
test "a slanting boundary enters at one wall and leaves at the other" {
  base = `"chainage": 100, "dip": 90, "dip_direction": 60, "uncertainty": 1`
  expect boundary_lines(Site.read(granite_over_schist(base)))
    == ["Base of Granite|89|91.3|right wall|108.7|left wall|111"]
}

test "a boundary that misses the bore is listed only if uncertainty brings it in" {
  base = `"point": { "east": 0, "north": 0, "elevation": 8 }, "dip": 0, "dip_direction": 0, `
  expect boundary_lines(Site.read(granite_over_schist(base + `"uncertainty": 2.9`))).is_empty()
  expect boundary_lines(Site.read(granite_over_schist(base + `"uncertainty": 3.1`)))
    == ["Base of Granite|0||only possible|||200"]
}

test "a fault brings a boundary through the bore again" {
  base = `"chainage": 60, "dip": 45, "dip_direction": 180, "uncertainty": 0`
  fault = `{ "name": "F", "slip": { "distance": 70, "rake": -90, "uncertainty": 3 }, `
    + `"plane": { "chainage": 100.5, "dip": 90, "dip_direction": 0, "uncertainty": 0 } }`
  expect boundary_lines(Site.read(granite_over_schist(base, fault))) == [
    "Base of Granite|55|55.0|floor|65.0|crown|65",
    "F|100|100.5|mid-face|100.5|mid-face|101",
    "Base of Granite|122|125.0|floor|135.0|crown|138",
  ]
}

// The walls' radii are 65 and 55 m, so they reach 30 m north at 60 * asin(30 / 65) = 28.8 m and at
// 60 * asin(30 / 55) = 34.6 m, and again as far before the half turn at 188.5 m.
test "a curve brings a boundary through the bore again" {
  base = `"point": { "east": 0, "north": 30, "elevation": 0 }, `
    + `"dip": 90, "dip_direction": 180, "uncertainty": 0`
  looping = granite_over_schist(base).replace(`"straight"`, `"arc", "turn": "right", "radius": 60`)
  expect boundary_lines(Site.read(looping)) == [
    "Base of Granite|28|28.8|left wall|34.6|right wall|35",
    "Base of Granite|153|153.9|right wall|159.7|left wall|160",
  ]
}

// If it went on tightening up to the meter mark, this spiral would turn through half a circle.
test "a short last spiral doesn't move a boundary that's before it" {
  base = `"chainage": 20.3, "dip": 90, "dip_direction": 180, "uncertainty": 0`
  legs = `"length": 20.5 }, { "kind": "spiral", "length": 0.001, "turn": "right", "end_radius": 40`
  site = Site.read(granite_over_schist(base).replace(`"length": 200`, legs))
  expect find(site) is [Crossing { earliest: 20, expected: some(run), latest: 21, .. }]
    and (run.enters.chainage - 20.3).abs() < 0.03
    and (run.leaves.chainage - 20.3).abs() < 0.03
}

test "on a left curve, a boundary enters an arch by the right wall, at the site's own chainage" {
  base = `"point": { "east": 0, "north": 50, "elevation": 0 }, `
    + `"dip": 90, "dip_direction": 180, "uncertainty": 3`
  curving = granite_over_schist(base)
    .replace(`"circle", "diameter": 10`, `"arch", "width": 8, "height": 6`)
    .replace(`"azimuth": 0`, `"azimuth": 0, "chainage": 1000`)
    .replace(`"straight"`, `"arc", "turn": "left", "radius": 100`)
  expect boundary_lines(Site.read(curving))
    == ["Base of Granite|1046|1050.2|lower right|1054.8|lower left|1059"]
}
