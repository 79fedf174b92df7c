import vectors { vec3 }
import ./samples {
  granite_over_schist, granite_over_schist_json, layer, plane_at, plane_through, upright_fault,
}

fn summary(site: Site) -> List<Text> {
  distance_table(site).map(row => {
    "{row.from}-{row.to} {row.outlook.expected} {row.outlook.possible} {row.outlook.support.name}"
  })
}

test "one rock makes one row" {
  expect summary(samples.straight(`{ "rock": "Granite" }`)) == ["0-200 [0] [] light"]
}

// The boundary is in the bore from 55 to 65, and its 2 m of uncertainty are 2.83 m along the axis.
test "the class rises where a worse rock becomes possible, and falls when it's ruled out" {
  expect summary(Site.read(samples.faulted_json())) == [
    "0-52 [0] [] light",
    "52-55 [0] [2] medium",
    "55-65 [0, 2] [] medium",
    "65-68 [2] [0] medium",
    "68-143 [2] [] medium",
    "143-148 [2] [1] heavy",
    "148-152 [1] [2] heavy",
    "152-157 [2] [1] heavy",
    "157-200 [2] [] medium",
  ]
}

// Tilted by 10 degrees and then moved 20 m square to itself, the base crosses the axis 20.31 m from
// 100, and the wall 0.88 m farther. Moved square to the described plane, it would stop at 20.88 m.
test "a plane that's tilted may be moved square to its new tilt" {
  site = granite_over_schist(plane_at(100.0, 90.0, 20.0, 10.0))
  expect summary(site) == [
    "0-78 [0] [] light",
    "78-100 [0] [2] medium",
    "100-122 [2] [0] medium",
    "122-200 [2] [] medium",
  ]
}

// The axis falls to -5.05 m at 50.5 and climbs again. It's at -5 m at 50, and at -5.025 m at 51.
fn in_a_sag(base: Str) -> Site {
  legs = `"length": 50.5, "grade": -10 }, { "kind": "straight", "length": 149.5, "grade": 5`
  Site.read(granite_over_schist_json(base).replace(`"length": 200`, legs))
}

// The floor climbs past -5.05 m at 150.5.
test "a plane that's fixed where the grade changes passes through the axis there" {
  expect summary(in_a_sag(plane_at(50.5, 0.0, dip_direction: 0.0)))
    == ["0-151 [0, 2] [] medium", "151-200 [0] [] light"]
}

test "the floor is followed down to a change of grade that's inside a meter" {
  expect summary(in_a_sag(plane_through(vec3(0.0, 0.0, -10.03), 0.0, dip_direction: 0.0)))
    == ["0-50 [0] [] light", "50-51 [0, 2] [] medium", "51-200 [0] [] light"]
}

// The roof is at 11.25 m by 62.5, and the floor at 13.25 m by 182.5.
test "a climbing bore passes through a flat base" {
  base = plane_through(vec3(0.0, 0.0, 12.25), 0.0, 1.0, dip_direction: 0.0)
  climbing = granite_over_schist_json(base).replace(`"length": 200`, `"length": 200, "grade": 10`)
  expect summary(Site.read(climbing)) == [
    "0-62 [2] [] medium",
    "62-72 [2] [0] medium",
    "72-173 [0, 2] [] medium",
    "173-183 [0] [2] medium",
    "183-200 [0] [] light",
  ]
}

// The gouge begins 20 m to the right, and beyond the fault it's 22 m farther left.
test "a sideways slip brings a rock from beside the bore into it" {
  base = plane_through(vec3(20.0, 0.0, 0.0), 90.0, 1.0, dip_direction: 90.0)
  fault = upright_fault("F", 80.0, 3.0, `, "slip": { "distance": 22, "rake": 0, "uncertainty": 0 }`)
  site = samples.straight(layer("Gouge", base) + `, { "rock": "Granite" }`, fault)
  expect summary(site) == ["0-77 [0] [] light", "77-80 [0] [1] heavy", "80-200 [0, 1] [] heavy"]
}
