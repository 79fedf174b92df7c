import ./samples { logged }

fn agrees(rock: Str, chainage: F64, more: Str = "") -> Bool {
  logged([samples.rock_entry("A", rock, chainage, more)]).log[0].outcome is :agrees
}

// The gouge may reach from 143 to 157.
test "a rock agrees if it's possible within a millimeter of its place" {
  expect agrees("Gouge", each(142.999, 143.0, 150.0, 157.001))
  expect not agrees("Gouge", each(142.99898, 157.00102))
}

// The base may be 2 m from where it's described, and its normal leans back by 45 degrees.
test "that millimeter is the same in any direction" {
  expect agrees("Schist", 60.0, samples.hole(2.001, 180.0, 45.0))
  expect not agrees("Schist", 60.0, samples.hole(2.00102, 180.0, 45.0))
}

test "a rock is judged at its own place, and not by its whole meter" {
  expect agrees("Schist", 56.0, `, "up": -4`) and not agrees("Schist", 56.0, `, "up": 4`)
}

test "a rock may be outside the bore" {
  expect agrees("Schist", 10.0, samples.hole(100.0, rise: -90.0))
  expect not agrees("Granite", 10.0, samples.hole(100.0, rise: -90.0))
}
