import json { Tree }
import ./samples { logged }

// What's said of the example, once `before` has been changed to `after`.
fn complaint(before: Str, after: Str) -> Text {
  expect samples.hochjoch_json.contains(before)
  _ = Site.read(samples.hochjoch_json.replace(before, after)) catch e { return e.message }
  "accepted"
}

test "each rock gets the site's own class" {
  expect samples.hochjoch().rocks.map(rock => rock.support.name).join(" ")
    == "SK2 SK3 SK2 SK4 SK1 SK5"
}

test "an overturned layer lies under its base" {
  overturned = each(true, false)
  base = samples.plane_through(vec3(0.0, 0.0, 50.0), 0.0, dip_direction: 0.0)
  schist = samples.layer("Schist", base, ", \"overturned\": {overturned}")
  site = samples.straight(schist + `, { "rock": "Granite" }`)
  found = site.geology.carve(site.bore.slices(0)[0], :expected).pieces
  expect found.map(piece => site.rocks[piece.rock].name)
    == [if overturned { "Schist" } else { "Granite" }]
}

test "a name has to mean just one thing" {
  expect complaint(`"support_class": "SK5"`, `"support_class": "SK6"`)
    == `rocks[5]: "SK6" isn't in support_classes`
  expect complaint(`"rock": "Kakirite"`, `"rock": "Clay"`)
    == `faults[0].zone: "Clay" isn't in rocks`
  expect complaint(`"rock": "Gneiss"`, `"rock": "Clay"`) == `layers[4]: "Clay" isn't in rocks`
  expect complaint(`"name": "Gneiss"`, `"name": "MARL"`) == `rocks[4]: "MARL" is listed twice`
  expect complaint(`"rock": "Marl"`, `"rock": "marl"`) == "accepted"
}

test "two faults can't share a name" {
  faults = [samples.upright_fault("F", 50.0, 0.0), samples.upright_fault("f", 90.0, 0.0)]
  expect samples.straight(`{ "rock": "Granite" }`, faults.join(", ")) fails Invalid {
    message: `faults[1]: "f" is listed twice`,
  }
}

test "two classes can't tie" {
  expect complaint(`"demand": 5`, `"demand": 2`)
    == `support_classes[4]: has the same demand as "SK2"`
}

test "every place has to have a rock" {
  expect samples.straight("") fails Invalid { message: "layers: needs at least one layer" }
  expect complaint(`{ "rock": "Gneiss" }`, `{ "rock": "Gneiss" }, { "rock": "Marl" }`)
    == "layers[4]: needs a base, since it isn't the last layer"
  expect complaint(",\n    " + `{ "rock": "Gneiss" }`, "")
    == "layers[3]: has a base, so add a layer to say what lies beyond it"
}

test "a plane has to be fixed in one place" {
  expect complaint(`"chainage": 1060,`, "")
    == "layers[0].base: needs a point or a chainage, but not both"
  expect complaint(`"dip": 50,`, `"dip": 50, "chainage": 1400,`)
    == "layers[3].base: needs a point or a chainage, but not both"
  expect complaint("1060", "60") == "layers[0].base: the chainage must be from 1000 to 1500"
  expect complaint("1140", "1205")
    == `Marl: its point is on the fault "Joch fault", so give one in either wall`
}

test "a wrong, missing or misspelled field is refused, with its line" {
  expect complaint(`"dip": 35`, `"dip": 95`)
    == "line 32: layers[0].base.dip: must be from 0 to 90 degrees"
  expect complaint(`, "uncertainty": 6`, "") == "line 54: faults[0].plane.uncertainty: is needed"
  expect complaint(`"faults"`, `"fualts"`)
    == "line 51: fualts isn't allowed here. Did you mean faults?"
  expect complaint(`"name": "Marl"`, `"name": "\u001b[2J"`)
    == "line 23: rocks[1].name: can't hold control characters"
  expect complaint(`"dip": 35,`, `"dip": 35`)
    == "must be JSON, but has a syntax error at line 32, column 45"
}

test "a color is six hex digits" {
  expect complaint(`"name": "Marl"`, `"name": "Marl", "color": "#a0B1c2"`) == "accepted"
  expect complaint(`"name": "Marl"`, `"name": "Marl", "color": "url(x)"`)
    == "line 23: rocks[1].color: must be written as #rrggbb"
}

test "layers that are out of order get a warning" {
  expect samples.hochjoch().geology.warnings().is_empty()
  expect Site.read(samples.hochjoch_json.replace("1140", "1030")).geology.warnings()
    == ["Base of Marl: its point is inside Limestone, which is listed earlier and hides it"]
}

// Each way to leave out one field, with that field's path. A path leaves out positions in lists.
fn omissions(tree: Tree, path: Str) -> List<(Text, Tree)> {
  var found = List<(Text, Tree)>()
  if tree is :list(items) {
    for at, item in items {
      for (field, less) in omissions(item, path) {
        var others = copy items
        others[at] = less
        found.push((field, :list(others)))
      }
    }
  }

  if tree is :object(fields) {
    for at, name in fields.names {
      var changed = copy tree
      _ = changed.remove(name)
      found.push(("{path}/{name}", changed))
      for (field, less) in omissions(fields.values[at], "{path}/{name}") {
        _ = changed.put(name, less)
        found.push((field, changed))
      }
    }
  }

  found
}

test "a field may be left out only if README.md says so" {
  // Without its starting chainage, this route would no longer reach the planes that are fixed on
  // it.
  long_enough = samples.hochjoch_json.replace(`"length": 140`, `"length": 1140`)
  var optional = Set<Text>()
  for (field, less) in omissions(json.parse(long_enough).tree(), "") {
    _ = Site.read(less.json()) catch _ { continue }
    optional.add(field)
  }

  expect optional.keys() == [
    "/route/start/chainage",
    "/route/legs/grade",
    "/support_classes/measures",
    "/rocks/hatching",
    "/layers/base/angle_uncertainty",
    "/faults",
    "/faults/slip",
    "/faults/zone",
  ]
}

test "a field that's given twice is refused, so that neither value is lost" {
  expect complaint(`"faults": [`, `"faults": [], "faults": [`) == "line 51: faults: appears twice"
}

fn log_complaint(entries: [Text]) -> Text {
  _ = logged(entries) catch e { return e.message }
  "accepted"
}

test "an entry's place is measured from the axis, looking ahead, and then along its hole" {
  // The route runs east, and climbs.
  description = samples.faulted_json()
    .replace(`"azimuth": 0`, `"azimuth": 90`)
    .replace(`"length": 200`, `"length": 200, "grade": 10`)
  beside = `, "right": 2, "up": -3`
  site = Site.read(samples.with_log(description, [
    samples.rock_entry("A", "Granite", 20.5, beside),
    samples.rock_entry("B", "Granite", 20.5, beside + samples.hole(40.0, 180.0, -30.0)),
  ]))
  expect (site.log[0].entry.place - vec3(20.5, -2.0, -0.95)).length() < 1e-9
  expect (site.log[1].entry.place - vec3(20.5, -2.0 - 1200.0.sqrt(), -20.95)).length() < 1e-9
}

test "a mistake in the log is named" {
  sound = samples.rock_entry("P1", "Granite", 20.0)
  expect log_complaint([sound, sound.replace("P1", "p1")]) == `log[1]: "p1" is listed twice`
  expect log_complaint([sound.replace("Granite", "Clay")]) == `log[0] (P1): "Clay" isn't in rocks`
  expect log_complaint([sound.replace("20", "200.5")])
    == "log[0] (P1): the chainage must be from 0 to 200"
  expect log_complaint([samples.rock_entry("P1", "Granite", 20.0, samples.hole(5.0, rise: 91.0))])
    == "line 20: log[0].hole.rise: must be from -90 to 90 degrees"
}

test "an entry may leave out only its offsets and its whole hole" {
  entry = samples.rock_entry("P1", "Granite", 20.0, `, "right": 1, "up": 1` + samples.hole(5.0))
  optional = omissions(json.parse(entry).tree(), "")
    .filter(((_, less)) => log_complaint([less.json()]) == "accepted")
  expect optional.map(((field, _)) => field) == ["/right", "/up", "/hole"]
}

test "an entry has either a rock, or a known boundary and its uncertainty" {
  sound = samples.find("P1", "F1", 150.0, 2.0)
  expect log_complaint([sound]) == "accepted"
  expect log_complaint([sound.replace(`, "uncertainty": 2`, "")])
    == "log[0] (P1): needs an uncertainty, since it has a boundary"
  expect log_complaint([sound.replace(`"boundary": "F1"`, `"rock": "Gouge"`)])
    == "log[0] (P1): has a rock, so it can't have an uncertainty"
  expect log_complaint([
    sound.replace(`"boundary": "F1",`, each("", `"boundary": "F1", "rock": "Gouge",`)),
  ]) == "log[0] (P1): needs a rock or a boundary, but not both"
  expect log_complaint([sound.replace("F1", "Base of Schist")])
    == `log[0] (P1): "Base of Schist" isn't a fault, or "Base of" a layer that has one`
}

test "`confirmed` is true or false, and never null" {
  value = each(`"no"`, `"false"`, "0", "1", "null", "[]", `{}`)
  expect log_complaint([samples.find("Night 1", "F1", 150.0, 2.0, ", \"confirmed\": {value}")])
    == `log[0] (Night 1): "confirmed" must be true or false`
}

test "a rock can't have `confirmed`, whatever its value" {
  value = each("true", "false", "null", `"no"`)
  expect log_complaint([samples.rock_entry("Face 80", "Schist", 80.0, ", \"confirmed\": {value}")])
    == `log[0] (Face 80): has a rock, so it can't have "confirmed"`
}

test "an unconfirmed find still needs all its fields, and a name of its own" {
  sound = samples.find("P1", "F1", 150.0, 2.0, samples.unconfirmed)
  optional = omissions(json.parse(sound).tree(), "")
    .filter(((_, less)) => log_complaint([less.json()]) == "accepted")
  expect optional.map(((field, _)) => field) == ["/confirmed"]
  expect log_complaint([samples.find("p1", "F1", 150.0, 2.0), sound])
    == `log[1]: "P1" is listed twice`
  expect log_complaint([sound.replace("F1", "F2")])
    == `log[0] (P1): "F2" isn't a fault, or "Base of" a layer that has one`
  expect log_complaint([sound.replace("150", "201")])
    == "log[0] (P1): the chainage must be from 0 to 200"
}
