// How far a fault's uncertain tilt may take what the fault displaces.
import ./forecast { distance_table }
import ./listing
import ./samples { find, rock_entry }
import ./site { Site }

// The bore is 600 m long, and in the thrust's hanging wall. The base is known in its footwall.
fn thrust_json(dip: F64, dip_direction: F64, tilt: F64) -> Text {
  layers =
    `{ "rock": "Granite", "base": { "point": { "east": 0, "north": 300, "elevation": -200 }, `
      + `"dip": 90, "dip_direction": 180, "uncertainty": 1 } }, { "rock": "Schist" }`
  thrust = `{ "name": "Thrust", "slip": { "distance": 200, "rake": 90, "uncertainty": 1 }, `
    + `"plane": { "point": { "east": 0, "north": 300, "elevation": -100 }, "uncertainty": 1, `
    + "\"dip\": {dip}, \"dip_direction\": {dip_direction}, \"angle_uncertainty\": {tilt} } }"
  samples.straight_json(layers, thrust).replace(`"length": 200`, `"length": 600`)
}

fn lines(shown: listing.Listing) -> List<Text> { shown.lines.map(cells => cells.join("|")) }

test "a gently dipping thrust may keep its rake as it tilts" {
  rows = distance_table(Site.read(thrust_json(15.0, 90.0, 5.0)))
  expect 200 <= rows[0].to <= 234 and rows[1..].all(row => row.outlook.support.name == "medium")
}

test "what's met beyond a thrust that has kept its rake agrees" {
  description = thrust_json(15.0, 90.0, 5.0)
  rocks = [
    rock_entry("Face 199", "Schist", 199.0),
    rock_entry("Face 238", "Schist", 238.0),
    rock_entry("Face 362", "Granite", 362.0),
  ]
  expect lines(listing.log(Site.read(samples.with_log(description, rocks))))
    == ["Face 199|Schist||conflicts", "Face 238|Schist||agrees", "Face 362|Granite||agrees"]
  found = [find("Face 237", "Base of Granite", 237.0, 0.5)]
  expect lines(listing.log(Site.read(samples.with_log(description, found))))
    == ["Face 237|Base of Granite|63.0|agrees"]
}

// Dipping 88 toward 180 with that rake, the fault would lift the schist into the bore.
test "a fault that may lean past upright keeps its hanging wall" {
  site = samples.straight(
    `{ "rock": "Granite", "base": { "point": { "east": 0, "north": 20, "elevation": -20 }, `
      + `"dip": 0, "dip_direction": 0, "uncertainty": 1 } }, { "rock": "Schist" }`,
    `{ "name": "F", "slip": { "distance": 40, "rake": -90, "uncertainty": 0 }, "plane": `
      + `{ "chainage": 100, "dip": 88, "dip_direction": 0, "uncertainty": 1, "angle_uncertainty": 5 } }`,
  )
  expect lines(listing.distances(site, distance_table(site))) == ["0|200|200|light|Granite|"]
}
