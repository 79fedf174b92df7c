// Sites that several modules' tests share, and the pieces of JSON that they're written with.
import ./site { Site }
import ./units { Vector }

pub const hochjoch_json: Str = embed "../examples/hochjoch.json"

pub fn hochjoch() -> Site { Site.read(hochjoch_json) }

// A level bore, 10 m across, that runs 200 m north from the origin. The layers and the faults are
// the items of JSON lists.
pub fn straight_json(layers: Str, faults: Str = "") -> Text {
  """
    \{
      "name": "Test drive",
      "profile": \{ "shape": "circle", "diameter": 10 },
      "route": \{
        "start": \{ "east": 0, "north": 0, "elevation": 0, "azimuth": 0 },
        "legs": [\{ "kind": "straight", "length": 200 }]
      },
      "support_classes": [
        \{ "name": "heavy", "demand": 9, "measures": "Steel arches" },
        \{ "name": "light", "demand": 1 },
        \{ "name": "medium", "demand": 5 }
      ],
      "rocks": [
        \{ "name": "Granite", "support_class": "light" },
        \{ "name": "Gouge", "support_class": "heavy" },
        \{ "name": "Schist", "support_class": "medium" }
      ],
      "layers": [{layers}],
      "faults": [{faults}]
    }
    """
}

pub fn straight(layers: Str, faults: Str = "") -> Site { Site.read(straight_json(layers, faults)) }

pub fn object(members: [(Text, Text)]) -> Text {
  "\{" + members.map(((name, value)) => "\"{name}\": {value}").join(", ") + "}"
}

pub fn coordinates(place: Vector) -> List<(Text, Text)> {
  [("east", "{place.x}"), ("north", "{place.y}"), ("elevation", "{place.z}")]
}

// `position` is the plane's point or its chainage.
fn plane(
  position: (Text, Text),
  dip: F64,
  dip_direction: F64,
  uncertainty: F64,
  tilt: F64,
) -> Text {
  object([
    position,
    ("dip", "{dip}"),
    ("dip_direction", "{dip_direction}"),
    ("uncertainty", "{uncertainty}"),
    ("angle_uncertainty", "{tilt}"),
  ])
}

// Unless told otherwise, it dips toward the straight bore's portal, so its upper side comes first.
// At a dip of 45, it's then met a meter later for each meter that it's dropped.
pub fn plane_at(
  chainage: F64,
  dip: F64,
  uncertainty: F64 = 0.0,
  tilt: F64 = 0.0,
  dip_direction: F64 = 180.0,
) -> Text {
  plane(("chainage", "{chainage}"), dip, dip_direction, uncertainty, tilt)
}

pub fn plane_through(
  point: Vector,
  dip: F64,
  uncertainty: F64 = 0.0,
  tilt: F64 = 0.0,
  dip_direction: F64 = 180.0,
) -> Text {
  plane(("point", object(coordinates(point))), dip, dip_direction, uncertainty, tilt)
}

pub fn layer(rock: Str, base: Str, more: Str = "") -> Text {
  "\{ \"rock\": \"{rock}\", \"base\": {base}{more} }"
}

// `more` has the fault's slip and its zone, each after a comma.
pub fn fault(name: Str, its_plane: Str, more: Str = "") -> Text {
  "\{ \"name\": \"{name}\", \"plane\": {its_plane}{more} }"
}

// A fault that crosses the straight bore square. Its hanging wall is the far side.
pub fn upright_fault(name: Str, chainage: F64, uncertainty: F64, more: Str = "") -> Text {
  fault(name, plane_at(chainage, 90.0, uncertainty, dip_direction: 0.0), more)
}

// The hanging wall is dropped.
pub fn normal_slip(distance: F64, uncertainty: F64 = 0.0) -> Text {
  ", \"slip\": \{ \"distance\": {distance}, \"rake\": -90, \"uncertainty\": {uncertainty} }"
}

pub fn gouge_zone(width: F64) -> Text {
  ", \"zone\": \{ \"rock\": \"Gouge\", \"width\": {width}, \"uncertainty\": 0 }"
}

pub fn granite_over_schist_json(base: Str, faults: [Text] = []) -> Text {
  straight_json(layer("Granite", base) + `, { "rock": "Schist" }`, faults.join(", "))
}

pub fn granite_over_schist(base: Str, faults: [Text] = [], log: [Text] = []) -> Site {
  Site.read(with_log(granite_over_schist_json(base, faults), log))
}

// A description, with a log of these entries.
pub fn with_log(description: Str, entries: [Text]) -> Text {
  "{description.trim_end().trim_suffix("}")}, \"log\": [{entries.join(", ")}] }"
}

// `more` has any other fields of the place, each after a comma.
pub fn rock_entry(name: Str, rock: Str, chainage: F64, more: Str = "") -> Text {
  "\{ \"name\": \"{name}\", \"rock\": \"{rock}\", \"chainage\": {chainage}{more} }"
}

pub fn find(name: Str, boundary: Str, chainage: F64, uncertainty: F64, more: Str = "") -> Text {
  "\{ \"name\": \"{name}\", \"boundary\": \"{boundary}\", \"chainage\": {chainage}, "
    + "\"uncertainty\": {uncertainty}{more} }"
}

pub const unconfirmed = `, "confirmed": false`

pub fn hole(depth: F64, azimuth: F64 = 0.0, rise: F64 = 0.0) -> Text {
  ", \"hole\": \{ \"depth\": {depth}, \"azimuth\": {azimuth}, \"rise\": {rise} }"
}

// Schist rises through the granite around 60 m, and a zone of gouge crosses the bore at 150 m.
pub fn faulted_json() -> Text {
  granite_over_schist_json(plane_at(60.0, 45.0, 2.0), [
    upright_fault("F1", 150.0, 5.0, gouge_zone(4.0)),
  ])
}

// That site, with a log of these entries.
pub fn logged(entries: [Text]) -> Site { Site.read(with_log(faulted_json(), entries)) }
