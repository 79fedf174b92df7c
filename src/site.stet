// Reads a site's description, and refuses one that leaves anything to be guessed.
import json { Json }
import scan
import unicode
import vectors { vec3 }
import ./bore { Bore, Profile }
import ./fault { Fault, Rake, Slip, Zone }
import ./geology { Boundary, Geology, Layer }
import ./logbook { Checked, Entry, Met, Status }
import ./plane { AngleMargin, Dip, Margin, Plane, Tilt, upward_normal }
import ./rocks { Color, Hatching, Rock, RockId, SupportClass }
import ./route { Alignment, Route }
import ./units { Azimuth, Coordinate, Length, Vector, compass, up }

pub data Site {
  name: Text,
  bore: Bore,
  classes: List<SupportClass>,
  rocks: List<Rock>,
  geology: Geology,
  log: List<Checked>,
}

// What's wrong with a description, in words for its author.
pub data Invalid { message: Text }

type Line = Text
  where not it.char_list().any(c => c.is_unsafe_to_print()), "can't hold control characters"

type Name = Line where not it.is_blank(), "can't be blank"

data Description {
  name: Name,
  profile: Profile,
  route: Alignment,
  support_classes: List<ClassEntry>,
  rocks: List<RockEntry>,
  layers: List<LayerEntry>,
  faults: List<FaultEntry> = [],
  log: List<LogEntry> = [],
}

Description is Json

data ClassEntry { name: Name, demand: Int, measures: Line = "" }
data RockEntry { name: Name, support_class: Name, color: Color?, hatching: Hatching? }
data LayerEntry { rock: Name, name: Name?, base: PlaneEntry?, overturned: Bool = false }
data FaultEntry { name: Name, plane: PlaneEntry, slip: SlipEntry?, zone: ZoneEntry? }

// No `uncertainty` has a default, since one that was forgotten would pass for certainty.
data SlipEntry { distance: Margin, rake: Rake, uncertainty: Margin }
data ZoneEntry { rock: Name, width: Length, uncertainty: Margin }

data PlaneEntry {
  point: PointEntry?,
  chainage: F64?,
  dip: Dip,
  dip_direction: Azimuth,
  uncertainty: Margin,
  angle_uncertainty: AngleMargin = 0.0,
}

data PointEntry { east: Coordinate, north: Coordinate, elevation: Coordinate }

data LogEntry {
  name: Name,
  rock: Name?,
  boundary: Name?,
  uncertainty: Margin?,
  confirmed: json.Tree?,  // A `Bool?` would take null as left out, and so as true.
  chainage: F64,
  right: Coordinate = 0.0,
  up: Coordinate = 0.0,
  hole: HoleEntry?,
}

spec fn LogEntry.is_unconfirmed(self) -> Bool { @confirmed is some(:bool(false)) }

type Rise = F64 where -90.0 <= it <= 90.0, "must be from -90 to 90 degrees"

data HoleEntry { depth: Margin, azimuth: Azimuth, rise: Rise }

fn invalid(path: Str, reason: Str) -> Invalid { Invalid { message: "{path}: {reason}" } }

pub fn Site.read(source: Str) -> Site {
  described = json.decode_strict<Description>(source, accepts_non_finite: false) catch e {
    fail Invalid { message: explain(e, source) }
  }

  Site.of(described)
}

// Of several mistakes, the one that's named is the first that these steps come to.
fn Site.of(described: Description) -> Site {
  // The mountain is worked out from confirmed finds alone.
  claim if succeeds {
    any Geology.new(_, _, _, finds) returned made {
      identical(result.geology, made) and every find in finds {
        any entry in described.log { entry.name == find.name and not entry.is_unconfirmed() }
      }
    }
  }

  tunnel = Bore.new(described.route, described.profile) catch e { fail invalid("route", e.message) }
  classes = described.support_classes.map(entry => {
    SupportClass { name: entry.name, demand: entry.demand, measures: entry.measures }
  })

  reader = Reader {
    route: tunnel.route,
    rocks: Names.new("rocks", described.rocks.map(rock => rock.name)),
  }

  rocks = read_rocks(described.rocks, classes)
  faults = reader.faults(described.faults)
  (layers, basement) = reader.layers(described.layers)
  entries = reader.log(described.log, Boundaries.of(faults, layers))
  geology = Geology.new(faults, layers, basement, logbook.confirmed_finds(entries)) catch e {
    fail invalid(e.name, "its point is on the fault \"{e.fault}\", so give one in either wall")
  }

  Site {
    name: described.name,
    rocks,
    log: logbook.check(geology, entries),
    geology,
    classes: classes.sorted_by(class => class.demand),
    bore: tunnel,
  }
}

fn explain(problem: json.Error, source: Str) -> Text {
  reason = "{problem.reason}"
  in_field = if problem.path.is_empty() { reason } else { "{problem.path}: {reason}" }
  offset = problem.offset else return in_field
  line = "line {scan.position(source, offset).line}"

  // The library's reasons for a syntax error and for an unknown field already say where it is.
  if reason.contains(line) { reason } else { "{line}: {in_field}" }
}

// The names in one of the description's lists, with their positions.
type Names { list: Text, positions: Map<Text, Int> }

// Refuses a name that's listed twice.
fn Names.new(list: Str, names: [Name]) -> Names {
  claim if succeeds { points_into(result.positions, names) }

  var positions = Map<Text, Int>()
  for at, name in names {
    key = unicode.name_key(name)
    if positions.has(key) { fail invalid("{list}[{at}]", "\"{name}\" is listed twice") }
    positions[key] = at
  }

  Names { list, positions }
}

spec fn points_into(positions: Map<Text, Int>, names: [Name]) -> Bool {
  every key, at in positions { 0 <= at < names.size and unicode.name_key(names[at]) == key }
}

fn Names.find(self, name: Str, path: Str) -> Int {
  @positions.get(unicode.name_key(name)) else fail invalid(path, "\"{name}\" isn't in {@list}")
}

// For a list whose names aren't looked up by their positions.
fn refuse_repeated_names(list: Str, names: [Name]) { _ = Names.new(list, names) }

fn read_rocks(entries: [RockEntry], classes: [SupportClass]) -> List<Rock> {
  // Each rock gets the class that its entry names.
  claim if succeeds {
    result.size == entries.size and every at, rock in result {
      rock.name == entries[at].name
        and classes.has(rock.support)
        and unicode.name_key(rock.support.name) == unicode.name_key(entries[at].support_class)
    }
  }

  // "The most demanding" has just one answer.
  claim if succeeds {
    every later in 0..classes.size {
      every earlier in 0..later { classes[earlier].demand != classes[later].demand }
    }
  }

  names = Names.new("support_classes", classes.map(class => class.name))
  for at, class in classes {
    if classes[..at].first_where(other => other.demand == class.demand) is some(tied) {
      fail invalid("support_classes[{at}]", "has the same demand as \"{tied.name}\"")
    }
  }

  var found = List<Rock>()
  for at, entry in entries {
    invariant found.size == at

    class = names.find(entry.support_class, "rocks[{at}]")
    found.push(Rock {
      name: entry.name,
      support: classes[class],
      color: entry.color,
      hatching: entry.hatching,
    })
  }

  found
}

// What the entries for layers, faults and the log refer to.
type Reader { route: read Route, rocks: Names }

fn Reader.faults(self, entries: [FaultEntry]) -> List<Fault> {
  refuse_repeated_names("faults", entries.map(entry => entry.name))
  var faults = List<Fault>()
  for at, entry in entries { faults.push(@fault(entry, "faults[{at}]")) }
  faults
}

// The layers that have a base, and the rock of the last one, which doesn't.
fn Reader.layers(self, entries: [LayerEntry]) -> (List<Layer>, RockId) {
  basement = entries.last() else fail invalid("layers", "needs at least one layer")
  last = entries.size - 1
  if basement.base is not none {
    fail invalid("layers[{last}]", "has a base, so add a layer to say what lies beyond it")
  }

  var layers = List<Layer>()
  for at, entry in entries[..last] { layers.push(@layer(entry, "layers[{at}]")) }
  (layers, @rocks.find(basement.rock, "layers[{last}]"))
}

fn Reader.layer(self, entry: LayerEntry, path: Str) -> Layer {
  described = entry.base else fail invalid(path, "needs a base, since it isn't the last layer")
  var base = @plane(described, "{path}.base")
  if entry.overturned { base.normal = -base.normal }
  Layer { name: entry.name else entry.rock, rock: @rocks.find(entry.rock, path), base }
}

fn Reader.fault(self, entry: FaultEntry, path: Str) -> Fault {
  var found = Fault { name: entry.name, plane: @plane(entry.plane, "{path}.plane") }
  if entry.slip is some(slip) {
    PlaneEntry { dip, dip_direction, angle_uncertainty: tilt, .. } = entry.plane
    found.slip = Slip.new(dip, dip_direction, tilt, slip.rake, slip.distance, slip.uncertainty)
  }

  if entry.zone is some(zone) {
    rock = @rocks.find(zone.rock, "{path}.zone")
    found.zone = Zone { rock, width: zone.width, uncertainty: zone.uncertainty }
  }

  found
}

fn Reader.plane(self, entry: PlaneEntry, path: Str) -> Plane {
  point = match (entry.point, entry.chainage) {
    (some(place), none) => vec3(place.east, place.north, place.elevation)
    (none, some(chainage)) => @place(chainage, path)
    else => fail invalid(path, "needs a point or a chainage, but not both")
  }

  normal = upward_normal(entry.dip, entry.dip_direction)
  Plane { point, normal, uncertainty: entry.uncertainty, tilt: Tilt.of(entry.angle_uncertainty) }
}

fn Reader.place(self, chainage: F64, path: Str, right: F64 = 0.0, above: F64 = 0.0) -> Vector {
  @route.place(chainage, right, above)
    else fail invalid(path, "the chainage must be from {@route.start} to {@route.end}")
}

// The boundaries that each name fits. Two layers may have the same name.
type Boundaries { by_name: Map<Text, List<Boundary>> }

fn Boundaries.of(faults: [Fault], layers: [Layer]) -> Boundaries {
  var by_name = Map<Text, List<Boundary>>()
  for at, fault in faults {
    by_name.get_or_insert(unicode.name_key(fault.name), []).push(:fault(at))
  }

  for at, layer in layers {
    by_name.get_or_insert(unicode.name_key(layer.base_name()), []).push(:base(at))
  }

  Boundaries { by_name }
}

fn Boundaries.find(self, name: Str, path: Str) -> Boundary {
  fitting = @by_name.get(unicode.name_key(name))
    else fail invalid(path, "\"{name}\" isn't a fault, or \"Base of\" a layer that has one")
  [only] = fitting
    else fail invalid(path, "\"{name}\" fits several boundaries, so give each layer its own name")
  only
}

fn Reader.log(self, entries: [LogEntry], boundaries: Boundaries) -> List<Entry> {
  // No entry is dropped.
  claim if succeeds {
    result.size == entries.size and every at, entry in result { entry.name == entries[at].name }
  }

  // Just those that say `"confirmed": false` are unconfirmed.
  claim if succeeds {
    every at, entry in result {
      (entry.met is :find(_, _, :unconfirmed)) == entries[at].is_unconfirmed()
    }
  }

  refuse_repeated_names("log", entries.map(entry => entry.name))
  var found = List<Entry>()
  for at, entry in entries {
    invariant found.size == at

    path = "log[{at}] ({entry.name})"
    place = @entry_place(entry, path)
    met = @met(entry, boundaries, path)
    found.push(Entry { name: entry.name, place, met })
  }

  found
}

fn Reader.entry_place(self, entry: LogEntry, path: Str) -> Vector {
  start = @place(entry.chainage, path, entry.right, entry.up)
  hole = entry.hole else return start
  start + hole.direction() * hole.depth
}

fn Reader.met(self, entry: LogEntry, boundaries: Boundaries, path: Str) -> Met {
  claim if succeeds {
    (result is :find(_, _, :unconfirmed)) == entry.is_unconfirmed()
  }

  match (entry.rock, entry.boundary) {
    (some(rock), none) => {
      entry.refuse_fields_of_find(path)
      :rock(@rocks.find(rock, path))
    }
    (none, some(name)) => {
      uncertainty =
        entry.uncertainty else fail invalid(path, "needs an uncertainty, since it has a boundary")
      status = entry.status(path)
      :find(boundaries.find(name, path), uncertainty, status)
    }
    else => fail invalid(path, "needs a rock or a boundary, but not both")
  }
}

fn LogEntry.refuse_fields_of_find(self, path: Str) {
  if @confirmed is not none {
    fail invalid(path, "has a rock, so it can't have \"confirmed\"")
  }

  if @uncertainty is not none {
    fail invalid(path, "has a rock, so it can't have an uncertainty")
  }
}

fn LogEntry.status(self, path: Str) -> Status {
  match @confirmed {
    none | some(:bool(true)) => :confirmed
    some(:bool(false)) => :unconfirmed
    else => fail invalid(path, "\"confirmed\" must be true or false")
  }
}

fn HoleEntry.direction(self) -> Vector {
  compass(@azimuth.to_radians()) * @rise.to_radians().cos() + up * @rise.to_radians().sin()
}
