// Compares the forecast with a plain model, which finds the rock at one place by undoing each fault
// in turn. The model calls none of the program's geometry, and reaches the program only as JSON.
import random { Rng }
import vectors { Vec3, vec3 }
import ./crossings
import ./forecast
import ./geology { Boundary }
import ./site { Invalid, Site }

const length = 40
const bore_radius = 4.0

type Place = Vec3<F64>

// A fault or a layer's base. The same record holds how far each of these may be off.
data Surface {
  point: Place = Vec3.zero(),
  shift: F64 = 0.0,
  dip: F64 = 0.0,
  direction: F64 = 0.0,
  rake: F64 = 0.0,
  slip: F64 = 0.0,
  width: F64 = 0.0,
}

fn Surface.strike(self) -> Place {
  vec3(-@direction.to_radians().cos(), @direction.to_radians().sin(), 0.0)
}

fn Surface.down_dip(self) -> Place {
  (dip, direction) = (@dip.to_radians(), @direction.to_radians())
  vec3(dip.cos() * direction.sin(), dip.cos() * direction.cos(), -dip.sin())
}

fn Surface.movement(self) -> Place {
  (@strike() * @rake.to_radians().cos() - @down_dip() * @rake.to_radians().sin()) * @slip
}

// The faults come first. Each surface's rock has its number, and the basement has the next.
// `moved_by` lists the faults that have moved each surface's point.
data Mountain {
  surfaces: List<Surface>,
  faults: Int,
  moved_by: List<List<Int>>,
  has_point_on_fault: Bool = false,
}

// How far above a surface a place is, once the younger faults have been undone.
fn Mountain.height(self, index: Int, restored: Place) -> F64 {
  surface = @surfaces[index]
  var origin = surface.point
  for younger in @moved_by[index] { origin = origin - @surfaces[younger].movement() }
  surface.down_dip().cross(surface.strike()).dot(restored - origin) - surface.shift
}

fn Mountain.add(edit self, surface: Surface) {
  var restored = surface.point, moved_by = List<Int>()
  for index in 0..min(@faults, @surfaces.size) {
    height = @height(index, restored)
    if height.abs() < 0.001 { @has_point_on_fault = true }
    if height < 0.0 { continue }
    restored = restored - @surfaces[index].movement()
    moved_by.push(index)
  }

  @surfaces.push(surface)
  @moved_by.push(moved_by)
}

fn Mountain.of(surfaces: [Surface], faults: Int) -> Mountain {
  var mountain = Mountain { surfaces: [], faults, moved_by: [] }
  for surface in surfaces { mountain.add(surface) }
  mountain
}

fn Mountain.rock_at(self, place: Place) -> Int {
  var restored = place
  for index, surface in @surfaces {
    height = @height(index, restored)
    if height.abs() < surface.width / 2.0 or (index >= @faults and height > 0.0) { return index }
    if height > 0.0 { restored = restored - surface.movement() }
  }

  @surfaces.size
}

// The tunnel is one climbing arc that starts northward, at Swiss grid coordinates. It turns left if
// the radius is negative.
data Case {
  radius: F64,
  grade: F64,
  described: Mountain,
  limits: List<Surface>,
  demands: List<Int>,
}

const portal: Place = vec3(2_700_000.0, 1_170_000.0, 900.0)

fn Case.place(self, chainage: F64, right: F64, above: F64) -> Place {
  (angle, arm) = (chainage / @radius, @radius - right)
  portal + vec3(@radius - arm * angle.cos(), arm * angle.sin(), chainage * @grade / 100.0 + above)
}

// Any place in a meter, and often one at its edge. It keeps 5 mm from the wall, since the program
// takes each meter as straight.
fn Case.any_place(self, meter: Int, edit rng: Rng) -> Place {
  (reach, angle) = (between(edit rng, 0.0, bore_radius - 0.005), rng.float() * 6.3)
  @place(F64(meter) + between(edit rng, 0.001, 0.999), reach * angle.cos(), reach * angle.sin())
}

// Gives the ends half of the time, since mistakes are likeliest there.
fn between(edit rng: Rng, low: F64, high: F64) -> F64 {
  match rng.below(4) {
    0 => low
    1 => high
    else => low + (high - low) * rng.float()
  }
}

fn any_case(edit rng: Rng) -> Case {
  var case = Case {
    radius: between(edit rng, 40.0, 2000.0) * if rng.below(2) == 0 { 1.0 } else { -1.0 },
    grade: between(edit rng, -12.0, 12.0),
    described: Mountain {
      surfaces: [],
      faults: [0, 1, 1, 2, 2, 3, 3, 9][rng.below(8)],
      moved_by: [],
    },
    limits: [],
    demands: [0],
  }

  for index in 0..case.described.faults + 1 + rng.below(3) {
    var surface = Surface {
      point: case.place(rng.float() * F64(length), rng.float() * 30.0 - 15.0, rng.float() * 9.0),
      dip: between(edit rng, 0.0, 90.0),
      direction: between(edit rng, 0.0, 360.0),
    }

    var limit = Surface { shift: between(edit rng, 0.0, 4.0), dip: between(edit rng, 0.0, 8.0) }
    if index < case.described.faults {
      surface.rake = between(edit rng, -180.0, 180.0)
      surface.slip = between(edit rng, 0.0, 25.0)
      limit.slip = between(edit rng, 0.0, 5.0)
      surface.width = between(edit rng, 0.0, 6.0).floor()
      if surface.width > 0.0 { limit.width = between(edit rng, 0.0, 4.0) }
    }

    case.described.add(surface)
    case.limits.push(limit)
    case.demands.push(index + 1)
  }

  rng.shuffle(edit case.demands)
  case
}

// Gathers the points within a few meters, so that many may be on either side of a fault. It also
// makes most estimates exact, since wide margins would hide a plane that's put in the wrong place.
fn Case.cluster(edit self, edit rng: Rng) {
  var surfaces = List<Surface>()
  for index, surface in @described.surfaces {
    point = @place(18.0 + rng.float() * 4.0, rng.float() * 4.0, rng.float() * 4.0)
    surfaces.push(Surface { ..surface, point })
    edit limit = @limits[index]
    if rng.below(4) > 0 { limit = Surface { shift: limit.shift } }
    if rng.below(3) == 0 { limit.shift = 0.0 }
  }

  @described = Mountain.of(surfaces, @described.faults)
}

// A mountain that the description allows. Its own faults decide which wall each point is in.
fn Case.any_truth(self, edit rng: Rng) -> Mountain {
  var surfaces = List<Surface>()
  for index, limit in @limits {
    var surface = @described.surfaces[index]
    surface.shift = between(edit rng, -limit.shift, limit.shift)
    surface.slip += between(edit rng, -limit.slip, limit.slip)
    surface.width += between(edit rng, -limit.width, limit.width)
    tilt = between(edit rng, -limit.dip, limit.dip)
    if rng.below(2) == 0 { surface.dip += tilt } else { surface.direction += tilt }
    surfaces.push(surface)
  }

  Mountain.of(surfaces, @described.faults)
}

fn object(members: [(Text, Text)]) -> Text {
  "\{" + members.map(((name, value)) => "\"{name}\": {value}").join(", ") + "}"
}

fn coordinates(place: Place) -> List<(Text, Text)> {
  [("east", "{place.x}"), ("north", "{place.y}"), ("elevation", "{place.z}")]
}

fn name(number: Int) -> Text { "\"N{number}\"" }

fn Case.json(self) -> Text {
  var faults = List<Text>(), layers = List<Text>()
  for index, surface in @described.surfaces {
    limit = @limits[index]
    plane = object([
      ("point", object(coordinates(surface.point))),
      ("dip", "{surface.dip}"),
      ("dip_direction", "{surface.direction}"),
      ("uncertainty", "{limit.shift}"),
      ("angle_uncertainty", "{limit.dip}"),
    ])
    if index >= @described.faults {
      layers.push(object([("rock", name(index)), ("base", plane)]))
      continue
    }

    slip = object([
      ("distance", "{surface.slip}"),
      ("rake", "{surface.rake}"),
      ("uncertainty", "{limit.slip}"),
    ])
    zone = object([
      ("rock", name(index)),
      ("width", "{surface.width}"),
      ("uncertainty", "{limit.width}"),
    ])
    faults.push(object([
      ("name", name(index)),
      ("plane", plane),
      ("slip", slip),
      ("zone", if surface.width > 0.0 { zone } else { "null" }),
    ]))
  }

  layers.push(object([("rock", name(@limits.size))]))
  turn = if @radius > 0.0 { `"right"` } else { `"left"` }
  leg = object([
    ("kind", `"arc"`),
    ("length", "{length}"),
    ("grade", "{@grade}"),
    ("turn", turn),
    ("radius", "{@radius.abs()}"),
  ])
  start = object(coordinates(portal) + [("azimuth", "0")])
  classes = @demands.map(demand => object([("name", name(demand)), ("demand", "{demand}")]))
  rocks = List.filled_by(@demands.size, id => object([
    ("name", name(id)),
    ("support_class", name(@demands[id])),
  ]))
  object([
    ("name", `"Model"`),
    ("profile", object([("shape", `"circle"`), ("diameter", "{2.0 * bore_radius}")])),
    ("route", object([("start", start), ("legs", "[{leg}]")])),
    ("support_classes", "[{classes.join(",")}]"),
    ("rocks", "[{rocks.join(",")}]"),
    ("layers", "[{layers.join(",")}]"),
    ("faults", "[{faults.join(",")}]"),
  ])
}

// None if the description is one that has to be refused, and is.
fn Case.site(self) -> Site? {
  if not @described.has_point_on_fault { return Site.read(@json()) }
  expect Site.read(@json()) fails Invalid { .. }
  none
}

test "a point that falls on a fault by chance is refused" {
  var rng = random.new(2528531309)
  expect any_case(edit rng).site() is none
}

test "no mountain that the description allows holds a surprise" (seed: u32, is_clustered: Bool) {
  var rng = random.new(seed), case = any_case(edit rng)
  if is_clustered { case.cluster(edit rng) }
  truths = List.filled_by(12, _ => case.any_truth(edit rng))
  site = case.site() else return
  for row in forecast.distance_table(site) {
    for meter in row.from..row.to {
      for _ in 0..8 {
        place = case.any_place(meter, edit rng)
        expect row.outlook.expected.has(case.described.rock_at(place))
        for truth in truths {
          met = truth.rock_at(place)
          expect row.outlook.names(met) and case.demands[met] <= row.outlook.support.demand
        }
      }
    }
  }
}

test "a rock that's expected is really there" (seed: u32) {
  var rng = random.new(seed)
  case = any_case(edit rng)
  site = case.site() else return
  for meter in 0..length {
    for piece in forecast.pieces_at(site, meter, :expected) {
      corners = piece.solid.corners()
      var middle = portal
      for corner in corners { middle = middle + (corner - portal) / F64(corners.size) }
      expect case.described.rock_at(middle) == piece.rock
      expect (middle - case.place(F64(meter) + 0.5, 0.0, 0.0)).length() < bore_radius + 0.11
    }
  }
}

// A boundary that the straight line between two places passes through, if there's any.
fn Mountain.boundary_between(self, a: Place, b: Place) -> Boundary? {
  var undone: Place = Vec3.zero()
  for index, surface in @surfaces {
    (first, second) = (@height(index, a - undone), @height(index, b - undone))
    if first * second < 0.0 or min(first.abs(), second.abs()) < surface.width / 2.0 {
      return if index < @faults { :fault(index) } else { :base(index - @faults) }
    }

    if first > 0.0 and index >= @faults { return none }
    if first > 0.0 { undone = undone + surface.movement() }
  }

  none
}

test "a boundary is met only where it's listed" (seed: u32, is_clustered: Bool) {
  var rng = random.new(seed), case = any_case(edit rng)
  if is_clustered { case.cluster(edit rng) }
  site = case.site() else return
  listed = crossings.find(site)
  truths = List.filled_by(12, _ => case.any_truth(edit rng))
  for meter in 0..length {
    for _ in 0..6 {
      a = case.any_place(meter, edit rng)
      b = case.any_place(meter, edit rng)
      if case.described.boundary_between(a, b) is some(met) {
        expect listed.any(crossing => {
          run = crossing.expected else return false
          crossing.boundary == met and run.enters.chainage - 1.0 < F64(meter) < run.leaves.chainage
        })
      }

      for met in truths.filter_map(truth => truth.boundary_between(a, b)) {
        expect listed.any(
          crossing => crossing.boundary == met and crossing.earliest <= meter < crossing.latest
        )
      }
    }
  }
}
