// A plain model of a random mountain, which finds the rock at one place by undoing each fault in
// turn. It calls none of the program's geometry, and reaches the program only as JSON.
import random { Rng }
import vectors { Vec3, vec3 }
import ./geology { Boundary }
import ./model_tunnel { Place, Tunnel, any_chainage, any_tunnel, between, length }
import ./samples { object, plane_at, plane_through }
import ./site { Invalid, Site }

// A fault or a layer's base. The same record holds how far each of these may be off. If there's a
// `chainage`, the description gives that in place of the point. `roll` is a tilt about the dip's
// line. `stray` leads from the point to where the surface was really found, which decides its
// block.
pub data Surface {
  point: Place = Vec3.zero(),
  stray: Place = Vec3.zero(),
  chainage: F64? = none,
  is_overturned: Bool = false,
  shift: F64 = 0.0,
  dip: F64 = 0.0,
  direction: F64 = 0.0,
  roll: F64 = 0.0,
  rake: F64 = 0.0,
  slip: F64 = 0.0,
  width: F64 = 0.0,
}

pub fn Surface.strike(self) -> Place {
  level = vec3(-@direction.to_radians().cos(), @direction.to_radians().sin(), 0.0)
  level * @roll.to_radians().cos() + @down_dip().cross(level) * @roll.to_radians().sin()
}

fn Surface.down_dip(self) -> Place {
  (dip, direction) = (@dip.to_radians(), @direction.to_radians())
  vec3(dip.cos() * direction.sin(), dip.cos() * direction.cos(), -dip.sin())
}

pub fn Surface.normal(self) -> Place {
  @down_dip().cross(@strike()) * if @is_overturned { -1.0 } else { 1.0 }
}

pub fn Surface.movement(self) -> Place {
  (@strike() * @rake.to_radians().cos() - @down_dip() * @rake.to_radians().sin()) * @slip
}

// The surface tilted by `tilt` degrees, in a direction that's `toward` radians from its dip. It
// keeps its rake, from its new strike. Past upright, its dip goes on beyond 90 degrees.
pub fn Surface.tilted(self, tilt: F64, toward: F64) -> Surface {
  lean = @down_dip() * toward.cos() + @strike() * toward.sin()
  upper = @down_dip().cross(@strike()) * tilt.to_radians().cos() + lean * tilt.to_radians().sin()
  Surface {
    ..self,
    dip: upper.x.hypot(upper.y).atan2(upper.z).to_degrees(),
    direction: upper.x.atan2(upper.y).to_degrees(),
  }
}

// The faults come first. Each surface's rock has its number, and the basement has the next.
// `moved_by` lists the faults that have moved each surface's point.
pub data Mountain {
  surfaces: List<Surface>,
  faults: Int,
  moved_by: List<List<Int>>,
  has_point_on_fault: Bool = false,
}

// How far above a surface a place is, once the younger faults have been undone.
fn Mountain.height(self, index: Int, restored: Place) -> F64 {
  surface = @surfaces[index]
  var origin = surface.point
  for younger in @moved_by[index] { origin = origin - @surfaces[younger].movement() }
  surface.normal().dot(restored - origin) - surface.shift
}

fn Mountain.add(edit self, surface: Surface) {
  var restored = surface.point + surface.stray, moved_by = List<Int>()
  for index in 0..min(@faults, @surfaces.size) {
    height = @height(index, restored)
    if height.abs() < 0.001 { @has_point_on_fault = true }
    if height < 0.0 { continue }
    restored = restored - @surfaces[index].movement()
    moved_by.push(index)
  }

  @surfaces.push(surface)
  @moved_by.push(moved_by)
}

pub fn Mountain.of(surfaces: [Surface], faults: Int) -> Mountain {
  var mountain = Mountain { surfaces: [], faults, moved_by: [] }
  for surface in surfaces { mountain.add(surface) }
  mountain
}

// The nearest point to a place that's on a surface, unless a younger fault lies between them.
pub fn Mountain.foot_on(self, index: Int, place: Place) -> Place? {
  undone = @moved_at(index, place)
  foot = place - @surfaces[index].normal() * @height(index, place - undone)
  if @moved_at(index, foot) == undone { foot } else { none }
}

// Whether a surface is a base that can't be seen at a place, since an earlier layer is there.
pub fn Mountain.hides(self, index: Int, place: Place) -> Bool {
  for earlier in @faults..max(index, @faults) {
    if @height(earlier, place - @moved_at(earlier, place)) > 0.0 { return true }
  }

  false
}

// How far the faults that displace a surface have moved the rock at a place.
fn Mountain.moved_at(self, index: Int, place: Place) -> Place {
  var moved: Place = Vec3.zero()
  for younger in 0..min(index, @faults) {
    if @height(younger, place - moved) > 0.0 { moved = moved + @surfaces[younger].movement() }
  }

  moved
}

pub fn Mountain.rock_at(self, place: Place) -> Int {
  var restored = place
  for index, surface in @surfaces {
    height = @height(index, restored)
    if height.abs() < surface.width / 2.0 or (index >= @faults and height > 0.0) { return index }
    if height > 0.0 { restored = restored - surface.movement() }
  }

  @surfaces.size
}

pub fn Mountain.boundary(self, index: Int) -> Boundary {
  if index < @faults { :fault(index) } else { :base(index - @faults) }
}

// A boundary that the straight line between two places passes through, if there's any.
pub fn Mountain.boundary_between(self, a: Place, b: Place) -> Boundary? {
  var undone: Place = Vec3.zero()
  for index, surface in @surfaces {
    (first, second) = (@height(index, a - undone), @height(index, b - undone))
    if first * second < 0.0 or min(first.abs(), second.abs()) < surface.width / 2.0 {
      return @boundary(index)
    }

    if first > 0.0 and index >= @faults { return none }
    if first > 0.0 { undone = undone + surface.movement() }
  }

  none
}

pub data Case { tunnel: Tunnel, described: Mountain, limits: List<Surface>, demands: List<Int> }

fn Surface.fix_at(edit self, tunnel: Tunnel, chainage: F64) {
  @chainage = chainage
  @point = tunnel.place(chainage, 0.0, 0.0)
}

pub fn any_case(edit rng: Rng, most_faults: Int = 9, is_straight: Bool = false) -> Case {
  var case = Case {
    tunnel: any_tunnel(edit rng, is_straight),
    described: Mountain {
      surfaces: [],
      faults: [0, 1, 1, 2, 2, 3, 3, most_faults][rng.below(8)],
      moved_by: [],
    },
    limits: [],
    demands: [0],
  }

  for index in 0..case.described.faults + 1 + rng.below(3) {
    chainage = F64(case.tunnel.start) + rng.float() * F64(length)
    var surface = Surface {
      point: case.tunnel.place(chainage, rng.float() * 30.0 - 15.0, rng.float() * 9.0),
      dip: between(edit rng, 0.0, 90.0),
      direction: between(edit rng, 0.0, 360.0),
    }

    if rng.below(3) == 0 {
      surface.fix_at(case.tunnel, any_chainage(case.tunnel, edit rng))
    }

    most_tilt = if rng.below(8) == 0 { 30.0 } else { 8.0 }
    var limit = Surface {
      shift: between(edit rng, 0.0, 4.0),
      dip: between(edit rng, 0.0, most_tilt),
    }

    if index < case.described.faults {
      surface.rake = between(edit rng, -180.0, 180.0)
      surface.slip = between(edit rng, 0.0, 25.0)
      limit.slip = between(edit rng, 0.0, 5.0)
      surface.width = between(edit rng, 0.0, 6.0).floor()
      if surface.width > 0.0 { limit.width = between(edit rng, 0.0, 4.0) }
    } else {
      surface.is_overturned = rng.below(3) == 0
    }

    case.described.add(surface)
    case.limits.push(limit)
    case.demands.push(index + 1)
  }

  rng.shuffle(edit case.demands)
  case
}

// More than six faults in doubt may name more rocks.
pub fn any_bounded_case(is_clustered: Bool, edit rng: Rng) -> Case {
  var case = any_case(edit rng, most_faults: 4 + rng.below(3))
  if is_clustered { case.cluster(edit rng) }
  case
}

// Gathers the points within a few meters, so that many may be on either side of a fault. It also
// makes most estimates exact, since wide margins would hide a plane that's put in the wrong place.
pub fn Case.cluster(edit self, edit rng: Rng) {
  var surfaces = List<Surface>()
  for index, surface in @described.surfaces {
    chainage = F64(@tunnel.start) + 18.0 + rng.float() * 4.0
    point = @tunnel.place(chainage, rng.float() * 4.0, rng.float() * 4.0)
    var moved = Surface { ..surface, point }
    if surface.chainage is not none { moved.fix_at(@tunnel, chainage) }
    surfaces.push(moved)
    edit limit = @limits[index]
    if rng.below(4) > 0 { limit = Surface { shift: limit.shift } }
    if rng.below(3) == 0 { limit.shift = 0.0 }
  }

  @described = Mountain.of(surfaces, @described.faults)
}

// Stands one surface upright along the axis of a straight tunnel, facing either way. Returns it.
pub fn Case.lay_one_along_axis(edit self, edit rng: Rng) -> Boundary {
  var surfaces = @described.surfaces
  index = rng.below(surfaces.size)
  edit surface = surfaces[index]
  surface.fix_at(@tunnel, any_chainage(@tunnel, edit rng))
  facing = @tunnel.place(F64(@tunnel.start), if rng.below(2) == 0 { 1.0 } else { -1.0 }, 0.0)
    - @tunnel.place(F64(@tunnel.start), 0.0, 0.0)
  surface.shift = -1e-5  // The axis counts as above it, whatever the rounding.
  surface.dip = 90.0
  surface.direction = (facing.x.atan2(facing.y).to_degrees() + 360.0) % 360.0
  @described = Mountain.of(surfaces, @described.faults)
  @described.boundary(index)
}

// A mountain that the description allows. Each point is anywhere within its plane's uncertainty,
// and the mountain's own faults decide which wall it's in.
pub fn Case.any_truth(self, edit rng: Rng) -> Mountain {
  var surfaces = List<Surface>()
  for index, limit in @limits {
    var surface = @described.surfaces[index]
    surface.shift = between(edit rng, -limit.shift, limit.shift)
    surface.slip += between(edit rng, -limit.slip, limit.slip)
    surface.width += between(edit rng, -limit.width, limit.width)
    tilt = between(edit rng, -limit.dip, limit.dip)
    match rng.below(6) {
      _ if limit.dip == 0.0 => {}  // Even a flat fault then keeps its dip direction.
      0 => surface.dip += tilt
      1 => surface.direction += tilt
      2 if surface.dip <= limit.dip => {
        surface.dip = 0.0
        surface.direction = rng.float() * 360.0
      }
      2 | 3 => surface = surface.tilted(tilt, rng.float() * 6.3)
      else => {
        toward = rng.float() * 6.3
        surface.dip += tilt * toward.cos()
        surface.roll = tilt * toward.sin()
      }
    }

    // Often square to an earlier surface, which is the shortest way across a fault.
    way = if index > 0 and rng.below(2) == 0 {
      surfaces[rng.below(index)].normal()
    } else {
      Surface { dip: rng.float() * 180.0, direction: rng.float() * 360.0 }.normal()
    }

    surface.stray = way * between(edit rng, -limit.shift, limit.shift)
    surfaces.push(surface)
  }

  Mountain.of(surfaces, @described.faults)
}

fn name(number: Int) -> Text { "\"N{number}\"" }

pub fn Surface.plane_json(self, limit: Surface = Surface {}) -> Text {
  match @chainage {
    some(chainage) => plane_at(chainage, @dip, limit.shift, limit.dip, @direction)
    none => plane_through(@point, @dip, limit.shift, limit.dip, @direction)
  }
}

pub fn Case.json(self) -> Text {
  var faults = List<Text>(), layers = List<Text>()
  for index, surface in @described.surfaces {
    limit = @limits[index]
    plane = surface.plane_json(limit)
    if index >= @described.faults {
      layers.push(object([
        ("rock", name(index)),
        ("base", plane),
        ("overturned", "{surface.is_overturned}"),
      ]))
      continue
    }

    slip = object([
      ("distance", "{surface.slip}"),
      ("rake", "{surface.rake}"),
      ("uncertainty", "{limit.slip}"),
    ])
    zone = object([
      ("rock", name(index)),
      ("width", "{surface.width}"),
      ("uncertainty", "{limit.width}"),
    ])
    faults.push(object([
      ("name", name(index)),
      ("plane", plane),
      ("slip", slip),
      ("zone", if surface.width > 0.0 { zone } else { "null" }),
    ]))
  }

  layers.push(object([("rock", name(@limits.size))]))
  classes = @demands.map(demand => object([("name", name(demand)), ("demand", "{demand}")]))
  rocks = List.filled_by(@demands.size, id => object([
    ("name", name(id)),
    ("support_class", name(@demands[id])),
  ]))
  object([
    ("name", `"Model"`),
    ("profile", @tunnel.profile_json()),
    ("route", @tunnel.route_json()),
    ("support_classes", "[{classes.join(",")}]"),
    ("rocks", "[{rocks.join(",")}]"),
    ("layers", "[{layers.join(",")}]"),
    ("faults", "[{faults.join(",")}]"),
  ])
}

// None if the description is one that has to be refused, and is.
pub fn Case.site(self) -> Site? {
  if not @described.has_point_on_fault { return Site.read(@json()) }
  expect Site.read(@json()) fails Invalid { .. }
  none
}
