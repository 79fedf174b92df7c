import random
import vectors { vec3 }
import ./bore { Bore, Circle }
import ./fault { Rake, Slip, Zone }
import ./model { any_case }
import ./model_log { Logged, any_log_with_hidden_bases, any_true_log, logged_site }
import ./plane { Bands, Dip, Margin, Tilt, upward_normal }
import ./route { Alignment, Start, Straight }
import ./units { Azimuth }

// The stretch in which a rock is found, in a level bore that's 10 m across and runs 200 m north.
fn Geology.extent(self, rock: RockId, reading: Reading) -> (Int, Int)? {
  start = Start { east: 0.0, north: 0.0, elevation: 0.0, azimuth: 0.0 }
  alignment = Alignment { start, legs: [:straight(Straight { length: 200.0 })] }
  tunnel = Bore.new(alignment, :circle(Circle { diameter: 10.0 }))
  meters = List
    .filled_by(200, meter => meter)
    .filter(
      meter => @carve(tunnel.slices(meter)[0], reading).pieces.any(piece => piece.rock == rock)
    )
  (try meters.first(), (try meters.last()) + 1)
}

fn through(chainage: F64, dip: Dip, dip_direction: Azimuth) -> Plane {
  Plane { point: vec3(0.0, chainage, 0.0), normal: upward_normal(dip, dip_direction) }
}

// Each layer's rock is its number, and the basement has the next.
fn layered(bases: [Plane], faults: [Fault] = []) -> Geology {
  layers = List.filled_by(bases.size, rock => Layer { name: "", rock, base: bases[rock] })
  Geology.new(faults, layers, bases.size)
}

test "an upright boundary on a meter mark parts the rocks exactly there" {
  mountain = layered([through(100.0, 90.0, 180.0)])
  expect mountain.extent(0, each(Reading.all)) == (0, 100)
  expect mountain.extent(1, each(Reading.all)) == (100, 200)
}

test "a boundary at 45 degrees is in the bore for one diameter" {
  mountain = layered([through(100.0, 45.0, 0.0)])
  expect mountain.extent(1, :expected) == (0, 105) and mountain.extent(0, :expected) == (95, 200)
}

test "a seam that lies between two meter marks is found" {
  mountain = layered([through(50.3, 90.0, 180.0), through(50.31, 90.0, 180.0)])
  expect mountain.extent(1, :expected) == (50, 51)
}

test "an earlier layer cuts off a later one" {
  mountain = layered([through(120.0, 90.0, 180.0), through(80.0, 90.0, 180.0)])
  expect mountain.extent(1, :possible) is none and mountain.extent(2, :possible) == (120, 200)
}

test "uncertainty widens what's possible, and not what's expected" {
  mountain = layered([Plane { ..through(100.0, 90.0, 180.0), uncertainty: 7.0 }])
  expect mountain.extent(0, :possible) == (0, 107) and mountain.extent(1, :possible) == (93, 200)
  expect mountain.extent(0, :expected) == (0, 100)
}

test "an uncertain tilt grows with the distance from the known point" {
  outcrop = vec3(0.0, 100.0, 500.0)
  mountain = layered([Plane { ..through(0.0, 90.0, 180.0), point: outcrop, tilt: Tilt.of(3.0) }])

  // The floor is 505 m below the outcrop, and 505 m * tan 3 degrees is 26.5 m.
  expect mountain.extent(0, :possible) == (0, 127) and mountain.extent(1, :possible) == (73, 200)
}

fn level_at(elevation: F64, north: F64) -> Plane {
  Plane { point: vec3(0.0, north, elevation), normal: upward_normal(0.0, 0.0) }
}

// An upright fault across the bore, whose hanging wall is the far side.
fn cross_fault(chainage: F64, distance: Margin, rake: Rake, uncertainty: Margin = 0.0) -> Fault {
  slip = Slip.new(90.0, 0.0, 0.0, rake, distance, uncertainty)
  Fault { name: "F", plane: through(chainage, 90.0, 0.0), slip }
}

test "a normal fault drops the layer above into the bore, and a reverse fault lifts the one below" {
  bases = [level_at(20.0, 0.0), level_at(-20.0, 0.0)]
  expect layered(bases, [cross_fault(80.0, 30.0, -90.0)]).extent(0, :expected) == (80, 200)
  expect layered(bases, [cross_fault(80.0, 30.0, 90.0)]).extent(2, :expected) == (80, 200)
}

test "a left-lateral fault moves the far side to the left" {
  on_the_right = Plane { point: vec3(20.0, 0.0, 0.0), normal: upward_normal(90.0, 90.0) }
  expect layered([on_the_right], [cross_fault(80.0, 30.0, 0.0)]).extent(0, :expected) == (80, 200)
  expect layered([on_the_right], [cross_fault(80.0, 30.0, 180.0)]).extent(0, :possible) is none
}

test "a layer stays where it was seen, and is displaced in the other wall" {
  mountain = layered([level_at(-10.0, 150.0)], [cross_fault(80.0, 30.0, -90.0)])
  expect mountain.extent(1, :expected) == (0, 80) and mountain.extent(0, :expected) == (80, 200)
}

test "an uncertain slip matters only across the fault from where the layer was seen" {
  mountain = layered([level_at(20.0, 0.0)], [cross_fault(80.0, 1.0, -90.0, uncertainty: 16.0)])
  expect mountain.extent(0, :expected) is none and mountain.extent(0, :possible) == (80, 200)
}

test "an uncertain slip matters in both walls if the layer may have been seen in either" {
  step = cross_fault(80.0, 1.0, -90.0, uncertainty: 17.0)
  doubtful = Fault { ..step, plane: Plane { ..step.plane, uncertainty: 3.0 } }
  mountain = layered([level_at(20.0, 79.0), level_at(-20.0, 79.0)], [doubtful])
  expect mountain.extent(each(0, 2), :possible) == (0, 200)
}

test "a zone's uncertain width and place both widen it, and narrow its certain core" {
  zone = Zone { rock: 2, width: 20.0, uncertainty: 4.0 }
  middle = Plane { ..through(100.0, 90.0, 0.0), uncertainty: 3.0 }
  mountain = layered([through(100.0, 90.0, 180.0)], [Fault { name: "F", plane: middle, zone }])
  expect mountain.extent(2, :expected) == (90, 110) and mountain.extent(2, :possible) == (85, 115)
  expect mountain.extent(0, :possible) == (0, 95) and mountain.extent(1, :possible) == (105, 200)
}

test "a younger fault displaces an older one, and not the other way around" {
  older = Fault { name: "G", plane: level_at(30.0, 0.0), zone: Zone { rock: 1, width: 2.0 } }
  younger = cross_fault(80.0, 30.0, -90.0)
  expect layered([], [younger, older]).extent(1, :expected) == (80, 200)
  expect layered([], [older, younger]).extent(1, :possible) is none
}

test "a point on a fault is refused, since it could be in either wall" {
  expect layered([level_at(3.0, 80.0)], [cross_fault(80.0, 30.0, 90.0)]) fails OnFault {
    fault: "F",
    ..,
  }
}

// Faults at about 100 m, give or take 3, that each drop the far side by a meter.
fn fault_swarm(count: Int) -> List<Fault> {
  List.filled_by(count, index => {
    step = cross_fault(100.0 + F64(index) / 100.0, 1.0, -90.0)
    Fault { ..step, plane: Plane { ..step.plane, uncertainty: 3.0 } }
  })
}

test "forty faults that are all in doubt at once are followed to their full throw" {
  swarm = fault_swarm(40)
  expect layered([level_at(44.5, 0.0)], swarm).extent(0, :possible) == (97, 200)
  expect layered([level_at(45.5, 0.0)], swarm).extent(0, :possible) is none
}

test "a point and a meter that are both among many faults in doubt may be the full throw apart" {
  swarm = fault_swarm(10)
  expect layered([level_at(14.5, 99.0)], swarm).extent(0, :possible) == (97, 200)
  expect layered([level_at(-14.5, 99.0)], swarm).extent(1, :possible) == (0, 103)
  expect layered([level_at(15.5, 99.0)], swarm).extent(0, :possible) is none
}

// The roof is 25 m under the base, and a tilt of 5 degrees closes that gap 286 m from the point.
// The bore's radius is counted into the reach, which makes it 281 m.
test "an uncertain slip along a layer gives its uncertain tilt a longer reach" {
  base = Plane { ..level_at(30.0, 0.0), tilt: Tilt.of(5.0) }
  expect layered([base], [cross_fault(80.0, 0.0, 0.0)]).extent(0, :possible) is none
  expect layered([base], [cross_fault(80.0, 0.0, 0.0, uncertainty: 100.0)]).extent(0, :possible)
    == (181, 200)
}

// Tilted by 20 degrees, half of the zone takes 21.28 m of the axis, and the wall adds 1.82 m.
test "a zone that may be tilted takes up more of the bore than its width" {
  leaning = Plane { ..through(100.0, 90.0, 0.0), tilt: Tilt.of(20.0) }
  wide = Fault { name: "F", plane: leaning, zone: Zone { rock: 1, width: 40.0 } }
  expect layered([], [wide]).extent(1, :possible) == (76, 124)
}

// What bands make of each height in a solid: whether it may be above them, below them or near them.
fn sides_by_height(bands: Bands, solid: Solid, normal: Vector, distance: F64) -> List<Bool> {
  var above = List<Solid>(), below = List<Solid>(), found = List<Bool>()
  if bands.above(solid, distance) is some(part) { above.push(part) }
  if bands.below(solid, distance) is some(part) { below.push(part) }
  for parts in [above, below, bands.touching(solid, distance)] {
    heights = parts.map(part => part.corners().map(corner => normal.dot(corner - solid.center)))
    for step in -20..=20 {
      height = solid.radius * (F64(step) + 0.123) / 20.0
      found.push(
        heights.any(part => part.any(low => low < height) and part.any(high => high > height))
      )
    }
  }

  found
}

test "skipping a plane's far places changes nothing in the solid" (seed: u32, is_clustered: Bool) {
  var rng = random.new(seed), case = any_case(edit rng)
  if is_clustered { case.cluster(edit rng) }
  site = case.site() else return
  mountain = site.geology
  for evidence in mountain.faults.map(older => older.evidence)
      + mountain.layers.map(layer => layer.evidence) {
    (anchor, displacement) = (evidence.description.anchor, evidence.description.displacement)
    for meter in case.tunnel.start..case.tunnel.end() {
      // A small triangle fits between two places where a whole meter wouldn't.
      corner = case.tunnel.any_place(meter, edit rng)
      solid = if meter % 8 == 0 {
        site.bore.slices(meter)[0]
      } else {
        Solid.flat([corner, corner + vec3(0.3, 0.1, 0.0), corner + vec3(0.0, 0.2, 0.3)])
      }

      kinds_of_wall = 2 + rng.below(2)
      block = anchor.home.map(_ => Wall.all[rng.below(kinds_of_wall)])
      reach = F64(rng.below(2)) * rng.float() * 9.0
      for reading in Reading.all {
        plain = match reading {
          :expected => Bands.single(
            displacement.carry(anchor.plane.envelope(), anchor.home, block),
            solid,
            reading,
          )
          :possible => Bands.any_of(evidence.description.exact_places(block), solid)
        }

        quick = evidence.quick_bands(block, solid, reading, reach)
        expect sides_by_height(quick, solid, anchor.plane.normal, reach)
          == sides_by_height(plain, solid, anchor.plane.normal, reach)
      }
    }
  }
}

test "what fills a meter in one block isn't listed again for the others" {
  start = Start { east: 0.0, north: 100.0, elevation: 0.0, azimuth: 0.0 }
  alignment = Alignment { start, legs: [:straight(Straight { length: 1.0 })] }
  meter = Bore.new(alignment, :circle(Circle { diameter: 10.0 })).slices(0)[0]
  base = Plane { ..level_at(0.0, 0.0), uncertainty: 20.0 }
  found = layered([base], fault_swarm(6)).carve(meter, :possible)
  expect found.pieces == [Piece { rock: 0, solid: meter }, Piece { rock: 1, solid: meter }]
  expect found.contacts.size == 7 and found.contacts.all(contact => contact.solid == meter)
}

// Takes every place of every find in turn.
fn plainly_allowed(evidence: Evidence, block: [Wall], solid: Solid) -> Bands {
  displacement = evidence.description.displacement
  var bands = Bands.any_of(evidence.description.exact_places(block), solid)
  for find in evidence.finds {
    places = find.possible_homes.map(home => displacement.carry(find.plane.envelope(), home, block))
    bands = bands.intersection(Bands.any_of(places, solid))
      else panic("a true log leaves room for the truth")
  }

  bands
}

test "skipping finds changes nothing, in any block" (seed: u32, is_clustered: Bool) {
  var rng = random.new(seed), case = any_case(edit rng)
  if is_clustered { case.cluster(edit rng) }
  truth = case.any_truth(edit rng)
  log = any_log_with_hidden_bases(case, truth, rng.below(250), edit rng)
  site = logged_site(case, log, edit rng) else return
  mountain = site.geology
  for evidence in mountain.faults.map(older => older.evidence)
      + mountain.layers.map(layer => layer.evidence) {
    normal = evidence.plane().normal
    for _ in 0..8 {
      meter = case.tunnel.start + rng.below(case.tunnel.end() - case.tunnel.start)
      solid = site.bore.slices(meter)[0]
      kinds_of_wall = 2 + rng.below(2)
      block = evidence.description.anchor.home.map(_ => Wall.all[rng.below(kinds_of_wall)])
      (plain, quick) =
        (plainly_allowed(evidence, block, solid), evidence.exact_bands_by_finds(block, solid))
      for edge in plain.places(solid.center, Tilt {}) + quick.places(solid.center, Tilt {}) {
        for side in [-1.0, 1.0] {
          place = edge.point + normal * (side * edge.margin)
          expect [plain, quick].all(bands => bands.nearest_to(place).height_of(place).abs() < 1e-5)
        }
      }

      expected = Bands.single(evidence.expected_in(block), solid, :expected)
      reach = F64(rng.below(2)) * rng.float() * 9.0
      if evidence.finds.is_empty() { continue }
      for (reading, bands) in [
        (Reading.expected, expected),
        (Reading.possible, plain.union(expected)),
      ] {
        best = evidence.quick_bands(block, solid, reading, reach)
        expect sides_by_height(best, solid, normal, reach)
          == sides_by_height(bands, solid, normal, reach)
      }
    }
  }
}

// The finds come from two mountains, so they may leave no room. A speck is far smaller than what
// they allow, and is set anywhere from the middle of that to well outside it.
test "what's far from a speck may be skipped, but it still gets every find's answer" (
  seed: u32,
  is_clustered: Bool,
) {
  var rng = random.new(seed), case = any_case(edit rng), log = List<Logged>()
  if is_clustered { case.cluster(edit rng) }
  for _ in 0..2 {
    truth = case.any_truth(edit rng)
    log += any_true_log(case, truth, rng.below(60), edit rng)
  }

  site = logged_site(case, log, edit rng) else return
  mountain = site.geology
  for evidence in mountain.faults.map(older => older.evidence)
      + mountain.layers.map(layer => layer.evidence) {
    if evidence.finds.is_empty() { continue }
    normal = evidence.plane().normal
    for _ in 0..40 {
      kinds_of_wall = 2 + rng.below(2)
      block = evidence.description.anchor.home.map(_ => Wall.all[rng.below(kinds_of_wall)])
      expected = evidence.expected_in(block)
      place = case.tunnel.any_place(case.tunnel.start + rng.below(40), edit rng)
      above = (rng.float() - 0.5) * [1.0, 8.0, 60.0][rng.below(3)]
      corner = place + normal * (above - expected.height_of(place))
      speck = Solid.flat([corner, corner + normal * 0.4, corner + vec3(0.1, 0.2, 0.1)])
      reach = F64(rng.below(2)) * rng.float() * 3.0
      plain =
        evidence.exact_bands_by_finds(block, speck).union(Bands.single(expected, speck, :expected))
      quick = evidence.quick_bands(block, speck, :possible, reach)
      expect sides_by_height(quick, speck, normal, reach)
        == sides_by_height(plain, speck, normal, reach)
    }
  }
}

// Six faults give 64 blocks, and the find may be in either wall of the other three.
test "a find among many faults in doubt allows their full throw, in a block that's as doubtful" {
  layer = Layer { name: "", rock: 0, base: Plane { ..level_at(0.0, 0.0), uncertainty: 50.0 } }
  place = vec3(0.0, 99.0, 0.0)
  find = Find { name: "A", boundary: :base(0), place, uncertainty: 0.5 }
  mountain = Geology.new(fault_swarm(9), [layer], 1, [find])
  block = List.filled(9, Wall.either)
  [band] = mountain.layers[0].evidence.exact_bands_by_finds(block, Solid.point(place))
      .places(place, Tilt {})
    else panic("its places overlap")
  expect band.point.z.abs() < 1e-9 and (band.margin - 9.5).abs() < 1e-9
}
