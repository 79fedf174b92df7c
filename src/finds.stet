// Narrows down where a plane may lie, by the places where it was found.
part of geology

// A boundary passes within `uncertainty` of `place`. No two finds have the same name.
pub data Find { name: Text, boundary: Boundary, place: Vector, uncertainty: Margin }

// `off_by` is a find's distance from its plane, as that was expected just before it was taken.
pub data Verdict { off_by: F64, agrees: Bool }

// A find describes its plane once more.
data Sighting { name: Text, anchor: Anchor }

// All that's known of where one plane lies. Finds that conflict are left out.
data Evidence {
  description: Described,
  fixes: Fixes,
  finds: List<Sighting> = [],
  last_in_block: Map<Block, Int> = Map(),
  drift: F64 = 0.0,  // the most that the expected plane lies outside what the description allows
}

// Takes a plane's finds in turn. Every fault that displaces it, and every layer that may hide it,
// has to have been placed already.
fn Geology.gather(edit self, name: Str, described: Plane, finds: [Find]) -> Evidence {
  description = Described.new(@anchor_of(name, described), @faults.map(younger => younger.item))
  fixes = Fixes.new(described, description.anchor.possible_homes, description.displacement)
  anchors = parallel.map(
    finds,
    find => @anchor_of(find.name, described.through(find.place, find.uncertainty)),
  )
  var evidence = Evidence { description, fixes }
  for at, find in finds {
    anchor = anchors[at]
    off_by = @expected_in(evidence, anchor.home).height_of(find.place).abs()
    agrees = @leaves_room_for(evidence, anchor.plane, anchor.possible_homes, @layers)
    @verdicts[find.name] = Verdict { off_by, agrees }
    if agrees { @admit(edit evidence, Sighting { name: find.name, anchor }) }
  }

  evidence.fixes.finish()
  evidence
}

pub fn Geology.verdict_on(self, find_name: Str) -> Verdict {
  @verdicts.get(find_name) else panic("every find was taken")
}

// Checks a find against its plane with all the others taken, and doesn't take it.
pub fn Geology.verdict_on_report(
  self,
  boundary: Boundary,
  place: Vector,
  uncertainty: Margin,
) -> Verdict {
  (evidence, younger, earlier) = match boundary {
    :fault(index) => (@faults[index].evidence, @faults[..index], @layers[..0])
    :base(index) => (@layers[index].evidence, @faults[..], @layers[..index])
  }

  // A find that's taken is refused on a fault. This one may be in either wall, however exact it is.
  (home, on_fault) = @expected_block(place, younger)
  stray = if on_fault is none { uncertainty } else { max(uncertainty, 2.0 * on_plane_distance) }
  described = evidence.description.anchor.plane
  homes = @possible_homes_of(described.through(place, stray), younger)
  Verdict {
    off_by: @expected_in(evidence, home).height_of(place).abs(),
    agrees: @leaves_room_for(evidence, described.through(place, uncertainty), homes, earlier),
  }
}

// Whether the plane may be seen at a find, in any of the blocks that the find may be in.
fn Geology.leaves_room_for(
  self,
  evidence: Evidence,
  find: Plane,
  homes: [Block],
  earlier: [Placed<Layer>],
) -> Bool {
  spot = Solid.point(find.point)
  own = Bands.single(find, spot, :possible)
  homes.any(home => {
    evidence.fixes.allowed(home, spot, within: own) is not none
      and not earlier.any(layer => @is_sure_to_hide(layer.evidence, home, find))
  })
}

// Whether all that's within a find's uncertainty of its place is above a base, in one block.
fn Geology.is_sure_to_hide(self, base: Evidence, block: [Wall], find: Plane) -> Bool {
  // The shortest way out is square to the tilted base, and heights are square to the described one.
  reach = find.point_uncertainty() / base.description.anchor.plane.tilt.cosine
  @best_bands(base, block, Solid.point(find.point), :possible, reach).are_under(find.point, reach)
}

fn Geology.admit(self, edit evidence: Evidence, take find: Sighting) {
  // The expected plane is within what the description allows at one of the finds.
  rough = evidence.description.rough_place(find.anchor.home)
  evidence.drift = max(evidence.drift, rough.sway_near(find.anchor.plane.point, 0.0))
  evidence.last_in_block[find.anchor.home] = evidence.finds.size
  evidence.fixes.add(find.anchor.plane, find.anchor.possible_homes)
  evidence.finds.push(find)
}

// Finds that may be on either side of a fault can each agree where they are, and still leave no
// room somewhere else. The plane has to be somewhere, so there they don't count.
fn Geology.narrowed(self, evidence: Evidence, block: [Wall], solid: Solid) -> Bands {
  evidence.fixes.allowed(block, solid)
    else Bands.any_of(evidence.description.exact_places(block), solid)
}

// Where a plane is expected in one block.
fn Geology.expected_in(self, evidence: Evidence, block: [Wall]) -> Plane {
  if evidence.finds.is_empty() { return evidence.description.expected_in(block) }

  find = evidence.finds[evidence.last_in_block.get(block) else evidence.finds.size - 1].anchor
  carried = evidence.description.displacement.carry(find.plane, find.home, block)
  spot = Solid.point(carried.point)
  if evidence.fixes.plainly_allow(block, spot, carried.band(spot, :expected)) { return carried }

  // There's nearly always room within the find's own uncertainty, and none farther off is nearer.
  nearby = evidence.fixes.allowed(block, spot, within: Bands.single(carried, spot, :possible))
  (nearby else @narrowed(evidence, block, spot)).nearest_to(carried.point)
}

// As `Described.quick_bands`, for a plane that may have finds.
fn Geology.best_bands(
  self,
  evidence: Evidence,
  block: [Wall],
  solid: Solid,
  reading: Reading,
  reach: F64 = 0.0,
) -> Bands {
  if evidence.finds.is_empty() {
    return evidence.description.quick_bands(block, solid, reading, reach)
  }

  description = evidence.description
  if description.anywhere.overlap(solid, reach + evidence.drift) is :clear {
    return Bands.single(description.anywhere, solid, reading)
  }

  rough = description.rough_place(block)
  if rough.overlap(solid, reach + evidence.drift) is :clear {
    return Bands.single(rough, solid, reading)
  }

  match reading {
    :expected => Bands.single(@expected_in(evidence, block), solid, :expected)
    :possible => @possible_near(evidence, block, solid, reach)
  }
}

// What `narrowed` allows, with the expected plane. Among faults in doubt, that's hundreds of meters
// wide, and its edges are slow to find. So those that are beyond `reach` of the solid are skipped.
fn Geology.possible_near(
  self,
  evidence: Evidence,
  block: [Wall],
  solid: Solid,
  reach: F64,
) -> Bands {
  (fixes, normal) = (evidence.fixes, evidence.description.anchor.plane.normal)
  margin = solid.radius + reach + 2.0 * on_plane_distance
  near = Band { level: normal.dot(solid.center), margin }
  if fixes.plainly_allow(block, solid, near) { return Bands.only(normal, near) }

  expected = @expected_in(evidence, block).band(solid, :expected)
  as_expected = Bands.only(normal, expected)
  if not fixes.plainly_allow(block, solid, expected) {
    return @narrowed(evidence, block, solid).union(as_expected)
  }

  // So the finds do leave room, and the expected plane stands for all that's far off on its side.
  rough = evidence.description.rough_place(block).band(solid, :possible)
  low = if expected.level < near.low() { near.low() } else { rough.low() }
  high = if expected.level > near.high() { near.high() } else { rough.high() }
  wanted = Bands.of(normal, [Band.between(low, high)]) else return as_expected
  found = fixes.allowed(block, solid, within: wanted) else return as_expected
  found.union(as_expected)
}

// Each place where a fault may lie in one block, as it passes an older plane's point.
fn Geology.places_passing(self, evidence: Evidence, block: [Wall], older: Plane) -> List<Plane> {
  tilt = evidence.description.anchor.plane.tilt
  (spot, reach) = (Solid.point(older.point), older.point_uncertainty() / tilt.cosine)
  if evidence.finds.is_empty() { return evidence.description.quick_places(block, spot, reach) }

  bands = @best_bands(evidence, block, spot, :possible, reach)

  // A point that's on the fault is refused only if the fault is expected there. If it's on any
  // other place of the fault, it could be in either wall.
  bands.places(older.point, tilt).map(place => {
    is_on_fault = place.height_of(older.point).abs() + place.uncertainty < on_plane_distance
    if is_on_fault { Plane { ..place, uncertainty: 2.0 * on_plane_distance } } else { place }
  })
}
