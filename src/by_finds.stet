// Where a plane's description and its finds together let it lie.
part of evidence

// An edge that isn't worked out is put at least this far beyond reach. It has to be farther than
// `on_plane_distance`, or a wide band around a point would pass for a fault that's right on it.
const skipped_edge_distance = 2.0 * on_plane_distance

// A fault that's right on a point is given this margin, so that it reaches past the point.
const on_point_margin = 2.0 * on_plane_distance

// Finds that may be on either side of a fault can each agree where they are, and still leave no
// room somewhere else. The plane has to be somewhere, so there they don't count.
pub fn Evidence.exact_bands_by_finds(self, block: [Wall], solid: Solid) -> Bands {
  @index.allowed(block, solid) else Bands.any_of(@description.exact_places(block), solid)
}

// As near as it may be to the last find in the block, or else to the last of all.
fn Evidence.expected_by_finds(self, block: [Wall]) -> Envelope {
  find = @finds[@last_in_block.get(block) else @finds.size - 1]
  carried = @description.displacement.carry(find.plane.envelope(), find.home, block)
  spot = Solid.point(carried.point)
  if @index.plainly_allow(block, spot, carried.band(spot, :expected)) { return carried }

  // There's nearly always room within the find's own uncertainty, and none farther off is nearer.
  nearby = @index.allowed(block, spot, within: Bands.single(carried, spot, :possible))
  (nearby else @exact_bands_by_finds(block, spot)).nearest_to(carried.point)
}

fn Evidence.quick_bands_by_finds(
  self,
  block: [Wall],
  solid: Solid,
  reading: Reading,
  reach: F64,
) -> Bands {
  rough = @description.rough_place(block)
  if rough.overlap(solid, reach + @drift) is :clear { return Bands.single(rough, solid, reading) }

  match reading {
    :expected => Bands.single(@expected_by_finds(block), solid, :expected)
    :possible => @quick_possible_by_finds(block, solid, reach)
  }
}

// The exact bands, with the expected plane. Among faults in doubt, they're hundreds of meters wide,
// and their edges are slow to find. So those that are beyond `reach` of the solid are skipped.
fn Evidence.quick_possible_by_finds(self, block: [Wall], solid: Solid, reach: F64) -> Bands {
  normal = @plane().normal
  margin = solid.radius + reach + skipped_edge_distance
  near = Band { level: normal.dot(solid.center), margin }
  if @index.plainly_allow(block, solid, near) { return Bands.only(normal, near) }

  expected = @expected_by_finds(block).band(solid, :expected)
  as_expected = Bands.only(normal, expected)
  if not @index.plainly_allow(block, solid, expected) {
    return @exact_bands_by_finds(block, solid).union(as_expected)
  }

  // So the finds do leave room, and the expected plane stands for all that's far off on its side.
  rough = @description.rough_place(block).band(solid, :possible)
  low = if expected.level < near.low() { near.low() } else { rough.low() }
  high = if expected.level > near.high() { near.high() } else { rough.high() }
  wanted = Bands.of(normal, [Band.between(low, high)]) else return as_expected
  found = @index.allowed(block, solid, within: wanted) else return as_expected
  found.union(as_expected)
}

fn Evidence.quick_places_by_finds(self, block: [Wall], spot: Solid, reach: F64) -> List<Envelope> {
  bands = @quick_bands_by_finds(block, spot, :possible, reach)

  // A point that's on the fault is refused only if the fault is expected there. If it's on any
  // other place of the fault, it could be in either wall.
  bands.places(spot.center, @plane().tilt).map(place => {
    is_on_fault = place.height_of(spot.center).abs() + place.margin < on_plane_distance
    if is_on_fault { Envelope { ..place, margin: on_point_margin } } else { place }
  })
}
