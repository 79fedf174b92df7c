// Checks the finds of each plane, and takes those that agree.
part of geology

// A point that's on a fault is taken to be at least this uncertain, so that it reaches both walls.
const on_fault_uncertainty = 2.0 * on_plane_distance

// A boundary passes within `uncertainty` of `place`. No two finds have the same name.
pub data Find { name: Text, boundary: Boundary, place: Vector, uncertainty: Margin }

// `off_by` is a find's distance from its plane, as that was expected just before it was taken.
pub data Verdict { off_by: F64, agrees: Bool }

// Takes a plane's finds in turn. Every fault that displaces it, and every layer that may hide it,
// has to have been placed already.
fn Geology.gather(edit self, name: Str, described: Plane, finds: [Find]) -> Evidence {
  description = Described.new(@anchor_of(name, described), @faults.map(younger => younger.item))
  anchors = parallel.map(
    finds,
    find => @anchor_of(find.name, described.through(find.place, find.uncertainty)),
  )
  var evidence = Evidence.new(description)
  for at, find in finds {
    anchor = anchors[at]
    off_by = evidence.expected_in(anchor.home).height_of(find.place).abs()
    agrees = leaves_room_for(evidence, anchor.plane, anchor.possible_homes, @layers)
    @verdicts[find.name] = Verdict { off_by, agrees }
    if agrees { evidence.admit(anchor) }
  }

  evidence.finish()
  evidence
}

// A confirmed find was checked when its turn came.
pub fn Geology.verdict_on_confirmed(self, find_name: Str) -> Verdict {
  @verdicts.get(find_name) else panic("every confirmed find had its turn")
}

// Checks a find against its plane with all the confirmed ones taken, and doesn't take it.
pub fn Geology.verdict_on_unconfirmed(self, find: Find) -> Verdict {
  Find { boundary, place, uncertainty, .. } = find
  (evidence, younger, earlier) = match boundary {
    :fault(index) => (@faults[index].evidence, @faults[..index], @layers[..0])
    :base(index) => (@layers[index].evidence, @faults[..], @layers[..index])
  }

  // A find that's taken is refused on a fault. This one may be in either wall, however exact it is.
  (home, on_fault) = @expected_block(place, younger)
  stray = if on_fault is none { uncertainty } else { max(uncertainty, on_fault_uncertainty) }
  described = evidence.plane()
  homes = @possible_homes_of(described.through(place, stray), younger)
  Verdict {
    off_by: evidence.expected_in(home).height_of(place).abs(),
    agrees: leaves_room_for(evidence, described.through(place, uncertainty), homes, earlier),
  }
}

// Whether the plane may be seen at a find, in any of the blocks that the find may be in.
fn leaves_room_for(
  evidence: Evidence,
  find: Plane,
  homes: [Block],
  earlier: [Placed<Layer>],
) -> Bool {
  homes.any(home => {
    evidence.has_room_for(find, home)
      and not earlier.any(layer => is_sure_to_hide(layer.evidence, home, find))
  })
}

// Whether all that's within a find's uncertainty of its place is above a base, in one block.
fn is_sure_to_hide(base: Evidence, block: [Wall], find: Plane) -> Bool {
  // The shortest way out is square to the tilted base, and heights are square to the described one.
  reach = find.point_uncertainty() / base.plane().tilt.cosine
  base.quick_bands(block, Solid.point(find.point), :possible, reach).are_under(find.point, reach)
}
