// Checks finds against their planes, and takes the confirmed ones that agree.
part of geology

// A boundary passes within `uncertainty` of `place`. No two finds have the same name.
pub data Find { name: Text, boundary: Boundary, place: Vector, uncertainty: Margin }

// `off_by` is a find's distance from its plane, as that was expected when the find was checked.
pub data Verdict { off_by: F64, agrees: Bool }

// What bears on one boundary: the faults that displace it, and the layers that may hide it.
data Surroundings { younger: [Placed<Fault>], earlier: [Placed<Layer>] }

// These all come before the boundary in the lists, so the lists needn't go any farther.
fn Surroundings.of(
  boundary: Boundary,
  faults: [Placed<Fault>],
  layers: [Placed<Layer>],
) -> Surroundings {
  match boundary {
    :fault(index) => Surroundings { younger: faults[..index], earlier: layers[..0] }
    :base(index) => Surroundings { younger: faults, earlier: layers[..index] }
  }
}

// Checks a plane's confirmed finds in turn, adds their verdicts, and takes those that agree.
fn Surroundings.gather(
  self,
  name: Str,
  described: Plane,
  finds: [Find],
  edit verdicts: Map<Text, Verdict>,
) -> Evidence {
  own = anchor_in_one_wall(name, described, @younger)
  anchors = parallel.map(finds, find => {
    anchor_in_one_wall(find.name, described.through(find.place, find.uncertainty), @younger)
  })

  var evidence = Evidence.new(Described.new(own, @younger.map(fault => fault.item)))
  for find in take anchors {
    verdict = @check(find, evidence)
    verdicts[find.name] = verdict
    if verdict.agrees { evidence.admit(find) }
  }

  evidence.finish()
  evidence
}

// The one check of a find, whether it's confirmed or not. It agrees if its plane may be seen there,
// in any of the blocks that it may be in.
fn Surroundings.check(self, find: Anchor, evidence: Evidence) -> Verdict {
  Verdict {
    off_by: evidence.expected_in(find.home).height_of(find.plane.point).abs(),
    agrees: find.possible_homes.any(home => {
      evidence.has_room_for(find.plane, home)
        and not @earlier.any(layer => is_sure_to_hide(layer.evidence, home, find.plane))
    }),
  }
}

// Whether all that's within a find's uncertainty of its place is above a base, in one block.
fn is_sure_to_hide(base: Evidence, block: [Wall], find: Plane) -> Bool {
  reach = base.plane().tilt.as_height(find.uncertainty)
  base.quick_bands(block, Solid.point(find.point), :possible, reach).are_under(find.point, reach)
}

// A confirmed find was checked when its turn came.
pub fn Geology.verdict_on_confirmed(self, find_name: Str) -> Verdict {
  @verdicts.get(find_name) else panic("every confirmed find had its turn")
}

// An unconfirmed one is checked with all of those taken, and isn't taken itself.
pub fn Geology.verdict_on_unconfirmed(self, find: Find) -> Verdict {
  surroundings = Surroundings.of(find.boundary, @faults, @layers)
  evidence = match find.boundary {
    :fault(index) => @faults[index].evidence
    :base(index) => @layers[index].evidence
  }

  found = evidence.plane().through(find.place, find.uncertainty)
  surroundings.check(anchor_in_either_wall(find.name, found, surroundings.younger), evidence)
}
