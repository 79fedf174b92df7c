// Works out which fault blocks a plane's known point may be in.
part of geology

// A plane's known point is on a fault that displaces it.
pub data OnFault { name: Text, fault: Text }

fn Geology.anchor_of(self, name: Str, described: Plane) -> Anchor {
  home = @home_of(name, described)
  Anchor { name, plane: described, home, possible_homes: @possible_homes_of(described, @faults) }
}

fn Geology.home_of(self, name: Str, described: Plane) -> Block {
  (block, on_fault) = @expected_block(described.point, @faults)
  if on_fault is some(fault) { fail OnFault { name, fault } }
  block
}

// The block that a place is in if every estimate is right, and the first fault with a slip that
// it's on. `faults` begins with the youngest. A place that's exactly on one is in its footwall.
fn Geology.expected_block(self, place: Vector, faults: [Placed<Fault>]) -> (Block, Text?) {
  var block = Block(), on_fault: Text? = none
  for younger in faults {
    height = younger.evidence.expected_in(block).height_of(place)
    if on_fault is none and height.abs() < on_plane_distance and younger.item.slip is not none {
      on_fault = younger.item.name
    }

    block.push(younger.item.counts_as(if height > tolerance { :hanging_wall } else { :footwall }))
  }

  (block, on_fault)
}

// Every block that the uncertainties let a plane's point be in. `faults` begins with the youngest.
fn Geology.possible_homes_of(self, described: Plane, faults: [Placed<Fault>]) -> List<Block> {
  var blocks: List<Block> = [[]]
  for younger in faults {
    var narrower = List<Block>()
    for block in blocks {
      wall = younger.item.wall_of(described, younger.evidence.quick_places(block, described))
      if wall is :either and blocks.size < max_blocks {
        narrower.push(block + [:hanging_wall])
        narrower.push(block + [:footwall])
      } else {
        narrower.push(block + [wall])
      }
    }

    blocks = narrower
  }

  blocks
}
