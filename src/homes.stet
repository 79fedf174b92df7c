// Works out which fault blocks a plane's known point may be in. Throughout, `younger` has the
// faults that displace the plane, youngest first.
part of geology

// A point that's on a fault is taken to be at least this uncertain, so that it reaches both walls.
const on_fault_uncertainty = 2.0 * on_plane_distance

// A plane's known point is on a fault that displaces it.
pub data OnFault { name: Text, fault: Text }

// Refuses a point that's on a fault, since nothing says which wall its plane is expected in.
fn anchor_in_one_wall(name: Str, plane: Plane, younger: [Placed<Fault>]) -> Anchor {
  (home, on_fault) = expected_home(plane.point, younger)
  if on_fault is some(fault) { fail OnFault { name, fault } }
  Anchor {
    name,
    plane,
    home,
    possible_homes: possible_homes(plane.point, plane.uncertainty, younger),
  }
}

// Lets a point that's on a fault be in either wall, however exact it is.
fn anchor_in_either_wall(name: Str, plane: Plane, younger: [Placed<Fault>]) -> Anchor {
  (home, on_fault) = expected_home(plane.point, younger)
  stray = if on_fault is none {
    plane.uncertainty
  } else {
    max(plane.uncertainty, on_fault_uncertainty)
  }

  Anchor { name, plane, home, possible_homes: possible_homes(plane.point, stray, younger) }
}

// The block that a place is in if every estimate is right, and the first fault with a slip that
// it's on. A place that's exactly on one is in its footwall.
fn expected_home(place: Vector, younger: [Placed<Fault>]) -> (Block, Text?) {
  var block = Block(), on_fault: Text? = none
  for fault in younger {
    height = fault.evidence.expected_in(block).height_of(place)
    if on_fault is none and height.abs() < on_plane_distance and fault.item.slip is not none {
      on_fault = fault.item.name
    }

    block.push(fault.item.counts_as(if height > tolerance { :hanging_wall } else { :footwall }))
  }

  (block, on_fault)
}

// Every block that a point may be in, if it may be off by `stray`.
fn possible_homes(point: Vector, stray: F64, younger: [Placed<Fault>]) -> List<Block> {
  var blocks: List<Block> = [[]]
  for fault in younger {
    var narrower = List<Block>()
    for block in blocks {
      wall = fault.item.wall_of(point, stray, fault.evidence.quick_places(block, point, stray))
      if wall is :either and blocks.size < max_blocks {
        narrower.push(block + [:hanging_wall])
        narrower.push(block + [:footwall])
      } else {
        narrower.push(block + [wall])
      }
    }

    blocks = narrower
  }

  blocks
}
