// Carries one plane from block to block, across the faults that displace it.
import vectors { Vec3 }
import ./fault { Fault, Wall }
import ./plane { Envelope, Plane }
import ./units { Vector }

// The position of a Wall, or `mixed` for points that aren't all in the same one.
pub type Origin = u8 where it <= 3

pub const mixed: Origin = 3

// What one fault does to the plane: how far it moves each wall, and the least that it adds to the
// plane's margin from each origin to each wall.
pub data Step { movements: [Vector; 3], errors: [[F64; 3]; 4] }

fn Step.of(fault: Fault, plane: Plane) -> Step {
  exact = Envelope { point: Vec3.zero(), normal: plane.normal, tilt: plane.tilt }
  var step = Step { movements: [Vec3.zero(); 3], errors: [[0.0; 3]; 4] }
  for to in Wall.all {
    step.movements[Int(to)] = fault.carry(exact, :footwall, to).point
    for from in Wall.all {
      if from != to or from is :either {
        step.errors[Int(from)][Int(to)] = fault.carry(exact, from, to).margin
      }
    }
  }

  step
}

// There's a step for each fault, youngest first. Copies share both lists.
pub type Displacement { faults: Frozen<List<Fault>>, pub readonly steps: Frozen<List<Step>> }

pub fn Displacement.new(plane: Plane, take faults: List<Fault>) -> Displacement {
  steps = faults.map(fault => Step.of(fault, plane))
  Displacement { faults: Frozen.of(faults), steps: Frozen.of(steps) }
}

// Where the plane lies in a block, if it's known in the block `home`.
pub fn Displacement.carry(self, known: Envelope, home: [Wall], block: [Wall]) -> Envelope {
  var carried = known
  for index, wall in home {
    // Two blocks that are each in either wall may be in different ones.
    if wall != block[index] or wall is :either {
      carried = @faults[index].carry(carried, wall, block[index])
    }
  }

  carried
}

// The same but for rounding, by adding up the steps. It's for the loop that every meter runs many
// times, and is tested against `carry`, so the two have to stay apart.
pub fn Displacement.quick_carry(self, known: Envelope, home: [Wall], block: [Wall]) -> Envelope {
  var carried = known
  for at, step in @steps {
    (from, to) = (home[at], block[at])
    if from == to and from is not :either { continue }
    carried.point = carried.point + (step.movements[Int(to)] - step.movements[Int(from)])
    carried.margin += step.errors[Int(from)][Int(to)]
  }

  carried
}

// How far the faults have moved a block.
pub fn Displacement.movement(self, block: [Wall]) -> Vector {
  var moved: Vector = Vec3.zero()
  for at, step in @steps { moved = moved + step.movements[Int(block[at])] }
  moved
}
