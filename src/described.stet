// Where a plane's description alone lets it lie. Nothing here counts its finds.
import ./displacement { Displacement }
import ./fault { Block, Fault, Wall }
import ./plane { Bands, Envelope, Plane, Reading }
import ./solid { Solid }

// A plane that's known at one point, and lies just so in the block that this point is in. That's
// `home` if every estimate is right, and in any case it's among `possible_homes`. `name` is that of
// the fault, the layer or the find that gives the point.
pub data Anchor { name: Text, plane: Plane, home: Block, possible_homes: List<Block> }

// Some blocks, halved again and again down to single ones. `merged` stands for them all, and is in
// either wall wherever they differ.
data Group { merged: Block, halves: List<Group> }

fn Group.of(blocks: [Block]) -> Group {
  first = blocks[0]
  if blocks.size == 1 { return Group { merged: first, halves: [] } }
  merged = List.filled_by(first.size, index => {
    if blocks.all(other => other[index] == first[index]) { first[index] } else { Wall.either }
  })

  middle = blocks.size / 2
  Group { merged, halves: [Group.of(blocks[..middle]), Group.of(blocks[middle..])] }
}

pub type Described {
  pub readonly anchor: Anchor,
  pub readonly displacement: Displacement,
  // So uncertain that it takes in the plane's places in every block.
  pub readonly anywhere: Envelope,
  grouped_homes: Group,
}

// `younger` has the faults that displace the plane, youngest first.
pub fn Described.new(take anchor: Anchor, take younger: List<Fault>) -> Described {
  any_block = List.filled(younger.size, Wall.either)
  displacement = Displacement.new(anchor.plane, younger)
  grouped_homes = Group.of(anchor.possible_homes)
  anywhere = displacement.carry(anchor.plane.envelope(), grouped_homes.merged, any_block)
  Described { anchor, displacement, anywhere, grouped_homes }
}

pub fn Described.expected_in(self, block: [Wall]) -> Envelope {
  @displacement.carry(@anchor.plane.envelope(), @anchor.home, block)
}

// Each place where the plane may lie in one block.
pub fn Described.exact_places(self, block: [Wall]) -> List<Envelope> {
  @anchor.possible_homes.map(home => @displacement.carry(@anchor.plane.envelope(), home, block))
}

// One place that's so uncertain that it takes in all of those.
pub fn Described.rough_place(self, block: [Wall]) -> Envelope {
  @displacement.carry(@anchor.plane.envelope(), @grouped_homes.merged, block)
}

// The exact places, or else the rough one if even that is more than `reach` from the spot.
pub fn Described.quick_places(self, block: [Wall], spot: Solid, reach: F64) -> List<Envelope> {
  rough = @rough_place(block)
  if rough.overlap(spot, reach) is :clear { [rough] } else { @exact_places(block) }
}

// Where the plane lies as it passes a solid in one block. That's exact within `reach` of the solid.
// Farther off, the bands only say which sides of it the plane may be on.
pub fn Described.quick_bands(
  self,
  block: [Wall],
  solid: Solid,
  reading: Reading,
  reach: F64,
) -> Bands {
  if reading is :expected or @anchor.possible_homes.size == 1 {
    return Bands.single(@expected_in(block), solid, reading)
  }

  at_home = @anchor.plane.envelope()
  var places = List<Envelope>(), pending: List<read Group> = [@grouped_homes]
  while pending.pop() is some(group) {
    place = @displacement.quick_carry(at_home, group.merged, block)
    match (place.overlap(solid, reach), group.halves) {
      // One place that may be anywhere in the solid leaves nothing for the others to add.
      (:full, []) => return Bands.single(place, solid, reading)
      (:clear, _) | (:partial, []) => places.push(place)
      else => for half in group.halves { pending.push(half) }
    }
  }

  Bands.any_of(places, solid)
}
