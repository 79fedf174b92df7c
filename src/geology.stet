// The mountain: its faults and its layers, with what's known of where each one lies.
part carving, finds, homes, warnings

import parallel
import ./fault { Block, Fault, Wall }
import ./fixes { Fixes }
import ./plane { Band, Bands, Margin, Plane, Reading }
import ./rocks { RockId }
import ./solid { Solid, tolerance }
import ./units { Vector }

// Each fault that may lie on either side of a solid, or of a plane's point, doubles the blocks that
// it could be in. Past this many, a fault's two walls are treated as one, which can name more rocks
// but never fewer.
const max_blocks = 64

// A point that's nearer than this to a plane isn't on either side of it.
const on_plane_distance = 0.001

// The normal of a layer's base points into the layer.
pub data Layer { name: Text, rock: RockId, base: Plane }

pub fn Layer.base_name(self) -> Text { "Base of {@name}" }

// Some blocks, halved again and again down to single ones. `merged` stands for them all, and is in
// either wall wherever they differ.
data Group { merged: Block, halves: List<Group> }

fn Group.of(blocks: [Block]) -> Group {
  first = blocks[0]
  if blocks.size == 1 { return Group { merged: first, halves: [] } }
  merged = List.filled_by(first.size, index => {
    if blocks.all(other => other[index] == first[index]) { first[index] } else { Wall.either }
  })

  middle = blocks.size / 2
  Group { merged, halves: [Group.of(blocks[..middle]), Group.of(blocks[middle..])] }
}

// A plane lies as it was described in the block that its point is in. That's `home` if every
// estimate is right, and in any case it's among `possible_homes`.
data Anchor {
  described: Plane,
  home: Block,
  possible_homes: List<Block>,
  grouped_homes: Group,
  anywhere: Plane,  // so uncertain that it takes in the plane's places in every block
}

// A fault with what's known of its plane, or a layer with what's known of its base.
data Placed<T> { item: T, evidence: Evidence }

// A fault displaces every layer, and the faults after it. Outside the faults' zones, a place
// belongs to the first layer whose base it's above, or else to the basement. So every place has
// just one rock, even where planes cross.
pub type Geology {
  faults: List<Placed<Fault>>,
  layers: List<Placed<Layer>>,
  basement: RockId,
  verdicts: Map<Text, Verdict> = Map(),
}

pub fn Geology.new(
  faults: [Fault],
  layers: [Layer],
  basement: RockId,
  finds: [Find] = [],
) -> Geology {
  var geology = Geology { faults: [], layers: [], basement }
  for index, item in faults {
    own = finds.filter(find => find.boundary == :fault(index))
    evidence = geology.gather(item.name, item.plane, own)
    geology.faults.push(Placed { item, evidence })
  }

  for index, item in layers {
    own = finds.filter(find => find.boundary == :base(index))
    evidence = geology.gather(item.name, item.base, own)
    geology.layers.push(Placed { item, evidence })
  }

  geology
}

// Each place where a plane may lie in one block.
fn Geology.places(self, anchor: Anchor, block: [Wall]) -> List<Plane> {
  anchor.possible_homes.map(home => @carry(anchor.described, home, block))
}

// Where its description puts a plane, as it passes a solid in one block. That's exact within
// `reach` of the solid. Farther off, the bands only say which sides of it the plane may be on.
fn Geology.bands(
  self,
  evidence: Evidence,
  block: [Wall],
  solid: Solid,
  reading: Reading,
  reach: F64 = 0.0,
) -> Bands {
  anchor = evidence.description

  // Nearly every plane is far from nearly every meter.
  if anchor.anywhere.overlap(solid, reach) is :clear {
    return Bands.single(anchor.anywhere, solid, reading)
  }

  if reading is :expected or anchor.possible_homes.size == 1 {
    return Bands.single(@carry(anchor.described, anchor.home, block), solid, reading)
  }

  var places = List<Plane>(), pending: List<read Group> = [anchor.grouped_homes]
  while pending.pop() is some(group) {
    place = evidence.fixes.carry_description(group.merged, block)
    match (place.overlap(solid, reach), group.halves) {
      // One place that may be anywhere in the solid leaves nothing for the others to add.
      (:full, []) => return Bands.single(place, solid, reading)
      (:clear, _) | (:partial, []) => places.push(place)
      else => for half in group.halves { pending.push(half) }
    }
  }

  Bands.any_of(places, solid)
}

// Where a plane that's known in the block `home` lies in another block.
fn Geology.carry(self, described: Plane, home: [Wall], block: [Wall]) -> Plane {
  var carried = described
  for index, wall in home {
    // Two blocks that are each in either wall may be in different ones.
    if wall != block[index] or wall is :either {
      carried = @faults[index].item.carry(carried, wall, block[index])
    }
  }

  carried
}

// A fault with its zone, or a layer's base, by its position in the site's list.
pub type Boundary = fault(Int) | base(Int)

pub fn Geology.name_of(self, boundary: Boundary) -> Text {
  match boundary {
    :fault(index) => @faults[index].item.name
    :base(index) => @layers[index].item.base_name()
  }
}

// A fault moves a plane without turning it, so this is the same in every block.
pub fn Geology.normal_of(self, boundary: Boundary) -> Vector {
  match boundary {
    :fault(index) => @faults[index].item.plane.normal
    :base(index) => @layers[index].item.base.normal
  }
}

pub fn Geology.zone_rock(self, fault: Int) -> RockId? { @faults[fault].item.zone?.rock }
