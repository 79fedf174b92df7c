// The mountain: its faults and its layers, with what's known of where each one lies.
part carving, finds, homes, warnings

import parallel
import ./described { Anchor, Described }
import ./evidence { Evidence }
import ./fault { Block, Fault, Wall }
import ./plane { Margin, Plane, Reading, on_plane_distance }
import ./rocks { RockId }
import ./solid { Solid }
import ./units { Vector, tolerance }

// Each fault that may lie on either side of a solid, or of a plane's point, doubles the blocks that
// it could be in. Past this many, a fault's two walls are treated as one, which can name more rocks
// but never fewer.
const max_blocks = 64

// The normal of a layer's base points into the layer.
pub data Layer { name: Text, rock: RockId, base: Plane }

pub fn Layer.base_name(self) -> Text { "Base of {@name}" }

// A fault with what's known of its plane, or a layer with what's known of its base.
data Placed<T> { item: T, evidence: Evidence }

// A fault displaces every layer, and the faults after it. Outside the faults' zones, a place
// belongs to the first layer whose base it's above, or else to the basement. So every place has
// just one rock, even where planes cross.
pub type Geology {
  faults: List<Placed<Fault>>,
  layers: List<Placed<Layer>>,
  basement: RockId,
  has_finds: Bool,
  verdicts: Map<Text, Verdict>,  // on each confirmed find, by its name
}

// `finds` has the confirmed ones.
pub fn Geology.new(
  faults: [Fault],
  layers: [Layer],
  basement: RockId,
  finds: [Find] = [],
) -> Geology {
  var placed_faults = List<Placed<Fault>>(), placed_layers = List<Placed<Layer>>()
  var verdicts = Map<Text, Verdict>()
  for index, item in faults {
    surroundings = Surroundings.of(:fault(index), placed_faults, placed_layers)
    own = finds.filter(find => find.boundary == :fault(index))
    evidence = surroundings.gather(item.name, item.plane, own, edit verdicts)
    placed_faults.push(Placed { item, evidence })
  }

  for index, item in layers {
    surroundings = Surroundings.of(:base(index), placed_faults, placed_layers)
    own = finds.filter(find => find.boundary == :base(index))
    evidence = surroundings.gather(item.name, item.base, own, edit verdicts)
    placed_layers.push(Placed { item, evidence })
  }

  has_finds = not finds.is_empty()
  Geology { faults: placed_faults, layers: placed_layers, basement, has_finds, verdicts }
}

// A fault with its zone, or a layer's base, by its position in the site's list.
pub type Boundary = fault(Int) | base(Int)

pub fn Geology.name_of(self, boundary: Boundary) -> Text {
  match boundary {
    :fault(index) => @faults[index].item.name
    :base(index) => @layers[index].item.base_name()
  }
}

// A fault moves a plane without turning it, so this is the same in every block.
pub fn Geology.normal_of(self, boundary: Boundary) -> Vector {
  match boundary {
    :fault(index) => @faults[index].item.plane.normal
    :base(index) => @layers[index].item.base.normal
  }
}

pub fn Geology.zone_rock(self, fault: Int) -> RockId? { @faults[fault].item.zone?.rock }
