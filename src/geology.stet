// The mountain, and which rocks it has in a given piece of space.
import ./plane { Plane, Reading }
import ./rocks { RockId }
import ./solid { Solid }

// The normal of a layer's base points into the layer.
pub data Layer { name: Text, rock: RockId, base: Plane }

// A place belongs to the first layer whose base it's above, or else to the basement. So every place
// has just one rock, even where planes cross.
pub data Geology { layers: List<Layer>, basement: RockId }

pub data Piece { rock: RockId, solid: Solid }

// Divides a solid among the rocks. The pieces overlap where several rocks are possible.
pub fn Geology.carve(self, solid: Solid, reading: Reading) -> List<Piece> {
  var pieces = List<Piece>(), rest = solid
  for layer in @layers {
    band = layer.base.band(rest, reading)
    if band.above(rest) is some(inside) { pieces.push(Piece { rock: layer.rock, solid: inside }) }
    rest = band.below(rest) else return pieces
  }

  pieces.push(Piece { rock: @basement, solid: rest })
  pieces
}
