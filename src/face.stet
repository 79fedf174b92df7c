// What the crew sees at one chainage, looking ahead into the next meter.
import ./forecast { distance_table, outlook_at, pieces_at }
import ./geology { Piece }
import ./polygon { area, convex_hull }
import ./rocks { Outlook, RockId }
import ./site { Site }
import ./units { Point, tolerance }

// A piece of rock, seen from the front. `exposed` is the part of it that's on the face itself, and
// is empty if the piece begins farther into the meter.
pub data Patch { rock: RockId, outline: List<Point>, exposed: List<Point> }

// `allowed` has everything that uncertainty allows, including what's expected.
pub data Face { chainage: Int, outlook: Outlook, expected: List<Patch>, allowed: List<Patch> }

pub fn Face.at(site: Site, chainage: Int) -> Face {
  claim result.chainage == chainage and result.outlook == outlook_at(site, chainage)

  // A rock is named just when it has a place on the face.
  claim every id in 0..site.rocks.size {
    result.outlook.expected.has(id) == result.expected.any(patch => patch.rock == id)
  }

  claim every id in 0..site.rocks.size {
    result.outlook.names(id)
      == (result.expected.any(patch => patch.rock == id)
        or result.allowed.any(patch => patch.rock == id))
  }

  Face {
    chainage,
    outlook: outlook_at(site, chainage),
    expected: pieces_at(site, chainage, :expected).map(piece => Patch.of(site, chainage, piece)),
    allowed: pieces_at(site, chainage, :possible).map(piece => Patch.of(site, chainage, piece)),
  }
}

// A face has the same rocks and the same support class as the table's row for its chainage.
pub proof fn agrees_with_table(site: Site, chainage: Int) {
  claim if Face.at(site, chainage) returns face {
    every row in distance_table(site) {
      if row.from <= chainage < row.to { face.outlook == row.outlook }
    }
  }
}

fn Patch.of(site: Site, chainage: Int, piece: Piece) -> Patch {
  claim result.rock == piece.rock

  corners = site.bore.locate(chainage, piece.solid.corners())
  in_front = corners.filter(corner => corner.chainage < F64(chainage) + tolerance)
  exposed = convex_hull(in_front.map(corner => corner.on_face), point => point)
  Patch {
    rock: piece.rock,
    outline: convex_hull(corners.map(corner => corner.on_face), point => point),
    exposed: if area(exposed) > tolerance { exposed } else { [] },
  }
}

// The share of the face itself, from 0 to 1, that a rock is expected to take up.
pub fn Face.share_of(self, rock: RockId) -> F64 {
  own = @expected.filter(patch => patch.rock == rock)
  own.sum(patch => area(patch.exposed)) / @expected.sum(patch => area(patch.exposed))
}
