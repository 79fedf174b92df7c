// The log of what was met, held against the mountain.
import parallel
import ./geology { Geology }
import ./rocks { RockId }
import ./solid { Solid, tolerance }
import ./units { Vector }

// A rock agrees if it's possible this near to its place.
const rock_distance = 0.001

pub type Met = rock(RockId)

pub data Entry { name: Text, place: Vector, met: Met }

pub data Checked { entry: Entry, agrees: Bool }

pub fn check(geology: Geology, entries: [Entry]) -> List<Checked> {
  parallel.map(entries, entry => match entry.met {
    :rock(rock) => Checked { entry, agrees: is_possible(geology, rock, entry.place) }
  })
}

fn is_possible(geology: Geology, rock: RockId, place: Vector) -> Bool {
  // The ball is a little larger, so that a rock that only just reaches it is found.
  around = Solid.ball(place, rock_distance + 2.0 * tolerance)
  geology.carve(around, :possible).pieces.any(piece => piece.rock == rock)
}
