// The log of what was met, held against the mountain.
import parallel
import ./geology { Boundary, Find, Geology }
import ./plane { Margin }
import ./rocks { RockId }
import ./solid { Solid, tolerance }
import ./units { Vector }

// A rock agrees if it's possible this near to its place.
const rock_distance = 0.001

pub type Met =
  | rock(RockId)
  | boundary(Boundary, uncertainty: Margin)
  | unconfirmed(Boundary, uncertainty: Margin)

pub data Entry { name: Text, place: Vector, met: Met }

pub type Outcome = agrees | conflicts | unconfirmed

fn Outcome.of(agrees: Bool) -> Outcome {
  if agrees { :agrees } else { :conflicts }
}

// Only a find has an `off_by`.
pub data Checked { entry: Entry, off_by: F64? = none, outcome: Outcome }

// The confirmed finds, which are all that the mountain is told of the log.
pub fn finds(entries: [Entry]) -> List<Find> {
  entries.filter_map(entry => {
    :boundary(boundary, uncertainty) = entry.met else return none
    Find { name: entry.name, boundary, place: entry.place, uncertainty }
  })
}

// Wherever it stands in the log, an unconfirmed find leaves the others just as they'd be without
// it.
pub proof fn unconfirmed_is_left_out(entries: [Entry], without: [Entry], at: Int) {
  require 0 <= at < entries.size and entries[at].met is :unconfirmed(_, _)
  require identical(without, entries[..at] + entries[at + 1..])

  claim identical(finds(entries), finds(without))
}

// `geology` has to have been made with these entries' finds.
pub fn check(geology: Geology, entries: [Entry]) -> List<Checked> {
  // No entry goes unchecked, and they keep their order.
  claim result.size == entries.size
    and every at, checked in result { identical(checked.entry, entries[at]) }

  // An unconfirmed find conflicts just when it fails its check, and is otherwise marked as
  // unconfirmed. No other entry is.
  claim every checked in result {
    if checked.entry.met is :unconfirmed(boundary, uncertainty) {
      if geology.verdict_on_report(boundary, checked.entry.place, uncertainty).agrees {
        checked.outcome is :unconfirmed
      } else {
        checked.outcome is :conflicts
      }
    } else {
      checked.outcome is not :unconfirmed
    }
  }

  parallel.map(entries, entry => match entry.met {
    :rock(rock) => Checked { entry, outcome: Outcome.of(is_possible(geology, rock, entry.place)) }
    :boundary(_, _) => {
      verdict = geology.verdict_on(entry.name)
      Checked { entry, off_by: verdict.off_by, outcome: Outcome.of(verdict.agrees) }
    }
    :unconfirmed(boundary, uncertainty) => {
      verdict = geology.verdict_on_report(boundary, entry.place, uncertainty)
      outcome: Outcome = if verdict.agrees { :unconfirmed } else { :conflicts }
      Checked { entry, off_by: verdict.off_by, outcome }
    }
  })
}

fn is_possible(geology: Geology, rock: RockId, place: Vector) -> Bool {
  // The ball is a little larger, so that a rock that only just reaches it is found.
  around = Solid.ball(place, rock_distance + 2.0 * tolerance)
  geology.carve(around, :possible).pieces.any(piece => piece.rock == rock)
}
