// The log of what was met, held against the mountain.
import parallel
import ./geology { Boundary, Find, Geology }
import ./plane { Margin }
import ./rocks { RockId }
import ./solid { Solid }
import ./units { Vector, tolerance }

// A rock agrees if it's possible this near to its place.
const rock_distance = 0.001

// Whether a geologist has checked a find. Only then does it narrow the forecast.
pub type Status = confirmed | unconfirmed

pub type Met = rock(RockId) | find(Boundary, uncertainty: Margin, Status)

pub data Entry { name: Text, place: Vector, met: Met }

pub type Outcome = agrees | conflicts | unconfirmed

table outcome_of_find(agrees: Bool, status: Status) -> Outcome {
  false | _            => :conflicts
  true  | :confirmed   => :agrees
  true  | :unconfirmed => :unconfirmed
}

// Only a find has an `off_by`.
pub data Checked { entry: Entry, off_by: F64? = none, outcome: Outcome }

// These are all that the mountain is told of the log.
pub fn confirmed_finds(entries: [Entry]) -> List<Find> {
  entries.filter_map(entry => {
    :find(boundary, uncertainty, :confirmed) = entry.met else return none
    Find { name: entry.name, boundary, place: entry.place, uncertainty }
  })
}

// Wherever it stands in the log, an unconfirmed find leaves the others just as they'd be without
// it.
pub proof fn unconfirmed_is_left_out(entries: [Entry], without: [Entry], at: Int) {
  require 0 <= at < entries.size and entries[at].met is :find(_, _, :unconfirmed)
  require identical(without, entries[..at] + entries[at + 1..])

  claim identical(confirmed_finds(entries), confirmed_finds(without))
}

// `geology` has to have been made with these entries' confirmed finds.
pub fn check(geology: Geology, entries: [Entry]) -> List<Checked> {
  // No entry goes unchecked, and they keep their order.
  claim result.size == entries.size
    and every at, checked in result { identical(checked.entry, entries[at]) }

  // An unconfirmed find conflicts just when it fails its check, and is otherwise marked as
  // unconfirmed. No other entry is.
  claim every checked in result {
    if checked.entry.met is :find(boundary, uncertainty, :unconfirmed) {
      find = Find { name: checked.entry.name, boundary, place: checked.entry.place, uncertainty }
      if geology.verdict_on_unconfirmed(find).agrees {
        checked.outcome is :unconfirmed
      } else {
        checked.outcome is :conflicts
      }
    } else {
      checked.outcome is not :unconfirmed
    }
  }

  parallel.map(entries, entry => match entry.met {
    :rock(rock) => {
      outcome: Outcome = if is_possible(geology, rock, entry.place) { :agrees } else { :conflicts }
      Checked { entry, outcome }
    }
    :find(boundary, uncertainty, status) => {
      find = Find { name: entry.name, boundary, place: entry.place, uncertainty }
      verdict = match status {
        :confirmed => geology.verdict_on_confirmed(find.name)
        :unconfirmed => geology.verdict_on_unconfirmed(find)
      }

      Checked { entry, off_by: verdict.off_by, outcome: outcome_of_find(verdict.agrees, status) }
    }
  })
}

fn is_possible(geology: Geology, rock: RockId, place: Vector) -> Bool {
  // The ball is a little larger, so that a rock that only just reaches it is found.
  around = Solid.ball(place, rock_distance + 2.0 * tolerance)
  geology.carve(around, :possible).pieces.any(piece => piece.rock == rock)
}
