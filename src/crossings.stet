// Where each boundary enters and leaves the bore.
import parallel
import ./bore { Position }
import ./geology { Boundary }
import ./plane { Reading }
import ./site { Site }

// Chainages that differ by less than a millimeter are taken to be the same.
const slack = 0.001

// One unbroken run of a boundary through the bore.
pub data Passage { enters: Position, leaves: Position }

// A boundary may be in the bore from `earliest` to `latest`. It has no expected passage if only
// uncertainty brings it there. A curve or a fault can give one boundary several crossings.
pub data Crossing { boundary: Boundary, earliest: Int, expected: Passage?, latest: Int }

// The crossings, in the order in which they may begin.
pub fn find(site: Site) -> List<Crossing> {
  expected = passages(site, :expected)
  var found = List<Crossing>()
  for boundary, possible in passages(site, :possible) {
    for (earliest, latest) in windows(possible) {
      window = Crossing { boundary, earliest, expected: none, latest }
      runs = expected.get(boundary) else []
      inside = runs.filter(run => run.first_meter() <= latest and earliest <= run.last_meter())
      if inside.is_empty() { found.push(window) }
      for passage in inside { found.push(Crossing { ..window, expected: passage }) }
    }
  }

  found.sorted_by(crossing => crossing.earliest)
}

// The parts of boundaries that are in one meter, in the order in which they enter.
fn parts_at(site: Site, meter: Int, reading: Reading) -> List<(Boundary, Passage)> {
  contacts = site.bore.slices(meter).flat_map(slice => site.geology.carve(slice, reading).contacts)
  parts = contacts.map(contact => {
    corners = site.bore.locate(meter, contact.solid.corners())
    (contact.boundary, Passage.of(corners))
  })

  parts.sorted_by(entry => entry.1.enters.chainage)
}

fn passages(site: Site, reading: Reading) -> Map<Boundary, List<Passage>> {
  (start, end) = (site.bore.route.start, site.bore.route.end)
  var by_boundary = Map<Boundary, List<Passage>>()
  for parts in parallel.filled_by(end - start, along => parts_at(site, start + along, reading)) {
    for (boundary, part) in parts {
      edit runs = by_boundary.get_or_insert(boundary, [])
      if edit runs.last() is some(run) and part.enters.chainage <= run.leaves.chainage + slack {
        if part.leaves.chainage > run.leaves.chainage { run.leaves = part.leaves }
      } else {
        runs.push(part)
      }
    }
  }

  by_boundary
}

fn Passage.of(corners: [Position]) -> Passage {
  chainages = corners.map(corner => corner.chainage)
  (some(first), some(last)) = (chainages.min(), chainages.max()) else panic("a solid has corners")
  Passage { enters: middle_at(corners, first), leaves: middle_at(corners, last) }
}

// A boundary may come in along a whole edge at once, so this takes the middle of all that's there.
fn middle_at(corners: [Position], chainage: F64) -> Position {
  there = corners.filter(corner => (corner.chainage - chainage).abs() < slack)
  var low = there[0].on_face, high = low
  for corner in there {
    low = low.min(corner.on_face)
    high = high.max(corner.on_face)
  }

  Position { chainage, on_face: low.mix(high, 0.5) }
}

fn whole(chainage: F64) -> Int { chainage.to_int() else panic("a chainage is finite") }
fn Passage.first_meter(self) -> Int { whole((@enters.chainage + slack).floor()) }
fn Passage.last_meter(self) -> Int { whole((@leaves.chainage - slack).ceil()) }

// Widens passages that are in order to whole meters, and joins those that then meet.
fn windows(runs: [Passage]) -> List<(Int, Int)> {
  var joined = List<(Int, Int)>()
  for run in runs {
    if edit joined.last() is some(window) and run.first_meter() <= window.1 {
      window.1 = run.last_meter()
    } else {
      joined.push((run.first_meter(), run.last_meter()))
    }
  }

  joined
}
