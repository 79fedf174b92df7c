// Bounds the forecast from above, since naming every rock everywhere would surprise nobody either.
// The program only proposes the place to look at. The model decides what may be there.
import random { Rng }
import ./crossings
import ./forecast
import ./model { any_bounded_case, any_case }
import ./model_leeway { Allowed, Leeway }
import ./read_contacts { contacts_at }
import ./solid { Solid }

// What's allowed at any corner of any of the solids, which has to be in that meter of the bore.
fn allowed_in(leeway: Leeway, meter: Int, solids: [Solid], edit rng: Rng) -> Allowed {
  expect not solids.is_empty()
  corners = solids[rng.below(solids.size)].corners()
  corner = corners[rng.below(corners.size)]
  expect leeway.case.tunnel.holds(meter, corner)
  leeway.allowed_at(corner)
}

test "a rock is possible only where the uncertainties add up to it" (
  seed: u32,
  is_clustered: Bool,
) {
  var rng = random.new(seed)
  case = any_bounded_case(is_clustered, edit rng)
  site = case.site() else return
  leeway = Leeway.of(case, 0.001)
  for row in forecast.distance_table(site) {
    named = row.outlook.expected + row.outlook.possible
    expect named.map(rock => case.demands[rock]).max() == row.outlook.support.demand
    for meter in row.from..row.to {
      pieces = forecast.pieces_at(site, meter, :possible)
      for rock in named {
        solids = pieces.filter(piece => piece.rock == rock).map(piece => piece.solid)
        expect allowed_in(leeway, meter, solids, edit rng).rocks.has(rock)
      }
    }
  }
}

test "a boundary is listed only where the uncertainties add up to it" (
  seed: u32,
  is_clustered: Bool,
) {
  var rng = random.new(seed)
  case = any_bounded_case(is_clustered, edit rng)
  site = case.site() else return
  leeway = Leeway.of(case, 0.001)
  for crossing in crossings.find(site) {
    for meter in crossing.earliest..crossing.latest {
      solids = contacts_at(site, meter, :possible, crossing.boundary)
      expect allowed_in(leeway, meter, solids, edit rng).boundaries.has(crossing.boundary)
    }
  }
}

test "a boundary is really there where it enters, where it leaves and in between" (seed: u32) {
  var rng = random.new(seed)
  case = any_case(edit rng)
  site = case.site() else return
  exact = Leeway.exact(case, 0.02)
  for crossing in crossings.find(site) {
    run = crossing.expected else continue
    for end in [run.enters, run.leaves] {
      place = case.tunnel.place(end.chainage, end.on_face.x, end.on_face.y)
      expect exact.allowed_at(place).boundaries.has(crossing.boundary)
      expect F64(crossing.earliest) - 0.001 <= end.chainage <= F64(crossing.latest) + 0.001
    }

    for meter in crossing.earliest..crossing.latest {
      if not run.enters.chainage < F64(meter) + 0.5 < run.leaves.chainage { continue }
      solids = contacts_at(site, meter, :expected, crossing.boundary)
      expect allowed_in(exact, meter, solids, edit rng).boundaries.has(crossing.boundary)
    }
  }
}
