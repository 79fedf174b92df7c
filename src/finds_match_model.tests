// Holds what the program makes of a log against the slow model of the rules for finds.
import random { Rng }
import ./crossings
import ./forecast
import ./model { any_bounded_case }
import ./model_ledger { Ledger }
import ./model_log { Logged, any_log_with_hidden_bases, any_unconfirmed, logged_site }
import ./model_tunnel { Place }
import ./read_contacts { contacts_at }
import ./site { Site }
import ./solid { Solid }

// The entries come from two mountains, and some finds are hidden there, so some conflict. None if
// the site is rightly refused.
fn any_ledger(is_clustered: Bool, edit rng: Rng) -> (Ledger, List<Logged>, Site)? {
  case = any_bounded_case(is_clustered, edit rng)
  var log = List<Logged>()
  for most in [20, 6] {
    truth = case.any_truth(edit rng)
    log += any_log_with_hidden_bases(case, truth, rng.below(most), edit rng)
  }

  log += any_unconfirmed(case, rng.below(8), edit rng)
  rng.shuffle(edit log)
  (ledger, site) = (Ledger.of(case, log), logged_site(case, log, edit rng))
  expect (site is none) == ledger.has_point_on_fault
  (ledger, log, try site)
}

test "each entry is as far off as the model says, and agrees just when it does there" (
  seed: u32,
  is_clustered: Bool,
) {
  var rng = random.new(seed)
  (ledger, log, site) = any_ledger(is_clustered, edit rng) else return
  for at, entry in log {
    checked = site.log[at]
    if not entry.is_confirmed {
      expect checked.outcome == if ledger.final_agrees(entry) { :unconfirmed } else { :conflicts }
      expect checked.off_by is some(meters) and (meters - ledger.final_distance(entry)).abs() < 1e-4
    } else if ledger.verdicts.get(at) is some((off_by, agrees)) {
      expect checked.outcome == if agrees { :agrees } else { :conflicts }
      expect checked.off_by is some(meters) and (meters - off_by).abs() < 1e-4
    } else {
      spare = if checked.outcome is :agrees { 0.002 } else { 0.0 }
      is_possible = ledger.possible_at(entry.place, spare, false).rocks.has(entry.number)
      expect checked.outcome == if is_possible { :agrees } else { :conflicts }
    }
  }
}

fn any_corner(solid: Solid, edit rng: Rng) -> Place {
  corners = solid.corners()
  corners[rng.below(corners.size)]
}

test "rocks and boundaries are expected and possible just where the finds put them" (
  seed: u32,
  is_clustered: Bool,
) {
  var rng = random.new(seed)
  (ledger, _, site) = any_ledger(is_clustered, edit rng) else return
  tunnel = ledger.case.tunnel
  listed = crossings.find(site)
  for _ in 0..4 {
    meter = tunnel.start + rng.below(tunnel.end() - tunnel.start)
    place = tunnel.any_place(meter, edit rng)
    outlook = forecast.outlook_at(site, meter)
    expect ledger.expected_at(place).rocks.any(rock => outlook.expected.has(rock))
    expect ledger.possible_at(place, -0.001, false).rocks.all(rock => outlook.names(rock))
    for piece in forecast.pieces_at(site, meter, :expected) {
      expect ledger.expected_at(any_corner(piece.solid, edit rng)).rocks.has(piece.rock)
    }

    pieces = forecast.pieces_at(site, meter, :possible)
    for rock in outlook.possible {
      own = pieces.filter(piece => piece.rock == rock)
      corner = any_corner(own[rng.below(own.size)].solid, edit rng)
      expect ledger.possible_at(corner, 0.001, true).rocks.has(rock)
    }

    for crossing in listed.filter(crossing => crossing.earliest <= meter < crossing.latest) {
      solids = contacts_at(site, meter, :possible, crossing.boundary)
      corner = any_corner(solids[rng.below(solids.size)], edit rng)
      expect ledger.possible_at(corner, 0.001, true).boundaries.has(crossing.boundary)
    }
  }
}
