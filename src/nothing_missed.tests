// Holds the forecast against the plain model's mountains: none of them may hold a surprise.
import random
import ./crossings
import ./forecast
import ./logbook { Outcome }
import ./model { Mountain, Surface, any_case }
import ./model_log { Logged, any_true_log, any_unconfirmed, logged_site }

test "a point that falls within a millimeter of a fault is refused" (seed: u32) {
  var rng = random.new(seed), case = any_case(edit rng), surfaces = case.described.surfaces
  fault = surfaces[0]
  beside = fault.strike() * 3.0 + fault.normal() * each(-0.0009, 0.0009)
  if case.described.faults == 0 { return }
  surfaces[1] = Surface { ..surfaces[1], point: fault.point + beside, chainage: none }
  case.described = Mountain.of(surfaces, case.described.faults)
  expect case.site() is none
}

test "no mountain that the description allows holds a surprise" (seed: u32, is_clustered: Bool) {
  var rng = random.new(seed), case = any_case(edit rng)
  if is_clustered { case.cluster(edit rng) }
  truths = List.filled_by(12, _ => case.any_truth(edit rng))
  site = case.site() else return
  rows = forecast.distance_table(site)
  expect rows[0].from == case.tunnel.start and rows[rows.size - 1].to == case.tunnel.end()
  for row in rows {
    for meter in row.from..row.to {
      for _ in 0..8 {
        place = case.tunnel.any_place(meter, edit rng)
        expect row.outlook.expected.has(case.described.rock_at(place))
        for truth in truths {
          met = truth.rock_at(place)
          expect row.outlook.names(met) and case.demands[met] <= row.outlook.support.demand
        }
      }
    }
  }
}

test "a rock that's expected is really there" (seed: u32) {
  var rng = random.new(seed)
  case = any_case(edit rng)
  site = case.site() else return
  for meter in case.tunnel.start..case.tunnel.end() {
    for piece in forecast.pieces_at(site, meter, :expected) {
      corners = piece.solid.corners()
      var middle = corners[0]
      for corner in corners { middle = middle + (corner - corners[0]) / F64(corners.size) }
      expect case.described.rock_at(middle) == piece.rock
      expect case.tunnel.holds(meter, middle)
    }
  }
}

test "a boundary is met only where it's listed" (seed: u32, is_clustered: Bool) {
  var rng = random.new(seed), case = any_case(edit rng)
  if is_clustered { case.cluster(edit rng) }
  site = case.site() else return
  listed = crossings.find(site)
  truths = List.filled_by(12, _ => case.any_truth(edit rng))
  for meter in case.tunnel.start..case.tunnel.end() {
    for _ in 0..6 {
      a = case.tunnel.any_place(meter, edit rng)
      b = case.tunnel.any_place(meter, edit rng)
      if case.described.boundary_between(a, b) is some(met) {
        expect listed.any(crossing => {
          run = crossing.expected else return false
          crossing.boundary == met and run.enters.chainage - 1.0 < F64(meter) < run.leaves.chainage
        })
      }

      for met in truths.filter_map(truth => truth.boundary_between(a, b)) {
        expect listed.any(
          crossing => crossing.boundary == met and crossing.earliest <= meter < crossing.latest
        )
      }
    }
  }
}

test "a true log never conflicts, and its mountain holds no surprise" (
  seed: u32,
  is_clustered: Bool,
) {
  var rng = random.new(seed), case = any_case(edit rng)
  if is_clustered { case.cluster(edit rng) }
  truth = case.any_truth(edit rng)
  var log = any_true_log(case, truth, rng.below(40), edit rng)
  for find in any_true_log(case, truth, rng.below(10), edit rng) {
    if find.uncertainty is not none { log.push(Logged { ..find, is_confirmed: false }) }
  }

  site = logged_site(case, log, edit rng) else return
  expect site.log.map(checked => checked.outcome)
    == log.map(entry => if entry.is_confirmed { Outcome.agrees } else { :unconfirmed })

  listed = crossings.find(site)
  for row in forecast.distance_table(site) {
    for meter in row.from..row.to {
      for _ in 0..30 {
        (a, b) = (case.tunnel.any_place(meter, edit rng), case.tunnel.any_place(meter, edit rng))
        rock = truth.rock_at(a)
        expect row.outlook.names(rock) and case.demands[rock] <= row.outlook.support.demand
        met = truth.boundary_between(a, b) else continue
        expect listed.any(
          crossing => crossing.boundary == met and crossing.earliest <= meter < crossing.latest
        )
      }
    }
  }
}

test "an unconfirmed find conflicts just when it would if it were confirmed, and logged last" (
  seed: u32,
  is_clustered: Bool,
) {
  var rng = random.new(seed), case = any_case(edit rng)
  if is_clustered { case.cluster(edit rng) }
  truth = case.any_truth(edit rng)
  log = any_true_log(case, truth, rng.below(20), edit rng)
  finds = any_unconfirmed(case, 4, edit rng)
  site = logged_site(case, finds + log, edit rng) else return
  for at, find in finds {
    // A confirmed find is refused if it's on a fault.
    confirmed =
      logged_site(case, log + [Logged { ..find, is_confirmed: true }], edit rng) else continue
    expect (site.log[at].outcome is :conflicts) == (confirmed.log[log.size].outcome is :conflicts)
  }
}
