// Logs what's met in the plain model's mountains.
import random { Rng }
import ./model { Case, Mountain, Surface }
import ./model_tunnel { Place, any_chainage, between }
import ./samples
import ./site { Site }

// A find of one of the model's surfaces, or else the rock that has that number.
pub data Logged { place: Place, number: Int, uncertainty: F64? = none, is_confirmed: Bool = true }

// Everything in it is really there.
pub fn any_true_log(case: Case, truth: Mountain, size: Int, edit rng: Rng) -> List<Logged> {
  any_log(case, truth, size, edit rng, sees_hidden: false)
}

// Also has finds of bases where an earlier layer has taken their place, so it may not be true.
pub fn any_log_with_hidden_bases(
  case: Case,
  truth: Mountain,
  size: Int,
  edit rng: Rng,
) -> List<Logged> {
  any_log(case, truth, size, edit rng, sees_hidden: true)
}

// Finds are up to their whole uncertainty off, often square to a surface.
fn any_log(
  case: Case,
  truth: Mountain,
  size: Int,
  edit rng: Rng,
  sees_hidden: Bool,
) -> List<Logged> {
  var log = List<Logged>()
  for _ in 0..size {
    reach = if rng.below(4) == 0 { 80.0 } else { 10.0 }
    (right, above) = (reach * (rng.float() - 0.5), reach * (rng.float() - 0.5))
    near = case.tunnel.place(any_chainage(case.tunnel, edit rng), right, above)
    if rng.below(3) == 0 {
      log.push(Logged { place: near, number: truth.rock_at(near) })
      continue
    }

    number = rng.below(truth.surfaces.size)
    found = truth.foot_on(number, near) else continue
    if truth.hides(number, found) and not sees_hidden { continue }
    way = match rng.below(3) {
      0 => truth.surfaces[number].normal()
      1 => truth.surfaces[rng.below(number + 1)].normal()
      else => Surface { dip: rng.float() * 180.0, direction: rng.float() * 360.0 }.normal()
    }

    uncertainty = between(edit rng, 0.0, 2.0)
    place = found + way * between(edit rng, -uncertainty, uncertainty)
    log.push(Logged { place, number, uncertainty })
  }

  log
}

// Unconfirmed finds of any surface, in a mountain of their own. Some are near it, and some are far
// off.
pub fn any_unconfirmed(case: Case, size: Int, edit rng: Rng) -> List<Logged> {
  rumor = case.any_truth(edit rng)
  var finds = any_log_with_hidden_bases(case, rumor, size, edit rng)
  for edit find in finds {
    if find.uncertainty is none { find.number = rng.below(rumor.surfaces.size) }
    find.uncertainty = find.uncertainty else 0.0
    find.is_confirmed = false
  }

  finds
}

// Reaches the place by a hole from anywhere in the tunnel.
pub fn Logged.json(self, case: Case, name: Str, edit rng: Rng) -> Text {
  chainage = any_chainage(case.tunnel, edit rng)
  (right, above) = (between(edit rng, -5.0, 5.0), between(edit rng, -5.0, 5.0))
  hole = @place - case.tunnel.place(chainage, right, above)
  azimuth = (hole.x.atan2(hole.y).to_degrees() + 360.0) % 360.0
  rise = hole.z.atan2(hole.x.hypot(hole.y)).to_degrees()
  more = ", \"right\": {right}, \"up\": {above}" + samples.hole(hole.length(), azimuth, rise)
  uncertainty = @uncertainty else return samples.rock_entry(name, "N{@number}", chainage, more)
  boundary = if @number < case.described.faults { "N{@number}" } else { "Base of N{@number}" }
  state = if @is_confirmed { "" } else { samples.unconfirmed }
  samples.find(name, boundary, chainage, uncertainty, more + state)
}

// None if a point is refused for being on a fault.
pub fn logged_site(case: Case, log: [Logged], edit rng: Rng) -> Site? {
  var entries = List<Text>()
  for at, entry in log { entries.push(entry.json(case, "E{at}", edit rng)) }
  site_with(case, entries)
}

pub fn site_with(case: Case, entries: [Text]) -> Site? {
  Site.read(samples.with_log(case.json(), entries)) catch e {
    expect e.message.contains("its point is on the fault")
    return none
  }
}
