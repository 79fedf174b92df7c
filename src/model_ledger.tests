// A slow model of the rules for finds. It shares no code with the program, and skips nothing.
import ./model { Case, Surface }
import ./model_leeway { Allowed, Heights, Walls, allowed_by, height_and_doubt }
import ./model_log { Logged }
import ./model_tunnel { Place }

const rounding = 1e-6
const just_reaching = 1e-5

// The point of a surface's description, or of a find of it.
pub data KnownPoint { point: Place, uncertainty: F64, home: Walls, homes: List<Walls> }

// The least and the most that a place may be above a surface.
type Range = (F64, F64)

// Each surface's description comes first in its `points`. `verdicts` has how far off each find was,
// and whether it agreed, by its position in the log.
pub data Ledger {
  case: Case,
  points: List<List<KnownPoint>> = [],
  verdicts: Map<Int, (F64, Bool)> = Map(),
  has_point_on_fault: Bool = false,
}

fn Ledger.range(
  self,
  index: Int,
  known: KnownPoint,
  home: [Bool],
  place: Place,
  walls: [Bool],
  blur: F64,
) -> Range {
  surface = Surface { ..@case.described.surfaces[index], point: known.point }
  limit = Surface { ..@case.limits[index], shift: known.uncertainty }
  (height, doubt) = height_and_doubt(@case, surface, limit, home, place, walls, blur)
  (height - doubt, height + doubt)
}

// The heights that all of `points` allow. Such a range begins and ends where one of theirs does.
fn Ledger.common(
  self,
  index: Int,
  points: [KnownPoint],
  place: Place,
  walls: [Bool],
  blur: F64 = 0.0,
) -> List<Range> {
  by_each =
    points.map(known => known.homes.map(home => @range(index, known, home, place, walls, blur)))
  var ends = by_each.flat_map(ranges => ranges.flat_map(((low, high)) => [low, high]))
  var found = List<Range>()
  ends.sort_by(end => end)
  for at, end in ends {
    for (low, high) in [(end, end), (end, ends.get(at + 1) else end)] {
      if by_each.all(
        ranges => ranges.any(own => own.0 - just_reaching <= low and high <= own.1 + just_reaching)
      ) {
        found.push((low, high))
      }
    }
  }

  found
}

fn Ledger.ranges(self, index: Int, place: Place, walls: [Bool], blur: F64 = 0.0) -> List<Range> {
  by_all = @common(index, @points[index], place, walls, blur)
  if by_all.is_empty() { @common(index, @points[index][..1], place, walls, blur) } else { by_all }
}

// How high a place is above where a surface is expected.
fn Ledger.height(self, index: Int, place: Place, walls: [Bool]) -> F64 {
  points = @points[index]
  last = points[1..].last_where(known => known.home == walls) else points[points.size - 1]
  var carried = last.point
  for younger, is_hanging in walls {
    if is_hanging == last.home[younger] { continue }
    carried = carried
      + @case.described.surfaces[younger].movement() * if is_hanging { 1.0 } else { -1.0 }
  }

  missed_by = @ranges(index, carried, walls)
      .map(((low, high)) => 0.0.clamp(low, high))
      .min_by(height => height.abs())
    else panic("a description allows something")
  @case.described.surfaces[index].normal().dot(place - carried) + missed_by
}

fn Ledger.heights(self, index: Int, place: Place, walls: [Bool], blur: F64, spare: F64) -> Heights {
  expected = @height(index, place, walls)
  ranges = @ranges(index, place, walls, blur) + [(expected, expected)]
  Heights.of(ranges.map(((low, high)) => (low - spare, high + spare)))
}

fn Ledger.locate(edit self, index: Int, point: Place, uncertainty: F64) -> KnownPoint {
  var home = Walls(), homes: List<Walls> = [[]]
  for younger in 0..min(index, @case.described.faults) {
    height = @height(younger, point, home)
    if height.abs() < 0.001 { @has_point_on_fault = true }
    home.push(height > 0.0)
    stray = uncertainty / @case.limits[younger].dip.to_radians().cos()
    homes = homes.flat_map(walls => {
      is_on_fault = @points[younger].size > 1
        and @ranges(younger, point, walls).all(((low, high)) => max(-low, high) < 0.001)
      @heights(younger, point, walls, 0.0, if is_on_fault { stray + 0.002 } else { stray })
        .divide(walls, rounding)
    })
  }

  KnownPoint { point, uncertainty, home, homes }
}

// Whether a surface may be seen at a find, on one side of each fault. Heights are square to the
// described surface, and a find's uncertainty is square to the tilted one.
fn Ledger.agrees_in(self, index: Int, find: KnownPoint, walls: [Bool]) -> Bool {
  for earlier in @case.described.faults..max(index, @case.described.faults) {
    inside_by = @heights(earlier, find.point, walls, 0.0, 0.0).least
    cosine = @case.limits[earlier].dip.to_radians().cos()
    if inside_by * cosine > find.uncertainty + just_reaching { return false }
  }

  nearest = Heights.of(@common(index, @points[index], find.point, walls)).nearest
  nearest * @case.limits[index].dip.to_radians().cos() <= find.uncertainty + just_reaching
}

pub fn Ledger.of(case: Case, log: [Logged]) -> Ledger {
  var ledger = Ledger { case }
  for index, surface in case.described.surfaces {
    description = ledger.locate(index, surface.point, case.limits[index].shift)
    ledger.points.push([description])
    for at, entry in log {
      uncertainty = entry.uncertainty else continue
      if entry.number != index or not entry.is_confirmed { continue }
      find = ledger.locate(index, entry.place, uncertainty)
      if ledger.has_point_on_fault { return ledger }
      agrees = find.homes.any(walls => ledger.agrees_in(index, find, walls))
      ledger.verdicts[at] = (ledger.height(index, find.point, find.home).abs(), agrees)
      if agrees { ledger.points[index].push(find) }
    }

    if ledger.has_point_on_fault { return ledger }
  }

  ledger
}

// How far an unconfirmed find is from its surface in its own block, with all the others taken.
pub fn Ledger.final_distance(self, entry: Logged) -> F64 {
  var walls = Walls()
  for younger in 0..min(entry.number, @case.described.faults) {
    walls.push(@height(younger, entry.place, walls) > rounding)
  }

  @height(entry.number, entry.place, walls).abs()
}

// An unconfirmed find is checked with all the others taken. On a fault, it may be in either wall.
pub fn Ledger.final_agrees(self, entry: Logged) -> Bool {
  var scratch = copy self
  uncertainty = entry.uncertainty else panic("it's a find")
  var find = scratch.locate(entry.number, entry.place, uncertainty)
  if scratch.has_point_on_fault {
    find.homes = scratch.locate(entry.number, entry.place, max(uncertainty, 0.002)).homes
  }

  find.homes.any(walls => @agrees_in(entry.number, find, walls))
}

// A tilt is reckoned with the blur of a whole meter, or else at just that place.
pub fn Ledger.possible_at(self, place: Place, spare: F64, is_blurred: Bool) -> Allowed {
  allowed_by(@case, (index, walls, blur) => {
    @heights(index, place, walls, if is_blurred { blur } else { 0.0 }, spare)
  })
}

pub fn Ledger.expected_at(self, place: Place) -> Allowed {
  exact = Case { ..@case, limits: @case.limits.map(_ => Surface {}) }
  allowed_by(exact, (index, walls, _) => {
    height = @height(index, place, walls)
    Heights.of([(height - 0.001, height + 0.001)])
  })
}
