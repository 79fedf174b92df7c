// Works out where a plane's description and all its finds let it lie. There may be thousands of
// finds, and every meter asks, so they're kept in clusters that can be skipped where they rule
// nothing out.
import ./displacement { Displacement, Origin, mixed }
import ./fault { Block, Wall }
import ./plane { Band, Bands, Plane }
import ./solid { Solid }
import ./units { Vector }

fn mix_in(edit origins: [Origin], others: [Origin]) {
  for at, other in others {
    if origins[at] != other { origins[at] = mixed }
  }
}

// One choice of a block for each point of a cluster. With every fault undone, the points are then
// within `radius` of `center`, and each allows the plane all of `band`. That's upside down if they
// differ by more than their uncertainties.
data Choice { origins: List<Origin>, center: Vector, radius: F64, band: Band }

fn Choice.take_in(edit self, other: Choice) {
  apart = other.center - @center
  radius = max(max(@radius, other.radius), (@radius + apart.length() + other.radius) / 2.0)
  @center = @center + apart.normalize_or_zero() * min(radius - @radius, apart.length())
  @radius = radius
  @band = Band.between(max(@band.low(), other.band.low()), min(@band.high(), other.band.high()))
  mix_in(edit @origins, other.origins)
}

// Points where the plane is known, divided again and again down to single ones. A single point has
// a choice for each block that it may be in. The choices differ only at the faults in `doubts`.
data Cluster {
  choices: List<Choice>,
  shared: List<Origin>,
  doubts: List<Int>,
  parts: List<Frozen<Cluster>>,
}

fn Cluster.new(take choices: List<Choice>, take parts: List<Frozen<Cluster>>) -> Frozen<Cluster> {
  choices.sort_by(choice => choice.band.level)
  var shared = choices[0].origins
  for choice in choices { mix_in(edit shared, choice.origins) }
  doubts = List
    .filled_by(shared.size, at => at)
    .filter(at => { choices.any(choice => choice.origins[at] != shared[at]) })

  Frozen.of(Cluster { choices, shared, doubts, parts })
}

fn Cluster.of(take singles: List<Frozen<Cluster>>) -> Frozen<Cluster> {
  if singles is [only] { return only }
  var least = singles[0].choices[0].center, most = least
  for single in singles {
    least = least.min(single.choices[0].center)
    most = most.max(single.choices[0].center)
  }

  singles.sort_by(single => single.choices[0].center.component((most - least).dominant_axis()))
  parts = singles.chunks(singles.size.ceil_div(4)).map(part => Cluster.of(copy part))

  // Any choices of the parts go together, but those at the same level have the most in common.
  fewest = parts.min_by(part => part.choices.size) else panic("there are several parts")
  var choices = fewest.choices
  for edit choice in choices {
    level = choice.band.level
    for part in parts {
      nearest = part.choices.find_min_by(other => (other.band.level - level).abs())
      choice.take_in(part.choices[nearest else panic("a point is in some block")])
    }
  }

  Cluster.new(choices, parts)
}

// Each find is in `singles`, and in one of `clusters`.
pub type FindIndex {
  plane: Plane,
  displacement: Displacement,
  description: Frozen<Cluster>,
  singles: List<Frozen<Cluster>> = [],
  clusters: List<Frozen<Cluster>> = [],
}

// `homes` has each block that the description's point may be in.
pub fn FindIndex.new(described: Plane, homes: [Block], displacement: Displacement) -> FindIndex {
  FindIndex { plane: described, description: single(described, homes, displacement), displacement }
}

pub fn FindIndex.add(edit self, find: Plane, homes: [Block]) {
  @singles.push(single(find, homes, @displacement))

  // There's a cluster for each power of two in the number of finds, so each is seldom rebuilt.
  joining = @singles.size.trailing_zeros()
  @clusters.truncate(@clusters.size - joining)
  @clusters.push(Cluster.of(copy @singles.last_items(1 << joining)))
}

// Once the last find has been added, one cluster for them all is quicker to ask.
pub fn FindIndex.finish(edit self) {
  if @clusters.size > 1 { @clusters = [Cluster.of(@singles)] }
}

fn single(known: Plane, homes: [Block], displacement: Displacement) -> Frozen<Cluster> {
  choices = homes.map(home => {
    center = known.point - displacement.movement(home)
    band = Band { level: known.normal.dot(center), margin: known.envelope().margin }
    Choice { origins: home.map(wall => Origin(Int(wall))), center, radius: 0.0, band }
  })

  Cluster.new(choices, [])
}

// A solid in one block. With every fault undone, its middle is at `restored`, and the plane has
// sunk by `rise`.
data Query { block: [Wall], restored: Vector, radius: F64, rise: F64 }

fn FindIndex.query(self, block: [Wall], solid: Solid) -> Query {
  moved = @displacement.movement(block)
  Query {
    block,
    restored: solid.center - moved,
    radius: solid.radius,
    rise: @plane.normal.dot(moved),
  }
}

fn FindIndex.shared_error(self, cluster: Cluster, query: Query) -> F64 {
  var error = 0.0
  for at, step in @displacement.steps {
    error += step.errors[cluster.shared[at]][Int(query.block[at])]
  }

  error
}

// Where every point of a cluster lets the plane lie, with one choice of their blocks.
fn FindIndex.band_of(
  self,
  cluster: Cluster,
  choice: Choice,
  shared_error: F64,
  query: Query,
) -> Band {
  error = cluster.doubts.sum(
    at => @displacement.steps[at].errors[choice.origins[at]][Int(query.block[at])]
  )
  apart = @plane.normal.cross(query.restored - choice.center).length()
  sway = (max(apart - choice.radius, 0.0) + query.radius) * @plane.tilt.tangent
  Band {
    level: choice.band.level + query.rise,
    margin: choice.band.margin + shared_error + error + sway,
  }
}

// The same for each choice. For a single point that's exact, and for several it may leave some out.
fn FindIndex.leeway(self, cluster: Cluster, query: Query) -> List<Band> {
  shared_error = @shared_error(cluster, query)
  cluster.choices.map(choice => @band_of(cluster, choice, shared_error, query))
}

// Whether the description and each find have one choice that takes in all of a band. That's far
// quicker to tell than where the edges of what they allow are.
pub fn FindIndex.plainly_allow(self, block: [Wall], solid: Solid, wanted: Band) -> Bool {
  query = @query(block, solid)
  @takes_in(@description, query, wanted)
    and @clusters.all(cluster => @takes_in(cluster, query, wanted))
}

fn FindIndex.takes_in(self, cluster: Cluster, query: Query, wanted: Band) -> Bool {
  shared_error = @shared_error(cluster, query)
  cluster.choices.any(choice => @band_of(cluster, choice, shared_error, query).covers(wanted))
    or (not cluster.parts.is_empty() and cluster.parts.all(part => @takes_in(part, query, wanted)))
}

// A cluster that hasn't been looked into yet. `cut` says roughly how much it may rule out.
data Pending { parts: [Frozen<Cluster>], leeway: Bands?, cut: F64 }

// Where the description and all the finds let the plane lie, as it passes a solid in one block.
// It's quicker to ask about just what's `within` some bands.
pub fn FindIndex.allowed(self, block: [Wall], solid: Solid, within: Bands? = none) -> Bands? {
  query = @query(block, solid)
  var bands = try Bands.of(@plane.normal, @leeway(@description, query))
  if within is some(wanted) { bands = try bands.intersection(wanted) }

  var pending = List<Pending>(), opened: [Frozen<Cluster>] = @clusters
  loop {
    for cluster in opened {
      var leeway = @leeway(cluster, query)
      cut = bands.most_cut_by(leeway)
      leeway.retain(band => bands.may_meet(band))
      pending.push(Pending { parts: cluster.parts, cut, leeway: Bands.of(@plane.normal, leeway) })
    }

    // The cluster that may cut off the most goes first, so that more of the rest can be skipped.
    pending[pending.size - opened.size..].sort_by(waiting => waiting.cut)
    opened = []
    next = pending.pop() else return bands
    if next.leeway is some(leeway) and leeway.covers(bands) { continue }
    if next.parts.is_empty() { bands = try bands.intersection(try next.leeway) }
    opened = next.parts
  }
}
