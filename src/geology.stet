// The mountain, and which rocks it has in a given piece of space.
part finds

import parallel
import ./fault { Block, Fault, Wall }
import ./fixes { Fixes }
import ./plane { Band, Bands, Margin, Plane, Reading }
import ./rocks { RockId }
import ./solid { Solid, tolerance }
import ./units { Vector }

// Each fault that may lie on either side of a solid, or of a plane's point, doubles the blocks that
// it could be in. Past this many, a fault's two walls are treated as one, which can name more rocks
// but never fewer.
const max_blocks = 64

// A point that's nearer than this to a plane isn't on either side of it.
const on_plane_distance = 0.001

// The normal of a layer's base points into the layer.
pub data Layer { name: Text, rock: RockId, base: Plane }

pub fn Layer.base_name(self) -> Text { "Base of {@name}" }

// Some blocks, halved again and again down to single ones. `merged` stands for them all, and is in
// either wall wherever they differ.
data Group { merged: Block, halves: List<Group> }

fn Group.of(blocks: [Block]) -> Group {
  first = blocks[0]
  if blocks.size == 1 { return Group { merged: first, halves: [] } }
  merged = List.filled_by(first.size, index => {
    if blocks.all(other => other[index] == first[index]) { first[index] } else { Wall.either }
  })

  middle = blocks.size / 2
  Group { merged, halves: [Group.of(blocks[..middle]), Group.of(blocks[middle..])] }
}

// A plane lies as it was described in the block that its point is in. That's `home` if every
// estimate is right, and in any case it's among `possible_homes`.
data Anchor {
  described: Plane,
  home: Block,
  possible_homes: List<Block>,
  grouped_homes: Group,
  anywhere: Plane,  // so uncertain that it takes in the plane's places in every block
}

// A fault with what's known of its plane, or a layer with what's known of its base.
data Placed<T> { item: T, evidence: Evidence }

// A fault displaces every layer, and the faults after it. Outside the faults' zones, a place
// belongs to the first layer whose base it's above, or else to the basement. So every place has
// just one rock, even where planes cross.
pub type Geology {
  faults: List<Placed<Fault>>,
  layers: List<Placed<Layer>>,
  basement: RockId,
  verdicts: Map<Text, Verdict> = Map(),
}

// A plane's known point is on a fault that displaces it.
pub data OnFault { name: Text, fault: Text }

pub fn Geology.new(
  faults: [Fault],
  layers: [Layer],
  basement: RockId,
  finds: [Find] = [],
) -> Geology {
  var geology = Geology { faults: [], layers: [], basement }
  for index, item in faults {
    own = finds.filter(find => find.boundary == :fault(index))
    evidence = geology.gather(item.name, item.plane, own)
    geology.faults.push(Placed { item, evidence })
  }

  for index, item in layers {
    own = finds.filter(find => find.boundary == :base(index))
    evidence = geology.gather(item.name, item.base, own)
    geology.layers.push(Placed { item, evidence })
  }

  geology
}

fn Geology.anchor_of(self, name: Str, described: Plane) -> Anchor {
  home = @home_of(name, described)
  possible_homes = @possible_homes_of(described, @faults)
  grouped_homes = Group.of(possible_homes)
  anywhere = @carry(described, grouped_homes.merged, List.filled(home.size, Wall.either))
  Anchor { described, home, possible_homes, grouped_homes, anywhere }
}

fn Geology.home_of(self, name: Str, described: Plane) -> Block {
  (block, on_fault) = @expected_block(described.point, @faults)
  if on_fault is some(fault) { fail OnFault { name, fault } }
  block
}

// The block that a place is in if every estimate is right, and the first fault with a slip that
// it's on. `faults` begins with the youngest. A place that's exactly on one is in its footwall.
fn Geology.expected_block(self, place: Vector, faults: [Placed<Fault>]) -> (Block, Text?) {
  var block = Block(), on_fault: Text? = none
  for younger in faults {
    height = @expected_in(younger.evidence, block).height_of(place)
    if on_fault is none and height.abs() < on_plane_distance and younger.item.slip is not none {
      on_fault = younger.item.name
    }

    block.push(younger.item.counts_as(if height > tolerance { :hanging_wall } else { :footwall }))
  }

  (block, on_fault)
}

// Every block that the uncertainties let a plane's point be in. `faults` begins with the youngest.
fn Geology.possible_homes_of(self, described: Plane, faults: [Placed<Fault>]) -> List<Block> {
  var blocks: List<Block> = [[]]
  for younger in faults {
    var narrower = List<Block>()
    for block in blocks {
      wall = younger.item.wall_of(described, @places_passing(younger.evidence, block, described))
      if wall is :either and blocks.size < max_blocks {
        narrower.push(block + [:hanging_wall])
        narrower.push(block + [:footwall])
      } else {
        narrower.push(block + [wall])
      }
    }

    blocks = narrower
  }

  blocks
}

// Each place where a plane may lie in one block.
fn Geology.places(self, anchor: Anchor, block: [Wall]) -> List<Plane> {
  anchor.possible_homes.map(home => @carry(anchor.described, home, block))
}

// Where its description puts a plane, as it passes a solid in one block. That's exact within
// `reach` of the solid. Farther off, the bands only say which sides of it the plane may be on.
fn Geology.bands(
  self,
  evidence: Evidence,
  block: [Wall],
  solid: Solid,
  reading: Reading,
  reach: F64 = 0.0,
) -> Bands {
  anchor = evidence.description

  // Nearly every plane is far from nearly every meter.
  if anchor.anywhere.overlap(solid, reach) is :clear {
    return Bands.single(anchor.anywhere, solid, reading)
  }

  if reading is :expected or anchor.possible_homes.size == 1 {
    return Bands.single(@carry(anchor.described, anchor.home, block), solid, reading)
  }

  var places = List<Plane>(), pending: List<read Group> = [anchor.grouped_homes]
  while pending.pop() is some(group) {
    place = evidence.fixes.carry_description(group.merged, block)
    match (place.overlap(solid, reach), group.halves) {
      // One place that may be anywhere in the solid leaves nothing for the others to add.
      (:full, []) => return Bands.single(place, solid, reading)
      (:clear, _) | (:partial, []) => places.push(place)
      else => for half in group.halves { pending.push(half) }
    }
  }

  Bands.any_of(places, solid)
}

// Where a plane that's known in the block `home` lies in another block.
fn Geology.carry(self, described: Plane, home: [Wall], block: [Wall]) -> Plane {
  var carried = described
  for index, wall in home {
    // Two blocks that are each in either wall may be in different ones.
    if wall != block[index] or wall is :either {
      carried = @faults[index].item.carry(carried, wall, block[index])
    }
  }

  carried
}

// Signs that the description may not say what its author meant.
pub fn Geology.warnings(self) -> List<Text> {
  var found = List<Text>()
  for older in @faults { found += @side_warnings(older.item.name, older.evidence) }

  for index, layer in @layers {
    name = @name_of(:base(index))
    found += @side_warnings(name, layer.evidence)
    (home, given) = (layer.evidence.description.home, layer.item.base.point)
    base = @expected_in(layer.evidence, home)
    point = given - base.normal * base.height_of(given)
    cover = @layers[..index].first_where(earlier => {
      @expected_in(earlier.evidence, home).height_of(point) > on_plane_distance
    }) else continue

    found.push(
      "{name}: its point is inside {cover.item.name}, which is listed earlier and hides it"
    )
  }

  found
}

fn Geology.side_warnings(self, name: Str, evidence: Evidence) -> List<Text> {
  @wall_warnings(name, evidence.description)
    + evidence.finds.flat_map(find => @wall_warnings(find.name, find.anchor))
}

fn Geology.wall_warnings(self, name: Str, anchor: Anchor) -> List<Text> {
  var found = List<Text>()
  for index, expected in anchor.home {
    younger = @faults[index].item
    if anchor.possible_homes.all(home => home[index] == expected) { continue }
    found.push(
      "{name}: its point may be on either side of {younger.name}, and both sides are allowed for"
    )
  }

  found
}

// A fault with its zone, or a layer's base, by its position in the site's list.
pub type Boundary = fault(Int) | base(Int)

pub fn Geology.name_of(self, boundary: Boundary) -> Text {
  match boundary {
    :fault(index) => @faults[index].item.name
    :base(index) => @layers[index].item.base_name()
  }
}

// A fault moves a plane without turning it, so this is the same in every block.
pub fn Geology.normal_of(self, boundary: Boundary) -> Vector {
  match boundary {
    :fault(index) => @faults[index].item.plane.normal
    :base(index) => @layers[index].item.base.normal
  }
}

pub fn Geology.zone_rock(self, fault: Int) -> RockId? { @faults[fault].item.zone?.rock }

pub data Piece { rock: RockId, solid: Solid }
pub data Contact { boundary: Boundary, solid: Solid }

// Once a rock or a boundary has been found in the whole solid, no more parts are listed for it.
// Faults in doubt would otherwise add one for each block.
pub type Findings {
  pub readonly pieces: List<Piece> = [],
  pub readonly contacts: List<Contact> = [],
  rocks_throughout: Set<RockId> = Set(),
  boundaries_throughout: Set<Boundary> = Set(),
}

fn Findings.add_piece(edit self, rock: RockId, part: Solid?) {
  solid = part else return
  if @rocks_throughout.has(rock) { return }
  if solid.is_uncut { @rocks_throughout.add(rock) }
  @pieces.push(Piece { rock, solid })
}

fn Findings.add_contacts(edit self, boundary: Boundary, parts: [Solid]) {
  for solid in parts {
    if @boundaries_throughout.has(boundary) { return }
    if solid.is_uncut { @boundaries_throughout.add(boundary) }
    @contacts.push(Contact { boundary, solid })
  }
}

// The part of a solid that may be in one block.
data Part { solid: Solid, block: Block }

// Divides a solid among the rocks. The pieces overlap where several rocks are possible.
pub fn Geology.carve(self, solid: Solid, reading: Reading) -> Findings {
  var found = Findings {}, parts: List<Part> = [Part { solid, block: [] }]
  for index in 0..@faults.size { parts = @carve_fault(index, parts, reading, edit found) }
  for part in parts { @carve_layers(part, reading, edit found) }

  // What's expected counts as possible. A block that stands for both walls of a fault can miss it,
  // since finds may put a plane somewhere else in each.
  if reading is :possible and not @verdicts.is_empty() {
    expected = @carve(solid, :expected)
    for piece in expected.pieces { found.add_piece(piece.rock, piece.solid) }
    for contact in expected.contacts { found.add_contacts(contact.boundary, [contact.solid]) }
  }

  found
}

// Adds the fault and its zone to what's found, and returns the parts in its walls.
fn Geology.carve_fault(
  self,
  index: Int,
  take parts: List<Part>,
  reading: Reading,
  edit found: Findings,
) -> List<Part> {
  Placed { item, evidence } = @faults[index]
  is_crowded = reading is :possible and parts.size >= max_blocks
  var walls = List<Part>()
  for part in take parts {
    Part { solid, block } = take part
    bands = @best_bands(evidence, block, solid, reading, item.reach())
    split = item.split(solid, bands, reading)
    found.add_contacts(:fault(index), split.contacts)
    if item.zone is some(zone) {
      for crushed in split.zone { found.add_piece(zone.rock, crushed) }
    }

    match (split.hanging_wall, split.footwall) {
      (none, none) => {}
      (some(upper), none) => walls.push(in_wall(upper, block, item, :hanging_wall))
      (none, some(lower)) => walls.push(in_wall(lower, block, item, :footwall))
      (some(_), some(_)) if is_crowded => walls.push(in_wall(solid, block, item, :either))
      (some(upper), some(lower)) => {
        walls.push(in_wall(upper, block, item, :hanging_wall))
        walls.push(in_wall(lower, block, item, :footwall))
      }
    }
  }

  walls
}

fn in_wall(solid: Solid, take block: Block, fault: Fault, wall: Wall) -> Part {
  block.push(fault.counts_as(wall))
  Part { solid, block }
}

fn Geology.carve_layers(self, part: Part, reading: Reading, edit found: Findings) {
  var rest = part.solid
  for index, layer in @layers {
    bands = @best_bands(layer.evidence, part.block, rest, reading)
    found.add_contacts(:base(index), bands.touching(rest))
    found.add_piece(layer.item.rock, bands.above(rest))
    rest = bands.below(rest) else return
  }

  found.add_piece(@basement, rest)
}
