// Finds which rocks and boundaries the mountain has in a given piece of space.
part of geology

pub data Piece { rock: RockId, solid: Solid }
pub data Contact { boundary: Boundary, solid: Solid }

// Once a rock or a boundary has been found in the whole solid, no more parts are listed for it.
// Faults in doubt would otherwise add one for each block.
pub type Findings {
  pub readonly pieces: List<Piece> = [],
  pub readonly contacts: List<Contact> = [],
  rocks_throughout: Set<RockId> = Set(),
  boundaries_throughout: Set<Boundary> = Set(),
}

fn Findings.add_piece(edit self, rock: RockId, part: Solid?) {
  solid = part else return
  if @rocks_throughout.has(rock) { return }
  if solid.is_uncut { @rocks_throughout.add(rock) }
  @pieces.push(Piece { rock, solid })
}

fn Findings.add_contacts(edit self, boundary: Boundary, parts: [Solid]) {
  for solid in parts {
    if @boundaries_throughout.has(boundary) { return }
    if solid.is_uncut { @boundaries_throughout.add(boundary) }
    @contacts.push(Contact { boundary, solid })
  }
}

// The part of a solid that may be in one block.
data Part { solid: Solid, block: Block }

// Divides a solid among the rocks. The pieces overlap where several rocks are possible.
pub fn Geology.carve(self, solid: Solid, reading: Reading) -> Findings {
  var found = Findings {}, parts: List<Part> = [Part { solid, block: [] }]
  for index in 0..@faults.size { parts = @carve_fault(index, parts, reading, edit found) }
  for part in parts { @carve_layers(part, reading, edit found) }

  // What's expected counts as possible. A block that stands for both walls of a fault can miss it,
  // since finds may put a plane somewhere else in each.
  if reading is :possible and @has_finds {
    expected = @carve(solid, :expected)
    for piece in expected.pieces { found.add_piece(piece.rock, piece.solid) }
    for contact in expected.contacts { found.add_contacts(contact.boundary, [contact.solid]) }
  }

  found
}

// Adds the fault and its zone to what's found, and returns the parts in its walls.
fn Geology.carve_fault(
  self,
  index: Int,
  take parts: List<Part>,
  reading: Reading,
  edit found: Findings,
) -> List<Part> {
  Placed { item, evidence } = @faults[index]
  is_crowded = reading is :possible and parts.size >= max_blocks
  var walls = List<Part>()
  for part in take parts {
    Part { solid, block } = take part
    bands = evidence.quick_bands(block, solid, reading, item.reach())
    split = item.split(solid, bands, reading)
    found.add_contacts(:fault(index), split.contacts)
    if item.zone is some(zone) {
      for crushed in split.zone { found.add_piece(zone.rock, crushed) }
    }

    match (split.hanging_wall, split.footwall) {
      (none, none) => {}
      (some(upper), none) => walls.push(in_wall(upper, block, item, :hanging_wall))
      (none, some(lower)) => walls.push(in_wall(lower, block, item, :footwall))
      (some(_), some(_)) if is_crowded => walls.push(in_wall(solid, block, item, :either))
      (some(upper), some(lower)) => {
        walls.push(in_wall(upper, block, item, :hanging_wall))
        walls.push(in_wall(lower, block, item, :footwall))
      }
    }
  }

  walls
}

fn in_wall(solid: Solid, take block: Block, fault: Fault, wall: Wall) -> Part {
  block.push(fault.counts_as(wall))
  Part { solid, block }
}

fn Geology.carve_layers(self, part: Part, reading: Reading, edit found: Findings) {
  var rest = part.solid
  for index, layer in @layers {
    bands = layer.evidence.quick_bands(part.block, rest, reading)
    found.add_contacts(:base(index), bands.touching(rest))
    found.add_piece(layer.item.rock, bands.above(rest))
    rest = bands.below(rest) else return
  }

  found.add_piece(@basement, rest)
}
