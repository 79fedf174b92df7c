// All that's known of where one plane lies. Only this file chooses between its description alone,
// in described.stet, and its description with its finds, in by_finds.stet.
//
// In all three, a name says how far an answer can be trusted:
// - `exact_` works everything out. The shortcuts are tested against it, so they have to stay apart.
// - `quick_` is a shortcut. It's exact near what's asked about, and farther off only has the sides
//   right.
// - `rough_` takes in the exact answer, and may be much wider.
part by_finds

import ./described { Anchor, Described }
import ./fault { Block, Wall }
import ./find_index { FindIndex }
import ./plane { Band, Bands, Envelope, Plane, Reading, on_plane_distance }
import ./solid { Solid }
import ./units { Vector }

// Each find describes the plane once more. Those that conflict or aren't confirmed are left out.
pub type Evidence {
  pub readonly description: Described,
  pub readonly finds: List<Anchor> = [],
  index: FindIndex,
  last_in_block: Map<Block, Int> = Map(),
  drift: F64 = 0.0,  // the most that the expected plane lies outside what the description allows
}

pub fn Evidence.new(take description: Described) -> Evidence {
  anchor = description.anchor
  Evidence {
    index: FindIndex.new(anchor.plane, anchor.possible_homes, description.displacement),
    description,
  }
}

pub fn Evidence.admit(edit self, take find: Anchor) {
  // The expected plane is within what the description allows at one of the finds.
  rough = @description.rough_place(find.home)
  @drift = max(@drift, rough.sway_near(find.plane.point, 0.0))
  @last_in_block[find.home] = @finds.size
  @index.add(find.plane, find.possible_homes)
  @finds.push(find)
}

// Makes it quicker to ask, once the last find has been admitted.
pub fn Evidence.finish(edit self) { @index.finish() }

// The plane as it was described.
pub fn Evidence.plane(self) -> Plane { @description.anchor.plane }

// Whether the plane can come within a find's uncertainty of its place, in one block.
pub fn Evidence.has_room_for(self, find: Plane, block: [Wall]) -> Bool {
  spot = Solid.point(find.point)
  @index.allowed(block, spot, within: Bands.single(find.envelope(), spot, :possible)) is not none
}

// Where the plane is expected in one block.
pub fn Evidence.expected_in(self, block: [Wall]) -> Envelope {
  if @finds.is_empty() { @description.expected_in(block) } else { @expected_by_finds(block) }
}

// Where the plane lies in one block, as it passes within `reach` of a solid.
pub fn Evidence.quick_bands(
  self,
  block: [Wall],
  solid: Solid,
  reading: Reading,
  reach: F64 = 0.0,
) -> Bands {
  // Nearly every plane is far from nearly every meter, with finds or without.
  anywhere = @description.anywhere
  if anywhere.overlap(solid, reach + @drift) is :clear {
    return Bands.single(anywhere, solid, reading)
  }

  if @finds.is_empty() {
    @description.quick_bands(block, solid, reading, reach)
  } else {
    @quick_bands_by_finds(block, solid, reading, reach)
  }
}

// Each place where a fault may lie in one block, as it passes a point that may be off by `stray`.
pub fn Evidence.quick_places(self, block: [Wall], point: Vector, stray: F64) -> List<Envelope> {
  (spot, reach) = (Solid.point(point), @plane().tilt.as_height(stray))
  if @finds.is_empty() {
    @description.quick_places(block, spot, reach)
  } else {
    @quick_places_by_finds(block, spot, reach)
  }
}
