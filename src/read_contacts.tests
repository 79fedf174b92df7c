// Reads back where in a meter the program has found a boundary.
import ./geology { Boundary }
import ./plane { Reading }
import ./site { Site }
import ./solid { Solid }

pub fn contacts_at(site: Site, meter: Int, reading: Reading, boundary: Boundary) -> List<Solid> {
  found = site.bore.slices(meter).flat_map(slice => site.geology.carve(slice, reading).contacts)
  found.filter(contact => contact.boundary == boundary).map(contact => contact.solid)
}
