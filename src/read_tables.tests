// Reads a site's tables back as lines, with a bar between the cells.
import ./crossings
import ./forecast { distance_table }
import ./listing { Listing }
import ./site { Site }

fn lines(shown: Listing) -> List<Text> { shown.lines.map(cells => cells.join("|")) }

pub fn table_lines(site: Site) -> List<Text> {
  lines(listing.distances(site, distance_table(site)))
}

pub fn boundary_lines(site: Site) -> List<Text> {
  lines(listing.boundaries(site, crossings.find(site)))
}

pub fn log_lines(site: Site) -> List<Text> { lines(listing.log(site)) }
