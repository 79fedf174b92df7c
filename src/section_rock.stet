// Cuts the mountain along a panel of the section, and paints what's in the cut.
part of section

// A plane that parts from the section by less than a centimeter in a kilometer runs along it.
const parallel_sine = 1e-5

// The outline of a flat shape that's in the strip at `meter`.
fn Plot.polygon(self, meter: Int, shape: Solid) -> List<Point> {
  corners = shape.corners()
  positions = @site.bore.locate(meter, corners)
  List.filled_by(corners.size, at => vec2(@x(positions[at].chainage), @y(corners[at].z)))
}

fn Plot.strip(self, meter: Int) -> Solid {
  corners = [(meter, @lowest), (meter + 1, @lowest), (meter + 1, @highest), (meter, @highest)]
  Solid.flat(corners.map(((chainage, elevation)) => {
    center = @site.bore.route.station(chainage).center
    center + up * (elevation - center.z)
  }))
}

fn Plot.runs_along(self, meter: Int, boundary: Boundary) -> Bool {
  route = @site.bore.route
  step = route.station(meter + 1).center - route.station(meter).center
  facing = step.cross(up).normalize() else panic("a route isn't plumb")
  facing.cross(@site.geology.normal_of(boundary)).length() < parallel_sine
}

// What each rock and each boundary takes up, in pixels, as a polygon for every meter. `lines` has
// the part of each boundary that crosses the section.
data Shapes {
  rocks: Map<RockId, List<List<Point>>> = Map(),
  boundaries: Map<Boundary, List<List<Point>>> = Map(),
  lines: Map<Boundary, List<List<Point>>> = Map(),
}

// Whether a contact is filled with its fault's crushed rock.
fn Plot.shows_zone(self, contact: Contact, pieces: [Piece]) -> Bool {
  :fault(index) = contact.boundary else return false
  rock = @site.geology.zone_rock(index) else return false
  pieces.has(Piece { rock, solid: contact.solid })
}

fn Plot.shapes(self) -> Shapes {
  var shapes = Shapes {}
  for meter in @panel.from..@panel.to {
    found = @site.geology.carve(@strip(meter), :expected)
    for piece in found.pieces {
      shapes.rocks.get_or_insert(piece.rock, []).push(@polygon(meter, piece.solid))
    }

    for contact in found.contacts {
      Contact { boundary, solid } = contact
      polygon = @polygon(meter, solid)
      if not @runs_along(meter, boundary) {
        shapes.lines.get_or_insert(boundary, []).push(polygon)
      } else if not @shows_zone(contact, found.pieces) {
        continue
      }

      shapes.boundaries.get_or_insert(boundary, []).push(polygon)
    }
  }

  shapes
}

fn Plot.draw_rock(self, edit picture: Canvas, shapes: Shapes) {
  for rock, strips in shapes.rocks {
    fill = picture.hatching(rock)
    picture.polygons(strips, Paint { fill })
  }

  for boundary, strips in shapes.boundaries {
    line = shapes.lines.get(boundary) else []
    match boundary {
      :base(_) => picture.polygons(line, Paint { stroke: ink })
      :fault(index) => {
        picture.polygons(line, Paint { stroke: fault_color, width: 3.0 })

        // Painting a zone again hides the strokes between its strips, and leaves its edges.
        fill = picture.hatching(@site.geology.zone_rock(index) else continue)
        picture.polygons(strips, Paint { fill })
      }
    }
  }
}
