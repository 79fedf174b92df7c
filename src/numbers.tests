// Reads the rocks' numbers back from finished faces.
import vectors { vec2 }
import ./face { Face }
import ./face_drawing
import ./pictures { Front }
import ./samples
import ./site { Site }

fn flat_bed(rock: Str, elevation: F64) -> Text {
  "\{ \"rock\": \"{rock}\", \"base\": \{ \"dip\": 0, \"dip_direction\": 0, \"uncertainty\": 0, "
    + "\"point\": \{ \"east\": 0, \"north\": 0, \"elevation\": {elevation} } } }, "
}

fn front_at(site: Site, chainage: Int) -> Front {
  drawing = face_drawing.draw(site, Face.at(site, chainage)).xml()
  pictures.fronts(drawing, vec2(site.bore.width, site.bore.height))[0]
}

test "two beds that are 10 cm thick each have a number that can be read" {
  beds = flat_bed("Granite", 0.1) + flat_bed("Schist", 0.0) + flat_bed("Gouge", -0.1)
  tags = front_at(samples.straight(beds + `{ "rock": "Granite" }`), 50).tags
  expect tags.map(tag => tag.number).sorted() == [1, 2, 3]
  expect tags.all(tag => tags.count(other => other.overlaps(tag)) == 1)
}
