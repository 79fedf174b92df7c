// Reads the rocks' numbers back from finished faces.
import random { Rng }
import vectors { vec2, vec3 }
import ./face { Face }
import ./face_drawing
import ./model { Surface, any_case }
import ./model_tunnel { between }
import ./read_pictures { Front, Mark, Tag, number_in }
import ./samples { layer, object, plane_through }
import ./site { Site }
import ./units { Point }

fn Tag.holds(self, spot: Point) -> Bool { spot == spot.max(@low).min(@high) }

// A number is on its own rock and no other, or else it's off the face, with a line to its rock.
fn check_belongs(tag: Tag, front: Front, hatched: [Mark]) {
  own = hatched.first_where(mark => mark.fill.ends_with("-rock{tag.number - 1})"))
    else panic("the rock is on the face")
  spots = List.filled_by(25, at => {
    tag.low + (tag.high - tag.low).times(vec2(F64(at % 5), F64(at / 5)) / 4.0)
  })

  match front.pointers.filter(pointer => tag.holds(pointer.from)) {
    [] => expect spots.all(spot => own.covers(spot, 0.2))
    [pointer] => {
      expect own.covers(pointer.to, 0.2)
      expect not spots.any(spot => hatched.any(mark => mark.covers(spot, 2.0)))
      for step in 0..=200 {
        spot = pointer.from.mix(pointer.to, F64(step) / 200.0)
        expect front.tags.all(other => other == tag or not other.holds(spot))
      }
    }
    else => panic("a number has one line at most")
  }
}

// Returns the numbers, once it has checked that each can be read, and belongs to its rock.
fn check_numbers(site: Site, chainage: Int) -> List<Int> {
  drawing = face_drawing.draw(site, Face.at(site, chainage)).xml()
  front = read_pictures.fronts(drawing, vec2(site.bore.width, site.bore.height))[0]
  hatched = front.marks.filter(mark => mark.hatching is not none)
  numbers = front.tags.map(tag => tag.number).sorted()
  expect numbers.size == hatched.size and Set.of(numbers).size == numbers.size
  for tag in front.tags {
    expect front.tags.count(other => other.overlaps(tag)) == 1
    expect tag.low.x > 0.0 and tag.high.y < number_in(drawing, "height")
    expect front.key.all(
      small => tag.high.x < small.scale.spot(vec2(-site.bore.width / 2.0, 0.0)).x
    )

    // A bold digit is up to 9 pixels wide.
    expect tag.high.x - tag.low.x > 9.0 * F64("{tag.number}".size)
    check_belongs(tag, front, hatched)
  }

  numbers
}

test "two beds that are 10 cm thick each have a number that can be read" {
  beds = [("Granite", 0.1), ("Schist", 0.0), ("Gouge", -0.1)].map(((rock, elevation)) => {
    layer(rock, plane_through(vec3(0.0, 0.0, elevation), 0.0, dip_direction: 0.0))
  })

  expect check_numbers(samples.straight(beds.join(", ") + `, { "rock": "Granite" }`), 50)
    == [1, 2, 3]
}

test "on any site, every number can be read and plainly belongs to its rock" (
  seed: u32,
  is_clustered: Bool,
) {
  var rng = random.new(seed), case = any_case(edit rng)
  if is_clustered { case.cluster(edit rng) }
  site = case.site() else return
  for meter in case.tunnel.start..case.tunnel.end() by 4 { _ = check_numbers(site, meter) }
}

// Beds of 5 mm to 30 cm that lie on each other at any angle, and may fan out. Each has its own
// rock.
fn any_stack(count: Int, edit rng: Rng) -> Site {
  var base = Surface {
    dip: between(edit rng, 0.0, 90.0),
    direction: between(edit rng, 50.0, 130.0),
  }

  var point = vec3(0.0, 50.0, 0.0) + base.normal() * between(edit rng, -3.0, 5.0)
  (thickest, fanning) = (between(edit rng, 0.005, 0.3), between(edit rng, 0.0, 3.0))
  var rocks = "", layers = ""
  for number in 0..count {
    rocks += object([("name", "\"R{number}\""), ("support_class", `"light"`)]) + ", "
    layers += layer("R{number}", Surface { ..base, point }.plane_json()) + ", "
    point = point - base.normal() * between(edit rng, 0.005, thickest)
    base.dip = max(base.dip - fanning * rng.float(), 0.0)
  }

  description = samples.straight_json(layers + `{ "rock": "Granite" }`)
  Site.read(description.replace(`"rocks": [`, `"rocks": [` + rocks))
}

test "so can the numbers of any stack of thin beds" (seed: u32) {
  var rng = random.new(seed)
  count = if rng.below(16) == 0 { 120 } else { 1 + rng.below(12) }
  _ = check_numbers(any_stack(count, edit rng), 50)
}
