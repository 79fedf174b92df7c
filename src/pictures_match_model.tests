// Holds what the finished pictures show at each spot against the plain model's mountain.
import random { Rng }
import vectors { vec2, vec3 }
import ./canvas { ink, possible_color, rock_color }
import ./model_leeway { Leeway }
import ./forecast { Stretch, outlook_at }
import ./geology { Boundary }
import ./model { Case, any_case }
import ./model_tunnel { Place, between }
import ./read_pictures { Front, Mark, Panel, SmallFace, bounds, fill_at, rounding }
import ./rocks { RockId }
import ./samples { layer, plane_at }
import ./sheets
import ./site { Site }
import ./units { Point }

fn whole_page(site: Site) -> Text {
  stretch = Stretch { from: site.bore.route.start, to: site.bore.route.end }
  sheets.page(site, stretch, none).into_text()
}

// The rock whose hatching shows at a spot. No site here has two rocks of one color.
fn hatched_at(site: Site, marks: [Mark], spot: Point) -> RockId? {
  color = try (try fill_at(marks, spot)).hatching
  List.filled_by(site.rocks.size, id => rock_color(site, id)).find(color)
}

fn name_at(site: Site, marks: [Mark], spot: Point) -> Text? {
  site.rocks[try hatched_at(site, marks, spot)].name
}

// Schist rises through the granite around 60 m, and gouge through the schist around 140 m.
fn three_layers() -> Site {
  layers = [
    layer("Granite", plane_at(60.0, 45.0, 2.0)),
    layer("Schist", plane_at(140.0, 45.0, 2.0)),
  ]
  samples.straight(layers.join(", ") + `, { "rock": "Gouge" }`)
}

// The place in the section at a chainage and an elevation.
fn in_section(case: Case, meters: Point) -> Place {
  axis = case.tunnel.place(meters.x, 0.0, 0.0)
  vec3(axis.x, axis.y, meters.y)
}

// A chainage and an elevation that are clear of the panel's frame.
fn any_meters(panel: Panel, edit rng: Rng) -> Point {
  shares = vec2(0.01 + 0.98 * rng.float(), 0.01 + 0.98 * rng.float())
  panel.low + (panel.high - panel.low).times(shares)
}

fn line_color(boundary: Boundary) -> Str {
  if boundary is :fault(_) { "#c21f1f" } else { ink }
}

test "the section has a line just where a boundary crosses it" (seed: u32, is_straight: Bool) {
  var rng = random.new(seed), case = any_case(edit rng, most_faults: 4, is_straight: is_straight)
  var lengthwise: Boundary? = none
  if is_straight { lengthwise = case.lay_one_along_axis(edit rng) }
  site = case.site() else return
  [panel] = read_pictures.panels(whole_page(site)) else panic("40 m take one panel")
  lines = panel.marks.filter(mark => mark.fill == "none")
  exact = Leeway.exact(case, panel.scale.slack())
  for line in lines {
    for corner in line.polygons.join([]) {
      there = exact.allowed_at(in_section(case, panel.scale.meters(corner))).boundaries
      expect there.any(met => some(met) != lengthwise and line_color(met) == line.stroke)
    }
  }

  for _ in 0..20 {
    var a = any_meters(panel, edit rng), b = any_meters(panel, edit rng)

    // Closes in on a boundary between the two, if there's any.
    for _ in 0..14 {
      middle = a.mix(b, 0.5)
      if crossed(case, a, middle) is none { a = middle } else { b = middle }
    }

    met = crossed(case, a, b) else continue
    expect some(met) == lengthwise or lines.any(line => {
      line.stroke == line_color(met) and line.covers(panel.scale.spot(a), 1.5)
    })
  }
}

fn crossed(case: Case, a: Point, b: Point) -> Boundary? {
  case.described.boundary_between(in_section(case, a), in_section(case, b))
}

test "along the axis, the section has each layer's hatching in turn" {
  site = three_layers()
  [panel] = read_pictures.panels(whole_page(site)) else panic("200 m take one panel")
  for meter in 0..200 {
    rock = if meter < 60 { "Granite" } else if meter < 140 { "Schist" } else { "Gouge" }
    for along in [0.1, 0.9] {
      expect name_at(site, panel.marks, panel.scale.spot(vec2(F64(meter) + along, 0.0))) == rock
    }
  }
}

test "every spot of the section has the hatching of the rock that's expected there" (
  seed: u32,
  is_straight: Bool,
) {
  var rng = random.new(seed), case = any_case(edit rng, most_faults: 6, is_straight: is_straight)
  if is_straight { _ = case.lay_one_along_axis(edit rng) }
  site = case.site() else return
  from = case.tunnel.start + rng.below(2) * rng.below(30)
  page = sheets.page(site, Stretch { from, to: case.tunnel.end() }, none).into_text()
  [panel] = read_pictures.panels(page) else panic("40 m take one panel")
  exact = Leeway.exact(case, panel.scale.slack())
  for _ in 0..200 {
    meters = any_meters(panel, edit rng)
    shown = hatched_at(site, panel.marks, panel.scale.spot(meters))
    expect shown is some(rock) and exact.allowed_at(in_section(case, meters)).rocks.has(rock)
  }
}

fn sample_front(site: Site, chainage: Int) -> Front {
  fronts = read_pictures.fronts(whole_page(site), vec2(10.0, 10.0))
  fronts.first_where(front => front.chainage == chainage) else panic("it's in the middle of a row")
}

test "a face has granite's hatching in its upper half, and schist's in its lower" {
  site = three_layers()
  front = sample_front(site, 60)
  for right in -10..10 {
    for above in -10..10 {
      meters = vec2(F64(right) + 0.5, F64(above) + 0.5) / 2.0
      shown = name_at(site, front.marks, front.scale.spot(meters))
      if meters.length() > 5.0 {
        expect shown is none
      } else {
        expect shown == if meters.y > 0.0 { "Granite" } else { "Schist" }
      }
    }
  }
}

fn case_fronts(case: Case, site: Site) -> List<Front> {
  read_pictures.fronts(whole_page(site), vec2(case.tunnel.width, case.tunnel.height))
}

test "every spot of a face has the hatching of the rock that's expected there" (seed: u32) {
  var rng = random.new(seed)
  case = any_case(edit rng, most_faults: 6)
  site = case.site() else return
  fronts = case_fronts(case, site)
  exact = Leeway.exact(case, fronts[0].scale.slack())
  for front in fronts {
    for _ in 0..40 {
      meters = case.tunnel.any_spot(edit rng)
      place = case.tunnel.place(F64(front.chainage), meters.x, meters.y)
      shown = hatched_at(site, front.marks, front.scale.spot(meters))
      expect shown is some(rock) and exact.allowed_at(place).rocks.has(rock)
    }
  }
}

fn small_face(site: Site, front: Front, rock: RockId) -> read SmallFace {
  name = "{rock + 1}. {site.rocks[rock].name}"
  front.key.first_where(small => small.name == name) else panic("the key has the rock")
}

// The base may be 2.83 m nearer, so by 54 it may have risen 1.83 m from the floor.
test "a rock that's only possible has a dashed patch where it may be, and no colored one" {
  site = three_layers()
  front = sample_front(site, 53)
  schist = small_face(site, front, 2)
  [dashes, fill] = schist.patches else panic("it has just an outline and a fill")
  expect dashes.is_dashed and fill.fill == possible_color and fill.polygons == dashes.polygons
  (low, high) = bounds(dashes.polygons.join([]).map(corner => schist.scale.meters(corner)))
  expect (low.y + 5.0).abs() < 0.03 and (high.y + 5.0 - 1.83).abs() < 0.03
}

// Whether a rock is allowed at a spot of the face, anywhere along one meter.
fn is_allowed_along(leeway: Leeway, meter: Int, meters: Point, rock: RockId) -> Bool {
  for step in 0..=20 {
    place = leeway.case.tunnel.place(F64(meter) + F64(step) / 20.0, meters.x, meters.y)
    if leeway.allowed_at(place).rocks.has(rock) { return true }
  }

  false
}

test "a small face is colored where its rock is expected, and dashed where it may be met" (
  seed: u32,
) {
  var rng = random.new(seed)
  case = any_case(edit rng, most_faults: 6)
  site = case.site() else return
  truths = List.filled_by(6, _ => case.any_truth(edit rng))
  for front in case_fronts(case, site) {
    for _ in 0..20 {
      meters = case.tunnel.any_spot(edit rng)
      chainage = F64(front.chainage) + between(edit rng, 0.001, 0.999)
      place = case.tunnel.place(chainage, meters.x, meters.y)
      rock = case.described.rock_at(place)
      own = small_face(site, front, rock)
      top = own.patches.last_where(patch => patch.covers(own.scale.spot(meters), rounding))
      expect top?.fill == rock_color(site, rock)
      for truth in truths {
        small = small_face(site, front, truth.rock_at(place))
        expect small.patches.any(
          patch => patch.is_dashed and patch.covers(small.scale.spot(meters), rounding)
        )
      }
    }
  }
}

// More than six faults in doubt may make the dashed patches larger.
test "a small face is colored or dashed nowhere else" (seed: u32) {
  var rng = random.new(seed)
  case = any_case(edit rng, most_faults: 6)
  site = case.site() else return
  fronts = case_fronts(case, site)

  // A place is at most half a step from one that's tried.
  slack = fronts[0].key[0].scale.slack() + 0.03
  (exact, uncertain) = (Leeway.exact(case, slack), Leeway.of(case, slack))
  for front in fronts {
    outlook = outlook_at(site, front.chainage)
    for rock in outlook.expected + outlook.possible {
      small = small_face(site, front, rock)
      for patch in small.patches {
        corners = patch.polygons.join([])
        meters = small.scale.meters(corners[rng.below(corners.size)])
        is_colored = not patch.is_dashed and patch.fill != possible_color
        expect is_allowed_along(
          if is_colored { exact } else { uncertain },
          front.chainage,
          meters,
          rock,
        )
      }
    }
  }
}

// The find moves the base from 60 to 62.
test "the section and the faces show a base where it was found" {
  log = [samples.find("A", "Base of Granite", 62.0, 0.1)]
  site = Site.read(samples.with_log(samples.faulted_json(), log))
  [panel] = read_pictures.panels(whole_page(site)) else panic("200 m take one panel")
  expect name_at(site, panel.marks, panel.scale.spot(vec2(61.7, 0.0))) == "Granite"
  expect name_at(site, panel.marks, panel.scale.spot(vec2(62.3, 0.0))) == "Schist"
  front = sample_front(site, 62)
  expect name_at(site, front.marks, front.scale.spot(vec2(4.0, 0.25))) == "Granite"
  expect name_at(site, front.marks, front.scale.spot(vec2(4.0, -0.25))) == "Schist"
}
