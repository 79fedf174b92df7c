import vectors { vec3 }
import ./forecast { distance_table }
import ./polygon { area }
import ./read_pictures
import ./read_tables { boundary_lines }
import ./samples { fault, gouge_zone, plane_through }

test "panels cover a stretch end to end" (from: u16, more: u16) {
  var reached = Int(from)
  for panel in panels(Stretch { from, to: Int(from) + more + 1 }) {
    expect panel.from == reached and panel.to - panel.from <= 250
    reached = panel.to
  }

  expect reached == Int(from) + more + 1
}

test "each rock takes up its share of the plot" {
  site = Site.read(samples.faulted_json())
  shapes = Plot.new(site, Stretch { from: 0, to: 200 }).shapes()
  for rock, meters in [60.0, 4.0, 136.0] {
    strips = shapes.rocks.get(rock) else panic("all three are drawn")
    share = strips.sum(strip => area(strip).abs()) / (plot_width * plot_height)
    expect (share - meters / 200.0).abs() < 1e-6
  }
}

test "a boundary that dips toward the portal rises to the right" {
  site = Site.read(samples.faulted_json())
  plot = Plot.new(site, Stretch { from: 0, to: 200 })
  line = plot.shapes().boundaries.get(:base(0)) else panic("it's drawn")
  on_axis = vec2(plot_left + plot_width * 60.0 / 200.0, plot_height / 2.0)
  for point in line.join([]) { expect (point - on_axis).dot(vec2(1.0, 1.0)).abs() < 0.01 }
}

fn whole_section(site: Site) -> Text {
  draw(site, distance_table(site), Stretch { from: 0, to: 200 }).xml()
}

// An upright plane that runs along the bore, this far east of its axis.
fn along_axis(east: F64) -> Text {
  plane_through(vec3(east, 100.0, 0.0), 90.0, dip_direction: 90.0)
}

test "a fault that runs along the axis leaves the section plain, and is still listed" {
  granite = `{ "rock": "Granite" }`
  site = samples.straight(granite, fault("F", along_axis(0.0)))
  expect not whole_section(site).contains(fault_color)
  expect whole_section(site) == whole_section(samples.straight(granite))
  expect boundary_lines(site) == ["F|0|0.0|mid-face|200.0|mid-face|200"]
}

fn count_red_strips(site: Site) -> Int {
  marks = read_pictures.panels(whole_section(site))[0].marks
  marks
    .filter(mark => mark.stroke == fault_color and mark.fill == "none")
    .sum(mark => mark.polygons.size)
}

test "a fault that's only just askew still gets its one line" {
  askew = plane_through(vec3(0.0, 100.5, 0.0), 90.0, dip_direction: 90.01)
  site = samples.straight(`{ "rock": "Granite" }`, fault("F", askew))
  expect count_red_strips(site) == 1
}

fn zone_along_axis(east: F64) -> Text {
  samples.straight_json(`{ "rock": "Granite" }`, fault("F", along_axis(east), gouge_zone(2.0)))
}

test "a zone along the axis is hatched and named, with no line" {
  site = Site.read(zone_along_axis(each(0.0, 0.5)))
  drawn = whole_section(site)
  expect count_red_strips(site) == 0
  expect drawn.contains(">F<") and drawn.contains(">Gouge<") and not drawn.contains(">Granite<")
}

test "a zone whose edge is in the section isn't painted over the wall rock" {
  marks = read_pictures.panels(whole_section(Site.read(zone_along_axis(-1.0))))[0].marks
  expect marks.map(mark => mark.fill) == ["url(#section0-rock0)", "white"]
}

// The arc takes the axis a meter aside, and so out of the zone, at 124.5.
test "a zone that the route curves out of has a line at its edge alone" {
  curved = `"length": 100 }, { "kind": "arc", "turn": "left", "radius": 300, "length": 100 }`
  site = Site.read(zone_along_axis(0.0).replace(`"length": 200 }`, curved))
  [panel] = read_pictures.panels(whole_section(site)) else panic("200 m take one panel")
  var red = List<Int>()
  for quarter in 1..800 {
    spot = panel.scale.spot(vec2(F64(quarter) / 4.0 + 0.05, 0.0))
    top = panel.marks.last_where(
      mark => mark.covers(spot, if mark.stroke == "none" { 0.0 } else { 1.5 })
    )
    if top?.stroke == fault_color { red.push_unique(quarter / 4) }
  }

  expect red == [124]
}

test "a steep bore stays inside the plot" {
  site = Site.read(samples.faulted_json().replace(`"length": 200`, `"length": 200, "grade": 80`))
  plot = Plot.new(site, Stretch { from: 0, to: 200 })
  expect plot.lowest < -5.0 and plot.highest > 165.0 and plot.caption().contains("2.9 times")
}

test "bars follow the table" {
  site = Site.read(samples.faulted_json())
  rows = distance_table(site)
  expect runs(rows, row => row.outlook.support.name == "medium")
    == [Stretch { from: 52, to: 143 }, Stretch { from: 157, to: 200 }]
  expect draw(site, rows, Stretch { from: 100, to: 144 }).xml().contains(">Support heavy<")
  expect not draw(site, rows, Stretch { from: 100, to: 143 }).xml().contains(">Support heavy<")
}

test "ticks are round" {
  expect ticks(1003.0, 1060.0, 19.0) == [1020, 1040, 1060]
  expect ticks(-7.5, 7.5, 2.1) == [-5, 0, 5]
  expect ticks(4.0, 5.0, 0.1) == [4, 5]
}
