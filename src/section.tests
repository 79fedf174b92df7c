import ./crossings
import ./face { area }
import ./forecast { distance_table }
import ./listing
import ./samples

test "panels cover a stretch end to end" (from: u16, more: u16) {
  var reached = Int(from)
  for panel in panels(Stretch { from, to: Int(from) + more + 1 }) {
    expect panel.from == reached and panel.to - panel.from <= 250
    reached = panel.to
  }

  expect reached == Int(from) + more + 1
}

test "each rock takes up its share of the plot" {
  site = Site.read(samples.faulted_json())
  shapes = Plot.new(site, Stretch { from: 0, to: 200 }).shapes()
  for rock, meters in [60.0, 4.0, 136.0] {
    strips = shapes.rocks.get(rock) else panic("all three are drawn")
    share = strips.sum(strip => area(strip).abs()) / (plot_width * plot_height)
    expect (share - meters / 200.0).abs() < 1e-6
  }
}

test "a boundary that dips toward the portal rises to the right" {
  site = Site.read(samples.faulted_json())
  plot = Plot.new(site, Stretch { from: 0, to: 200 })
  line = plot.shapes().boundaries.get(:base(0)) else panic("it's drawn")
  on_axis = vec2(plot_left + plot_width * 60.0 / 200.0, plot_height / 2.0)
  for point in line.join([]) { expect (point - on_axis).dot(vec2(1.0, 1.0)).abs() < 0.01 }
}

fn whole_section(site: Site) -> Text {
  draw(site, distance_table(site), Stretch { from: 0, to: 200 }).xml()
}

const along_axis = `{ "point": { "east": 0, "north": 100, "elevation": 0 }, `
  + `"dip": 90, "dip_direction": 90, "uncertainty": 0 }`

test "a fault that runs along the axis leaves the section plain, and is still listed" {
  granite = `{ "rock": "Granite" }`
  site = samples.straight(granite, `{ "name": "F", "plane": ` + along_axis + " }")
  expect not whole_section(site).contains(fault_color)
  expect whole_section(site) == whole_section(samples.straight(granite))
  expect listing.boundaries(site, crossings.find(site)).lines.map(cells => cells.join("|"))
    == ["F|0|0.0|mid-face|200.0|mid-face|200"]
}

test "a steep bore stays inside the plot" {
  site = Site.read(samples.faulted_json().replace(`"length": 200`, `"length": 200, "grade": 80`))
  plot = Plot.new(site, Stretch { from: 0, to: 200 })
  expect plot.lowest < -5.0 and plot.highest > 165.0 and plot.caption().contains("2.9 times")
}

test "bars follow the table" {
  site = Site.read(samples.faulted_json())
  rows = distance_table(site)
  expect runs(rows, row => row.outlook.support.name == "medium")
    == [Stretch { from: 52, to: 143 }, Stretch { from: 157, to: 200 }]
  expect draw(site, rows, Stretch { from: 100, to: 144 }).xml().contains(">Support heavy<")
  expect not draw(site, rows, Stretch { from: 100, to: 143 }).xml().contains(">Support heavy<")
}

test "ticks are round" {
  expect ticks(1003.0, 1060.0, 19.0) == [1020, 1040, 1060]
  expect ticks(-7.5, 7.5, 2.1) == [-5, 0, 5]
  expect ticks(4.0, 5.0, 0.1) == [4, 5]
}
