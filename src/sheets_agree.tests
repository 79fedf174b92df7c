// Reads the finished sheets back as the crew would, and holds every part against each meter's
// rocks.
import random { Rng }
import ./face { Face }
import ./face_drawing
import ./forecast { Stretch, outlook_at }
import ./model { any_case }
import ./read_pictures { number_in, parts }
import ./rocks { Outlook }
import ./samples
import ./section
import ./sheets { Spacing }
import ./site { Site }

// What's in each element of one kind.
fn contents(text: Str, tag: Str) -> List<Text> {
  parts(text, "<{tag} ", "</{tag}>").map(part => copy part.cut('>').1 else panic("a tag is closed"))
}

fn whole(text: Str) -> Int { text.to_int() else panic("it's a whole number") }

// The x of a path's first two corners.
fn path_ends(path: Str) -> (F64, F64) {
  numbers = parts(path, ` d="M`, `"`)[0].words().filter_map(word => word.to_float())
  (numbers[0], numbers[2])
}

// Returns the rows, once it has checked that they cover the stretch end to end.
fn check_table(site: Site, table: Str, stretch: Stretch) -> List<Stretch> {
  var rows = List<Stretch>()
  for line in parts(parts(table, "<tbody>", "</tbody>")[0], "<tr>", "</tr>") {
    cells = contents(line, "td")
    row = Stretch { from: whole(cells[0]), to: whole(cells[1]) }
    expect row.from == (rows.last()?.to else stretch.from) and whole(cells[2]) == row.to - row.from
    for meter in row.from..row.to {
      outlook = outlook_at(site, meter)
      lists = [outlook.expected, outlook.possible].map(
        ids => ids.map(id => site.rocks[id].name).join("; ")
      )
      expect cells[3] == outlook.support.name and cells[4..] == lists
    }

    rows.push(row)
  }

  expect rows.last()?.to == stretch.to
  rows
}

// Returns the face's chainage.
fn check_face(site: Site, drawing: Str) -> Int {
  meter = whole(drawing.cut(' ').0)
  outlook = outlook_at(site, meter)
  texts = contents(drawing, "text")
  expect texts.filter(text => text.starts_with("Support ")) == ["Support {outlook.support.name}"]

  var key = List<(Text, Bool)>()
  for at, text in texts {
    if text.cut_text(". ").0.to_int() is not none and text.contains(". ") {
      (class, likelihood) = texts[at + 1].cut_text(", ")
      key.push(("{text}, {class}", likelihood == "possible"))
    }
  }

  expect key == (outlook.expected + outlook.possible).map(id => {
    ("{id + 1}. {site.rocks[id].name}, {site.rocks[id].support.name}", outlook.possible.has(id))
  })

  meter
}

// The bars that one meter has to have. A solid bar is drawn over a dashed one.
fn bars_for(site: Site, outlook: Outlook) -> List<Text> {
  var bars: List<Text> = ["Support {outlook.support.name}"]
  for id, rock in site.rocks {
    name = "{id + 1}. {rock.name}"
    if outlook.possible.has(id) { bars.push("{name} dashed") }
    if outlook.expected.has(id) { bars += ["{name} dashed", "{name} rock{id}"] }
  }

  bars
}

// Returns the panel's stretch. Each line of bars starts with a guide line that spans the panel.
fn check_panel(site: Site, drawing: Str) -> Stretch {
  title = drawing.cut('<').0.words().list()
  panel = Stretch { from: whole(title[0]), to: whole(title[2]) }
  var by_meter = List.filled(panel.to - panel.from, List<Text>())
  for track in parts(drawing, `stroke-width="0.3"`, "</svg>") {
    (left, right) = path_ends(track)
    name = contents(track.cut_text("</text>").0, "text")[0]
    for bar in parts(track, "<path ", "/>") {
      if bar.starts_with(`fill="none"`) { continue }  // This begins the next guide line.
      (first, last) = path_ends(bar)
      edges = [first, last].map(x => (x - left) / (right - left) * F64(by_meter.size))
      expect edges.all(edge => (edge - edge.round()).abs() < 0.02)
      var style = if bar.contains(`dasharray="none"`) { "" } else { " dashed" }
      for id in parts(bar, "-rock", ")") { style += " rock{id}" }
      for along in whole("{edges[0].round()}")..whole("{edges[1].round()}") {
        by_meter[along].push("{name}{style}")
      }
    }
  }

  for along, bars in by_meter {
    expect bars == bars_for(site, outlook_at(site, panel.from + along))
  }

  panel
}

fn check_sheets(site: Site, stretch: Stretch, spacing: Spacing) {
  page = sheets.page(site, stretch, spacing).into_text()
  tables = parts(page, "<h2>Distance table", "</table>")
  rows = check_table(site, tables[0], stretch)
  tunnel = Stretch { from: site.bore.route.start, to: site.bore.route.end }
  _ = check_table(site, tables[tables.size - 1], tunnel)

  faces = parts(page, ">Face at ", "</svg>").map(drawing => check_face(site, drawing))
  expect rows.all(row => faces.any(meter => row.from <= meter < row.to))
  expect faces.all(meter => stretch.from <= meter < stretch.to)
  for meter in stretch.from..stretch.to { expect meter % spacing != 0 or faces.has(meter) }
  check_section(site, page, stretch)
}

fn check_section(site: Site, page: Str, stretch: Stretch) {
  var reached = stretch.from
  for drawing in parts(page, ">Section from ", "</svg>") {
    panel = check_panel(site, drawing)
    expect panel.from == reached
    reached = panel.to
  }

  expect reached == stretch.to
}

test "the tables, the faces and the bars agree on any site and any stretch" (seed: u32) {
  var rng = random.new(seed)
  case = any_case(edit rng, most_faults: 4)
  site = case.site() else return
  from = case.tunnel.start + rng.below(2) * rng.below(case.tunnel.end() - case.tunnel.start)
  to = case.tunnel.end() - rng.below(2) * rng.below(case.tunnel.end() - from)
  check_sheets(site, Stretch { from, to }, 1 + rng.below(20))
}

test "they agree on a stretch that takes several panels" {
  (site, stretch) = (samples.hochjoch(), Stretch { from: 1047, to: 1389 })
  check_sheets(site, stretch, 50)
  check_section(site, section.draw(site, forecast.distance_table(site), stretch).xml(), stretch)
}

test "a face is drawn as it's seen, with the roof at the top and the right wall on the right" {
  site = samples.granite_over_schist(samples.plane_at(20.0, 45.0, dip_direction: 90.0))
  page = sheets.page(site, Stretch { from: 20, to: 21 }, none).into_text()
  texts = parts(parts(page, ">Face at ", "</svg>")[0], "<text ", "</text>")
  [granite, schist] = [">1", ">3"].map(number => {
    label = texts.first_where(text => text.ends_with(number)) else panic("both are exposed")
    [`x="`, ` y="`].filter_map(name => parts(label, name, `"`)[0].to_float())
  }) else panic("there are two")

  expect granite[0] > schist[0] and granite[1] < schist[1]
}

// Every line that starts at the left of a drawing ends before `right`, at the half of an em that a
// letter takes on average. Returns all that the lines say, without the spaces.
fn check_lines_fit(drawing: Str, right: F64) -> Text {
  var said = ""
  for line in parts(drawing, "<text", "</text>") {
    (attributes, some(words)) = line.cut('>') else panic("a tag is closed")
    if not attributes.contains(`text-anchor="start"`) { continue }
    length = F64(words.char_count()) * number_in(attributes, "font-size") / 2.0
    expect number_in(attributes, "x") + length <= right
    said += words.replace(" ", "")
  }

  said
}

// Up to 200 letters, in words that may be short or long, and parted by spaces or hyphens.
fn any_name(edit rng: Rng) -> Text {
  (gap, rarity) = (if rng.below(2) == 0 { " " } else { "-" }, 1 + rng.below(60))
  var name = "N"
  for _ in 0..rng.below(200) {
    if rng.below(rarity) == 0 { name += gap }
    name += ["a", "n", "ü", "S"][rng.below(4)]
  }

  name
}

test "any name can be read in full on a face and on the section" (seed: u32) {
  var rng = random.new(seed), description = samples.faulted_json(), names = List<Text>()
  for short in ["Test drive", "Gouge", "heavy", "Steel arches"] {
    name = any_name(edit rng)
    description = description.replace(short, name)
    names.push(name.replace(" ", ""))
  }

  site = Site.read(description)
  front = face_drawing.draw(site, Face.at(site, 150)).xml()
  on_face = check_lines_fit(front, number_in(front, "width"))
  expect names.all(name => on_face.contains(name))

  side = section.draw(site, forecast.distance_table(site), Stretch { from: 145, to: 155 }).xml()
  on_section = check_lines_fit(side, number_in(side, "width"))
  expect names[..3].all(name => on_section.contains(name))

  // A name beside the bars ends before their guide line begins.
  for track in parts(side.cut_text(">Bars cover").0, `stroke-width="0.3"`, "<path ") {
    _ = check_lines_fit(track, path_ends(track).0)
  }
}
