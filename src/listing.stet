// Tables as words, for the terminal and for spreadsheets.
import csv
import unicode { Align }
import ./bore { Position }
import ./crossings { Crossing }
import ./forecast { Row }
import ./logbook { Checked }
import ./rocks { RockId }
import ./site { Site }

pub data Column { title: Text, align: Align = :left }

pub data Listing { columns: List<Column>, lines: List<List<Text>> }

pub fn Listing.aligned_text(self) -> Text {
  titles = @columns.map(column => column.title)
  unicode.format_table([titles] + @lines, @columns.map(column => column.align))
}

pub fn Listing.csv_text(self) -> Text {
  // A spreadsheet would take a class such as 7/4 for a date, unless its column is marked as words.
  formats =
    @columns.map(column => if column.align is :left { csv.ColumnFormat.words } else { :general })
  var writer = csv.Writer.for_people(',', formats)
  writer.write_row(@columns.map(column => column.title))
  for line in @lines { writer.write_row(line) }

  // Without this mark, Excel garbles a name such as Bündnerschiefer.
  "\u{feff}{writer.take_text()}"
}

fn rock_names(site: Site, ids: [RockId]) -> Text { ids.map(id => site.rocks[id].name).join("; ") }

pub fn distances(site: Site, rows: [Row]) -> Listing {
  Listing {
    columns: [
      Column { title: "From (m)", align: :right },
      Column { title: "To (m)", align: :right },
      Column { title: "Length (m)", align: :right },
      Column { title: "Support" },
      Column { title: "Expected" },
      Column { title: "Also possible" },
    ],
    lines: rows.map(row => distance_line(site, row)),
  }
}

fn distance_line(site: Site, row: Row) -> List<Text> {
  [
    "{row.from}",
    "{row.to}",
    "{row.to - row.from}",
    row.outlook.support.name,
    rock_names(site, row.outlook.expected),
    rock_names(site, row.outlook.possible),
  ]
}

pub fn boundaries(site: Site, found: [Crossing]) -> Listing {
  Listing {
    columns: [
      Column { title: "Boundary" },
      Column { title: "Earliest (m)", align: :right },
      Column { title: "Enters (m)", align: :right },
      Column { title: "Enters at" },
      Column { title: "Leaves (m)", align: :right },
      Column { title: "Leaves at" },
      Column { title: "Latest (m)", align: :right },
    ],
    lines: found.map(crossing => boundary_line(site, crossing)),
  }
}

fn boundary_line(site: Site, crossing: Crossing) -> List<Text> {
  passage: List<Text> = match crossing.expected {
    some(run) => position_cells(site, run.enters) + position_cells(site, run.leaves)
    none => ["", "only possible", "", ""]
  }

  first: List<Text> = [site.geology.name_of(crossing.boundary), "{crossing.earliest}"]
  first + passage + ["{crossing.latest}"]
}

fn position_cells(site: Site, position: Position) -> List<Text> {
  // Rounding error at chainage 0 would otherwise show as -0.0.
  [position.chainage.abs().to_fixed(1), site.bore.sector(position.on_face)]
}

pub fn support_classes(site: Site) -> Listing {
  var lines = List<List<Text>>()
  for class in site.classes {
    rocks = site.rocks.filter(rock => rock.support == class).map(rock => rock.name)
    lines.push([class.name, class.measures, rocks.join("; ")])
  }

  Listing {
    columns: [Column { title: "Class" }, Column { title: "Measures" }, Column { title: "Rocks" }],
    lines,
  }
}

pub fn log(site: Site) -> Listing {
  Listing {
    columns: [
      Column { title: "Entry" },
      Column { title: "Met" },
      Column { title: "Off by (m)", align: :right },
      Column { title: "Result" },
    ],
    lines: site.log.map(checked => log_line(site, checked)),
  }
}

fn log_line(site: Site, checked: Checked) -> List<Text> {
  met = match checked.entry.met {
    :rock(rock) => site.rocks[rock].name
    :find(boundary, _, _) => site.geology.name_of(boundary)
  }

  off_by = checked.off_by.map(meters => meters.to_fixed(1)) else ""
  [checked.entry.name, met, off_by, checked.outcome.name]
}
