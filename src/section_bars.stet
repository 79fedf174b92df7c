// Draws the distance table as bars under a panel of the section.
part of section

const bar_height = 20.0

// From the plot to the first bars, which leaves room for the chainages, from the classes' bars to
// the rocks', and from those to the baseline of the note that explains them.
const plot_to_bars = 32.0
const classes_to_rocks = 8.0
const bars_to_help = 12.0

// The next row of bars begins this far above where another line of a name would have its baseline.
const name_overlap = 6.0

// The unbroken stretches of rows that pass a test.
fn runs(rows: [Row], is_wanted: fn(Row) -> Bool) -> List<Stretch> {
  // A meter has a bar just when a row that covers it passes the test.
  claim every meter: Int {
    result.any(run => run.from <= meter < run.to)
      == rows.any(row => row.from <= meter < row.to and is_wanted(row))
  }

  var found = List<Stretch>()
  for row in rows {
    if not is_wanted(row) { continue }
    if edit found.last() is some(run) and run.to == row.from {
      run = Stretch { from: run.from, to: row.to }
    } else {
      found.push(Stretch { from: row.from, to: row.to })
    }
  }

  found
}

fn Plot.draw_bar(self, edit picture: Canvas, run: Stretch, top: F64, paint: Paint) {
  picture.box(
    vec2(@x(F64(run.from)), top),
    vec2(F64(run.to - run.from) * @scale.x, bar_height),
    paint,
  )
}

// Draws the table's rows as bars under the plot, with a line for each support class and each rock.
// Returns where they end.
fn Plot.draw_bars(self, edit picture: Canvas, rows: [Row]) -> F64 {
  var top = @top + plot_height + plot_to_bars
  for class in reverse @site.classes {
    needed = runs(rows, row => row.outlook.support == class)
    if needed.is_empty() { continue }
    next = draw_track(edit picture, top, "Support {class.name}", :strong)
    paint = Paint { fill: support_color(@site, class), stroke: ink }
    for run in needed { @draw_bar(edit picture, run, top, paint) }
    top = next
  }

  top += classes_to_rocks
  for id, rock in @site.rocks {
    named = runs(rows, row => row.outlook.names(id))
    if named.is_empty() { continue }
    next = draw_track(edit picture, top, "{id + 1}. {rock.name}", :plain)
    doubtful = Paint { fill: possible_color, stroke: ink, is_dashed: true }
    for run in named { @draw_bar(edit picture, run, top, doubtful) }
    paint = Paint { fill: picture.hatching(id), stroke: ink }
    for run in runs(rows, row => row.outlook.expected.has(id)) {
      @draw_bar(edit picture, run, top, paint)
    }

    top = next
  }

  help =
    "Bars cover the bore's whole width: colored where a rock is expected, dashed where possible."
  picture.text(vec2(plot_left, top + bars_to_help), help, :note)
  top + bars_to_help
}

// Draws the name and the guide line for a row of bars, and returns where the next row begins.
fn draw_track(edit picture: Canvas, top: F64, name: Str, font: Font) -> F64 {
  y = top + bar_height / 2.0
  picture.line([vec2(plot_left, y), vec2(plot_left + plot_width, y)], Paint {
    stroke: faint_ink,
    width: 0.3,
  })

  picture.paragraph(vec2(margin, y + half_letter), plot_left - margin, name, font) - name_overlap
}
