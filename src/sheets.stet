// Puts the section, the faces and the tables on one printable page. They share a file, so that a
// drawing from an earlier forecast can't be left lying beside a newer table.
import markup
import ./crossings
import ./face { Face }
import ./face_drawing
import ./forecast { Row, Stretch }
import ./listing { Listing }
import ./section
import ./site { Site }

const style: Html = embed "sheets_style.html"

pub type Spacing = Int where it >= 1, "must be at least 1"

// One face in the middle of each row, and one at each multiple of `spacing`.
fn face_chainages(rows: [Row], spacing: Spacing?) -> List<Int> {
  var chosen = List<Int>()
  for row in rows {
    for meter in row.from..row.to {
      is_regular = spacing is some(step) and meter % step == 0
      if is_regular or meter == (row.from + row.to) / 2 { chosen.push(meter) }
    }
  }

  chosen
}

pub fn page(site: Site, stretch: Stretch, spacing: Spacing?) -> Html {
  rows = forecast.distance_table(site)
  drawn_rows = stretch.clip(rows)
  sections = section.panels(stretch).map(panel => section.draw(site, rows, panel))
  faces =
    face_chainages(drawn_rows, spacing).map(meter => face_drawing.draw(site, Face.at(site, meter)))
  title = "{site.name}: forecast from {stretch.from} to {stretch.to} m"
  var warnings = List<Html>()
  for warning in site.geology.warnings() { warnings.push("<p><b>Warning.</b> {warning}.</p>\n") }

  // The crew's own stretch comes first, so that a long tunnel's table needn't be printed with it.
  whole_table: Html = if drawn_rows == rows {
    ""
  } else {
    html_table("Distance table for the whole tunnel", listing.distances(site, rows))
  }

  log: Html = if site.log.is_empty() { "" } else { html_table("Log", listing.log(site)) }

  """
    <!doctype html>
    <html lang="en">
    <head>
    <meta charset="utf-8"/>
    <meta name="viewport" content="width=device-width, initial-scale=1"/>
    <title>{title}</title>
    {style}</head>
    <body>
    <h1>{title}</h1>
    {warnings}{sections}
    {html_table("Distance table", listing.distances(site, drawn_rows))}
    {html_table("Support classes", listing.support_classes(site))}
    <h2>Faces</h2>
    <div class="faces">{faces}</div>
    {html_table("Boundaries in the whole tunnel", listing.boundaries(site, crossings.find(site)))}
    {whole_table}{log}
    </body>
    </html>\n
    """
}

fn html_table(heading: Str, shown: Listing) -> Html {
  var titles = List<Html>(), lines = List<Html>()
  for column in shown.columns {
    titles.push("<th class='{column.align.name}'>{column.title}</th>")
  }

  for line in shown.lines {
    var cells = List<Html>()
    for at, cell in line {
      cells.push("<td class='{shown.columns[at].align.name}'>{cell}</td>")
    }

    lines.push("<tr>{cells}</tr>\n")
  }

  "<h2>{heading}</h2>\n<table><thead><tr>{titles}</tr></thead><tbody>\n{lines}</tbody></table>"
}
