import ./samples

test "each row in the stretch gets a face, and so does each regular step" {
  rows =
    Stretch { from: 50, to: 66 }.clip(forecast.distance_table(Site.read(samples.faulted_json())))
  expect face_chainages(rows, none) == [51, 53, 60, 65]
  expect face_chainages(rows, 5) == [50, 51, 53, 55, 60, 65]
}

test "the sheets for a stretch draw just that, and still list the whole tunnel" {
  text = page(Site.read(samples.faulted_json()), Stretch { from: 50, to: 66 }, none).into_text()
  expect text.count(">Section from 50 to 66 m<") == 1 and text.count(">Face at ") == 4
  expect text.contains("<td class='right'>65</td><td class='right'>66</td>")
  expect text.contains("<td class='right'>157</td><td class='right'>200</td>")
  expect text.contains(">Steel arches</td><td class='left'>Gouge<")
}

test "the sheets for the whole tunnel have its table once" {
  text = page(samples.hochjoch(), Stretch { from: 1000, to: 1500 }, none).into_text()
  expect text.count(">Distance table") == 1 and text.count(">Section from") == 2
}

test "the sheets end with the whole log, if it has entries" {
  stretch = Stretch { from: 50, to: 66 }
  logged = samples.with_log(samples.faulted_json(), [samples.find("<P1>", "f1", 152.26, 1.0)])
  expect page(Site.read(logged), stretch, none)
    .into_text()
    .ends_with(
      "<tbody>\n<tr><td class='left'>&lt;P1&gt;</td><td class='left'>F1</td>"
        + "<td class='right'>2.3</td><td class='left'>agrees</td></tr>\n"
        + "</tbody></table>\n</body>\n</html>\n"
    )
  empty = page(Site.read(samples.with_log(samples.faulted_json(), [])), stretch, none).into_text()
  expect not empty.contains("Off by")
  expect empty == page(Site.read(samples.faulted_json()), stretch, none).into_text()
}
