import ./samples

test "each row in the stretch gets a face, and so does each regular step" {
  rows =
    Stretch { from: 50, to: 66 }.clip(forecast.distance_table(Site.read(samples.faulted_json())))
  expect face_chainages(rows, none) == [51, 53, 60, 65]
  expect face_chainages(rows, 5) == [50, 51, 53, 55, 60, 65]
}

test "the sheets for a stretch draw just that, and still list the whole tunnel" {
  text = page(Site.read(samples.faulted_json()), Stretch { from: 50, to: 66 }, none).into_text()
  expect text.count(">Section from 50 to 66 m<") == 1 and text.count(">Face at ") == 4
  expect text.contains("<td class='right'>65</td><td class='right'>66</td>")
  expect text.contains("<td class='right'>157</td><td class='right'>200</td>")
  expect text.contains(">Steel arches</td><td class='left'>Gouge<")
}

test "the sheets for the whole tunnel have its table once" {
  text = page(samples.hochjoch(), Stretch { from: 1000, to: 1500 }, none).into_text()
  expect text.count(">Distance table") == 1 and text.count(">Section from") == 2
}
