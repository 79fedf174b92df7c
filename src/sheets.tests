import random
import ./model { any_case }
import ./model_log { any_log_with_hidden_bases, any_unconfirmed, site_with }
import ./samples

test "each row in the stretch gets a face, and so does each regular step" {
  rows =
    Stretch { from: 50, to: 66 }.clip(forecast.distance_table(Site.read(samples.faulted_json())))
  expect face_chainages(rows, none) == [51, 53, 60, 65]
  expect face_chainages(rows, 5) == [50, 51, 53, 55, 60, 65]
}

test "the sheets for a stretch draw just that, and still list the whole tunnel" {
  text = page(Site.read(samples.faulted_json()), Stretch { from: 50, to: 66 }, none).into_text()
  expect text.count(">Section from 50 to 66 m<") == 1 and text.count(">Face at ") == 4
  expect text.contains("<td class='right'>65</td><td class='right'>66</td>")
  expect text.contains("<td class='right'>157</td><td class='right'>200</td>")
  expect text.contains(">Steel arches</td><td class='left'>Gouge<")
}

test "the sheets for the whole tunnel have its table once" {
  text = page(samples.hochjoch(), Stretch { from: 1000, to: 1500 }, none).into_text()
  expect text.count(">Distance table") == 1 and text.count(">Section from") == 2
}

test "the sheets end with the whole log, if it has entries" {
  stretch = Stretch { from: 50, to: 66 }
  logged = samples.with_log(samples.faulted_json(), [samples.find("<P1>", "f1", 152.26, 1.0)])
  expect page(Site.read(logged), stretch, none)
    .into_text()
    .ends_with(
      "<tbody>\n<tr><td class='left'>&lt;P1&gt;</td><td class='left'>F1</td>"
        + "<td class='right'>2.3</td><td class='left'>agrees</td></tr>\n"
        + "</tbody></table>\n</body>\n</html>\n"
    )
  empty = page(Site.read(samples.with_log(samples.faulted_json(), [])), stretch, none).into_text()
  expect not empty.contains("Off by")
  expect empty == page(Site.read(samples.faulted_json()), stretch, none).into_text()
}

// The sheets have the warnings, the drawings and every table, and end with the log.
fn before_log(site: Site) -> Text {
  stretch = Stretch { from: site.bore.route.start, to: site.bore.route.end }
  page(site, stretch, none).into_text().trim_suffix("\n</body>\n</html>\n").cut_text("<h2>Log<").0
}

test "unconfirmed finds add their own lines to the sheets, and change nothing else" (
  seed: u32,
  is_clustered: Bool,
) {
  var rng = random.new(seed), case = any_case(edit rng)
  if is_clustered { case.cluster(edit rng) }

  // The confirmed entries come from two mountains, so some conflict.
  var log = any_unconfirmed(case, 1 + rng.below(12), edit rng)
  for most in [6, 3] {
    truth = case.any_truth(edit rng)
    log += any_log_with_hidden_bases(case, truth, rng.below(most), edit rng)
  }

  rng.shuffle(edit log)
  var all = List<Text>(), confirmed = List<Text>()
  for at, entry in log {
    all.push(entry.json(case, "E{at}", edit rng))
    if entry.is_confirmed { confirmed.push(all[at]) }
  }

  (with_all, without) = (site_with(case, all), site_with(case, confirmed))
  expect (with_all is none) == (without is none)
  (some(site), some(plain)) = (with_all, without) else return
  expect before_log(site) == before_log(plain)
  lines = listing.log(site).lines
  expect lines.map(cells => cells[0]) == List.filled_by(log.size, at => "E{at}")
  others = List.filled_by(log.size, at => at).filter(at => log[at].is_confirmed)
  expect others.map(at => lines[at]) == listing.log(plain).lines
}
