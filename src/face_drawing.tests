import ./forecast
import ./listing
import ./samples

test "every drawing has the words of its line in the printed table" {
  site = samples.hochjoch()
  for line in listing.distances(site, forecast.distance_table(site)).lines {
    [from, to, _, support, expected, possible] = line else panic("the table has six columns")
    (some(first), some(end)) = (from.to_int(), to.to_int()) else panic("chainages are whole")
    for chainage in first..end {
      drawn = draw(site, Face.at(site, chainage)).xml()
      expect drawn.contains(">Support {support}<")
      for rock in site.rocks {
        (_, after_name) = drawn.cut_text(". {rock.name}</text>")
        is_only_possible = after_name.map(rest => rest.cut_text("</text>").0.ends_with("possible"))
        expect (is_only_possible == false) == expected.contains(rock.name)
        expect (is_only_possible == true) == possible.contains(rock.name)
      }
    }
  }
}

test "the key says how much of each rock to expect" {
  site = Site.read(samples.faulted_json())
  expect [54, 55, 60, 65].map(chainage => likelihood(Face.at(site, chainage), 2))
    == ["possible", "expected within 1 m", "50% of the face", "100% of the face"]
}

test "a name can't break the picture" {
  site = Site.read(samples.faulted_json().replace("Granite", "<b>&"))
  expect draw(site, Face.at(site, 0)).xml().contains(">1. &lt;b&gt;&amp;<")
}

test "a patch is left out only if a larger one hides it" {
  squares = [(1.0, 2.0), (3.0, 5.0), (0.0, 4.0), (0.0, 4.0)].map(((low, high)) => {
    outline: List<Point> = [vec2(low, low), vec2(high, low), vec2(high, high), vec2(low, high)]
    Patch { rock: 0, outline, exposed: [] }
  })

  expect outermost(squares) == [squares[2], squares[1]]
}

test "a long name with no spaces is wrapped in the key" {
  name = "Granat-Staurolith-Glimmerschiefer"
  site = Site.read(samples.faulted_json().replace("Granite", name))
  drawn = draw(site, Face.at(site, 0)).xml()
  expect drawn.contains(">1. Granat-Staurolith-<") and drawn.contains(">Glimmerschiefer<")
}
