import ./samples { gouge_zone, granite_over_schist, plane_at, upright_fault }

test "a layer that rises ahead comes in from the floor" {
  face = Face.at(Site.read(samples.faulted_json()), 60)
  expect (face.share_of(2) - 0.5).abs() < 1e-6
  schist = face.expected.first_where(patch => patch.rock == 2) else panic("it has a share")
  expect schist.exposed.all(point => point.y < 1e-6)
  expect schist.outline.map(point => point.y).max() is some(top) and (top - 1.0).abs() < 1e-6
}

test "what's east of a northward drive is on the right" {
  site = granite_over_schist(plane_at(0.0, 90.0, dip_direction: 90.0))
  expect Face.at(site, 7).expected is [granite, _]
    and granite.rock == 0
    and granite.exposed.all(point => point.x > -1e-6)
}

test "a seam behind the face is named, though it isn't exposed" {
  seam = upright_fault("F", 20.5, 0.0, gouge_zone(0.1))
  face = Face.at(samples.straight(`{ "rock": "Granite" }`, seam), 20)
  expect face.outlook.expected == [0, 1] and face.outlook.support.name == "heavy"
  expect face.share_of(1) == 0.0
}

test "the exposed patches fill each face exactly" {
  site = samples.hochjoch()
  for chainage in 1000..1500 {
    covered = Face.at(site, chainage).expected.sum(patch => area(patch.exposed))
    expect (covered - area(site.bore.outline)).abs() < 1e-4
  }
}
