// Finds, in cases that were worked out by hand.
import ./forecast { distance_table }
import ./listing
import ./read_tables { boundary_lines, log_lines, table_lines }
import ./samples {
  fault, find, gouge_zone, granite_over_schist, hole, layer, normal_slip, plane_at, rock_entry,
  unconfirmed, upright_fault,
}
import ./site { Invalid, Site }

const base = "Base of Granite"

fn layered(layers: [Text], faults: [Text], log: [Text]) -> Site {
  all_layers = layers.join(", ") + `, { "rock": "Schist" }`
  Site.read(samples.with_log(samples.straight_json(all_layers, faults.join(", ")), log))
}

test "a plane lies where all its finds allow, and is expected as near as it can be to the last" {
  site = granite_over_schist(
    plane_at(60.0, 90.0, 6.0),
    [],
    [find("P1", base, 30.0, 2.0, hole(33.0)), find("P2", base, 40.0, 4.0, hole(27.0))],
  )
  expect table_lines(site)
    == ["0|63|63|light|Granite|", "63|65|2|medium|Granite|Schist", "65|200|135|medium|Schist|"]
}

test "finding a fault settles which side a point is on" {
  site = granite_over_schist(
    plane_at(60.0, 45.0, 0.0),
    [upright_fault("F", 63.0, 6.0, normal_slip(40.0))],
    [find("P1", "F", 50.0, 1.0, `, "right": 2` + hole(16.0))],
  )
  expect site.geology.warnings().is_empty()
  expect table_lines(site) == [
    "0|55|55|light|Granite|",
    "55|65|10|medium|Granite; Schist|",
    "65|66|1|medium|Schist|Granite",
    "66|67|1|medium|Granite|Schist",
    "67|95|28|light|Granite|",
    "95|105|10|medium|Granite; Schist|",
    "105|200|95|medium|Schist|",
  ]
}

test "each block follows its own last find, or else the last of all" {
  faults = [
    upright_fault("F", 80.5, 0.0, normal_slip(40.0, 6.0)),
    upright_fault("G", 130.5, 0.0, normal_slip(50.0, 2.0)),
  ]
  site = granite_over_schist(plane_at(60.0, 45.0, 4.0), faults, [
    find("P1", base, 70.0, 0.5, hole(34.0)),
    find("Face58", base, 58.0, 0.5, `, "up": -3`),
  ])
  expect boundary_lines(site) == [
    "Base of Granite|55|56.0|floor|66.0|crown|67",
    "F|80|80.5|mid-face|80.5|mid-face|81",
    "Base of Granite|98|99.0|floor|109.0|crown|110",
    "G|130|130.5|mid-face|130.5|mid-face|131",
    "Base of Granite|146|146.3|floor|156.3|crown|162",
  ]
}

test "one probe hole cuts the example's heaviest support to 21 m" {
  site = Site.read(samples.with_log(samples.hochjoch_json, [
    find("P1", "Joch fault", 1160.0, 0.5, `, "right": 2, "up": 1` + hole(48.0, 172.0, 3.0)),
    find("P2", "Base of Rauhwacke", 1372.0, 0.5, `, "right": -3` + hole(50.3, 212.0, -2.0)),
  ]))
  expect listing.distances(site, distance_table(site)).aligned_text() == """
    From (m)  To (m)  Length (m)  Support  Expected                             Also possible
        1000    1043          43  SK2      Limestone
        1043    1049           6  SK3      Limestone                            Marl
        1049    1068          19  SK3      Limestone; Marl
        1068    1074           6  SK3      Marl                                 Limestone
        1074    1121          47  SK3      Marl
        1121    1130           9  SK3      Marl                                 Dolomite
        1130    1148          18  SK3      Marl; Dolomite
        1148    1157           9  SK3      Dolomite                             Marl
        1157    1200          43  SK2      Dolomite
        1200    1202           2  SK5      Dolomite                             Kakirite
        1202    1206           4  SK5      Dolomite; Kakirite
        1206    1208           2  SK5      Dolomite; Kakirite                   Limestone; Marl
        1208    1213           5  SK5      Limestone; Marl; Dolomite; Kakirite
        1213    1214           1  SK5      Marl; Dolomite; Kakirite             Limestone
        1214    1216           2  SK5      Marl; Kakirite                       Limestone; Dolomite
        1216    1219           3  SK5      Marl; Kakirite                       Limestone
        1219    1221           2  SK5      Marl                                 Limestone; Kakirite
        1221    1228           7  SK3      Marl                                 Limestone
        1228    1274          46  SK3      Marl
        1274    1295          21  SK3      Marl                                 Dolomite
        1295    1328          33  SK3      Marl; Dolomite
        1328    1355          27  SK3      Dolomite                             Marl
        1355    1366          11  SK2      Dolomite
        1366    1375           9  SK4      Dolomite                             Rauhwacke
        1375    1392          17  SK4      Dolomite; Rauhwacke
        1392    1402          10  SK4      Rauhwacke                            Dolomite
        1402    1416          14  SK4      Rauhwacke
        1416    1418           2  SK4      Rauhwacke                            Gneiss
        1418    1437          19  SK4      Rauhwacke; Gneiss
        1437    1441           4  SK4      Gneiss                               Rauhwacke
        1441    1500          59  SK1      Gneiss\n
    """
}

test "a find that conflicts is left out, and rocks are held against the other finds" {
  zone = gouge_zone(4.0)
  site = granite_over_schist(
    plane_at(60.0, 90.0, 6.0),
    [upright_fault("F", 120.0, 5.0, zone)],
    [
      rock_entry("Face20", "Granite", 20.0),
      rock_entry("Face64", "Schist", 64.0, `, "right": -2`),
      find("P1", "base of granite", 30.0, 2.0, hole(38.0)),
      find("P2", base, 40.0, 1.0, hole(23.0)),
      find("P3", "F", 100.0, 1.0, hole(34.0, rise: 60.0)),
      rock_entry("Core1", "gouge", 100.0, hole(19.5)),
    ],
  )
  expect log_lines(site) == [
    "Face20|Granite||agrees",
    "Face64|Schist||conflicts",
    "P1|Base of Granite|8.0|agrees",
    "P2|Base of Granite|3.0|conflicts",
    "P3|F|3.0|agrees",
    "Core1|Gouge||agrees",
  ]
}

test "a fault's finds are taken before a base's, whatever the log's order" {
  (near, faults) =
    (find("Face20", base, 20.0, 0.5), [upright_fault("F", 63.0, 6.0, normal_slip(40.0))])
  expect log_lines(granite_over_schist(plane_at(60.0, 45.0, 0.0), faults, [near]))
    == ["Face20|Base of Granite|28.3|agrees"]
  site = granite_over_schist(plane_at(60.0, 45.0, 0.0), faults, [
    near,
    find("P1", "F", 20.0, 1.0, hole(46.0)),
  ])
  expect log_lines(site) == ["Face20|Base of Granite|28.3|conflicts", "P1|F|3.0|agrees"]
}

test "a name that fits several boundaries is refused, but only if the log uses it" {
  layers = [
    layer("Granite", plane_at(40.0, 90.0, 2.0)),
    layer("Schist", plane_at(80.0, 90.0, 2.0)),
    layer("Granite", plane_at(120.0, 90.0, 2.0)),
  ]
  expect layered(layers, [], [find("Face81", "Base of Schist", 81.0, 0.5)]).log[0].outcome
    is :agrees
  expect layered(layers, [], [find("Face41", base, 41.0, 0.5)]) fails Invalid {
    message: `log[0] (Face41): "Base of Granite" fits several boundaries, so give each layer its own name`,
  }

  expect layered(
    layers[..1],
    [upright_fault(base, 99.0, 0.0)],
    [find("A", base, 41.0, 0.5)],
  ) fails Invalid { .. }
}

// With a tilt, both uncertainties are measured square to the tilted plane, so they reach 8.12 m.
test "a find that only just reaches agrees" {
  (tilt, reach) = each((0.0, 8.0), (10.0, 8.0 / 10.0.to_radians().cos()))
  (side, gap) = (each(-1.0, 1.0), each(0.0, 0.0001))
  log = [find("A", base, 60.0 + side * (reach + gap), 2.0)]
  expect granite_over_schist(plane_at(60.0, 90.0, 6.0, tilt), [], log).log[0].outcome
    == if gap == 0.0 { :agrees } else { :conflicts }
}

test "finds that only just meet leave the plane one place" {
  site = granite_over_schist(
    plane_at(60.0, 90.0, 6.0),
    [],
    [find("A", base, 61.5, 1.0), find("B", base, 63.5, 1.0)],
  )
  expect boundary_lines(site) == ["Base of Granite|62|62.5|mid-face|62.5|mid-face|63"]
}

// The find is 100 m up, where a tilt of 10 degrees allows 17.6 m. At the bore, it allows as much.
test "where a plane is expected counts as possible, and the ground in between doesn't" {
  site = granite_over_schist(
    plane_at(60.0, 90.0, 0.0, 10.0),
    [],
    [find("A", base, 75.5, 0.0, `, "up": 100`)],
  )
  expect boundary_lines(site) == [
    "Base of Granite|59||only possible|||61",
    "Base of Granite|75|75.5|mid-face|75.5|mid-face|76",
  ]
}

test "a rock agrees where it's expected, even if the finds allow no such plane there" {
  zone = gouge_zone(2.0)
  leaning = fault("F", plane_at(60.0, 90.0, 0.0, 10.0), zone)
  site = granite_over_schist(
    plane_at(150.0, 90.0, 0.0),
    [leaning],
    [
      rock_entry("A", "Gouge", 75.0),
      rock_entry("B", "Gouge", 68.0),
      find("C", "F", 75.5, 0.0, `, "up": 100`),
    ],
  )
  expect site.log.map(checked => checked.outcome) == [:agrees, :conflicts, :agrees]
}

test "an expected plane doesn't step at a fault with no slip" {
  log = [find("A", base, 57.0, 4.0), find("B", base, 62.0, 4.0)]
  site = granite_over_schist(plane_at(60.0, 45.0, 4.0), [upright_fault("F", 60.5, 0.0)], log)
  expect table_lines(site) == table_lines(granite_over_schist(plane_at(60.0, 45.0, 4.0), [], log))
}

test "a find near a fault gets a warning in its own name, unless it's left out" {
  site = granite_over_schist(
    plane_at(40.0, 45.0, 2.0),
    [upright_fault("F", 63.0, 2.0, normal_slip(40.0))],
    [
      find("Clear", base, 60.0, 1.0, `, "up": 20`),
      find("Near", base, 60.0, 1.1, `, "up": 20`),
      find("Wrong", base, 60.0, 1.1),
    ],
  )
  expect site.geology.warnings()
    == ["Near: its point may be on either side of F, and both sides are allowed for"]
}

test "a point on a fault is refused, once the fault's finds have moved it there" {
  (faults, moved) = ([upright_fault("F", 63.0, 6.0, normal_slip(40.0))], find("P1", "F", 66.0, 1.0))
  on_fault = `its point is on the fault "F", so give one in either wall`
  expect granite_over_schist(plane_at(40.0, 45.0, 2.0), faults, [
    find("P2", base, 66.0005, 1.0),
    moved,
  ]) fails Invalid { message: `P2: its point is on the fault "F", so give one in either wall` }
  expect granite_over_schist(plane_at(66.0, 45.0, 2.0), faults, [moved]) fails Invalid {
    message: "Granite: {on_fault}",
  }

  expect granite_over_schist(plane_at(63.0, 45.0, 0.0), faults, [moved]).geology
    .warnings()
    .is_empty()
}

test "the warning about layers that are out of order follows the finds" {
  layers = [
    layer("Granite", plane_at(60.0, 90.0, 10.0)),
    layer("Gouge", plane_at(65.0, 90.0, 10.0)),
  ]
  later = find("A", base, 68.0, 1.0)
  expect layered(layers, [], [later]).geology.warnings()
    == ["Base of Gouge: its point is inside Granite, which is listed earlier and hides it"]
  expect layered(layers, [], [later, find("B", "Base of Gouge", 72.0, 1.0)]).geology
    .warnings()
    .is_empty()
}

// Before F, the description has the base cross the axis from 37.9 to 42.1, and A at 40 or 80.
// Beyond G, those are 25 m less certain, so B agrees. But it puts that crossing past 41.3.
test "where finds that agree leave a plane nowhere, its description alone limits it" {
  faults = [
    upright_fault("F", 63.0, 6.0, normal_slip(40.0)),
    upright_fault("G", 120.0, 0.0, normal_slip(50.0, 25.0)),
  ]
  site = granite_over_schist(plane_at(40.0, 45.0, 1.5), faults, [
    find("A", base, 62.0, 0.1, `, "up": -18`),
    find("B", base, 156.5, 0.1),
  ])
  expect site.log.all(checked => checked.outcome is :agrees)
  expect boundary_lines(site)[0] == "Base of Granite|32|37.1|floor|47.1|crown|48"
}

// F is certain to pass through the base's point. Its tilt lets a find move where it's expected.
test "a point that's on a fault is on either side, once the fault is expected elsewhere" {
  leaning = fault("F", plane_at(60.0, 90.0, 0.0, 10.0), normal_slip(40.0))
  log = [find("A", "F", each(55.0, 65.0), 0.0, `, "up": 100`)]
  expect granite_over_schist(plane_at(60.0, 45.0, 0.0), [leaning], log).geology.warnings()
    == ["Base of Granite: its point may be on either side of F, and both sides are allowed for"]
}

// A drawn log had two such finds, whose places came out 1.14 micrometers apart on a sharp spiral.
test "exact finds agree if only rounding parts them" {
  (gap, outcome) = each((0.00000114, "agrees"), (0.000009, "agrees"), (0.000011, "conflicts"))
  log = [find("A", base, 62.0, 0.0), find("B", base, 62.0 + gap, 0.0)]
  expect granite_over_schist(plane_at(60.0, 90.0, 6.0), [], log).log[1].outcome.name == outcome
}

test "where a plane is expected is still listed among more than six faults in doubt" {
  swarm =
    List.filled_by(8, n => upright_fault("F{n}", 70.0 + F64(n) / 100.0, 10.0, normal_slip(1.0)))
  site = granite_over_schist(plane_at(60.0, 90.0, 0.0, 10.0), swarm, [
    find("A", base, 75.5, 0.0, `, "up": 100`),
    find("B", base, 45.0, 0.0, `, "up": -100`),
  ])
  expect boundary_lines(site).has("Base of Granite|75|75.5|mid-face|75.5|mid-face|76")
}

// Beyond the granite, schist lies over gouge, with a flat base on the axis.
fn behind_granite(its_base: Str, faults: [Text], log: [Text]) -> Site {
  layers = [layer("Granite", its_base), layer("Schist", plane_at(150.0, 0.0, 1.0))]
  description =
    samples.straight_json(layers.join(", ") + `, { "rock": "Gouge" }`, faults.join(", "))
  Site.read(samples.with_log(description, log))
}

test "a base that's found where an earlier layer is sure to hide it conflicts, and is left out" {
  site = behind_granite(
    plane_at(100.0, 90.0, 1.0),
    [],
    [
      find("Face 40", "Base of Schist", 40.0, 0.5, `, "up": 0.5`),
      find("Night 1", "Base of Schist", 60.0, 0.5, unconfirmed),
      find("Face 98", "Base of Schist", 98.0, 0.5),
      find("Face 98.5", "Base of Schist", 98.5, 0.5),
      find("Face 120", "Base of Schist", 120.0, 0.5, `, "up": -0.4`),
    ],
  )
  expect log_lines(site) == [
    "Face 40|Base of Schist|0.5|conflicts",
    "Night 1|Base of Schist|0.4|conflicts",
    "Face 98|Base of Schist|0.0|conflicts",
    "Face 98.5|Base of Schist|0.0|agrees",
    "Face 120|Base of Schist|0.4|agrees",
  ]
}

test "unconfirmed finds of a base are measured from a hole's find, whether they're hidden or not" {
  site = behind_granite(
    plane_at(100.0, 90.0, 1.0),
    [],
    [
      find("Night 1", "Base of Schist", 60.0, 0.5, unconfirmed),
      find("Night 2", "Base of Schist", 120.0, 0.5, `, "up": -0.3` + unconfirmed),
      find("Core 1", "Base of Schist", 130.0, 0.5, `, "up": 4` + hole(3.6, rise: -90.0)),
    ],
  )
  expect log_lines(site) == [
    "Night 1|Base of Schist|0.4|conflicts",
    "Night 2|Base of Schist|0.7|unconfirmed",
    "Core 1|Base of Schist|0.4|agrees",
  ]
}

test "an earlier layer hides a base with its own finds taken, even if they're later in the log" {
  (granite_base, hidden) = (plane_at(100.0, 90.0, 10.0), find("A", "Base of Schist", 95.0, 0.5))
  expect behind_granite(granite_base, [], [hidden]).log[0].outcome is :agrees
  expect behind_granite(granite_base, [], [hidden, find("B", base, 104.0, 1.0)]).log[0].outcome
    is :conflicts
}

// Before F, granite reaches to 40 on the axis, and the schist's base is 30 m up. Beyond it, granite
// reaches to 70. So on the axis near F, the base is only in the hanging wall, where it's hidden.
test "a find has to be both near its base and out of hiding on the same side of a fault" {
  (faults, granite_base) =
    ([upright_fault("F", 63.0, 6.0, normal_slip(30.0))], plane_at(40.0, 45.0, 0.0))
  (chainage, outcome) = each((64.0, "conflicts"), (69.9, "agrees"))
  log = [find("A", "Base of Schist", chainage, 0.5)]
  expect behind_granite(granite_base, faults, log).log[0].outcome.name == outcome
}

// F drops the granite by 40 m, so beyond it that reaches to 80 on the axis. The schist's base is
// upright, and stays at 64.
test "a find that's hidden on one side of a fault agrees if it may be on the other" {
  (uncertainty, outcome) = each((6.0, "agrees"), (0.1, "conflicts"))
  layers = [layer("Granite", plane_at(40.0, 45.0, 0.0)), layer("Gouge", plane_at(64.0, 90.0, 0.0))]
  log = [find("A", "Base of Gouge", 64.0, 0.5)]
  expect layered(
    layers,
    [upright_fault("F", 63.0, uncertainty, normal_slip(40.0))],
    log,
  ).log[0].outcome.name == outcome
}

test "an unconfirmed find narrows nothing, and is listed" {
  site = granite_over_schist(
    plane_at(100.0, 90.0, 10.0),
    [],
    [find("Night 1", base, 80.0, 1.0, hole(24.0) + unconfirmed)],
  )
  expect log_lines(site) == ["Night 1|Base of Granite|4.0|unconfirmed"]
  expect table_lines(site) == [
    "0|90|90|light|Granite|",
    "90|100|10|medium|Granite|Schist",
    "100|110|10|medium|Schist|Granite",
    "110|200|90|medium|Schist|",
  ]
}

test "an unconfirmed find is measured from where a later, confirmed one puts its plane" {
  site = granite_over_schist(
    plane_at(100.0, 90.0, 10.0),
    [],
    [
      find("Night 1", base, 80.0, 1.0, hole(24.0) + unconfirmed),
      rock_entry("Face 80", "Granite", 80.0),
      find("Day 1", base, 82.0, 2.0, hole(20.5) + `, "confirmed": true`),
    ],
  )
  expect log_lines(site) == [
    "Night 1|Base of Granite|1.5|unconfirmed",
    "Face 80|Granite||agrees",
    "Day 1|Base of Granite|2.5|agrees",
  ]
  expect table_lines(site) == [
    "0|100|100|light|Granite|",
    "100|102|2|medium|Granite|Schist",
    "102|103|1|medium|Granite; Schist|",
    "103|105|2|medium|Schist|Granite",
    "105|200|95|medium|Schist|",
  ]
}

test "an unconfirmed find is checked against every confirmed one, and against no other" {
  site = granite_over_schist(
    plane_at(100.0, 90.0, 10.0),
    [],
    [
      find("Night 1", base, 80.0, 1.0, hole(24.0) + unconfirmed),
      find("Night 2", base, 80.0, 1.0, hole(18.0) + unconfirmed),
      find("Day 1", base, 82.0, 1.0, hole(14.0)),
      find("Night 3", base, 84.0, 0.5, hole(10.7) + unconfirmed),
    ],
  )
  expect log_lines(site) == [
    "Night 1|Base of Granite|8.0|conflicts",
    "Night 2|Base of Granite|2.0|unconfirmed",
    "Day 1|Base of Granite|4.0|agrees",
    "Night 3|Base of Granite|1.3|unconfirmed",
  ]
}

test "an unconfirmed find of a fault leaves its zone's support as it was" {
  zone = gouge_zone(4.0)
  description =
    samples.straight_json(`{ "rock": "Granite" }`, upright_fault("Main fault", 100.0, 6.0, zone))
  site = Site.read(samples.with_log(description, [
    find("Night 2", "Main fault", 70.0, 0.5, hole(33.0) + unconfirmed),
  ]))
  expect log_lines(site) == ["Night 2|Main fault|3.0|unconfirmed"]
  expect table_lines(site) == [
    "0|92|92|light|Granite|",
    "92|98|6|heavy|Granite|Gouge",
    "98|102|4|heavy|Gouge|Granite",
    "102|108|6|heavy|Granite|Gouge",
    "108|200|92|light|Granite|",
  ]
}

test "an unconfirmed find is measured in its own block, square to the plane" {
  site = granite_over_schist(
    plane_at(50.0, 45.0, 5.0),
    [upright_fault("Main fault", 100.0, 0.0, normal_slip(80.0))],
    [
      find("Face 52", base, 52.0, 0.5),
      find("Night 3", base, 110.0, 1.0, hole(23.0) + unconfirmed),
      find("Night 4", base, 110.0, 1.0, hole(21.5) + unconfirmed),
    ],
  )
  expect log_lines(site) == [
    "Face 52|Base of Granite|1.4|agrees",
    "Night 3|Base of Granite|0.7|unconfirmed",
    "Night 4|Base of Granite|0.4|unconfirmed",
  ]
}

// The base crosses the axis at 40 in the footwall, and at 80 in the hanging wall.
test "an unconfirmed find on a fault isn't refused, and gets no warning" {
  (chainage, off_by) = each((62.9995, "16.3"), (63.0, "16.3"), (63.0005, "12.0"))
  site = granite_over_schist(
    plane_at(40.0, 45.0, 2.0),
    [upright_fault("F", 63.0, 6.0, normal_slip(40.0))],
    [find("A", base, chainage, 1.0, unconfirmed)],
  )
  expect log_lines(site) == ["A|Base of Granite|{off_by}|conflicts"]
  expect site.geology.warnings().is_empty()
}

// The base meets the fault 23 m above the axis in the footwall, and 17 m under it in the other.
test "an unconfirmed find on a fault may be in either wall, and is measured in the footwall" {
  (above, off_by) = each((23.0, "0.0"), (-17.0, "28.3"))
  uncertainty = each(0.0, 1.0)
  site = granite_over_schist(
    plane_at(40.0, 45.0, 0.0),
    [upright_fault("F", 63.0, uncertainty, normal_slip(40.0))],
    [find("A", base, 63.0, uncertainty, ", \"up\": {above}" + unconfirmed)],
  )
  expect log_lines(site) == ["A|Base of Granite|{off_by}|unconfirmed"]
  expect site.geology.warnings().is_empty()
}

test "an unconfirmed find of a fault settles no point's side, even if it's at that point" {
  log = [find("A", "F", each(60.0, 66.0), 1.0, unconfirmed)]
  expect granite_over_schist(
    plane_at(60.0, 45.0, 0.0),
    [upright_fault("F", 63.0, 6.0, normal_slip(40.0))],
    log,
  ).geology.warnings()
    == ["Base of Granite: its point may be on either side of F, and both sides are allowed for"]
}
