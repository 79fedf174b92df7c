// Planes whose given point may be on either side of a fault that displaces them.
import random
import vectors { vec3 }
import ./face { Face }
import ./face_drawing
import ./forecast { Stretch, distance_table, outlook_at }
import ./read_tables { boundary_lines, table_lines }
import ./samples {
  fault, gouge_zone, granite_over_schist, normal_slip, plane_at, plane_through, upright_fault,
}
import ./section
import ./site { Invalid, Site }

// The oldest fault has 2 m of gouge.
fn gouge_in_granite(plane: Str, younger: [Text]) -> Site {
  oldest = fault("Old", plane, gouge_zone(2.0))
  samples.straight(`{ "rock": "Granite" }`, "{younger.join(", ")}, {oldest}")
}

fn either_side(name: Str) -> Text {
  "{name}: its point may be on either side of F, and both sides are allowed for"
}

// The fault is at 63, and drops the far side by 40 m.
fn base_near_fault(base_chainage: F64, fault_uncertainty: F64, own_uncertainty: F64 = 0.0) -> Site {
  younger = upright_fault("F", 63.0, fault_uncertainty, normal_slip(40.0))
  granite_over_schist(plane_at(base_chainage, 45.0, own_uncertainty), [younger])
}

test "a base's point that's expected in the footwall may be in the hanging wall" {
  expect table_lines(base_near_fault(60.0, 6.0)) == [
    "0|15|15|light|Granite|",
    "15|55|40|medium|Granite|Schist",
    "55|63|8|medium|Granite; Schist|",
    "63|95|32|medium|Granite|Schist",
    "95|105|10|medium|Granite; Schist|",
    "105|200|95|medium|Schist|",
  ]
}

test "a base's point that's expected in the hanging wall may be in the footwall" {
  expect table_lines(base_near_fault(66.0, 6.0)) == [
    "0|21|21|light|Granite|",
    "21|31|10|medium|Granite; Schist|",
    "31|63|32|medium|Schist|Granite",
    "63|71|8|medium|Granite; Schist|",
    "71|111|40|medium|Schist|Granite",
    "111|200|89|medium|Schist|",
  ]
}

test "a point that the fault can't pass stays on its side" {
  site = base_near_fault(60.0, each(2.5, 3.0))
  expect site.geology.warnings().is_empty()
  expect table_lines(site) == [
    "0|55|55|light|Granite|",
    "55|63|8|medium|Granite; Schist|",
    "63|66|3|medium|Granite|Schist",
    "66|95|29|light|Granite|",
    "95|105|10|medium|Granite; Schist|",
    "105|200|95|medium|Schist|",
  ]
}

test "a boundary is listed at each place where it may be, and not between them" {
  site = base_near_fault(60.0, 6.0)
  expect boundary_lines(site) == [
    "Base of Granite|15||only possible|||25",
    "Base of Granite|55|55.0|floor|63.0|crown|65",
    "F|57|63.0|mid-face|63.0|mid-face|69",
    "Base of Granite|95|95.0|floor|105.0|crown|105",
  ]
}

test "the faces and the section's bars allow for both sides" {
  site = base_near_fault(60.0, 6.0)
  from = each(30, 80)
  front = face_drawing.draw(site, Face.at(site, from)).xml()
  bars = section.draw(site, distance_table(site), Stretch { from, to: from + 10 }).xml()
  expect front.contains(">Support medium<") and front.contains(">3. Schist<")
  expect front.contains(">medium, possible<")
  expect bars.contains(">Support medium<") and bars.contains(">3. Schist<")
}

test "an older fault's zone is possible at each place, and not between them" {
  site = gouge_in_granite(plane_at(97.0, 45.0), [upright_fault("F", 100.0, 6.0, normal_slip(40.0))])
  expect table_lines(site) == [
    "0|50|50|light|Granite|",
    "50|64|14|heavy|Granite|Gouge",
    "64|90|26|light|Granite|",
    "90|100|10|heavy|Granite; Gouge|",
    "100|104|4|heavy|Granite|Gouge",
    "104|130|26|light|Granite|",
    "130|144|14|heavy|Granite; Gouge|",
    "144|200|56|light|Granite|",
  ]
}

test "a fault's uncertain tilt can put a far point on its other side" {
  base = plane_through(vec3(0.0, 160.0, 100.0), 45.0)
  leaning = plane_at(163.0, 90.0, tilt: 3.0, dip_direction: 0.0)
  expect table_lines(granite_over_schist(base, [fault("F", leaning, normal_slip(80.0))])) == [
    "0|55|55|medium|Granite|Schist",
    "55|65|10|medium|Granite; Schist|",
    "65|200|135|medium|Schist|",
  ]
}

// A fault that's 2.9 m from 63 and tilted by 20 degrees crosses the axis 3.09 m from there.
test "a fault's uncertain place and tilt together can take it past a point" {
  leaning = plane_at(63.0, 90.0, 2.9, 20.0, dip_direction: 0.0)
  site = granite_over_schist(plane_at(60.0, 45.0), [fault("F", leaning, normal_slip(40.0))])
  expect outlook_at(site, 30).support.name == "medium"
}

test "a base's own uncertainty can put its point across an exact fault" {
  site = base_near_fault(60.0, 0.0, own_uncertainty: 6.0)
  expect table_lines(site) == [
    "0|6|6|light|Granite|",
    "6|55|49|medium|Granite|Schist",
    "55|63|8|medium|Granite; Schist|",
    "63|95|32|medium|Granite|Schist",
    "95|105|10|medium|Granite; Schist|",
    "105|114|9|medium|Schist|Granite",
    "114|200|86|medium|Schist|",
  ]
  expect site.geology.warnings() == [either_side("Base of Granite")]
}

test "a base's own uncertainty adds to the fault's" {
  site = base_near_fault(60.0, 2.0, own_uncertainty: 2.0)
  expect table_lines(site) == [
    "0|12|12|light|Granite|",
    "12|55|43|medium|Granite|Schist",
    "55|63|8|medium|Granite; Schist|",
    "63|95|32|medium|Granite|Schist",
    "95|105|10|medium|Granite; Schist|",
    "105|108|3|medium|Schist|Granite",
    "108|200|92|medium|Schist|",
  ]
  expect boundary_lines(site) == [
    "Base of Granite|12||only possible|||28",
    "Base of Granite|52|55.0|floor|63.0|crown|68",
    "F|61|63.0|mid-face|63.0|mid-face|65",
    "Base of Granite|92|95.0|floor|105.0|crown|108",
  ]
  expect site.geology.warnings() == [either_side("Base of Granite")]
}

test "an older fault's own uncertainty can put its point across a younger one" {
  site =
    gouge_in_granite(plane_at(97.0, 45.0, 4.0), [upright_fault("F", 100.0, 0.0, normal_slip(40.0))])
  expect table_lines(site) == [
    "0|44|44|light|Granite|",
    "44|70|26|heavy|Granite|Gouge",
    "70|84|14|light|Granite|",
    "84|90|6|heavy|Granite|Gouge",
    "90|100|10|heavy|Granite; Gouge|",
    "100|110|10|heavy|Granite|Gouge",
    "110|124|14|light|Granite|",
    "124|130|6|heavy|Granite|Gouge",
    "130|144|14|heavy|Granite; Gouge|",
    "144|150|6|heavy|Granite|Gouge",
    "150|200|50|light|Granite|",
  ]
  expect site.geology.warnings() == [either_side("Old")]
}

test "a point may be off along its own plane too" {
  level = plane_through(vec3(0.0, 60.0, 20.0), 0.0, 4.0, dip_direction: 0.0)
  site = granite_over_schist(level, [upright_fault("F", 63.0, 0.0, normal_slip(40.0))])
  expect table_lines(site) == ["0|63|63|medium|Schist|", "63|200|137|medium|Granite|Schist"]
  expect site.geology.warnings() == [either_side("Base of Granite")]
}

// The base's crossing of the axis can move by 4.2 m, but its point only by 3.
test "a point that only just reaches the fault stays on its side" {
  site = base_near_fault(60.0, 0.0, own_uncertainty: 3.0)
  expect site.geology.warnings().is_empty()
  expect table_lines(site) == [
    "0|50|50|light|Granite|",
    "50|55|5|medium|Granite|Schist",
    "55|63|8|medium|Granite; Schist|",
    "63|90|27|light|Granite|",
    "90|95|5|medium|Granite|Schist",
    "95|105|10|medium|Granite; Schist|",
    "105|110|5|medium|Schist|Granite",
    "110|200|90|medium|Schist|",
  ]
}

test "a point's side of a fault with no slip doesn't matter" {
  joint = upright_fault("F", 63.0, 6.0)
  site = granite_over_schist(plane_at(60.0, 45.0), [joint])
  expect site.geology.warnings().is_empty()
  expect table_lines(site) == table_lines(granite_over_schist(plane_at(60.0, 45.0), []))
}

test "a point within a millimeter of an uncertain fault is refused" {
  expect base_near_fault(each(62.9995, 63.0, 63.0005), 6.0) fails Invalid { .. }
}

test "two faults may be in doubt at once, and each gets a warning" {
  site = granite_over_schist(plane_at(60.0, 45.0), [
    upright_fault("F", 63.0, 6.0, normal_slip(40.0)),
    upright_fault("Old", 62.0, 6.0, normal_slip(10.0)),
  ])
  expect table_lines(site) == [
    "0|5|5|light|Granite|",
    "5|55|50|medium|Granite|Schist",
    "55|62|7|medium|Granite; Schist|",
    "62|105|43|medium|Granite|Schist",
    "105|115|10|medium|Granite; Schist|",
    "115|200|85|medium|Schist|",
  ]
  expect site.geology.warnings() == [
    "Old: its point may be on either side of F, and both sides are allowed for",
    "Base of Granite: its point may be on either side of F, and both sides are allowed for",
    "Base of Granite: its point may be on either side of Old, and both sides are allowed for",
  ]
}

// G is 20 m above the bore before F, and 20 m below it after F. So the point is in the footwall of
// both or in the hanging wall of both, and the zone is never moved by just one of their slips.
test "a point's side of one fault can settle its side of an older one" {
  level = plane_through(vec3(0.0, 0.0, 20.0), 0.0, dip_direction: 0.0)
  site = gouge_in_granite(plane_at(97.0, 45.0), [
    upright_fault("F", 100.0, 6.0, normal_slip(40.0)),
    fault("G", level, normal_slip(20.0)),
  ])
  expect table_lines(site).filter(line => line.contains("Gouge")) == [
    "30|44|14|heavy|Granite|Gouge",
    "90|100|10|heavy|Granite; Gouge|",
    "100|104|4|heavy|Granite|Gouge",
    "150|164|14|heavy|Granite; Gouge|",
  ]
}

// Before F, G crosses the axis at 57 or at 97, and the zone's point is between those. G has moved
// its hanging wall 21.2 m toward the portal, so if it's at 57, the zone is met again at 53.8.
test "a point may be on either side of an exact fault whose own point is in doubt" {
  site = gouge_in_granite(plane_at(75.0, 90.0, dip_direction: 0.0), [
    upright_fault("F", 100.0, 6.0, normal_slip(40.0)),
    fault("G", plane_at(97.0, 45.0), normal_slip(30.0)),
  ])
  expect table_lines(site).filter(line => line.contains("Gouge")) == [
    "52|55|3|heavy|Granite|Gouge",
    "74|76|2|heavy|Gouge|Granite",
    "95|98|3|heavy|Granite; Gouge|",
  ]
}

// The faults are all between 95 and 105, and each may be before or after the zone's point at 100.
// So on both sides of them, the zone may be moved outward by the slips of any selection of them.
fn check_zone_among_faults(slips: [Int]) {
  var faults = List<Text>(), throws: List<Int> = [0]
  for number, slip in slips {
    chainage = 100.0 + F64(number + 1) * if slip % 2 == 0 { 0.1 } else { -0.1 }
    faults.push(upright_fault("F{number}", chainage, 3.0, normal_slip(F64(slip))))
    throws += throws.map(throw => throw + slip)
  }

  site = gouge_in_granite(plane_at(100.0, 45.0), faults)
  for away in 5..100 {
    may_be_met = throws.any(throw => throw - 7 <= away < throw + 7)
    for meter in [99 - away, 100 + away] {
      is_named = outlook_at(site, meter).support.name == "heavy"
      expect is_named == may_be_met or (is_named and slips.size > 6)
    }
  }
}

test "a zone is named wherever it may be, and up to six faults nowhere else" (seed: u32) {
  var rng = random.new(seed)
  count = 1 + rng.below(9)
  check_zone_among_faults(List.filled_by(count, _ => 1 + rng.below(80)))
}

test "the sixth fault in doubt still leaves the ground between a zone's places clear" {
  check_zone_among_faults([20, 21, 40, 41, 60, 61])
}
