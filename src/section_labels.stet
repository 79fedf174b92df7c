// Writes the names of faults and rocks on a panel of the section.
part of section

// How far inside its shape a spot lies is counted in steps of this many pixels, up to a limit, so
// that among spots that are about as deep, the most central one wins.
const depth_step = 10.0
const most_depth_steps = 3.0

// The faults get first choice of the room.
fn Plot.draw_labels(self, edit picture: Canvas, shapes: Shapes) {
  var taken = List<Label>()
  for boundary, strips in shapes.boundaries {
    if boundary is :fault(_) {
      @draw_label(edit picture, @site.geology.name_of(boundary), strips, fault_color, edit taken)
    }
  }

  for rock, strips in shapes.rocks {
    @draw_label(edit picture, @site.rocks[rock].name, strips, "none", edit taken)
  }
}

// Places on a shape where a label could stand. Those that are well inside it come first, and of
// those the ones nearest to its middle.
fn label_spots(strips: [List<Point>]) -> List<Point> {
  var spots = List<(F64, Point)>(), total = vec2(0.0, 0.0), total_weight = 0.0
  for strip in strips {
    (some(upper), some(lower)) = (strip.min_by(point => point.y), strip.max_by(point => point.y))
      else panic("a polygon has corners")
    for share in [0.15, 0.3, 0.5, 0.7, 0.85] {
      spot = upper.mix(lower, share)
      clearance = min(spot.y - upper.y, lower.y - spot.y)
      spots.push((min((clearance / depth_step).floor(), most_depth_steps), spot))
      weight = clearance + 1.0  // A fault's line has no thickness, but still has a middle.
      total = total + spot * weight
      total_weight += weight
    }
  }

  middle = total / total_weight
  spots.sorted_by(((depth, spot)) => (-depth, (spot - middle).length())).map(((_, spot)) => spot)
}

// Whether a label is inside the plot, and clear of the bore.
fn Plot.has_room_for(self, label: Label) -> Bool {
  from_middle = (label.middle - vec2(plot_left + plot_width / 2.0, @top + plot_height / 2.0)).abs()
  room = (vec2(plot_width, plot_height) - label.size) / 2.0 - from_middle
  if room.x < 0.0 or room.y < 0.0 { return false }
  along = ((label.middle.x - plot_left) / @scale.x).to_int() else panic("it's inside the plot")
  axis = @y(@site.bore.route.station(@panel.from + along).center.z)
  (label.middle.y - axis).abs() > @site.bore.height * @scale.y / 2.0 + label.size.y
}

// Names a shape, unless the name would hide the bore or another name wherever it stood.
fn Plot.draw_label(
  self,
  edit picture: Canvas,
  name: Str,
  strips: [List<Point>],
  border: Str,
  edit taken: List<Label>,
) {
  var label = Label.new(name, :name_of_shape, vec2(0.0, 0.0))
  for spot in label_spots(strips) {
    label.middle = spot
    if @has_room_for(label) and not taken.any(other => other.overlaps(label)) {
      label.draw(edit picture, border)
      taken.push(label)
      return
    }
  }
}
