// Draws a panel's frame, with chainages under it and elevations beside it.
part of section

const tick_length = 6.0

// The least room between two chainages, and between two elevations.
const chainage_spacing = 70.0
const elevation_spacing = 35.0

// From the frame's bottom to the chainages' baseline, from its top to the baseline of the
// elevations' title, and from its left side to where the elevations end.
const chainage_drop = 19.0
const elevation_title_drop = 10.0
const elevation_gap = 9.0

// Round whole numbers from low to high, at least `spacing` apart.
fn ticks(low: F64, high: F64, spacing: F64) -> List<Int> {
  var step = 1
  while F64(step) * 5.0 < spacing { step *= 10 }
  step *= if F64(step) >= spacing { 1 } else if F64(step) * 2.0 >= spacing { 2 } else { 5 }

  var found = List<Int>(), count = (low / F64(step)).ceil().to_int() else panic("an axis is finite")
  while F64(count * step) <= high {
    found.push(count * step)
    count += 1
  }

  found
}

fn Plot.draw_axes(self, edit picture: Canvas) {
  bottom = @top + plot_height
  picture.box(vec2(plot_left, @top), vec2(plot_width, plot_height), Paint { stroke: ink })
  picture.text(vec2(margin, bottom + chainage_drop), "Chainage (m)", :note)
  for chainage in ticks(F64(@panel.from), F64(@panel.to), chainage_spacing / @scale.x) {
    x = @x(F64(chainage))
    picture.line([vec2(x, bottom), vec2(x, bottom + tick_length)], Paint { stroke: ink })
    picture.text(vec2(x, bottom + chainage_drop), "{chainage}", :plain, :middle)
  }

  picture.text(vec2(margin, @top + elevation_title_drop), "Elevation (m)", :note)
  for elevation in ticks(@lowest, @highest, elevation_spacing / @scale.y) {
    y = @y(F64(elevation))
    picture.line([vec2(plot_left - tick_length, y), vec2(plot_left, y)], Paint { stroke: ink })
    picture.text(vec2(plot_left - elevation_gap, y + half_letter), "{elevation}", :plain, :end)
  }
}
