// Draws a panel's frame, with chainages under it and elevations beside it.
part of section

// Round whole numbers from low to high, at least `spacing` apart.
fn ticks(low: F64, high: F64, spacing: F64) -> List<Int> {
  var step = 1
  while F64(step) * 5.0 < spacing { step *= 10 }
  step *= if F64(step) >= spacing { 1 } else if F64(step) * 2.0 >= spacing { 2 } else { 5 }

  var found = List<Int>(), count = (low / F64(step)).ceil().to_int() else panic("an axis is finite")
  while F64(count * step) <= high {
    found.push(count * step)
    count += 1
  }

  found
}

fn Plot.draw_axes(self, edit picture: Canvas) {
  bottom = @top + plot_height
  picture.box(vec2(plot_left, @top), vec2(plot_width, plot_height), Paint { stroke: ink })
  picture.text(vec2(margin, bottom + 19.0), "Chainage (m)", :note)
  for chainage in ticks(F64(@panel.from), F64(@panel.to), 70.0 / @scale.x) {
    x = @x(F64(chainage))
    picture.line([vec2(x, bottom), vec2(x, bottom + 6.0)], Paint { stroke: ink })
    picture.text(vec2(x, bottom + 19.0), "{chainage}", :plain, :middle)
  }

  picture.text(vec2(margin, @top + 10.0), "Elevation (m)", :note)
  for elevation in ticks(@lowest, @highest, 35.0 / @scale.y) {
    y = @y(F64(elevation))
    picture.line([vec2(plot_left - 6.0, y), vec2(plot_left, y)], Paint { stroke: ink })
    picture.text(vec2(plot_left - 9.0, y + 4.0), "{elevation}", :plain, :end)
  }
}
