// Shots for the tests of where a canvas is cropped, and how far that is from the truth.

import /src/camera { Color, Shot }
import /src/geometry { Corners }
import ./requests { Request, corners_at, overhead }

pub const red: Color = [190, 85, 45]
pub const rough = corners_at([(312, 141), (1489, 158), (1509, 1062), (292, 1040)])

// Returns how many pixels inside the `overhead` corners a pixel is. It's negative on the floor.
pub fn inset_at(x: Int, y: Int) -> Int { min(min(x - 300, 1499 - x), min(y - 150, 1049 - y)) }

pub fn overhead_shot(color_at: fn(Int, Int) -> Color) -> Shot {
  var pixels = List<u8>()
  for y in 0..1200 {
    for x in 0..1800 { pixels.extend(color_at(x, y)) }
  }

  Shot { pixels, width: 1800, height: 1200 }
}

fn worst_distance(found: Corners, truth: Corners) -> F64 {
  var worst = 0.0
  for at, corner in found.in_order() {
    worst = max(worst, (corner - truth.in_order()[at]).length())
  }

  worst
}

// Returns how many pixels a refined corner is from the true one, at most. A refusal has to leave
// the output untouched.
pub fn overhead_error(shot: Shot, corners: Corners, search_radius: F64 = 30.0) -> F64 {
  view = Request { corners, long_side: 1000, search_radius }.view(shot.photo())
  worst_distance(view.report.outline.corners, overhead)
}

pub fn is_right_from_both(shot: Shot) -> Bool {
  overhead_error(shot, overhead) <= 2.0 and overhead_error(shot, rough) <= 2.0
}

// Multiplies each channel by `light`, and adds `levels`.
pub fn shaded(color: Color, light: F64, levels: F64 = 0.0) -> Color {
  var changed = color
  for edit value in changed {
    value = u8((F64(value) * light + levels).round().to_int_clamped(0, 255))
  }

  changed
}
