// A plain canvas among other things on the floor.

import ./helpers/accuracy { is_right_from_both }
import ./helpers/colors { Rgb, cream, dark, floor }
import ./helpers/overhead { inset_at, overhead_shot }

// `clutter` has the color of each pixel that it covers.
fn is_right_among(clutter: fn(Int, Int) -> Rgb?) -> Bool {
  shot = overhead_shot((x, y) => if inset_at(x, y) >= 0 { dark } else { clutter(x, y) else floor })
  is_right_from_both(shot, tolerance: 1.0)
}

test "a canvas is right on diagonal tiles" {
  expect is_right_among((x, y) => {
    if (x + y).floor_mod(300) <= 5 or (x - y).floor_mod(300) <= 5 { [84, 81, 75] } else { none }
  })
}

test "a canvas is right beside a second one of the same color" {
  expect is_right_among((x, y) => if x >= 1545 and 150 <= y < 1050 { dark } else { none })
}

test "a canvas is right with a card lying within the radius" {
  expect is_right_among((x, y) => if 800 <= x < 950 and 1060 <= y < 1100 { cream } else { none })
}
