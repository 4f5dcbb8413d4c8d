// A shadow that fades away into the floor is floor, where a flat border of the same gray is paint.

import /src/hand_cut { floor }
import ./crops { inset_at, is_right_from_both, overhead_shot, shaded }
import ./requests { ground }

test "a shadow that fades evenly under the bottom side is left out" {
  width = each(10, 20, 30, 40)
  expect is_right_from_both(overhead_shot((x, y) => {
    if inset_at(x, y) >= 0 { return ground }
    if not (300 <= x < 1500 and 1050 <= y < 1050 + width) { return floor }
    shaded(floor, 1.0 - 0.5 * (1.0 - (F64(y - 1050) + 0.5) / F64(width)))
  }))
}

test "a flat border of a shadow's gray is kept" {
  expect is_right_from_both(overhead_shot((x, y) => {
    inset = inset_at(x, y)
    if inset < 0 { floor } else if inset < 20 { [105, 101, 94] } else { ground }
  }))
}
