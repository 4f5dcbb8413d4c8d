// Photos that were saved as JPEGs, which leaves marks on the floor beside bold paint.

import /src/camera { Shot }
import /src/hand_cut { floor }
import /src/jpeg { saved_as_jpeg }
import ./crops { inset_at, is_right_from_both, overhead_shot, red, shaded }
import ./requests { cream, ground }

fn red_dot_painting() -> Shot {
  overhead_shot((x, y) => {
    (across, down) = (F64(x % 10) - 4.5, F64(y % 10) - 4.5)
    if inset_at(x, y) < 0 { return floor }
    if across * across + down * down < 3.5 * 3.5 { cream } else { red }
  })
}

test "a JPEG of dots that reach the edge is cropped at the canvas" {
  expect is_right_from_both(saved_as_jpeg(red_dot_painting(), each(75, 85, 90, 95)))
}

test "a border that's as faint as a JPEG's marks is kept, before and after it's saved" {
  (border, width) = each((shaded(floor, 1.0, 8.0), 12), (shaded(floor, 1.0, -8.0), 20))
  shot = overhead_shot((x, y) => {
    inset = inset_at(x, y)
    if inset < 0 { floor } else if inset < width { border } else { ground }
  })

  expect is_right_from_both(shot)
  expect is_right_from_both(saved_as_jpeg(shot, 90))
}
