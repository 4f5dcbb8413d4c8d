// The shot that most tests start from. A canvas of 1200 by 900 lies in the middle of an 1800 by
// 1200 photo, at one pixel to the millimeter.

import random
import ./camera { Camera, Shot }
import ./colors { Rgb, cream, dark, floor }
import ./corners { corners_at }

pub const overhead = Camera {
  width: 1800,
  height: 1200,
  canvas_width: 1200.0,
  canvas_height: 900.0,
}

pub const true_corners = corners_at([(300, 150), (1500, 150), (1500, 1050), (300, 1050)])
pub const rough_corners = corners_at([(312, 141), (1489, 158), (1509, 1062), (292, 1040)])

// Returns how many pixels inside `true_corners` a pixel is. It's negative on the floor.
pub fn inset_at(x: Int, y: Int) -> Int { min(min(x - 300, 1499 - x), min(y - 150, 1049 - y)) }

pub fn overhead_shot(color_at: fn(Int, Int) -> Rgb) -> Shot {
  var pixels = List<u8>()
  for y in 0..1200 {
    for x in 0..1800 { pixels.extend(color_at(x, y)) }
  }

  Shot { pixels, width: 1800, height: 1200 }
}

// The canvas has cream dots right up to its edges.
pub fn dotted_shot(between_dots: Rgb) -> Shot {
  overhead_shot((x, y) => {
    (across, down) = (F64(x % 10) - 4.5, F64(y % 10) - 4.5)
    if inset_at(x, y) < 0 { return floor }
    if across * across + down * down < 3.5 * 3.5 { cream } else { between_dots }
  })
}

// The canvas is dark, with a cream margin of 20 pixels.
pub fn margin_shot() -> Shot {
  overhead_shot((x, y) => {
    inset = inset_at(x, y)
    if inset < 0 { floor } else if inset < 20 { cream } else { dark }
  })
}

pub fn random_shot() -> Shot {
  var rng = random.new(1)
  Shot { pixels: rng.bytes(1800 * 1200 * 3), width: 1800, height: 1200 }
}
