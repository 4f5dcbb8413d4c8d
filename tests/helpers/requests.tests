// Requests for views of a 1200 by 900 canvas in an 1800 by 1200 photo, which several tests share.

import random
import /squareup { Options, Report, bleed_view_size, largest_size, square_up }
import /src/geometry { Corners }
import /src/image { Photo }
import /src/sizing { Canvas, Part, ViewSize }
import ./camera { Shot }
import ./colors { cream, dark, floor }
import ./corners { corners_at }

pub fn part_at(left: i32, top: i32, width: i32, height: i32) -> Part {
  Part { left, top, width, height }
}

pub const true_corners = corners_at([(300, 150), (1500, 150), (1500, 1050), (300, 1050)])

pub data Request {
  corners: Corners = true_corners,
  canvas: Canvas = Canvas { width: 1200, height: 900 },
  part: Part? = none,
  long_side: i32,
  max_enlargement: F64 = 1.0,
  search_radius: F64 = 0.0,
  bowing: F64? = none,
  bleed: i32 = 0,
}

pub const tilted_request = Request {
  corners: corners_at([(620, 200), (1200, 230), (1700, 1000), (100, 1040)]),
  long_side: 400,
  bowing: 0.08,
}

pub const near_part = part_at(300, 600, 600, 300)
pub const far_part = part_at(300, 0, 600, 300)

// The corners are the photo's own, so the sides bow out of the frame.
pub const bowed_out = Request {
  corners: corners_at([(0, 0), (1800, 0), (1800, 1200), (0, 1200)]),
  long_side: 400,
  bowing: 0.1,
}

pub const bad_parts = [
  part_at(801, 650, 400, 250),
  part_at(800, 651, 400, 250),
  part_at(-1, 0, 100, 100),
  part_at(0, 0, 0, 0),
  part_at(500, 500, -100, -100),
  part_at(2_147_483_647, 0, 2, 2),
]

pub fn Request.options(self) -> Options {
  Options {
    long_side: @long_side,
    max_enlargement: @max_enlargement,
    search_radius: @search_radius,
    bowing: @bowing,
    part: @part,
    bleed: @bleed,
  }
}

pub fn Request.largest(self, photo: Photo) -> Report {
  largest_size(photo, @corners, @canvas, @options())
}

pub data View { report: Report, pixels: List<u8> }

// A refusal has to leave the output untouched.
pub fn Request.view(self, photo: Photo) -> View {
  size = bleed_view_size(@canvas, @part else @canvas.whole(), @long_side, @bleed) catch _ {
    ViewSize { width: 100, height: 100 }  // It's left to `square_up` to refuse this too.
  }

  var pixels = List.filled(Int(size.width) * Int(size.height) * Int(photo.channels), u8(7))
  report = square_up(photo, @corners, @canvas, @options(), edit pixels) catch reason {
    expect pixels.all(value => value == 7)
    fail reason
  }

  View { report, pixels }
}

pub fn random_shot() -> Shot {
  var rng = random.new(1)
  Shot { pixels: rng.bytes(1800 * 1200 * 3), width: 1800, height: 1200 }
}

// The canvas lies at `true_corners`, and has a cream margin of 20 pixels.
pub fn margin_shot() -> Shot {
  var pixels = List<u8>()
  for y in 0..1200 {
    for x in 0..1800 {
      inset = min(min(x - 300, 1499 - x), min(y - 150, 1049 - y))
      pixels.extend(if inset < 0 { floor } else if inset < 20 { cream } else { dark })
    }
  }

  Shot { pixels, width: 1800, height: 1200 }
}
