// Calls the library, and sees that each refusal leaves the output untouched. A request is for the
// overhead shot's canvas, unless it says otherwise.

import /squareup { Options, bleed_view_size, largest_size, square_up }
import /src/geometry { Corners }
import /src/image { Photo }
import /src/outline { Outline }
import /src/sizing { Canvas, Part, ViewSize }
import /src/view { Report }
import ./camera { Shot }
import ./corners { corners_at }
import ./overhead { true_corners }

pub fn part_at(left: i32, top: i32, width: i32, height: i32) -> Part {
  Part { left, top, width, height }
}

pub data Request {
  corners: Corners = true_corners,
  canvas: Canvas = Canvas { width: 1200, height: 900 },
  part: Part? = none,
  long_side: i32,
  max_enlargement: F64 = 1.0,
  search_radius: F64 = 0.0,
  bowing: F64? = none,
  bleed: i32 = 0,
}

pub const tilted_request = Request {
  corners: corners_at([(620, 200), (1200, 230), (1700, 1000), (100, 1040)]),
  long_side: 400,
  bowing: 0.08,
}

pub const near_part = part_at(300, 600, 600, 300)
pub const far_part = part_at(300, 0, 600, 300)

// The corners are the photo's own, so the sides bow out of the frame.
pub const bowed_out = Request {
  corners: corners_at([(0, 0), (1800, 0), (1800, 1200), (0, 1200)]),
  long_side: 400,
  bowing: 0.1,
}

pub const bad_parts = [
  part_at(801, 650, 400, 250),
  part_at(800, 651, 400, 250),
  part_at(-1, 0, 100, 100),
  part_at(0, 0, 0, 0),
  part_at(500, 500, -100, -100),
  part_at(2_147_483_647, 0, 2, 2),
]

pub fn Request.options(self) -> Options {
  Options {
    long_side: @long_side,
    max_enlargement: @max_enlargement,
    search_radius: @search_radius,
    bowing: @bowing,
    part: @part,
    bleed: @bleed,
  }
}

pub fn Request.largest(self, photo: Photo) -> Report {
  largest_size(photo, @corners, @canvas, @options())
}

pub data View { report: Report, pixels: List<u8> }

// Calls `square_up` with an output of `size` bytes, which a refusal has to leave untouched.
pub fn view_of(
  photo: Photo,
  corners: Corners,
  canvas: Canvas,
  options: Options,
  size: Int,
) -> View {
  var pixels = List.filled(size, u8(7))
  report = square_up(photo, corners, canvas, options, edit pixels) catch reason {
    expect pixels.all(value => value == 7)
    fail reason
  }

  View { report, pixels }
}

pub fn Request.view(self, photo: Photo) -> View {
  size = bleed_view_size(@canvas, @part else @canvas.whole(), @long_side, @bleed) catch _ {
    ViewSize { width: 100, height: 100 }  // It's left to `square_up` to refuse this too.
  }

  bytes = Int(size.width) * Int(size.height) * Int(photo.channels)
  view_of(photo, @corners, @canvas, @options(), bytes)
}

pub fn Request.outline(self, shot: Shot) -> Outline { @view(shot.photo()).report.outline }
