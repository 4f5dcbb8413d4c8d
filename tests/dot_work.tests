// Dots on a ground of the floor's own color, so that nothing but the dots shows where the canvas
// is.

import /squareup { Options, square_up }
import /src/camera { Camera, Color, Shot }
import /src/geometry { Corners, Point }
import /src/hand_cut { HandCut, Wave, dark, floor, white }
import /src/sizing { Canvas }

// One pixel to the millimeter, with the canvas from (300, 150) to (1500, 1050).
const overhead = Camera { width: 1800, height: 1200, canvas_width: 1200.0, canvas_height: 900.0 }
const straight = HandCut { camera: overhead, waves: [Wave {}; 4] }

const rough = Corners {
  top_left: Point { x: 312.0, y: 141.0 },
  top_right: Point { x: 1489.0, y: 158.0 },
  bottom_right: Point { x: 1509.0, y: 1062.0 },
  bottom_left: Point { x: 292.0, y: 1040.0 },
}

// White dots that are `size` across, each in the middle of a square that's `pitch` wide.
fn dotted_floor(u: F64, v: F64, size: F64, pitch: F64 = 10.0) -> Color {
  offset = Point { x: u.floor_mod(pitch) - pitch / 2.0, y: v.floor_mod(pitch) - pitch / 2.0 }
  if 2.0 * offset.length() < size { white } else { floor }
}

// Returns how many pixels the view's edge is from the canvas's, from exact corners and rough ones.
fn gaps_in(shot: Shot) -> List<F64> {
  canvas = Canvas { width: 1200, height: 900 }
  options = Options { long_side: 1200, max_enlargement: 2.0, search_radius: 30.0 }
  var view = List.filled(1200 * 900 * 3, u8(7))
  [overhead.corners(), rough].map(corners => {
    straight.gap(square_up(shot.photo(), corners, canvas, options, edit view).outline).pixels
  })
}

test "a dotted border on the floor's color is kept" {
  shot = overhead.shoot_centers((u, v) => {
    inset = straight.inset(u, v)
    if inset < 0.0 { floor } else if inset < 20.0 { dotted_floor(u, v, 7.0) } else { dark }
  })

  for gap in gaps_in(shot) { expect gap <= 3.0 }
}
