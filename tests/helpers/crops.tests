// Shots for the tests of where a canvas is cropped, and how far that is from the truth.

import random
import /src/geometry { Corners }
import /src/sizing { Canvas }
import ./camera { Camera, Shot }
import ./chance { any_camera, between, roughened }
import ./colors { Rgb, cream, dark, floor, red }
import ./corners { corners_at, worst_distance }
import ./requests { Request, true_corners }

pub const rough_corners = corners_at([(312, 141), (1489, 158), (1509, 1062), (292, 1040)])

// Returns how many pixels inside `true_corners` a pixel is. It's negative on the floor.
pub fn inset_at(x: Int, y: Int) -> Int { min(min(x - 300, 1499 - x), min(y - 150, 1049 - y)) }

pub fn overhead_shot(color_at: fn(Int, Int) -> Rgb) -> Shot {
  var pixels = List<u8>()
  for y in 0..1200 {
    for x in 0..1800 { pixels.extend(color_at(x, y)) }
  }

  Shot { pixels, width: 1800, height: 1200 }
}

// The canvas has cream dots right up to its edges.
pub fn dotted_shot(between_dots: Rgb) -> Shot {
  overhead_shot((x, y) => {
    (across, down) = (F64(x % 10) - 4.5, F64(y % 10) - 4.5)
    if inset_at(x, y) < 0 { return floor }
    if across * across + down * down < 3.5 * 3.5 { cream } else { between_dots }
  })
}

// Returns how many pixels a refined corner is from the true one, at most. A refusal has to leave
// the output untouched.
pub fn overhead_error(shot: Shot, corners: Corners, search_radius: F64 = 30.0) -> F64 {
  view = Request { corners, long_side: 1000, search_radius }.view(shot.photo())
  worst_distance(view.report.outline.corners, true_corners)
}

pub fn is_right_from_both(shot: Shot, tolerance: F64 = 2.0) -> Bool {
  overhead_error(shot, true_corners) <= tolerance
    and overhead_error(shot, rough_corners) <= tolerance
}

// A canvas of 600 by 400, at about a pixel to the millimeter. One camera in four is overhead, so
// that the edges run along the photo's rows.
pub fn any_close_camera(edit rng: random.Rng) -> Camera {
  camera = Camera {
    width: i32(800 + 2 * rng.below(16)),
    height: i32(600 + 2 * rng.below(16)),
    distance: 2000.0,
    canvas_width: 600.0,
    canvas_height: 400.0,
  }

  if rng.below(4) == 0 { camera } else { any_camera(edit rng, camera) }
}

pub fn inset_of(u: F64, v: F64) -> F64 { min(min(u, 600.0 - u), min(v, 400.0 - v)) }

// Dots of one color cover the ground, right up to any border.
pub data Painting { ground: Rgb, dots: Rgb, border: Rgb = cream, border_width: F64 = 0.0 }

// Returns none for a place on the floor. The dots are 7 across and 10 apart, and edges cut them.
pub fn Painting.color_at(self, u: F64, v: F64) -> Rgb? {
  inset = inset_of(u, v)
  if inset < 0.0 { return none }
  if inset < @border_width { return @border }
  (across, down) = ((u + 5.0).floor_mod(10.0) - 5.0, (v + 5.0).floor_mod(10.0) - 5.0)
  if across * across + down * down < 3.5 * 3.5 { @dots } else { @ground }
}

// It's plain or dotted, with or without a cream border.
pub fn any_painting(edit rng: random.Rng) -> Painting {
  own_ground = rng.choice([dark, red]) else never
  Painting {
    ground: own_ground,
    dots: rng.choice([own_ground, cream]) else never,
    border_width: F64(rng.below(2)) * between(edit rng, 10.0, 25.0),
  }
}

// The same as `overhead_error` for any camera's shot, from corners that are up to `slip` pixels off
// each way.
pub fn error_of(
  edit rng: random.Rng,
  camera: Camera,
  shot: Shot,
  search_radius: F64 = 30.0,
  slip: F64 = 8.0,
) -> F64 {
  request = Request {
    corners: roughened(edit rng, camera.corners(), slip),
    canvas: Canvas { width: 600, height: 400 },
    long_side: 60,
    search_radius,
  }

  worst_distance(request.view(shot.photo()).report.outline.corners, camera.corners())
}
