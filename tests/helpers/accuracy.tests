// Squares up a shot, and measures how far the crop is from the truth.

import random
import /src/geometry { Corners }
import /src/sizing { Canvas }
import ./camera { Camera, Shot }
import ./chance { roughened }
import ./corners { worst_distance }
import ./overhead { rough_corners, true_corners }
import ./requests { Request }

// Returns how many pixels a refined corner of an overhead shot is from the true one, at most.
pub fn overhead_error(shot: Shot, corners: Corners, search_radius: F64 = 30.0) -> F64 {
  request = Request { corners, long_side: 1000, search_radius }
  worst_distance(request.outline(shot).corners, true_corners)
}

pub fn is_right_from_both(shot: Shot, tolerance: F64 = 2.0) -> Bool {
  overhead_error(shot, true_corners) <= tolerance
    and overhead_error(shot, rough_corners) <= tolerance
}

// The same as `overhead_error` for a close camera's shot, from corners that are up to `slip` pixels
// off each way.
pub fn error_of(
  edit rng: random.Rng,
  camera: Camera,
  shot: Shot,
  search_radius: F64 = 30.0,
  slip: F64 = 8.0,
) -> F64 {
  request = Request {
    corners: roughened(edit rng, camera.corners(), slip),
    canvas: Canvas { width: 600, height: 400 },
    long_side: 60,
    search_radius,
  }

  worst_distance(request.outline(shot).corners, camera.corners())
}
