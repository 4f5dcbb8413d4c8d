// Draws cameras and rough corners at random. Tests keep the seeds that once found a bug, so a
// change to what's drawn here, or in what order, would give those tests other shots.

import random
import /src/geometry { Corners, Point }
import ./camera { Camera }
import ./corners { corners_of }

pub fn between(edit rng: random.Rng, low: F64, high: F64) -> F64 {
  low + (high - low) * rng.float()
}

// The ranges that a camera is drawn from. It also faces any of `ways` evenly spaced directions.
pub data Poses {
  max_tilt: F64 = 15.0,
  spin: (F64, F64) = (-5.0, 5.0),
  ways: Int = 2,
  bowing: (F64, F64) = (-0.05, 0.12),
}

pub fn Poses.at_any_spin(max_tilt: F64, bowing: (F64, F64)) -> Poses {
  Poses { max_tilt, spin: (0.0, 360.0), ways: 1, bowing }
}

// Returns `level` with a tilt, a spin and a bowing.
pub fn any_camera(edit rng: random.Rng, level: Camera, poses: Poses = Poses {}) -> Camera {
  tilt = between(edit rng, 0.0, poses.max_tilt)
  var spin = between(edit rng, poses.spin.0, poses.spin.1)
  if poses.ways > 1 { spin += 360.0 / F64(poses.ways) * F64(rng.below(poses.ways)) }
  Camera { ..level, tilt, spin, bowing: between(edit rng, poses.bowing.0, poses.bowing.1) }
}

// Moves each corner by up to `slip` pixels each way.
pub fn roughened(edit rng: random.Rng, corners: Corners, slip: F64 = 8.0) -> Corners {
  var moved = corners.in_order()
  for edit corner in moved {
    corner += Point { x: between(edit rng, -slip, slip), y: between(edit rng, -slip, slip) }
  }

  corners_of(moved)
}
