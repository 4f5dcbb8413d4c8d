// Paintings of 600 by 400 and the cameras that shoot them, for the tests that draw many shots.

import random
import ./camera { Camera }
import ./chance { any_camera, between }
import ./colors { Rgb, cream, dark, red }

// A canvas of 600 by 400, at about a pixel to the millimeter. One camera in four is overhead, so
// that the edges run along the photo's rows.
pub fn any_close_camera(edit rng: random.Rng) -> Camera {
  camera = Camera {
    width: i32(800 + 2 * rng.below(16)),
    height: i32(600 + 2 * rng.below(16)),
    distance: 2000.0,
    canvas_width: 600.0,
    canvas_height: 400.0,
  }

  if rng.below(4) == 0 { camera } else { any_camera(edit rng, camera) }
}

pub fn inset_of(u: F64, v: F64) -> F64 { min(min(u, 600.0 - u), min(v, 400.0 - v)) }

// Dots of one color cover the ground, right up to any border.
pub data Painting { ground: Rgb, dots: Rgb, border: Rgb = cream, border_width: F64 = 0.0 }

// Returns none for a place on the floor. The dots are 7 across and 10 apart, and edges cut them.
pub fn Painting.color_at(self, u: F64, v: F64) -> Rgb? {
  inset = inset_of(u, v)
  if inset < 0.0 { return none }
  if inset < @border_width { return @border }
  (across, down) = ((u + 5.0).floor_mod(10.0) - 5.0, (v + 5.0).floor_mod(10.0) - 5.0)
  if across * across + down * down < 3.5 * 3.5 { @dots } else { @ground }
}

// It's plain or dotted, with or without a cream border.
pub fn any_painting(edit rng: random.Rng) -> Painting {
  own_ground = rng.choice([dark, red]) else never
  Painting {
    ground: own_ground,
    dots: rng.choice([own_ground, cream]) else never,
    border_width: F64(rng.below(2)) * between(edit rng, 10.0, 25.0),
  }
}
