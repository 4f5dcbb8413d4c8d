// Slightly soft photos of dots that run to the edges. Blur mixes them with their ground, so the
// edge is faint or gentle in many places.

import random
import ./helpers/accuracy { error_of, is_right_from_both, overhead_error }
import ./helpers/camera { Shot }
import ./helpers/chance { between }
import ./helpers/colors { Rgb, cream, dark, floor, ochre, shaded }
import ./helpers/jpeg { saved_as_jpeg }
import ./helpers/overhead { inset_at, overhead_shot, rough_corners, true_corners }
import ./helpers/paintings { any_close_camera, inset_of }

// `pitch` is how far apart the dots' centers are.
data Dots { color: Rgb, pitch: F64, radius: F64 }

// `u` goes along their rows, and `v` across them.
fn Dots.covers(self, u: F64, v: F64) -> Bool {
  (a, b) = (u - @pitch * (u / @pitch).round(), v - @pitch * (v / @pitch).round())
  a * a + b * b < @radius * @radius
}

fn Dots.on_slant(self, x: Int, y: Int) -> Rgb {
  if @covers(F64(24 * x + 7 * y) / 25.0, F64(24 * y - 7 * x) / 25.0) { @color } else { dark }
}

// Any shadow is under the bottom side, and fades over 20 pixels.
fn soft_shot(dots: Dots, blur: F64, has_shadow: Bool = false) -> Shot {
  var shot = overhead_shot((x, y) => {
    if inset_at(x, y) >= 0 { return dots.on_slant(x, y) }
    if not (has_shadow and 300 <= x < 1500 and 1050 <= y < 1070) { return floor }
    shaded(floor, 1.0 - 0.5 * (1.0 - (F64(y - 1050) + 0.5) / 20.0))
  })

  shot.blur(blur)
  shot
}

test "soft cream dots are cropped at the canvas" {
  (pitch, radius, blur) =
    each((16.0, 6.0, 2.5), (14.0, 5.0, 2.5), (12.0, 4.0, 2.5), (13.0, 5.0, 2.0))
  expect is_right_from_both(soft_shot(Dots { color: cream, pitch, radius }, blur))
}

test "a JPEG of soft dots is cropped at the canvas, however it's decoded" {
  (dots, blur) = each(
    (Dots { color: cream, pitch: 16.0, radius: 6.0 }, 2.5),
    (Dots { color: ochre, pitch: 10.0, radius: 4.0 }, 1.5),
  )

  shot = soft_shot(dots, blur)
  expect is_right_from_both(saved_as_jpeg(shot, 90, blends: false))
  expect is_right_from_both(saved_as_jpeg(shot, 90, blends: true))
}

test "a shadow under soft dots is left out" {
  dots = Dots { color: cream, pitch: 10.0, radius: 3.5 }
  expect is_right_from_both(soft_shot(dots, 1.0, has_shadow: true))
}

test "dots that are too soft for their spacing are cropped at the canvas, or refused" {
  shot = soft_shot(Dots { color: ochre, pitch: 11.0, radius: 4.0 }, 2.5)
  for corners in [true_corners, rough_corners] {
    error = overhead_error(shot, corners) catch :edge_not_found(_) { continue }
    expect error <= 2.0
  }
}

// The rows run any way, and the blur is from `least` to `most` times their pitch. Half are JPEGs.
// Any border is 20 pixels wide.
fn soft_error(seed: Int, least: F64, most: F64, border: Rgb? = none) -> F64 {
  var rng = random.new(seed)
  (camera, pitch) = (any_close_camera(edit rng), between(edit rng, 10.0, 16.0))
  color = rng.choice([cream, ochre]) else never
  dots = Dots { color, pitch, radius: pitch * between(edit rng, 0.33, 0.4) }
  slant = between(edit rng, 0.0, 90.0).to_radians()
  (sin, cos) = (slant.sin(), slant.cos())
  var shot = camera.shoot((u, v) => {
    if inset_of(u, v) < 0.0 { return floor }
    if border is some(paint) and inset_of(u, v) < 20.0 { return paint }
    if dots.covers(u * cos + v * sin, v * cos - u * sin) { dots.color } else { dark }
  })

  shot.blur(pitch * between(edit rng, least, most))
  shot.add_noise(seed, rng.below(4))
  if rng.below(2) == 0 {
    shot = saved_as_jpeg(shot, rng.between(85, 95), rng.below(2) == 0)
  }

  error_of(edit rng, camera, shot)
}

test "any dots that are blurred by up to 7% of their pitch are cropped at the canvas" (seed: u32) {
  expect soft_error(seed, 0.02, 0.07) <= 2.0
}

// The blur is 12% of the pitch here, and hides the sliver of ground outside the row.
test "a softer row of dots that runs along the edge costs it no more than 4 pixels" {
  expect soft_error(17, 0.05, 0.125) <= 4.0
}

test "at most two of forty shots with twice that blur are refused or cropped short" {
  set_time_limit(240s)
  var missed = 0
  for seed in 0..40 {
    error = soft_error(seed, 0.125, 0.16) catch :edge_not_found(_) { F64.infinity() }
    if error > 2.0 { missed += 1 }
  }

  expect missed <= 2
}

test "a JPEG of close, soft dots is cropped at the canvas, at each quality near 90" {
  set_time_limit(240s)
  shot = soft_shot(Dots { color: ochre, pitch: 12.0, radius: 5.0 }, 2.5)
  for quality in 88..=92 {
    expect is_right_from_both(saved_as_jpeg(shot, quality, blends: false))
    expect is_right_from_both(saved_as_jpeg(shot, quality, blends: true))
  }
}

test "a faint, dark border round soft dots is kept" {
  (dots, border) = (Dots { color: cream, pitch: 14.0, radius: 5.0 }, shaded(floor, 1.0, -14.0))
  var shot = overhead_shot((x, y) => {
    inset = inset_at(x, y)
    if inset < 0 { floor } else if inset < 20 { border } else { dots.on_slant(x, y) }
  })

  shot.blur(2.0)
  expect is_right_from_both(shot)
}

// The border is from 12 to 30 levels darker or paler than the floor.
test "any flat border round soft dots is kept, or else the shot is refused" (seed: u32) {
  levels = F64(12 + Int(seed) / 2 % 19) * if seed % 2 == 0 { -1.0 } else { 1.0 }
  error = soft_error(seed, 0.07, 0.14, shaded(floor, 1.0, levels)) catch :edge_not_found(_) {
    return
  }

  expect error <= 2.0
}
