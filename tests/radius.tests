// Lines that are beyond the search radius, which is how staff keep them out.

import random
import ./helpers/accuracy { error_of, overhead_error }
import ./helpers/chance { between }
import ./helpers/colors { Rgb, cream, dark, floor, shaded }
import ./helpers/corners { corners_at }
import ./helpers/overhead { inset_at, overhead_shot, true_corners }
import ./helpers/paintings { any_close_camera, any_painting, inset_of }

const brown: Rgb = [90, 60, 45]

test "the rim of a mat that's beyond the radius isn't the edge" {
  mat = each(34, 35, 40)
  shot = overhead_shot((x, y) => {
    inset = inset_at(x, y)
    if inset >= 0 { dark } else if inset >= -mat { floor } else { brown }
  })

  expect overhead_error(shot, true_corners) <= 2.0
}

test "an edge that's just within the radius is chosen over a rim that's just beyond it" {
  shot = overhead_shot((x, y) => {
    inset = inset_at(x, y)
    if inset >= 0 { dark } else if inset >= -7 { floor } else { brown }
  })

  inside = corners_at([(307, 157), (1493, 157), (1493, 1043), (307, 1043)])
  expect overhead_error(shot, inside, 10.0) <= 2.0
}

test "an edge a little beyond the radius is still found, where there are only dots within it" {
  dots = each(dark, cream)
  shot = overhead_shot((x, y) => {
    if inset_at(x, y) < 0 { return floor }
    if (x % 12 - 6).pow(2) + ((y - 150) % 12 - 6).pow(2) < 12 { dots } else { dark }
  })

  inside = corners_at([(335, 185), (1465, 185), (1465, 1015), (335, 1015)])
  expect overhead_error(shot, inside) <= 2.0
}

// A mat's rim or a thin line goes round the canvas, at least 4 pixels beyond the radius.
fn error_with_rim(seed: Int, radius: F64) -> F64 {
  var rng = random.new(seed)
  (camera, painting) = (any_close_camera(edit rng), any_painting(edit rng))

  // A millimeter can be as little as 0.85 of a pixel, on the far side of a tilted shot.
  scale = if camera.tilt == 0.0 { 1.0 } else { 0.85 }
  distance = (radius + between(edit rng, 4.0, 10.0)) / scale
  width = rng.choice([3.0, F64.infinity()]) else never
  beyond = rng.choice([brown, cream, shaded(floor, 0.9)]) else never
  var shot = camera.shoot((u, v) => {
    if painting.color_at(u, v) is some(paint) { return paint }
    if distance < -inset_of(u, v) < distance + width { beyond } else { floor }
  })

  shot.add_noise(seed, rng.below(5))
  error_of(edit rng, camera, shot, radius, slip: 0.0)
}

test "any line beyond any radius is left out, or else the shot is refused" (seed: u32) {
  radius = F64(3 + Int(seed) % 38)
  error = error_with_rim(seed, radius) catch :edge_not_found(_) { return }
  expect error <= radius
}

test "a canvas with a line just beyond the radius is right, in each of twenty shots" {
  seed = each(0..20)
  expect error_with_rim(seed, F64(10 + 2 * seed)) <= 2.0
}
