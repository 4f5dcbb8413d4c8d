// A shadow that fades away into the floor is floor, where a flat border of the same gray is paint.

import random
import ./helpers/accuracy { error_of, is_right_from_both }
import ./helpers/chance { between }
import ./helpers/colors { dark, floor, shaded }
import ./helpers/overhead { inset_at, overhead_shot }
import ./helpers/paintings { any_close_camera, any_painting, inset_of }

test "a shadow that fades evenly under the bottom side is left out" {
  width = each(10, 20, 30, 40)
  expect is_right_from_both(overhead_shot((x, y) => {
    if inset_at(x, y) >= 0 { return dark }
    if not (300 <= x < 1500 and 1050 <= y < 1050 + width) { return floor }
    shaded(floor, 1.0 - 0.5 * (1.0 - (F64(y - 1050) + 0.5) / F64(width)))
  }))
}

test "a flat border of a shadow's gray is kept" {
  expect is_right_from_both(overhead_shot((x, y) => {
    inset = inset_at(x, y)
    if inset < 0 { floor } else if inset < 20 { [105, 101, 94] } else { dark }
  }))
}

type Fade = even | tapering | rounded

// Returns how much of a shadow is left, at a share of its width.
fn Fade.strength(self, share: F64) -> F64 {
  left = max(0.0, 1.0 - share)
  match self {
    :even => left
    :tapering => (-2.5 * share).exp()
    :rounded => left * left * (3.0 - 2.0 * left)
  }
}

// The shadow falls on all four sides, or on just the right and the bottom.
fn check_shadow(seed: Int) {
  var rng = random.new(seed)
  (camera, painting) = (any_close_camera(edit rng), any_painting(edit rng))
  (width, depth) = (between(edit rng, 15.0, 60.0), between(edit rng, 0.1, 0.5))
  (fade, is_all_round) = (Fade.all[rng.below(3)], rng.below(2) == 0)
  var shot = camera.shoot((u, v) => {
    if painting.color_at(u, v) is some(paint) { return paint }
    if not is_all_round and min(u, v) < 0.0 { return floor }
    shaded(floor, 1.0 - depth * fade.strength(-inset_of(u, v) / width))
  })

  shot.add_noise(seed, rng.below(5))
  error = error_of(edit rng, camera, shot)
  expect error <= 2.0
}

test "any soft shadow is left out of the view, or else the shot is refused" (seed: u32) {
  check_shadow(seed) catch :edge_not_found(_) {}
}

test "a canvas with a soft shadow is accepted, in each of twenty shots" {
  check_shadow(each(0..20))
}
