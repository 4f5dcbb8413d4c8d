// Photos that were saved as JPEGs, which leaves marks on the floor beside bold paint.

import random
import ./helpers/accuracy { error_of, is_right_from_both }
import ./helpers/colors { cream, dark, floor, ochre, red, shaded }
import ./helpers/jpeg { saved_as_jpeg }
import ./helpers/overhead { dotted_shot, inset_at, overhead_shot }
import ./helpers/paintings { Painting, any_close_camera, any_painting }

test "a JPEG of dots that reach the edge is cropped at the canvas" {
  expect is_right_from_both(saved_as_jpeg(dotted_shot(red), each(75, 85, 90, 95)))
}

test "a border that's as faint as a JPEG's marks is kept, before and after it's saved" {
  (border, width) = each((shaded(floor, 1.0, 8.0), 12), (shaded(floor, 1.0, -8.0), 20))
  shot = overhead_shot((x, y) => {
    inset = inset_at(x, y)
    if inset < 0 { floor } else if inset < width { border } else { dark }
  })

  expect is_right_from_both(shot)
  expect is_right_from_both(saved_as_jpeg(shot, 90))
}

fn check_jpeg(seed: Int, quality: Int) {
  var rng = random.new(seed)
  camera = any_close_camera(edit rng)
  painting = Painting { ..any_painting(edit rng), dots: rng.choice([cream, ochre]) else never }

  var shot = camera.shoot((u, v) => painting.color_at(u, v) else floor)
  shot.add_noise(seed, rng.below(5))
  saved = saved_as_jpeg(shot, quality, blends: rng.below(2) == 0)
  error = error_of(edit rng, camera, saved)
  expect error <= 2.0
}

test "any JPEG of a dot painting is cropped at the canvas, or refused under quality 85" (
  seed: u32,
) {
  quality = 75 + Int(seed) % 26
  check_jpeg(seed, quality) catch reason {
    if quality >= 85 or reason is not :edge_not_found(_) { fail reason }
  }
}
