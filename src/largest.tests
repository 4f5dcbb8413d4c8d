import random
import ./sizing { Canvas, Part }
import /tests/helpers/camera { Camera }
import /tests/helpers/chance { Poses, any_camera }

fn search_of(camera: Camera, part: Part, bleed: i32 = 0) -> Search {
  Search {
    corners: camera.corners(),
    lens: Lens.new(camera.width, camera.height, camera.bowing),
    framing: Framing { canvas: Canvas { width: 160, height: 120 }, part, bleed },
    max_enlargement: 1.0,
  }
}

fn Search.worst_enlargement(self, long_side: i32) -> F64 {
  size = @framing.view_size(long_side) else never
  mapping = @mapping(size)
  var worst = 0.0
  for row in 0..Int(size.height) {
    for column in 0..Int(size.width) {
      worst = max(worst, spot_at(mapping, size, column, row).enlargement)
    }
  }

  worst
}

test "a view may grow until its shorter side is rounded up" {
  search = search_of(Camera { tilt: 40.0 }, Part { left: 0, top: 57, width: 160, height: 5 })
  expect search.long_side(each(i32(111), 112, 65_535)) == 111  // 112 by 3.5 would have four rows.
  expect search.long_side(110) == 110
}

test "a worst pixel that falls between a glance's lines is found" {
  // A pincushion is least detailed in the middle.
  camera = Camera { bowing: -0.25, tilt: 10.0, spin: 7.0 }
  strip = search_of(camera, Part { left: 3, top: 57, width: 150, height: 1 })
  search = Search { ..strip, max_enlargement: strip.worst_enlargement(1000) - 1e-6 }
  found = search.long_side(65_535)
  expect search.passes_a_glance(found + 1)
  expect search.worst_enlargement(found) <= search.max_enlargement
  expect search.worst_enlargement(found + 1) > search.max_enlargement
}

test "the size that's found has enough detail, and the next hasn't" (seed: u32) {
  var rng = random.new(seed)
  poses = Poses.at_any_spin(max_tilt: 30.0, bowing: (-0.25, 0.25))
  camera = any_camera(edit rng, Camera { zoom: 0.8 }, poses)
  (width, height) = (i32(rng.between(1, 100)), i32(rng.between(1, 100)))
  search = search_of(camera, Part { left: 30, top: 10, width, height })
  found = search.long_side(65_535)
  if search.worst_enlargement(found) <= 1.0 {
    expect search.worst_enlargement(found + 1) > 1.0
  } else {
    expect search.framing.view_size(found - 1) is none
  }
}

test "a bleed on the far side of a tilted shot makes the largest size smaller" {
  (camera, part) = (Camera { tilt: 40.0 }, Part { left: 50, top: 40, width: 60, height: 60 })
  search = search_of(camera, part, bleed: 10)
  found = search.long_side(65_535)
  expect found < search_of(camera, part).long_side(65_535)
  expect search.worst_enlargement(found) <= 1.0 < search.worst_enlargement(found + 1)
}
