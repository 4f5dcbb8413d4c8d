import ./geometry { Corners }
import ./lens { Lens }
import /tests/helpers/camera { Camera }

const blank = List.filled(240 * 180, u8(0))

fn survey(camera: Camera, corners: Corners) -> Spot? {
  image = Image { pixels: blank, width: 240, height: 180, stride: 240, channels: 1 }
  size = ViewSize { width: 80, height: 60 }
  least_detailed(image, Mapping.new(corners, Lens.new(240, 180, camera.bowing), size), size)
}

fn worst(camera: Camera) -> Spot? { survey(camera, camera.corners()) }

test "a shot from straight above is enlarged by the ratio of the sizes" {
  expect worst(Camera { zoom: 0.25, spin: each(0.0, 30.0) }) is some(spot)
    and spot.enlargement.is_near(2.0, 1e-9)
}

test "a tilted shot is least detailed at its far edge" {
  expect worst(Camera { tilt: 30.0 }) is some(top) and top.row == 0
  expect worst(Camera { tilt: 30.0, spin: 180.0 }) is some(bottom) and bottom.row == 59
}

test "a barrel is least detailed at a corner, and a pincushion in the middle" {
  expect worst(Camera { bowing: 0.1 }) is some(corner)
    and corner.column is 0 | 79
    and corner.row is 0 | 59

  expect worst(Camera { bowing: -0.1 }) is some(middle)
    and middle.column is 39 | 40
    and middle.row is 29 | 30
}

test "an edge that bows out of the photo is noticed, though the corners are inside" {
  camera = Camera { zoom: 1.64, canvas_width: 150.0, bowing: 0.2, canvas_height: 122.0 }
  expect camera.corners()
    .in_order()
    .all(corner => 0.0 < corner.x < 240.0 and 0.0 < corner.y < 180.0)
  expect worst(camera) is none
}

test "a mirrored view has no detail at all" {
  camera = Camera {}
  [a, b, c, d] = camera.corners().in_order()
  mirrored = Corners { top_left: b, top_right: a, bottom_right: d, bottom_left: c }
  expect survey(camera, mirrored) is some(spot) and spot.enlargement == F64.infinity()
}

test "neighboring centers that are mirrored, or close together, count whatever the patches say" {
  (right, below) = (Point { x: 3.0, y: 4.0 }, Point { x: -0.4, y: 0.3 })
  expect enlargement_between(right, below).is_near(2.0, 1e-5)
  expect enlargement_between(right * 0.01, below).is_near(20.0, 1e-4)
  for odd in [below * -1.0, below * 0.0, right, below * F64.nan()] {
    expect enlargement_between(right, odd) == F64.infinity()
  }
}

// Returns the most that any pixel is enlarged, by its patch alone and with its neighbors' centers.
fn by_patches_and_by_both(camera: Camera, size: ViewSize) -> (F64, F64) {
  mapping = Mapping.new(camera.corners(), Lens.new(240, 180, camera.bowing), size)
  var by_patches = 0.0, by_both = 0.0
  for row in 0..Int(size.height) {
    for column in 0..Int(size.width) {
      by_patches = max(by_patches, enlargement(mapping.patch(column, row)))
      by_both = max(by_both, spot_at(mapping, size, column, row).enlargement)
    }
  }

  (by_patches, by_both)
}

test "the patches and the centers agree, so no good shot is refused for the centers alone" {
  camera = Camera { zoom: 0.8, tilt: each(0.0, 35.0), spin: 20.0, bowing: each(-0.25, 0.0, 0.25) }
  (by_patches, by_both) = by_patches_and_by_both(camera, ViewSize { width: 80, height: 60 })
  expect by_both == by_patches
}

test "in a tiny view of a pincushion, the centers show the squeeze that falls between patches" {
  camera = Camera { zoom: 0.8, spin: 20.0, bowing: -0.25 }
  (by_patches, by_both) = by_patches_and_by_both(camera, ViewSize { width: 2, height: 2 })
  expect 1.01 < by_both / by_patches < 1.02
}
