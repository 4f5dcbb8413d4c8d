// Finds where the photo has the least detail for the view. Every pixel is measured, since bowing
// can put the worst one anywhere.

import parallel
import ./geometry { Patch, Point }
import ./image { Image }
import ./mapping { Mapping }
import ./sizing { ViewSize }

// A pixel of the view, and the point of the photo that it shows. `enlargement` is how many of the
// view's pixels one of the photo's has to cover there, in the direction that's stretched most.
pub data Spot { column: Int, row: Int, in_photo: Point, enlargement: F64 }

// No allowance is enough for a patch that's mirrored, or squashed to a line.
pub inline fn enlargement(patch: Patch) -> F64 {
  width = patch.least_width()
  if width > 0.0 and patch.across.cross(patch.down) > 0.0 { 1.0 / width } else { F64.infinity() }
}

// Returns the pixel that's enlarged most, or none if any pixel is outside the photo.
pub fn least_detailed(image: Image, mapping: Mapping, size: ViewSize) -> Spot? {
  rows = parallel.filled_by(size.height, row => least_detailed_in_row(image, mapping, size, row))
  var worst = try rows[0]
  for found in rows {
    spot = try found
    if spot.enlargement > worst.enlargement { worst = spot }
  }

  worst
}

fn least_detailed_in_row(image: Image, mapping: Mapping, size: ViewSize, row: Int) -> Spot? {
  var worst = spot_at(mapping, 0, row)
  for column in 0..Int(size.width) {
    spot = spot_at(mapping, column, row)
    if not image.contains(spot.in_photo) { return none }
    if spot.enlargement > worst.enlargement { worst = spot }
  }

  worst
}

pub inline fn spot_at(mapping: Mapping, column: Int, row: Int) -> Spot {
  patch = mapping.patch(column, row)
  Spot { column, row, in_photo: patch.center, enlargement: enlargement(patch) }
}
