// Finds where the photo has the least detail for the view. Every pixel is measured, since bowing
// can put the worst one anywhere.

import parallel
import ./geometry { Patch, Point }
import ./image { Image }
import ./mapping { Mapping }
import ./sizing { ViewSize }

// A pixel of the view, and the point of the photo that it shows. `enlargement` is how many of the
// view's pixels one of the photo's has to cover there, in the direction that's stretched most.
pub data Spot { column: Int, row: Int, in_photo: Point, enlargement: F64 }

// No allowance is enough for a patch that's mirrored, or squashed to a line.
pub inline fn enlargement(patch: Patch) -> F64 {
  claim result >= 0.0
  claim result == F64.infinity() or patch.across.cross(patch.down) > 0.0

  width = patch.least_width()
  if width > 0.0 and patch.across.cross(patch.down) > 0.0 { 1.0 / width } else { F64.infinity() }
}

// Whether a pixel of the view is inside the photo, and is enlarged no more than `limit`. Under a
// finite limit, it can't be mirrored either.
pub spec fn is_within(image: Image, mapping: Mapping, column: Int, row: Int, limit: F64) -> Bool {
  spot = spot_at(mapping, column, row)
  image.contains(spot.in_photo)
    and spot.enlargement <= limit
    and (limit == F64.infinity() or is_unmirrored(mapping, column, row))
}

// Whether the view's "down" is clockwise from its "across" in the photo too, at this pixel.
pub spec fn is_unmirrored(mapping: Mapping, column: Int, row: Int) -> Bool {
  patch = mapping.patch(column, row)
  patch.across.cross(patch.down) > 0.0
}

// Whether `spot` truly describes a pixel of the view.
pub spec fn is_true_spot(spot: Spot, mapping: Mapping, size: ViewSize) -> Bool {
  0 <= spot.column < size.width
    and 0 <= spot.row < size.height
    and identical(spot, spot_at(mapping, spot.column, spot.row))
}

// Returns the pixel that's enlarged most, or none if any pixel is outside the photo.
pub fn least_detailed(image: Image, mapping: Mapping, size: ViewSize) -> Spot? {
  claim if result is some(found) {
    is_true_spot(found, mapping, size) and every row in 0..Int(size.height) {
      every column in 0..Int(size.width) {
        is_within(image, mapping, column, row, found.enlargement)
      }
    }
  }

  rows = parallel.filled_by(size.height, row => least_detailed_in_row(image, mapping, size, row))
  var worst = try rows[0]
  for row_worst in rows {
    spot = try row_worst
    if spot.enlargement > worst.enlargement { worst = spot }
  }

  worst
}

fn least_detailed_in_row(image: Image, mapping: Mapping, size: ViewSize, row: Int) -> Spot? {
  require 0 <= row < size.height
  claim if result is some(found) {
    is_true_spot(found, mapping, size) and every column in 0..Int(size.width) {
      is_within(image, mapping, column, row, found.enlargement)
    }
  }

  var worst = spot_at(mapping, 0, row)
  for column in 0..Int(size.width) {
    spot = spot_at(mapping, column, row)
    if not image.contains(spot.in_photo) { return none }
    if spot.enlargement > worst.enlargement { worst = spot }
  }

  worst
}

pub inline fn spot_at(mapping: Mapping, column: Int, row: Int) -> Spot {
  patch = mapping.patch(column, row)
  Spot { column, row, in_photo: patch.center, enlargement: enlargement(patch) }
}
