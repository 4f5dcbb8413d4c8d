// Finds where the photo has the least detail for the view. Every pixel is measured, since bowing
// can put the worst one anywhere.

import parallel
import ./geometry { Patch, Point }
import ./image { Image }
import ./mapping { Mapping }
import ./sizing { ViewSize }

// A pixel of the view, and the point of the photo that it shows. `enlargement` is how many of the
// view's pixels one of the photo's has to cover there, in the direction that's stretched most.
pub data Spot { column: Int, row: Int, in_photo: Point, enlargement: F64 }

// Without this, rounding could refuse a shot that needs exactly the enlargement that's allowed.
pub const rounding_allowance = 1e-9

pub fn is_allowed(enlargement: F64, limit: F64) -> Bool {
  enlargement != F64.infinity() and enlargement - rounding_allowance <= limit
}

proof fn less_is_allowed(less: F64, more: F64, limit: F64) {
  require 0.0 <= less <= more, is_allowed(more, limit)
  claim is_allowed(less, limit)
}

// No allowance is enough for a patch that's mirrored, or squashed to a line.
pub inline fn enlargement(patch: Patch) -> F64 {
  claim result >= 0.0
  claim result == F64.infinity() or patch.across.cross(patch.down) > 0.0

  width = patch.least_width()
  if width > 0.0 and patch.across.cross(patch.down) > 0.0 { 1.0 / width } else { F64.infinity() }
}

// The same from the ways between a pixel's center and its neighbors', so that the rules don't rest
// on a patch's formula alone. It's a millionth less, so that its rounding never decides a shot.
inline fn enlargement_between(right: Point, below: Point) -> F64 {
  claim result >= 0.0
  claim result == F64.infinity()
    or (right.cross(below) > 0.0
      and is_long_enough(right, result)
      and is_long_enough(below, result))

  (across, down) = (0.999_999 / right.length(), 0.999_999 / below.length())
  is_sound = right.cross(below) > 0.0 and across >= 0.0 and down >= 0.0
  if is_sound { max(across, down) } else { F64.infinity() }
}

// Whether a way in the photo makes one pixel of the view without being enlarged more than `limit`,
// to within a millionth.
spec fn is_long_enough(way: Point, limit: F64) -> Bool { 0.999_999 / way.length() <= limit }

// The way in the photo from one pixel's center to another's.
spec fn way(mapping: Mapping, column: Int, row: Int, to_column: Int, to_row: Int) -> Point {
  mapping.patch(to_column, to_row).center - mapping.patch(column, row).center
}

// Whether a pixel of the view is inside the photo, and is enlarged no more than `limit`.
pub spec fn is_within(
  image: Image,
  mapping: Mapping,
  size: ViewSize,
  column: Int,
  row: Int,
  limit: F64,
) -> Bool {
  spot = spot_at(mapping, size, column, row)
  image.contains(spot.in_photo) and spot.enlargement <= limit
}

// Whether the view's "down" is clockwise from its "across" in the photo too, both within this pixel
// and from its center to its neighbors'.
pub spec fn is_unmirrored(mapping: Mapping, size: ViewSize, column: Int, row: Int) -> Bool {
  patch = mapping.patch(column, row)
  patch.across.cross(patch.down) > 0.0
    and if 0 <= column < size.width - 1 and 0 <= row < size.height - 1 {
      way(mapping, column, row, column + 1, row).cross(way(mapping, column, row, column, row + 1))
        > 0.0
    }
}

// Whether a pixel's center is far enough from the next in its row, and the next in its column.
pub spec fn is_spaced(mapping: Mapping, size: ViewSize, column: Int, row: Int, limit: F64) -> Bool {
  (if 0 <= column < size.width - 1 {
    is_long_enough(way(mapping, column, row, column + 1, row), limit)
  })
    and (if 0 <= row < size.height - 1 {
      is_long_enough(way(mapping, column, row, column, row + 1), limit)
    })
}

// Under a finite limit, a pixel can't be mirrored or too close to its neighbors.
pub proof fn within_is_sound(
  image: Image,
  mapping: Mapping,
  size: ViewSize,
  column: Size,
  row: Size,
  limit: F64,
) {
  require is_within(image, mapping, size, column, row, limit), limit != F64.infinity()
  claim is_unmirrored(mapping, size, column, row)
  claim is_spaced(mapping, size, column, row, limit)
}

// Whether `spot` truly describes a pixel of the view.
pub spec fn is_true_spot(spot: Spot, mapping: Mapping, size: ViewSize) -> Bool {
  0 <= spot.column < size.width
    and 0 <= spot.row < size.height
    and identical(spot, spot_at(mapping, size, spot.column, spot.row))
}

spec fn is_row_in_photo(image: Image, mapping: Mapping, size: ViewSize, row: Int) -> Bool {
  every column in 0..Int(size.width) {
    image.contains(spot_at(mapping, size, column, row).in_photo)
  }
}

pub spec fn is_in_photo(image: Image, mapping: Mapping, size: ViewSize) -> Bool {
  every row in 0..Int(size.height) { is_row_in_photo(image, mapping, size, row) }
}

// Whether every pixel's enlargement is allowed, in the photo or not.
pub spec fn is_detailed(mapping: Mapping, size: ViewSize, limit: F64) -> Bool {
  every row in 0..Int(size.height) { is_row_detailed(mapping, size, row, limit) }
}

pub spec fn is_row_detailed(mapping: Mapping, size: ViewSize, row: Int, limit: F64) -> Bool {
  every column in 0..Int(size.width) {
    is_allowed(spot_at(mapping, size, column, row).enlargement, limit)
  }
}

pub proof fn worst_decides(
  image: Image,
  mapping: Mapping,
  size: ViewSize,
  worst: Spot,
  limit: F64,
) {
  require is_true_spot(worst, mapping, size)
  require every row in 0..Int(size.height) {
    every column in 0..Int(size.width) {
      is_within(image, mapping, size, column, row, worst.enlargement)
    }
  }

  claim is_in_photo(image, mapping, size)
  claim is_detailed(mapping, size, limit) == is_allowed(worst.enlargement, limit)

  if is_allowed(worst.enlargement, limit) {
    prove every row in 0..Int(size.height) {
      every column in 0..Int(size.width) {
        is_allowed(spot_at(mapping, size, column, row).enlargement, limit)
      }
    } by {
      less_is_allowed(spot_at(mapping, size, column, row).enlargement, worst.enlargement, limit)
    }
  }
}

// Returns the pixel that's enlarged most, or none if any pixel is outside the photo.
pub fn least_detailed(image: Image, mapping: Mapping, size: ViewSize) -> Spot? {
  claim if result is none { not is_in_photo(image, mapping, size) }
  claim if result is some(found) {
    is_true_spot(found, mapping, size) and every row in 0..Int(size.height) {
      every column in 0..Int(size.width) {
        is_within(image, mapping, size, column, row, found.enlargement)
      }
    }
  }

  rows = parallel.filled_by(size.height, row => least_detailed_in_row(image, mapping, size, row))
  var worst = try rows[0]
  for row_worst in rows {
    spot = try row_worst
    if spot.enlargement > worst.enlargement { worst = spot }
  }

  worst
}

fn least_detailed_in_row(image: Image, mapping: Mapping, size: ViewSize, row: Int) -> Spot? {
  require 0 <= row < size.height
  claim if result is none { not is_row_in_photo(image, mapping, size, row) }
  claim if result is some(found) {
    is_true_spot(found, mapping, size) and every column in 0..Int(size.width) {
      is_within(image, mapping, size, column, row, found.enlargement)
    }
  }

  var worst = spot_at(mapping, size, 0, row)
  for column in 0..Int(size.width) {
    // This isn't needed, but it makes the proof much quicker.
    invariant is_true_spot(worst, mapping, size)
      and worst.enlargement >= 0.0
      and every done in 0..column {
        is_within(image, mapping, size, done, row, worst.enlargement)
      }

    spot = spot_at(mapping, size, column, row)
    if not image.contains(spot.in_photo) { return none }
    if spot.enlargement > worst.enlargement { worst = spot }
  }

  worst
}

pub inline fn spot_at(mapping: Mapping, size: ViewSize, column: Size, row: Size) -> Spot {
  claim result.column == column and result.row == row and result.enlargement >= 0.0

  patch = mapping.patch(column, row)
  var right = patch.across, below = patch.down
  if column < size.width - 1 { right = mapping.patch(column + 1, row).center - patch.center }
  if row < size.height - 1 { below = mapping.patch(column, row + 1).center - patch.center }
  most = max(enlargement(patch), enlargement_between(right, below))
  Spot { column, row, in_photo: patch.center, enlargement: most }
}
