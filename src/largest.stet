// Finds how large a view the photo has enough detail for. No formula gives that, since the shorter
// side is rounded, and each size puts its pixels' centers in other places.

import parallel
import ./detail { is_allowed, is_detailed, is_row_detailed, spot_at }
import ./geometry { Corners }
import ./image { Image }
import ./lens { Lens }
import ./mapping { Mapping, Region }
import ./sizing { Extent, Framing, ViewSize }

// All that decides a view's detail, apart from its size. A `long_side` is the part's alone, but
// the bleed has to have enough detail too.
pub data Search { corners: Corners, lens: Lens, framing: Framing, max_enlargement: F64 }

// Whether there's a view of this size, and none of its pixels is enlarged more than allowed.
pub spec fn Search.has_detail(self, long_side: i32) -> Bool {
  size = @framing.view_size(long_side) else return false
  is_detailed(@mapping(size), size, @max_enlargement)
}

// Whether a view of up to `most` leaves the photo, no later than the detail runs out.
pub spec fn Search.leaves_photo_first(self, image: Image, most: i32) -> Bool {
  any long_side: Extent { long_side <= most and @is_stopped_at(image, long_side) }
}

pub spec fn Search.is_stopped_at(self, image: Image, long_side: Extent) -> Bool {
  size = @framing.view_size(long_side) else return false
  is_smallest = @framing.view_size(long_side - 1) is none
  not detail.is_in_photo(image, @mapping(size), size)
    and (is_smallest or @has_detail(long_side - 1) or @has_detail(long_side))
}

pub proof fn Search.leaves_at(self, image: Image, long_side: Extent, most: i32) {
  require long_side <= most
  claim if @is_stopped_at(image, long_side) { @leaves_photo_first(image, most) }
}

// Returns `most` if it has enough detail, or else the smallest long side if that hasn't. Otherwise
// it's one that has, where the next hasn't. Whether a view is in the photo doesn't come into it.
pub fn Search.long_side(self, most: i32) -> i32 {
  proved require @framing.view_size(most) is not none
  spec least = @framing.least_long_side(most)
  claim least <= result <= most
  claim if @has_detail(most) {
    result == most
  } else if @has_detail(least) {
    result < most and @has_detail(result) and not @has_detail(result + 1)
  } else {
    result == least
  }

  var low: i32 = @framing.least_long_side(most), high = most
  if @passes(high) { return high }
  if not @passes(low) { return low }

  // Glances bring `high` down to just above the answer, at next to no cost.
  var guess = low
  while high - guess > 1 {
    invariant low <= guess < high <= most and not @has_detail(high)

    middle = guess + (high - guess) / 2
    if @passes_a_glance(middle) { guess = middle } else { high = middle }
  }

  // A glance can miss the worst pixel, so this steps down from there, twice as far each time.
  var step = 1
  while high - low > 1 {
    invariant least <= low < high <= most and @has_detail(low) and not @has_detail(high)

    next = high - i32(min(step, (high - low) / 2))
    step = 2 * Int(high - next)
    if @passes(next) { low = next } else { high = next }
  }

  low
}

fn Search.mapping(self, size: ViewSize) -> Mapping {
  Mapping.new(@corners, @lens, size, Region.new(@framing))
}

// The glance comes first, since a view that's far too large can have billions of pixels.
fn Search.passes(self, long_side: Extent) -> Bool {
  claim result == @has_detail(long_side)

  @passes_a_glance(long_side) and @passes_on_grid(long_side, 1)
}

// A glance looks at about this many pixels along the longer side.
const glance_lines = 128

fn Search.passes_a_glance(self, long_side: Extent) -> Bool {
  claim if @has_detail(long_side) { result }

  size = @framing.view_size(long_side) else return false
  @passes_on_grid(long_side, max(size.width, size.height) / glance_lines + 1)
}

// Looks at the rows and columns that are `spacing` apart, and at the last of each.
fn Search.passes_on_grid(self, long_side: i32, spacing: Extent) -> Bool {
  claim if @has_detail(long_side) { result }
  claim if result and spacing == 1 { @has_detail(long_side) }

  size = @framing.view_size(long_side) else return false
  mapping = @mapping(size)
  rows = parallel.filled_by(line_count(size.height, spacing), line => {
    row_passes(mapping, size, line_at(line, size.height, spacing), spacing, @max_enlargement)
  })

  rows.all(passes => passes)
}

fn row_passes(mapping: Mapping, size: ViewSize, row: Size, spacing: Extent, limit: F64) -> Bool {
  claim if is_row_detailed(mapping, size, row, limit) { result }
  claim if result and spacing == 1 { is_row_detailed(mapping, size, row, limit) }

  for line in 0..line_count(size.width, spacing) {
    spot = spot_at(mapping, size, line_at(line, size.width, spacing), row)
    if not is_allowed(spot.enlargement, limit) { return false }
  }

  true
}

fn line_count(pixels: Extent, spacing: Extent) -> Int { Int(pixels - 1).ceil_div(spacing) + 1 }

fn line_at(line: Int, pixels: Extent, spacing: Extent) -> Int {
  require 0 <= line < pixels

  min(line * spacing, pixels - 1)
}
