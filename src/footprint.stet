// Decides which of the photo's pixels make up a pixel of the view, and how much each one counts.
//
// A pixel's weight is a tent along each of the view's axes, which falls to zero at the centers of
// the neighboring pixels. Neighboring tents add up to one, so every pixel of the canvas counts,
// and a dot can't fall between samples. No weight is negative, so a dot gets no halo.
// The exception is the outer half of the view's outermost pixels, which fades to nothing.

import ./geometry { Patch, Point }
import ./image { Image, Length }
import ./sizing { ViewSize }

// `gradient` turns an offset in the photo into a distance along the axis. That and the two reaches
// are in the view's pixels.
type Tent { gradient: Point, reach_before: F64, reach_after: F64, rise: F64, fall: F64 }

inline fn Tent.new(gradient: Point, position: Int, count: Int) -> Tent {
  // A tent stops at the view's edge, to keep out the floor or a trimmed margin. But it always
  // reaches as far as one of the photo's pixels, so that an enlarged view is interpolated.
  photo_pixel = gradient.length()
  reach_before = max(if position == 0 { 0.5 } else { 1.0 }, photo_pixel)
  reach_after = max(if position == count - 1 { 0.5 } else { 1.0 }, photo_pixel)
  Tent { gradient, reach_before, reach_after, rise: 1.0 / reach_before, fall: 1.0 / reach_after }
}

inline fn Tent.height(self, offset: Point) -> F64 {
  distance = @gradient.dot(offset)
  max(1.0 - max(-distance * @rise, distance * @fall), 0.0)
}

// A rectangle of the photo's pixels, which doesn't include `right` or `bottom`.
pub data Window { left: Int, top: Int, right: Int, bottom: Int }

pub fn Window.is_inside(self, image: Image) -> Bool {
  0 <= @left <= @right <= image.width and 0 <= @top <= @bottom <= image.height
}

// How far a pixel of the view may draw from its center, in x and in y. Along each of the view's
// axes, that's one of its pixels, or far enough to be one of the photo's from the other axis if
// that's more.
spec fn reach_of(patch: Patch) -> Point {
  per_area = 1.0 / patch.across.cross(patch.down)
  across = patch.across * max(1.0, (patch.down.turned() * -per_area).length())
  down = patch.down * max(1.0, (patch.across.turned() * per_area).length())
  Point { x: across.x.abs() + down.x.abs(), y: across.y.abs() + down.y.abs() }
}

// Whether the center of the photo's pixel `index` is from `low` to `high`. A `low` that isn't a
// number sets no bound.
spec fn is_between(index: Int, low: F64, high: F64) -> Bool {
  not (low + 0.5 >= F64(index + 1)) and F64(index + 1) <= high + 0.5
}

// Whether the photo's pixel in column x and row y is within the reach of a pixel of the view.
pub spec fn is_near(patch: Patch, x: Int, y: Int) -> Bool {
  opaque

  (center, reach) = (patch.center, reach_of(patch))
  is_between(x, center.x - reach.x, center.x + reach.x)
    and is_between(y, center.y - reach.y, center.y + reach.y)
}

// Every pixel that has a weight is in `window`.
pub type Footprint { pub readonly window: Window, center: Point, across: Tent, down: Tent }

pub const full_weight = 1 << 14

// `patch` is the part of the photo that shows the view's pixel in column x and row y.
pub inline fn Footprint.new(
  patch: Patch,
  x: Int,
  y: Int,
  size: ViewSize,
  image: Image,
) -> Footprint {
  claim result.window.is_inside(image)
  claim every row in result.window.top..result.window.bottom {
    every column in result.window.left..result.window.right { is_near(patch, column, row) }
  }

  per_area = 1.0 / patch.across.cross(patch.down)
  across = Tent.new(patch.down.turned() * -per_area, x, size.width)
  down = Tent.new(patch.across.turned() * per_area, y, size.height)

  reach_across = patch.across * max(1.0, across.gradient.length())
  reach_down = patch.down * max(1.0, down.gradient.length())
  center = patch.center
  (left, right) = span(center.x, reach_across.x.abs() + reach_down.x.abs(), image.width)
  (top, bottom) = span(center.y, reach_across.y.abs() + reach_down.y.abs(), image.height)
  Footprint { window: Window { left, top, right, bottom }, center, across, down }
}

// Returns the range of the `count` pixels whose centers are within `reach` of `center`.
inline fn span(center: F64, reach: F64, count: Length) -> (Int, Int) {
  claim 0 <= result.0 <= result.1 <= count
  claim every index in result.0..result.1 { is_between(index, center - reach, center + reach) }

  first = (center - reach + 0.5).to_int_clamped(0, count)
  (first, (center + reach + 0.5).to_int_clamped(first, count))
}

pub inline fn Footprint.weight(self, x: Int, y: Int) -> Int {
  claim 0 <= result <= full_weight

  offset = Point { x: F64(x) + 0.5, y: F64(y) + 0.5 } - @center
  share = @across.height(offset) * @down.height(offset)
  (share * F64(full_weight) + 0.5).to_int_clamped(0, full_weight)
}
