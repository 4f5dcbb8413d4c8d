// Works out the size of the straight-on view from the canvas's measurements.

// The canvas's measurements, both in the same unit, such as millimeters. Its width is from the top
// left corner to the top right one.
pub data Canvas { width: i32, height: i32 }

// A rectangle of the canvas, in the measurements' unit. `left` and `top` are from the canvas's top
// left corner, as it should hang.
pub data Part { left: i32, top: i32, width: i32, height: i32 }

pub fn Canvas.whole(self) -> Part { Part { left: 0, top: 0, width: @width, height: @height } }

pub fn Part.measurements(self) -> Canvas { Canvas { width: @width, height: @height } }

// Whether a part has some area, and none of it is past the canvas.
pub spec fn Canvas.has(self, part: Part) -> Bool {
  0 <= part.left < part.left + part.width <= @width
    and 0 <= part.top < part.top + part.height <= @height
}

// A count of pixels along one side of a picture.
pub type Extent = i32 where it >= 1

// The size of the straight-on view, in pixels.
pub data ViewSize { width: Extent, height: Extent }

pub spec fn ViewSize.long_side(self) -> i32 { max(@width, @height) }

// Whether `pixels` is within half a pixel of `long_side * length / longest`.
spec fn is_nearest(pixels: Int, length: Int, longest: Int, long_side: Int) -> Bool {
  -longest <= 2 * (pixels * longest - long_side * length) <= longest
}

// Whether a view has `long_side` pixels along the canvas's longer side, and the same scale along
// the other, to the nearest pixel.
pub spec fn is_in_proportion(size: ViewSize, canvas: Canvas, long_side: Int) -> Bool {
  longest = max(canvas.width, canvas.height)
  is_nearest(size.width, canvas.width, longest, long_side)
    and is_nearest(size.height, canvas.height, longest, long_side)
}

// Returns none if a number isn't positive, or if the shorter side would round to no pixels.
pub fn view_size(canvas: Canvas, long_side: i32) -> ViewSize? {
  spec shortest = min(canvas.width, canvas.height)

  claim (result is not none)
    == (shortest > 0 and 2 * shortest * long_side >= max(canvas.width, canvas.height))
  claim if result is some(size) { is_in_proportion(size, canvas, long_side) }
  claim if result is some(size) { size.long_side() == long_side }

  // A wide canvas never comes out tall, or a tall one wide.
  claim if result is some(size) {
    if canvas.width >= canvas.height {
      size.width >= size.height
    } else {
      size.width <= size.height
    }
  }

  if canvas.width < 1 or canvas.height < 1 or long_side < 1 { return none }
  longest = max(canvas.width, canvas.height)
  ViewSize {
    width: try to_pixels(canvas.width, longest, long_side),
    height: try to_pixels(canvas.height, longest, long_side),
  }
}

// A part is sized as a canvas of its own measurements would be.
pub fn part_view_size(canvas: Canvas, part: Part, long_side: i32) -> ViewSize? {
  claim result == if canvas.has(part) { view_size(part.measurements(), long_side) } else { none }

  if part.left < 0 or Int(part.left) + Int(part.width) > canvas.width { return none }
  if part.top < 0 or Int(part.top) + Int(part.height) > canvas.height { return none }
  view_size(part.measurements(), long_side)
}

// What a view shows: a part of the canvas, and `bleed` more pixels on each of its four sides.
pub data Framing { canvas: Canvas, part: Part, bleed: i32 }

// Returns the size with the bleed, when the part alone has `long_side` pixels along its longer
// side. A bleed is at the part's own spacing, so it reaches farther over the canvas in a smaller
// view.
pub fn Framing.view_size(self, long_side: i32) -> ViewSize? {
  spec alone = part_view_size(@canvas, @part, long_side)
  claim (result is not none)
    == (alone is some(cut)
      and 0 <= 2 * @bleed <= 2_147_483_647 - long_side
      and @stays_on_canvas(cut))
  claim if result is some(size) {
    alone is some(cut)
      and size.width == cut.width + 2 * @bleed
      and size.height == cut.height + 2 * @bleed
  }

  size = try part_view_size(@canvas, @part, long_side)
  if @bleed < 0 { return none }
  if Int(@bleed) * Int(@part.width) > @room_across() * size.width { return none }
  if Int(@bleed) * Int(@part.height) > @room_down() * size.height { return none }
  ViewSize {
    width: try Extent.of(Int(size.width) + 2 * Int(@bleed)),
    height: try Extent.of(Int(size.height) + 2 * Int(@bleed)),
  }
}

// Whether none of the bleed is past the canvas, when the part alone has the size `cut`.
pub spec fn Framing.stays_on_canvas(self, cut: ViewSize) -> Bool {
  is_between_edges(@part.left, @part.width, @canvas.width, cut.width, @bleed)
    and is_between_edges(@part.top, @part.height, @canvas.height, cut.height, @bleed)
}

// A pixel is `length / pixels` units, so every place is multiplied by `pixels` to keep it whole.
spec fn is_between_edges(start: Int, length: Int, whole: Int, pixels: Int, bleed: Int) -> Bool {
  0 <= start * pixels - bleed * length
    and (start + length) * pixels + bleed * length <= whole * pixels
}

// How much canvas there is beside the part, on the side that has less.
fn Framing.room_across(self) -> Int {
  min(Int(@part.left), Int(@canvas.width) - Int(@part.left) - Int(@part.width))
}

fn Framing.room_down(self) -> Int {
  min(Int(@part.top), Int(@canvas.height) - Int(@part.top) - Int(@part.height))
}

// Returns the fewest pixels along the part's longer side that leave one on its shorter, and keep
// the bleed on the canvas. `most` is any number that does.
pub fn Framing.least_long_side(self, most: i32) -> Extent {
  proved require @view_size(most) is not none
  claim result <= most
  claim every long_side: i32 {
    if long_side <= most { (@view_size(long_side) is not none) == (long_side >= result) }
  }

  var low: i32 = 0, high = most
  while high - low > 1 {
    invariant 0 <= low < high <= most and @view_size(low) is none and @view_size(high) is not none

    middle = low + (high - low) / 2
    if @view_size(middle) is none { low = middle } else { high = middle }
  }

  prove every long_side: i32 {
    if long_side <= most { (@view_size(long_side) is not none) == (long_side >= high) }
  } by {
    @has_no_gap(long_side, low, most)
    @has_no_gap(high, long_side, most)
  }

  high
}

proof fn Framing.has_no_gap(self, less: i32, between: i32, more: i32) {
  claim if less <= between <= more
      and @view_size(less) is not none
      and @view_size(more) is not none {
    @view_size(between) is not none
  }

  if between <= less or @view_size(less) is none { return }
  small = part_view_size(@canvas, @part, less) else never
  large = part_view_size(@canvas, @part, between) else never
  longest = max(@part.width, @part.height)

  // Neither side of a larger view has fewer pixels, so its bleed still fits.
  nearest_grows(small.width, large.width, @part.width, longest, less, between)
  nearest_grows(small.height, large.height, @part.height, longest, less, between)
  bleed_draws_in(@part.left, @part.width, @canvas.width, small.width, large.width, @bleed)
  bleed_draws_in(@part.top, @part.height, @canvas.height, small.height, large.height, @bleed)
}

proof fn nearest_grows(few: Int, many: Int, length: Int, longest: Int, less: Int, more: Int) {
  require length >= 1, longest >= 1, less < more
  require is_nearest(few, length, longest, less), is_nearest(many, length, longest, more)
  claim few <= many
}

// More pixels are closer together, so the bleed doesn't reach as far.
proof fn bleed_draws_in(start: Int, length: Int, whole: Int, few: Int, many: Int, bleed: Int) {
  require 0 <= start, start + length <= whole, few <= many
  require is_between_edges(start, length, whole, few, bleed)
  claim is_between_edges(start, length, whole, many, bleed)
}

fn to_pixels(length: i32, longest: i32, long_side: Extent) -> Extent? {
  require 1 <= length <= longest

  Extent.of((2 * Int(length) * Int(long_side) + Int(longest)) / (2 * Int(longest)))
}
