// Measures points of the photo on the canvas, from any side of the view.

import ./geometry { Point }
import ./image { Image }
import ./lens { Lens }
import ./mapping { Mapping }
import ./outline { Outline }
import ./refusal { Side }
import ./sizing { Canvas, ViewSize }

// `along` is clockwise from a side's first corner, and `inset` is inward from the view's edge.
pub data Site { along: F64, inset: F64 }

// `mapping` is for a view of one pixel, so it gives shares of the canvas's sides. `size` is the
// canvas's width and height in the ruler's unit.
pub type Ruler { mapping: Mapping, size: Point }

// Measures in the canvas's own unit.
pub fn Ruler.new(image: Image, outline: Outline, canvas: Canvas) -> Ruler {
  lens = Lens.new(image.width, image.height, outline.bowing)
  Ruler {
    mapping: Mapping.new(outline.corners, lens, ViewSize { width: 1, height: 1 }),
    size: Point { x: F64(canvas.width), y: F64(canvas.height) },
  }
}

// Returns a ruler in another unit, to which `convert` takes a length.
pub fn Ruler.converted(self, convert: fn(F64) -> F64) -> Ruler {
  Ruler { ..self, size: Point { x: convert(@size.x), y: convert(@size.y) } }
}

pub fn Ruler.length(self, side: Side) -> F64 {
  if side is :top | :bottom { @size.x } else { @size.y }
}

// Returns how far it is to the opposite side.
fn Ruler.depth(self, side: Side) -> F64 {
  if side is :top | :bottom { @size.y } else { @size.x }
}

pub fn Ruler.locate(self, side: Side, point: Point) -> Site {
  share = @mapping.locate(point)
  (along, inset) = match side {
    :top => (share.x, share.y)
    :right => (share.y, 1.0 - share.x)
    :bottom => (1.0 - share.x, 1.0 - share.y)
    :left => (1.0 - share.y, share.x)
  }

  Site { along: along * @length(side), inset: inset * @depth(side) }
}

// The reverse of `locate`.
pub fn Ruler.source(self, side: Side, site: Site) -> Point {
  (ahead, inward) = (site.along / @length(side), site.inset / @depth(side))
  @mapping.source(match side {
    :top => Point { x: ahead, y: inward }
    :right => Point { x: 1.0 - inward, y: ahead }
    :bottom => Point { x: 1.0 - ahead, y: 1.0 - inward }
    :left => Point { x: inward, y: 1.0 - ahead }
  })
}

pub fn Ruler.inset(self, side: Side, point: Point) -> F64 { @locate(side, point).inset }

// Returns how much one of the photo's pixels covers, across a side.
pub fn Ruler.pixel_size(self, side: Side, point: Point) -> F64 {
  inset = @inset(side, point)
  Point {
    x: @inset(side, Point { ..point, x: point.x + 1.0 }) - inset,
    y: @inset(side, Point { ..point, y: point.y + 1.0 }) - inset,
  }.length()
}

// Goes on from `start` by `count` steps like the one from `from` to `to`. They're taken on the
// canvas, since the lens bends their way in the photo.
pub fn Ruler.step_on(self, start: Point, from: Point, to: Point, count: F64) -> Point {
  step = @mapping.locate(to) - @mapping.locate(from)
  @mapping.source(@mapping.locate(start) + step * count)
}
