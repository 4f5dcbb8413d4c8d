// Says where each pixel of the straight-on view is in the photo.

import ./geometry { Corners, Patch, Point }
import ./lens { Lens }
import ./sizing { Framing, ViewSize }

// What a view shows, in shares of the canvas's width and height. `start` is its top left corner.
// The view goes on for `bleed` more pixels on each side.
pub data Region { start: Point, extent: Point, bleed: i32 = 0 }

const whole_canvas = Region { start: Point { x: 0.0, y: 0.0 }, extent: Point { x: 1.0, y: 1.0 } }

pub fn Region.new(framing: Framing) -> Region {
  Framing { canvas, part, bleed } = framing
  (width, height) = (F64(canvas.width), F64(canvas.height))
  Region {
    start: Point { x: F64(part.left) / width, y: F64(part.top) / height },
    extent: Point { x: F64(part.width) / width, y: F64(part.height) / height },
    bleed,
  }
}

// A perfect lens would show the view's point p at
// `(origin + across * p.x + down * p.y) / (1 + recession.dot(p))`.
// Points are measured from the region's corner, inside any bleed, so that a bleed can't move the
// region's pixels even by rounding.
pub type Mapping {
  origin: Point,
  across: Point,
  down: Point,
  recession: Point,
  bleed: i32,
  lens: Lens,
}

// Solves the perspective that takes the canvas's corners to `corners`, which are as the photo has
// them, for a view of `region` whose `size` includes the bleed. The formula is Heckbert's, for a
// unit square.
pub fn Mapping.new(
  corners: Corners,
  lens: Lens,
  size: ViewSize,
  region: Region = whole_canvas,
) -> Mapping {
  a = lens.straighten(corners.top_left)
  b = lens.straighten(corners.top_right)
  c = lens.straighten(corners.bottom_right)
  d = lens.straighten(corners.bottom_left)

  taper = a - b + c - d  // This is zero for a parallelogram.
  recession = Point { x: taper.cross(d - c), y: (b - c).cross(taper) } / (b - c).cross(d - c)
  (across, down) = (b - a + b * recession.x, d - a + d * recession.y)

  // Every term is divided by the depth of the region's corner, so that the divisor is 1 there.
  depth = 1.0 + recession.dot(region.start)
  width = F64(Int(size.width) - 2 * Int(region.bleed)) / region.extent.x * depth
  height = F64(Int(size.height) - 2 * Int(region.bleed)) / region.extent.y * depth
  Mapping {
    origin: (a + across * region.start.x + down * region.start.y) / depth,
    across: across / width,
    down: down / height,
    recession: Point { x: recession.x / width, y: recession.y / height },
    bleed: region.bleed,
    lens,
  }
}

// Returns the part of the photo that shows the view's pixel in column x and row y.
pub inline fn Mapping.patch(self, x: Size, y: Size) -> Patch {
  point = Point { x: F64(x - @bleed) + 0.5, y: F64(y - @bleed) + 0.5 }
  nearness = 1.0 / (1.0 + @recession.dot(point))
  center = (@origin + @across * point.x + @down * point.y) * nearness
  @lens.bend_patch(Patch {
    center,
    across: (@across - center * @recession.x) * nearness,
    down: (@down - center * @recession.y) * nearness,
  })
}

// Cutting a bleed off leaves each pixel showing exactly the patch that it would with no bleed.
pub proof fn bleed_moves_nothing(
  corners: Corners,
  lens: Lens,
  framing: Framing,
  long_side: i32,
  x: i32,
  y: i32,
) {
  require x >= 0, y >= 0

  spec alone = Framing { ..framing, bleed: 0 }
  claim if framing.view_size(long_side) is some(size) {
    alone.view_size(long_side) is some(cut)
      and identical(
        Mapping.new(corners, lens, size, Region.new(framing))
          .patch(x + framing.bleed, y + framing.bleed),
        Mapping.new(corners, lens, cut, Region.new(alone)).patch(x, y),
      )
  }
}

// The reverse of `locate`.
pub fn Mapping.source(self, point: Point) -> Point {
  @lens.bend((@origin + @across * point.x + @down * point.y) / (1.0 + @recession.dot(point)))
}

// Returns where a point of the photo is in the view, or would be if the view went on.
pub fn Mapping.locate(self, point: Point) -> Point {
  straightened = @lens.straighten(point)
  across = @across - straightened * @recession.x
  down = @down - straightened * @recession.y
  offset = straightened - @origin
  Point { x: offset.cross(down), y: across.cross(offset) } / across.cross(down)
}
