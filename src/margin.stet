// Reads the photo's colors near one side of the view. Lengths here are in percent of the canvas's
// longer side, but 1 is never less than 2 pixels of the photo. So 1 is as far as an edge may
// be from the view's.

import ./color { Color }
import ./geometry { Point }
import ./image { Image }
import ./lens { Lens }
import ./mapping { Mapping }
import ./outline { Outline }
import ./refusal { Side }
import ./sampling { nearest_color }
import ./sizing { Canvas, ViewSize }

// Colors are read this far from an edge, to be clear of its blur and still within a narrow border.
pub const distances = [0.2, 0.35, 0.5, 0.65, 0.8]

// `along` is clockwise from the side's first corner, and `inset` is inward from the view's edge.
pub data Site { along: F64, inset: F64 }

// `depth` is how far it is to the opposite side.
pub type Margin { image: Image, mapping: Mapping, side: Side, pub readonly length: F64, depth: F64 }

pub fn Margin.new(image: Image, outline: Outline, canvas: Canvas, side: Side) -> Margin {
  lens = Lens.new(image.width, image.height, outline.bowing)
  mapping = Mapping.new(outline.corners, lens, ViewSize { width: 1, height: 1 })
  scale = 100.0 / F64(max(canvas.width, canvas.height))
  (width, height) = (scale * F64(canvas.width), scale * F64(canvas.height))
  (length, depth) = if side is :top | :bottom { (width, height) } else { (height, width) }
  in_percent = Margin { image, mapping, side, length, depth }

  // A pixel covers the most at the side's farther end.
  corners = outline.corners.in_order()
  pixel =
    max(in_percent.pixel_size(corners[Int(side)]), in_percent.pixel_size(corners[Int(side.next())]))
  unit = max(1.0, 2.0 * pixel)
  Margin { ..in_percent, length: length / unit, depth: depth / unit }
}

// Returns how much one of the photo's pixels covers, across the side.
fn Margin.pixel_size(self, point: Point) -> F64 {
  inset = @locate(point).inset
  Point {
    x: @locate(Point { ..point, x: point.x + 1.0 }).inset - inset,
    y: @locate(Point { ..point, y: point.y + 1.0 }).inset - inset,
  }.length()
}

pub fn Margin.locate(self, point: Point) -> Site {
  share = @mapping.locate(point)
  (along, inset) = match @side {
    :top => (share.x, share.y)
    :right => (share.y, 1.0 - share.x)
    :bottom => (1.0 - share.x, 1.0 - share.y)
    :left => (1.0 - share.y, share.x)
  }

  Site { along: along * @length, inset: inset * @depth }
}

pub fn Margin.sites_between_corners(self, points: [Point]) -> List<Site> {
  points
    .map(point => @locate(point))
    .filter(site => 0.0 <= site.along <= @length and site.inset.abs() <= 1.0)
}

// Returns none for a place that's outside the photo.
pub fn Margin.color(self, along: F64, inset: F64) -> Color? {
  (ahead, inward) = (along / @length, inset / @depth)
  point = @mapping.source(match @side {
    :top => Point { x: ahead, y: inward }
    :right => Point { x: 1.0 - inward, y: ahead }
    :bottom => Point { x: 1.0 - ahead, y: 1.0 - inward }
    :left => Point { x: inward, y: 1.0 - ahead }
  })

  if @image.contains(point) { nearest_color(@image, point) } else { none }
}
