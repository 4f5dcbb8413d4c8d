// Measures the traced edges against the view's, which is where the canvas is cropped.

import ./geometry { Point }
import ./image { Image }
import ./lens { Lens }
import ./mapping { Mapping }
import ./outline { Edges, Outline }
import ./refusal { Side }
import ./sizing { Canvas, ViewSize }

// How far an edge may be from the view's, as a share of the canvas's longer side, or in the photo's
// pixels if that's more. The promise is 1%, and the rest allows for a crest between two walks.
pub const max_share = 0.0095
const max_pixels = 2.0

// The same share at a corner, where only the noise in the last few walks has to be allowed for.
const max_share_at_corner = 0.0097

// `mapping` is for a view of one pixel, so it measures in shares of the canvas's sides.
pub type Crop { mapping: Mapping, width: F64, height: F64 }

pub fn Crop.new(image: Image, outline: Outline, canvas: Canvas) -> Crop {
  lens = Lens.new(image.width, image.height, outline.bowing)
  mapping = Mapping.new(outline.corners, lens, ViewSize { width: 1, height: 1 })
  Crop { mapping, width: F64(canvas.width), height: F64(canvas.height) }
}

// Returns how far inside one side of the view a point of the photo is, in the canvas's unit.
fn Crop.inset(self, side: Side, point: Point) -> F64 {
  share = @mapping.locate(point)
  match side {
    :top => share.y * @height
    :right => (1.0 - share.x) * @width
    :bottom => (1.0 - share.y) * @height
    :left => share.x * @width
  }
}

// A point that's much nearer another side of the view belongs to that one.
fn Crop.own_points(self, edges: Edges, side: Side) -> List<Point> {
  edges.on(side).filter(point => {
    inset = max(0.0, @inset(side, point))
    Side.all.all(other => other == side or 3.0 * @inset(other, point) > inset)
  })
}

// Leaves out the points that were traced past a corner, along the floor or down the next side.
pub fn Crop.between_corners(self, edges: Edges) -> Edges {
  Edges {
    top: @own_points(edges, :top),
    right: @own_points(edges, :right),
    bottom: @own_points(edges, :bottom),
    left: @own_points(edges, :left),
  }
}

fn Crop.is_stray(self, side: Side, point: Point, share: F64) -> Bool {
  inset = @inset(side, point)
  per_pixel = Point {
    x: @inset(side, Point { ..point, x: point.x + 1.0 }) - inset,
    y: @inset(side, Point { ..point, y: point.y + 1.0 }) - inset,
  }

  inset.abs() > max(share * max(@width, @height), max_pixels * per_pixel.length())
}

// The last walk is short of the corner, and a steep wave goes on from there. Returns where it gets
// to, going by `last` and the points `b` and `c` before it. A drip makes just one of those two
// steps steep, so the one that strays less is used.
fn Crop.at_corner(self, side: Side, next_side: Side, last: Point, b: Point, c: Point) -> Point {
  inset = @inset(side, last)
  is_gentler = (inset - @inset(side, b)) * inset < (@inset(side, b) - @inset(side, c)) * inset
  step = if is_gentler { last - b } else { b - c }
  distance = @inset(next_side, last)
  last + step * (distance / (@inset(next_side, last - step) - distance)).clamp(0.0, 2.0)
}

// Returns where a side's edge meets those before and after it, or nothing if it's too short to say.
fn Crop.ends(self, side: Side, points: [Point]) -> List<Point> {
  if points.size < 7 { return [] }
  last = points.size - 1
  [
    @at_corner(side, side.previous(), points[0], points[3], points[6]),
    @at_corner(side, side.next(), points[last], points[last - 3], points[last - 6]),
  ]
}

fn Crop.stray_count(self, side: Side, points: [Point]) -> Int {
  points.count(point => @is_stray(side, point, max_share))
    + @ends(side, points).count(point => @is_stray(side, point, max_share_at_corner))
}

// Returns a side that's too far from the view's edge somewhere, if any is. One side's wave can
// spoil the end of the next, so this is the side with the most points that are too far.
pub fn Crop.straying_side(self, edges: Edges) -> Side? {
  var worst: Side? = none, most = 0
  for side in Side.all {
    strays = @stray_count(side, edges.on(side))
    if strays > most { (worst, most) = (side, strays) }
  }

  worst
}
