// Measures the traced edges against the view's, which is where the canvas is cropped.

import ./geometry { Point }
import ./image { Image }
import ./lens { Lens }
import ./mapping { Mapping }
import ./outline { Edges, Outline }
import ./refusal { Side }
import ./sizing { Canvas, ViewSize }

// How far an edge may be from the view's, as a share of the canvas's longer side, or in the photo's
// pixels if that's more. The promise is 1%, and the rest allows for a crest between two walks.
pub const max_share = 0.0095
const max_pixels = 2.0

// `mapping` is for a view of one pixel, so it measures in shares of the canvas's sides.
pub type Crop { mapping: Mapping, width: F64, height: F64 }

pub fn Crop.new(image: Image, outline: Outline, canvas: Canvas) -> Crop {
  lens = Lens.new(image.width, image.height, outline.bowing)
  mapping = Mapping.new(outline.corners, lens, ViewSize { width: 1, height: 1 })
  Crop { mapping, width: F64(canvas.width), height: F64(canvas.height) }
}

// Returns how far inside one side of the view a point of the photo is, in the canvas's unit.
fn Crop.inset(self, side: Side, point: Point) -> F64 {
  share = @mapping.locate(point)
  match side {
    :top => share.y * @height
    :right => (1.0 - share.x) * @width
    :bottom => (1.0 - share.y) * @height
    :left => share.x * @width
  }
}

// A point that's much nearer another side of the view belongs to that one.
fn Crop.own_points(self, edges: Edges, side: Side) -> List<Point> {
  edges.on(side).filter(point => {
    inset = max(0.0, @inset(side, point))
    Side.all.all(other => other == side or 3.0 * @inset(other, point) > inset)
  })
}

// Leaves out the points that were traced past a corner, along the floor or down the next side.
pub fn Crop.between_corners(self, edges: Edges) -> Edges {
  Edges {
    top: @own_points(edges, :top),
    right: @own_points(edges, :right),
    bottom: @own_points(edges, :bottom),
    left: @own_points(edges, :left),
  }
}

fn Crop.is_stray(self, side: Side, point: Point) -> Bool {
  inset = @inset(side, point)
  per_pixel = Point {
    x: @inset(side, Point { ..point, x: point.x + 1.0 }) - inset,
    y: @inset(side, Point { ..point, y: point.y + 1.0 }) - inset,
  }

  inset.abs() > max(max_share * max(@width, @height), max_pixels * per_pixel.length())
}

// Returns a side that's too far from the view's edge somewhere, if any is. One side's wave can
// spoil the end of the next, so this is the side with the most points that are too far.
pub fn Crop.straying_side(self, edges: Edges) -> Side? {
  var worst: Side? = none, most = 0
  for side in Side.all {
    strays = edges.on(side).count(point => @is_stray(side, point))
    if strays > most { (worst, most) = (side, strays) }
  }

  worst
}
