// Finds the lens bowing that makes four traced edges straightest, and the corners where they meet.

import ./geometry { Corners, Point }
import ./lens { Lens, max_bowing }
import ./refusal { Side }

// The canvas as the photo has it.
pub data Outline {
  corners: Corners,
  // The share of its distance from the center by which the lens pulled in a corner of the photo.
  // It's positive for a barrel and negative for a pincushion, and at most 0.25 either way.
  bowing: F64,
  // How far the worst side's visible edge is from the view's, as a root mean square over its whole
  // length, in the photo's pixels.
  // More than a pixel or two means a wavy canvas, a cropped photo or a false edge.
  misfit: F64,
}

// Points of the photo that are on each edge.
pub data Edges { top: List<Point>, right: List<Point>, bottom: List<Point>, left: List<Point> }

pub fn Edges.on(self, side: Side) -> [Point] {
  match side {
    :top => @top
    :right => @right
    :bottom => @bottom
    :left => @left
  }
}

type Line { through: Point, direction: Point }

// Returns the line that's nearest to the points, once the lens is undone.
fn Line.fit(points: [Point], lens: Lens) -> Line {
  straightened = points.map(point => lens.straighten(point))
  var sum = Point { x: 0.0, y: 0.0 }
  for point in straightened { sum += point }
  mean = sum / F64(points.size)

  var xx = 0.0, xy = 0.0, yy = 0.0
  for point in straightened {
    offset = point - mean
    xx += offset.x * offset.x
    xy += offset.x * offset.y
    yy += offset.y * offset.y
  }

  angle = (2.0 * xy).atan2(xx - yy) / 2.0
  Line { through: mean, direction: Point { x: angle.cos(), y: angle.sin() } }
}

fn Line.nearest(self, point: Point) -> Point {
  @through + @direction * @direction.dot(point - @through)
}

fn Line.meets(self, other: Line) -> Point {
  distance = (other.through - @through).cross(other.direction) / @direction.cross(other.direction)
  @through + @direction * distance
}

// Distances are taken in the photo, or a lens would seem to fit just by making everything smaller.
fn mean_square_miss(points: [Point], lens: Lens) -> F64 {
  line = Line.fit(points, lens)
  var total = 0.0
  for point in points {
    miss = lens.bend(line.nearest(lens.straighten(point))) - point
    total += miss.dot(miss)
  }

  total / F64(points.size)
}

fn Edges.misses(self, lens: Lens) -> [F64; 4] {
  [
    mean_square_miss(@top, lens),
    mean_square_miss(@right, lens),
    mean_square_miss(@bottom, lens),
    mean_square_miss(@left, lens),
  ]
}

fn Edges.total_miss(self, lens: Lens) -> F64 {
  [top, right, bottom, left] = @misses(lens)
  top + right + bottom + left
}

// An edge's curvature grows steadily with the bowing, so the total has one valley to close in on.
fn Edges.best_bowing(self, width: Int, height: Int) -> F64 {
  var low = -max_bowing, high = max_bowing
  while high - low > 1e-7 {
    third = (high - low) / 3.0
    lower_miss = @total_miss(Lens.new(width, height, low + third))
    higher_miss = @total_miss(Lens.new(width, height, high - third))
    if lower_miss < higher_miss { high -= third } else { low += third }
  }

  (low + high) / 2.0
}

// `width` and `height` are the photo's.
pub fn Outline.fit(edges: Edges, width: Int, height: Int) -> Outline {
  Outline.with_bowing(edges, width, height, edges.best_bowing(width, height))
}

pub fn Outline.with_bowing(edges: Edges, width: Int, height: Int, bowing: F64) -> Outline {
  claim identical(result.bowing, bowing)

  lens = Lens.new(width, height, bowing)
  top = Line.fit(edges.top, lens)
  right = Line.fit(edges.right, lens)
  bottom = Line.fit(edges.bottom, lens)
  left = Line.fit(edges.left, lens)
  corners = Corners {
    top_left: lens.bend(left.meets(top)),
    top_right: lens.bend(top.meets(right)),
    bottom_right: lens.bend(right.meets(bottom)),
    bottom_left: lens.bend(bottom.meets(left)),
  }

  [a, b, c, d] = edges.misses(lens)
  Outline { corners, bowing, misfit: max(max(a, b), max(c, d)).sqrt() }
}
