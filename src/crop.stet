// Measures the traced edges against the view's, which is where the canvas is cropped.

import ./geometry { Point }
import ./image { Image }
import ./outline { Edges, Outline }
import ./refusal { Side }
import ./ruler { Ruler }
import ./sizing { Canvas }

// How far an edge may be from the view's, as a share of the canvas's longer side, or in the photo's
// pixels if that's more. The promise is 1%, and the rest allows for a crest between two walks.
pub const max_share = 0.0095
const max_pixels = 2.0

// The same share at a corner, where only the noise in the last few walks has to be allowed for.
const max_share_at_corner = 0.0097

// `ruler` measures in the canvas's unit.
pub type Crop { ruler: Ruler, canvas: Canvas } where canvas.width >= 1

pub fn Crop.new(image: Image, outline: Outline, canvas: Canvas) -> Crop {
  require canvas.width >= 1

  Crop { ruler: Ruler.new(image, outline, canvas), canvas }
}

// A point that's much nearer another side of the view belongs to that one.
fn Crop.is_own(self, side: Side, point: Point) -> Bool {
  inset = max(0.0, @ruler.inset(side, point))
  Side.all.all(other => other == side or 3.0 * @ruler.inset(other, point) > inset)
}

fn Crop.own_points(self, edges: Edges, side: Side) -> List<Point> {
  edges.on(side).filter(point => @is_own(side, point))
}

// Leaves out the points that were traced past a corner, along the floor or down the next side.
pub fn Crop.between_corners(self, edges: Edges) -> Edges {
  Edges {
    top: @own_points(edges, :top),
    right: @own_points(edges, :right),
    bottom: @own_points(edges, :bottom),
    left: @own_points(edges, :left),
  }
}

// A point whose distance isn't a number strays too.
fn Crop.is_stray(self, side: Side, point: Point, share: F64) -> Bool {
  require 0.0 <= share <= 0.0099
  claim result or @is_near(side, point)

  distance = @ruler.inset(side, point).abs()
  longer_side = F64(max(@canvas.width, @canvas.height))
  not (distance <= share * longer_side or distance <= max_pixels * @ruler.pixel_size(side, point))
}

// Whether a point is no farther from a side of the view than 1% of the canvas's longer side, or 2
// pixels of the photo if that's more.
spec fn Crop.is_near(self, side: Side, point: Point) -> Bool {
  distance = @ruler.inset(side, point).abs()
  distance <= 0.01 * F64(max(@canvas.width, @canvas.height))
    or distance <= 2.0 * @ruler.pixel_size(side, point)
}

// Whether most of a side's points are between the view's corners, and all of those are near it.
spec fn Crop.keeps_to(self, side: Side, points: [Point]) -> Bool {
  2 * points.count(point => @is_own(side, point)) > points.size
    and every point in points { not @is_own(side, point) or @is_near(side, point) }
}

pub spec fn Crop.is_within_one_percent(self, traced: Edges) -> Bool {
  @keeps_to(:top, traced.top)
    and @keeps_to(:right, traced.right)
    and @keeps_to(:bottom, traced.bottom)
    and @keeps_to(:left, traced.left)
}

// The last walk is short of the corner, and a wave goes on from there. Returns where it gets to in
// up to `most` steps, going by `marks`, which lead back from that walk. A drip makes just one of
// their steps steep, so the one that strays least is used.
fn Crop.carried_on(self, side: Side, next_side: Side, marks: [Point], most: F64) -> Point? {
  require most >= 0.0

  last = try marks.first()
  inset = @ruler.inset(side, last)
  steps = List.filled_by(marks.size - 1, at => (marks[at + 1], marks[at]))
  (from, to) = try steps.min_by(((a, b)) => (@ruler.inset(side, b) - @ruler.inset(side, a)) * inset)
  stride = @ruler.inset(next_side, from) - @ruler.inset(next_side, to)
  count = @ruler.inset(next_side, last) / stride
  @ruler.step_on(last, from, to, count.clamp(0.0, most))
}

// Returns where an edge may get to at the corner that its `points` start from. Its last two steps
// only say where the next two go. A slope that has held for as far as the corner is, goes all the
// way.
fn Crop.at_corner(self, side: Side, next_side: Side, points: [Point]) -> List<Point> {
  marks = points.chunks(3).filter_map(three => three.first())
  [last, _, _, ..] = marks else return []
  distance = @ruler.inset(next_side, last)
  as_far = marks.count(mark => @ruler.inset(next_side, mark) < 2.0 * distance) + 1
  [(3, 2.0), (max(3, as_far), F64.infinity())].filter_map(((count, most)) => {
    @carried_on(side, next_side, marks.first_items(count), most)
  })
}

// Returns where a side's edge meets those before and after it, or nothing if it's too short to say.
fn Crop.ends(self, side: Side, points: [Point]) -> List<Point> {
  @at_corner(side, side.previous(), points) + @at_corner(side, side.next(), points.reversed())
}

fn Crop.stray_count(self, side: Side, points: [Point]) -> Int {
  claim result >= 0
  claim if result == 0 {
    every point in points { @is_near(side, point) }
  }

  points.count(point => @is_stray(side, point, max_share))
    + @ends(side, points).count(point => @is_stray(side, point, max_share_at_corner))
}

// Returns a side that's too far from the view's edge somewhere, or was mostly traced past its
// corners. One side's wave can spoil the end of the next, so this is the side with the most points
// that are too far.
pub fn Crop.straying_side(self, traced: Edges) -> Side? {
  claim if result is none { @is_within_one_percent(traced) }

  var worst: Side? = none, most = 0
  for at, side in Side.all {
    invariant if worst is none {
      most == 0 and every earlier in Side.all[..at] { @keeps_to(earlier, traced.on(earlier)) }
    }

    points = @own_points(traced, side)
    if 2 * points.size <= traced.on(side).size { return side }
    strays = @stray_count(side, points)
    if strays > most { (worst, most) = (side, strays) }
  }

  worst
}
