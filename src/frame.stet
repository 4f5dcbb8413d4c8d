// Looks for a side that has no floor between it and the photo's frame. The inside of its painted
// border is traced then, and the border would be cut off as floor.

import ./color { Color, usual_color }
import ./drift { most_moved_side }
import ./geometry { Corners, Point }
import ./image { Image }
import ./margin { Margin, distances }
import ./outline { Edges, Outline }
import ./refusal { Side }
import ./ruler { Site }
import ./sampling { nearest_color }
import ./sizing { Canvas }
import ./stones { neighbors, paint_leeway }

// An edge that's within this many pixels of the frame may not be seen.
const blind_strip = 5.0

fn is_same(a: Color, b: Color) -> Bool { (a - b).length() <= paint_leeway }

// The colors at even steps from a traced edge toward the frame. They stop short of the frame if
// it's too far off for the whole way to be a border.
data Crossing { colors: [Color; 8], is_at_frame: Bool }

// These are clear of the edge's blur, and of any floor in the blind strip.
fn Crossing.near(self) -> Color { @colors[1] }
fn Crossing.far(self) -> Color { @colors[5] }

// Whether what's outside `crossings` is unlike the floor. A shadow is too, but it has the floor's
// hue and fades outward.
fn show_paint(crossings: [Crossing], floor: Color) -> Bool {
  near = usual_color(crossings.map(crossing => crossing.near())) else return false
  far = usual_color(crossings.map(crossing => crossing.far())) else return false
  is_shadow = near.length() < far.length() < floor.length()
    and is_same(far, floor * (far.length() / floor.length()))
    and (far - floor).length() < 0.9 * (near - floor).length()
  not is_same(far, floor) and not is_shadow
}

// What's outside one side of the view. `sites` and `crossings` follow its trace, in order.
type Strip { margin: Margin, sites: List<Site>, crossings: List<Crossing> }

fn Strip.new(
  image: Image,
  outline: Outline,
  canvas: Canvas,
  traced: Edges,
  side: Side,
  radius: F64,
) -> Strip {
  margin = Margin.new(image, outline, canvas, side)
  corners = outline.corners.in_order()
  way = corners[Int(side)] - corners[Int(side.next())]
  outward = way.turned() / way.length()

  // The traced line and the true edge can be on either side of the rough corners.
  widest = 2.5 * radius + blind_strip

  // A border's inside may be traced only between its dots, so the strip is read between the points.
  points = traced.on(side)
  crossings = List.filled_by(max(0, points.size - 1), at => {
    point = (points[at] + points[at + 1]) / 2.0
    room = image.room(point, outward)
    stride = outward * (min(room, widest) / 9.0)
    var colors = [Color.zero(); 8]
    for depth, edit color in colors {
      color = nearest_color(image, point + stride * F64(depth + 1))
    }

    Crossing { colors, is_at_frame: room <= widest }
  })

  Strip { margin, sites: margin.sites_between_corners(traced.on(side)), crossings }
}

// Returns the color in one of the four angles at `corner`, whose signs are given.
fn Strip.color_beside(self, corner: Site, along: F64, inward: F64) -> Color? {
  usual_color(distances.flat_map(ahead => {
    distances.filter_map(
      down => @margin.color(corner.along + along * ahead, corner.inset + inward * down)
    )
  }))
}

// The floor goes on round a true corner. This is whether the next side's floor runs on past
// `corner`, but stops short of this strip. `onward` is the sign of the way out along the side.
fn Strip.stops_floor_at(self, corner: Site, onward: F64, nearest: [Crossing]) -> Bool {
  beside_next = @color_beside(corner, onward, 1.0) else return false
  floor = @color_beside(corner, onward, -1.0) else return false
  own = @color_beside(corner, -onward, -1.0) else return false
  if not is_same(beside_next, floor) or is_same(own, floor) or not show_paint(nearest, floor) {
    return false
  }

  // A slanting side may leave the frame for only part of its length. But a floor's own boards and
  // stains can change at a corner too, so a faint change has to last.
  least_share = if (own - floor).length() > 3.0 * paint_leeway { 0.25 } else { 0.75 }
  floorless =
    @crossings.count(crossing => crossing.is_at_frame and not is_same(crossing.far(), floor))
  F64(floorless) > least_share * F64(@crossings.size)
}

fn Strip.stops_floor(self, previous: Strip, next: Strip) -> Bool {
  [first, .., last] = @sites else return false
  start = Site { along: previous.sites.last()?.inset else 0.0, inset: first.inset }
  end = Site { along: @margin.length() - (next.sites.first()?.inset else 0.0), inset: last.inset }
  @stops_floor_at(start, -1.0, @crossings.first_items(2 * neighbors))
    or @stops_floor_at(end, 1.0, @crossings.last_items(2 * neighbors))
}

// Returns how much of the strip is covered by dots or drips, which differ from what's beside them.
fn Strip.dottedness(self) -> F64 {
  var marks = 0.0
  for piece in @crossings.chunks(2 * neighbors) {
    for depth in 0..8 {
      colors = piece.map(crossing => crossing.colors[depth])
      ground = usual_color(colors) else continue
      marks += F64(colors.count(color => (color - ground).length() > 2.0 * paint_leeway))
    }
  }

  marks / (8.0 * F64(@crossings.size))
}

// Dots that reach the frame were taken for the floor's own drips, so the other sides have to tell.
fn Strip.is_dot_work(self, strips: [Strip]) -> Bool {
  own = @dottedness()
  2 * @crossings.count(crossing => crossing.is_at_frame) > @crossings.size
    and own > 0.1
    and strips.any(other => own > 3.0 * other.dottedness())
}

// Returns how far a shape's proportions are from the measurements, as a share.
fn mismatch(shape: [Point], canvas: Canvas) -> F64 {
  [a, b, c, d] = shape else return F64.infinity()
  ratio = ((b - a).length() + (c - d).length()) / ((d - a).length() + (c - b).length())
  (ratio * F64(canvas.height) / F64(canvas.width)).ln().abs()
}

// With no floor at all, a border looks just like a narrow floor all round. So it's taken for a
// border if the rough corners lean toward the photo's own, unless the measurements say otherwise.
fn fills_frame(image: Image, found: Corners, rough: Corners, canvas: Canvas, radius: F64) -> Bool {
  (width, height) = (F64(image.width), F64(image.height))
  var frame = List<Point>(), rough_distance = 0.0, found_distance = 0.0
  for at, corner in rough.in_order() {
    nearest = Point {
      x: if 2.0 * corner.x < width { 0.0 } else { width },
      y: if 2.0 * corner.y < height { 0.0 } else { height },
    }

    if frame.has(nearest) or (corner - nearest).length() > radius + blind_strip { return false }
    frame.push(nearest)
    rough_distance += (corner - nearest).length()
    found_distance += (found.in_order()[at] - nearest).length()
  }

  is_as_measured = 4.0 * max(mismatch(found.in_order(), canvas), 0.0005) < mismatch(frame, canvas)
  rough_distance < 0.6 * found_distance and not is_as_measured
}

pub fn side_without_floor(
  image: Image,
  outline: Outline,
  canvas: Canvas,
  traced: Edges,
  rough: Corners,
  radius: F64,
) -> Side? {
  strips = List.filled_by(4, at => Strip.new(image, outline, canvas, traced, Side.all[at], radius))
  for side in Side.all {
    strip = strips[Int(side)]
    if strip.stops_floor(strips[Int(side.previous())], strips[Int(side.next())])
        or strip.is_dot_work(strips) {
      return side
    }
  }

  if fills_frame(image, outline.corners, rough, canvas, radius) {
    most_moved_side(outline.corners, rough)
  } else {
    none
  }
}
