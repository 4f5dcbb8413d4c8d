// Turns rough corners into an outline. The four edges are traced, lines are fitted to them, and the
// shot is refused if those might not be the canvas's.

import parallel
import ./chord { Chord }
import ./crop { Crop, max_share }
import ./drift
import ./edge { trace_edge }
import ./frame
import ./geometry { Corners, Point }
import ./image { Image }
import ./lens { max_bowing }
import ./outline { Edges, Outline }
import ./refusal { Refusal, Side }
import ./sizing { Canvas }
import ./untraced

pub fn refine(image: Image, rough: Corners, canvas: Canvas, radius: F64, bowing: F64?) -> Outline
    fails Refusal {
  require canvas.width >= 1
  claim if fails { fails :edge_not_found(_) }
  claim if succeeds { result.corners.winding() is :clockwise }
  claim if succeeds and bowing is some(given) { identical(result.bowing, given) }
  claim if succeeds {
    trace_edges(image, rough, radius) returns traced
      and Crop.new(image, result, canvas).is_within_one_percent(traced.edges)
  }

  claim if succeeds {
    drift.are_near(result.corners, rough, drift.max_drift(rough, radius))
  }

  Tracing { edges, dots } = trace_edges(image, rough, radius)
  outline = fit_within_one_percent(image, edges, rough, canvas, bowing)

  // This comes first, since a side with no floor can leave a gap in its neighbor's trace.
  if frame.side_without_floor(image, outline, canvas, edges, rough, radius) is some(side) {
    fail :edge_not_found(side)
  }

  if untraced.straying_side(image, outline, canvas, edges, dots) is some(side) {
    fail :edge_not_found(side)
  }

  if drift.drifted_side(outline.corners, rough, drift.max_drift(rough, radius)) is some(side) {
    fail :edge_not_found(side)
  }

  outline
}

fn fit_within_one_percent(
  image: Image,
  traced: Edges,
  rough: Corners,
  canvas: Canvas,
  bowing: F64?,
) -> Outline fails Refusal {
  require canvas.width >= 1
  claim if succeeds { result.corners.winding() is :clockwise }
  claim if succeeds and bowing is some(given) { identical(result.bowing, given) }
  claim if succeeds {
    Crop.new(image, result, canvas).is_within_one_percent(traced)
  }

  var edges = traced, outline = fit(image, traced, rough, bowing)

  // Points from past the corners pull the first fit aside, so it takes two passes to find them all.
  for _ in 0..2 {
    edges = Crop.new(image, outline, canvas).between_corners(traced)
    if Side.all.first_where(side => edges.on(side).size < 2) is some(side) {
      fail :edge_not_found(side)
    }

    outline = fit(image, edges, rough, bowing)
  }

  side = Crop.new(image, outline, canvas).straying_side(traced) else return outline
  if bowing is not none { fail :edge_not_found(side) }

  // Waves on some sides can pass for bowing, and correcting that bends the others too far.
  for share in [0.75, 1.25, 0.5, 0.25, 0.0] {
    if (share * outline.bowing).abs() > max_bowing { continue }
    other = Outline.with_bowing(edges, image.width, image.height, share * outline.bowing)
    is_clockwise = other.corners.winding() is :clockwise
    if is_clockwise and Crop.new(image, other, canvas).straying_side(traced) is none {
      return other
    }
  }

  fail :edge_not_found(side)
}

fn fit(image: Image, edges: Edges, rough: Corners, bowing: F64?) -> Outline fails Refusal {
  outline = match bowing {
    some(given) => Outline.with_bowing(edges, image.width, image.height, given)
    none => Outline.fit(edges, image.width, image.height)
  }

  if outline.corners.winding() is not :clockwise {
    fail :edge_not_found(drift.most_moved_side(outline.corners, rough))
  }

  outline
}

// `dots` are the dots near any of the edges whose ground is like the floor.
pub data Tracing { edges: Edges, dots: List<Point> }

pub fn trace_edges(image: Image, rough: Corners, radius: F64) -> Tracing fails Refusal {
  chords = [
    Chord { start: rough.top_left, end: rough.top_right },
    Chord { start: rough.top_right, end: rough.bottom_right },
    Chord { start: rough.bottom_right, end: rough.bottom_left },
    Chord { start: rough.bottom_left, end: rough.top_left },
  ]

  // Even a short side may stray by a share of the longest.
  allowance = max_share * rough.longest_side()

  traced = parallel.map(chords, chord => trace_edge(image, chord, radius, allowance))
  top = traced[0] else fail :edge_not_found(:top)
  right = traced[1] else fail :edge_not_found(:right)
  bottom = traced[2] else fail :edge_not_found(:bottom)
  left = traced[3] else fail :edge_not_found(:left)
  Tracing {
    edges: Edges { top: top.points, right: right.points, bottom: bottom.points, left: left.points },
    dots: top.dots + right.dots + bottom.dots + left.dots,
  }
}
