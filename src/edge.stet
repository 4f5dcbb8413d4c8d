// Traces one edge of the canvas, which is the outermost line near the chord between its rough
// corners.

import ./arc { Arc }
import ./chord { Chord, Place }
import ./corridor { Corridor }
import ./dot_work { Dot, dots_among, with_rim }
import ./drips { without_drips }
import ./faint { faint_edge, has_border_outside }
import ./fence { fence_inside, is_first_row }
import ./geometry { Point }
import ./image { Image }
import ./line { Candidates, outermost_line }
import ./reading { Reading, read_side }
import ./survey { Survey }

// An edge that's blurred over more than this share of the allowance can't be placed within it.
const max_blur = 0.7

// Points all along an edge, and on the dots near it whose ground is like the floor.
pub data Trace { points: List<Point>, dots: List<Point> }

// Traces the edge whose ends are within about `radius` pixels of the chord's, or returns none if
// there's no clear edge there. `allowance` is how many pixels it may be from the view's edge. The
// points may go on round its corners.
pub fn trace_edge(image: Image, chord: Chord, radius: F64, allowance: F64 = 0.0) -> Trace? {
  found = try find_nearby(Corridor.new(image, chord, radius, allowance), image, chord)
  if found.is_in_doubt { return none }
  Trace {
    points: found.edge.map(place => chord.point(place)),
    dots: found.dots.map(dot => chord.point(dot.step.place)),
  }
}

// `rim` is the part of the edge that nothing but dots shows. One that's in doubt isn't cropped at.
type Finding { edge: List<Place>, rim: List<Place>, dots: List<Dot>, is_in_doubt: Bool }

// A line that's beyond the radius is the edge only if there's none within it.
fn find_nearby(corridor: Corridor, image: Image, chord: Chord) -> Finding? {
  outermost = try find(corridor, image, chord, none)
  fence = fence_inside(outermost.edge, corridor.radius) else return outermost
  inner = find(corridor, image, chord, fence) else return outermost
  if is_first_row(fence, inner.edge, inner.rim, corridor.clearance) { outermost } else { inner }
}

// Returns the outermost line that's inside any fence.
fn find(corridor: Corridor, image: Image, chord: Chord, fence: Arc?) -> Finding? {
  survey = try Survey.new(
    image,
    chord,
    along => corridor.reach(along),
    overrun: corridor.radius,
    max_span: max_blur * corridor.allowance,
    fence: fence,
  )

  // Shadows, a JPEG's marks, drips and joints are taken out, and dot work is given a rim.
  reading = read_side(survey)
  (solid, tips) = without_drips(image, chord, reading.walks)
  dots = dots_among(corridor, image, chord, tips)
  candidates = Candidates.new(corridor, Reading { ..reading, walks: with_rim(solid, chord, dots) })

  // The line that single walks show is the edge, unless there's a faint border outside it.
  bold = outermost_line(corridor, candidates)
  if faint_edge(corridor, reading, bold, candidates.outermost) is some(edge) {
    is_in_doubt = has_border_outside(survey, edge, corridor.radius)
    return Finding { edge, rim: [], dots, is_in_doubt }
  }

  line = try bold
  rim = line.sightings.filter(seen => solid.get(seen.walk)?.has(seen.step) == false)
  Finding {
    edge: line.places(),
    rim: rim.map(seen => seen.place()),
    dots,
    is_in_doubt: not line.borders_floor
      or has_border_outside(survey, line.places(), corridor.radius),
  }
}
