// Traces one edge of the canvas, which is the outermost line near the chord between its rough
// corners.

import ./arc { Arc }
import ./chord { Chord, Place }
import ./corridor { Corridor }
import ./dot_work { Dot, dots_among, with_rim }
import ./drips { without_drips }
import ./faint { bounds_shadow, could_hide_border, has_smooth_strip, pooled, read_faint_steps }
import ./fence { fence_inside, nearer_end }
import ./geometry { Point }
import ./image { Image }
import ./line { Candidates, Line, outermost_line }
import ./reading { Reading, read_side }
import ./survey { Survey }

// An edge that's blurred over more than this share of the allowance can't be placed within it.
const max_blur = 0.7

// Returns the edge of a border that single walks missed, if there's one outside any `bold` line
// that they found. `outermost` is their outermost arc.
fn faint_edge(corridor: Corridor, reading: Reading, bold: Line?, outermost: Arc?) -> List<Place>? {
  if not could_hide_border(reading) { return none }
  known: List<Place> = if bold is some(line) and line.borders_floor { line.places() } else { [] }
  quiet = pooled(reading, known, try (outermost else Arc.through(known)))
  found = try outermost_line(corridor, Candidates.new(corridor, read_faint_steps(quiet, reading)))
  edge = found.places()
  if not found.borders_floor or bounds_shadow(reading.survey, edge) { return none }

  // Averaging blurs an edge's bumps, so a trace that already keeps to it is the better one.
  inside = known.count(place => {
    edge.any(
      other => other.along == place.along and other.outward > place.outward + corridor.tolerance
    )
  })

  if 16 * inside < known.size { none } else { edge }
}

// The true edge is within the radius, so there's floor to compare with just beyond that.
fn has_border_outside(corridor: Corridor, survey: Survey, edge: [Place]) -> Bool {
  nearer_end(edge) is some(end) and has_smooth_strip(survey, edge, corridor.radius + 2.0 - end)
}

// `rim` is the part of the edge that nothing but dots shows. One that's in doubt isn't cropped at.
type Finding { edge: List<Place>, rim: List<Place>, dots: List<Dot>, is_in_doubt: Bool }

fn find(corridor: Corridor, image: Image, chord: Chord, fence: Arc?) -> Finding? {
  survey = try Survey.new(
    image,
    chord,
    along => corridor.reach(along),
    overrun: corridor.radius,
    max_span: max_blur * corridor.allowance,
    fence: fence,
  )
  reading = read_side(survey)
  (solid, tips) = without_drips(image, chord, reading.walks)
  dots = dots_among(corridor, image, chord, tips)
  candidates = Candidates.new(corridor, Reading { ..reading, walks: with_rim(solid, chord, dots) })
  bold = outermost_line(corridor, candidates)
  if faint_edge(corridor, reading, bold, candidates.outermost) is some(edge) {
    return Finding { is_in_doubt: has_border_outside(corridor, survey, edge), edge, rim: [], dots }
  }

  line = try bold
  rim = line.sightings.filter(seen => solid.get(seen.walk)?.has(seen.step) == false)
  Finding {
    edge: line.places(),
    rim: rim.map(seen => seen.place()),
    dots,
    is_in_doubt: not line.borders_floor or has_border_outside(corridor, survey, line.places()),
  }
}

// A line that's beyond the radius is the edge only if there's none within it. The first row of dots
// inside that line doesn't count, though with a fence they seem to be on the floor's color.
fn find_nearby(corridor: Corridor, image: Image, chord: Chord) -> Finding? {
  outermost = try find(corridor, image, chord, none)
  fence = fence_inside(outermost.edge, corridor.radius) else return outermost
  inner = find(corridor, image, chord, fence) else return outermost
  first_row = inner.rim.count(place => fence.miss(place) > -corridor.clearance)
  if 2 * first_row > inner.edge.size { outermost } else { inner }
}

// Points all along an edge, and on the dots near it whose ground is like the floor.
pub data Trace { points: List<Point>, dots: List<Point> }

// Traces the edge whose ends are within about `radius` pixels of the chord's, or returns none if
// there's no clear edge there. `allowance` is how many pixels it may be from the view's edge. The
// points may go on round its corners.
pub fn trace_edge(image: Image, chord: Chord, radius: F64, allowance: F64 = 0.0) -> Trace? {
  found = try find_nearby(Corridor.new(image, chord, radius, allowance), image, chord)
  if found.is_in_doubt { return none }
  Trace {
    points: found.edge.map(place => chord.point(place)),
    dots: found.dots.map(dot => chord.point(dot.step.place)),
  }
}
