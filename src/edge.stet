// Traces one edge of the canvas: the outermost line that most walks have a step on. A row of dots
// or a painted border makes a line too, and often a stronger one, but it's farther in.
//
// A straight edge is a gentle arc in the photo, and an arc can be picked out from much more clutter
// than a line that's free to wander. So both are looked for, and the arc is used where it fits.

import ./arc { Arc }
import ./arc_search { outermost_arc, steps_on }
import ./beads { without_beads }
import ./chord { Chord, Place }
import ./color { usual_color }
import ./corridor { Corridor, least_sightings }
import ./dot_work { Dot, dots_among, with_rim }
import ./drips { without_drips }
import ./faint { bounds_shadow, could_hide_border, has_smooth_strip, pooled, read_faint_steps }
import ./fence { fence_inside, nearer_end }
import ./gaps { with_gaps_filled, with_long_pieces }
import ./geometry { Point }
import ./image { Image }
import ./joints { without_joints }
import ./median { median }
import ./reading { Reading, read_side }
import ./steps { Walk }
import ./stones { Measured, without_clutter, without_stones, without_strays }
import ./survey { Survey }
import ./trail { Sighting, best_trail, longest_piece, sightings_on }

// This many walks cross a few dots, but only a small part of a wave.
const dot_walks = 16

// An edge that's blurred over more than this share of the allowance can't be placed within it.
const max_blur = 0.7

fn measure(arc: Arc, sightings: [Sighting]) -> List<Measured> {
  sightings.map(seen => Measured { seen, miss: arc.miss(seen.place()) })
}

// The steps that could be on the edge, and the outermost arc through them.
type Candidates { walks: List<Walk>, outermost: Arc? }

fn candidates_in(corridor: Corridor, reading: Reading) -> Candidates {
  outermost = outermost_arc(corridor, reading.walks)
  guide = outermost else Arc { start: 0.0, end: 0.0, bulge: 0.0 }
  kept = without_joints(corridor, reading, guide)
  Candidates {
    outermost: if kept == reading.walks { outermost } else { outermost_arc(corridor, kept) },
    walks: kept,
  }
}

fn unbroken(corridor: Corridor, sightings: [Sighting]) -> [Sighting] {
  longest_piece(sightings, 2.0 * corridor.clearance)
}

// Returns the outermost trail whose ends are near the chord's, or nothing if none is long enough.
fn wavy_edge(corridor: Corridor, take rest: List<Sighting>) -> List<Sighting> {
  least = least_sightings(corridor.walk_count)
  var edge = List<Sighting>()
  loop {
    // Drips of paint can be strung together too, but only with a low score.
    found = best_trail(rest, corridor.spacing, seen => seen.kind.worth)
    if found.sightings.size < least or found.score < 0.75 * F64(least) { return edge }

    // A trail that leaps may have gone from one line to another, so it's judged by its main piece.
    own = without_stones(
      without_beads(found.sightings, corridor.scale()),
      max(5.0, corridor.spacing),
    )
    is_unbroken = unbroken(corridor, own).size >= least
    places = (if is_unbroken { unbroken(corridor, own) } else { own[..] }).map(seen => seen.place())
    arc = Arc.through(places) else return edge
    waviness = arc.median_miss(places) else return edge
    is_near = max(arc.start.abs(), arc.end.abs()) <= corridor.max_offset + 3.0 * waviness

    // Each pass takes sightings away, so the loop ends.
    rest.retain(seen => not places.has(seen.place()))
    if not is_near or not (is_unbroken or edge.is_empty()) { continue }
    edge =
      without_strays(measure(arc, own), max(corridor.tolerance, 2.5 * waviness), corridor.tolerance)
    if edge.size < least { return [] }

    // Only what's outside this trail could take its place.
    rest.retain(seen => match own.first_where(other => other.walk == seen.walk) {
      some(other) => seen.place().outward > other.place().outward
      none => arc.miss(seen.place()) > 0.0
    })
  }
}

// An arc that most of an edge keeps closely to. What's over `limit` pixels from it has left it.
// Soft dots can make an edge so ragged that a trail takes much of it for stones and beads.
type Course { arc: Arc, limit: F64, is_ragged: Bool }

fn Course.holds(self, seen: Sighting) -> Bool { @arc.miss(seen.place()).abs() <= @limit }

// Returns how far a line usually waves about an arc, once it's evened out over a few dots.
fn sway(arc: Arc, line: [Place]) -> F64? {
  misses = line.chunks(dot_walks).map(run => run.sum(place => arc.miss(place)) / F64(run.size))
  usual = try median(misses)
  median(misses.map(miss => (miss - usual).abs()))
}

// Returns none if the outermost arc is only a rough fit to a wave, or if a long piece of `wavy` is
// outside it, which makes it something that's painted. A ragged edge's arc is a rough fit too, but
// it's used if `wavy` has lost much of that edge.
fn straight_course(corridor: Corridor, candidates: Candidates, wavy: [Sighting]) -> Course? {
  var arc = try candidates.outermost
  places = steps_on(corridor, arc, candidates.walks)
  var scatter = try arc.median_miss(places)

  // Drips and loose threads pull the arc aside, so it's fitted again to the steps that are nearest.
  for _ in 0..2 {
    nearest = places.filter(place => arc.miss(place).abs() <= max(0.25, 2.5 * scatter))
    arc = try Arc.through(nearest)
    scatter = try arc.median_miss(places)
  }

  most = max(0.5, corridor.tolerance / 6.0)
  is_ragged = scatter > most
  is_wavy_whole = 4 * wavy.size >= 3 * places.size
  if is_ragged and (is_wavy_whole or (try sway(arc, places)) > most) { return none }
  outside = wavy.filter(seen => arc.miss(seen.place()) > corridor.tolerance / 2.0)
  if 4 * unbroken(corridor, outside).size >= 3 * least_sightings(corridor.walk_count) {
    return none
  }

  Course { arc, limit: max(0.25, 4.0 * scatter), is_ragged }
}

// Returns the edge that keeps to a course, with any bumps and dents, or none if no edge does.
fn edge_along(corridor: Corridor, course: Course, sightings: [Sighting]) -> List<Sighting>? {
  on_course = sightings.filter(seen => course.holds(seen))
  floor = try usual_color(on_course.map(seen => seen.step.outside))

  // The trail keeps to the course past cracks, but not along paint that runs on under a bump.
  found = best_trail(sightings, corridor.spacing, seen => {
    is_beside_floor = seen.kind is not :in_painting and seen.step.has_outside(floor)
    if is_beside_floor and course.holds(seen) { 2.0 * seen.kind.worth } else { seen.kind.worth }
  }).sightings

  if 2 * found.count(seen => course.holds(seen)) < found.size { return none }
  edge = without_clutter(measure(course.arc, found), course.limit, corridor.tolerance, on_course)
  smooth = without_beads(edge, corridor.scale())
  if course.is_ragged {
    edge.filter(seen => course.holds(seen) or smooth.has(seen))
  } else {
    smooth
  }
}

// A line that doesn't border the floor isn't an edge.
type Line { sightings: List<Sighting>, borders_floor: Bool }

fn Line.places(self) -> List<Place> { @sightings.map(seen => seen.place()) }

fn outermost_line(corridor: Corridor, candidates: Candidates) -> Line? {
  sightings = sightings_on(candidates.walks, corridor.clearance)
  wavy = wavy_edge(corridor, sightings)
  edge = match straight_course(corridor, candidates, wavy) {
    some(course) =>
      edge_along(corridor, course, sightings).map(own => with_long_pieces(own, wavy)) else wavy
    none => wavy
  }

  if edge.is_empty() { return none }

  // Few of a row of dots' steps border the floor. Many of an edge's do, even among drips of paint.
  borders_floor = 3 * edge.count(seen => seen.borders_floor) >= edge.size
  Line { sightings: with_gaps_filled(edge, sightings, corridor.spacing), borders_floor }
}

// Returns the edge of a border that single walks missed, if there's one outside any `bold` line
// that they found. `outermost` is their outermost arc.
fn faint_edge(corridor: Corridor, reading: Reading, bold: Line?, outermost: Arc?) -> List<Place>? {
  if not could_hide_border(reading) { return none }
  known: List<Place> = if bold is some(line) and line.borders_floor { line.places() } else { [] }
  quiet = pooled(reading, known, try (outermost else Arc.through(known)))
  found = try outermost_line(corridor, candidates_in(corridor, read_faint_steps(quiet, reading)))
  edge = found.places()
  if not found.borders_floor or bounds_shadow(reading.survey, edge) { return none }

  // Averaging blurs an edge's bumps, so a trace that already keeps to it is the better one.
  inside = known.count(place => {
    edge.any(
      other => other.along == place.along and other.outward > place.outward + corridor.tolerance
    )
  })

  if 16 * inside < known.size { none } else { edge }
}

// The true edge is within the radius, so there's floor to compare with just beyond that.
fn has_border_outside(corridor: Corridor, survey: Survey, edge: [Place]) -> Bool {
  nearer_end(edge) is some(end) and has_smooth_strip(survey, edge, corridor.radius + 2.0 - end)
}

// `rim` is the part of the edge that nothing but dots shows. One that's in doubt isn't cropped at.
type Finding { edge: List<Place>, rim: List<Place>, dots: List<Dot>, is_in_doubt: Bool }

fn find(corridor: Corridor, image: Image, chord: Chord, fence: Arc?) -> Finding? {
  survey = try Survey.new(
    image,
    chord,
    along => corridor.reach(along),
    overrun: corridor.radius,
    max_span: max_blur * corridor.allowance,
    fence: fence,
  )
  reading = read_side(survey)
  (solid, tips) = without_drips(image, chord, reading.walks)
  dots = dots_among(corridor, image, chord, tips)
  candidates = candidates_in(corridor, Reading { ..reading, walks: with_rim(solid, chord, dots) })
  bold = outermost_line(corridor, candidates)
  if faint_edge(corridor, reading, bold, candidates.outermost) is some(edge) {
    return Finding { is_in_doubt: has_border_outside(corridor, survey, edge), edge, rim: [], dots }
  }

  line = try bold
  rim = line.sightings.filter(seen => solid.get(seen.walk)?.has(seen.step) == false)
  Finding {
    edge: line.places(),
    rim: rim.map(seen => seen.place()),
    dots,
    is_in_doubt: not line.borders_floor or has_border_outside(corridor, survey, line.places()),
  }
}

// A line that's beyond the radius is the edge only if there's none within it. The first row of dots
// inside that line doesn't count, though with a fence they seem to be on the floor's color.
fn find_nearby(corridor: Corridor, image: Image, chord: Chord) -> Finding? {
  outermost = try find(corridor, image, chord, none)
  fence = fence_inside(outermost.edge, corridor.radius) else return outermost
  inner = find(corridor, image, chord, fence) else return outermost
  first_row = inner.rim.count(place => fence.miss(place) > -corridor.clearance)
  if 2 * first_row > inner.edge.size { outermost } else { inner }
}

// Points all along an edge, and on the dots near it whose ground is like the floor.
pub data Trace { points: List<Point>, dots: List<Point> }

// Traces the edge whose ends are within about `radius` pixels of the chord's, or returns none if
// there's no clear edge there. `allowance` is how many pixels it may be from the view's edge. The
// points may go on round its corners.
pub fn trace_edge(image: Image, chord: Chord, radius: F64, allowance: F64 = 0.0) -> Trace? {
  found = try find_nearby(Corridor.new(image, chord, radius, allowance), image, chord)
  if found.is_in_doubt { return none }
  Trace {
    points: found.edge.map(place => chord.point(place)),
    dots: found.dots.map(dot => chord.point(dot.step.place)),
  }
}
