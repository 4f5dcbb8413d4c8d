// Traces one edge of the canvas: the outermost line that most walks have a step on. A row of dots
// or a painted border makes a line too, and often a stronger one, but it's farther in.
//
// A straight edge is a gentle arc in the photo, and an arc can be picked out from much more clutter
// than a line that's free to wander. So both are looked for, and the arc is used where it fits.

import random
import ./arc { Arc }
import ./beads { Scale, without_beads }
import ./chord { Chord, Place, least_spacing }
import ./color { usual_color }
import ./dot_work { Dot, dots_among, usual_spacing, with_rim }
import ./drips { without_drips }
import ./faint { bounds_shadow, could_hide_border, has_smooth_strip, pooled, read_faint_steps }
import ./fence { fence_inside, nearer_end }
import ./gaps { with_gaps_filled, with_long_pieces }
import ./geometry { Point }
import ./image { Image }
import ./joints { Bounds, without_joints }
import ./lens { max_bowing }
import ./median { median }
import ./reading { Reading, read_side }
import ./steps { Step, Walk }
import ./stones { Measured, without_clutter, without_stones, without_strays }
import ./survey { Survey }
import ./trail { Sighting, best_trail, longest_piece, sightings_on }

// An edge has to be seen on this many walks, so a third of it can be hidden or too faint.
fn least_sightings(walk_count: Size) -> Size { walk_count * 3 / 5 }

// An arc is looked for on only this many of the walks, since that's slow.
const arc_walks = 64

// How near an arc a step has to be to count toward it, as a share of the edge's length.
const arc_tolerance = 0.003

// A strip that's wider than the gaps in dot work, as a share of the edge's length.
const clear_margin = 0.012

// This many walks cross a few dots, but only a small part of a wave.
const dot_walks = 16

// An edge that's blurred over more than this share of the allowance can't be placed within it.
const max_blur = 0.7

fn measure(arc: Arc, sightings: [Sighting]) -> List<Measured> {
  sightings.map(seen => Measured { seen, miss: arc.miss(seen.place()) })
}

// The arcs that could be the edge, how near one a step has to be, how much bare floor is expected
// outside it, how far apart the walks are, and how far the edge may be from the view's, all in
// pixels. `walk_count` is for the chord alone.
type Search {
  radius: F64,
  max_offset: F64,
  max_bulge: F64,
  tolerance: F64,
  clearance: F64,
  spacing: F64,
  allowance: F64,
  walk_count: Size,
}

fn Search.new(image: Image, chord: Chord, radius: F64, allowance: F64) -> Search {
  length = chord.length()
  tolerance = max(1.5, arc_tolerance * length)

  // A lens bows a line in proportion to its distance from the center, and to its length squared.
  center = Point { x: F64(image.width), y: F64(image.height) } / 2.0
  distance = ((center - chord.start).cross(chord.direction()).abs() + radius) / (1.0 - max_bowing)
  bulge = max_bowing * distance * length * length / (4.0 * center.dot(center))

  // The edge meets the chord's end at a slant, so it can pass a little farther off than its corner.
  max_offset = 1.25 * radius + tolerance
  clearance = max(8.0, clear_margin * length)
  walk_count = chord.walk_count()
  spacing = max(least_spacing, length / F64(walk_count))
  Search {
    radius,
    max_offset,
    max_bulge: bulge + 2.0 * tolerance,
    tolerance,
    clearance,
    spacing,
    allowance,
    walk_count,
  }
}

// Returns how far outward an edge could be.
fn Search.outermost(self, along: F64) -> F64 {
  Arc { start: @max_offset, end: @max_offset, bulge: @max_bulge }.outward(along)
}

// An edge has to be followed until it's plainly too far out.
fn Search.reach(self, along: F64) -> F64 { @outermost(along) + max(@clearance, 1.25 * @allowance) }

// Returns how far outward a strip of floor starts and ends. It's beyond any edge, or else it's what
// can be seen of the 15 pixels that a photographer leaves beside the frame.
fn Search.floor_strip(
  self,
  image: Image,
  chord: Chord,
  along: F64,
  least_width: F64,
) -> (F64, F64) {
  room = image.room(chord.point(Place { along, outward: 0.0 }), -chord.direction().turned())
  end = min(@reach(along), room - 3.0)
  (min(@outermost(along), end - least_width), end)
}

// Returns how many drips the floor has to each square pixel. A short strip can have few by chance,
// which would make the rest pass for dot work, so it's credited with four more.
fn Search.drip_density(self, image: Image, chord: Chord, tips: [Step]) -> F64 {
  // A floor with a sparse pattern mustn't seem bare because the strip falls between its rows.
  spacing = usual_spacing(tips, chord) else 0.0
  least_width = max(10.0, if spacing > 1.5 * @allowance { 1.2 * spacing } else { 0.0 })
  drips = tips.count(tip => {
    place = tip.place
    (start, end) = @floor_strip(image, chord, place.along, least_width)
    0.0 <= place.along <= 1.0 and start <= place.outward <= end
  })

  var width = 0.0
  for at in 0..16 {
    (start, end) = @floor_strip(image, chord, (F64(at) + 0.5) / 16.0, least_width)
    width += (end - start) / 16.0
  }

  F64(drips + 4) / (width * chord.length())
}

fn Search.allows(self, arc: Arc) -> Bool {
  max(arc.start.abs(), arc.end.abs()) <= @max_offset and arc.bulge.abs() <= @max_bulge
}

fn Search.step_on(self, arc: Arc, walk: Walk) -> Place? {
  for step in walk {
    if arc.miss(step.place).abs() <= @tolerance { return step.place }
  }

  none
}

fn Search.steps_on(self, arc: Arc, walks: [Walk]) -> List<Place> {
  walks.filter_map(walk => @step_on(arc, walk))
}

// A step in the middle of dot work has more steps just outside it, where an edge has bare floor.
fn Search.borders_floor(self, walk: Walk, place: Place) -> Bool {
  not walk.any(other => 0.0 < other.place.outward - place.outward <= @clearance)
}

// Each walk adds up to 1, by how near the arc its step is. Dots can be close enough together to put
// a step on any arc, so one that doesn't border the floor counts for less.
fn Search.score(self, arc: Arc, walks: [Walk]) -> F64 {
  var total = 0.0
  for walk in walks {
    place = @step_on(arc, walk) else continue
    nearness = 1.0 - (arc.miss(place) / @tolerance).powi(2) / 2.0
    total += if @borders_floor(walk, place) { nearness } else { nearness / 2.0 }
  }

  total
}

// Tries the arcs through the steps of three walks at a time, and refits the best to all its steps.
fn Search.best_arc(self, walks: [Walk]) -> Arc? {
  var rng = random.new(0)  // The seed is fixed, so that a photo always gives the same view.
  var best: Arc? = none, best_score = 0.0
  for _ in 0..64 {
    [first, second, third] = rng.sample(walks, 3) else return none
    for a in first {
      for b in second {
        for c in third {
          arc = Arc.through([a.place, b.place, c.place]) else continue
          if not @allows(arc) { continue }
          score = @score(arc, walks)
          if score > best_score { (best, best_score) = (arc, score) }
        }
      }
    }
  }

  var arc = try best
  for _ in 0..4 { arc = try Arc.through(@steps_on(arc, walks)) }
  is_seen = @steps_on(arc, walks).size >= least_sightings(walks.size)
  if @allows(arc) and is_seen { arc } else { none }
}

// Returns the steps that are left if the arc, and all that's inside it, is taken away.
fn Search.steps_outside(self, arc: Arc, walks: [Walk]) -> List<Walk> {
  walks.map(walk => walk.filter(step => arc.miss(step.place) > @tolerance))
}

fn Search.outermost_arc(self, walks: [Walk]) -> Arc? {
  extra = (walks.size - @walk_count) / 2
  var chosen = List<Walk>()
  for share in 0..arc_walks {
    chosen.push(try walks.get(extra + (2 * share + 1) * @walk_count / (2 * arc_walks)))
  }

  var arc = try @best_arc(chosen)
  var rest = @steps_outside(arc, chosen)
  while @best_arc(rest) is some(outer) {
    arc = outer
    rest = @steps_outside(arc, rest)  // Each pass takes steps away, so the loop ends.
  }

  arc
}

// The steps that could be on the edge, and the outermost arc through them.
type Candidates { walks: List<Walk>, outermost: Arc? }

fn Search.candidates(self, reading: Reading) -> Candidates {
  outermost = @outermost_arc(reading.walks)
  kept = without_joints(reading, Bounds {
    guide: outermost else Arc { start: 0.0, end: 0.0, bulge: 0.0 },
    radius: @radius,
    max_offset: @max_offset,
    tolerance: @tolerance,
    clearance: @clearance,
  })

  Candidates {
    outermost: if kept == reading.walks { outermost } else { @outermost_arc(kept) },
    walks: kept,
  }
}

fn Search.scale(self) -> Scale { Scale { spacing: @spacing, allowance: @allowance } }

fn Search.unbroken(self, sightings: [Sighting]) -> [Sighting] {
  longest_piece(sightings, 2.0 * @clearance)
}

// Returns the outermost trail whose ends are near the chord's, or nothing if none is long enough.
fn Search.wavy_edge(self, take rest: List<Sighting>) -> List<Sighting> {
  least = least_sightings(@walk_count)
  var edge = List<Sighting>()
  loop {
    // Drips of paint can be strung together too, but only with a low score.
    found = best_trail(rest, @spacing, seen => seen.kind.worth)
    if found.sightings.size < least or found.score < 0.75 * F64(least) { return edge }

    // A trail that leaps may have gone from one line to another, so it's judged by its main piece.
    own = without_stones(without_beads(found.sightings, @scale()), max(5.0, @spacing))
    is_unbroken = @unbroken(own).size >= least
    places = (if is_unbroken { @unbroken(own) } else { own[..] }).map(seen => seen.place())
    arc = Arc.through(places) else return edge
    waviness = arc.median_miss(places) else return edge
    is_near = max(arc.start.abs(), arc.end.abs()) <= @max_offset + 3.0 * waviness

    // Each pass takes sightings away, so the loop ends.
    rest.retain(seen => not places.has(seen.place()))
    if not is_near or not (is_unbroken or edge.is_empty()) { continue }
    edge = without_strays(measure(arc, own), max(@tolerance, 2.5 * waviness), @tolerance)
    if edge.size < least { return [] }

    // Only what's outside this trail could take its place.
    rest.retain(seen => match own.first_where(other => other.walk == seen.walk) {
      some(other) => seen.place().outward > other.place().outward
      none => arc.miss(seen.place()) > 0.0
    })
  }
}

// An arc that most of an edge keeps closely to. What's over `limit` pixels from it has left it.
// Soft dots can make an edge so ragged that a trail takes much of it for stones and beads.
type Course { arc: Arc, limit: F64, is_ragged: Bool }

fn Course.holds(self, seen: Sighting) -> Bool { @arc.miss(seen.place()).abs() <= @limit }

// Returns how far a line usually waves about an arc, once it's evened out over a few dots.
fn sway(arc: Arc, line: [Place]) -> F64? {
  misses = line.chunks(dot_walks).map(run => run.sum(place => arc.miss(place)) / F64(run.size))
  usual = try median(misses)
  median(misses.map(miss => (miss - usual).abs()))
}

// Returns none if the outermost arc is only a rough fit to a wave, or if a long piece of `wavy` is
// outside it, which makes it something that's painted. A ragged edge's arc is a rough fit too, but
// it's used if `wavy` has lost much of that edge.
fn Search.straight_course(self, candidates: Candidates, wavy: [Sighting]) -> Course? {
  var arc = try candidates.outermost
  places = @steps_on(arc, candidates.walks)
  var scatter = try arc.median_miss(places)

  // Drips and loose threads pull the arc aside, so it's fitted again to the steps that are nearest.
  for _ in 0..2 {
    nearest = places.filter(place => arc.miss(place).abs() <= max(0.25, 2.5 * scatter))
    arc = try Arc.through(nearest)
    scatter = try arc.median_miss(places)
  }

  most = max(0.5, @tolerance / 6.0)
  is_ragged = scatter > most
  is_wavy_whole = 4 * wavy.size >= 3 * places.size
  if is_ragged and (is_wavy_whole or (try sway(arc, places)) > most) { return none }
  outside = wavy.filter(seen => arc.miss(seen.place()) > @tolerance / 2.0)
  if 4 * @unbroken(outside).size >= 3 * least_sightings(@walk_count) { return none }
  Course { arc, limit: max(0.25, 4.0 * scatter), is_ragged }
}

// Returns the edge that keeps to a course, with any bumps and dents, or none if no edge does.
fn Search.edge_along(self, course: Course, sightings: [Sighting]) -> List<Sighting>? {
  on_course = sightings.filter(seen => course.holds(seen))
  floor = try usual_color(on_course.map(seen => seen.step.outside))

  // The trail keeps to the course past cracks, but not along paint that runs on under a bump.
  found = best_trail(sightings, @spacing, seen => {
    is_beside_floor = seen.kind is not :in_painting and seen.step.has_outside(floor)
    if is_beside_floor and course.holds(seen) { 2.0 * seen.kind.worth } else { seen.kind.worth }
  }).sightings

  if 2 * found.count(seen => course.holds(seen)) < found.size { return none }
  edge = without_clutter(measure(course.arc, found), course.limit, @tolerance, on_course)
  smooth = without_beads(edge, @scale())
  if course.is_ragged {
    edge.filter(seen => course.holds(seen) or smooth.has(seen))
  } else {
    smooth
  }
}

// A line that doesn't border the floor isn't an edge.
type Line { sightings: List<Sighting>, borders_floor: Bool }

fn Line.places(self) -> List<Place> { @sightings.map(seen => seen.place()) }

fn Search.outermost_line(self, candidates: Candidates) -> Line? {
  sightings = sightings_on(candidates.walks, @clearance)
  wavy = @wavy_edge(sightings)
  edge = match @straight_course(candidates, wavy) {
    some(course) => @edge_along(course, sightings).map(own => with_long_pieces(own, wavy)) else wavy
    none => wavy
  }

  if edge.is_empty() { return none }

  // Few of a row of dots' steps border the floor. Many of an edge's do, even among drips of paint.
  borders_floor = 3 * edge.count(seen => seen.borders_floor) >= edge.size
  Line { sightings: with_gaps_filled(edge, sightings, @spacing), borders_floor }
}

// Returns the edge of a border that single walks missed, if there's one outside any `bold` line
// that they found. `outermost` is their outermost arc.
fn Search.faint_edge(self, reading: Reading, bold: Line?, outermost: Arc?) -> List<Place>? {
  if not could_hide_border(reading) { return none }
  known: List<Place> = if bold is some(line) and line.borders_floor { line.places() } else { [] }
  quiet = pooled(reading, known, try (outermost else Arc.through(known)))
  found = try @outermost_line(@candidates(read_faint_steps(quiet, reading)))
  edge = found.places()
  if not found.borders_floor or bounds_shadow(reading.survey, edge) { return none }

  // Averaging blurs an edge's bumps, so a trace that already keeps to it is the better one.
  inside = known.count(place => {
    edge.any(other => other.along == place.along and other.outward > place.outward + @tolerance)
  })

  if 16 * inside < known.size { none } else { edge }
}

// The true edge is within the radius, so there's floor to compare with just beyond that.
fn Search.has_border_outside(self, survey: Survey, edge: [Place]) -> Bool {
  nearer_end(edge) is some(end) and has_smooth_strip(survey, edge, @radius + 2.0 - end)
}

// `rim` is the part of the edge that nothing but dots shows. One that's in doubt isn't cropped at.
type Finding { edge: List<Place>, rim: List<Place>, dots: List<Dot>, is_in_doubt: Bool }

fn Search.find(self, image: Image, chord: Chord, fence: Arc?) -> Finding? {
  survey = try Survey.new(
    image,
    chord,
    along => @reach(along),
    overrun: @radius,
    max_span: max_blur * @allowance,
    fence: fence,
  )
  reading = read_side(survey)
  (solid, tips) = without_drips(image, chord, reading.walks)
  dots = dots_among(tips, chord, @drip_density(image, chord, tips))
  candidates = @candidates(Reading { ..reading, walks: with_rim(solid, chord, dots) })
  bold = @outermost_line(candidates)
  if @faint_edge(reading, bold, candidates.outermost) is some(edge) {
    return Finding { is_in_doubt: @has_border_outside(survey, edge), edge, rim: [], dots }
  }

  line = try bold
  rim = line.sightings.filter(seen => solid.get(seen.walk)?.has(seen.step) == false)
  Finding {
    edge: line.places(),
    rim: rim.map(seen => seen.place()),
    dots,
    is_in_doubt: not line.borders_floor or @has_border_outside(survey, line.places()),
  }
}

// A line that's beyond the radius is the edge only if there's none within it. The first row of dots
// inside that line doesn't count, though with a fence they seem to be on the floor's color.
fn Search.find_nearby(self, image: Image, chord: Chord) -> Finding? {
  outermost = try @find(image, chord, none)
  fence = fence_inside(outermost.edge, @radius) else return outermost
  inner = @find(image, chord, fence) else return outermost
  first_row = inner.rim.count(place => fence.miss(place) > -@clearance)
  if 2 * first_row > inner.edge.size { outermost } else { inner }
}

// Points all along an edge, and on the dots near it whose ground is like the floor.
pub data Trace { points: List<Point>, dots: List<Point> }

// Traces the edge whose ends are within about `radius` pixels of the chord's, or returns none if
// there's no clear edge there. `allowance` is how many pixels it may be from the view's edge. The
// points may go on round its corners.
pub fn trace_edge(image: Image, chord: Chord, radius: F64, allowance: F64 = 0.0) -> Trace? {
  found = try Search.new(image, chord, radius, allowance).find_nearby(image, chord)
  if found.is_in_doubt { return none }
  Trace {
    points: found.edge.map(place => chord.point(place)),
    dots: found.dots.map(dot => chord.point(dot.step.place)),
  }
}
