// Follows an edge that keeps to an arc, as a straight one does in a photo.

import ./arc { Arc }
import ./arc_search { steps_on }
import ./beads { without_beads }
import ./chord { Place }
import ./color { usual_color }
import ./corridor { Corridor, least_sightings }
import ./median { median }
import ./steps { Walk }
import ./stones { measure, without_clutter }
import ./trail { Sighting, best_trail }
import ./wavy { unbroken }

// This many walks cross a few dots, but only a small part of a wave.
const dot_walks = 16

// How an edge keeps to its arc. Soft dots make a straight edge `ragged`, and a wave fits `loosely`.
type Fit = closely | ragged | loosely

// Returns the edge along `arc`, with any bumps and dents, or none if the `wavy` trace of the same
// `sightings` is the better one. They're the steps of `walks`.
pub fn straight_edge(
  corridor: Corridor,
  arc: Arc,
  walks: [Walk],
  sightings: [Sighting],
  wavy: [Sighting],
) -> List<Sighting>? {
  course = try Course.new(corridor, arc, walks)
  if course.is_painted_inside(wavy) { return none }
  match course.fit(wavy) {
    :closely => without_beads(try course.follow(sightings), corridor.scale())
    :ragged => {
      // The dots themselves pass for beads, so only what has left the course is taken out.
      edge = try course.follow(sightings)
      smooth = without_beads(edge, corridor.scale())
      edge.filter(seen => course.holds(seen) or smooth.has(seen))
    }
    :loosely => none
  }
}

// An arc, and the steps at `places` that it was fitted to, which are usually `scatter` pixels off
// it.
type Course { corridor: Corridor, arc: Arc, places: List<Place>, scatter: F64 }

fn Course.new(corridor: Corridor, rough: Arc, walks: [Walk]) -> Course? {
  places = steps_on(corridor, rough, walks)
  var arc = rough, scatter = try rough.median_miss(places)

  // Drips and loose threads pull the arc aside, so it's fitted again to the steps that are nearest.
  for _ in 0..2 {
    nearest = places.filter(place => arc.miss(place).abs() <= max(0.25, 2.5 * scatter))
    arc = try Arc.through(nearest)
    scatter = try arc.median_miss(places)
  }

  Course { corridor, arc, places, scatter }
}

// What's more than this many pixels from the arc has left the course.
fn Course.limit(self) -> F64 { max(0.25, 4.0 * @scatter) }

fn Course.holds(self, seen: Sighting) -> Bool { @arc.miss(seen.place()).abs() <= @limit() }

// If a long piece of a wavy edge is outside the arc, the arc is something that's painted.
fn Course.is_painted_inside(self, wavy: [Sighting]) -> Bool {
  outside = wavy.filter(seen => @arc.miss(seen.place()) > @corridor.tolerance / 2.0)
  4 * unbroken(@corridor, outside).size >= 3 * least_sightings(@corridor.walk_count)
}

// A ragged edge is as scattered as a wave. But it's straight once it's evened out, and the `wavy`
// trace has lost much of it, as stones and beads.
fn Course.fit(self, wavy: [Sighting]) -> Fit {
  max_scatter = max(0.5, @corridor.tolerance / 6.0)
  if @scatter <= max_scatter { return :closely }
  is_wavy_broken = 4 * wavy.size < 3 * @places.size
  if is_wavy_broken and @sway() is some(sway) and sway <= max_scatter { :ragged } else { :loosely }
}

// Returns how far the steps usually wave about the arc, once they're evened out over a few dots.
fn Course.sway(self) -> F64? {
  misses = @places.chunks(dot_walks).map(run => run.sum(place => @arc.miss(place)) / F64(run.size))
  usual = try median(misses)
  median(misses.map(miss => (miss - usual).abs()))
}

// Returns the trail that keeps to the course, without its stones and cracks, or none if none does.
fn Course.follow(self, sightings: [Sighting]) -> List<Sighting>? {
  on_course = sightings.filter(seen => @holds(seen))
  floor = try usual_color(on_course.map(seen => seen.step.outside))

  // The trail keeps to the course past cracks, but not along paint that runs on under a bump.
  found = best_trail(sightings, @corridor.spacing, seen => {
    is_beside_floor = seen.kind is not :in_painting and seen.step.has_outside(floor)
    if is_beside_floor and @holds(seen) { 2.0 * seen.kind.worth } else { seen.kind.worth }
  }).sightings

  if 2 * found.count(seen => @holds(seen)) < found.size { return none }
  without_clutter(measure(@arc, found), @limit(), @corridor.tolerance, on_course)
}
