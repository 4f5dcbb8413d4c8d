// Follows an edge into the gaps in its trace. A drip can make the canvas beyond it look like a
// stone, and what's left out isn't measured against the 1%. But a stone makes a corner with the
// edge, so whatever runs on smoothly for some way is canvas.

import ./chord { Place }
import ./median { median }
import ./stones { long_stretch }
import ./trail { Sighting }

// A run has to have this many sightings, so that it isn't a chance line through a stone or a crack.
const least_run = 10

// A run can pass under something that hides it from this many walks.
const max_hidden = 10

// A run's direction is taken from this many of its last sightings.
const recent_count = 7

// Returns how far outward an edge would be, if it went straight on. Medians keep a small drip among
// the places from turning it aside.
fn straight_on(places: [Place], along: F64) -> F64? {
  var slopes = List<F64>()
  for at, to in places {
    for from in places[..at] {
      slopes.push((to.outward - from.outward) / (to.along - from.along))
    }
  }

  slope = try median(slopes)
  median(places.last_items(3).map(place => place.outward + slope * (along - place.along)))
}

// Returns the sighting on one walk that carries on from `run`, if any does.
fn next_in_run(run: [Sighting], on_walk: [Sighting], spacing: F64) -> Sighting? {
  recent = run.last_items(recent_count).map(seen => seen.place())
  any_step = try on_walk.first()
  distance = (any_step.walk - (try run.last()).walk).abs()
  if distance > max_hidden { return none }

  expected = try straight_on(recent, any_step.place().along)
  nearest = try on_walk
    .filter(seen => seen.kind is not :in_painting)
    .min_by(seen => (seen.place().outward - expected).abs())
  is_near = (nearest.place().outward - expected).abs() <= 0.3 * spacing * F64(distance).sqrt()
  if is_near { nearest } else { none }
}

// `edge` and `sightings` are in the same order, which may be either way along the side.
fn carried_on(edge: [Sighting], sightings: [Sighting], spacing: F64) -> List<Sighting> {
  var kept = List<Sighting>(), run = List<Sighting>(), found = List<Sighting>()
  for on_walk in sightings.chunks_by(seen => seen.walk) {
    if edge.first_where(seen => on_walk.first()?.walk == seen.walk) is some(traced) {
      if found.size >= least_run { kept.extend(found) }
      kept.push(traced)
      found.clear()

      // The last two before a gap may already be on what caused it.
      run = copy kept[..max(0, kept.size - 2)].last_items(recent_count)
    } else if next_in_run(run, on_walk, spacing) is some(next) {
      run.push(next)
      found.push(next)
    }
  }

  if found.size >= least_run { kept.extend(found) }
  kept
}

// `edge` is some of `sightings`, whose walks are `spacing` pixels apart.
pub fn with_gaps_filled(edge: [Sighting], sightings: [Sighting], spacing: F64) -> List<Sighting> {
  forward = carried_on(edge, sightings, spacing)
  carried_on(forward.reversed(), sightings.reversed(), spacing).reversed()
}

// Adds to `edge` each long piece of `other` that it has left out. Both are traces of one side.
pub fn with_long_pieces(edge: [Sighting], other: [Sighting]) -> List<Sighting> {
  var joined = copy edge
  for piece in other.split_where(seen => edge.any(own => own.walk == seen.walk)) {
    if piece.size >= long_stretch { joined.extend(piece) }
  }

  joined.sorted_by(seen => seen.walk)
}
