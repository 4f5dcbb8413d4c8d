// Takes the drips that touch an edge out of its trail. They can have the edge's own colors, so
// they're known by their shape: a bead is small, and stands out at once from a smooth edge.

import ./arc { Arc }
import ./trail { Sighting }

// The edge under a bead is judged from this many sightings beside it.
const flank_size = 10

// Dots that an edge cuts through can move its steps by almost this many pixels.
const least_height = 3.3

// How far apart the walks are, and how far an edge may be from the view's, both in pixels.
pub data Scale { spacing: F64, allowance: F64 }

// What's higher than the allowance could be a tab that mustn't be cut off, unless it's too narrow.
fn Scale.max_height(self, width: F64) -> F64 {
  if width <= 2.0 * @allowance { 1.5 * @allowance } else { @allowance }
}

fn Scale.width(self, first: Sighting, last: Sighting) -> F64 {
  F64(last.walk - first.walk) * @spacing
}

// The edge near a bead, and how many pixels outside it a step has to be to stand out.
type Base { arc: Arc, limit: F64 }

// Two of the sightings may be on a dot or on another drip.
fn Base.new(flanks: [Sighting], scale: Scale) -> Base? {
  places = flanks.map(seen => seen.place())
  rough = try Arc.through(places)
  nearest = places.sorted_by(place => rough.miss(place).abs())
  fitted = nearest.first_items(flank_size - 2)
  arc = try Arc.through(fitted)
  scatter = arc.miss(try fitted.max_by(place => arc.miss(place).abs())).abs()
  Base { arc, limit: max(0.1 * scale.allowance, 3.0 * scatter) }
}

fn Base.stands_out(self, seen: Sighting) -> Bool { @arc.miss(seen.place()) > @limit }

fn Base.is_foot(self, beside: Sighting, seen: Sighting) -> Bool {
  @stands_out(seen) and @arc.miss(seen.place()) - @arc.miss(beside.place()) > @limit
}

// Returns the edge under `stretch`, if that's a bead or a row of them.
fn base_of(before: [Sighting], stretch: [Sighting], after: [Sighting], scale: Scale) -> Base? {
  (first, last) = (try stretch.first(), try stretch.last())
  (previous, next) = (try before.last(), try after.first())

  // Near a corner one flank is short, and the other makes up for it.
  ahead = after.first_items(max(flank_size / 2, flank_size - before.size))
  flanks = before.last_items(flank_size - ahead.size) + ahead
  if flanks.size < flank_size { return none }

  base = try Base.new(flanks, scale)
  heights = stretch.map(seen => base.arc.miss(seen.place()))
  max_height = scale.max_height(scale.width(first, last))
  is_bead = base.is_foot(previous, first)
    and base.is_foot(next, last)
    and heights.all(height => -base.limit < height <= max_height)
    and heights.any(height => height > max(least_height, 0.2 * scale.allowance))
  if is_bead { base } else { none }
}

// Returns the longest row of beads that `rest` starts with, by its size, and the edge under it.
fn first_beads(before: [Sighting], rest: [Sighting], scale: Scale) -> (Int, Base)? {
  var longest: (Int, Base)? = none
  for at, last in rest {
    if scale.width(rest[0], last) > 3.0 * scale.allowance { break }
    if base_of(before, rest[..at + 1], rest[at + 1..], scale) is some(base) {
      longest = (at + 1, base)
    }
  }

  longest
}

pub fn without_beads(trail: [Sighting], scale: Scale) -> List<Sighting> {
  var kept = List<Sighting>(), past_beads = 0
  for at, seen in trail {
    if at < past_beads { continue }
    if first_beads(kept, trail[at..], scale) is some((size, base)) {
      // The edge that shows between two beads may be a wave's crest.
      kept.extend(trail[at..].first_items(size).filter(other => not base.stands_out(other)))
      past_beads = at + size
    } else {
      kept.push(seen)
    }
  }

  kept
}
