// Keeps a search inside a line that's beyond the radius. The walks reach much farther than that, to
// follow bowing and waves, but the canvas's own edge comes back within it at the corners.

import ./arc { Arc }
import ./chord { Place }
import ./median { median }

// A line has to be this many pixels beyond the radius to be ruled out.
const leeway = 3.0

// A line's end is placed by this many walks.
const end_size = 5

// Returns how far outward a line is at whichever end of the chord it's nearer. Where a stone hides
// its end, it's carried on along its arc.
pub fn nearer_end(line: [Place]) -> F64? {
  places = line.filter(place => 0.0 <= place.along <= 1.0)
  arc = try Arc.through(places)
  start = arc.start + (try median(places.first_items(end_size).map(place => arc.miss(place))))
  end = arc.end + (try median(places.last_items(end_size).map(place => arc.miss(place))))
  min(start, end)
}

// Returns an arc that's bowed as the line is, and just takes in the radius. Returns none unless the
// line is beyond the radius at both ends.
pub fn fence_inside(line: [Place], radius: F64) -> Arc? {
  if (try nearer_end(line)) <= radius + leeway { return none }
  arc = try Arc.through(line)
  excess = min(arc.start, arc.end) - (radius + 1.0)
  Arc { ..arc, start: arc.start - excess, end: arc.end - excess }
}

// The first row of dots inside a fenced-off line seems to be on the floor's color. Returns whether
// that's most of what was found: `rim` is the part of `edge` that nothing but dots shows.
pub fn is_first_row(fence: Arc, edge: [Place], rim: [Place], clearance: F64) -> Bool {
  2 * rim.count(place => fence.miss(place) > -clearance) > edge.size
}
