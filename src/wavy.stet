// Follows an edge that's free to wander, as a hand-cut one does.

import ./arc { Arc }
import ./beads { without_beads }
import ./corridor { Corridor, least_sightings }
import ./stones { measure, without_stones, without_strays }
import ./trail { Sighting, best_trail, longest_piece }

// Returns the longest piece of a trail that doesn't leap from one line to another.
pub fn unbroken(corridor: Corridor, sightings: [Sighting]) -> [Sighting] {
  longest_piece(sightings, 2.0 * corridor.clearance)
}

// Returns the outermost trail whose ends are near the chord's, or nothing if none is long enough.
pub fn wavy_edge(corridor: Corridor, take rest: List<Sighting>) -> List<Sighting> {
  least = least_sightings(corridor.walk_count)
  var edge = List<Sighting>()
  loop {
    // Drips of paint can be strung together too, but only with a low score.
    found = best_trail(rest, corridor.spacing, seen => seen.kind.worth)
    if found.sightings.size < least or found.score < 0.75 * F64(least) { return edge }

    // A trail that leaps may have gone from one line to another, so it's judged by its main piece.
    own = without_stones(
      without_beads(found.sightings, corridor.scale()),
      max(5.0, corridor.spacing),
    )
    is_unbroken = unbroken(corridor, own).size >= least
    places = (if is_unbroken { unbroken(corridor, own) } else { own[..] }).map(seen => seen.place())
    arc = Arc.through(places) else return edge
    waviness = arc.median_miss(places) else return edge
    is_near = max(arc.start.abs(), arc.end.abs()) <= corridor.max_offset + 3.0 * waviness

    // Each pass takes sightings away, so the loop ends.
    rest.retain(seen => not places.has(seen.place()))
    if not is_near or not (is_unbroken or edge.is_empty()) { continue }
    edge =
      without_strays(measure(arc, own), max(corridor.tolerance, 2.5 * waviness), corridor.tolerance)
    if edge.size < least { return [] }

    // Only what's outside this trail could take its place.
    rest.retain(seen => match own.first_where(other => other.walk == seen.walk) {
      some(other) => seen.place().outward > other.place().outward
      none => arc.miss(seen.place()) > 0.0
    })
  }
}
