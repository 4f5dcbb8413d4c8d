// Finds the outermost line that most of a side's walks have a step on. A row of dots or a painted
// border makes a line too, and often a stronger one, but it's farther in.
//
// A straight edge is a gentle arc in the photo, and an arc can be picked out from much more clutter
// than a line that's free to wander. So both are looked for, and the arc is used where it fits.

import ./arc { Arc }
import ./arc_search { outermost_arc }
import ./chord { Place }
import ./corridor { Corridor }
import ./gaps { with_gaps_filled, with_long_pieces }
import ./joints { without_joints }
import ./reading { Reading }
import ./steps { Walk }
import ./straight { straight_edge }
import ./trail { Sighting, sightings_on }
import ./wavy { wavy_edge }

// The steps that aren't on a joint in the floor, and the outermost arc through them.
pub data Candidates { walks: List<Walk>, outermost: Arc? }

pub fn Candidates.new(corridor: Corridor, reading: Reading) -> Candidates {
  outermost = outermost_arc(corridor, reading.walks)
  guide = outermost else Arc { start: 0.0, end: 0.0, bulge: 0.0 }
  kept = without_joints(corridor, reading, guide)
  Candidates {
    outermost: if kept == reading.walks { outermost } else { outermost_arc(corridor, kept) },
    walks: kept,
  }
}

// A line that doesn't border the floor isn't an edge.
pub data Line { sightings: List<Sighting>, borders_floor: Bool }

pub fn Line.places(self) -> List<Place> { @sightings.map(seen => seen.place()) }

pub fn outermost_line(corridor: Corridor, candidates: Candidates) -> Line? {
  sightings = sightings_on(candidates.walks, corridor.clearance)
  wavy = wavy_edge(corridor, sightings)
  straight: List<Sighting>? = match candidates.outermost {
    some(arc) => straight_edge(corridor, arc, candidates.walks, sightings, wavy)
    none => none
  }

  edge = straight.map(own => with_long_pieces(own, wavy)) else wavy
  if edge.is_empty() { return none }

  // Few of a row of dots' steps border the floor. Many of an edge's do, even among drips of paint.
  borders_floor = 3 * edge.count(seen => seen.borders_floor) >= edge.size
  Line { sightings: with_gaps_filled(edge, sightings, corridor.spacing), borders_floor }
}
