// Leaves out the steps of drips that lie on the floor by themselves. A trail would string those
// together, most of all past a corner, where there's no edge to keep to.

import ./image { Image }
import ./steps { Chord, Color, Step, Walk, nearest_color }

// Paint that ends within this share of the side's length, all round, is an island and not canvas.
const max_reach = 0.04

// Where a walk leaves an island, and the floor that's round it.
type Shore { outward: F64, floor: Color }

// Returns none unless the paint behind a step is an island. The paint is flooded on a grid that's
// centered on the step and turned to the chord.
fn far_shore(image: Image, chord: Chord, step: Step, floor: Color) -> Shore? {
  pitch = 1.0 + (chord.length() / 1500.0).floor()
  reach = (max_reach * chord.length() / pitch).to_int_clamped(4, 64)
  side = 2 * reach + 1
  (origin, along) = (chord.point(step.place), chord.direction() * pitch)

  // A walk also sees what's up to three pixels to each side of it.
  var pending = List<(Int, Int)>()
  for down in 0..=2 {
    for across in -3..=3 { pending.push((across, down)) }
  }

  var is_seen = List.filled(side * side, false), depth = 0
  while pending.pop() is some((across, down)) {
    if not (-reach <= across <= reach and -reach <= down <= reach) { return none }
    if replace(edit is_seen[(down + reach) * side + across + reach], true) { continue }

    // Even the faintest paint counts, or a dot at the edge of a faint canvas would be an island.
    color = nearest_color(image, origin + along * F64(across) + along.turned() * F64(down))
    if (color - floor).length() <= step.threshold { continue }
    if -3 <= across <= 3 { depth = max(depth, down) }
    pending.extend([(across, down - 1), (across - 1, down), (across + 1, down), (across, down + 1)])
  }

  Shore { outward: step.place.outward - (F64(depth) + 1.0) * pitch, floor }
}

fn without_islands(image: Image, chord: Chord, walk: Walk, usual_floor: Color) -> Walk {
  var kept = Walk(), shore: Shore? = none
  for step in walk {
    if shore is some(last) and step.place.outward >= last.outward { continue }

    // Just past an island, a step's own outside color can be mixed with the island's.
    if shore is some(last) { shore = far_shore(image, chord, step, last.floor) }
    if shore is none and (step.has_outside(usual_floor) or step.has_outside(walk[0].outside)) {
      shore = far_shore(image, chord, step, step.outside)
    }

    if shore is none { kept.push(step) }
  }

  kept
}

// Takes out the steps into each island on the floor, and those within it and out of it.
pub fn without_drips(image: Image, chord: Chord, walks: [Walk]) -> List<Walk> {
  // A walk can start on a drip, so its first color isn't always the floor's.
  floors = walks.filter_map(walk => walk.first()?.outside).sorted_by(floor => floor.length())
  usual_floor = floors.get(floors.size / 2) else return copy walks
  walks.map(walk => without_islands(image, chord, walk, usual_floor))
}
