// Picks out the outermost arc that most walks have a step on, from among much clutter.

import random
import ./arc { Arc }
import ./chord { Place }
import ./corridor { Corridor, least_sightings }
import ./steps { Walk }

// An arc is looked for on only this many of the walks, since that's slow.
const arc_walks = 64

fn step_on(corridor: Corridor, arc: Arc, walk: Walk) -> Place? {
  for step in walk {
    if arc.miss(step.place).abs() <= corridor.tolerance { return step.place }
  }

  none
}

pub fn steps_on(corridor: Corridor, arc: Arc, walks: [Walk]) -> List<Place> {
  walks.filter_map(walk => step_on(corridor, arc, walk))
}

// A step in the middle of dot work has more steps just outside it, where an edge has bare floor.
fn borders_floor(corridor: Corridor, walk: Walk, place: Place) -> Bool {
  not walk.any(other => 0.0 < other.place.outward - place.outward <= corridor.clearance)
}

// Each walk adds up to 1, by how near the arc its step is. Dots can be close enough together to put
// a step on any arc, so one that doesn't border the floor counts for less.
fn score_of(corridor: Corridor, arc: Arc, walks: [Walk]) -> F64 {
  var total = 0.0
  for walk in walks {
    place = step_on(corridor, arc, walk) else continue
    nearness = 1.0 - (arc.miss(place) / corridor.tolerance).powi(2) / 2.0
    total += if borders_floor(corridor, walk, place) { nearness } else { nearness / 2.0 }
  }

  total
}

// Tries the arcs through the steps of three walks at a time, and refits the best to all its steps.
fn best_arc(corridor: Corridor, walks: [Walk]) -> Arc? {
  var rng = random.new(0)  // The seed is fixed, so that a photo always gives the same view.
  var best: Arc? = none, best_score = 0.0
  for _ in 0..64 {
    [first, second, third] = rng.sample(walks, 3) else return none
    for a in first {
      for b in second {
        for c in third {
          arc = Arc.through([a.place, b.place, c.place]) else continue
          if not corridor.allows(arc) { continue }
          score = score_of(corridor, arc, walks)
          if score > best_score { (best, best_score) = (arc, score) }
        }
      }
    }
  }

  var arc = try best
  for _ in 0..4 { arc = try Arc.through(steps_on(corridor, arc, walks)) }
  is_seen = steps_on(corridor, arc, walks).size >= least_sightings(walks.size)
  if corridor.allows(arc) and is_seen { arc } else { none }
}

// Returns the steps that are left if the arc, and all that's inside it, is taken away.
fn steps_outside(corridor: Corridor, arc: Arc, walks: [Walk]) -> List<Walk> {
  walks.map(walk => walk.filter(step => arc.miss(step.place) > corridor.tolerance))
}

pub fn outermost_arc(corridor: Corridor, walks: [Walk]) -> Arc? {
  extra = (walks.size - corridor.walk_count) / 2
  var chosen = List<Walk>()
  for share in 0..arc_walks {
    chosen.push(try walks.get(extra + (2 * share + 1) * corridor.walk_count / (2 * arc_walks)))
  }

  var arc = try best_arc(corridor, chosen)
  var rest = steps_outside(corridor, arc, chosen)
  while best_arc(corridor, rest) is some(outer) {
    arc = outer
    rest = steps_outside(corridor, arc, rest)  // Each pass takes steps away, so the loop ends.
  }

  arc
}
