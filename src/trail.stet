// Joins the steps of neighboring walks into a trail, which can follow an edge wherever it wanders.

import ./chord { Place }
import ./steps { Step, Walk }

// What a step seems to be, from the others on its walk, and what that adds to a trail's score.
pub table Kind | worth: F64 {
  from_floor   | 1.0
  // The floor's color comes straight back, as it does after a crack or a drip.
  mark         | 0.9
  // It's from another color, which could be a wide border, a shadow or another floorboard.
  from_strip   | 0.9
  in_painting  | 0.4
}

// A step, and the number of its walk. A step in the middle of dot work has more steps just outside
// it, where an edge `borders_floor`.
pub data Sighting { walk: Size, step: Step, borders_floor: Bool, kind: Kind }

pub fn Sighting.place(self) -> Place { @step.place }

// Lists every walk's steps in order. `clearance` is how many pixels count as just outside a step.
pub fn sightings_on(walks: [Walk], clearance: F64) -> List<Sighting> {
  var sightings = List<Sighting>()
  for number, walk in walks {
    for at, step in walk {
      distances = walk[..at].map(outer => outer.place.outward - step.place.outward)
      borders_floor = distances.all(distance => distance > clearance)
      is_crowded = distances.count(distance => distance <= 2.0 * clearance) >= 3
      is_from_floor = step.has_outside(walk[0].outside)
      is_past_mark = walk[..at].last_items(2).any(outer => outer.has_outside(step.outside))
      is_mark = walk[at..].first_items(2).any(inner => {
        step.place.outward - inner.place.outward <= clearance
          and step.has_outside(inner.inside.first)
      })

      kind: Kind = if not borders_floor and (is_crowded or not (is_from_floor and is_past_mark)) {
        :in_painting
      } else if is_mark {
        :mark
      } else if is_from_floor {
        :from_floor
      } else {
        :from_strip
      }

      sightings.push(Sighting { walk: number, step, borders_floor, kind })
    }
  }

  sightings
}

// An edge has the same floor outside it all along, so it costs more to swerve to another color. The
// costs are capped, or a trail would never go into a notch.
fn cost_of_link(from: Step, to: Step, spacing: F64) -> F64 {
  swerve = ((to.place.outward - from.place.outward) / spacing).powi(2)
  if from.shares_floor(to) { min(0.25 * swerve, 4.0) } else { min(2.75 * swerve, 10.0) }
}

// At most one sighting on each walk. The score is their worth, less the cost of linking them.
pub data Trail { sightings: List<Sighting>, score: F64 }

// The best trail that ends at one sighting. `record` is the best score there or anywhere earlier.
type Ending { seen: Sighting, score: F64, previous: Int?, record: F64 }

// Returns the trail with the highest score. The walks are `spacing` pixels apart.
pub fn best_trail(sightings: [Sighting], spacing: F64, worth: fn(Sighting) -> F64) -> Trail {
  var endings = List<Ending>(), record = 0.0
  for seen in sightings {
    var best = 0.0, previous: Int? = none
    for at, earlier in reverse endings {
      if earlier.record <= best { break }
      if earlier.seen.walk == seen.walk or earlier.score <= best { continue }
      linked = earlier.score - cost_of_link(earlier.seen.step, seen.step, spacing)
      if linked > best { (best, previous) = (linked, at) }
    }

    score = best + worth(seen)
    record = max(record, score)
    endings.push(Ending { seen, score, previous, record })
  }

  var backward = List<Sighting>(), next = endings.find_max_by(ending => ending.score)
  while next is some(at) {
    ending = endings.get(at) else panic("an ending's previous one is in the list")
    backward.push(ending.seen)
    next = ending.previous
  }

  Trail { sightings: backward.reversed(), score: record }
}

// Returns the longest part of a trail that doesn't leap by more than `leap` pixels.
pub fn longest_piece(sightings: [Sighting], leap: F64) -> [Sighting] {
  var longest = sightings.first_items(1), start = 0
  for at in 1..sightings.size {
    if (sightings[at].place().outward - sightings[at - 1].place().outward).abs() > leap {
      start = at
    }

    if at + 1 - start > longest.size { longest = sightings[start..at + 1] }
  }

  longest
}
