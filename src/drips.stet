// Leaves out the steps of drips that lie on the floor by themselves. A trail would string those
// together, most of all past a corner, where there's no edge to keep to.

import ./chord { Chord, Place }
import ./color { Color, usual_color }
import ./geometry { Point }
import ./image { Image }
import ./sampling { nearest_color }
import ./steps { Step, Walk }

// Paint that ends within this share of the side's length, all round, is an island and not canvas.
const max_reach = 0.04

// A cell of a Grid, by how far it is along the chord and inward.
type Cell = (Int, Int)

// Cells that are `pitch` pixels apart, centered on a step and turned to the chord.
type Grid { image: Image, chord: Chord, step: Step, floor: Color, pitch: F64 }

fn pitch_beside(chord: Chord) -> F64 { 1.0 + (chord.length() / 1500.0).floor() }

fn Grid.new(image: Image, chord: Chord, step: Step, floor: Color) -> Grid {
  Grid { image, chord, step, floor, pitch: pitch_beside(chord) }
}

// A walk also sees what's up to three pixels to each side of it.
const seen_from_step: List<Cell> = List.filled_by(3 * 7, at => (at % 7 - 3, at / 7))

// Returns the paint that's joined to the cells in `pending`, with each cell's contrast to the
// floor, or none if it goes on too far. Nothing is looked at below row `deepest`.
fn Grid.flood(self, take pending: List<Cell>, deepest: Int? = none) -> List<(Cell, F64)>? {
  reach = (max_reach * @chord.length() / @pitch).to_int_clamped(4, 64)
  side = 2 * reach + 1
  (origin, along) = (@chord.point(@step.place), @chord.direction() * @pitch)
  var is_seen = List.filled(side * side, false), paint = List<(Cell, F64)>()
  while pending.pop() is some((across, down)) {
    if deepest is some(row) and down > row { continue }
    if not (-reach <= across <= reach and -reach <= down <= reach) { return none }
    if replace(edit is_seen[(down + reach) * side + across + reach], true) { continue }

    // Even the faintest paint counts, or a dot at the edge of a faint canvas would be an island.
    color = nearest_color(@image, origin + along * F64(across) + along.turned() * F64(down))
    contrast = (color - @floor).length()
    if contrast <= @step.threshold { continue }
    paint.push(((across, down), contrast))
    pending.extend([(across, down - 1), (across - 1, down), (across + 1, down), (across, down + 1)])
  }

  paint
}

// Where a walk leaves an island, and the floor that's round it.
type Shore { outward: F64, floor: Color }

// Returns none unless the paint behind the step is an island.
fn Grid.far_shore(self) -> Shore? {
  var depth = 0
  for ((across, down), _) in try @flood(seen_from_step) {
    if -3 <= across <= 3 { depth = max(depth, down) }
  }

  Shore { outward: @step.place.outward - (F64(depth) + 1.0) * @pitch, floor: @floor }
}

// Returns a step at the outermost point of the drip or dot that's behind this one, or none if the
// paint runs on along the side. Only its cap is flooded, since a dot may touch the paint inside it.
fn Grid.tip(self) -> Step? {
  var cap = List<(Cell, F64)>()
  for across in [0, -1, 1, -2, 2, -3, 3] {
    if cap.is_empty() { cap = try @flood([(across, 1)], deepest: 2) }
  }

  cells = cap
    .filter(((_, contrast)) => contrast > @step.leeway)
    .map(((cell, _)) => Point { x: F64(cell.0), y: F64(cell.1) })
  outermost = (try cells.min_by(cell => cell.y)).y - 0.5
  middle = cells.sum(cell => cell.x) / F64(cells.size)
  place = Place {
    along: @step.place.along + middle * @pitch / @chord.length(),
    outward: @step.place.outward - outermost * @pitch,
  }

  Step { ..@step, place, outside: @floor }
}

fn without_islands(
  image: Image,
  chord: Chord,
  walk: Walk,
  usual_floor: Color,
  edit tips: List<Step>,
) -> Walk {
  var kept = Walk(), shore: Shore? = none
  for step in walk {
    if shore is some(last) and step.place.outward >= last.outward { continue }

    // Just past an island, a step's own outside color can be mixed with the island's.
    if shore is some(last) { shore = Grid(image, chord, step, last.floor).far_shore() }
    is_from_floor = step.has_outside(usual_floor) or step.has_outside(walk[0].outside)
    if shore is none and is_from_floor {
      shore = Grid(image, chord, step, step.outside).far_shore()
    }

    if shore is none { kept.push(step) }
    if shore is none and not is_from_floor { continue }
    if Grid(image, chord, step, shore?.floor else step.outside).tip() is some(tip) {
      tips.push(tip)
    }
  }

  kept
}

// Takes out the steps into each island on the floor, and those within it and out of it. Also
// returns the tip of each drip or dot that was met, whether or not it's an island.
pub fn without_drips(image: Image, chord: Chord, walks: [Walk]) -> (List<Walk>, List<Step>) {
  // A walk can start on a drip, so its first color isn't always the floor's.
  floors = walks.filter_map(walk => walk.first()?.outside)
  usual_floor = usual_color(floors) else return (copy walks, [])
  var kept = List<Walk>(), met = List<Step>()
  for walk in walks {
    kept.push(without_islands(image, chord, walk, usual_floor, edit met))
  }

  // Several walks can meet the same drip.
  var tips = List<Step>()
  nearest = 2.5 * pitch_beside(chord)
  for tip in met {
    if tips.all(other => chord.distance(tip.place, other.place) > nearest) { tips.push(tip) }
  }

  (kept, tips)
}
