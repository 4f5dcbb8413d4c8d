// Tells a soft edge from a shadow or a JPEG's marks. Blur mixes dots with their ground, so on many
// walks the edge is just as gentle or as faint as those. But they lie out on the floor, where the
// edge's steps are in line with bold ones beside them.

import ./ringing { is_faint }
import ./steps { Step, Walk }

// A soft edge is looked for on this many walks each way, and a sharp one on this many.
const soft_reach = 16
const sharp_reach = 3

// Drips of paint seldom put bold steps in line on this many of a soft edge's walks.
const least_line = 6

// A soft edge has a hole in at least one of this many walks. A sharp edge has next to none, and
// would only gain the marks that are nearest it.
const walks_per_hole = 64

// At least one in this many of the steps that it lost is a hole. Where there are marks all along an
// edge, a few are bold and line up by chance.
const losses_per_hole = 4

fn are_level(a: Step, b: Step, span: F64) -> Bool {
  (a.place.outward - b.place.outward).abs() <= span
}

// Counts the walks within `reach` of the one `at` that have a bold step in line with this one.
fn bold_count(walks: [Walk], at: Int, reach: Size, step: Step, span: F64) -> Int {
  require 0 <= at < walks.size

  nearby = walks[max(0, at - reach)..].first_items(2 * reach + 1)
  nearby.count(walk => walk.any(other => not is_faint(other) and are_level(step, other, span)))
}

// Whether a step that the walk `at` has lost is on a line of bold ones. The foot of a deep shadow
// can be such a line too, but then there's a sharp edge behind it.
fn is_hole(walks: [Walk], at: Int, step: Step, span: F64) -> Bool {
  require 0 <= at < walks.size

  if bold_count(walks, at, soft_reach, step, span) < least_line { return false }
  next = walks[at].first() else return true
  bold_count(walks, at, sharp_reach, next, span) <= 2 * sharp_reach
}

// Whether the steps that were passed over include much of an edge. `all` has every step of each
// walk, and `kept` has those that are left.
pub fn has_soft_edge(all: [Walk], kept: [Walk], span: F64) -> Bool {
  require all.size == kept.size

  var lost = 0, holes = 0
  for at, walk in all {
    first = walk.first() else continue
    if kept[at].first() is some(own) and are_level(first, own, span) { continue }
    lost += 1
    if is_hole(kept, at, first, span) { holes += 1 }
  }

  walks_per_hole * holes >= kept.size and losses_per_hole * holes >= lost
}

// Returns the steps that were kept, and the others that are in line with a bold one.
pub fn with_soft_edge(all: [Walk], kept: [Walk], span: F64) -> List<Walk> {
  require all.size == kept.size

  List.filled_by(kept.size, at => {
    all[at].filter(step => {
      kept[at].any(own => own.place == step.place)
        or bold_count(kept, at, soft_reach, step, span) > 0
    })
  })
}
