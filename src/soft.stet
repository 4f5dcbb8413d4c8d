// Gives a soft edge back the steps that were passed over as a shadow or as a JPEG's marks. Blur
// mixes dots with their ground, so on many walks the edge is just as gentle or as faint as those.
// But they lie out on the floor, where the edge's steps are in line with bold ones beside them.

import ./ringing { is_faint, walks_without_ringing }
import ./steps { Step, Survey, Walk }

// A soft edge is looked for on this many walks each way, and a sharp one on this many.
const soft_reach = 16
const sharp_reach = 3

// Drips of paint seldom put bold steps in line on this many of a soft edge's walks.
const least_line = 6

fn are_level(a: Step, b: Step, span: F64) -> Bool {
  (a.place.outward - b.place.outward).abs() <= span
}

// Counts the walks within `reach` of the one `at` that have a bold step in line with this one.
fn bold_count(walks: [Walk], at: Int, reach: Size, step: Step, span: F64) -> Int {
  require 0 <= at < walks.size

  nearby = walks[max(0, at - reach)..].first_items(2 * reach + 1)
  nearby.count(walk => walk.any(other => not is_faint(other) and are_level(step, other, span)))
}

// Whether a step that the walk `at` has lost is on a line of bold ones. The foot of a deep shadow
// can be such a line too, but then there's a sharp edge behind it.
fn is_hole(walks: [Walk], at: Int, step: Step, span: F64) -> Bool {
  require 0 <= at < walks.size

  if bold_count(walks, at, soft_reach, step, span) < least_line { return false }
  next = walks[at].first() else return true
  bold_count(walks, at, sharp_reach, next, span) <= 2 * sharp_reach
}

// Returns the walks without a shadow's steps or a JPEG's marks, but with all of a soft edge's.
pub fn walks_with_soft_edge(edit survey: Survey) -> List<Walk> {
  (whole, threshold) = (survey.walks(skips_shadows: false), survey.threshold)
  (walks, span) = (walks_without_ringing(edit survey), F64(survey.span))
  if walks.size != whole.size { panic("both have one walk for each profile") }
  var lost = 0, holes = 0
  for at, walk in whole {
    first = walk.first() else continue
    if walks[at].first() is some(kept) and are_level(first, kept, span) { continue }
    lost += 1
    if is_hole(walks, at, first, span) { holes += 1 }
  }

  // A sharp edge has next to no holes, and would only gain the marks that are nearest it. Where
  // there are marks all along it, a few are bold and line up by chance.
  if 64 * holes < walks.size or 4 * holes < lost { return walks }

  // Left raised, this would start a search for a faint border, which averages the dots away.
  survey.threshold = threshold
  List.filled_by(walks.size, at => {
    whole[at].filter(step => {
      walks[at].any(kept => kept.place == step.place)
        or bold_count(walks, at, soft_reach, step, span) > 0
    })
  })
}
