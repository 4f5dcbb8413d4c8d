// Finds the marks that a JPEG leaves on the floor. Beside a bold change of color, it ripples and
// tints the rest of that block, and on a smooth floor those are steps too. A faint border makes one
// and the same step all along the side, where the marks go either way.

import ./color { Color, median_color }
import ./steps { Step, Walk }
import ./survey { Survey }

// From quality 85 up, a mark is under this many levels, and within a block of what caused it.
const max_mark = 28.0
const block_size = 16.0

// Soft or faint dots leave fainter marks, and would be lost themselves under a high threshold. So a
// mark is also taken to be this many times fainter than the paint.
const paint_to_mark = 5.0

// Fewer marks than one in this many walks could be specks on the floor.
const walks_per_mark = 32

// An edge can be faint for just part of its length, so long as that's over one in this many walks.
const walks_per_faint_paint = 8

// Two changes are the same step if they differ by under this share of its size.
const step_leeway = 0.4

pub fn is_faint(step: Step) -> Bool { step.change.length() <= max_mark }

fn starts_beside_bold_step(walk: Walk, span: F64) -> Bool {
  first = walk.first() else return false
  walk.any(step => {
    not is_faint(step) and first.place.outward - step.place.outward <= block_size + span
  })
}

// Counts the walks that start with a faint step out on the floor, beside a bold one. A walk that
// grazes a dot has a faint step too, but that's in line with its neighbors' bold ones.
fn mark_count(walks: [Walk], span: F64) -> Int {
  var count = 0
  for at, walk in walks {
    first = walk.first() else continue
    is_on_floor = walks[max(0, at - 2)..].first_items(5).all(other => {
      other.all(step => is_faint(step) or step.place.outward + span < first.place.outward)
    })

    if is_on_floor and starts_beside_bold_step(walk, span) { count += 1 }
  }

  count
}

// Returns the change at a walk's first step, if that could be into faint paint. A ripple's color
// goes straight back, or else it's slight and there's no room to tell.
fn faint_paint(walk: Walk, span: F64) -> Color? {
  first = try walk.first()
  if not is_faint(first) { return none }
  next = walk.get(1) else return first.change
  contrast = first.change.length()
  is_paint = if first.place.outward - next.place.outward < 3.0 * span {
    contrast >= max_mark / 2.0
  } else {
    (next.outside - first.outside).dot(first.change) > 0.5 * contrast * contrast
  }

  if is_paint { first.change } else { none }
}

fn is_like(change: Color, other: Color) -> Bool {
  (change - other).length() < step_leeway * other.length()
}

// Returns whether each walk starts with a step into faint paint, and the usual such step.
fn faint_paint_along(walks: [Walk], span: F64) -> (List<Bool>, Color) {
  claim result.0.size == walks.size

  changes = walks.map(walk => faint_paint(walk, span))
  usual = median_color(changes.filter_map(change => change)) else Color.zero()
  are_painted = List.filled_by(changes.size, at => {
    own = changes[at] else return false

    // A mottled floor changes a border's step along the side, but only slowly.
    is_steady =
      at >= 2 and changes[at - 2..at].all(other => other is some(near) and is_like(own, near))
    is_steady or is_like(own, usual)
  })

  (are_painted, usual)
}

// A side's marks are under `contrast` levels. `may_be_on` says which walks could start with one.
pub data Marks { contrast: F64, may_be_on: List<Bool> }

// Returns none if the walks have too few marks to be a JPEG's.
pub fn Marks.on(walks: [Walk], survey: Survey) -> Marks? {
  claim if result is some(marks) { marks.may_be_on.size == walks.size }

  span = F64(survey.span)
  (are_painted, usual) = faint_paint_along(walks, span)
  (painted, marked) = (are_painted.count(is_painted => is_painted), mark_count(walks, span))

  // A narrow, faint border's steps count as marks too, so there have to be twice as many as those.
  if walks_per_mark * marked < walks.size or 2 * painted > marked { return none }

  has_faint_paint = walks_per_faint_paint * painted > walks.size and usual.length() > max_mark / 2.0
  Marks {
    contrast: min(max_mark, (try survey.boldest_change()) / paint_to_mark),
    may_be_on: List.filled_by(walks.size, at => {
      starts_beside_bold_step(walks[at], span) and not (has_faint_paint and are_painted[at])
    }),
  }
}
