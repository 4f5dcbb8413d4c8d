// Keeps a refined corner near the rough one. Each edge is looked for near its own chord, but two
// that meet at a sharp angle can cross a long way off, where the caller never pointed.

import ./geometry { Corners, Point }
import ./refusal { Side }

// A true corner is within the radius. A hand-cut one is cropped up to 1% from there each way, or 2
// pixels if that's more. Twice their sum leaves room for a caller who misjudged the radius a
// little.
pub fn max_drift(rough: Corners, radius: F64) -> F64 {
  2.0 * (radius + max(0.01 * rough.longest_side(), 2.0))
}

spec fn is_near(refined: Point, rough: Point, limit: F64) -> Bool {
  (refined - rough).length() <= limit
}

pub spec fn are_near(refined: Corners, rough: Corners, limit: F64) -> Bool {
  is_near(refined.top_left, rough.top_left, limit)
    and is_near(refined.top_right, rough.top_right, limit)
    and is_near(refined.bottom_right, rough.bottom_right, limit)
    and is_near(refined.bottom_left, rough.bottom_left, limit)
}

fn distance_from_line(point: Point, start: Point, end: Point) -> F64 {
  (point - start).cross(end - start).abs() / (end - start).length()
}

// Of the two sides that meet at the corner that moved farthest, returns the one that moved more.
pub fn most_moved_side(refined: Corners, rough: Corners) -> Side {
  (starts, ends) = (rough.in_order(), refined.in_order())
  side = Side.all.max_by(other => (ends[Int(other)] - starts[Int(other)]).length()) else never
  (start, moved) = (starts[Int(side)], ends[Int(side)])
  own = distance_from_line(moved, start, starts[Int(side.next())])
  previous = distance_from_line(moved, start, starts[Int(side.previous())])
  if previous > own { side.previous() } else { side }
}

// Returns none unless a corner has moved more than `limit` pixels.
pub fn drifted_side(refined: Corners, rough: Corners, limit: F64) -> Side? {
  claim (result is none) == are_near(refined, rough, limit)

  (starts, ends) = (rough.in_order(), refined.in_order())
  has_stayed = [0, 1, 2, 3].all(at => (ends[at] - starts[at]).length() <= limit)
  if has_stayed { none } else { most_moved_side(refined, rough) }
}
