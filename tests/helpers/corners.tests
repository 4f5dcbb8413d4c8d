// Makes and compares sets of four corners. Lists of them run clockwise from the top left.

import /src/geometry { Corners, Point }
import ./camera { Shot }

pub fn corners_of(points: [Point]) -> Corners {
  [top_left, top_right, bottom_right, bottom_left] = points else panic("there are four corners")
  Corners { top_left, top_right, bottom_right, bottom_left }
}

pub fn corners_at(places: [(Int, Int); 4]) -> Corners {
  corners_of(places.map(((x, y)) => Point { x: F64(x), y: F64(y) }))
}

// Moves each corner that's outside the photo to its frame.
pub fn kept_inside(corners: Corners, shot: Shot) -> Corners {
  corners_of(corners.in_order().map(corner => Point {
    x: corner.x.clamp(0.0, F64(shot.width)),
    y: corner.y.clamp(0.0, F64(shot.height)),
  }))
}

// Returns how many pixels a corner that was found is from the true one, at most.
pub fn worst_distance(found: Corners, truth: Corners) -> F64 {
  var worst = 0.0
  for at, corner in found.in_order() {
    worst = max(worst, (corner - truth.in_order()[at]).length())
  }

  worst
}
