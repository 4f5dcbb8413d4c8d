// Places near one side of the canvas, measured from the line between its rough corners.

import ./geometry { Point }

// The straight line between two rough corners, in clockwise order.
pub data Chord { start: Point, end: Point }

pub fn Chord.length(self) -> F64 { (@end - @start).length() }

pub fn Chord.direction(self) -> Point { (@end - @start) / @length() }

// A place near a chord. `along` is from 0 at its start to 1 at its end, and `outward` is in pixels.
pub data Place { along: F64, outward: F64 }

pub fn Chord.point(self, place: Place) -> Point {
  @start + (@end - @start) * place.along - @direction().turned() * place.outward
}

// Returns how many pixels apart two places are.
pub fn Chord.distance(self, from: Place, to: Place) -> F64 {
  Point { x: (to.along - from.along) * @length(), y: to.outward - from.outward }.length()
}

// A walk crosses the chord from the floor inward. Those that are fewer pixels apart than this see
// much the same colors.
pub const least_spacing = 2.5

// There are enough walks to follow a wave from each one to the next.
pub fn Chord.walk_count(self) -> Int { (@length() / least_spacing).to_int_clamped(64, 256) }

// Returns how far along the chord a walk is. Some of the `total` may be past its ends.
pub fn Chord.along_of(self, walk: Int, total: Int) -> F64 {
  count = F64(@walk_count())
  (F64(walk) - (F64(total) - count) / 2.0 + 0.5) / count
}
