// Lens bowing, by the one-term division model, which has a closed form in both directions.

import ./geometry { Patch, Point }

// The strongest bowing that's looked for or given, either way. It's well beyond an ordinary wide
// lens's, and leaves the model one to one over the whole photo.
pub const max_bowing = 0.25

pub type Lens { pub readonly center: Point, bowing_per_square_pixel: F64 }

// `bowing` is the share of its distance from the center by which the lens has pulled in a corner of
// the photo. It's positive for a barrel and negative for a pincushion.
pub fn Lens.new(width: Int, height: Int, bowing: F64) -> Lens {
  center = Point { x: F64(width), y: F64(height) } / 2.0
  Lens { center, bowing_per_square_pixel: bowing / center.dot(center) }
}

// Returns where a perfect lens would have put a point of the photo.
pub fn Lens.straighten(self, point: Point) -> Point {
  offset = point - @center
  @center + offset / (1.0 - @bowing_per_square_pixel * offset.dot(offset))
}

// The reverse of `straighten`. It gives NaN for some points that are far outside the photo.
pub fn Lens.bend(self, point: Point) -> Point {
  nothing = Point { x: 0.0, y: 0.0 }
  @bend_patch(Patch { center: point, across: nothing, down: nothing }).center
}

pub inline fn Lens.bend_patch(self, patch: Patch) -> Patch {
  offset = patch.center - @center
  root = (1.0 + 4.0 * @bowing_per_square_pixel * offset.dot(offset)).sqrt()
  scale = 2.0 / (1.0 + root)
  scale_gradient = offset * (-2.0 * @bowing_per_square_pixel * scale * scale / root)
  Patch {
    center: @center + offset * scale,
    across: patch.across * scale + offset * scale_gradient.dot(patch.across),
    down: patch.down * scale + offset * scale_gradient.dot(patch.down),
  }
}
