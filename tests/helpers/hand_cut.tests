// A canvas whose sides wander, for tests. Like the camera, it calls none of the library's
// functions.

import math { tau }
import /src/geometry { Point }
import /src/outline { Outline }
import /src/refusal { Side }
import ./camera { Camera }
import ./colors { Rgb, cream, dark, floor }

// How one side wanders. Lengths are in the canvas's unit, and `phase` is in turns. With `bump_at`,
// the side is straight but for one crest that's centered there, which is a dent if it's negative.
pub data Wave { height: F64 = 0.0, length: F64 = 1.0, phase: F64 = 0.0, bump_at: F64? = none }

fn Wave.outward(self, along: F64) -> F64 {
  middle = @bump_at else return @height * (tau * (along / @length + @phase)).sin()
  turns = (along - middle) / @length
  if turns.abs() < 0.5 { @height * (1.0 + (tau * turns).cos()) / 2.0 } else { 0.0 }
}

// The waves are in the order of `Side.all`.
pub data HandCut { camera: Camera, waves: [Wave; 4] }

// Returns how far a place is inside one side. It's negative for a place that's outside.
fn HandCut.inset_from(self, side: Side, u: F64, v: F64) -> F64 {
  wave = @waves[Int(side)]
  match side {
    :top => v + wave.outward(u)
    :right => @camera.canvas_width - u + wave.outward(v)
    :bottom => @camera.canvas_height - v + wave.outward(u)
    :left => u + wave.outward(v)
  }
}

pub fn HandCut.inset(self, u: F64, v: F64) -> F64 {
  across = if 2.0 * u < @camera.canvas_width { Side.left } else { Side.right }
  down = if 2.0 * v < @camera.canvas_height { Side.top } else { Side.bottom }
  min(@inset_from(across, u, v), @inset_from(down, u, v))
}

// A dark ground, with a cream border that follows the edges.
pub fn HandCut.bordered(self, u: F64, v: F64) -> Rgb {
  inset = @inset(u, v)
  if inset < 0.0 { floor } else if inset < 12.0 { cream } else { dark }
}

// A dark ground, with cream dots right up to the edges.
pub fn HandCut.dotted(self, u: F64, v: F64) -> Rgb {
  (dx, dy) = (u.floor_mod(10.0) - 5.0, v.floor_mod(10.0) - 5.0)
  if @inset(u, v) < 0.0 { floor } else if dx * dx + dy * dy < 9.0 { cream } else { dark }
}

// How far a view's edge is from the canvas's: at most, in the canvas's unit and in the photo's
// pixels, and as the worst side's root mean square in pixels.
pub data Gap { units: F64, pixels: F64, root_mean_square: F64 }

pub fn HandCut.gap(self, outline: Outline) -> Gap {
  center = Point { x: F64(@camera.width), y: F64(@camera.height) } / 2.0
  pull = outline.bowing / center.dot(center)
  ends = outline.corners.in_order().map(corner => {
    (corner - center) / (1.0 - pull * (corner - center).dot(corner - center))
  })

  var gap = Gap { units: 0.0, pixels: 0.0, root_mean_square: 0.0 }
  for index, side in Side.all {
    (start, end) = (ends[index], ends[(index + 1) % 4])
    inward = (end - start).turned() / (end - start).length()
    var squares = 0.0
    for share in 0..=400 {
      straight = start + (end - start) * F64(share) / 400.0
      point = center + straight * 2.0 / (1.0 + (1.0 + 4.0 * pull * straight.dot(straight)).sqrt())
      (u, v) = @camera.sees(point.x, point.y)
      (next_u, next_v) = @camera.sees(point.x + inward.x, point.y + inward.y)
      units = @inset_from(side, u, v)
      pixels = units / (@inset_from(side, next_u, next_v) - units)
      gap.units = max(gap.units, units.abs())
      gap.pixels = max(gap.pixels, pixels.abs())
      squares += pixels * pixels
    }

    gap.root_mean_square = max(gap.root_mean_square, (squares / 401.0).sqrt())
  }

  gap
}
