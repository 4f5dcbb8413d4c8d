// A camera over a floor, for tests. It traces rays in three dimensions, and calls none of the
// library's functions, so that it doesn't share their mistakes.

import random
import /src/geometry { Corners, Point }
import /src/image { Image, Photo }
import ./colors { Rgb, concrete, umber }

// Looks at a canvas whose middle is at the floor's origin. Lengths on the floor are in the canvas's
// unit, and angles are in degrees.
pub data Camera {
  width: i32 = 240,
  height: i32 = 180,
  zoom: F64 = 1.0,  // Pixels for each unit, in the middle of the photo.
  distance: F64 = 300.0,
  tilt: F64 = 0.0,  // This makes the top of the photo farther away.
  spin: F64 = 0.0,
  bowing: F64 = 0.0,
  canvas_width: F64 = 160.0,
  canvas_height: F64 = 120.0,
}

// Returns the place that a point of the photo shows, measured from the canvas's top left corner.
pub fn Camera.sees(self, x: F64, y: F64) -> (F64, F64) {
  (middle_x, middle_y) = (F64(@width) / 2.0, F64(@height) / 2.0)
  (dx, dy) = (x - middle_x, y - middle_y)
  pull = 1.0 - @bowing * (dx * dx + dy * dy) / (middle_x * middle_x + middle_y * middle_y)
  focal_length = @zoom * @distance
  (ray_x, ray_y) = (dx / pull / focal_length, dy / pull / focal_length)

  (sin, cos) = (@tilt.to_radians().sin(), @tilt.to_radians().cos())
  depth = @distance * cos / (cos + ray_y * sin)
  (floor_x, floor_y) = (ray_x * depth, ray_y * depth / cos)

  (spin_sin, spin_cos) = (@spin.to_radians().sin(), @spin.to_radians().cos())
  (
    floor_x * spin_cos + floor_y * spin_sin + @canvas_width / 2.0,
    floor_y * spin_cos - floor_x * spin_sin + @canvas_height / 2.0,
  )
}

// The reverse of `sees`, by Newton's method.
pub fn Camera.shows(self, u: F64, v: F64) -> Point {
  var x = F64(@width) / 2.0, y = F64(@height) / 2.0
  for _ in 0..20 {
    (at_u, at_v) = @sees(x, y)
    (right_u, right_v) = @sees(x + 1.0, y)
    (below_u, below_v) = @sees(x, y + 1.0)
    [a, b, c, d] = [right_u - at_u, below_u - at_u, right_v - at_v, below_v - at_v]
    x += ((u - at_u) * d - (v - at_v) * b) / (a * d - b * c)
    y += ((v - at_v) * a - (u - at_u) * c) / (a * d - b * c)
  }

  Point { x, y }
}

pub fn Camera.corners(self) -> Corners {
  Corners {
    top_left: @shows(0.0, 0.0),
    top_right: @shows(@canvas_width, 0.0),
    bottom_right: @shows(@canvas_width, @canvas_height),
    bottom_left: @shows(0.0, @canvas_height),
  }
}

// A photo in RGB.
pub data Shot { pixels: List<u8>, width: i32, height: i32 }

pub fn Shot.photo(self) -> Photo {
  Photo { pixels: @pixels, width: @width, height: @height, stride: @width * 3, channels: 3 }
}

pub fn Shot.image(self) -> Image { Image.of(@photo()) else never }

pub fn Camera.is_on_canvas(self, u: F64, v: F64) -> Bool {
  0.0 <= u <= @canvas_width and 0.0 <= v <= @canvas_height
}

// `color_at` gives the color of each place, on the canvas or off it. A pixel is the mean of four
// samples, on a slanted grid so that they fall at four distances from an upright edge.
pub fn Camera.shoot(self, color_at: fn(F64, F64) -> Rgb) -> Shot {
  @shoot_at([(0.125, 0.375), (0.375, 0.875), (0.625, 0.125), (0.875, 0.625)], color_at)
}

// Each pixel has the color at its center.
pub fn Camera.shoot_centers(self, color_at: fn(F64, F64) -> Rgb) -> Shot {
  @shoot_at([(0.5, 0.5)], color_at)
}

fn Camera.shoot_at(self, samples: [(F64, F64)], color_at: fn(F64, F64) -> Rgb) -> Shot {
  var pixels = List<u8>()
  for y in 0..Int(@height) {
    for x in 0..Int(@width) {
      var sums = [0; 3]
      for (dx, dy) in samples {
        (u, v) = @sees(F64(x) + dx, F64(y) + dy)
        for channel, value in color_at(u, v) { sums[channel] += value }
      }

      for sum in sums { pixels.push(u8((sum + samples.size / 2) / samples.size)) }
    }
  }

  Shot { pixels, width: @width, height: @height }
}

// Rows of white dots on an umber ground, which come right up to the canvas's edges.
pub fn dots(u: F64, v: F64) -> Rgb {
  (dx, dy) = ((u + 1.0).floor_mod(7.0) - 3.5, (v - 1.0).floor_mod(6.0) - 3.0)
  if dx * dx + dy * dy < 4.0 { [250, 245, 235] } else { umber }
}

pub fn Camera.shoot_on_concrete(self, painting: fn(F64, F64) -> Rgb) -> Shot {
  @shoot((u, v) => if @is_on_canvas(u, v) { painting(u, v) } else { concrete })
}

pub fn Shot.add_noise(edit self, seed: Int, levels: Int) {
  var rng = random.new(seed)
  for edit value in @pixels {
    value = u8((Int(value) + rng.between(-levels, levels)).clamp(0, 255))
  }
}

// Blurs the photo as a Gaussian does, with a standard deviation of `sigma` pixels.
pub fn Shot.blur(edit self, sigma: F64) {
  reach = (3.0 * sigma).ceil().to_int_clamped(1, 100)
  weights = List.filled_by(2 * reach + 1, at => (-(F64(at - reach) / sigma).powi(2) / 2.0).exp())
  total = weights.sum()
  var values = @pixels.map(value => F64(value))
  for (stride, count) in [(3, Int(@width)), (3 * Int(@width), Int(@height))] {
    values = List.filled_by(values.size, at => {
      position = at / stride % count
      var sum = 0.0
      for index, weight in weights {
        away = (position + index - reach).clamp(0, count - 1) - position
        sum += weight * values[at + away * stride]
      }

      sum / total
    })
  }

  @pixels = values.map(value => u8(value.round().to_int_clamped(0, 255)))
}
