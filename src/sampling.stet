// Reads the photo's color at a point, for finding edges. The view's own pixels are made elsewhere.

import vectors { vec3 }
import ./color { Color }
import ./geometry { Point }
import ./image { Image, Length }

// Averages along the edge, which quiets the floor's grain without blurring the edge itself. Light
// dots and a dark ground can average out to the floor's color, though, and hide an edge that cuts
// through them. So where most of the pixels are plainly less like the floor than their mean is, the
// least like it is taken instead.
pub fn smoothed_color(image: Image, point: Point, direction: Point, floor: Color?) -> Color {
  var colors = [Color.zero(); 5], sum = Color.zero()
  for index, edit next in colors {
    next = interpolated_color(image, point + direction * F64(index - 2))
    sum += next
  }

  mean = sum / 5.0
  from = floor else return mean
  mean_distance = (mean - from).length()
  is_disguised = colors.count(next => (next - from).length() > max(40.0, 1.2 * mean_distance)) >= 3
  if is_disguised { colors.max_by(next => (next - from).length()) else mean } else { mean }
}

// The photo's outermost pixels stand for whatever is beyond their centers.
pub fn interpolated_color(image: Image, point: Point) -> Color {
  (left, right, across) = neighbors(point.x, image.width)
  (top, bottom, down) = neighbors(point.y, image.height)
  above = pixel_color(image, left, top).mix(pixel_color(image, right, top), across)
  above.mix(pixel_color(image, left, bottom).mix(pixel_color(image, right, bottom), across), down)
}

// Returns the pixels on either side of a position, and how far it is from the first to the second.
inline fn neighbors(position: F64, count: Length) -> (Int, Int, F64) {
  index = (position - 0.5).clamp(0.0, F64(count - 1))
  first = index.to_int_clamped(0, count - 1)
  (first, min(first + 1, count - 1), index - F64(first))
}

pub fn nearest_color(image: Image, point: Point) -> Color {
  x = point.x.to_int_clamped(0, image.width - 1)
  pixel_color(image, x, point.y.to_int_clamped(0, image.height - 1))
}

fn pixel_color(image: Image, x: Int, y: Int) -> Color {
  require 0 <= x < image.width, 0 <= y < image.height

  first = F64(image.at(x, y, 0))
  if image.channels < 3 { return vec3(first, first, first) }
  vec3(first, F64(image.at(x, y, 1)), F64(image.at(x, y, 2)))
}
