// Colors in levels of 255, and ways to sum up many of them.

import vectors { Vec3, vec3 }
import ./median { median }

pub type Color = Vec3<F64>

// Returns the color whose brightness is the median.
pub fn usual_color(colors: [Color]) -> Color? {
  colors.sorted_by(color => color.length()).get(colors.size / 2)
}

pub fn mean_color(colors: [Color]) -> Color? {
  if colors.is_empty() { return none }
  var sum = Color.zero()
  for next in colors { sum += next }
  sum / F64(colors.size)
}

// Returns the mean of the colors that are within `leeway` of a usual one. That's the median of just
// five of them, since sorting them all would take longer than the rest of the search.
pub fn mean_of_usual(colors: [Color], leeway: F64) -> Color? {
  var five = [Color.zero(); 5]
  for at, edit next in five { next = try colors.get(colors.size * (2 * at + 1) / 10) }
  usual = try five.first_where(own => {
    five.count(other => other.dot(other) < own.dot(own)) <= 2
      and five.count(other => other.dot(other) > own.dot(own)) <= 2
  })

  var sum = Color.zero(), count = 0.0
  for next in colors {
    offset = next - usual
    if offset.dot(offset) <= leeway * leeway { (sum, count) = (sum + next, count + 1.0) }
  }

  sum / count
}

// Returns each channel's median.
pub fn median_color(colors: [Color]) -> Color? {
  vec3(
    try median(colors.map(next => next.x)),
    try median(colors.map(next => next.y)),
    try median(colors.map(next => next.z)),
  )
}

// Returns how much a row of colors, one from each walk, usually changes. Neighboring walks can see
// the same grain, so each is compared with the next but one.
pub fn roughness(colors: [Color]) -> F64? {
  var contrasts = List<F64>()
  for at in 2..colors.size { contrasts.push((colors[at] - colors[at - 2]).length()) }
  median(contrasts)
}
