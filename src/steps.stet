// Walks in from the floor at many places along one side of the canvas, and notes where the color
// steps. The canvas's edge is among the first few steps, before those of its dots.

import vectors { Vec3, vec3 }
import ./geometry { Point }
import ./image { Image, Length }

// The straight line between two rough corners, in clockwise order.
pub data Chord { start: Point, end: Point }

pub fn Chord.length(self) -> F64 { (@end - @start).length() }

pub fn Chord.direction(self) -> Point { (@end - @start) / @length() }

// A place near a chord. `along` is from 0 at its start to 1 at its end, and `outward` is in pixels.
pub data Place { along: F64, outward: F64 }

pub fn Chord.point(self, place: Place) -> Point {
  @start + (@end - @start) * place.along - @direction().turned() * place.outward
}

// The steps that one walk found, outermost first.
pub type Walk = List<Place>

pub const walk_count = 64
const steps_per_walk = 8

// Each walk starts with this many measures of bare floor.
const floor_samples = 4

// A step has to be this many times the floor's median grain, and this many levels of 255.
const grain_factor = 5.0
const least_contrast = 4.0

// `reach` says how far from the chord the edge could be, at each place along it.
pub fn find_steps(image: Image, chord: Chord, reach: fn(F64) -> F64) -> List<Walk> {
  // A larger photo has softer edges, so a step is measured over more pixels.
  span = 2 + (chord.length() / 1500.0).to_int_clamped(0, 64)

  var profiles = List<Profile>()
  for index in 0..walk_count {
    along = (F64(index) + 0.5) / F64(walk_count)
    distance = reach(along) + F64(3 * span + floor_samples)
    profiles.push(Profile.new(image, chord, along, distance, span))
  }

  grain = median(profiles.flat_map(profile => profile.floor_grain()))
  threshold = max(least_contrast, grain_factor * (grain else return []))
  profiles.map(profile => profile.steps(threshold))
}

pub fn median(values: [F64]) -> F64? {
  sorted = values.sorted_by(value => value)
  sorted.get(sorted.size / 2)
}

type Span = Int where 2 <= it <= 66

// The colors on one walk, a pixel apart, of which the first is at `start`.
type Profile { start: Place, colors: List<Vec3<F64>>, span: Span }

// Walks from `distance` outside the chord to as far inside, leaving out what isn't in the photo.
fn Profile.new(image: Image, chord: Chord, along: F64, distance: F64, span: Span) -> Profile {
  limit = distance.ceil().to_int_clamped(0, image.width + image.height)
  direction = chord.direction()
  var colors = List<Vec3<F64>>(), outermost = 0
  for outward in reverse -limit..=limit {
    point = chord.point(Place { along, outward: F64(outward) })
    if not image.contains(point) { continue }
    if colors.is_empty() { outermost = outward }
    colors.push(smoothed_color(image, point, direction))
  }

  Profile { start: Place { along, outward: F64(outermost) }, colors, span }
}

// Returns the mean of the `span` colors from `at` on, less the mean of as many before it.
fn Profile.change(self, at: Int) -> Vec3<F64> {
  require @span <= at <= @colors.size - @span

  var sum = Vec3<F64>.zero()
  for away in 0..@span { sum += @colors[at + away] - @colors[at - 1 - away] }
  sum / F64(@span)
}

fn Profile.floor_grain(self) -> List<F64> {
  var contrasts = List<F64>()
  for at in @span..min(@span + floor_samples, @colors.size - @span) {
    contrasts.push(@change(at).length())
  }

  contrasts
}

fn Profile.steps(self, threshold: F64) -> Walk {
  var contrasts = List.filled(@colors.size, 0.0)
  for at in @span..@colors.size - @span { contrasts[at] = @change(at).length() }

  var steps = Walk()
  for at in @span + 1..@colors.size - @span - 1 {
    peak = contrasts[at]
    if peak < threshold or peak <= contrasts[at - 1] or peak < contrasts[at + 1] { continue }

    // On the slope of a soft shadow, the color was already changing in just the same way.
    if at >= 3 * @span and (@change(at) - @change(at - 2 * @span)).length() < threshold { continue }

    // A camera's sharpening leaves a faint echo beside a strong edge.
    if contrasts[at - @span..at + @span + 1].any(contrast => contrast > 4.0 * peak) { continue }

    steps.push(Place { ..@start, outward: @start.outward - @middle_of_step(at) })
    if steps.size == steps_per_walk { break }
  }

  steps
}

// Returns the mean position of the pixel-to-pixel changes that make up the step near `at`. Those
// that go the other way belong to something else, such as a dot beside the edge.
fn Profile.middle_of_step(self, at: Int) -> F64 {
  require @span <= at <= @colors.size - @span

  change = @change(at)
  var total = 0.0, moment = 0.0
  for index in at - @span + 1..at + @span {
    weight = max((@colors[index] - @colors[index - 1]).dot(change), 0.0)
    total += weight
    moment += weight * (F64(index) - 0.5)
  }

  moment / total
}

// Averages along the edge, which quiets the floor's grain without blurring the edge itself.
fn smoothed_color(image: Image, point: Point, direction: Point) -> Vec3<F64> {
  var sum = Vec3<F64>.zero()
  for distance in -2..=2 {
    sum += interpolated_color(image, point + direction * F64(distance))
  }

  sum / 5.0
}

// The photo's outermost pixels stand for whatever is beyond their centers.
fn interpolated_color(image: Image, point: Point) -> Vec3<F64> {
  (left, right, across) = neighbors(point.x, image.width)
  (top, bottom, down) = neighbors(point.y, image.height)
  above = color(image, left, top).mix(color(image, right, top), across)
  above.mix(color(image, left, bottom).mix(color(image, right, bottom), across), down)
}

// Returns the pixels on either side of a position, and how far it is from the first to the second.
inline fn neighbors(position: F64, count: Length) -> (Int, Int, F64) {
  index = (position - 0.5).clamp(0.0, F64(count - 1))
  first = index.to_int_clamped(0, count - 1)
  (first, min(first + 1, count - 1), index - F64(first))
}

fn color(image: Image, x: Int, y: Int) -> Vec3<F64> {
  require 0 <= x < image.width, 0 <= y < image.height

  first = F64(image.at(x, y, 0))
  if image.channels < 3 { return vec3(first, first, first) }
  vec3(first, F64(image.at(x, y, 1)), F64(image.at(x, y, 2)))
}
