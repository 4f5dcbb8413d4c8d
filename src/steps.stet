// Notes where the color steps along one walk. The canvas's edge is among the first few steps,
// before those of its dots.

import ./chord { Chord, Place }
import ./color { Color }
import ./image { Image }
import ./profile { Profile }
import ./sampling { interpolated_color }

// The first color past a step, and the darkest and lightest of the next few pixels. In dot work the
// first is a matter of chance, but the others are much the same everywhere.
pub data Paint { first: Color, darkest: Color, lightest: Color }

// A change of color. Colors that differ from `outside` by up to `leeway` count as the same floor,
// and those that differ by up to `threshold` are lost in its grain.
pub data Step {
  place: Place,
  change: Color,
  outside: Color,
  leeway: F64,
  threshold: F64,
  inside: Paint,
}

pub fn Step.has_outside(self, floor: Color) -> Bool { (floor - @outside).length() <= @leeway }

pub fn Step.shares_floor(self, other: Step) -> Bool {
  @has_outside(other.outside) and other.has_outside(@outside)
}

// The steps that one walk found, outermost first.
pub type Walk = List<Step>

const steps_per_walk = 8

// A camera's sharpening leaves an echo beside an edge, which is over this many times bolder.
const edge_to_echo = 4.0

// Where a profile's color changes most steeply, and by at least `threshold`, outermost first.
pub data Peaks { profile: read Profile, threshold: F64, positions: List<Size> }
  where every at in positions { profile.has_room_at(at) }

pub fn Peaks.on(profile: Profile, threshold: F64) -> Peaks {
  (span, size) = (profile.span, profile.colors.size)
  var contrasts = List.filled(size, 0.0)
  for at in span..size - span { contrasts[at] = profile.change(at).length() }

  var positions = List<Size>()
  for at in span + 1..size - span - 1 {
    peak = contrasts[at]
    if peak < threshold or peak <= contrasts[at - 1] or peak < contrasts[at + 1] { continue }
    if contrasts[at - span..at + span + 1].any(other => other > edge_to_echo * peak) { continue }
    if not is_on_steady_slope(profile, at, threshold) { positions.push(at) }
  }

  Peaks { profile, threshold, positions }
}

// Grain makes small peaks on any long slope, where the color was already changing in that way.
fn is_on_steady_slope(profile: Profile, at: Int, threshold: F64) -> Bool {
  require profile.has_room_at(at)

  earlier = at - 2 * profile.span
  earlier >= profile.span and (profile.change(at) - profile.change(earlier)).length() < threshold
}

// Returns a step for each of the first few peaks.
pub fn Peaks.steps(self, image: Image, chord: Chord) -> Walk {
  (start, span) = (@profile.start, @profile.span)
  var steps = Walk(), past_last_step = 0
  for at in @positions.first_items(steps_per_walk) {
    // A slanted edge is smeared, so the color outside is taken well back, if no step is in the way.
    back = past_last_step.clamp(at - 2 * span - 1, at - span - 1)
    change = @profile.change(at)
    steps.push(Step {
      place: Place { ..start, outward: start.outward - middle_of_step(@profile, at) },
      change,
      outside: @profile.colors[back],
      leeway: max(0.7 * @threshold, change.length() / 4.0),
      threshold: @threshold,
      inside: paint_from(@profile, at + span, image, chord),
    })

    past_last_step = at + span
  }

  steps
}

// The extremes are of single pixels, and from beside the walk too, in case it passes between dots.
fn paint_from(profile: Profile, at: Int, image: Image, chord: Chord) -> Paint {
  require 0 <= at < profile.colors.size

  start = chord.point(Place { ..profile.start, outward: profile.start.outward - F64(at) })
  along = chord.direction() * F64(profile.span)
  first = profile.colors[at]
  var darkest = first, lightest = first
  for depth in 1..=3 {
    for side in -1..=1 {
      next = interpolated_color(image, start + along.turned() * F64(depth) + along * F64(side))
      if next.dot(next) < darkest.dot(darkest) { darkest = next }
      if next.dot(next) > lightest.dot(lightest) { lightest = next }
    }
  }

  Paint { first, darkest, lightest }
}

// Returns the mean position of the pixel-to-pixel changes that make up the step near `at`. Those
// that go the other way belong to something else, such as a dot beside the edge.
fn middle_of_step(profile: Profile, at: Int) -> F64 {
  require profile.span <= at <= profile.colors.size - profile.span

  change = profile.change(at)
  var total = 0.0, moment = 0.0
  for index in at - profile.span + 1..at + profile.span {
    weight = max((profile.colors[index] - profile.colors[index - 1]).dot(change), 0.0)
    total += weight
    moment += weight * (F64(index) - 0.5)
  }

  moment / total
}
