// Walks in from the floor at many places along one side of the canvas, and notes where the color
// steps. The canvas's edge is among the first few steps, before those of its dots.

import ./arc { Arc }
import ./chord { Chord, Place }
import ./color { Color, mean_of_usual, roughness }
import ./image { Image }
import ./median { median }
import ./sampling { interpolated_color, smoothed_color }

// The first color past a step, and the darkest and lightest of the next few pixels. In dot work the
// first is a matter of chance, but the others are much the same everywhere.
pub data Paint { first: Color, darkest: Color, lightest: Color }

// A change of color. Colors that differ from `outside` by up to `leeway` count as the same floor,
// and those that differ by up to `threshold` are lost in its grain.
pub data Step {
  place: Place,
  change: Color,
  outside: Color,
  leeway: F64,
  threshold: F64,
  inside: Paint,
}

pub fn Step.has_outside(self, floor: Color) -> Bool { (floor - @outside).length() <= @leeway }

pub fn Step.shares_floor(self, other: Step) -> Bool {
  @has_outside(other.outside) and other.has_outside(@outside)
}

// The steps that one walk found, outermost first.
pub type Walk = List<Step>

const steps_per_walk = 8

// A camera's sharpening leaves an echo beside an edge, which is over this many times bolder.
const edge_to_echo = 4.0

// Each walk starts with this many measures of bare floor.
const floor_samples = 4

// A step has to be this many times the floor's median grain, and this many levels of 255.
const grain_factor = 5.0
const least_contrast = 4.0

// A step that shows less of itself than this within its span could be taken for a shadow's slope.
const good_sharpness = 0.65

// Under this, a step is so nearly an even slope that its middle can't be found.
const least_sharpness = 0.6

// The colors on all of a side's walks. `grain` is how much the bare floor's usually changes over
// `span`, and a change that's under `threshold` isn't a step.
pub data Survey {
  image: Image,
  chord: Chord,
  profiles: List<Profile>,
  span: Span,
  grain: F64,
  threshold: F64,
}

// `reach` says how far from the chord the edge could be, at each place along it, and `overrun` how
// many pixels it could go on for past each end. Returns none if the steps are blurred over more
// than `max_span` pixels each way. Nothing outside `fence` is seen.
pub fn Survey.new(
  image: Image,
  chord: Chord,
  reach: fn(F64) -> F64,
  overrun: F64 = 0.0,
  max_span: F64 = 0.0,
  fence: Arc? = none,
) -> Survey? {
  // A larger photo has softer edges, so a step is measured over more pixels. So is a blurred one's.
  least_span = 2 + (chord.length() / 1500.0).to_int_clamped(0, 64)
  var profiles = profiles_along(image, chord, reach, overrun, least_span, fence)
  span = try span_for(profiles, least_span, max_span.to_int_clamped(2, 66))
  if span != least_span {
    profiles = profiles_along(image, chord, reach, overrun, span, fence)
  }

  // There may be little floor between a fence and the edge, so the grain is measured along it.
  grain = if fence is none {
    try median(profiles.flat_map(profile => profile.floor_grain()))
  } else {
    try roughness(profiles.filter_map(profile => profile.colors.first()))
  }

  threshold = max(least_contrast, grain_factor * grain)
  Survey { image, chord, profiles, span, grain, threshold }
}

pub fn Survey.peaks(self, threshold: F64) -> List<Peaks> {
  @profiles.map(profile => Peaks.on(profile, threshold))
}

pub fn Survey.walks(self, peaks: [Peaks]) -> List<Walk> {
  peaks.map(own => own.steps(@image, @chord))
}

// Returns how far the bare floor's grain takes its colors from its usual one.
pub fn Survey.grain_leeway(self) -> F64 { grain_factor * @grain }

// Returns how many levels a walk's boldest change usually is.
pub fn Survey.boldest_change(self) -> F64? {
  median(@profiles.map(profile => profile.greatest_change()))
}

// Returns a span that takes in most of a step, or none if even `most` is too narrow.
fn span_for(profiles: [Profile], least: Span, most: Span) -> Span? {
  var span = least
  loop {
    sharpness = median(profiles.filter_map(profile => profile.sharpness(span))) else return span
    if sharpness >= good_sharpness { return span }
    if span >= most {
      return if sharpness >= least_sharpness { span } else { none }
    }

    span = min(span + span / 2, most)
  }
}

fn profiles_along(
  image: Image,
  chord: Chord,
  reach: fn(F64) -> F64,
  overrun: F64,
  span: Span,
  fence: Arc?,
) -> List<Profile> {
  count = chord.walk_count()
  extra = (overrun / chord.length() * F64(count)).to_int_clamped(0, count / 8)
  var profiles = List<Profile>()
  for walk in 0..count + 2 * extra {
    along = chord.along_of(walk, count + 2 * extra)
    distance = reach(along.clamp(0.0, 1.0)) + F64(3 * span + floor_samples)
    profiles.push(Profile.new(image, chord, along, distance, span, fence))
  }

  profiles
}

pub type Span = Int where 2 <= it <= 66

// The colors on one walk, a pixel apart, of which the first is at `start`.
pub data Profile { start: Place, colors: List<Color>, span: Span }

// Walks from `distance` outside the chord to as far inside, leaving out what isn't in the photo.
// The color at `fence` stands for whatever is outside it.
pub fn Profile.new(
  image: Image,
  chord: Chord,
  along: F64,
  distance: F64,
  span: Span,
  fence: Arc?,
) -> Profile {
  farthest = fence?.outward(along) else F64.infinity()
  limit = distance.ceil().to_int_clamped(0, image.width + image.height)
  direction = chord.direction()
  var colors = List<Color>(), outermost = 0
  for outward in reverse -limit..=limit {
    point = chord.point(Place { along, outward: min(F64(outward), farthest) })
    if not image.contains(point) { continue }
    if colors.is_empty() { outermost = outward }
    colors.push(smoothed_color(image, point, direction, colors.first()))
  }

  Profile { start: Place { along, outward: F64(outermost) }, colors, span }
}

// Returns the colors between two distances outward.
pub fn Profile.between(self, outer: F64, inner: F64) -> [Color] {
  first = (@start.outward - outer).ceil().to_int_clamped(0, @colors.size)
  @colors[first..(@start.outward - inner).ceil().to_int_clamped(first, @colors.size)]
}

// Averages the walks `around` this one, which quiets the grain and leaves what runs along `guide`.
// It stops `depth` pixels inside that. A color that's over `leeway` from the usual one is on a drip
// or a stone, and is left out.
pub fn Profile.pooled(
  self,
  around: [Profile],
  guide: fn(F64) -> F64,
  depth: F64,
  leeway: F64,
) -> Profile {
  height = @start.outward - guide(@start.along)
  shifts = around.map(other => {
    lead = other.start.outward - guide(other.start.along) - height
    lead.round().to_int_clamped(-@colors.size, other.colors.size)
  })

  var colors = List<Color>(), row = List<Color>()
  for at in 0..(height + depth).to_int_clamped(0, @colors.size) {
    row.clear()
    for index, other in around {
      if other.colors.get(max(0, at + shifts[index])) is some(next) { row.push(next) }
    }

    colors.push(mean_of_usual(row, leeway) else break)
  }

  Profile { start: @start, colors, span: @span }
}

// Returns the mean of the `span` colors from `at` on, less the mean of as many before it.
pub fn Profile.change(self, at: Int) -> Color {
  require @span <= at <= @colors.size - @span

  var sum = Color.zero()
  for away in 0..@span { sum += @colors[at + away] - @colors[at - 1 - away] }
  sum / F64(@span)
}

fn Profile.greatest_change(self) -> F64 {
  var greatest = 0.0
  for at in @span..@colors.size - @span { greatest = max(greatest, @change(at).length()) }
  greatest
}

// Compares the boldest step over `span` with the boldest over twice that. It's about 1 for a sharp
// step, and a half for an even slope.
fn Profile.sharpness(self, span: Span) -> F64? {
  whole = Profile { ..self, span: try Span.of(2 * span) }.greatest_change()
  if whole > least_contrast { Profile { ..self, span }.greatest_change() / whole } else { none }
}

pub fn Profile.floor_grain(self) -> List<F64> {
  var contrasts = List<F64>()
  for at in @span..min(@span + floor_samples, @colors.size - @span) {
    contrasts.push(@change(at).length())
  }

  contrasts
}

// Whether there are enough colors on both sides of `at` to measure a step there.
pub fn Profile.has_room_at(self, at: Int) -> Bool { @span < at < @colors.size - @span - 1 }

// Where a profile's color changes most steeply, and by at least `threshold`, outermost first.
pub data Peaks { profile: read Profile, threshold: F64, positions: List<Size> }
  where every at in positions { profile.has_room_at(at) }

pub fn Peaks.on(profile: Profile, threshold: F64) -> Peaks {
  (span, size) = (profile.span, profile.colors.size)
  var contrasts = List.filled(size, 0.0)
  for at in span..size - span { contrasts[at] = profile.change(at).length() }

  var positions = List<Size>()
  for at in span + 1..size - span - 1 {
    peak = contrasts[at]
    if peak < threshold or peak <= contrasts[at - 1] or peak < contrasts[at + 1] { continue }
    if contrasts[at - span..at + span + 1].any(other => other > edge_to_echo * peak) { continue }
    if not profile.is_on_steady_slope(at, threshold) { positions.push(at) }
  }

  Peaks { profile, threshold, positions }
}

// Grain makes small peaks on any long slope, where the color was already changing in that way.
fn Profile.is_on_steady_slope(self, at: Int, threshold: F64) -> Bool {
  require @has_room_at(at)

  at >= 3 * @span and (@change(at) - @change(at - 2 * @span)).length() < threshold
}

// Returns a step for each of the first few peaks.
pub fn Peaks.steps(self, image: Image, chord: Chord) -> Walk {
  (start, span) = (@profile.start, @profile.span)
  var steps = Walk(), past_last_step = 0
  for at in @positions.first_items(steps_per_walk) {
    // A slanted edge is smeared, so the color outside is taken well back, if no step is in the way.
    back = past_last_step.clamp(at - 2 * span - 1, at - span - 1)
    change = @profile.change(at)
    steps.push(Step {
      place: Place { ..start, outward: start.outward - @profile.middle_of_step(at) },
      change,
      outside: @profile.colors[back],
      leeway: max(0.7 * @threshold, change.length() / 4.0),
      threshold: @threshold,
      inside: @profile.paint_from(at + span, image, chord),
    })

    past_last_step = at + span
  }

  steps
}

// The extremes are of single pixels, and from beside the walk too, in case it passes between dots.
fn Profile.paint_from(self, at: Int, image: Image, chord: Chord) -> Paint {
  require 0 <= at < @colors.size

  start = chord.point(Place { ..@start, outward: @start.outward - F64(at) })
  along = chord.direction() * F64(@span)
  first = @colors[at]
  var darkest = first, lightest = first
  for depth in 1..=3 {
    for side in -1..=1 {
      next = interpolated_color(image, start + along.turned() * F64(depth) + along * F64(side))
      if next.dot(next) < darkest.dot(darkest) { darkest = next }
      if next.dot(next) > lightest.dot(lightest) { lightest = next }
    }
  }

  Paint { first, darkest, lightest }
}

// Returns the mean position of the pixel-to-pixel changes that make up the step near `at`. Those
// that go the other way belong to something else, such as a dot beside the edge.
fn Profile.middle_of_step(self, at: Int) -> F64 {
  require @span <= at <= @colors.size - @span

  change = @change(at)
  var total = 0.0, moment = 0.0
  for index in at - @span + 1..at + @span {
    weight = max((@colors[index] - @colors[index - 1]).dot(change), 0.0)
    total += weight
    moment += weight * (F64(index) - 0.5)
  }

  moment / total
}
