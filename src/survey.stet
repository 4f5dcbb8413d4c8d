// Walks in from the floor at many places along one side of the canvas, and measures how soft its
// steps are and how grainy its floor is.

import ./arc { Arc }
import ./chord { Chord }
import ./color { roughness }
import ./image { Image }
import ./median { median }
import ./profile { Profile, Span, floor_samples }
import ./steps { Peaks, Walk }

// A step has to be `times_grain` times the floor's grain, and at least `least_levels` of 255.
pub data Sensitivity { least_levels: F64, times_grain: F64 }

pub fn Sensitivity.threshold(self, grain: F64) -> F64 { max(@least_levels, @times_grain * grain) }

const single_walk = Sensitivity { least_levels: 4.0, times_grain: 5.0 }

// A step that shows less of itself than this within its span could be taken for a shadow's slope.
const good_sharpness = 0.65

// Under this, a step is so nearly an even slope that its middle can't be found.
const least_sharpness = 0.6

// The colors on all of a side's walks. `grain` is how much the bare floor's usually changes over
// `span`, and a change that's under `threshold` isn't a step.
pub data Survey {
  image: Image,
  chord: Chord,
  profiles: List<Profile>,
  span: Span,
  grain: F64,
  threshold: F64,
}

// `reach` says how far from the chord the edge could be, at each place along it, and `overrun` how
// many pixels it could go on for past each end. Returns none if the steps are blurred over more
// than `max_span` pixels each way. Nothing outside `fence` is seen.
pub fn Survey.new(
  image: Image,
  chord: Chord,
  reach: fn(F64) -> F64,
  overrun: F64 = 0.0,
  max_span: F64 = 0.0,
  fence: Arc? = none,
) -> Survey? {
  // A larger photo has softer edges, so a step is measured over more pixels. So is a blurred one's.
  least_span = 2 + (chord.length() / 1500.0).to_int_clamped(0, 64)
  var profiles = profiles_along(image, chord, reach, overrun, least_span, fence)
  span = try span_for(profiles, least_span, max_span.to_int_clamped(2, 66))
  if span != least_span {
    profiles = profiles_along(image, chord, reach, overrun, span, fence)
  }

  // There may be little floor between a fence and the edge, so the grain is measured along it.
  grain = if fence is none {
    try median(profiles.flat_map(profile => profile.floor_grain()))
  } else {
    try roughness(profiles.filter_map(profile => profile.colors.first()))
  }

  Survey { image, chord, profiles, span, grain, threshold: single_walk.threshold(grain) }
}

pub fn Survey.peaks(self, threshold: F64) -> List<Peaks> {
  @profiles.map(profile => Peaks.on(profile, threshold))
}

pub fn Survey.walks(self, peaks: [Peaks]) -> List<Walk> {
  peaks.map(own => own.steps(@image, @chord))
}

// Returns how far the bare floor's grain takes its colors from its usual one.
pub fn Survey.grain_leeway(self) -> F64 { single_walk.times_grain * @grain }

// Returns how many levels a walk's boldest change usually is.
pub fn Survey.boldest_change(self) -> F64? {
  median(@profiles.map(profile => profile.greatest_change()))
}

// Compares the boldest step over `span` with the boldest over twice that. It's about 1 for a sharp
// step, and a half for an even slope.
fn sharpness_of(profile: Profile, span: Span) -> F64? {
  whole = Profile { ..profile, span: try Span.of(2 * span) }.greatest_change()
  has_step = whole > single_walk.least_levels
  if has_step { Profile { ..profile, span }.greatest_change() / whole } else { none }
}

// Returns a span that takes in most of a step, or none if even `most` is too narrow.
fn span_for(profiles: [Profile], least: Span, most: Span) -> Span? {
  var span = least
  loop {
    sharpness = median(profiles.filter_map(profile => sharpness_of(profile, span))) else return span
    if sharpness >= good_sharpness { return span }
    if span >= most {
      return if sharpness >= least_sharpness { span } else { none }
    }

    span = min(span + span / 2, most)
  }
}

fn profiles_along(
  image: Image,
  chord: Chord,
  reach: fn(F64) -> F64,
  overrun: F64,
  span: Span,
  fence: Arc?,
) -> List<Profile> {
  count = chord.walk_count()
  extra = (overrun / chord.length() * F64(count)).to_int_clamped(0, count / 8)
  var profiles = List<Profile>()
  for walk in 0..count + 2 * extra {
    along = chord.along_of(walk, count + 2 * extra)
    distance = reach(along.clamp(0.0, 1.0)) + F64(3 * span + floor_samples)
    profiles.push(Profile.new(image, chord, along, distance, span, fence))
  }

  profiles
}
