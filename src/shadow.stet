// Tells a soft shadow from an edge. A shadow darkens the floor gently and in its own hue, and goes
// on doing so for longer than an edge is blurred.

import ./color { Color }
import ./profile { Profile }
import ./steps { Peaks }

// A darkening is in the floor's hue if the cosine of the angle between them is over this.
const least_hue_match = 0.85

// Within one span, a shadow takes no more than this share of the floor's light.
const max_darkening = 0.25

// A slope has leveled off once it's under this share of its steepness at the peak.
const level_share = 0.35

// One that grows this many times steeper than it has been is running into another step.
const max_steepening = 1.75

// A shadow's slope is at least this many spans wide. Dots can make the span too short for a soft
// photo's edges, so a slope that levels off, as it does into a flat border, has to be wider.
const least_width = 3
const least_width_before_flat = 5

// Whether a change of color darkens the floor and leaves its hue much the same.
pub fn is_shading(floor: Color, change: Color) -> Bool {
  -change.dot(floor) > least_hue_match * change.length() * floor.length()
}

// Whether the color soon stops changing after the peak `at`, with no bolder one on the way.
fn levels_off(profile: Profile, at: Int) -> Bool {
  require profile.has_room_at(at)

  end = at + 3 * profile.span
  if end > profile.colors.size - profile.span { return false }
  peak = profile.change(at).length()
  for next in at..end {
    if profile.change(next).length() > peak { return false }
  }

  profile.change(end).length() < level_share * peak
}

// Returns for how many pixels the color goes on changing as it does at the peak `at`.
fn slope_width(profile: Profile, at: Int) -> Int {
  require profile.has_room_at(at)

  (change, span) = (profile.change(at), profile.span)
  var width = 1
  for way in [-1, 1] {
    var least = 1.0
    for away in 1..=3 * span {
      next = at + way * away
      if not span <= next <= profile.colors.size - span { break }
      share = profile.change(next).dot(change) / change.dot(change)
      if not level_share <= share <= max_steepening * least { break }
      least = min(least, share)
      width += 1
    }
  }

  width
}

fn is_in_shadow(profile: Profile, at: Int) -> Bool {
  require profile.has_room_at(at)

  (change, span) = (profile.change(at), profile.span)
  is_gentle = change.length() <= max_darkening * profile.colors[0].length()
  if not is_gentle or not is_shading(profile.colors[at - span], change) { return false }

  width = slope_width(profile, at)
  width >= least_width_before_flat * span
    or (width >= least_width * span and not levels_off(profile, at))
}

pub fn without_shadows(peaks: Peaks) -> Peaks {
  Peaks { ..peaks, positions: peaks.positions.filter(at => not is_in_shadow(peaks.profile, at)) }
}
