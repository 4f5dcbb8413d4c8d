// The photo's colors along one walk, from the floor in across a side of the canvas.

import ./arc { Arc }
import ./chord { Chord, Place }
import ./color { Color, mean_of_usual }
import ./image { Image }
import ./sampling { smoothed_color }

// A change of color is measured over this many pixels each way.
pub type Span = Int where 2 <= it <= 66

// The colors on one walk, a pixel apart, of which the first is at `start`.
pub data Profile { start: Place, colors: List<Color>, span: Span }

// Walks from `distance` outside the chord to as far inside, leaving out what isn't in the photo.
// The color at `fence` stands for whatever is outside it.
pub fn Profile.new(
  image: Image,
  chord: Chord,
  along: F64,
  distance: F64,
  span: Span,
  fence: Arc?,
) -> Profile {
  farthest = fence?.outward(along) else F64.infinity()
  limit = distance.ceil().to_int_clamped(0, image.width + image.height)
  direction = chord.direction()
  var colors = List<Color>(), outermost = 0
  for outward in reverse -limit..=limit {
    point = chord.point(Place { along, outward: min(F64(outward), farthest) })
    if not image.contains(point) { continue }
    if colors.is_empty() { outermost = outward }
    colors.push(smoothed_color(image, point, direction, colors.first()))
  }

  Profile { start: Place { along, outward: F64(outermost) }, colors, span }
}

// Returns the colors between two distances outward.
pub fn Profile.between(self, outer: F64, inner: F64) -> [Color] {
  first = (@start.outward - outer).ceil().to_int_clamped(0, @colors.size)
  @colors[first..(@start.outward - inner).ceil().to_int_clamped(first, @colors.size)]
}

// Averages the walks `around` this one, which quiets the grain and leaves what runs along `guide`.
// It stops `depth` pixels inside that. A color that's over `leeway` from the usual one is on a drip
// or a stone, and is left out.
pub fn Profile.pooled(
  self,
  around: [Profile],
  guide: fn(F64) -> F64,
  depth: F64,
  leeway: F64,
) -> Profile {
  height = @start.outward - guide(@start.along)
  shifts = around.map(other => {
    lead = other.start.outward - guide(other.start.along) - height
    lead.round().to_int_clamped(-@colors.size, other.colors.size)
  })

  var colors = List<Color>(), row = List<Color>()
  for at in 0..(height + depth).to_int_clamped(0, @colors.size) {
    row.clear()
    for index, other in around {
      if other.colors.get(max(0, at + shifts[index])) is some(next) { row.push(next) }
    }

    colors.push(mean_of_usual(row, leeway) else break)
  }

  Profile { start: @start, colors, span: @span }
}

// Returns the mean of the `span` colors from `at` on, less the mean of as many before it.
pub fn Profile.change(self, at: Int) -> Color {
  require @span <= at <= @colors.size - @span

  var sum = Color.zero()
  for away in 0..@span { sum += @colors[at + away] - @colors[at - 1 - away] }
  sum / F64(@span)
}

// Whether there are enough colors on both sides of `at` to measure a step there.
pub fn Profile.has_room_at(self, at: Int) -> Bool { @span < at < @colors.size - @span - 1 }

pub fn Profile.greatest_change(self) -> F64 {
  var greatest = 0.0
  for at in @span..@colors.size - @span { greatest = max(greatest, @change(at).length()) }
  greatest
}

// Each walk starts with this many measures of bare floor.
pub const floor_samples = 4

pub fn Profile.floor_grain(self) -> List<F64> {
  var contrasts = List<F64>()
  for at in @span..min(@span + floor_samples, @colors.size - @span) {
    contrasts.push(@change(at).length())
  }

  contrasts
}
