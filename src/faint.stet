// Looks for a border that's too faint for one walk to see against the floor's grain. The eye sees
// it because it runs all along the side, and because it's smoother than the floor. So neighboring
// walks are averaged to find its edge, and an edge that has a smooth strip outside it is in doubt.

import ./arc { Arc }
import ./chord { Place }
import ./color { Color, median_color, roughness }
import ./corridor { Corridor }
import ./fence { nearer_end }
import ./line { Candidates, Line, outermost_line }
import ./median { median }
import ./profile { Profile, Span }
import ./reading { Reading }
import ./sampling { smoothed_color }
import ./shadow { is_shading }
import ./survey { Sensitivity, Survey }

// A walk is averaged with this many others each way.
const pooled_neighbors = 7

// Averaging quiets the floor, so a step needn't be so many times a single walk's grain.
const pooled_walk = Sensitivity { least_levels: 6.0, times_grain: 2.0 }

// Grain of up to this many levels may be the camera's noise, which the paint has too.
const max_noise = 3.0

// Averaging is only tried if it could show steps this many levels fainter than single walks did.
const least_gain = 2.0

// Averaging blurs an edge's bumps. So an edge that single walks found is the better trace, unless
// the averaged one is outside it on at least one in this many walks.
const walks_per_gain = 16

// Returns the edge of a border that single walks missed, if there's one outside any `bold` line
// that they found. `outermost` is their outermost arc.
pub fn faint_edge(
  corridor: Corridor,
  single: Reading,
  bold: Line?,
  outermost: Arc?,
) -> List<Place>? {
  if not could_hide_border(single) { return none }
  known: List<Place> = if bold is some(line) and line.borders_floor { line.places() } else { [] }
  quiet = pooled(single, known, try (outermost else Arc.through(known)))
  found = try outermost_line(corridor, Candidates.new(corridor, read_faint_steps(quiet, single)))
  edge = found.places()
  if not found.borders_floor or bounds_shadow(single.survey, edge) { return none }

  inside = known.count(place => {
    beyond = place.outward + corridor.tolerance
    edge.any(other => other.along == place.along and other.outward > beyond)
  })

  if walks_per_gain * inside < known.size { none } else { edge }
}

fn could_hide_border(reading: Reading) -> Bool {
  reading.threshold >= pooled_walk.least_levels + least_gain
}

// Returns how far outward a line is, with its waves but not its specks. It keeps near `arc`.
fn height_of(line: [Place], arc: Arc, along: F64) -> F64 {
  at = line.partition_point(place => place.along < along)
  misses = line[max(0, at - 3)..].first_items(7).map(place => arc.miss(place))
  arc.outward(along) + (median(misses) else 0.0)
}

// Averages each walk with its neighbors along `line`, which may be the inside of a border.
fn pooled(reading: Reading, line: [Place], arc: Arc) -> Survey {
  survey = reading.survey
  is_wavy = arc.median_miss(line) is some(miss) and miss > 1.0
  waves = if is_wavy { line } else { line[..0] }
  span = Span.of(survey.span * 3 / 2) else survey.span
  all = survey.profiles
  var profiles = List<Profile>()
  for at, profile in all {
    around = all[max(0, at - pooled_neighbors)..min(all.size, at + pooled_neighbors + 1)]
    mean = profile.pooled(
      around,
      along => height_of(waves, arc, along),
      F64(5 * span),
      reading.floor_leeway(),
    )
    profiles.push(Profile { ..mean, span })
  }

  // Coarse grain is wider than the gap between walks, so less of it averages out.
  left_over = median(profiles.flat_map(profile => profile.floor_grain())) else 0.0
  grain = max(survey.grain, 2.0 * left_over)
  Survey { ..survey, profiles, span, grain, threshold: pooled_walk.threshold(grain) }
}

// Reads the averaged survey `quiet` for the steps that the `single` walks could have missed. They
// stop at the first bold one, since averaging turns a row of dots into a line.
fn read_faint_steps(quiet: Survey, single: Reading) -> Reading {
  var reading = Reading.unshaded(quiet, quiet.threshold)

  // What's left of a floor's own grain would pass for a JPEG's marks.
  if single.survey.grain <= max_noise { reading = reading.without_marks() }

  for edit walk in reading.walks {
    bold = walk.find_where(step => step.change.length() > 2.0 * single.threshold) else continue
    walk.truncate(bold)
  }

  reading
}

// How the floor or the paint looks all along a line.
data Surface { color: Color, roughness: F64 }

// `offset` is in pixels, outward from the line.
fn Surface.new(survey: Survey, line: [Place], offset: F64) -> Surface? {
  colors = line.map(place => {
    point = survey.chord.point(Place { ..place, outward: place.outward + offset })
    smoothed_color(survey.image, point, survey.chord.direction(), none)
  })

  Surface { color: try median_color(colors), roughness: try roughness(colors) }
}

// A shadow dims the floor's grain as much as its color.
fn Surface.is_smoother(self, floor: Surface) -> Bool {
  2.0 * @roughness < floor.roughness * min(1.0, @color.length() / floor.color.length())
}

// Whether what's inside a line is just darker floor, whose grain still shows.
fn bounds_shadow(survey: Survey, line: [Place]) -> Bool {
  clear = F64(survey.span + 1)
  inside = Surface.new(survey, line, -clear) else return false
  floor = Surface.new(survey, line, clear) else return false
  survey.grain > max_noise
    and is_shading(floor.color, inside.color - floor.color)
    and not inside.is_smoother(floor)
}

// Whether the floor's grain stops short of a line, as it does at a border that only shows by being
// smoother. The true edge is within `radius`, so there's floor to compare with just beyond that.
pub fn has_border_outside(survey: Survey, line: [Place], radius: F64) -> Bool {
  width = radius + 2.0 - (nearer_end(line) else return false)
  clear = F64(2 * survey.span)
  if survey.grain <= max_noise or width <= clear { return false }
  strip = Surface.new(survey, line, clear) else return false
  floor = Surface.new(survey, line, width) else return false
  floor.roughness > max(max_noise, survey.grain / 2.0) and strip.is_smoother(floor)
}
