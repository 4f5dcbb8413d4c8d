// Tells a canvas's own edge from the stones, drips and cracks that a trail also goes round. The
// rule is that what juts from an edge abruptly, and in other colors, isn't canvas.

import ./arc { Arc }
import ./color { Color }
import ./median { median }
import ./steps { Paint }
import ./trail { Sighting }

// Colors are compared over this many sightings on each side of where a stretch begins or ends.
pub const neighbors = 8

// Paints that differ by no more than this many levels of 255 are the same.
pub const paint_leeway = 24.0

// A stretch that fewer walks cross is a speck.
const least_stretch = 5

// A stretch that this many walks cross counts however low it is.
pub const long_stretch = 32

fn ranked(colors: [Color], thirds: Int) -> Color? {
  require 0 <= thirds < 3

  colors.sorted_by(color => color.length()).get(colors.size * thirds / 3)
}

// Some walks pass between dots, so the darkest and lightest colors lean toward the extremes.
fn typical_paint(sightings: [Sighting]) -> Paint? {
  paints = sightings.map(seen => seen.step.inside)
  Paint {
    first: try ranked(paints.map(paint => paint.first), 1),
    darkest: try ranked(paints.map(paint => paint.darkest), 1),
    lightest: try ranked(paints.map(paint => paint.lightest), 2),
  }
}

fn is_same_paint(beside: [Sighting], stretch: [Sighting]) -> Bool {
  if beside.size < neighbors / 2 { return false }
  a = typical_paint(beside) else return false
  b = typical_paint(stretch) else return false
  range = min((a.lightest - a.darkest).length(), (b.lightest - b.darkest).length())
  paints_match(a, b, max(paint_leeway, range / 3.0))
}

// Two colors of the three are enough, since dots or a narrow border can upset one. `leeway` is for
// the darkest and the lightest.
pub fn paints_match(a: Paint, b: Paint, leeway: F64) -> Bool {
  matches = [
    (a.first - b.first).length() <= paint_leeway,
    (a.darkest - b.darkest).length() <= leeway,
    (a.lightest - b.lightest).length() <= leeway,
  ]

  matches.count(is_match => is_match) >= 2
}

fn is_same_floor(beside: [Sighting], stretch: [Sighting]) -> Bool {
  bare = stretch.count(seen => {
    seen.borders_floor
      and 2 * beside.count(other => seen.step.shares_floor(other.step)) > beside.size
  })

  2 * bare > stretch.size
}

// Canvas that sticks out has the paint of the edge beside it, and a dent has that edge's floor.
fn has_colors_of_edge(
  before: [Sighting],
  stretch: [Sighting],
  after: [Sighting],
  is_outward: Bool,
) -> Bool {
  middle = without_ends(stretch)
  (last, next) = (before.last_items(neighbors), after.first_items(neighbors))
  if not is_outward { return is_same_floor(last + next, middle) }
  is_same_paint(last, middle.first_items(neighbors))
    or is_same_paint(next, middle.last_items(neighbors))
}

// A stretch's ends are blurred into what's beside them.
fn without_ends<T>(stretch: [T]) -> [T] {
  blurred = min(2, max(0, stretch.size - 1) / 2)
  stretch[blurred..stretch.size - blurred]
}

// `miss` is how many pixels a sighting is outside the arc that most of its trail keeps to.
pub data Measured { seen: Sighting, miss: F64 }

pub fn measure(arc: Arc, sightings: [Sighting]) -> List<Measured> {
  sightings.map(seen => Measured { seen, miss: arc.miss(seen.place()) })
}

fn side_of(item: Measured, limit: F64) -> Int { Int(item.miss > limit) - Int(item.miss < -limit) }

// Splits a trail where it leaves the arc or comes back, and where it leaps away from close by.
fn stretches_of(trail: [Measured], limit: F64, speck: F64) -> List<List<Measured>> {
  var stretches = List<List<Measured>>(), stretch = List<Measured>()
  for next in trail {
    if stretch.last() is some(last) {
      is_close = min(last.miss.abs(), next.miss.abs()) <= max(limit, speck)
      is_leap = is_close and (next.miss - last.miss).abs() > speck
      if is_leap or side_of(last, limit) != side_of(next, limit) {
        stretches.push(replace(edit stretch, []))
      }
    }

    stretch.push(next)
  }

  stretches.push(stretch)
  stretches
}

// Keeps what's within `limit` pixels of an arc, and the stretches farther off that are canvas too.
// `is_clutter` can rule out more of those, and is told whether the stretch leaves the arc gently.
fn keep_canvas(
  trail: [Measured],
  limit: F64,
  speck: F64,
  is_clutter: fn([Measured], Bool) -> Bool,
) -> List<Sighting> {
  on_arc = trail.filter(item => item.miss.abs() <= limit).map(item => item.seen)
  var kept = List<Sighting>()
  for measured in stretches_of(trail, limit, speck) {
    first = measured.first() else continue
    stretch = measured.map(item => item.seen)
    if first.miss.abs() <= limit {
      kept.extend(stretch)
      continue
    }

    // A wave leaves the arc gradually at both ends, where a stone stands out at once.
    after = on_arc.filter(seen => seen.walk > first.seen.walk)
    foot = limit + 0.4 * speck
    is_gentle = (kept.is_empty() or measured.first_items(2).all(item => item.miss.abs() <= foot))
      and (after.is_empty() or measured.last_items(2).all(item => item.miss.abs() <= foot))
    if is_clutter(measured, is_gentle) { continue }

    is_outward = first.miss > 0.0
    if (is_outward and is_gentle) or has_colors_of_edge(kept, stretch, after, is_outward) {
      kept.extend(stretch)
    }
  }

  kept
}

// Takes out what's over `limit` pixels from a wavy edge's arc, and isn't canvas. A change of up to
// `speck` pixels from one walk to the next isn't a leap.
pub fn without_strays(trail: [Measured], limit: F64, speck: F64) -> List<Sighting> {
  keep_canvas(trail, limit, speck, (_, _) => false)
}

// The same for a straight edge, beside which small things stand out too. `on_arc` is every sighting
// that's on its arc, whether or not the trail took it.
pub fn without_clutter(
  trail: [Measured],
  limit: F64,
  speck: F64,
  on_arc: [Sighting],
) -> List<Sighting> {
  keep_canvas(trail, limit, speck, (stretch, is_gentle) => {
    low = if is_gentle { speck } else { 2.0 * speck }
    is_low = stretch.count(item => item.miss.abs() > low) < 3
    stretch.size < least_stretch
      or (is_low and stretch.size < long_stretch)
      or starts_on_crack(stretch, speck, on_arc)
      or starts_on_crack(stretch.reversed(), speck, on_arc)
  })
}

// A crack that meets the edge makes a wedge, behind whose thick end the edge still shows. The first
// two walks there see the edge beside them anyway, so they say nothing.
fn starts_on_crack(stretch: [Measured], speck: F64, on_arc: [Sighting]) -> Bool {
  [first, _, third, fourth, ..] = stretch else return false
  first.miss > 1.5 * speck
    and stretch.all(item => item.miss <= first.miss + speck / 2.0)
    and [third, fourth].all(item => on_arc.any(seen => seen.walk == item.seen.walk))
}

// `height` is how far outward a trail is at a sighting, going by the median of those around it.
type Level { seen: Sighting, height: F64, is_kept: Bool = true }

fn levels_of(sightings: [Sighting], neighbors_each_way: Size) -> List<Level> {
  claim result.size == sightings.size

  var levels = List<Level>()
  for at, seen in sightings {
    reach = min(neighbors_each_way, min(at, sightings.size - 1 - at))
    around = sightings[at - reach..at + reach + 1].map(other => other.place().outward)
    levels.push(Level { seen, height: median(around) else seen.place().outward })
  }

  levels
}

// Returns what most of the values are well under, or `least` if that's more.
fn unusual_size(values: [F64], least: F64) -> F64 {
  sizes = values.map(value => value.abs()).sorted_by(size => size)
  max(least, 2.5 * (sizes.get(sizes.size * 3 / 4) else 0.0))
}

fn Level.blip(self) -> F64 { @seen.place().outward - @height }

fn without_specks(sightings: [Sighting], least_speck: F64) -> List<Sighting> {
  levels = levels_of(sightings, least_stretch - 1)
  speck = unusual_size(levels.map(level => level.blip()), least_speck)
  levels.filter(level => level.blip().abs() <= speck).map(level => level.seen)
}

// Where walks were missed, a wave has had longer to rise, so the same rise counts for less.
fn Level.rise_to(self, other: Level) -> F64 {
  (other.height - @height) / (F64(other.seen.walk - @seen.walk).abs() / 2.0).sqrt()
}

// Returns where a jut could start, and where one could end. That's at the trail's own ends, and
// where it turns up much more sharply than its waves do.
fn feet_of(levels: [Level], least_turn: F64) -> (List<Int>, List<Int>) {
  var rises = List<(Int, F64, F64)>()
  for at in 2..levels.size - 2 {
    rises.push((at, levels[at].rise_to(levels[at - 2]), levels[at].rise_to(levels[at + 2])))
  }

  sharp = unusual_size(rises.map(((_, back, ahead)) => back + ahead), least_turn)
  var starts: List<Int> = [0], ends: List<Int> = [levels.size]
  for (at, back, ahead) in rises {
    if back + ahead <= sharp { continue }
    if ahead > back { starts.push(at + 1) } else { ends.push(at) }
  }

  (starts, ends)
}

fn without_juts(sightings: [Sighting], least_turn: F64, is_outward: Bool) -> List<Sighting> {
  var levels = levels_of(sightings, 2)
  if not is_outward {
    for edit level in levels { level.height = -level.height }
  }

  (starts, ends) = feet_of(levels, least_turn)
  for start in starts {
    for end in ends {
      // What takes up more of the trail than this would leave too little to be an edge.
      if not 0 <= start < end <= levels.size or end - start > levels.size * 2 / 5 { continue }
      base = [start - 1, end].filter_map(at => levels.get(at)?.height).min_by(height => height)
        else continue
      stands_out =
        without_ends(levels[start..end]).all(level => level.height > base + least_turn / 2.0)
      (before, after) = (sightings[..start], sightings[end..])
      if stands_out and not has_colors_of_edge(before, sightings[start..end], after, is_outward) {
        for edit level in levels[start..end] { level.is_kept = false }
      }
    }
  }

  levels.filter(level => level.is_kept).map(level => level.seen)
}

// Takes stones and drips out of a trail that needn't keep to any arc. A trail can go round either
// side of a stone, and where it meets one it turns by at least `least_turn` pixels in two walks.
pub fn without_stones(sightings: [Sighting], least_turn: F64) -> List<Sighting> {
  outer = without_juts(sightings, least_turn, is_outward: false)
  without_specks(without_juts(outer, least_turn, is_outward: true), least_turn / 2.0)
}
