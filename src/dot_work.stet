// Tells dot work from drips. On a ground of the floor's color, dots are islands just as drips are.
// The rule is that what's dotted more thickly than the floor is paint, and that its outermost dots
// stand for the canvas's edge.

import math { pi }
import ./chord { Chord, Place }
import ./corridor { Corridor }
import ./image { Image }
import ./median { median }
import ./steps { Step, Walk }

// Tips are chained at the distance within which a drip on the floor has `neighbors` others, on
// average. Chance seldom makes a chain of `least_size`.
table Chain | neighbors: F64 | least_size: Int {
  close     | 0.6            | 8
  loose     | 1.5            | 30
}

// The rim is the median over this many walks each way, which evens out dots and passes over drips.
const rim_walks = 12

// `step` is at a dot's tip, and `reach` is how many pixels of the rim it stands for, each way.
pub data Dot { step: Step, reach: F64 }

fn distance_to_nearest(tip: Step, tips: [Step], chord: Chord) -> F64? {
  distances = tips.map(other => chord.distance(tip.place, other.place))
  distances.filter(distance => distance > 0.0).min_by(distance => distance)
}

// Returns how many pixels it usually is from one of the tips to the nearest other.
fn usual_spacing(tips: [Step], chord: Chord) -> F64? {
  median(tips.filter_map(tip => distance_to_nearest(tip, tips, chord)))
}

// Returns how far outward a strip of floor starts and ends. It's beyond any edge, or else it's what
// can be seen of the 15 pixels that a photographer leaves beside the frame.
fn floor_strip(
  corridor: Corridor,
  image: Image,
  chord: Chord,
  along: F64,
  least_width: F64,
) -> (F64, F64) {
  room = image.room(chord.point(Place { along, outward: 0.0 }), -chord.direction().turned())
  end = min(corridor.reach(along), room - 3.0)
  (min(corridor.outermost(along), end - least_width), end)
}

// Returns how many drips the floor has to each square pixel. A short strip can have few by chance,
// which would make the rest pass for dot work, so it's credited with four more.
fn drip_density(corridor: Corridor, image: Image, chord: Chord, tips: [Step]) -> F64 {
  // A floor with a sparse pattern mustn't seem bare because the strip falls between its rows.
  spacing = usual_spacing(tips, chord) else 0.0
  least_width = max(10.0, if spacing > 1.5 * corridor.allowance { 1.2 * spacing } else { 0.0 })
  drips = tips.count(tip => {
    place = tip.place
    (start, end) = floor_strip(corridor, image, chord, place.along, least_width)
    0.0 <= place.along <= 1.0 and start <= place.outward <= end
  })

  var width = 0.0
  for at in 0..16 {
    (start, end) = floor_strip(corridor, image, chord, (F64(at) + 0.5) / 16.0, least_width)
    width += (end - start) / 16.0
  }

  F64(drips + 4) / (width * chord.length())
}

// Returns the tips that are in long enough chains, each within `link` pixels of another.
fn in_chains(take rest: List<Step>, chord: Chord, link: F64, least_size: Int) -> List<Step> {
  var chained = List<Step>()
  while rest.pop() is some(first) {
    var chain = List<Step>(), pending: List<Step> = [first]
    while pending.pop() is some(next) {
      chain.push(next)
      pending.extend(rest.filter(other => chord.distance(next.place, other.place) <= link))
      rest.retain(other => chord.distance(next.place, other.place) > link)
    }

    if chain.size >= least_size { chained.extend(chain) }
  }

  chained
}

// Returns the tips that are dot work.
pub fn dots_among(corridor: Corridor, image: Image, chord: Chord, tips: [Step]) -> List<Dot> {
  density = drip_density(corridor, image, chord, tips)
  [close, loose] = Chain.all.map(chain => {
    in_chains(tips, chord, (chain.neighbors / (pi * density)).sqrt(), chain.least_size)
  }) else never

  // Loose chains take in more of the drips beside them, so they're used only if they add much.
  more = loose.filter(tip => not close.has(tip))
  dots = if 3 * more.size > close.size { close + more } else { close }
  dots.filter_map(dot => Dot {
    step: dot,
    reach: 0.6 * (try distance_to_nearest(dot, dots, chord)),
  })
}

// Returns a step at the rim for each walk that crosses dot work, even if it passes between the
// dots.
fn rim_of(dots: [Dot], chord: Chord, walk_total: Size) -> List<Step?> {
  outermost = List.filled_by(walk_total, walk => {
    along = chord.along_of(walk, walk_total)
    dots
      .filter(dot => (along - dot.step.place.along).abs() * chord.length() <= dot.reach)
      .max_by(dot => dot.step.place.outward)?.step
  })

  List.filled_by(walk_total, walk => {
    if outermost[walk] is none { return none }
    around =
      outermost[max(0, walk - rim_walks)..].first_items(2 * rim_walks + 1).filter_map(step => step)
    middle = try around.sorted_by(step => step.place.outward).get(around.size / 2)
    Step { ..middle, place: Place { ..middle.place, along: chord.along_of(walk, walk_total) } }
  })
}

// Gives each walk that crosses dot work a step at its rim. A little dot work could be a splash on
// the floor, so the trail may still choose an edge that's behind it. The inside of a border would
// often make a smoother trail than its dots, so that's taken out.
pub fn with_rim(walks: [Walk], chord: Chord, dots: [Dot]) -> List<Walk> {
  rim = rim_of(dots, chord, walks.size)
  is_border = 4 * rim.count(step => step is not none) > walks.size
  List.filled_by(walks.size, at => {
    step = rim[at] else return copy walks[at]
    outside = walks[at].filter(other => other.place.outward > step.place.outward)
    outside + [step] + if is_border { [] } else { walks[at][outside.size..] }
  })
}
