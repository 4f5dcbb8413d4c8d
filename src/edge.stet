// Traces one edge of the canvas: the outermost gentle arc that most walks have a step on. A row of
// dots or a painted border makes an arc too, and often a stronger one, but it's farther in.

import random
import vectors { Vec3, vec3 }
import ./geometry { Point }
import ./image { Image }
import ./lens { max_bowing }
import ./steps { Chord, Place, Walk, find_steps, median, walk_count }

// An edge has to be seen on this many walks, so a third of it can be hidden or too faint.
const least_sightings = walk_count * 3 / 5

// How far a real canvas's edge strays from an arc, as a share of its length.
const waviness = 0.003

// A strip that's wider than the gaps in dot work, as a share of the edge's length.
const clear_margin = 0.012

// A parabola, by how far outward it is at each end, and how much farther in the middle.
type Arc { start: F64, end: F64, bulge: F64 }

fn terms(along: F64) -> Vec3<F64> { vec3(1.0 - along, along, 4.0 * along * (1.0 - along)) }

fn Arc.outward(self, along: F64) -> F64 { terms(along).dot(vec3(@start, @end, @bulge)) }

// Is positive for a place that's outside the arc.
fn Arc.miss(self, place: Place) -> F64 { place.outward - @outward(place.along) }

// Fits an arc by least squares. Returns none unless the places are on three or more walks.
fn Arc.through(places: [Place]) -> Arc? {
  var a = Vec3<F64>.zero(), b = a, c = a, sums = a
  for place in places {
    row = terms(place.along)
    (a, b, c) = (a + row * row.x, b + row * row.y, c + row * row.z)
    sums += row * place.outward
  }

  determinant = a.dot(b.cross(c))
  if determinant < 1e-12 { return none }
  Arc {
    start: sums.dot(b.cross(c)) / determinant,
    end: sums.dot(c.cross(a)) / determinant,
    bulge: sums.dot(a.cross(b)) / determinant,
  }
}

// The arcs that could be the edge, how near one a step has to be, and how much bare floor is
// expected outside it. All are in pixels.
type Search { max_offset: F64, max_bulge: F64, tolerance: F64, clearance: F64 }

fn Search.new(image: Image, chord: Chord, radius: F64) -> Search {
  length = chord.length()
  tolerance = max(1.5, waviness * length)

  // A lens bows a line in proportion to its distance from the center, and to its length squared.
  center = Point { x: F64(image.width), y: F64(image.height) } / 2.0
  distance = ((center - chord.start).cross(chord.direction()).abs() + radius) / (1.0 - max_bowing)
  bulge = max_bowing * distance * length * length / (4.0 * center.dot(center))

  // The edge meets the chord's end at a slant, so it can pass a little farther off than its corner.
  max_offset = 1.25 * radius + tolerance
  clearance = max(8.0, clear_margin * length)
  Search { max_offset, max_bulge: bulge + 2.0 * tolerance, tolerance, clearance }
}

fn Search.reach(self, along: F64) -> F64 {
  Arc { start: @max_offset, end: @max_offset, bulge: @max_bulge }.outward(along) + @clearance
}

fn Search.allows(self, arc: Arc) -> Bool {
  max(arc.start.abs(), arc.end.abs()) <= @max_offset and arc.bulge.abs() <= @max_bulge
}

fn Search.step_on(self, arc: Arc, walk: Walk) -> Place? {
  for place in walk {
    if arc.miss(place).abs() <= @tolerance { return place }
  }

  none
}

fn Search.steps_on(self, arc: Arc, walks: [Walk]) -> List<Place> {
  walks.filter_map(walk => @step_on(arc, walk))
}

// A step in the middle of dot work has more steps just outside it, where an edge has bare floor.
fn Search.borders_floor(self, walk: Walk, place: Place) -> Bool {
  not walk.any(other => 0.0 < other.outward - place.outward <= @clearance)
}

// Each walk adds up to 1, by how near the arc its step is. Dots can be close enough together to put
// a step on any arc, so one that doesn't border the floor counts for less.
fn Search.score(self, arc: Arc, walks: [Walk]) -> F64 {
  var total = 0.0
  for walk in walks {
    place = @step_on(arc, walk) else continue
    nearness = 1.0 - (arc.miss(place) / @tolerance).powi(2) / 2.0
    total += if @borders_floor(walk, place) { nearness } else { nearness / 2.0 }
  }

  total
}

// Tries the arcs through the steps of three walks at a time, and refits the best to all its steps.
fn Search.best_arc(self, walks: [Walk]) -> Arc? {
  var rng = random.new(0)  // The seed is fixed, so that a photo always gives the same view.
  var best: Arc? = none, best_score = 0.0
  for _ in 0..64 {
    [first, second, third] = rng.sample(walks, 3) else return none
    for a in first {
      for b in second {
        for c in third {
          arc = Arc.through([a, b, c]) else continue
          if not @allows(arc) { continue }
          score = @score(arc, walks)
          if score > best_score { (best, best_score) = (arc, score) }
        }
      }
    }
  }

  var arc = try best
  for _ in 0..4 { arc = try Arc.through(@steps_on(arc, walks)) }
  if @allows(arc) and @steps_on(arc, walks).size >= least_sightings { arc } else { none }
}

// Returns the steps that are left if the arc, and all that's inside it, is taken away.
fn Search.steps_outside(self, arc: Arc, walks: [Walk]) -> List<Walk> {
  walks.map(walk => walk.filter(place => arc.miss(place) > @tolerance))
}

// Returns points on the edge whose ends are within about `radius` pixels of the chord's, or none
// if there's no clear edge there.
pub fn trace_edge(image: Image, chord: Chord, radius: F64) -> List<Point>? {
  search = Search.new(image, chord, radius)
  walks = find_steps(image, chord, along => search.reach(along))

  var arc = try search.best_arc(walks)
  var rest = search.steps_outside(arc, walks)
  while search.best_arc(rest) is some(outer) {
    arc = outer
    rest = search.steps_outside(arc, rest)  // Each pass takes steps away, so the loop ends.
  }

  places = search.steps_on(arc, walks)
  beside_floor = walks.count(walk => {
    search.step_on(arc, walk) is some(place) and search.borders_floor(walk, place)
  })

  // Few of a row of dots' steps border the floor. Many of an edge's do, even among drips of paint.
  if 3 * beside_floor < places.size { return none }

  // Specks and loose threads are left out, by how far they are from the rest.
  limit = max(0.25, 4.0 * try median(places.map(place => arc.miss(place).abs())))
  places.filter(place => arc.miss(place).abs() <= limit).map(place => chord.point(place))
}
