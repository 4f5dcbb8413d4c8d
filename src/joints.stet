// Leaves out the steps of a joint, or of any other line in the floor that runs beside the canvas.
// The canvas's edge stops at its corners, so the rule is that what carries on past both is floor.
//
// Each step is judged by itself, since a joint can slant under the canvas, and the canvas's edge
// can lie right along one.

import ./arc { Arc }
import ./chord { Place }
import ./color { Color, mean_color }
import ./corridor { Corridor }
import ./profile { Profile }
import ./reading { Reading }
import ./shadow { without_shadows }
import ./steps { Peaks, Step, Walk }
import ./survey { Sensitivity }

// `guide` is bowed as a straight line near the side would be.
type Bounds { corridor: Corridor, guide: Arc }

// The floor past a corner is averaged over `length` clearances. A short stretch shows a short
// joint, and a long one a faint one. Both need a little less of a step than a walk does, so that a
// line that only just shows there isn't missed here.
table Stretch | length: F64 | sensitivity: Sensitivity {
  short       | 2.0         | Sensitivity { least_levels: 3.0, times_grain: 3.2 }
  long        | 8.0         | Sensitivity { least_levels: 3.0, times_grain: 1.7 }
}

// A photographer leaves at least this many pixels of floor beside the frame.
const least_floor = 10.0

// Returns the mean color from `outer` pixels outside a step to `inner` pixels outside it.
fn color_near(profile: Profile, step: Step, outer: F64, inner: F64) -> Color? {
  mean_color(profile.between(step.place.outward + outer, step.place.outward + inner))
}

// Returns how the `depth` pixels inside a step differ from the floor that's outside it.
fn lasting_change(profile: Profile, step: Step, depth: F64) -> Color? {
  span = F64(profile.span)
  (try color_near(profile, step, 0.0, -depth)) - (try color_near(profile, step, 5.0 * span, span))
}

fn are_alike(a: Color, b: Color) -> Bool { (a - b).length() <= 0.65 * max(a.length(), b.length()) }

// A piece of a line, past a rough corner. If the frame is too near, it may be short of the true
// one.
type Stub { profile: Profile, step: Step, is_clear_of_canvas: Bool }

// Whether the same bare floor is on both sides, as it isn't for a border or a row of its dots.
fn Stub.is_thin(self) -> Bool {
  (outward, span) = (@step.place.outward, F64(@profile.span))
  outside = @profile.between(outward + 6.0 * span, outward + 3.0 * span)
  inside = @profile.between(outward - 3.0 * span, outward - 6.0 * span)
  floor = mean_color(outside) else @step.outside
  (outside + inside).all(color => 2.0 * (color - floor).length() < @step.change.length())
}

// Whether a step on a walk looks the same as this, down to `depth` pixels inside it. The light may
// be different there.
fn Stub.is_like(self, profile: Profile, step: Step, depth: F64) -> Bool {
  span = F64(profile.span)
  own_floor = color_near(@profile, @step, 5.0 * span, 0.0) else return false
  floor = color_near(profile, step, 5.0 * span, 0.0) else return false
  light = (floor.length() + 1.0) / (own_floor.length() + 1.0)
  if not are_alike(step.change, @step.change * light) { return false }

  // Another step comes straight after this one, so there's no border behind it to lose.
  if depth <= 2.0 * span { return true }

  // The step from the floor into a pale border is like the one out of a dark joint, but it starts
  // from another color.
  own_start = color_near(@profile, @step, span, 0.0) else return false
  start = color_near(profile, step, span, 0.0) else return false
  if (start - own_start * light).length() > 0.5 * light * @step.change.length() { return false }

  expected = lasting_change(@profile, @step, depth) else return false
  seen = lasting_change(profile, step, depth) else return false
  (seen - expected * light).length() <= max(step.leeway, step.change.length() / 3.0)
}

// Averages the floor between two places along the chord.
fn Bounds.floor_between(self, reading: Reading, from: F64, to: F64) -> Profile {
  survey = reading.survey
  reach = @corridor.max_offset + @corridor.clearance + F64(10 * survey.span)
  around = List.filled_by(15, at => {
    along = from + (to - from) * F64(at) / 14.0
    Profile.new(survey.image, survey.chord, along, reach, survey.span, none)
  })

  around[7].pooled(around, along => @guide.outward(along), F64.infinity(), reading.floor_leeway())
}

// `corner` is 0 for the chord's start, and 1 for its end.
fn Bounds.stubs_past(self, reading: Reading, corner: F64) -> List<Stub> {
  survey = reading.survey
  (image, chord) = (survey.image, survey.chord)
  way = 2.0 * corner - 1.0
  pixel = way / chord.length()
  point = chord.point(Place { along: corner, outward: @guide.outward(corner) })
  room = image.room(point, chord.direction() * way) - 1.0
  start = min(@corridor.max_offset, room - least_floor)

  // The next painting in a row has an edge in line with this one's, but with bare floor between.
  near = min(@corridor.radius, start)
  gap = @floor_between(reading, corner + near * pixel, corner + (near + 6.0) * pixel)

  var stubs = List<Stub>()
  for stretch in Stretch.all {
    end = min(start + stretch.length * @corridor.clearance, room)
    profile = @floor_between(reading, corner + start * pixel, corner + end * pixel)
    threshold = stretch.sensitivity.threshold(survey.grain)
    for step in without_shadows(Peaks.on(profile, threshold)).steps(image, chord) {
      outward = @guide.outward(gap.start.along) + @guide.miss(step.place)
      is_broken = gap.between(outward + @corridor.clearance, outward - @corridor.clearance)
        .all(color => { 3.0 * (color - step.outside).length() < step.change.length() })

      if not is_broken {
        stubs.push(Stub { profile, step, is_clear_of_canvas: start >= @corridor.radius })
      }
    }
  }

  stubs
}

// The edge of a canvas that leaves the frame at both ends has two stubs too, but they aren't thin.
fn Stub.lines_up_with(self, other: Stub) -> Bool {
  are_alike(@step.change, other.step.change)
    and (@is_clear_of_canvas or other.is_clear_of_canvas or @is_thin())
}

// A line from one stub to another. Its middle is `bulge` pixels farther out than the guide's bowing
// would put it.
type Joint { first: read Stub, last: read Stub, bulge: F64 }

// Returns the step where a walk crosses a joint, if that shows there.
fn Bounds.crossing(self, joint: Joint, profile: Profile, walk: Walk) -> Step? {
  (start, end) = (joint.first.step.place, joint.last.step.place)
  share = (profile.start.along - start.along) / (end.along - start.along)
  line = Arc { start: @guide.miss(start), end: @guide.miss(end), bulge: joint.bulge }
  var nearest: Step? = none, limit = max(1.25, @corridor.tolerance / 2.0)
  for at, step in walk {
    miss = (@guide.miss(step.place) - line.outward(share)).abs()
    if miss > limit { continue }
    depth = match walk.get(at + 1) {
      some(next) =>
        min(@corridor.clearance, step.place.outward - next.place.outward - F64(profile.span))
      none => @corridor.clearance
    }

    if joint.first.is_like(profile, step, depth) or joint.last.is_like(profile, step, depth) {
      (nearest, limit) = (step, miss)
    }
  }

  nearest
}

// Returns each walk's step on the line between two stubs. The guide's bowing is only a guess, so
// this tries a few that are near it.
fn Bounds.crossings(self, first: Stub, last: Stub, reading: Reading) -> List<Step?> {
  (profiles, walks) = (reading.survey.profiles[..], reading.walks[..])
  tries = [0.0, -0.6, 0.6, -1.2, 1.2, -1.8, 1.8].map(share => {
    joint = Joint { first, last, bulge: share * @corridor.tolerance }
    List.filled_by(walks.size, at => @crossing(joint, profiles[at], walks[at]))
  })

  tries.max_by(steps => steps.count(step => step is not none)) else never
}

pub fn without_joints(corridor: Corridor, reading: Reading, guide: Arc) -> List<Walk> {
  bounds = Bounds { corridor, guide }
  var kept = copy reading.walks
  lasts = bounds.stubs_past(reading, 1.0)
  for first in bounds.stubs_past(reading, 0.0) {
    for last in lasts {
      if not first.lines_up_with(last) { continue }
      for at, crossing in bounds.crossings(first, last, reading) {
        if edit kept.get(at) is some(walk) { walk.retain(step => step != crossing) }
      }
    }
  }

  kept
}
