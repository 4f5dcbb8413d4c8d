// Hand-cut canvases on a floor with 1,000 drips to the square meter, in the painting's own colors.

import random
import /src/sizing { Canvas }
import ./helpers/camera { Camera }
import ./helpers/chance { Poses, any_camera, between, roughened }
import ./helpers/colors { Rgb, cream, dark, floor }
import ./helpers/hand_cut { HandCut, Wave }
import ./helpers/requests { Request }
import ./helpers/spatter { Spatter }

const palette: [Rgb; 5] = [cream, [200, 120, 40], [160, 50, 30], [230, 190, 60], dark]
const primer: Rgb = [235, 228, 210]

// Dots on a dark ground, in patches of four colors, with or without a margin of 12 mm.
fn painting(cut: HandCut, margin: Rgb?, u: F64, v: F64) -> Rgb? {
  inset = cut.inset(u, v)
  if inset < 0.0 { return none }
  if inset < 12.0 and margin is not none { return margin }
  (across, down) = (u.floor_mod(10.0) - 5.0, v.floor_mod(10.0) - 5.0)
  if across * across + down * down >= 9.0 { return dark }
  palette[((u / 70.0).floor() + 3.0 * (v / 50.0).floor()).floor_mod(4.0).to_int_clamped(0, 3)]
}

// A 900 mm square through any camera, with from half a wave to eight on each side.
fn any_cut(edit rng: random.Rng, wave_height: F64) -> HandCut {
  level = Camera {
    width: 1000,
    height: 1000,
    zoom: 0.8,
    distance: 2500.0,
    canvas_width: 900.0,
    canvas_height: 900.0,
  }

  camera = any_camera(edit rng, level, Poses { ways: 4 })
  var waves = [Wave {}; 4]
  for edit wave in waves {
    length = 900.0 * 2.0.pow(between(edit rng, -3.0, 1.0))
    wave = Wave { height: wave_height, length, phase: rng.float() }
  }

  HandCut { camera, waves }
}

// Returns the most painting that's lost or floor that's let in, in millimeters, or none if the shot
// is refused for an edge. The seed decides the camera, the waves, the margin and the drips. An
// accepted shot has to have a true misfit.
fn gap_of(seed: Int, wave_height: F64, search_radius: F64 = 45.0) -> F64? {
  var rng = random.new(seed)
  cut = any_cut(edit rng, wave_height)
  margins: [Rgb?; 3] = [none, primer, dark]
  margin = margins[rng.below(3)]
  spatter = Spatter.new(seed, 1000, palette)
  var shot = cut.camera.shoot((u, v) => {
    painting(cut, margin, u, v) else spatter.color_at(u, v) else floor
  })

  shot.add_noise(seed, 4)

  corners = roughened(edit rng, cut.camera.corners())
  canvas = Canvas { width: 900, height: 900 }
  request = Request { corners, canvas, long_side: 10, search_radius }
  outline = request.outline(shot) catch :edge_not_found(_) { return none }

  // A dot that's cut by an edge blends with it, which costs some accuracy.
  gap = cut.gap(outline)
  expect outline.misfit.is_near(gap.root_mean_square, 1.0)
  gap.units
}

// Waves of 0.6% of a side, which are the highest that are meant to be accepted.
const highest_wave = 5.4

fn is_within_one_percent(gap: F64?) -> Bool { gap is some(millimeters) and millimeters <= 9.0 }

test "drips past a corner don't draw a side out across the floor" {
  expect is_within_one_percent(gap_of(each(15, 254, 354, 365), highest_wave))
}

test "drips beside an edge don't get the shot refused" {
  expect is_within_one_percent(gap_of(each(2, 5, 45), highest_wave))
}

test "drips that touch an edge aren't taken for part of it" {
  expect is_within_one_percent(gap_of(each(4, 6, 22), highest_wave))
}

test "a straight edge is placed to within half a millimeter, though drips touch it" {
  expect gap_of(each(40, 57, 118), 0.0) is some(millimeters) and millimeters <= 0.5
}

test "the canvas beyond a drip isn't taken for a stone" {
  expect is_within_one_percent(gap_of(each(125, 200, 237), highest_wave))
}

fn is_refused_or_within_one_percent(gap: F64?) -> Bool { gap is none or is_within_one_percent(gap) }

test "a wave that's still rising at a corner doesn't pass the 1% there" {
  expect is_refused_or_within_one_percent(gap_of(each(294, 497, 914), highest_wave))
}

test "a wave doesn't pass the 1% where drips stop its trace well short of a corner" {
  expect is_refused_or_within_one_percent(gap_of(257, 6.0, each(25.0, 45.0)))
}

// Drips that are heaped on a crest or a corner can't be told from canvas, so they may get a shot
// refused. The test after this one sees that most shots aren't.
test "any waves among any drips are within 1%, or else refused" (seed: u32) {
  var rng = random.new(Int(seed) + 1)
  wave_height = min(6.0, 8.0 * rng.float())
  search_radius = rng.choice([25.0, 45.0]) else never
  expect is_refused_or_within_one_percent(gap_of(seed, wave_height, search_radius))
}

test "waves of 3 mm among drips are accepted, in each of thirty shots" {
  expect is_within_one_percent(gap_of(each(0..30), 3.0))
}
