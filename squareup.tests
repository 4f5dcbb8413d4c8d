import random
import ./src/detail { Spot }
import ./src/geometry { Point }
import ./src/refusal { Side }
import ./tests/helpers/camera { Camera, Shot, dots }
import ./tests/helpers/chance { Poses, any_camera, roughened }
import ./tests/helpers/colors { Rgb, concrete, umber }
import ./tests/helpers/corners { corners_of, worst_distance }
import ./tests/helpers/requests { View, view_of }

const canvas = Canvas { width: 1600, height: 1200 }
const options = Options { long_side: 80, max_enlargement: 1.0, search_radius: 8.0 }
const quarters: [Rgb; 4] = [[200, 60, 20], [240, 200, 40], [250, 250, 240], [15, 10, 5]]

// Each quarter of the painting has its own color, so a view that's mirrored or turned shows it.
fn shoot_quarters(camera: Camera) -> Shot {
  camera.shoot_on_concrete((u, v) => quarters[Int(u > 80.0) + 2 * Int(v > 60.0)])
}

// Whether an 80 by 60 view has the quarters' exact colors, apart from two pixels at their edges.
fn shows_quarters(view: [u8]) -> Bool {
  for y in 0..60 {
    for x in 0..80 {
      is_inside = 2 <= x % 40 < 38 and 2 <= y % 30 < 28
      if is_inside and view.chunk(y * 80 + x, 3) != quarters[x / 40 + 2 * (y / 30)] { return false }
    }
  }

  true
}

// Asks for a view of 80 by 60.
fn small_view(photo: Photo, corners: Corners, asked: Options = options) -> View {
  view_of(photo, corners, canvas, asked, 80 * 60 * Int(photo.channels))
}

const tilted = Camera { zoom: 0.9, tilt: 20.0, spin: 8.0 }

fn rough_corners_of(camera: Camera, seed: Int = 1) -> Corners {
  var rng = random.new(seed)
  roughened(edit rng, camera.corners(), 5.0)
}

// Returns why a shot is refused, having checked that the output is untouched.
fn refusal_of(
  photo: Photo,
  corners: Corners = tilted.corners(),
  measured: Canvas = canvas,
  asked: Options = options,
) -> Refusal? {
  _ = view_of(photo, corners, measured, asked, 80 * 60 * 3) catch reason { return reason }
  none
}

test "the painting comes out upright and unmirrored, however it lay on the floor" {
  camera = Camera { zoom: 0.8, tilt: 20.0, spin: each(0.0, 90.0, 160.0, 300.0), bowing: 0.1 }
  view = small_view(shoot_quarters(camera).photo(), rough_corners_of(camera))
  expect view.report.size == ViewSize { width: 80, height: 60 }
  expect shows_quarters(view.pixels)
}

test "crossed and mirrored corners are refused" {
  shot = shoot_quarters(tilted)
  [a, b, c, d] = tilted.corners().in_order()
  crossed = Corners { top_left: a, top_right: b, bottom_right: d, bottom_left: c }
  mirrored = Corners { top_left: b, top_right: a, bottom_right: d, bottom_left: c }
  expect refusal_of(shot.photo(), corners: crossed) == :crossed_corners
  expect refusal_of(shot.photo(), corners: mirrored) == :mirrored_corners
}

test "a corner that's outside the photo, or isn't a number, is refused" {
  shot = shoot_quarters(tilted)
  top_left = Point { x: each(-0.1, 1e300, F64.nan(), F64.infinity()), y: 30.0 }
  expect refusal_of(shot.photo(), corners: Corners { ..tilted.corners(), top_left })
    == :outside_photo
}

test "the enlargement that's reported is the least that has to be allowed" {
  shot = shoot_quarters(tilted)
  :too_little_detail(spot) =
    refusal_of(shot.photo(), asked: Options { ..options, max_enlargement: 0.1 }) else never
  expect spot.row == 0 and 0.6 < spot.enlargement < 0.8

  just_short = Options { ..options, max_enlargement: spot.enlargement - 1e-6 }
  expect refusal_of(shot.photo(), asked: just_short) == :too_little_detail(spot)

  enough = Options { ..options, max_enlargement: spot.enlargement }
  expect small_view(shot.photo(), tilted.corners(), enough).report.least_detailed == spot
}

test "a shot at exactly the allowed enlargement is accepted" {
  corners = Camera { zoom: 0.5, spin: each(0.0, 10.0, 33.0) }.corners()
  exact = Options { ..options, search_radius: 0.0 }
  expect refusal_of(shoot_quarters(tilted).photo(), corners, asked: exact) is none
}

fn camera_for(seed: Int) -> Camera {
  var rng = random.new(seed)
  level = Camera { width: 300, height: 260, zoom: 1.0 + 0.05 * rng.float() }
  any_camera(edit rng, level, Poses.at_any_spin(max_tilt: 20.0, bowing: (-0.1, 0.2)))
}

// Squares up a noisy shot from rough corners to 160 by 120.
fn square_up_any(seed: Int, painting: fn(F64, F64) -> Rgb) -> View {
  camera = camera_for(seed)
  var shot = camera.shoot_on_concrete(painting)
  shot.add_noise(seed, 6)
  asked = Options { ..options, long_side: 160, max_enlargement: 1.5 }
  view_of(shot.photo(), rough_corners_of(camera, seed), canvas, asked, 160 * 120 * 3)
}

fn has_corners_of(report: Report, camera: Camera, tolerance: F64) -> Bool {
  worst_distance(report.outline.corners, camera.corners()) < tolerance
}

test "every dot comes out in its place, from rough corners and any camera" (seed: u32) {
  View { report, pixels } = square_up_any(seed, (u, v) => {
    if 6.0 < u < 153.0 and 7.0 < v < 115.0 { dots(u, v) } else { umber }
  })

  expect report.outline.bowing.is_near(camera_for(seed).bowing, 0.03)
  expect has_corners_of(report, camera_for(seed), 0.5)

  // Each dot is white at its center, and the ground is dark between four of them.
  for y in 9..115 by 6 {
    for x in 9..153 by 7 {
      expect pixels[(y * 160 + x) * 3 + 2] > 200
      expect pixels[((y + 3) * 160 + x + 3) * 3 + 2] < 60
    }
  }
}

// A dot that's less than a pixel from an edge blends with it, which costs some accuracy.
test "dots that touch the edges leave the corners within a pixel and a half" (seed: u32) {
  expect has_corners_of(square_up_any(seed, dots).report, camera_for(seed), 1.5)
}

test "an arc that wanders between an edge and its dots doesn't win over the edge" {
  seed = each(1, 22, 23, 147, 223)
  expect has_corners_of(square_up_any(seed, dots).report, camera_for(seed), 1.0)
}

test "edges are found in gray, and whatever a fourth channel holds" {
  shot = shoot_quarters(tilted)
  channels = each(1, 2, 4)
  var rng = random.new(1), pixels = List<u8>()
  for color in shot.pixels.chunks(3) {
    pixels.extend(if channels == 4 { color } else { color[2..] })
    if channels != 1 { pixels.push(u8(rng.below(256))) }
  }

  photo = Photo { ..shot.photo(), pixels, stride: i32(240 * channels), channels: i32(channels) }
  expect has_corners_of(small_view(photo, rough_corners_of(tilted)).report, tilted, 0.5)
}

test "a canvas that nearly fills the frame is found" {
  camera = Camera { zoom: 1.4, width: 240, height: 184 }
  view = small_view(camera.shoot_on_concrete(dots).photo(), rough_corners_of(camera))
  expect has_corners_of(view.report, camera, 1.5)
}

test "a border that runs out of the frame isn't cut off" {
  // The canvas's bottom edge is 2 pixels below the photo's, and its border is 10 wide.
  camera = Camera { width: 720, height: 540, canvas_width: 720.0, canvas_height: 540.0 }
  shot = camera.shoot((x, y) => {
    inset = min(320.0 - (x - 360.0).abs(), 240.0 - (y - 302.0).abs())
    if inset < 0.0 { concrete } else if inset < 10.0 { quarters[2] } else { umber }
  })

  rough = Corners {
    top_left: Point { x: 40.0, y: 62.0 },
    top_right: Point { x: 680.0, y: 62.0 },
    bottom_right: Point { x: 680.0, y: 540.0 },
    bottom_left: Point { x: 40.0, y: 540.0 },
  }

  asked = Options { ..options, search_radius: 15.0 }
  expect refusal_of(shot.photo(), rough, canvas, asked) == :edge_not_found(:bottom)
}

test "a side that can't be told from the floor is named" {
  side = each(Side.all)
  shot = tilted.shoot_on_concrete((u, v) => {
    is_hidden = match side {
      :top => v < 25.0
      :right => u > 135.0
      :bottom => v > 95.0
      :left => u < 25.0
    }

    if is_hidden { concrete } else { quarters[0] }
  })

  expect refusal_of(shot.photo()) == :edge_not_found(side)
  expect refusal_of(shot.photo(), asked: Options { ..options, search_radius: 0.0 }) is none
}

test "a canvas with a corner out of the frame is refused" {
  camera = Camera { zoom: 1.2, spin: 14.0 }
  [a, b, c, d] = camera.corners().in_order()
  expect a.y < -2.0 and c.y > 182.0
  rough = Corners {
    top_left: Point { ..a, y: 0.0 },
    top_right: b,
    bottom_right: Point { ..c, y: 180.0 },
    bottom_left: d,
  }

  expect refusal_of(shoot_quarters(camera).photo(), rough) == :outside_photo
}

test "edges that are each near their chord, but meet far from the rough corner, are refused" {
  // The canvas is a thin diamond in the photo, whose left tip is at (20, 90).
  camera = Camera { canvas_width: 240.0, canvas_height: 180.0 }
  shot = camera.shoot((x, y) => {
    if (x - 120.0).abs() / 100.0 + (y - 90.0).abs() / 30.0 <= 1.0 { umber } else { concrete }
  })

  for (tip, is_refused) in [(28.0, false), (44.0, true)] {
    rough = Corners {
      top_left: Point { x: tip, y: 90.0 },
      top_right: Point { x: 120.0, y: 60.0 },
      bottom_right: Point { x: 220.0, y: 90.0 },
      bottom_left: Point { x: 120.0, y: 120.0 },
    }

    reason = refusal_of(shot.photo(), rough, asked: Options { ..options, max_enlargement: 9.0 })
    expect if is_refused { reason is some(:edge_not_found(:top | :left)) } else { reason is none }
  }
}

test "edges that make no outline aren't blamed on the caller's corners" {
  // The photo shows a triangle, so the bottom and left chords both find its long side.
  camera = Camera { canvas_width: 240.0, canvas_height: 180.0 }
  shot = camera.shoot((x, y) => {
    dent = 2.0 - (x - 120.0).abs() / 40.0
    if y > 30.0 and x < 200.0 and y < 0.75 * x - dent { umber } else { concrete }
  })

  rough = Corners { ..Camera {}.corners(), bottom_left: Point { x: 118.0, y: 92.0 } }
  expect rough.winding() is :clockwise
  expect refusal_of(shot.photo(), rough) is some(:edge_not_found(:bottom | :left))
}

test "a canvas that's seen almost edge on has no notches made of its jagged pixels" {
  (depth, slope) = (each(12.0, 18.0, 30.0), each(0.05, 0.2, 0.5))
  camera = Camera { canvas_width: 240.0, canvas_height: 180.0 }
  shot = camera.shoot((x, y) => {
    below = y.floor() + 0.5 - 40.0 - slope * (x.floor() + 0.5 - 30.0)
    if 30.0 <= x <= 210.0 and 0.0 <= below <= depth { umber } else { concrete }
  })

  exact = Corners {
    top_left: Point { x: 30.0, y: 40.0 },
    top_right: Point { x: 210.0, y: 40.0 + 180.0 * slope },
    bottom_right: Point { x: 210.0, y: 40.0 + 180.0 * slope + depth },
    bottom_left: Point { x: 30.0, y: 40.0 + depth },
  }

  asked = Options { ..options, max_enlargement: 9.0, search_radius: 4.0 }
  expect refusal_of(shot.photo(), exact, canvas, asked) is none
}

test "a radius that covers the whole photo still finds the canvas" {
  shot = shoot_quarters(tilted)
  asked = Options { ..options, search_radius: each(60.0, 1e300) }
  expect shows_quarters(small_view(shot.photo(), rough_corners_of(tilted), asked).pixels)
}

test "any corners on any blocks of color give a view or a refusal, and never a panic" (seed: u64) {
  var rng = random.new(seed)
  for _ in 0..40 {
    (width, height, block) = (rng.between(1, 48), rng.between(1, 48), rng.between(1, 16))
    colors = rng.bytes(48 * 48)
    pixels =
      List.filled_by(width * height, at => colors[at / width / block * 48 + at % width / block])
    photo = Photo {
      pixels,
      width: i32(width),
      height: i32(height),
      stride: i32(width),
      channels: 1,
    }

    // The outline is sometimes squeezed onto a diagonal, until it's almost a line.
    squeeze = rng.choice([1.0, 1.0, 1e-3, 1e-9, 1e-15]) else never
    corners = corners_of([(0.0, 0.0), (0.5, 0.0), (0.5, 0.5), (0.0, 0.5)].map(((left, top)) => {
      (x, y) = (left + rng.float() / 2.0, top + rng.float() / 2.0)
      Point { x: x * F64(width), y: (x + (y - x) * squeeze) * F64(height) }
    }))

    search_radius = rng.choice([0.0, 0.0, 1e-9, 3.0, F64.max_value()]) else never
    bowing: F64? = if rng.below(2) == 0 { none } else { 0.5 * rng.float() - 0.25 }
    asked = Options { long_side: 8, max_enlargement: F64.max_value(), search_radius, bowing }
    view = view_of(photo, corners, canvas, asked, 8 * 6) catch _ { continue }

    // No view is brighter or darker than any part of its photo.
    expect view.pixels.all(value => pixels.any(p => p <= value) and pixels.any(p => p >= value))
  }
}

test "numbers that are out of range are refused" {
  shot = shoot_quarters(tilted)
  expect refusal_of(Photo { ..shot.photo(), height: 181 }) == :bad_photo
  expect refusal_of(shot.photo(), measured: Canvas { width: 1600, height: 0 }) == :bad_size
  for long_side in [i32(79), 81, 2_147_483_647] {
    expect refusal_of(shot.photo(), asked: Options { ..options, long_side }) == :bad_output_size
  }

  for max_enlargement in [0.0, -1.0, F64.nan(), F64.infinity()] {
    expect refusal_of(shot.photo(), asked: Options { ..options, max_enlargement }) == :bad_options
  }

  for search_radius in [-1.0, F64.nan(), F64.infinity()] {
    expect refusal_of(shot.photo(), asked: Options { ..options, search_radius }) == :bad_options
  }
}

test "a refusal is explained in words" {
  spot = Spot { column: 0, row: 0, in_photo: Point { x: 12.2, y: 40.9 }, enlargement: 1.25 }
  expect explain(:too_little_detail(spot))
    == "the photo has too little detail at (12, 41), which would be enlarged 1.250 times"
}
