import ./src/camera { Camera, Color, Shot }
import ./src/geometry { Point }

const canvas = Canvas { width: 1600, height: 1200 }
const options = Options { long_side: 80, max_enlargement: 1.0 }
const floor: Color = [150, 150, 145]
const quarters: [Color; 4] = [[200, 60, 20], [240, 200, 40], [250, 250, 240], [15, 10, 5]]

// Each quarter of the painting has its own color, so a view that's mirrored or turned shows it.
fn shoot_quarters(camera: Camera) -> Shot {
  camera.shoot((u, v) => {
    if camera.is_on_canvas(u, v) { quarters[Int(u > 80.0) + 2 * Int(v > 60.0)] } else { floor }
  })
}

// Whether an 80 by 60 view has the quarters' exact colors, apart from two pixels at their edges.
fn shows_quarters(view: [u8]) -> Bool {
  for y in 0..60 {
    for x in 0..80 {
      is_inside = 2 <= x % 40 < 38 and 2 <= y % 30 < 28
      if is_inside and view.chunk(y * 80 + x, 3) != quarters[x / 40 + 2 * (y / 30)] { return false }
    }
  }

  true
}

fn blank_view() -> List<u8> { List.filled(80 * 60 * 3, u8(7)) }

const tilted = Camera { zoom: 0.9, tilt: 20.0, spin: 8.0 }

// Returns why a shot is refused, having checked that the output is untouched.
fn refusal_of(
  photo: Photo,
  corners: Corners = tilted.corners(),
  measured: Canvas = canvas,
  asked: Options = options,
) -> Refusal? {
  var view = blank_view()
  _ = square_up(photo, corners, measured, asked, edit view) catch reason {
    expect view == blank_view()
    return reason
  }

  none
}

test "the painting comes out upright and unmirrored, however it lay on the floor" {
  camera = Camera { zoom: 0.8, tilt: 20.0, spin: each(0.0, 90.0, 160.0, 300.0) }
  var view = blank_view()
  report = square_up(shoot_quarters(camera).photo(), camera.corners(), canvas, options, edit view)
  expect report.size == ViewSize { width: 80, height: 60 }
  expect shows_quarters(view)
}

test "crossed and mirrored corners are refused" {
  shot = shoot_quarters(tilted)
  [a, b, c, d] = tilted.corners().in_order()
  crossed = Corners { top_left: a, top_right: b, bottom_right: d, bottom_left: c }
  mirrored = Corners { top_left: b, top_right: a, bottom_right: d, bottom_left: c }
  expect refusal_of(shot.photo(), corners: crossed) == :crossed_corners
  expect refusal_of(shot.photo(), corners: mirrored) == :mirrored_corners
}

test "a corner that's outside the photo, or isn't a number, is refused" {
  shot = shoot_quarters(tilted)
  top_left = Point { x: each(-0.1, 1e300, F64.nan(), F64.infinity()), y: 30.0 }
  expect refusal_of(shot.photo(), corners: Corners { ..tilted.corners(), top_left })
    == :outside_photo
}

test "the enlargement that's reported is the least that has to be allowed" {
  shot = shoot_quarters(tilted)
  :too_little_detail(spot) =
    refusal_of(shot.photo(), asked: Options { ..options, max_enlargement: 0.1 }) else never
  expect spot.row == 0 and 0.6 < spot.enlargement < 0.8

  just_short = Options { ..options, max_enlargement: spot.enlargement - 1e-6 }
  expect refusal_of(shot.photo(), asked: just_short) == :too_little_detail(spot)

  var view = blank_view()
  enough = Options { ..options, max_enlargement: spot.enlargement }
  report = square_up(shot.photo(), tilted.corners(), canvas, enough, edit view)
  expect report.least_detailed == spot
}

test "a shot at exactly the allowed enlargement is accepted" {
  shot = shoot_quarters(tilted)
  expect refusal_of(
    shot.photo(),
    corners: Camera { zoom: 0.5, spin: each(0.0, 10.0, 33.0) }.corners(),
  ) is none
}

test "numbers that are out of range are refused" {
  shot = shoot_quarters(tilted)
  expect refusal_of(Photo { ..shot.photo(), height: 181 }) == :bad_photo
  expect refusal_of(shot.photo(), measured: Canvas { width: 1600, height: 0 }) == :bad_size
  for long_side in [i32(79), 81, 2_147_483_647] {
    expect refusal_of(shot.photo(), asked: Options { ..options, long_side }) == :bad_output_size
  }

  for max_enlargement in [0.0, -1.0, F64.nan(), F64.infinity()] {
    expect refusal_of(shot.photo(), asked: Options { ..options, max_enlargement }) == :bad_options
  }
}

test "a refusal is explained in words" {
  spot = Spot { column: 0, row: 0, in_photo: Point { x: 12.2, y: 40.9 }, enlargement: 1.25 }
  expect explain(:too_little_detail(spot))
    == "the photo has too little detail at (12, 41), which would be enlarged 1.250 times"
}
