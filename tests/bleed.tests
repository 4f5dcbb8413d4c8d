// Views of a part with a bleed round it.

import random
import /squareup { Options, bleed_view_size }
import /src/sizing { Canvas, ViewSize }
import ./helpers/camera { Camera, Shot }
import ./helpers/chance { Poses, any_camera }
import ./helpers/colors { cream, dark }
import ./helpers/corners { corners_at }
import ./helpers/overhead { margin_shot, random_shot, rough_corners }
import ./helpers/requests { Request, View, bowed_out, part_at, tilted_request, view_of }

// Returns the pixels that are left when `rings` of them are cut off each side.
fn inside(view: View, rings: Int) -> List<u8> {
  (width, height) = (Int(view.report.size.width), Int(view.report.size.height))
  var pixels = List<u8>()
  for y in rings..height - rings {
    for x in rings..width - rings { pixels.extend(view.pixels.chunk(y * width + x, 3)) }
  }

  pixels
}

fn is_within_a_level(a: [u8], b: [u8]) -> Bool {
  a.size == b.size and every at, value in a { (Int(value) - Int(b[at])).abs() <= 1 }
}

const close_up = Request { part: part_at(100, 200, 300, 400), long_side: 400, bleed: 35 }

test "a bleed shows what's round the part, as the painting hangs" {
  shot = random_shot()
  corners = corners_at([(1500, 1050), (300, 1050), (300, 150), (1500, 150)])
  upright = close_up.view(shot.photo())
  turned = Request { ..close_up, corners }.view(shot.photo())
  expect upright.report.size == ViewSize { width: 370, height: 470 }
  for y in 0..470 {
    for x in 0..370 {
      at = y * 370 + x
      expect upright.pixels.chunk(at, 3) == shot.pixels.chunk((315 + y) * 1800 + 365 + x, 3)
      expect turned.pixels.chunk(at, 3) == shot.pixels.chunk((884 - y) * 1800 + 1434 - x, 3)
    }
  }
}

test "a reduced view has no seam between the part and its bleed" {
  shot = random_shot()
  request = Request { ..close_up, long_side: 40, bleed: 3 }
  view = request.view(shot.photo())
  expect view.report.size == ViewSize { width: 36, height: 46 }

  larger = Request { part: part_at(70, 170, 360, 460), long_side: 46 }
  expect is_within_a_level(view.pixels, larger.view(shot.photo()).pixels)

  middle = inside(Request { ..request, bleed: 0 }.view(shot.photo()), 1)
  expect middle.size == 28 * 38 * 3 and is_within_a_level(inside(view, 4), middle)
}

test "a bleed shows a margin that the part trims off, and leaves the outline as it was" {
  shot = margin_shot()
  exact = Request { part: part_at(20, 20, 1160, 860), long_side: 290, bleed: 3 }
  request = each(exact, Request { ..exact, corners: rough_corners, search_radius: 30.0 })
  view = request.view(shot.photo())
  expect view.report.size == ViewSize { width: 296, height: 221 }
  expect view.report.outline == Request { ..request, bleed: 0 }.view(shot.photo()).report.outline

  for at, value in view.pixels {
    (x, y, channel) = (at / 3 % 296, at / 3 / 296, at % 3)
    expect match min(min(x, 295 - x), min(y, 220 - y)) {
      0 | 1 => value == cream[channel]
      2 | 3 => dark[channel] < value < cream[channel]
      else => value == dark[channel]
    }
  }
}

test "a bleed's rows are as far apart as the part's rounded ones" {
  (top, shows) = each((440, true), (467, true), (437, false), (470, false))
  var shot = margin_shot()
  for y in top..top + 3 {
    for x in 900..903 { shot.pixels.chunk(y * 1800 + x, 3).copy_from(cream) }
  }

  view = Request { part: part_at(400, 300, 400, 10), long_side: 100, bleed: 3 }.view(shot.photo())
  expect view.report.size == ViewSize { width: 106, height: 9 }
  expect view.pixels.chunks(3).any(pixel => pixel[0] > dark[0]) == shows
  expect view.pixels.chunks(3).all(pixel => pixel == dark) == not shows
}

test "a bleed follows the perspective and the bowing, and its spots are counted from its corner" {
  shot = random_shot()
  request = Request {
    ..tilted_request,
    part: part_at(400, 500, 400, 200),
    long_side: 200,
    bleed: 10,
  }

  view = request.view(shot.photo())
  larger = Request { ..tilted_request, part: part_at(380, 480, 440, 240), long_side: 220 }.view(
    shot.photo()
  )
  expect view.report.size == ViewSize { width: 220, height: 120 }
  expect is_within_a_level(view.pixels, larger.pixels)

  (spot, expected) = (view.report.least_detailed, larger.report.least_detailed)
  expect (spot.column, spot.row) == (expected.column, expected.row)
  expect spot.enlargement.is_near(expected.enlargement, 1e-9)
}

test "a bleed may reach the canvas's edge, and the floor doesn't tint it there" {
  shot = margin_shot()
  request = Request { part: part_at(20, 20, 1160, 860), long_side: 290, bleed: 5 }
  view = request.view(shot.photo())
  expect view.pixels[..300 * 3].chunks(3).all(pixel => pixel == cream)
  expect view.pixels.chunks(300 * 3).all(row => row[..3] == cream and row[299 * 3..] == cream)
  expect Request { ..request, bleed: 6 }.view(shot.photo()) fails :bad_size
}

test "a bleed has to be in the photo, and have enough detail, as the part does" {
  shot = margin_shot()
  near_top = Request { ..bowed_out, part: part_at(400, 100, 400, 300), long_side: 100 }
  expect near_top.view(shot.photo()) succeeds
  expect Request { ..near_top, bleed: 25 }.view(shot.photo()) fails :outside_photo

  near = Request { ..tilted_request, part: part_at(300, 600, 600, 200) }
  expect near.view(shot.photo()) succeeds
  expect Request { ..near, bleed: 35 }.view(shot.photo()) fails :too_little_detail(spot)
    and (spot.column, spot.row) == (469, 0)
}

test "any bleed, from any camera, leaves the part as it is with none" (seed: u32) {
  var rng = random.new(seed)
  poses = Poses.at_any_spin(max_tilt: 25.0, bowing: (-0.1, 0.25))
  camera = any_camera(edit rng, Camera { width: 260, height: 260 }, poses)

  // A pixel is under 20 units, so 2 of them fit in the 40 that are left on each side.
  shot = Shot { pixels: rng.bytes(260 * 260 * 3), width: 260, height: 260 }
  (width, height) = (i32(rng.between(10, 80)), i32(rng.between(10, 40)))
  alone = Request {
    corners: camera.corners(),
    canvas: Canvas { width: 160, height: 120 },
    part: part_at(40, 40, width, height),
    long_side: i32(rng.between(8, 60)),
    max_enlargement: 20.0,
    bowing: camera.bowing,
  }

  bleed = rng.between(1, 2)
  view = Request { ..alone, bleed: i32(bleed) }.view(shot.photo())
  expect inside(view, bleed + 1) == inside(alone.view(shot.photo()), 1)
}

const middle_part = part_at(400, 300, 400, 250)
const small = Request { part: middle_part, long_side: 100, bleed: 5 }

test "the output has to have room for the bleed" {
  expect bleed_view_size(small.canvas, middle_part, 100, 5) == ViewSize { width: 110, height: 73 }

  shot = random_shot()
  expect view_of(
    shot.photo(),
    small.corners,
    small.canvas,
    small.options(),
    100 * 63 * 3,
  ) fails :bad_output_size
}

test "a bleed that's negative, too large or past the canvas is a bad size, for every call" {
  request = each(
    Request { ..small, bleed: -1 },
    Request { ..small, bleed: -1, part: none },
    Request { ..small, bleed: 1, long_side: 2_147_483_646 },
    Request { ..small, bleed: 76 },
    Request { ..small, bleed: 1, part: none },
    Request { ..small, bleed: 1, part: part_at(800, 300, 400, 250) },
  )

  shot = random_shot()
  part = request.part else request.canvas.whole()
  expect bleed_view_size(request.canvas, part, request.long_side, request.bleed) fails :bad_size
  expect request.view(shot.photo()) fails :bad_size
  expect request.largest(shot.photo()) fails :bad_size
}

test "a bleed of 0 gives the same bytes and report as none" {
  shot = random_shot()
  request = Request { ..small, part: each(small.part, none), bleed: 0 }
  view = request.view(shot.photo())
  unmentioned = Options {
    long_side: 100,
    max_enlargement: 1.0,
    search_radius: 0.0,
    part: request.part,
  }

  size = view.pixels.size
  expect view_of(shot.photo(), request.corners, request.canvas, unmentioned, size) == view
}
