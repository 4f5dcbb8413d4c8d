// Views of a part of the canvas.

import random
import /src/detail { Spot }
import /src/sizing { Canvas, ViewSize }
import ./helpers/camera { Camera, Shot }
import ./helpers/chance { Poses, any_camera }
import ./helpers/colors { concrete, cream, dark }
import ./helpers/corners { corners_at }
import ./helpers/overhead { margin_shot, random_shot, rough_corners }
import ./helpers/requests {
  Request, View, bad_parts, bowed_out, far_part, near_part, part_at, tilted_request,
}

fn is_all_dark(view: View) -> Bool { view.pixels.chunks(3).all(pixel => pixel == dark) }

const trimmed = Request { part: part_at(20, 20, 1160, 860), long_side: 290 }
const close_up = Request { part: part_at(100, 200, 300, 400), long_side: 400 }

test "a margin that's trimmed off doesn't tint the view" {
  shot = margin_shot()
  expect trimmed.view(shot.photo()).report.size == ViewSize { width: 290, height: 215 }
  for long_side in [i32(1), 7, 290, 777, 1160] {
    expect is_all_dark(Request { ..trimmed, long_side }.view(shot.photo()))
  }
}

test "an enlarged view is free of a margin that's trimmed by one more pixel" {
  enlarged = Request { part: part_at(21, 21, 40, 30), long_side: 400, max_enlargement: 10.0 }
  expect is_all_dark(enlarged.view(margin_shot().photo()))
}

test "a margin is trimmed from rough corners, whose outline is the same as with no part" {
  shot = margin_shot()
  rough = Request { ..trimmed, corners: rough_corners, search_radius: 30.0 }
  view = rough.view(shot.photo())
  expect view.report.size == ViewSize { width: 290, height: 215 }
  expect is_all_dark(view)
  expect view.report.outline == Request { ..rough, part: none }.view(shot.photo()).report.outline
}

test "a dot in a part shows, and one just outside it doesn't" {
  (left, shows) = each((405, true), (549, true), (692, true), (397, false), (700, false))
  var shot = margin_shot()
  for y in 500..503 {
    for x in left..left + 3 { shot.pixels.chunk(y * 1800 + x, 3).copy_from(cream) }
  }

  view = Request { ..close_up, long_side: 40 }.view(shot.photo())
  expect view.report.size == ViewSize { width: 30, height: 40 }
  expect view.pixels.chunks(3).any(pixel => pixel[0] > dark[0]) == shows
  expect is_all_dark(view) == not shows
}

test "a part is measured from the top left of the painting as it hangs" {
  shot = random_shot()
  corners = corners_at([(1500, 1050), (300, 1050), (300, 150), (1500, 150)])
  upright = close_up.view(shot.photo())
  turned = Request { ..close_up, corners }.view(shot.photo())
  expect upright.report.size == ViewSize { width: 300, height: 400 }
  for y in 0..400 {
    for x in 0..300 {
      at = y * 300 + x
      expect upright.pixels.chunk(at, 3) == shot.pixels.chunk((350 + y) * 1800 + 400 + x, 3)
      expect turned.pixels.chunk(at, 3) == shot.pixels.chunk((849 - y) * 1800 + 1399 - x, 3)
    }
  }
}

test "a part that's the whole canvas gives the same bytes and report as no part" {
  shot = random_shot()
  request = each(Request { long_side: 500 }, Request { ..tilted_request, long_side: 300 })
  whole = Request { ..request, part: part_at(0, 0, 1200, 900) }
  expect whole.view(shot.photo()) == request.view(shot.photo())
}

test "a part that's empty, past the canvas or too thin for a pixel is a bad size" {
  shot = margin_shot()
  for part in bad_parts {
    expect Request { part, long_side: 100 }.view(shot.photo()) fails :bad_size
  }

  thin = Request { part: part_at(0, 0, 1200, 1), long_side: 600 }
  expect thin.view(shot.photo()).report.size == ViewSize { width: 600, height: 1 }
  expect Request { ..thin, long_side: 599 }.view(shot.photo()) fails :bad_size
}

fn is_top_right(spot: Spot, x: F64, y: F64, enlargement: F64) -> Bool {
  (spot.column, spot.row) == (399, 0)
    and (spot.in_photo.x - x).abs() <= 0.05
    and (spot.in_photo.y - y).abs() <= 0.05
    and (spot.enlargement - enlargement).abs() <= 0.0005
}

test "a part of a tilted shot is held to its own detail" {
  shot = margin_shot()
  expect tilted_request.view(shot.photo()) fails :too_little_detail(spot)
    and spot.enlargement.to_fixed(3) == "1.308"

  near = Request { ..tilted_request, part: near_part }.view(shot.photo()).report
  expect near.size == ViewSize { width: 400, height: 200 }
  expect is_top_right(near.least_detailed, 1189.4, 557.7, 0.946)

  expect Request { ..tilted_request, part: far_part }.view(shot.photo()) fails :too_little_detail(
    far
  ) and is_top_right(far, 1061.2, 221.4, 2.320)
}

test "only the part and the rough corners have to be in the photo" {
  shot = margin_shot()
  middle = Request { ..bowed_out, part: part_at(400, 300, 400, 300) }
  expect bowed_out.view(shot.photo()) fails :outside_photo
  expect middle.view(shot.photo()) succeeds

  top = Request { ..middle, part: part_at(400, 0, 400, 300) }
  expect top.view(shot.photo()) fails :outside_photo

  corners = corners_at([(-1, 0), (1800, 0), (1800, 1200), (0, 1200)])
  expect Request { ..middle, corners }.view(shot.photo()) fails :outside_photo
}

test "any part comes out upright and in its place, from any camera" (seed: u32) {
  var rng = random.new(seed)
  poses = Poses.at_any_spin(max_tilt: 25.0, bowing: (-0.1, 0.25))
  camera = any_camera(edit rng, Camera { width: 260, height: 260 }, poses)

  // The part is painted in squares of 8 units, and the view has a pixel for each unit.
  (columns, rows) = (rng.between(1, 20), rng.between(1, 15))
  (left, top) = (rng.between(0, 160 - 8 * columns), rng.between(0, 120 - 8 * rows))
  colors = rng.bytes(columns * rows)
  shot = camera.shoot_centers((u, v) => {
    column = ((u - F64(left)) / 8.0).floor().to_int(0, columns - 1) else return concrete
    row = ((v - F64(top)) / 8.0).floor().to_int(0, rows - 1) else return concrete
    [colors[row * columns + column]; 3]
  })

  request = Request {
    corners: camera.corners(),
    canvas: Canvas { width: 160, height: 120 },
    part: part_at(i32(left), i32(top), i32(8 * columns), i32(8 * rows)),
    long_side: i32(8 * max(columns, rows)),
    max_enlargement: 2.0,
    bowing: camera.bowing,
  }

  view = request.view(shot.photo())
  for y in 0..8 * rows {
    for x in 0..8 * columns {
      if 2 <= x % 8 < 6 and 2 <= y % 8 < 6 {
        expect view.pixels[(y * 8 * columns + x) * 3] == colors[y / 8 * columns + x / 8]
      }
    }
  }
}

// Returns the start and the length of a stretch of `whole`. Tiny ones are as likely as long ones.
fn any_stretch(edit rng: random.Rng, whole: i32) -> (i32, i32) {
  length = max(Int(whole) >> rng.below(32), 1)
  start = rng.choice([0, whole - length, rng.between(0, whole - length)]) else never
  (i32(start), i32(length))
}

test "a part of any size, on any outline, is refused or keeps a flat color" (seed: u32) {
  var rng = random.new(seed)
  shot = Shot { pixels: List.filled_by(16 * 16 * 3, at => dark[at % 3]), width: 16, height: 16 }
  canvas = Canvas { width: 2_147_483_647, height: i32(2_147_483_647 >> rng.below(31)) }
  for _ in 0..100 {
    (left, width) = any_stretch(edit rng, canvas.width)
    (top, height) = any_stretch(edit rng, canvas.height)
    inset = List.filled_by(8, _ => rng.between(0, 9))
    request = Request {
      corners: corners_at([
        (inset[0], inset[1]),
        (16 - inset[2], inset[3]),
        (16 - inset[4], 16 - inset[5]),
        (inset[6], 16 - inset[7]),
      ]),
      canvas,
      part: part_at(left, top, width, height),
      long_side: i32(rng.between(1, 12)),
      max_enlargement: F64.max_value(),
      bowing: 0.5 * rng.float() - 0.25,
    }

    view = request.view(shot.photo()) catch _ { continue }
    expect is_all_dark(view)
  }
}
