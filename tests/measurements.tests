// What the measurements and the photo's layout do to a view, and what they leave alone.

import /src/image { Photo }
import /src/sizing { Canvas, ViewSize }
import ./helpers/colors { dark, floor }
import ./helpers/corners { corners_at }
import ./helpers/overhead { dotted_shot, inset_at, overhead_shot, rough_corners }
import ./helpers/requests { Request }

const request = Request { corners: rough_corners, long_side: 1000, search_radius: 30.0 }

test "the measurements' unit doesn't matter" {
  shot = dotted_shot(dark)
  view = request.view(shot.photo())
  expect view.report.size == ViewSize { width: 1000, height: 750 }
  for (width, height) in [(i32(12), i32(9)), (2_000_000_000, 1_500_000_000)] {
    expect Request { ..request, canvas: Canvas { width, height } }.view(shot.photo()) == view
  }
}

test "padding after each row doesn't affect the edges" {
  shot = dotted_shot(dark)
  var pixels = List<u8>()
  for row in shot.pixels.chunks(5400) {
    if not pixels.is_empty() { pixels.grow_by(7, 255) }
    pixels.extend(row)
  }

  padded = Photo { ..shot.photo(), pixels, stride: 5407 }
  expect request.view(padded) == request.view(shot.photo())
}

test "swapped measurements stretch the painting, and are refused only for want of detail" {
  shot = overhead_shot((x, y) => if inset_at(x, y) >= 0 { dark } else { floor })
  swapped = Request { ..request, canvas: Canvas { width: 900, height: 1200 } }
  report = Request { ..swapped, long_side: 800 }.view(shot.photo()).report
  expect report.size == ViewSize { width: 600, height: 800 }
  expect report.least_detailed.enlargement.to_fixed(2) == "0.89"
  expect swapped.view(shot.photo()) fails :too_little_detail(spot)
    and spot.enlargement.to_fixed(2) == "1.11"
}

test "a fourth channel is averaged as light, and isn't transparency" {
  pixels: List<u8> = [255, 0, 0, 255, 0, 0, 255, 0]
  one_pixel = Request {
    corners: corners_at([(0, 0), (2, 0), (2, 1), (0, 1)]),
    canvas: Canvas { width: 1, height: 1 },
    long_side: 1,
  }

  view = one_pixel.view(Photo { pixels, width: 2, height: 1, stride: 8, channels: 4 })
  expect view.pixels == [188, 0, 188, 188]
}
