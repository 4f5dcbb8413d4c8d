// Lines that are beyond the search radius, which is how staff keep them out.

import /src/camera { Color }
import /src/hand_cut { floor }
import ./crops { inset_at, overhead_error, overhead_shot }
import ./requests { corners_at, cream, ground, overhead }

const brown: Color = [90, 60, 45]

test "the rim of a mat that's beyond the radius isn't the edge" {
  mat = each(34, 35, 40)
  shot = overhead_shot((x, y) => {
    inset = inset_at(x, y)
    if inset >= 0 { ground } else if inset >= -mat { floor } else { brown }
  })

  expect overhead_error(shot, overhead) <= 2.0
}

test "an edge that's just within the radius is chosen over a rim that's just beyond it" {
  shot = overhead_shot((x, y) => {
    inset = inset_at(x, y)
    if inset >= 0 { ground } else if inset >= -7 { floor } else { brown }
  })

  inside = corners_at([(307, 157), (1493, 157), (1493, 1043), (307, 1043)])
  expect overhead_error(shot, inside, 10.0) <= 2.0
}

test "an edge a little beyond the radius is still found, where there are only dots within it" {
  dots = each(ground, cream)
  shot = overhead_shot((x, y) => {
    if inset_at(x, y) < 0 { return floor }
    if (x % 12 - 6).pow(2) + ((y - 150) % 12 - 6).pow(2) < 12 { dots } else { ground }
  })

  inside = corners_at([(335, 185), (1465, 185), (1465, 1015), (335, 1015)])
  expect overhead_error(shot, inside) <= 2.0
}
