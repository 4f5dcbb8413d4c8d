fn pixels(width: i32, height: i32, long_side: i32) -> (Int, Int)? {
  size = try view_size(Canvas { width, height }, long_side)
  (size.width, size.height)
}

test pixels {
  1200, 900, 4000                             => (4000, 3000)
  900, 1200, 4000                             => (3000, 4000)
  610, 610, 7                                 => (7, 7)
  1520, 910, 1000                             => (1000, 599)  // 598.68
  1830, 610, 1000                             => (1000, 333)  // 333.33
  200, 100, 5                                 => (5, 3)       // A tie rounds up.
  2000, 1, 1000                               => (1000, 1)
  2_147_483_647, 2_147_483_646, 2_147_483_647 => (2_147_483_647, 2_147_483_646)
}

test "a size that makes no picture is refused" {
  expect pixels(2001, 1, 1000) is none
  expect pixels(each(0, -900), each(600, -600), each(100, -100)) is none
  expect pixels(900, 600, each(0, -1)) is none
}

fn part_pixels(left: i32, top: i32, width: i32, height: i32, long_side: i32) -> (Int, Int)? {
  canvas = Canvas { width: 1200, height: 900 }
  size = try part_view_size(canvas, Part { left, top, width, height }, long_side)
  (size.width, size.height)
}

test part_pixels {
  20, 20, 1160, 860, 290                => (290, 215)
  100, 200, 300, 400, 40                => (30, 40)
  800, 650, 400, 250, 100               => (100, 63)
  0, 0, 1200, 1, 600                    => (600, 1)
  0, 0, 1200, 1, 599                    => none
  801, 650, 400, 250, 100               => none
  800, 651, 400, 250, 100               => none
  -1, 0, 100, 100, 100                  => none
  0, -1, 100, 100, 100                  => none
  0, 0, 0, 0, 100                       => none
  500, 500, -100, -100, 100             => none
  2_147_483_647, 0, 2, 2, 100           => none
  0, 2, 2, 2_147_483_647, 2_147_483_647 => none
}

fn framing_of(left: i32, top: i32, width: i32, height: i32, bleed: i32) -> Framing {
  part = Part { left, top, width, height }
  Framing { canvas: Canvas { width: 1200, height: 900 }, part, bleed }
}

fn bleed_pixels(framing: Framing, long_side: i32) -> (Int, Int)? {
  size = try framing.view_size(long_side)
  (size.width, size.height)
}

test bleed_pixels {
  framing_of(100, 200, 300, 400, 35), 400                  => (370, 470)
  framing_of(400, 300, 400, 10, 3), 100                    => (106, 9)
  framing_of(400, 300, 400, 250, 5), 100                   => (110, 73)
  framing_of(400, 300, 400, 250, 0), 100                   => (100, 63)
  framing_of(400, 300, 400, 250, -1), 100                  => none
  framing_of(400, 300, 400, 250, 1), 2_147_483_645         => (2_147_483_647, 1_342_177_280)
  framing_of(400, 300, 400, 250, 1), 2_147_483_646         => none
  framing_of(400, 300, 250, 400, 1), 2_147_483_646         => none
  framing_of(600, 450, 1, 1, 2_147_483_647), 2_147_483_647 => none
  framing_of(0, 0, 1200, 900, 0), 400                      => (400, 300)
  framing_of(0, 0, 1200, 900, 1), 400                      => none
  framing_of(801, 650, 400, 250, 0), 100                   => none
}

test "a bleed may reach each of the canvas's edges, but not pass it" {
  (left, top) = each((i32(20), i32(300)), (780, 300), (400, 20), (400, 680))
  expect bleed_pixels(framing_of(left, top, 400, 200, 5), 100) == (110, 60)
  expect bleed_pixels(framing_of(left, top, 400, 200, 6), 100) is none
  expect bleed_pixels(framing_of(left, top, 400, 200, 5), 98) is none
}

test "a bleed's reach goes by the spacing of the rounded rows" {
  // Three rows are 3⅓ units apart, and two are 5 apart, though the columns are about 4 in both.
  expect bleed_pixels(framing_of(400, 10, 400, 10, 3), 100) == (106, 9)
  expect bleed_pixels(framing_of(400, 10, 400, 10, 3), 99) is none
}

test "the smallest view has a pixel on its shorter side, and its bleed on the canvas" {
  expect framing_of(100, 200, 300, 400, 0).least_long_side(65_535) == 1
  expect framing_of(0, 0, 1200, 1, 0).least_long_side(each(i32(600), 2_147_483_647)) == 600
  expect framing_of(100, 200, 300, 400, 35).least_long_side(each(i32(140), 65_535)) == 140
  expect framing_of(400, 10, 400, 10, 3).least_long_side(65_535) == 100
}
