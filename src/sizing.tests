fn pixels(width: i32, height: i32, long_side: i32) -> (Int, Int)? {
  size = try view_size(Canvas { width, height }, long_side)
  (size.width, size.height)
}

test pixels {
  1200, 900, 4000                             => (4000, 3000)
  900, 1200, 4000                             => (3000, 4000)
  610, 610, 7                                 => (7, 7)
  1520, 910, 1000                             => (1000, 599)  // 598.68
  1830, 610, 1000                             => (1000, 333)  // 333.33
  200, 100, 5                                 => (5, 3)       // A tie rounds up.
  2000, 1, 1000                               => (1000, 1)
  2_147_483_647, 2_147_483_646, 2_147_483_647 => (2_147_483_647, 2_147_483_646)
}

test "a size that makes no picture is refused" {
  expect pixels(2001, 1, 1000) is none
  expect pixels(each(0, -900), each(600, -600), each(100, -100)) is none
  expect pixels(900, 600, each(0, -1)) is none
}
