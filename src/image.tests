test "rows may be padded, and the last one needn't be" {
  pixels: List<u8> = [1, 2, 3, 4, 0, 5, 6, 7, 8]
  image = Image.of(Photo { pixels, width: 2, height: 2, stride: 5, channels: 2 }) else never
  expect [image.at(1, 0, 0), image.at(0, 1, 0), image.at(1, 1, 1)] == [3, 5, 8]
}

test "a layout that's impossible, or doesn't fit its buffer, is refused" {
  pixels = List.filled(70_000, u8(0))
  photo = Photo { pixels, width: 10, height: 10, stride: 50, channels: 3 }
  expect Image.of(photo) is not none
  expect Image.of(Photo { ..photo, pixels: pixels[..479] }) is none
  expect Image.of(Photo { ..photo, stride: each(29, 0, -30, 2_147_483_647) }) is none
  expect Image.of(Photo { ..photo, channels: each(0, 5) }) is none
  expect Image.of(Photo { ..photo, width: 0 }) is none
  expect Image.of(Photo { ..photo, height: -1 }) is none
  expect Image.of(Photo { pixels, width: 1, height: 65_536, stride: 1, channels: 1 }) is none
}
