// The caller's photo, and the check that its layout fits its buffer.

import ./geometry { Point }

// A photo in sRGB, with a byte for each channel and its top row first. Its sides are from 1 to
// 65,535 pixels, as a JPEG's are. `stride` is the number of bytes from one row to the next.
// `channels` is from 1 to 4, and a fourth one is carried along but isn't searched for edges.
pub data Photo { pixels: [u8], width: i32, height: i32, stride: i32, channels: i32 }

pub spec fn Photo.is_valid(self) -> Bool {
  1 <= @width <= 65_535
    and 1 <= @height <= 65_535
    and 1 <= @channels <= 4
    and @stride >= @width * @channels
    and @pixels.size >= (@height - 1) * @stride + @width * @channels
}

pub spec fn Photo.has(self, point: Point) -> Bool {
  0.0 <= point.x <= F64(@width) and 0.0 <= point.y <= F64(@height)
}

// This bound also keeps the sum of a whole photo's light within an Int.
pub type Length = Int where 1 <= it <= 65_535
pub type Channels = Int where 1 <= it <= 4
pub type Stride = Int where 1 <= it <= 2_147_483_647

// A photo whose pixels are all known to be in its buffer.
pub data Image { pixels: [u8], width: Length, height: Length, stride: Stride, channels: Channels }
  where width * channels <= stride and (height - 1) * stride + width * channels <= pixels.size

pub fn Image.of(photo: Photo) -> Image? {
  claim (result is not none) == photo.is_valid()

  width = try Length.of(photo.width)
  height = try Length.of(photo.height)
  stride = try Stride.of(photo.stride)
  channels = try Channels.of(photo.channels)
  row_size = width * channels
  if stride < row_size or photo.pixels.size < (height - 1) * stride + row_size { return none }
  Image { pixels: photo.pixels, width, height, stride, channels }
}

pub fn Image.at(self, x: Int, y: Int, channel: Int) -> u8 {
  require 0 <= x < @width, 0 <= y < @height, 0 <= channel < @channels

  @pixels[y * @stride + x * @channels + channel]
}

pub fn Image.contains(self, point: Point) -> Bool {
  0.0 <= point.x <= F64(@width) and 0.0 <= point.y <= F64(@height)
}

// Returns how many pixels the frame is from a point, in a direction whose length is 1.
pub fn Image.room(self, from: Point, direction: Point) -> F64 {
  across = if direction.x < 0.0 { from.x } else { F64(@width) - from.x }
  down = if direction.y < 0.0 { from.y } else { F64(@height) - from.y }
  min(across / direction.x.abs(), down / direction.y.abs())
}
