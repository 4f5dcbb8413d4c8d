// What saving a photo as a baseline JPEG does to it, for tests. It has the standard tables and
// 4:2:0 color, and leaves out only the coding, which loses nothing.

import math { pi }
import ./camera { Shot }

const luma_table = [
  [16, 11, 10, 16, 24, 40, 51, 61],
  [12, 12, 14, 19, 26, 58, 60, 55],
  [14, 13, 16, 24, 40, 57, 69, 56],
  [14, 17, 22, 29, 51, 87, 80, 62],
  [18, 22, 37, 56, 68, 109, 103, 77],
  [24, 35, 55, 64, 81, 104, 113, 92],
  [49, 64, 78, 87, 103, 121, 120, 101],
  [72, 92, 95, 98, 112, 100, 103, 99],
]

const chroma_table = [
  [17, 18, 24, 47, 99, 99, 99, 99],
  [18, 21, 26, 66, 99, 99, 99, 99],
  [24, 26, 56, 99, 99, 99, 99, 99],
  [47, 66, 99, 99, 99, 99, 99, 99],
  [99; 8],
  [99; 8],
  [99; 8],
  [99; 8],
]

// Each row is a frequency, and each column a position.
const cosines: List<F64> = List.filled_by(64, at => {
  scale = if at < 8 { 0.125.sqrt() } else { 0.5 }
  scale * (F64((2 * (at % 8) + 1) * (at / 8)) * pi / 16.0).cos()
})

type Block = [F64; 64]

// Takes each row's cosine transform or its inverse, and makes that a column.
fn transformed(block: Block, is_inverse: Bool) -> Block {
  var turned = [0.0; 64]
  for row in 0..8 {
    for to in 0..8 {
      for from in 0..8 {
        weight = cosines[if is_inverse { 8 * from + to } else { 8 * to + from }]
        turned[8 * to + row] += weight * block[8 * row + from]
      }
    }
  }

  turned
}

// One of Y, Cb and Cr, centered on 0.
data Plane { values: List<F64>, width: Int, height: Int }

// The outermost values stand for whatever is beyond them.
fn Plane.at(self, x: Int, y: Int) -> F64 {
  @values[y.clamp(0, @height - 1) * @width + x.clamp(0, @width - 1)]
}

fn plane_of(shot: Shot, weights: [F64; 3]) -> Plane {
  values = shot.pixels.chunks(3).map(pixel => {
    var sum = 0.0
    for channel, weight in weights { sum += weight * (F64(pixel[channel]) - 128.0) }
    sum.round()
  })

  Plane { values, width: shot.width, height: shot.height }
}

fn Plane.halved(self) -> Plane {
  (width, height) = ((@width + 1) / 2, (@height + 1) / 2)
  values = List.filled_by(width * height, at => {
    (x, y) = (2 * (at % width), 2 * (at / width))
    ((@at(x, y) + @at(x + 1, y) + @at(x, y + 1) + @at(x + 1, y + 1)) / 4.0).round()
  })

  Plane { values, width, height }
}

fn Plane.quantized(take self, steps: [[Int; 8]; 8], quality: Int) -> Plane {
  var plane = self
  for top in 0..plane.height by 8 {
    for left in 0..plane.width by 8 {
      var block = [0.0; 64]
      for at, edit value in block { value = plane.at(left + at % 8, top + at / 8) }
      block = transformed(transformed(block, false), false)
      for at, edit value in block {
        step = F64(max(1, (steps[at / 8][at % 8] * (200 - 2 * quality) + 50) / 100))
        value = (value / step).round() * step
      }

      for at, value in transformed(transformed(block, true), true) {
        (x, y) = (left + at % 8, top + at / 8)
        if x < plane.width and y < plane.height {
          plane.values[y * plane.width + x] = value.round()
        }
      }
    }
  }

  plane
}

// Returns a halved plane's value at one of the photo's pixels. Decoders differ in whether they
// blend.
fn Plane.doubled(self, x: Int, y: Int, blends: Bool) -> F64 {
  (column, row) = (x / 2, y / 2)
  if not blends { return @at(column, row) }
  (next_column, next_row) = (column + 2 * (x % 2) - 1, row + 2 * (y % 2) - 1)
  beside = @at(next_column, row) + @at(column, next_row)
  (9.0 * @at(column, row) + 3.0 * beside + @at(next_column, next_row)) / 16.0
}

pub fn saved_as_jpeg(shot: Shot, quality: Int, blends: Bool = false) -> Shot {
  require 50 <= quality <= 100

  luma = plane_of(shot, [0.299, 0.587, 0.114]).quantized(luma_table, quality)
  blues = plane_of(shot, [-0.168736, -0.331264, 0.5]).halved().quantized(chroma_table, quality)
  reds = plane_of(shot, [0.5, -0.418688, -0.081312]).halved().quantized(chroma_table, quality)
  var pixels = List<u8>()
  for y in 0..luma.height {
    for x in 0..luma.width {
      (blue, red) = (blues.doubled(x, y, blends), reds.doubled(x, y, blends))
      for tint in [1.402 * red, -0.344136 * blue - 0.714136 * red, 1.772 * blue] {
        pixels.push(u8((luma.at(x, y) + 128.0 + tint).round().to_int_clamped(0, 255)))
      }
    }
  }

  Shot { pixels, width: shot.width, height: shot.height }
}
