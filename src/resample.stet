// Fills the view with weighted means of the photo's pixels. The sums are of whole numbers, so the
// mean of equal pixels is exact.

import parallel
import ./footprint { Footprint, Window, is_near }
import ./geometry { Patch }
import ./image { Image }
import ./light { from_light, round_trip, to_light }
import ./mapping { Mapping }
import ./sizing { ViewSize }

pub fn footprint_at(image: Image, mapping: Mapping, size: ViewSize, x: Size, y: Size) -> Footprint {
  claim result.window.is_inside(image)
  claim every channel in 0..image.channels {
    every value: u8 {
      if is_flat_near(image, mapping.patch(x, y), channel, value) {
        is_flat(image, result.window, channel, value)
      }
    }
  }

  Footprint.new(mapping.patch(x, y), x, y, size, image)
}

// Whether all the window's pixels have `value` in that channel.
pub spec fn is_flat(image: Image, window: Window, channel: Int, value: u8) -> Bool {
  window.is_inside(image)
    and 0 <= channel < image.channels
    and every y in window.top..window.bottom {
      every x in window.left..window.right { image.at(x, y, channel) == value }
    }
}

// Whether all the photo's pixels that are near a pixel of the view have `value` in that channel.
spec fn is_flat_near(image: Image, patch: Patch, channel: Int, value: u8) -> Bool {
  0 <= channel < image.channels and every y in 0..image.height {
    every x in 0..image.width {
      if is_near(patch, x, y) { image.at(x, y, channel) == value }
    }
  }
}

// Whether a row of the view has the photo's exact value, wherever the photo is flat nearby.
pub spec fn keeps_flat_color(
  row: [u8],
  image: Image,
  mapping: Mapping,
  size: ViewSize,
  y: Int,
) -> Bool {
  row.size == size.width * image.channels and every x in 0..Int(size.width) {
    every channel in 0..image.channels {
      every value: u8 {
        if is_flat_near(image, mapping.patch(x, y), channel, value) {
          row[x * image.channels + channel] == value
        }
      }
    }
  }
}

// Each pixel of the view has to be inside the photo, and the right way round.
pub fn render(image: Image, mapping: Mapping, size: ViewSize, edit view: [u8]) {
  require view.size == Int(size.width) * Int(size.height) * image.channels
  claim every y in 0..Int(size.height) {
    keeps_flat_color(view.chunk(y, size.width * image.channels), image, mapping, size, y)
  }

  row_size = Int(size.width) * image.channels
  parallel.each_index(size.height, y => {
    render_row(image, mapping, size, y, edit view.chunk(y, row_size))
  })
}

fn render_row(image: Image, mapping: Mapping, size: ViewSize, y: Size, edit row: [u8]) {
  require row.size == Int(size.width) * image.channels
  claim keeps_flat_color(row, image, mapping, size, y)

  for x in 0..Int(size.width) {
    color = blend(image, footprint_at(image, mapping, size, x, y))
    for channel in 0..image.channels { row[x * image.channels + channel] = color[channel] }
  }
}

// What's known of a channel's sum, once the weights of its pixels add up to `total`.
spec fn is_weighted_sum(sum: Int, total: Int, image: Image, window: Window, channel: Int) -> Bool {
  0 <= sum <= total * 65_535 and every value: u8 {
    if is_flat(image, window, channel, value) { sum == total * to_light(value) }
  }
}

proof fn add_pixel(
  sum: Int,
  total: Int,
  weight: Int,
  image: Image,
  window: Window,
  x: Int,
  y: Int,
  channel: Int,
) {
  require window.is_inside(image), window.left <= x < window.right, window.top <= y < window.bottom
  require 0 <= channel < image.channels,
    weight >= 0,
    is_weighted_sum(sum, total, image, window, channel)
  claim is_weighted_sum(
    sum + weight * to_light(image.at(x, y, channel)),
    total + weight,
    image,
    window,
    channel,
  )
}

fn blend(image: Image, footprint: Footprint) -> [u8; 4] {
  require footprint.window.is_inside(image)
  claim every channel in 0..image.channels {
    every value: u8 {
      if is_flat(image, footprint.window, channel, value) { result[channel] == value }
    }
  }

  window = footprint.window
  var sums = [0; 4], total = 0
  for y in window.top..window.bottom {
    for x in window.left..window.right {
      invariant every channel in 0..image.channels {
        is_weighted_sum(sums[channel], total, image, window, channel)
      }

      weight = footprint.weight(x, y)
      for channel in 0..image.channels {
        invariant every other in 0..image.channels {
          is_weighted_sum(
            sums[other],
            if other < channel { total + weight } else { total },
            image,
            window,
            other,
          )
        }

        proof add_pixel(sums[channel], total, weight, image, window, x, y, channel)
        sums[channel] += weight * Int(to_light(image.at(x, y, channel)))
      }

      total += weight
    }
  }

  // The pixel under the center is at most 0.71 pixels away, and each tent reaches at least 1.
  if total == 0 { panic("the pixel under a footprint's center has a weight") }

  // A flat area's mean is its own light, which converts back to the same byte.
  prove every value: u8 { from_light(to_light(value)) == value } by { round_trip(value) }
  var color = [u8(0); 4]
  for channel in 0..image.channels { color[channel] = from_light(u16(sums[channel] / total)) }
  color
}
