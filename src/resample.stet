// Fills the view with weighted means of the photo's pixels. The sums are of whole numbers, so the
// mean of equal pixels is exact.

import parallel
import ./footprint { Footprint, Window }
import ./image { Image }
import ./light { from_light, to_light }
import ./mapping { Mapping }
import ./sizing { ViewSize }

pub fn footprint_at(image: Image, mapping: Mapping, size: ViewSize, x: Int, y: Int) -> Footprint {
  Footprint.new(mapping.patch(x, y), x, y, size, image)
}

// Each pixel of the view has to be inside the photo, and the right way round.
pub fn render(image: Image, mapping: Mapping, size: ViewSize, edit view: [u8]) {
  require view.size == Int(size.width) * Int(size.height) * image.channels

  row_size = Int(size.width) * image.channels
  parallel.each_index(size.height, y => {
    render_row(image, mapping, size, y, edit view.chunk(y, row_size))
  })
}

fn render_row(image: Image, mapping: Mapping, size: ViewSize, y: Int, edit row: [u8]) {
  require row.size == Int(size.width) * image.channels

  for x in 0..Int(size.width) {
    color = blend(image, footprint_at(image, mapping, size, x, y))
    for channel in 0..image.channels { row[x * image.channels + channel] = color[channel] }
  }
}

fn blend(image: Image, footprint: Footprint) -> [u8; 4] {
  require footprint.window.is_inside(image)

  window = footprint.window
  var sums = [0; 4], total = 0
  for y in window.top..window.bottom {
    for x in window.left..window.right {
      weight = footprint.weight(x, y)
      total += weight
      for channel in 0..image.channels {
        sums[channel] += weight * Int(to_light(image.at(x, y, channel)))
      }
    }
  }

  // The pixel under the center is at most 0.71 pixels away, and each tent reaches at least 1.
  if total == 0 { panic("the pixel under a footprint's center has a weight") }

  var color = [u8(0); 4]
  for channel in 0..image.channels { color[channel] = from_light(u16(sums[channel] / total)) }
  color
}
