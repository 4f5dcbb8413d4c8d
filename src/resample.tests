import random
import ./geometry { Corners, Point }
import ./image { Channels }
import ./lens { Lens }
import /tests/helpers/camera { Camera }

fn whole(image: Image) -> Corners {
  (right, bottom) = (F64(image.width), F64(image.height))
  Corners {
    top_left: Point { x: 0.0, y: 0.0 },
    top_right: Point { x: right, y: 0.0 },
    bottom_right: Point { x: right, y: bottom },
    bottom_left: Point { x: 0.0, y: bottom },
  }
}

fn rendered(image: Image, corners: Corners, size: ViewSize, bowing: F64 = 0.0) -> List<u8> {
  var view = List.filled(Int(size.width) * Int(size.height) * image.channels, u8(0))
  mapping = Mapping.new(corners, Lens.new(image.width, image.height, bowing), size)
  render(image, mapping, size, edit view)
  view
}

fn gray(pixels: [u8], width: Int) -> Image {
  Image { pixels, width, height: pixels.size / width, stride: width, channels: 1 }
}

test "a shot that's already square is copied exactly" (seed: u32, channels: Channels) {
  var rng = random.new(seed)
  stride = 7 * channels + 2
  pixels = rng.bytes(5 * stride)
  image = Image { pixels, width: 7, height: 5, stride, channels }
  expected = pixels.chunks(stride).list().flat_map(row => copy row[..7 * channels])
  expect rendered(image, whole(image), ViewSize { width: 7, height: 5 }) == expected
}

test "enlarging interpolates between pixels, as light" {
  pixels: List<u8> = [0, 255]
  image = gray(pixels, 2)
  expect rendered(image, whole(image), ViewSize { width: 4, height: 1 }) == [0, 137, 225, 255]
}

test "stripes too fine for the view become gray, and not bands of black and white" {
  pixels = List.filled_by(200 * 20, at => if at % 2 == 0 { u8(255) } else { 0 })
  image = gray(pixels, 200)
  width = each(23, 37, 61)
  view = rendered(image, whole(image), ViewSize { width: i32(width), height: 1 })

  // Half of white's light is 188, and a tent lets through at most 4.7% of white either way.
  expect view[1..width - 1].all(value => 179 <= value <= 195)
}

test "a dot adds its own light to a reduced view, wherever it falls" {
  camera = Camera {
    width: 48,
    height: 48,
    canvas_width: 30.0,
    canvas_height: 30.0,
    spin: each(0.0, 17.0, 45.0),
  }

  side = each(7, 11, 22, 27)
  dot = each(1, 3)

  // A tent that spans under four pixels has a total weight that ripples by up to 9.4% on each axis.
  // That only shows on a dot that's smaller than the view's pixels.
  tolerance = if dot == 1 and side > 15 { 0.2 } else { 0.05 }

  size = ViewSize { width: i32(side), height: i32(side) }
  corners = camera.corners()
  for (x, y) in [(20, 20), (21, 20), (22, 21), (23, 25), (24, 24), (26, 23), (26, 26)] {
    var pixels = List.filled(48 * 48, u8(0))
    for row in y..y + dot { pixels[row * 48 + x..][..dot].fill(255) }
    light = rendered(gray(pixels, 48), corners, size).sum(value => Int(to_light(value)))
    expect (F64(light) / 65_535.0 * (30.0 / F64(side * dot)).powi(2)).is_near(1.0, tolerance)
  }
}

test "the floor doesn't tint the rim of a reduced view" {
  pixels = List.filled_by(40 * 40, at => {
    if 8 <= at % 40 < 32 and 8 <= at / 40 < 32 { u8(10) } else { 255 }
  })

  camera = Camera { width: 40, height: 40, canvas_width: 24.0, canvas_height: 24.0 }
  view = rendered(gray(pixels, 40), camera.corners(), ViewSize { width: 5, height: 5 })
  expect view.all(value => value == 10)
}

test "a flat area is exact up to a pixel of the view, or of the photo, from another color" {
  camera = Camera {
    width: 96,
    height: 72,
    zoom: 0.4,
    tilt: 20.0,
    spin: each(0.0, 30.0),
    bowing: 0.1,
  }

  width = each(16, 60, 200)
  size = ViewSize { width: i32(width), height: i32(width * 3 / 4) }
  pixels = List.filled_by(96 * 72, at => if at % 96 < 48 { u8(40) } else { 200 })
  view = rendered(gray(pixels, 96), camera.corners(), size, camera.bowing)

  // The camera says where each pixel and its neighbors are, so this doesn't rest on the patches.
  unit = 160.0 / F64(width)
  for at, value in view {
    (u, v) = ((F64(at % width) + 0.5) * unit, (F64(at / width) + 0.5) * unit)
    x = camera.shows(u, v).x
    reach = (camera.shows(u + unit, v).x - x).abs() + (camera.shows(u, v + unit).x - x).abs()
    if (x - 48.0).abs() > max(reach, 1.0) {
      expect value == if x < 48.0 { 40 } else { 200 }
    }
  }
}

type ViewWidth = i32 where 1 <= it <= 40

test "a flat color is exact through any view" (color: [u8; 3], spin: u8, width: ViewWidth) {
  camera = Camera { width: 48, height: 36, zoom: 0.15, tilt: 30.0, spin: F64(spin), bowing: 0.1 }
  pixels = List.filled_by(48 * 36 * 3, at => color[at % 3])
  image = Image { pixels, width: 48, height: 36, stride: 48 * 3, channels: 3 }
  view = rendered(image, camera.corners(), ViewSize { width, height: 9 }, camera.bowing)
  expect view.chunks(3).all(pixel => pixel == color)
}
