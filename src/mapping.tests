import ./sizing { Canvas, Part }
import /tests/helpers/camera { Camera }

test "each pixel of the view maps to where a camera shows that part of the canvas" {
  camera = Camera {
    zoom: 0.8,
    tilt: each(0.0, 35.0),
    spin: each(0.0, 20.0, 200.0),
    bowing: each(-0.1, 0.0, 0.2),
  }

  lens = Lens.new(camera.width, camera.height, camera.bowing)
  mapping = Mapping.new(camera.corners(), lens, ViewSize { width: 160, height: 120 })
  for (x, y) in [(0, 0), (159, 0), (159, 119), (0, 119), (80, 60), (31, 97)] {
    patch = mapping.patch(x, y)
    (u, v) = (F64(x) + 0.5, F64(y) + 0.5)
    expect (patch.center - camera.shows(u, v)).length() < 1e-6
    expect (mapping.locate(camera.shows(u, v)) - Point { x: u, y: v }).length() < 1e-6
    expect (patch.across - camera.shows(u + 0.5, v) + camera.shows(u - 0.5, v)).length() < 1e-4
    expect (patch.down - camera.shows(u, v + 0.5) + camera.shows(u, v - 0.5)).length() < 1e-4
  }
}

test "each pixel of a part's view maps to where a camera shows it" {
  camera = Camera { zoom: 0.8, tilt: 35.0, spin: each(20.0, 200.0), bowing: each(-0.1, 0.2) }
  part = Part { left: 90, top: 30, width: 50, height: 80 }
  region = Region.new(Framing { canvas: Canvas { width: 160, height: 120 }, part, bleed: 0 })
  lens = Lens.new(camera.width, camera.height, camera.bowing)
  mapping = Mapping.new(camera.corners(), lens, ViewSize { width: 25, height: 40 }, region)
  for (x, y) in [(0, 0), (24, 0), (24, 39), (0, 39), (7, 22)] {
    truth = camera.shows(F64(91 + 2 * x), F64(31 + 2 * y))
    expect (mapping.patch(x, y).center - truth).length() < 1e-6
  }
}

test "a bleed carries on a part's columns and rows, each at its own spacing" {
  camera = Camera { zoom: 0.8, tilt: 35.0, spin: each(20.0, 200.0), bowing: each(-0.1, 0.2) }
  part = Part { left: 90, top: 30, width: 50, height: 60 }
  region = Region.new(Framing { canvas: Canvas { width: 160, height: 120 }, part, bleed: 4 })
  lens = Lens.new(camera.width, camera.height, camera.bowing)
  mapping = Mapping.new(camera.corners(), lens, ViewSize { width: 25 + 8, height: 10 + 8 }, region)
  for (x, y) in [(0, 0), (32, 0), (32, 17), (0, 17), (4, 4), (28, 13)] {
    truth = camera.shows(F64(91 + 2 * (x - 4)), F64(33 + 6 * (y - 4)))
    expect (mapping.patch(x, y).center - truth).length() < 1e-6
  }
}
