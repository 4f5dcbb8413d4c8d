// Shots in which a side has no floor beside it, so that the inside of its border looks like an
// edge.

import /squareup { Options, square_up }
import /src/camera { Camera, Color, Shot }
import /src/geometry { Corners, Point }
import /src/hand_cut { dark, floor, white }
import /src/outline { Outline }
import /src/sizing { Canvas }

const red: Color = [190, 85, 45]

// Shoots a canvas of 1200 by 900 with its top left corner at `origin`, at one pixel to the
// millimeter. Its border is 20 wide, and is white apart from the top.
fn shoot_at(width: i32, height: i32, origin: Point, top: Color) -> Shot {
  camera = Camera { width, height, canvas_width: F64(width), canvas_height: F64(height) }
  camera.shoot_centers((x, y) => {
    (u, v) = (x - origin.x, y - origin.y)
    inset = min(min(u, 1200.0 - u), min(v, 900.0 - v))
    if inset < 0.0 { floor } else if v < 20.0 { top } else if inset < 20.0 { white } else { dark }
  })
}

fn corners_at(origin: Point, offsets: [(F64, F64); 4]) -> Corners {
  [top_left, top_right, bottom_right, bottom_left] =
    offsets.map(((x, y)) => origin + Point { x, y }) else never
  Corners { top_left, top_right, bottom_right, bottom_left }
}

const exact = [(0.0, 0.0), (1200.0, 0.0), (1200.0, 900.0), (0.0, 900.0)]
const rough = [(12.0, 9.0), (1189.0, 8.0), (1209.0, 912.0), (-8.0, 890.0)]

// Returns the outline and the view. A refusal has to leave the output untouched.
fn squared_up(shot: Shot, corners: Corners, search_radius: F64 = 30.0) -> (Outline, List<u8>) {
  canvas = Canvas { width: 1200, height: 900 }
  options = Options { long_side: 1200, max_enlargement: 2.0, search_radius }
  var view = List.filled(1200 * 900 * 3, u8(7))
  report = square_up(shot.photo(), corners, canvas, options, edit view) catch reason {
    expect view.all(value => value == 7)
    fail reason
  }

  (report.outline, view)
}

fn has_corners(outline: Outline, truth: Corners, tolerance: F64) -> Bool {
  every at, corner in outline.corners.in_order() {
    (corner - truth.in_order()[at]).length() <= tolerance
  }
}

test "a border of its own color that runs out of the frame is refused" {
  origin = Point { x: 300.0, y: 0.0 }
  shot = shoot_at(1800, 1200, origin, red)
  for offsets in [exact, rough] {
    expect squared_up(shot, corners_at(origin, offsets)) fails :edge_not_found(:top)
  }
}

test "the same border is kept with 15 pixels of floor" {
  origin = Point { x: 300.0, y: 15.0 }
  shot = shoot_at(1800, 1200, origin, red)
  for offsets in [exact, rough] {
    (outline, _) = squared_up(shot, corners_at(origin, offsets))
    expect has_corners(outline, corners_at(origin, exact), 0.5)
    expect outline.bowing.abs() < 0.001
  }
}

test "a photo with no floor at all is refused, unless the radius is 0" {
  origin = Point { x: 0.0, y: 0.0 }
  shot = shoot_at(1200, 900, origin, white)
  expect squared_up(shot, corners_at(origin, exact), 0.0).1 == shot.pixels
  expect squared_up(shot, corners_at(origin, exact)) fails :edge_not_found(_)
}
