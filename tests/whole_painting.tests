// Shots in which part of an edge is out of the search's sight. A view has to show the whole
// painting and no floor, or else the shot has to be refused.

import random
import /src/geometry { Corners, Point }
import /src/refusal { Side }
import /src/sizing { Canvas }
import /src/view { Report }
import ./helpers/camera { Camera, Shot }
import ./helpers/chance { any_camera, between, roughened }
import ./helpers/colors { Rgb, cream, dark, floor, stone }
import ./helpers/corners { corners_of, kept_inside, worst_distance }
import ./helpers/hand_cut { HandCut, Wave }
import ./helpers/requests { Request }

const width = 800.0
const height = 600.0

const level = Camera {
  width: 640,
  height: 520,
  zoom: 0.55,
  distance: 2000.0,
  canvas_width: width,
  canvas_height: height,
}

// Squares up a shot with noise added, from rough corners that are inside the photo.
fn square_up_roughly(edit rng: random.Rng, take shot: Shot, exact: Corners) -> Report {
  shot.add_noise(rng.below(1000), 4)
  corners = kept_inside(roughened(edit rng, exact, 6.0), shot)
  canvas = Canvas { width: 800, height: 600 }
  Request { corners, canvas, long_side: 8, search_radius: 20.0 }.view(shot.photo()).report
}

// Returns how far along a side a place is, and how far inside it.
fn from_side(side: Side, u: F64, v: F64) -> (F64, F64) {
  match side {
    :top => (u, v)
    :right => (v, width - u)
    :bottom => (u, height - v)
    :left => (v, u)
  }
}

fn inset_of(u: F64, v: F64) -> F64 { min(min(u, width - u), min(v, height - v)) }

// Cream dots on a dark ground, with a cream border that's `border` millimeters wide.
fn painting(inset: F64, border: F64, u: F64, v: F64) -> Rgb {
  if inset < 0.0 { return floor }
  (across, down) = (u.floor_mod(10.0) - 5.0, v.floor_mod(10.0) - 5.0)
  if inset < border or across * across + down * down < 9.0 { cream } else { dark }
}

test "any square notch or tab past the 1% is refused, however far it goes" (seed: u32) {
  var rng = random.new(seed)
  (camera, side, border) =
    (any_camera(edit rng, level), Side.all[rng.below(4)], 12.0 * F64(rng.below(2)))
  (middle, half_width) = (between(edit rng, 150.0, 450.0), between(edit rng, 20.0, 100.0))
  (size, is_tab) = (between(edit rng, 20.0, 300.0), rng.below(2) == 0)
  shot = camera.shoot((u, v) => {
    (along, inward) = from_side(side, u, v)
    within = min(half_width - (along - middle).abs(), size - inward.abs())
    inset = if is_tab { max(inset_of(u, v), within) } else { min(inset_of(u, v), -within) }
    painting(inset, border, u, v)
  })

  expect square_up_roughly(edit rng, shot, camera.corners()) fails :edge_not_found(named)
    and named == side
}

test "a stone that goes as far as a tab is passed over" {
  var rng = random.new(each(0..12))
  (camera, side, border) =
    (any_camera(edit rng, level), Side.all[rng.below(4)], 12.0 * F64(rng.below(2)))
  (middle, radius) = (between(edit rng, 150.0, 450.0), between(edit rng, 20.0, 90.0))
  shot = camera.shoot((u, v) => {
    (along, inward) = from_side(side, u, v)
    is_stone = (along - middle).powi(2) + inward * inward < radius * radius
    if is_stone { stone } else { painting(inset_of(u, v), border, u, v) }
  })

  report = square_up_roughly(edit rng, shot, camera.corners())
  expect HandCut { camera, waves: [Wave {}; 4] }.gap(report.outline).pixels <= 0.5
}

test "any border is kept, or its side named, however near the frame its edge is" (seed: u32) {
  var rng = random.new(seed)
  (side, border) = (Side.all[rng.below(4)], between(edit rng, 10.0, 40.0))
  camera = Camera { ..any_camera(edit rng, level), tilt: 0.0, spin: 0.0, bowing: 0.0 }

  // The canvas is moved until that side has this many pixels of floor, or is out of the frame.
  room = between(edit rng, -10.0, 20.0)
  shift = match side {
    :top => Point { x: 0.0, y: room - 95.0 }
    :right => Point { x: 100.0 - room, y: 0.0 }
    :bottom => Point { x: 0.0, y: 95.0 - room }
    :left => Point { x: room - 100.0, y: 0.0 }
  }

  shot = camera.shoot((x, y) => {
    (u, v) = (x - shift.x / camera.zoom, y - shift.y / camera.zoom)
    painting(inset_of(u, v), border, u, v)
  })

  exact = corners_of(camera.corners().in_order().map(corner => corner + shift))
  report = square_up_roughly(edit rng, shot, exact) catch reason {
    expect reason == :edge_not_found(side) and room < 15.0
    return
  }

  expect worst_distance(report.outline.corners, exact) <= 1.0
}

// Returns how many millimeters are wrong in the view of a blurred canvas with a pale margin.
fn gap_when_blurred(edit rng: random.Rng, sigma: F64) -> F64 {
  camera = Camera { ..any_camera(edit rng, level), width: 900, height: 720, zoom: 0.9 }
  var shot = camera.shoot((u, v) => {
    inset = inset_of(u, v)
    if 0.0 <= inset < 20.0 { [165, 160, 150] } else { painting(inset, 0.0, u, v) }
  })

  shot.blur(sigma)
  report = square_up_roughly(edit rng, shot, camera.corners())
  HandCut { camera, waves: [Wave {}; 4] }.gap(report.outline).units
}

test "a pale margin isn't cut off a photo that's a little out of focus" {
  var rng = random.new(each(0..3))
  expect gap_when_blurred(edit rng, 3.0) <= 1.0
}

test "any blur leaves a pale margin whole, and only a heavy one is refused" {
  set_time_limit(120s)
  tenths = each(5, 10, 15, 20, 25, 30, 35, 40, 50, 60, 80)
  var rng = random.new(tenths)
  gap = gap_when_blurred(edit rng, F64(tenths) / 10.0) catch :edge_not_found(_) {
    expect tenths > 30
    return
  }

  expect gap <= 1.0
}
