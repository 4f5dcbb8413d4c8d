// Shots through a lens whose bowing the caller knows.

import math { pi }
import random
import /squareup { Options, view_size }
import /src/geometry { Point }
import /src/lens { Lens }
import /src/mapping { Mapping }
import /src/sizing { Canvas, ViewSize }
import /src/view { Report }
import ./helpers/camera { Camera }
import ./helpers/chance { Poses, any_camera, between }
import ./helpers/colors { Rgb, cream, dark, floor }
import ./helpers/requests { view_of }

// One pixel to the millimeter. A perfect lens has the canvas from (150, 450) to (1650, 750).
const narrow = Camera { width: 1800, height: 1200, canvas_width: 1500.0, canvas_height: 300.0 }
const canvas = Canvas { width: 1500, height: 300 }
const options = Options { long_side: 1500, max_enlargement: 2.0, search_radius: 30.0 }

// The long sides bulge by `height` in all, and the measured rectangle is their average line.
fn bulging(camera: Camera, height: F64, u: F64, v: F64) -> Rgb {
  (length, depth) = (camera.canvas_width, camera.canvas_height)
  outward = height * ((pi * u / length).sin() - 2.0 / pi)
  inset = min(min(u, length - u), min(v, depth - v) + outward)
  if inset < 0.0 { floor } else if inset < 12.0 { cream } else { dark }
}

fn report_on(camera: Camera, height: F64, asked: Options) -> Report {
  shot = camera.shoot_centers((u, v) => bulging(camera, height, u, v))
  view_of(shot.photo(), camera.corners(), canvas, asked, 1500 * 300 * 3).report
}

// Returns how many of the photo's pixels a point of the view is from its true place, at most.
fn worst_shift(camera: Camera, report: Report) -> F64 {
  lens = Lens.new(camera.width, camera.height, report.outline.bowing)
  mapping = Mapping.new(report.outline.corners, lens, ViewSize { width: 1, height: 1 })
  var worst = 0.0
  for row in 0..=10 {
    for column in 0..=50 {
      (x, y) = (F64(column) / 50.0, F64(row) / 10.0)
      truth = camera.shows(x * camera.canvas_width, y * camera.canvas_height)
      worst = max(worst, (mapping.source(Point { x, y }) - truth).length())
    }
  }

  worst
}

test "a narrow canvas's bulge isn't taken for bowing when the lens is known to have none" {
  report = report_on(narrow, 8.0, Options { ..options, bowing: 0.0 })
  expect worst_shift(narrow, report) <= 1.0
  expect report.outline.bowing == 0.0
  expect 2.0 <= report.outline.misfit <= 3.0
}

test "bowing is still estimated when none is given" {
  expect report_on(narrow, 8.0, options).outline.bowing.is_near(0.11, 0.005)
}

test "a given bowing is corrected, with a radius or without" {
  camera = Camera { ..narrow, bowing: 0.08 }
  expect (camera.corners().top_left - Point { x: 177.82, y: 455.56 }).length() < 0.01

  search_radius = each(30.0, 0.0)
  report = report_on(camera, 8.0, Options { ..options, search_radius, bowing: 0.08 })
  expect worst_shift(camera, report) <= 1.0
  expect report.outline.bowing == 0.08
  if search_radius == 0.0 { expect report.outline.corners == camera.corners() }
}

test "no other bowing is tried to bring a side within the 1%" {
  asked = Options { ..options, bowing: 0.0 }
  expect report_on(narrow, 30.0, asked) fails :edge_not_found(:top | :bottom)
}

test "a bowing that isn't from -0.25 to 0.25 is a bad option" {
  bowing = each(0.26, -0.26, F64.infinity(), F64.nan())
  asked = Options { ..options, search_radius: each(30.0, 0.0), bowing }
  expect report_on(narrow, 8.0, asked) fails :bad_options
}

test "the strongest bowings are accepted" {
  bowing = each(0.25, -0.25)
  report = report_on(narrow, 8.0, Options { ..options, search_radius: 0.0, bowing })
  expect report.outline.bowing == bowing
}

fn check_narrow_canvas(seed: Int) {
  var rng = random.new(seed)
  depth = i32(rng.between(150, 450))
  level = Camera {
    width: 720,
    height: 360,
    zoom: 0.4,
    distance: 2500.0,
    canvas_width: 1500.0,
    canvas_height: F64(depth),
  }

  camera = any_camera(edit rng, level, Poses { ways: 1, bowing: (-0.1, 0.25) })
  height = between(edit rng, -12.0, 12.0)
  shot = camera.shoot((u, v) => bulging(camera, height, u, v))
  search_radius = rng.choice([0.0, 15.0]) else never
  asked = Options { ..options, long_side: 15, search_radius, bowing: camera.bowing }
  measured = Canvas { width: 1500, height: depth }
  size = 15 * Int(view_size(measured, 15).height) * 3
  report = view_of(shot.photo(), camera.corners(), measured, asked, size).report
  expect worst_shift(camera, report) <= 1.0
}

test "any narrow canvas comes out in its true place, through any lens that's given" (seed: u32) {
  check_narrow_canvas(seed)
}

test "a narrow canvas whose sides run almost along the photo's rows is in its true place" {
  check_narrow_canvas(2147483646)
}
