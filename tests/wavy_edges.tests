// Hand-cut canvases, whose sides wander from a straight line.

import random
import /src/refusal { Side }
import /src/sizing { Canvas }
import /src/view { Report }
import ./helpers/camera { Camera, Shot }
import ./helpers/chance { any_camera, between, roughened }
import ./helpers/colors { cream, floor, stone }
import ./helpers/hand_cut { HandCut, Wave }
import ./helpers/overhead { overhead, rough_corners, true_corners }
import ./helpers/requests { Request }

const request = Request { long_side: 1200, max_enlargement: 2.0, search_radius: 30.0 }
const exact_and_rough = [true_corners, rough_corners]

fn all_wavy(height: F64, length: F64) -> HandCut {
  HandCut { camera: overhead, waves: [Wave { height, length }; 4] }
}

fn wavy_top(height: F64, length: F64) -> HandCut {
  HandCut { camera: overhead, waves: [Wave { height, length }, Wave {}, Wave {}, Wave {}] }
}

fn shoot_bordered(cut: HandCut) -> Shot { cut.camera.shoot((u, v) => cut.bordered(u, v)) }

fn reports_on(shot: Shot) -> List<Report> {
  exact_and_rough.map(corners => Request { ..request, corners }.view(shot.photo()).report)
}

test "one long wave on each side is cropped at its average line" {
  cut = all_wavy(5.0, 1200.0)
  for report in reports_on(shoot_bordered(cut)) {
    expect cut.gap(report.outline).pixels <= 8.0
    expect 2.0 <= report.outline.misfit <= 3.0
  }
}

test "waves on every side aren't taken for strong bowing" {
  cut = all_wavy(5.0, 800.0)
  for report in reports_on(shoot_bordered(cut)) {
    expect cut.gap(report.outline).pixels <= 8.0
    expect 2.0 <= report.outline.misfit <= 3.5
    expect report.outline.bowing.abs() <= 0.06
  }
}

test "the misfit counts the crests and troughs of short waves" {
  cut = wavy_top(5.0, 300.0)
  for report in reports_on(shoot_bordered(cut)) {
    expect cut.gap(report.outline).pixels <= 7.0
    expect 3.0 <= report.outline.misfit <= 4.0
  }
}

test "the inside of a wavy border isn't taken for the edge" {
  cut = all_wavy(3.0, 300.0)
  for report in reports_on(shoot_bordered(cut)) { expect cut.gap(report.outline).pixels <= 5.0 }
}

test "a wavy edge is followed where it cuts through dots" {
  cut = all_wavy(5.0, 1200.0)
  for report in reports_on(overhead.shoot((u, v) => cut.dotted(u, v))) {
    expect cut.gap(report.outline).pixels <= 8.0
  }
}

test "a side that wanders too far is named, and the output is untouched" {
  shot = shoot_bordered(wavy_top(20.0, 1200.0))
  for corners in exact_and_rough {
    expect Request { ..request, corners }.outline(shot) fails :edge_not_found(:top)
  }
}

test "a stone on a straight edge isn't taken for a wave" {
  cut = all_wavy(0.0, 1200.0)
  shot = overhead.shoot((u, v) => {
    if 300.0 <= u <= 400.0 and v.abs() <= 20.0 { stone } else { cut.bordered(u, v) }
  })

  for report in reports_on(shot) {
    expect cut.gap(report.outline).pixels <= 0.5
    expect report.outline.misfit < 0.5
  }
}

test "straight edges are placed exactly past round stones, drips and slanting cracks" {
  cut = all_wavy(0.0, 1200.0)
  is_dotted = each(false, true)
  shot = overhead.shoot((u, v) => {
    stones = [(0.0, 0.0, 45.0), (700.0, 25.0, 40.0), (1230.0, 400.0, 50.0), (500.0, 900.0, 120.0)]
    if stones.any(((x, y, radius)) => (u - x).powi(2) + (v - y).powi(2) < radius * radius) {
      return stone
    }

    if cut.inset(u, v) >= 0.0 {
      return if is_dotted { cut.dotted(u, v) } else { cut.bordered(u, v) }
    }

    if (u + 4.0 * v).floor_mod(500.0) < 12.0 { return [60, 60, 60] }
    if u.floor_mod(83.0) < 9.0 and (v + 6.0).floor_mod(75.0) < 9.0 { cream } else { floor }
  })

  for report in reports_on(shot) {
    expect cut.gap(report.outline).pixels <= 0.5
    expect report.outline.misfit < 0.5
  }
}

test "gentle waves are accepted even where three of them pass for bowing" {
  camera = Camera { ..overhead, canvas_width: 900.0 }
  (convex, concave) = (
    Wave { height: 5.4, length: 900.0, phase: 0.75 },
    Wave { height: 5.4, length: 900.0, phase: 0.25 },
  )
  cut = HandCut { camera, waves: [concave, convex, convex, convex] }
  canvas = Canvas { width: 900, height: 900 }
  square = Request { ..request, corners: camera.corners(), canvas, long_side: 90 }
  expect cut.gap(square.outline(shoot_bordered(cut))).units <= 9.0
}

test "a stone on a wavy edge isn't taken for part of it" {
  cut = all_wavy(5.0, 300.0)
  shot = overhead.shoot((u, v) => {
    is_square = 300.0 <= u <= 400.0 and v.abs() <= 20.0
    is_round = (u - 1205.0).powi(2) + (v - 500.0).powi(2) <= 900.0
    if is_square or is_round { stone } else { cut.dotted(u, v) }
  })

  for report in reports_on(shot) {
    expect cut.gap(report.outline).pixels <= 7.0
    expect 3.0 <= report.outline.misfit <= 4.0
  }
}

test "a square tab or notch in a straight edge is the canvas's own, and is refused" {
  cut = all_wavy(0.0, 1200.0)
  (outward, end) = (each(-20.0, 20.0), each(398.0, 400.0))
  shot = overhead.shoot((u, v) => {
    cut.bordered(u, if 300.0 <= u <= end and v > 450.0 { v - outward } else { v })
  })

  expect reports_on(shot) fails :edge_not_found(:bottom)
}

test "a notch or a tab that goes far beyond the search radius is refused" {
  bump = Wave { height: each(-300.0, 140.0), length: 100.0, bump_at: 450.0 }
  cut = HandCut { camera: overhead, waves: [bump, Wave {}, Wave {}, Wave {}] }
  expect reports_on(overhead.shoot((u, v) => cut.dotted(u, v))) fails :edge_not_found(:top)
}

test "a narrow tab that's just past the 1% isn't taken for a drip" {
  cut = all_wavy(0.0, 1200.0)
  (outward, end) = (each(13.0, 17.0), each(330.0, 340.0))
  shot = overhead.shoot((u, v) => {
    cut.bordered(u, if 300.0 <= u <= end and v > 450.0 { v - outward } else { v })
  })

  for corners in exact_and_rough {
    expect Request { ..request, corners }.outline(shot) fails :edge_not_found(:bottom)
  }
}

test "a small bump in a straight edge shows in the misfit" {
  bump = Wave { height: 8.0, length: 300.0, bump_at: 450.0 }
  cut = HandCut { camera: overhead, waves: [bump, Wave {}, Wave {}, Wave {}] }
  for report in reports_on(shoot_bordered(cut)) {
    expect report.outline.misfit.is_near(cut.gap(report.outline).root_mean_square, 0.1)
  }
}

test "a straight painted line isn't taken for a wavy edge that's outside it" {
  cut = all_wavy(5.0, 400.0)
  line = all_wavy(0.0, 400.0)
  shot = overhead.shoot((u, v) => if line.inset(u, v) > 8.0 { stone } else { cut.bordered(u, v) })
  for report in reports_on(shot) { expect cut.gap(report.outline).pixels <= 8.0 }
}

const distant = Camera { ..overhead, width: 1080, height: 840, zoom: 0.65, distance: 2500.0 }

fn length_of(side: Side) -> F64 {
  if side is :top | :bottom { 1200.0 } else { 900.0 }
}

// From half a wave to eight of them along a side.
fn any_wave(edit rng: random.Rng, side: Side, height: F64) -> Wave {
  Wave {
    height,
    length: length_of(side) * 2.0.pow(between(edit rng, -3.0, 1.0)),
    phase: rng.float(),
  }
}

// Squares up a noisy shot from rough corners. An accepted one has to be within 1% of the canvas's
// edges, and have a true misfit.
fn check_any_shot(edit rng: random.Rng, cut: HandCut) {
  is_dotted = rng.below(2) == 0
  var shot =
    cut.camera.shoot((u, v) => if is_dotted { cut.dotted(u, v) } else { cut.bordered(u, v) })
  shot.add_noise(rng.below(1000), 4)

  corners = roughened(edit rng, cut.camera.corners())
  outline = Request { ..request, corners, long_side: 80 }.outline(shot)

  // A dot that's cut by an edge blends with it, which costs some accuracy.
  gap = cut.gap(outline)
  expect gap.units <= 12.0
  expect outline.misfit.is_near(gap.root_mean_square, if is_dotted { 1.0 } else { 0.3 })
}

fn check_gentle_waves(seed: Int) {
  var rng = random.new(seed), waves = [Wave {}; 4]
  for index, side in Side.all {
    waves[index] = any_wave(edit rng, side, 0.006 * length_of(side) * min(1.0, 1.5 * rng.float()))
  }

  check_any_shot(edit rng, HandCut { camera: any_camera(edit rng, distant), waves })
}

fn check_large_wave(seed: Int) {
  var rng = random.new(seed), waves = [Wave {}; 4]
  side = Side.all[rng.below(4)]
  waves[Int(side)] = any_wave(edit rng, side, between(edit rng, -30.0, 30.0))
  if rng.below(2) == 0 {
    waves[Int(side)].bump_at = length_of(side) * between(edit rng, 0.1, 0.9)
  }

  check_any_shot(edit rng, HandCut { camera: any_camera(edit rng, distant), waves }) catch reason {
    expect reason == :edge_not_found(side)
  }
}

test "any gentle waves are accepted, within 1% and with a true misfit" (seed: u32) {
  check_gentle_waves(seed)
}

test "any wave, bump or dent is within 1%, or else its side is named" (seed: u32) {
  check_large_wave(seed)
}

test "drawn waves that are near a limit, or that cut through gray dots, keep the same promises" {
  set_time_limit(120s)
  for seed in [1, 8, 262, 15729721] { check_gentle_waves(seed) }
  for seed in [71, 237, 839, 2770609967, 3042567025, 3190192067, 4240515437] {
    check_large_wave(seed)
  }
}
