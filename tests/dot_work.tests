// Dots on a ground of the floor's own color, so that nothing but the dots shows where the canvas
// is.

import random
import /src/geometry { Corners, Point }
import /src/refusal { Side }
import /src/sizing { Canvas }
import ./helpers/camera { Camera, Shot }
import ./helpers/chance { any_camera, between, roughened }
import ./helpers/colors { Rgb, cream, dark, floor }
import ./helpers/hand_cut { HandCut, Wave }
import ./helpers/overhead { overhead, rough_corners }
import ./helpers/requests { Request }
import ./helpers/spatter { Spatter }

const straight = HandCut { camera: overhead, waves: [Wave {}; 4] }

// Cream dots that are `size` across, each in the middle of a square that's `pitch` wide.
fn dotted_floor(u: F64, v: F64, size: F64, pitch: F64 = 10.0) -> Rgb {
  offset = Point { x: u.floor_mod(pitch) - pitch / 2.0, y: v.floor_mod(pitch) - pitch / 2.0 }
  if 2.0 * offset.length() < size { cream } else { floor }
}

// Returns how many pixels the view's edge is from the canvas's.
fn gap_in(shot: Shot, corners: Corners, cut: HandCut = straight) -> F64 {
  request = Request { corners, long_side: 1200, max_enlargement: 2.0, search_radius: 30.0 }
  cut.gap(request.outline(shot)).pixels
}

test "a dotted border on the floor's color is kept" {
  shot = overhead.shoot_centers((u, v) => {
    inset = straight.inset(u, v)
    if inset < 0.0 { floor } else if inset < 20.0 { dotted_floor(u, v, 7.0) } else { dark }
  })

  for corners in [overhead.corners(), rough_corners] { expect gap_in(shot, corners) <= 3.0 }
}

fn shoot_patch(dot_size: F64) -> Shot {
  overhead.shoot_centers((u, v) => {
    if straight.inset(u, v) < 0.0 { return floor }
    if 300.0 <= u <= 500.0 and v <= 150.0 { dotted_floor(u, v, dot_size) } else { dark }
  })
}

test "a dotted patch of the floor's color at the edge is paint" {
  shot = shoot_patch(5.0)
  for corners in [overhead.corners(), rough_corners] { expect gap_in(shot, corners) <= 1.5 }
}

test "a plain patch of the floor's color at the edge is a notch" {
  shot = shoot_patch(0.0)
  for corners in [overhead.corners(), rough_corners] {
    expect gap_in(shot, corners) fails :edge_not_found(:top)
  }
}

// A straight canvas of 900 by 600 mm with dots `size` across and `pitch` apart, through any camera.
data Scene { cut: HandCut, size: F64, pitch: F64, spatter: Spatter, is_spattered: Bool }

// A spattered floor has 1,000 drips to the square meter, so dots have to be closer to stand out.
fn Scene.new(edit rng: random.Rng) -> Scene {
  camera = any_camera(edit rng, Camera {
    width: 920,
    height: 700,
    zoom: 0.8,
    distance: 2500.0,
    canvas_width: 900.0,
    canvas_height: 600.0,
  })

  is_spattered = rng.below(2) == 0
  pitch = rng.choice(if is_spattered { [7.5, 10.0, 10.0] } else { [10.0, 15.0, 20.0] }) else never
  Scene {
    cut: HandCut { camera, waves: [Wave {}; 4] },
    size: pitch * between(edit rng, 0.5, 0.7),
    pitch,
    spatter: Spatter.new(rng.below(1000), if is_spattered { 1000 } else { 0 }, [cream, dark]),
    is_spattered,
  }
}

// How much bare ground there is outside the outermost dots, which no photo can tell from floor.
fn Scene.bare_ground(self) -> F64 { (@pitch - @size) / 2.0 }

// Returns how many millimeters the view's edge is from the canvas's. The canvas is dark, except
// where it `has_dots`. If their size is 0, the floor shows there.
fn Scene.gap(self, edit rng: random.Rng, has_dots: fn(F64, F64) -> Bool) -> F64 {
  var shot = @cut.camera.shoot((u, v) => {
    is_bare = @cut.inset(u, v) < 0.0 or (@size == 0.0 and has_dots(u, v))
    if is_bare { return @spatter.color_at(u, v) else floor }
    if has_dots(u, v) { dotted_floor(u, v, @size, @pitch) } else { dark }
  })

  shot.add_noise(rng.below(1000), 4)
  corners = roughened(edit rng, @cut.camera.corners())
  canvas = Canvas { width: 900, height: 600 }
  @cut.gap(Request { corners, canvas, long_side: 9, search_radius: 25.0 }.outline(shot)).units
}

// Drips that are heaped beside the dots can shift the crop by up to `among_drips` millimeters.
fn check_border(seed: Int, among_drips: F64 = 0.0) {
  var rng = random.new(seed)
  scene = Scene.new(edit rng)
  border = scene.pitch * F64(rng.between(1, 4))
  gap = scene.gap(edit rng, (u, v) => scene.cut.inset(u, v) < border)
  expect gap <= max(scene.bare_ground() + 2.0, if scene.is_spattered { among_drips } else { 0.0 })
}

test "any dotted border keeps its outermost dots, or else is refused" (seed: u32) {
  check_border(seed, among_drips: 9.0) catch :edge_not_found(_) {}
}

test "drips that are heaped beside a dotted border keep its crop within 1%" {
  check_border(each(1065, 1510, 1628, 2068), among_drips: 9.0)
}

test "a dotted border is accepted, in each of thirty shots" { check_border(each(0..30)) }

// A patch at the edge, of up to 20 dots each way.
data EdgePatch { side: Side, start: F64, width: F64, depth: F64 }

fn EdgePatch.new(edit rng: random.Rng, pitch: F64) -> EdgePatch {
  side = Side.all[rng.below(4)]
  length = if side is :top | :bottom { 900.0 } else { 600.0 }
  count = (length / pitch).to_int_clamped(0, 900)
  width = rng.between(4, 20)
  start = rng.between(0, count - width)
  EdgePatch {
    side,
    start: pitch * F64(start),
    width: pitch * F64(width),
    depth: pitch * F64(rng.between(3, 20)),
  }
}

fn EdgePatch.holds(self, u: F64, v: F64) -> Bool {
  (along, inset) = match @side {
    :top => (u, v)
    :right => (v, 900.0 - u)
    :bottom => (u, 600.0 - v)
    :left => (v, u)
  }

  0.0 <= along - @start <= @width and inset <= @depth
}

fn check_patch(seed: Int) {
  var rng = random.new(seed)
  scene = Scene.new(edit rng)
  patch = EdgePatch.new(edit rng, scene.pitch)
  var same_rng = copy rng
  gap = scene.gap(edit rng, (u, v) => patch.holds(u, v)) catch reason {
    // A heap of drips can get a shot refused, but the patch mustn't.
    expect scene.gap(edit same_rng, (_, _) => false) fails other and other == reason
    return
  }

  expect gap <= scene.bare_ground() + 2.0
}

test "a dotted patch of any size, on any side, is no reason to refuse any of sixty shots" {
  check_patch(each(0..60))
}

fn check_notch(seed: Int) {
  var rng = random.new(seed)
  scene = Scene { ..Scene.new(edit rng), size: 0.0 }
  patch = EdgePatch.new(edit rng, scene.pitch)
  expect scene.gap(edit rng, (u, v) => patch.holds(u, v)) fails :edge_not_found(_)
}

test "any plain patch is refused as a notch, though drips may lie in it" (seed: u32) {
  check_notch(seed)
}

test "a drip that lies just 1% into a notch doesn't hide it" { check_notch(900) }

test "a narrow floor that's dotted in even rows isn't a border, wherever its rows fall" {
  (pitch, shift) = (each(24.0, 36.0), each(0.0, 6.0, 12.0, 18.0))
  camera = Camera { ..overhead, width: 1280, height: 980 }
  shot = camera.shoot_centers((u, v) => {
    if straight.inset(u, v) < 0.0 { dotted_floor(u + shift, v + shift, 5.0, pitch) } else { dark }
  })

  expect gap_in(shot, camera.corners(), HandCut { ..straight, camera }) <= 0.5
}
