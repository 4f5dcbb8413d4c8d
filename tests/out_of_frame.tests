// Shots in which a side has no floor beside it, so that the inside of its border looks like an
// edge.

import random
import /src/geometry { Corners, Point }
import /src/sizing { Canvas }
import ./helpers/camera { Camera, Shot }
import ./helpers/chance { roughened }
import ./helpers/colors { Rgb, cream, dark, floor, red }
import ./helpers/corners { corners_of, kept_inside, worst_distance }
import ./helpers/requests { Request, View }
import ./helpers/spatter { Spatter }

// A canvas of 1200 by 900 with a border 20 wide, which is cream apart from the top.
fn bordered(u: F64, v: F64, top: Rgb) -> Rgb {
  inset = min(min(u, 1200.0 - u), min(v, 900.0 - v))
  if inset < 0.0 { floor } else if v < 20.0 { top } else if inset < 20.0 { cream } else { dark }
}

// Shoots it with its top left corner at `origin`, at one pixel to the millimeter.
fn shoot_at(width: i32, height: i32, origin: Point, top: Rgb) -> Shot {
  camera = Camera { width, height, canvas_width: F64(width), canvas_height: F64(height) }
  camera.shoot_centers((x, y) => bordered(x - origin.x, y - origin.y, top))
}

fn corners_from(origin: Point, offsets: [(F64, F64); 4]) -> Corners {
  corners_of(offsets.map(((x, y)) => origin + Point { x, y }))
}

const exact = [(0.0, 0.0), (1200.0, 0.0), (1200.0, 900.0), (0.0, 900.0)]
const rough = [(12.0, 9.0), (1189.0, 8.0), (1209.0, 912.0), (-8.0, 890.0)]

fn squared_up(shot: Shot, corners: Corners, search_radius: F64 = 30.0) -> View {
  Request { corners, long_side: 1200, max_enlargement: 2.0, search_radius }.view(shot.photo())
}

test "a border of its own color that runs out of the frame is refused" {
  origin = Point { x: 300.0, y: 0.0 }
  shot = shoot_at(1800, 1200, origin, red)
  for offsets in [exact, rough] {
    expect squared_up(shot, corners_from(origin, offsets)) fails :edge_not_found(:top)
  }
}

test "the same border is kept with 15 pixels of floor" {
  origin = Point { x: 300.0, y: 15.0 }
  shot = shoot_at(1800, 1200, origin, red)
  for offsets in [exact, rough] {
    outline = squared_up(shot, corners_from(origin, offsets)).report.outline
    expect worst_distance(outline.corners, corners_from(origin, exact)) <= 0.5
    expect outline.bowing.abs() < 0.001
  }
}

test "a border that slants out of the frame isn't taken for a shadow where it blurs into the floor" {
  // The top left corner is 19 pixels above the frame, and the top right one is `room` below it.
  room = each(8.0, 9.0, 10.0, 11.0)
  camera = Camera { width: 1400, height: 1000, canvas_width: 1400.0, canvas_height: 1000.0 }
  var shot = camera.shoot_centers((x, y) => {
    u = x - 100.0
    bordered(u, y + 19.0 - (room + 19.0) * u / 1200.0, red)
  })

  shot.blur(1.7)
  offsets = [(0.0, 0.0), (1200.0, room), (1200.0, room + 900.0), (0.0, 881.0)]
  corners = corners_from(Point { x: 100.0, y: 0.0 }, offsets)
  expect squared_up(shot, corners) fails :edge_not_found(:top)
}

test "a photo with no floor at all is refused, unless the radius is 0" {
  origin = Point { x: 0.0, y: 0.0 }
  shot = shoot_at(1200, 900, origin, cream)
  expect squared_up(shot, corners_from(origin, exact), 0.0).pixels == shot.pixels
  expect squared_up(shot, corners_from(origin, exact)) fails :edge_not_found(_)
}

// How one side's border is painted. `dots` are on a ground of the floor's color.
type Pattern = plain(Rgb) | bands | dots

const palette: [Rgb; 4] = [cream, red, [230, 190, 60], [165, 160, 150]]

fn Pattern.color(self, u: F64, v: F64) -> Rgb {
  match self {
    :plain(color) => color
    :bands => palette[((u + v) / 70.0).floor().floor_mod(3.0).to_int_clamped(0, 2)]
    :dots => {
      offset = Point { x: u.floor_mod(10.0) - 5.0, y: v.floor_mod(10.0) - 5.0 }
      if offset.length() < 3.5 { cream } else { floor }
    }
  }
}

// A canvas of 600 by 400, at one pixel to the millimeter, with a border 20 wide. `rooms` are how
// many pixels of floor each side has, and `shadow` is how much darker the floor is beside the top.
data Layout { rooms: [Int; 4], patterns: [Pattern; 4], drips: Int = 0, shadow: F64 = 0.0 }

fn any_patterns(edit rng: random.Rng) -> [Pattern; 4] {
  choices: List<Pattern> =
    palette.map(color => Pattern.plain(color)) + [Pattern.bands, Pattern.dots]
  var patterns = [choices[rng.below(choices.size)]; 4]
  for edit pattern in patterns {
    if rng.below(2) == 0 { pattern = choices[rng.below(choices.size)] }
  }

  patterns
}

// Returns how many pixels a refined corner is from the true one, at most. The rough corners are
// `outward` pixels outside the true ones and up to 8 more either way, but are in the photo.
fn Layout.error(self, edit rng: random.Rng, outward: F64 = 0.0) -> F64 {
  [top, right, bottom, left] = @rooms
  (width, height) = (i32(left + 600 + right), i32(top + 400 + bottom))
  camera = Camera { width, height, canvas_width: F64(width), canvas_height: F64(height) }
  spatter = Spatter.new(rng.below(1000), @drips, palette)
  var shot = camera.shoot_centers((x, y) => {
    (u, v) = (x - F64(left), y - F64(top))
    insets = [v, 600.0 - u, 400.0 - v, u]
    side = insets.find_min_by(inset => inset) else never
    if insets[side] >= 20.0 { return dark }
    if insets[side] >= 0.0 { return @patterns[side].color(u, v) }
    light = if 0.0 <= u <= 600.0 and v < 0.0 { 1.0 - @shadow * (v / 8.0).exp() } else { 1.0 }
    var lit = floor
    for edit value in lit { value = u8((F64(value) * light).to_int_clamped(0, 255)) }
    spatter.color_at(u, v) else lit
  })

  shot.add_noise(rng.below(1000), 4)
  origin = Point { x: F64(left), y: F64(top) }
  truth = corners_from(origin, [(0.0, 0.0), (600.0, 0.0), (600.0, 400.0), (0.0, 400.0)])
  aimed = truth.in_order().map(corner => {
    (across, down) = ((corner.x - 300.0).clamp(-1.0, 1.0), (corner.y - 200.0).clamp(-1.0, 1.0))
    corner + Point { x: across, y: down } * outward
  })

  corners = kept_inside(roughened(edit rng, corners_of(aimed)), shot)
  canvas = Canvas { width: 600, height: 400 }
  request = Request { corners, canvas, long_side: 6, search_radius: 30.0 }
  worst_distance(request.outline(shot).corners, truth)
}

fn check_sides_without_floor(seed: Int) {
  var rng = random.new(seed), rooms = [0; 4]
  are_out = rng.between(1, 15)
  for at, edit room in rooms {
    room = if (are_out >> at) % 2 == 1 { rng.between(-6, 0) } else { rng.between(15, 60) }
  }

  layout = Layout { rooms, patterns: any_patterns(edit rng) }
  expect layout.error(edit rng) fails :edge_not_found(side) and rooms[Int(side)] <= 0
}

test "any borders on any sides that have no floor are refused, naming one of those" (seed: u32) {
  check_sides_without_floor(seed)
}

test "a dotted border at the frame is refused though its inside is traced only between the dots" {
  check_sides_without_floor(1066)
}

test "a dotted border at the frame isn't blamed on the side next to it" {
  check_sides_without_floor(each(1163, 1335, 1483, 1788))
}

// A dotted border ends at its dots, which are 2 pixels in from each side.
test "any borders are kept with 15 pixels of floor, even from corners that are near the frame" {
  var rng = random.new(each(0..60))
  layout = Layout {
    rooms: [15; 4],
    patterns: any_patterns(edit rng),
    drips: 300 * rng.below(2),
    shadow: 0.3 * F64(rng.below(2)),
  }

  expect layout.error(edit rng, outward: 12.0 * F64(rng.below(2))) <= 4.0
}
