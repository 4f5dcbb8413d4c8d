// Borders on a grainy floor, such as concrete.

import random
import ./helpers/accuracy { error_of, is_right_from_both, overhead_error }
import ./helpers/camera { Shot }
import ./helpers/chance { between }
import ./helpers/colors { Rgb, cream, dark, floor, shaded }
import ./helpers/overhead { inset_at, overhead_shot, true_corners }
import ./helpers/paintings { Painting, any_close_camera, any_painting }

// The floor's colors in 600 by 400 squares.
type Speckle { colors: List<Rgb> }

// Each square has one number, of up to `levels` either way, added to all its channels.
fn Speckle.new(seed: Int, levels: Int) -> Speckle {
  var rng = random.new(seed), colors = List<Rgb>()
  for _ in 0..600 * 400 {
    colors.push(shaded(floor, 1.0, F64(rng.between(-levels, levels))))
  }

  Speckle { colors }
}

fn Speckle.at(self, column: Int, row: Int) -> Rgb {
  @colors[row.floor_mod(400) * 600 + column.floor_mod(600)]
}

fn bordered_shot(border: Rgb, levels: Int) -> Shot {
  speckle = Speckle.new(1, levels)
  overhead_shot((x, y) => {
    inset = inset_at(x, y)
    if inset < 0 { speckle.at(x / 3, y / 3) } else if inset < 20 { border } else { dark }
  })
}

const pale: Rgb = [170, 160, 140]
const paler: Rgb = [190, 180, 160]

test "a pale border is kept on a speckled floor" {
  (border, levels) = each((pale, 15), (pale, 20), (paler, 30))
  expect is_right_from_both(bordered_shot(border, levels))
}

test "a light speckle, a cream border and no border are all right" {
  (border, levels) = each((pale, 10), (cream, 20), (dark, 20))
  expect is_right_from_both(bordered_shot(border, levels))
}

test "a border that shows only by being smoother than a speckled floor is refused" {
  expect overhead_error(bordered_shot(floor, 20), true_corners) fails :edge_not_found(_)
}

test "a mat whose rim is beyond the radius isn't a border, whether it or the floor is speckled" {
  (speckle, is_mat_speckled) = (Speckle.new(1, 20), each(false, true))
  shot = overhead_shot((x, y) => {
    inset = inset_at(x, y)
    if inset >= 0 { return dark }
    if (inset >= -36) == is_mat_speckled { speckle.at(x / 3, y / 3) } else { pale }
  })

  expect overhead_error(shot, true_corners) <= 2.0
}

test "a faint, hard shadow that the speckle shows through isn't a border" {
  speckle = Speckle.new(1, 20)
  expect is_right_from_both(overhead_shot((x, y) => {
    inset = inset_at(x, y)
    if inset >= 0 { return dark }
    shaded(speckle.at(x / 3, y / 3), if inset >= -20 { 0.9 } else { 1.0 })
  }))
}

// The border is `contrast` times as far from the floor's usual color as the speckle ever is.
fn error_with_border(seed: Int, contrast: F64) -> F64 {
  var rng = random.new(seed)
  (camera, levels, size) =
    (any_close_camera(edit rng), rng.between(12, 30), between(edit rng, 2.0, 3.0))
  painting = Painting {
    ..any_painting(edit rng),
    border: shaded(floor, 1.0, contrast * F64(levels)),
    border_width: between(edit rng, 10.0, 25.0),
  }

  speckle = Speckle.new(seed, levels)
  var shot = camera.shoot((u, v) => {
    if painting.color_at(u, v) is some(paint) { return paint }
    speckle.at((u / size).floor().to_int() else never, (v / size).floor().to_int() else never)
  })

  shot.add_noise(seed, rng.below(3))
  error_of(edit rng, camera, shot)
}

// The speckle makes the faintest edges ragged. A border that's cut off would cost 10 pixels or
// more.
test "any smooth border on any speckled floor is kept, or else the shot is refused" (seed: u32) {
  error = error_with_border(seed, F64(Int(seed) % 41 - 20) / 10.0) catch :edge_not_found(_) {
    return
  }

  expect error <= 3.0
}

test "a border that's paler than all of the speckle is right, in each of twenty shots" {
  expect error_with_border(each(0..20), 1.5) <= 2.0
}
