// Joints in the floor, which run beside the canvas and carry on past its corners.

import random
import ./helpers/accuracy { error_of, is_right_from_both, overhead_error }
import ./helpers/camera { Shot }
import ./helpers/chance { between }
import ./helpers/colors { Rgb, cream, dark, floor, shaded }
import ./helpers/overhead { inset_at, overhead_shot, true_corners }
import ./helpers/paintings { any_close_camera, any_painting }

const joint: Rgb = [84, 81, 75]

// The joint fills three rows from `row`. The canvas's outer 20 pixels are `border`.
fn with_joint(row: Int, border: Rgb = dark) -> Shot {
  overhead_shot((x, y) => {
    inset = inset_at(x, y)
    if inset >= 0 {
      return if inset < 20 { border } else { dark }
    }

    if row <= y < row + 3 { joint } else { floor }
  })
}

test "a joint above the canvas isn't its top" {
  expect is_right_from_both(with_joint(each(127, 137)))
}

test "a small radius keeps a joint out" {
  expect overhead_error(with_joint(127), true_corners, 10.0) <= 2.0
}

test "a border is kept where the canvas is laid right along a joint" {
  border: Rgb = each(cream, [105, 101, 94], [190, 180, 160])
  expect is_right_from_both(with_joint(each(147, 150), border))
}

test "a painted line that looks like a joint, but stops at the corners, is the edge" {
  expect is_right_from_both(overhead_shot((x, y) => {
    inset = inset_at(x, y)
    if inset >= 20 { dark } else if 0 <= inset < 3 { joint } else { floor }
  }))
}

test "the edges of three paintings in a row aren't one joint" {
  shot = overhead_shot((x, y) => {
    inset = max(inset_at(x, y), max(inset_at(x - 1250, y), inset_at(x + 1250, y)))
    if inset < 0 { floor } else if inset < 20 { cream } else { dark }
  })

  expect overhead_error(shot, true_corners) <= 2.0
}

// Boards of two shades run along the canvas or across it, at a slight slant. One joint is from 8 to
// 25 mm outside the middle of a side, and the boards are too wide for another to touch the canvas.
fn check_boards(seed: Int) {
  var rng = random.new(seed)
  (camera, painting) = (any_close_camera(edit rng), any_painting(edit rng))
  (distance, slant) = (between(edit rng, 8.0, 25.0), between(edit rng, -0.01, 0.01))
  (width, light) = (between(edit rng, 2.0, 5.0), between(edit rng, 0.3, 0.8))
  (shade, is_across) = (between(edit rng, 0.0, 8.0), rng.below(2) == 0)
  board = if is_across { 130.0 } else { 150.0 }
  var shot = camera.shoot((u, v) => {
    if painting.color_at(u, v) is some(paint) { return paint }
    (along, inward) = if is_across { (v - 200.0, u) } else { (u - 300.0, v) }
    outward = slant * along - inward - distance
    if outward.floor_mod(board) < width { return shaded(floor, light) }
    if outward.floor_mod(2.0 * board) < board { shaded(floor, 1.0, shade) } else { floor }
  })

  shot.add_noise(seed, rng.below(5))
  error = error_of(edit rng, camera, shot)
  expect error <= 2.0
}

test "any floorboard's joint is left out, or else the shot is refused" (seed: u32) {
  check_boards(seed) catch :edge_not_found(_) {}
}

test "a canvas beside a joint is accepted, in each of twenty shots" { check_boards(each(0..20)) }
