// Joints in the floor, which run beside the canvas and carry on past its corners.

import /src/camera { Color, Shot }
import /src/hand_cut { floor }
import ./crops { inset_at, is_right_from_both, overhead_error, overhead_shot }
import ./requests { cream, ground, overhead }

const joint: Color = [84, 81, 75]

// The joint fills three rows from `row`. The canvas's outer 20 pixels are `border`.
fn with_joint(row: Int, border: Color = ground) -> Shot {
  overhead_shot((x, y) => {
    inset = inset_at(x, y)
    if inset >= 0 {
      return if inset < 20 { border } else { ground }
    }

    if row <= y < row + 3 { joint } else { floor }
  })
}

test "a joint above the canvas isn't its top" {
  expect is_right_from_both(with_joint(each(127, 137)))
}

test "a small radius keeps a joint out" {
  expect overhead_error(with_joint(127), overhead, 10.0) <= 2.0
}

test "a border is kept where the canvas is laid right along a joint" {
  border: Color = each(cream, [105, 101, 94], [190, 180, 160])
  expect is_right_from_both(with_joint(each(147, 150), border))
}

test "a painted line that looks like a joint, but stops at the corners, is the edge" {
  expect is_right_from_both(overhead_shot((x, y) => {
    inset = inset_at(x, y)
    if inset >= 20 { ground } else if 0 <= inset < 3 { joint } else { floor }
  }))
}

test "the edges of three paintings in a row aren't one joint" {
  shot = overhead_shot((x, y) => {
    inset = max(inset_at(x, y), max(inset_at(x - 1250, y), inset_at(x + 1250, y)))
    if inset < 0 { floor } else if inset < 20 { cream } else { ground }
  })

  expect overhead_error(shot, overhead) <= 2.0
}
