fn winding_of(points: [(F64, F64); 4]) -> Winding {
  [a, b, c, d] = points.map(((x, y)) => Point { x, y }) else never
  Corners { top_left: a, top_right: b, bottom_right: c, bottom_left: d }.winding()
}

test "of the 24 orders of four corners, only the four turns of the right one are clockwise" {
  points = [(10.0, 12.0), (90.0, 8.0), (99.0, 70.0), (3.0, 60.0)]
  [a, b, c, d] = [each(0..4), each(0..4), each(0..4), each(0..4)]
  steps = [b - a, c - b, d - c, a - d].map(step => step.floor_mod(4))
  expected: Winding = if steps.all(step => step == 1) {
    :clockwise
  } else if steps.all(step => step == 3) {
    :counterclockwise
  } else {
    :tangled  // This includes each list that repeats a corner.
  }

  expect winding_of([points[a], points[b], points[c], points[d]]) == expected
}

test "a dented or flat outline is tangled" {
  expect winding_of([(0.0, 0.0), (10.0, 0.0), (3.0, 3.0), (0.0, 10.0)]) == :tangled
  expect winding_of([(0.0, 0.0), (10.0, 0.0), (5.0, 5.0), (0.0, 10.0)]) == :tangled
  expect winding_of([(0.0, 0.0), (10.0, 0.0), (F64.nan(), 9.0), (0.0, 10.0)]) == :tangled
}

test "a patch's least width is along its narrowest direction, and is negative in a mirror" {
  center = Point { x: 0.0, y: 0.0 }
  across = Point { x: 3.0, y: 4.0 }
  expect Patch { center, across, down: across.turned() * 0.4 }.least_width().is_near(2.0, 1e-12)
  expect Patch { center, across, down: across.turned() * -0.4 }.least_width().is_near(-2.0, 1e-12)

  // Both sides are long, but a sheared patch is thin between them.
  expect 0.0 < Patch { center, across, down: Point { x: 3.0, y: 4.1 } }.least_width() < 0.05
}
