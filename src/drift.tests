import /tests/helpers/corners { corners_of }

fn rectangle(width: F64, height: F64) -> Corners {
  corners_of([
    Point { x: 0.0, y: 0.0 },
    Point { x: width, y: 0.0 },
    Point { x: width, y: height },
    Point { x: 0.0, y: height },
  ])
}

test "a corner may move by twice the radius, and by 2% of the longest side or 4 pixels" {
  expect max_drift(rectangle(1200.0, 900.0), 25.0) == 74.0
  expect max_drift(rectangle(900.0, 1200.0), 25.0) == 74.0
  expect max_drift(rectangle(160.0, 120.0), 8.0) == 20.0
}

test "the side that took a corner too far is named" {
  rough = rectangle(1200.0, 900.0)
  (index, is_across) = (each(0..4), each(false, true))
  var moved = rough.in_order()
  moved[index] += if is_across { Point { x: 40.0, y: 30.0 } } else { Point { x: -30.0, y: 40.0 } }
  sides: [Side; 4] = if is_across {
    [:left, :right, :right, :left]
  } else {
    [:top, :top, :bottom, :bottom]
  }

  expect drifted_side(corners_of(moved), rough, 50.0) is none
  expect drifted_side(corners_of(moved), rough, 49.9) == sides[index]
}
