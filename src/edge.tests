import /tests/helpers/camera { Camera, Shot, dots }
import /tests/helpers/colors { concrete }

const bowed = Camera { zoom: 1.1, tilt: 12.0, spin: 4.0, bowing: 0.15 }

// Traces the top edge, from corners that are both `error` pixels too far down.
fn trace_top(shot: Shot, error: F64, radius: F64 = 8.0) -> List<Point>? {
  corners = bowed.corners()
  shift = Point { x: 0.0, y: error }
  chord = Chord { start: corners.top_left + shift, end: corners.top_right + shift }
  trace_edge(shot.image(), chord, radius).map(trace => trace.points)
}

fn is_top_edge(traced: List<Point>?, tolerance: F64) -> Bool {
  points = traced else return false
  points.size >= 32 and points.all(point => bowed.sees(point.x, point.y).1.abs() <= tolerance)
}

test "a bowed edge is traced from corners that are inside or outside it, among dots and noise" {
  var shot = bowed.shoot_on_concrete(dots)
  shot.add_noise(1, 10)
  for error in [-7.0, 0.0, 7.0] { expect is_top_edge(trace_top(shot, error), 0.4) }
}

test "a faint edge is chosen over a bold painted border that's nearer the rough corners" {
  shot = bowed.shoot_on_concrete((_, v) => {
    if v < 5.0 { [140, 135, 125] } else if v < 8.0 { [255, 255, 255] } else { [0, 0, 0] }
  })

  expect is_top_edge(trace_top(shot, 6.0), 0.4)
}

test "an edge is traced past a stone that holds it down, and past cracks in the floor" {
  shot = bowed.shoot((u, v) => {
    if (u - 50.0).abs() < 15.0 and v.abs() < 6.0 { return [30, 30, 30] }
    if bowed.is_on_canvas(u, v) { return dots(u, v) }
    if (u + 2.0 * v).floor_mod(90.0) < 1.5 { [60, 60, 60] } else { concrete }
  })

  expect is_top_edge(trace_top(shot, 3.0), 0.4)
}

test "a line in the floor that's beyond the radius is passed over" {
  shot = bowed.shoot((u, v) => {
    if bowed.is_on_canvas(u, v) {
      dots(u, v)
    } else if -12.0 < v < -10.0 {
      [0, 0, 0]
    } else {
      concrete
    }
  })

  expect is_top_edge(trace_top(shot, 0.0, radius: 4.0), 0.4)
}

test "a soft shadow beside the canvas isn't its edge" {
  var shot = bowed.shoot((u, v) => {
    if bowed.is_on_canvas(u, v) { return dots(u, v) }
    [u8(200 - (90.0 * (-v.abs() / 8.0).exp()).to_int_clamped(0, 90)); 3]
  })

  shot.add_noise(1, 10)

  // The shadow darkens in the same direction as the edge, which pulls it out by 0.2 pixels or so.
  expect is_top_edge(trace_top(shot, 0.0), 0.6)
}

test "no edge is made up on a bare floor" {
  var shot = bowed.shoot((_, _) => concrete)
  expect trace_top(shot, 0.0) is none
  shot.add_noise(1, 40)
  expect trace_top(shot, 0.0) is none
}

test "a row of dots isn't taken for an edge that's beyond the radius" {
  shot = bowed.shoot_on_concrete(dots)
  for error in 8..30 { expect trace_top(shot, F64(error), radius: 4.0) is none }
}
