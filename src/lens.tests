test "bowing is the share by which a corner of the photo is pulled in" {
  lens = Lens.new(800, 600, 0.2)
  expect (lens.straighten(Point { x: 800.0, y: 600.0 }) - lens.center).length().is_near(625.0, 1e-9)
  expect lens.straighten(lens.center) == lens.center
}

test "bending undoes straightening, all over the photo" {
  lens = Lens.new(800, 600, each(-max_bowing, -0.01, 0.0, 0.1, max_bowing))
  for y in 0..=600 by 100 {
    for x in 0..=800 by 100 {
      point = Point { x: F64(x), y: F64(y) }
      expect (lens.bend(lens.straighten(point)) - point).length() < 1e-9
    }
  }
}
