import random
import ./geometry { Point }
import ./reading { Reading }
import ./survey { Survey }

// This runs along the top of a canvas, so outward is up.
const top = Chord { start: Point { x: 5.0, y: 30.0 }, end: Point { x: 55.0, y: 30.0 } }

fn walks_on(image: Image) -> List<Walk> {
  survey = Survey.new(image, top, _ => 40.0) else never
  Reading.unshaded(survey, survey.threshold).walks
}

// Walks down a gray picture, 60 pixels square, in which each row has one value plus noise.
fn walks_over(value_of_row: fn(Int) -> Int, noise: Int = 0) -> List<Walk> {
  var rng = random.new(1), pixels = List<u8>()
  for at in 0..60 * 60 {
    pixels.push(u8(value_of_row(at / 60) + rng.between(-noise, noise)))
  }

  image = Image { pixels, width: 60, height: 60, stride: 60, channels: 1 }
  walks = walks_on(image)
  expect walks.size == 64
  walks
}

fn are_at_rows(walk: Walk, rows: [F64], tolerance: F64) -> Bool {
  walk.size == rows.size
    and every index, step in walk { top.point(step.place).y.is_near(rows[index], tolerance) }
}

test "a step is placed to a small part of a pixel" {
  tenths = each(0..10)
  walks = walks_over(y => if y < 27 { 200 } else if y == 27 { 100 + 10 * tenths } else { 100 })
  expect walks.all(walk => are_at_rows(walk, [27.0 + F64(tenths) / 10.0], 0.1))
}

test "steps are listed from the floor inward" {
  walks = walks_over(y => if y < 20 { 60 } else if y < 33 { 50 } else { 250 })
  expect walks.all(walk => are_at_rows(walk, [20.0, 33.0], 0.01))
}

test "a floor's grain has no steps, and doesn't hide one" {
  expect walks_over(_ => 120, noise: 20).count(walk => walk.is_empty()) >= 60
  walks = walks_over(y => if y < 25 { 120 } else { 60 }, noise: 20)
  expect walks.count(walk => are_at_rows(walk, [25.0], 0.5)) >= 60
}

test "the halo that sharpening leaves isn't a step" {
  walks = walks_over(y => if y < 23 { 180 } else if y < 25 { 200 } else { 40 })
  expect walks.all(walk => are_at_rows(walk, [25.0], 0.1))
}

test "grain on the slope of a shadow makes too few steps to line up as an edge" {
  walks = walks_over(y => if y < 45 { 240 - max(y - 10, 0).pow(2) / 10 } else { 20 }, noise: 4)
  expect walks.all(walk => walk.any(step => top.point(step.place).y.is_near(45.0, 0.5)))
  for row in 0..42 {
    near = walks.count(walk => walk.any(step => top.point(step.place).y.is_near(F64(row), 1.5)))
    expect near < walks.size / 3
  }
}

test "an edge is seen where its dots and their ground average out to the floor's color" {
  pixels = List.filled_by(60 * 60, at => {
    (x, y) = (at % 60, at / 60)
    if y < 25 { u8(120) } else if y < 29 and x % 5 < 2 { 240 } else { 40 }
  })

  image = Image { pixels, width: 60, height: 60, stride: 60, channels: 1 }
  for walk in walks_on(image) { expect top.point(walk[0].place).y.is_near(25.0, 0.1) }
}
