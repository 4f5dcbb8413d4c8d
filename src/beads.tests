import math { tau }
import /tests/helpers/trails { trail_of }

// As on a side of 1,024 pixels, where 1% is 10.
const scale = Scale { spacing: 4.0, allowance: 10.0 }

// The shortest and highest waves that are meant to be accepted.
fn wave(walk: Int) -> F64 { 6.0 * (tau * F64(walk) / 32.0).sin() }

// Returns the walks that are taken out of a wavy trail, when `heights` are added from `start` on.
fn taken_out(start: Int, heights: [F64]) -> List<Int> {
  trail = trail_of(walk => wave(walk) + (heights.get(walk - start) else 0.0))
  kept = without_beads(trail, scale)
  trail.filter(seen => not kept.any(other => other.walk == seen.walk)).map(seen => Int(seen.walk))
}

test "a drip is taken out wherever it is on a wave, and nothing else is" {
  for start in 100..132 {
    expect taken_out(start, [5.0, 7.0, 8.0, 7.0, 5.0]) == List.filled_by(5, at => start + at)
  }
}

test "a drip is taken out close to either corner" {
  start = each(2, 251)
  expect taken_out(start, [5.0, 7.0, 5.0]) == [start, start + 1, start + 2]
}

test "the edge is kept between two drips" {
  expect taken_out(110, [6.0, 6.0, 0.0, 0.0, 7.0, 7.0]) == [110, 111, 114, 115]
}

test "a notch, and a tab that's wide or higher than the allowance, are left to be measured" {
  expect taken_out(110, [-8.0; 5]).is_empty()
  expect taken_out(110, [8.0; 12]).is_empty()
  expect taken_out(110, [12.0; 8]).is_empty()
  expect taken_out(110, [18.0; 4]).is_empty()
}

test "the crest of a smooth bump is never taken for a drip" {
  height = each(8.0, 11.0, 30.0)
  bump = List.filled_by(32, at => height * (1.0 - (tau * F64(at) / 32.0).cos()) / 2.0)
  for start in 100..132 { expect taken_out(start, bump).is_empty() }
}
