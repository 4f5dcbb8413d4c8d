import math { tau }
import /tests/helpers/trails { trail_of }

fn wave(walk: Int) -> F64 { 6.0 * (tau * F64(walk) / 100.0).sin() }

// Leaves the walks from `start` to `end` out of a trail, and returns those that aren't put back.
fn still_missing(start: Int, end: Int, outward_on: fn(Int) -> F64) -> List<Int> {
  sightings = trail_of(outward_on)
  filled = with_gaps_filled(sightings.filter(seen => not start <= seen.walk < end), sightings, 4.0)
  expect filled.map(seen => seen.walk).is_sorted()
  List.filled_by(256, walk => Int(walk)).filter(walk => not filled.any(seen => seen.walk == walk))
}

test "a wave is followed to either corner, and through a gap in its middle" {
  (start, end) = each((0, 90), (100, 160), (170, 256))
  expect still_missing(start, end, wave).is_empty()
}

test "an edge is followed under a drip, which stays out" {
  missing = still_missing(200, 256, walk => wave(walk) + if 200 <= walk < 204 { 7.0 } else { 0.0 })
  expect missing == [200, 201, 202, 203]
}

test "a round stone stays out" {
  missing = still_missing(100, 121, walk => {
    wave(walk) + 4.0 * max(0.0, 121.0 - F64(walk - 110).powi(2)).sqrt()
  })

  expect missing.size == 21
}

test "a crack that slants away from the edge stays out, though the trace ends on it" {
  expect still_missing(202, 256, walk => 2.0 * F64(max(0, walk - 199))).size == 54
}

test "a long piece that only the other trace has is added, and a short one isn't" {
  other = trail_of(wave)
  edge = other.filter(seen => not (20 <= seen.walk < 51 or 200 <= seen.walk < 232))
  expect with_long_pieces(edge, other) == other.filter(seen => not 20 <= seen.walk < 51)
}
