// Round drips of paint on a floor, for tests. They fall anywhere, so some touch or overlap.

import random
import ./colors { Rgb }

data Drip { u: F64, v: F64, radius: F64, color: Rgb }

// The drips cover a square of cells, with the canvas's top left corner well inside it.
const cell_size = 20.0
const cells_across = 140
const margin = 600.0

// Each cell lists the drips that reach into it.
pub type Spatter { cells: List<List<Drip>> }

fn cell_at(position: F64) -> Int {
  ((position + margin) / cell_size).to_int_clamped(0, cells_across - 1)
}

// The drips are from 2 to 10 mm across.
pub fn Spatter.new(seed: Int, per_square_meter: Int, colors: [Rgb]) -> Spatter {
  var rng = random.new(seed), cells = List.filled(cells_across * cells_across, List<Drip>())
  side = cell_size * F64(cells_across)
  for _ in 0..(F64(per_square_meter) * side * side / 1e6).to_int_clamped(0, 1_000_000) {
    drip = Drip {
      u: side * rng.float() - margin,
      v: side * rng.float() - margin,
      radius: 1.0 + 4.0 * rng.float(),
      color: colors[rng.below(colors.size)],
    }

    for row in cell_at(drip.v - drip.radius)..=cell_at(drip.v + drip.radius) {
      for column in cell_at(drip.u - drip.radius)..=cell_at(drip.u + drip.radius) {
        cells[row * cells_across + column].push(drip)
      }
    }
  }

  Spatter { cells }
}

pub fn Spatter.color_at(self, u: F64, v: F64) -> Rgb? {
  for drip in @cells[cell_at(v) * cells_across + cell_at(u)] {
    (across, down) = (u - drip.u, v - drip.v)
    if across * across + down * down < drip.radius * drip.radius { return drip.color }
  }

  none
}
