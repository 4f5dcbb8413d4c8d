// Turns a photograph of a canvas on the floor into a straight-on view of the painting.

import ./src/refusal { Refusal }
import ./src/sizing { Canvas, ViewSize }

// A panic would end the caller's program.
must only panic explicitly

// Returns the size of a view that has `long_side` pixels along the canvas's longer side.
export fn view_size(canvas: Canvas, long_side: i32) -> ViewSize fails Refusal {
  claim if succeeds { sizing.is_in_proportion(result, canvas, long_side) }

  sizing.view_size(canvas, long_side) else fail :bad_size
}

// Returns the reason for a refusal, in words for the photographer.
export fn explain(reason: Refusal) -> Text { "{reason}" }
