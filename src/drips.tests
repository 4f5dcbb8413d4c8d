import ./reading { Reading }
import ./survey { Survey }
import /tests/helpers/camera { Camera, dots }
import /tests/helpers/colors { Rgb, concrete, umber }

// One pixel to the unit, with the canvas's top edge on row 40.
const strip_camera = Camera { width: 480, height: 140, canvas_width: 400.0, canvas_height: 60.0 }
const top = Chord { start: Point { x: 40.0, y: 40.0 }, end: Point { x: 440.0, y: 40.0 } }

// Returns how far outside the top edge each walk's first step is.
fn first_steps(color_at: fn(F64, F64) -> Rgb) -> List<F64?> {
  shot = strip_camera.shoot(color_at)
  survey = Survey.new(shot.image(), top, _ => 25.0) else never
  reading = Reading.unshaded(survey, survey.threshold)
  (walks, _) = without_drips(shot.image(), top, reading.walks)
  walks.map(walk => walk.first()?.place.outward)
}

fn are_all_on_edge(steps: [F64?]) -> Bool {
  steps.size == 160 and steps.all(step => step is some(outward) and outward.abs() < 0.3)
}

fn is_in_drip(u: F64, v: F64, drips: [(F64, F64)]) -> Bool {
  drips.any(((x, y)) => (u - x).powi(2) + (v - y).powi(2) < 16.0)
}

test "drips that are alone, in a row or in a cluster are passed over" {
  drips = [(50.0, -9.0), (120.0, -22.0), (120.0, -10.0), (200.0, -12.0), (203.0, -17.0)]
  expect are_all_on_edge(first_steps((u, v) => {
    if strip_camera.is_on_canvas(u, v) or is_in_drip(u, v, drips) { umber } else { concrete }
  }))
}

test "paint that's joined to the canvas is left for the trail to judge" {
  steps = first_steps((u, v) => {
    if strip_camera.is_on_canvas(u, v) or is_in_drip(u, v, [(50.0, -3.0)]) {
      umber
    } else {
      concrete
    }
  })

  expect steps.any(step => step is some(outward) and outward > 6.0)
}

test "a thin line round a painting of the floor's own color isn't a drip" {
  expect are_all_on_edge(first_steps((_, v) => if 0.0 <= v < 4.0 { umber } else { concrete }))
}

test "bold dots at the edge of a faint canvas aren't drips" {
  steps = first_steps((u, v) => {
    if v < 0.0 { concrete } else if dots(u, v - 2.5) == umber { [140, 140, 135] } else { umber }
  })

  expect steps.all(step => step is some(outward) and outward.abs() < 3.0)
}
