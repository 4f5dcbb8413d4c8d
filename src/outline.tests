import /tests/helpers/camera { Camera }
import /tests/helpers/corners { worst_distance }

// `wave` moves the top edge's points up and down in turn, by that many of the canvas's units.
fn edges_seen_by(camera: Camera, wave: F64 = 0.0) -> Edges {
  shares = List.filled_by(20, index => (F64(index) + 0.5) / 20.0)
  Edges {
    top: List.filled_by(20, index => {
      camera.shows(160.0 * shares[index], if index % 2 == 0 { wave } else { -wave })
    }),
    right: shares.map(share => camera.shows(160.0, 120.0 * share)),
    bottom: shares.map(share => camera.shows(160.0 * share, 120.0)),
    left: shares.map(share => camera.shows(0.0, 120.0 * share)),
  }
}

test "the bowing and the corners come back from points on the edges" {
  camera = Camera {
    zoom: 0.8,
    tilt: each(0.0, 30.0),
    spin: each(0.0, 45.0, 190.0),
    bowing: each(-0.24, -0.03, 0.0, 0.08, 0.24),
  }

  outline = Outline.fit(edges_seen_by(camera), camera.width, camera.height)
  expect outline.bowing.is_near(camera.bowing, 1e-6)
  expect outline.misfit < 1e-4
  expect worst_distance(outline.corners, camera.corners()) < 1e-4
}

test "a wavy edge shows in the misfit, and isn't taken for bowing" {
  outline = Outline.fit(edges_seen_by(Camera {}, wave: 1.0), 240, 180)
  expect outline.misfit.is_near(1.0, 0.02)
  expect outline.bowing.abs() < 0.005
}

test "bowing beyond the limit shows in the misfit" {
  outline = Outline.fit(edges_seen_by(Camera { zoom: 1.4, bowing: 0.6 }), 240, 180)
  expect outline.bowing.is_near(max_bowing, 1e-6)
  expect outline.misfit > 1.0
}
