import /tests/helpers/camera { Camera }
import /tests/helpers/colors { concrete }

fn crop_of(camera: Camera) -> Crop {
  outline = Outline { corners: camera.corners(), bowing: camera.bowing, misfit: 0.0 }
  canvas = Canvas { width: 1200, height: 900 }
  Crop.new(camera.shoot((_, _) => concrete).image(), outline, canvas)
}

// The middle of each side, of which one is moved outward.
fn edges_with(camera: Camera, moved: Side, outward: F64) -> Edges {
  [top, right, bottom, left] =
    Side.all.map(side => if side == moved { outward } else { 0.0 }) else never
  Edges {
    top: [camera.shows(600.0, -top)],
    right: [camera.shows(1200.0 + right, 450.0)],
    bottom: [camera.shows(600.0, 900.0 + bottom)],
    left: [camera.shows(-left, 450.0)],
  }
}

const steep = Camera {
  width: 800,
  height: 600,
  zoom: 0.4,
  distance: 2000.0,
  tilt: 30.0,
  spin: 10.0,
  bowing: 0.1,
  canvas_width: 1200.0,
  canvas_height: 900.0,
}

test "a side strays at 1% of the canvas's longer side, however near the camera it is" {
  crop = crop_of(steep)
  for side in Side.all {
    for sign in [-1.0, 1.0] {
      expect crop.straying_side(edges_with(steep, side, sign * 11.0)) is none
      expect crop.straying_side(edges_with(steep, side, sign * 12.01)) == side
    }
  }
}

test "a side may always stray by two pixels of the photo" {
  small = Camera { zoom: 0.1, canvas_width: 1200.0, canvas_height: 900.0 }
  crop = crop_of(small)
  for side in Side.all {
    expect crop.straying_side(edges_with(small, side, 19.9)) is none
    expect crop.straying_side(edges_with(small, side, 20.1)) == side
  }
}

test "what's traced past a corner, or down the next side, is left out" {
  kept: List<Point> = [steep.shows(10.0, -30.0), steep.shows(600.0, 30.0), steep.shows(1190.0, 5.0)]
  top = kept + [steep.shows(-5.0, 0.0), steep.shows(1198.0, 20.0)]
  expect crop_of(steep).between_corners(Edges { ..edges_with(steep, :top, 0.0), top }).top == kept
}

// A top edge that's traced every 5 mm, to within 10 mm of each corner.
fn top_traced(outward_at: fn(F64) -> F64) -> Edges {
  top = List.filled_by(237, walk => {
    along = 10.0 + 5.0 * F64(walk)
    steep.shows(along, -outward_at(along))
  })

  Edges { ..edges_with(steep, :top, 0.0), top }
}

test "a wave that only passes 1% between the last walk and the corner strays" {
  (corner, sign) = (each(0.0, 1200.0), each(-1.0, 1.0))
  for (height, side) in [(12.1, some(Side.top)), (11.5, none)] {
    edges = top_traced(along => sign * max(0.0, height - 0.2 * (along - corner).abs()))
    expect crop_of(steep).straying_side(edges) == side
  }
}

test "a steady slope is held to the 1% at its corner, however far short its trace stops" {
  (corner, sign, missing) = (each(0.0, 1200.0), each(-1.0, 1.0), each(0, 4, 8, 16, 32))
  for (height, side) in [(12.1, some(Side.top)), (11.3, none)] {
    var edges = top_traced(along => sign * max(0.0, height - 0.03 * (along - corner).abs()))
    kept = edges.top.size - missing
    edges.top = if corner == 0.0 { edges.top.last_items(kept) } else { edges.top.first_items(kept) }
    expect crop_of(steep).straying_side(edges) == side
  }
}

test "a drip on the last walk isn't taken for a steep wave" {
  edges = top_traced(along => if along < 20.0 { 10.0 } else { 4.0 })
  expect crop_of(steep).straying_side(edges) is none
}

test "a side isn't passed on points that are past its corners, or that aren't numbers" {
  lost = each(steep.shows(-30.0, 0.0), Point { x: F64.nan(), y: 100.0 })
  edges = Edges { ..edges_with(steep, :top, 0.0), top: [steep.shows(600.0, 0.0), lost] }
  expect crop_of(steep).straying_side(edges) == :top
}
