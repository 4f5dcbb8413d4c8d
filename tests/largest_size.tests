// Asking for the largest view that a shot allows.

import random
import /src/image { Photo }
import /src/refusal { Refusal }
import /src/sizing { Part, ViewSize }
import /src/view { Report }
import ./helpers/camera { Shot }
import ./helpers/colors { floor }
import ./helpers/corners { corners_at }
import ./helpers/overhead { margin_shot, rough_corners }
import ./helpers/requests {
  Request, bad_parts, bowed_out, far_part, near_part, part_at, tilted_request,
}

fn bare_floor(width: i32 = 1800, height: i32 = 1200) -> Shot {
  Shot { pixels: List.filled_by(Int(width) * Int(height) * 3, at => floor[at % 3]), width, height }
}

fn refusal_at(request: Request, photo: Photo, long_side: i32) -> Refusal? {
  _ = Request { ..request, long_side }.view(photo) catch reason { return reason }
  none
}

// Returns what's offered, having made that view and tried one with a pixel more.
fn offer(request: Request, photo: Photo) -> Report {
  report = request.largest(photo)
  long_side = max(report.size.width, report.size.height) - 2 * request.bleed
  expect long_side <= request.long_side
  expect Request { ..request, long_side }.view(photo) returns view and view.report == report
  if long_side < request.long_side {
    expect refusal_at(request, photo, long_side + 1) is some(:too_little_detail(_))
  }

  report
}

fn offered_size(request: Request, part: Part?, long_side: i32) -> (Int, Int) {
  size = offer(Request { ..request, part, long_side }, bare_floor().photo()).size
  (size.width, size.height)
}

const usual = Request { long_side: 65_535 }

test offered_size {
  tilted_request, none, 65_535      => (305, 229)
  tilted_request, near_part, 65_535 => (422, 211)
  tilted_request, far_part, 65_535  => (172, 86)
  tilted_request, near_part, 400    => (400, 200)
  tilted_request, near_part, 423    => (422, 211)
  usual, none, 65_535               => (1200, 900)
  usual, none, 1                    => (1, 1)
}

test "the most that's wanted counts the part alone, and what's offered includes its bleed" {
  (request, part) = (Request { ..usual, bleed: 35 }, part_at(100, 200, 300, 400))
  expect offered_size(request, part, 65_535) == (370, 470)
  expect offered_size(request, part, 200) == (220, 270)
}

test "the largest size is found from rough corners" {
  rough = Request {
    ..usual,
    corners: rough_corners,
    part: near_part,
    search_radius: 30.0,
    max_enlargement: 0.501,
  }

  expect offer(rough, margin_shot().photo()).size == ViewSize { width: 300, height: 150 }
}

test "over 65,535 pixels is a bad size, for this call alone" {
  shot = bare_floor()
  parts: List<Part?> = [none, near_part, far_part]
  for part in parts {
    expect Request { ..tilted_request, part, long_side: 65_536 }.largest(
      shot.photo()
    ) fails :bad_size
  }

  strip = Request { part: part_at(0, 0, 1200, 1), long_side: 65_536 }
  expect strip.view(shot.photo()) fails :too_little_detail(_)
}

test "a view isn't made smaller to hide that it leaves the photo" {
  shot = bare_floor()
  expect bowed_out.largest(shot.photo()) fails :outside_photo
  expect Request { ..bowed_out, long_side: 65_535 }.largest(shot.photo()) fails :outside_photo
  expect offer(Request { ..bowed_out, long_side: 18 }, shot.photo()).size.width == 18

  middle = offer(Request { ..bowed_out, part: part_at(400, 300, 400, 300) }, shot.photo())
  expect middle.size == ViewSize { width: 400, height: 300 }
  expect middle.least_detailed.enlargement.to_fixed(3) == "0.691"
}

test "a size isn't offered if one more pixel would both leave the photo and lack detail" {
  shot = bare_floor()
  last_inside = offer(Request { ..bowed_out, long_side: 18 }, shot.photo())
  expect refusal_at(bowed_out, shot.photo(), 19) == :outside_photo

  needed = last_inside.least_detailed.enlargement
  expect Request { ..bowed_out, max_enlargement: needed }.largest(shot.photo()) fails :outside_photo

  // With a little less allowed, it's the detail that stops the view, while it's still in the photo.
  stricter = Request { ..bowed_out, max_enlargement: needed - 1e-6 }
  expect offer(stricter, shot.photo()).size.width == 17
}

test "if even the smallest view has too little detail, that's the refusal" {
  shot = bare_floor()
  strip = Request { ..usual, part: part_at(0, 0, 1200, 1), max_enlargement: 0.9 }
  expect strip.largest(shot.photo()) fails :too_little_detail(spot)
    and spot.enlargement.to_fixed(3) == "1.000"
    and refusal_at(strip, shot.photo(), 600) == :too_little_detail(spot)
}

test "a faulty request is refused as it is when making a view" {
  shot = bare_floor()
  for part in bad_parts {
    expect Request { part, long_side: 100 }.largest(shot.photo()) fails :bad_size
  }

  strip = Request { ..usual, part: part_at(0, 0, 1200, 1), max_enlargement: 0.9 }
  corners = corners_at([(1500, 150), (300, 150), (1500, 1050), (300, 1050)])
  expect Request { ..strip, corners }.largest(shot.photo()) fails :crossed_corners
  expect Request { ..strip, long_side: 599 }.largest(shot.photo()) fails :bad_size
  expect Request { ..strip, bowing: 0.3 }.largest(shot.photo()) fails :bad_options
  expect strip.largest(Photo { ..shot.photo(), height: 1201 }) fails :bad_photo
}

test "an edge that isn't found is named as it is when making a view" {
  shot = bare_floor()
  request = Request { ..usual, search_radius: 30.0 }
  expect request.largest(shot.photo()) fails :edge_not_found(side)
    and refusal_at(request, shot.photo(), 100) == :edge_not_found(side)
}

// The corners are near those of a 48 by 32 photo, so a barrel often takes the sides out of it.
fn any_request(seed: Int) -> Request {
  var rng = random.new(seed)
  reach = rng.between(0, 6)
  inset = List.filled_by(8, _ => rng.between(0, reach))
  (width, height) = (i32(rng.between(100, 1200)), i32(rng.between(100, 900)))
  part = part_at(i32(rng.between(0, 1200 - width)), 0, width, height)
  Request {
    corners: corners_at([
      (inset[0], inset[1]),
      (48 - inset[2], inset[3]),
      (48 - inset[4], 32 - inset[5]),
      (inset[6], 32 - inset[7]),
    ]),
    part: if rng.below(3) == 0 { none } else { part },
    long_side: i32(rng.between(6, 40)),
    max_enlargement: 0.01 + rng.float().powi(2),
    bowing: 0.25 - 0.5 * rng.float().powi(2),
  }
}

fn expect_agrees_with_every_size(request: Request) {
  shot = bare_floor(48, 32)
  _ = offer(request, shot.photo()) catch reason {
    refusals = List
      .filled_by(request.long_side, at => refusal_at(request, shot.photo(), i32(at + 1)))
      .filter(refusal => refusal != :bad_size)
    expect refusals[refusals.size - 1] is not none
    expect refusals.filter_map(refusal => refusal).first() == reason

    // Unless the smallest view settles it, no size could have been offered.
    if refusals[0] is some(:too_little_detail(_)) { return }
    for at in 1..refusals.size {
      if refusals[at - 1] is none { expect refusals[at] is not some(:too_little_detail(_)) }
    }
  }
}

test "any answer agrees with trying every size" (seed: u32) {
  expect_agrees_with_every_size(any_request(seed))
}

test "any answer with a bleed agrees with trying every size" (seed: u32) {
  // At 24 pixels or more, a bleed of 3 is within the 150 units that are left on each side.
  var rng = random.new(Int(seed) + 1)
  part = part_at(150, 150, i32(rng.between(100, 900)), i32(rng.between(100, 600)))
  (long_side, bleed) = (i32(rng.between(24, 40)), i32(rng.between(1, 3)))
  expect_agrees_with_every_size(Request { ..any_request(seed), part, long_side, bleed })
}

test "with a bleed, the smallest view is the first whose bleed is on the canvas" {
  // At 140 pixels, 35 more just cover the 100 units to the part's left.
  shot = bare_floor()
  request = Request { ..usual, part: part_at(100, 200, 300, 400), bleed: 35, max_enlargement: 0.35 }
  expect offer(request, shot.photo()).size == ViewSize { width: 175, height: 210 }
  expect Request { ..request, long_side: 139 }.largest(shot.photo()) fails :bad_size

  stricter = Request { ..request, max_enlargement: 0.34 }
  expect stricter.largest(shot.photo()) fails :too_little_detail(spot)
    and refusal_at(stricter, shot.photo(), 140) == :too_little_detail(spot)
}

test "a smallest view with too little detail is the refusal, unless the size asked for is accepted" {
  // One pixel falls where this pincushion is least detailed, and two fall on either side of that.
  (request, shot) = (any_request(1533133334), bare_floor(48, 32))
  expect offer(Request { ..request, long_side: 2 }, shot.photo()).size.width == 2
  expect request.largest(shot.photo()) fails :too_little_detail(spot)
    and refusal_at(request, shot.photo(), 1) == :too_little_detail(spot)
}
