// Turns a photograph of a canvas on the floor into a straight-on view of the painting.

import ./src/crop { Crop }
import ./src/detail { rounding_allowance }
import ./src/drift
import ./src/geometry { Corners }
import ./src/image { Image, Photo }
import ./src/lens { max_bowing }
import ./src/mapping { Region }
import ./src/outline { Outline }
import ./src/refine { refine, trace_edges }
import ./src/refusal { Refusal }
import ./src/sizing { Canvas, Framing, Part, ViewSize }
import ./src/view {
  Report, fill, is_good_shot, is_spaced, is_true_reason, is_unmirrored, keeps_flat_color,
  names_least_detailed, report_on, report_on_largest, search_of, size_of,
}

// A panic would end the caller's program.
must only panic explicitly

pub data Options {
  // How many pixels the view has along the longer side of the canvas, or of its part.
  long_side: i32,
  // The most that any part of the photo may be enlarged. With 1, none is.
  max_enlargement: F64,
  // How far a rough corner may be from the true one, in the photo's pixels. With 0, the corners are
  // taken as exact, and no edge is looked for.
  search_radius: F64,
  // The lens's bowing as an Outline measures it, from -0.25 to 0.25, if it's known. Otherwise it's
  // estimated from the edges, or taken to be 0 if the radius is 0.
  bowing: F64? = none,
  // The rectangle to show, if it isn't the whole canvas. The corners and the measurements are still
  // the whole canvas's.
  part: Part? = none,
  // How many more pixels the view has on each of its four sides, to show what's round the part.
  // They aren't counted in `long_side`, and have to stay on the canvas.
  bleed: i32 = 0,
}

// Returns the size of a view that has `long_side` pixels along the canvas's longer side.
export fn view_size(canvas: Canvas, long_side: i32) -> ViewSize fails Refusal {
  claim succeeds == (sizing.view_size(canvas, long_side) is not none)
  claim if succeeds { sizing.is_in_proportion(result, canvas, long_side) }

  sizing.view_size(canvas, long_side) else fail :bad_size
}

// Returns the size of a view of `part` that has `long_side` pixels along the part's longer side.
export fn part_view_size(canvas: Canvas, part: Part, long_side: i32) -> ViewSize fails Refusal {
  spec shape = Canvas { width: part.width, height: part.height }
  claim succeeds == (canvas.has(part) and sizing.view_size(shape, long_side) is not none)
  claim if succeeds { sizing.is_in_proportion(result, shape, long_side) }

  sizing.part_view_size(canvas, part, long_side) else fail :bad_size
}

// Returns the size of that view with `bleed` more pixels on each of its four sides.
export fn bleed_view_size(canvas: Canvas, part: Part, long_side: i32, bleed: i32) -> ViewSize
    fails Refusal {
  spec alone = sizing.part_view_size(canvas, part, long_side)
  claim succeeds
    == (alone is some(cut)
      and 0 <= 2 * bleed <= 2_147_483_647 - long_side
      and Framing { canvas, part, bleed }.stays_on_canvas(cut))
  claim if succeeds {
    alone is some(cut)
      and result.width == cut.width + 2 * bleed
      and result.height == cut.height + 2 * bleed
  }

  size_of(Framing { canvas, part, bleed }, long_side)
}

// Fills `output` with a straight-on view of the canvas or its part, or leaves it untouched and says
// why. The view has the size that `view_size`, `part_view_size` or `bleed_view_size` gives and the
// photo's channels, and its rows aren't padded. `output` mustn't overlap the photo.
export fn square_up(
  photo: Photo,
  corners: Corners,
  canvas: Canvas,
  options: Options,
  edit output: [u8],
) -> Report fails Refusal {
  spec shape = named_shape(canvas, options)
  spec named = named_region(canvas, options)

  claim if fails { output == old output }
  claim if corners.are_crossed() { fails }
  claim if succeeds {
    sizing.view_size(shape, options.long_side) is some(cut)
      and sizing.is_in_proportion(cut, shape, options.long_side)
      and result.size.width == cut.width + 2 * options.bleed
      and result.size.height == cut.height + 2 * options.bleed
  }

  claim if succeeds { result.outline.corners.winding() is :clockwise }
  claim if succeeds {
    result.least_detailed.enlargement - rounding_allowance <= options.max_enlargement
  }

  claim if succeeds {
    Image.of(photo) is some(seen) and names_least_detailed(seen, named, result)
  }

  claim if succeeds {
    Image.of(photo) is some(seen) and is_unmirrored(seen, named, result)
  }

  claim if succeeds {
    Image.of(photo) is some(seen) and is_spaced(seen, named, result)
  }

  claim if succeeds {
    Image.of(photo) is some(seen) and keeps_flat_color(output, seen, named, result)
  }

  // The claims above are about a view that's made with the outline's bowing.
  claim if succeeds and options.bowing is some(given) { identical(result.outline.bowing, given) }

  // The edges are found and judged as they are with no part and no bleed.
  spec no_part = Options { ..options, part: none, bleed: 0 }
  claim if succeeds {
    Image.of(photo) is some(seen)
      and outline_of(seen, corners, canvas, no_part) returns found
      and identical(result.outline, found)
  }

  // The outline keeps within 1% of the edges as they were traced. That they're the canvas's is
  // tested.
  claim if succeeds and options.search_radius != 0.0 {
    Image.of(photo) is some(seen)
      and trace_edges(seen, corners, options.search_radius) returns traced
      and Crop.new(seen, result.outline, canvas).is_within_one_percent(traced.edges)
  }

  // A refined corner stays near the rough one, and with no radius it's the same.
  spec drift_limit = 2.0 * (options.search_radius + max(0.01 * corners.longest_side(), 2.0))
  claim if succeeds {
    if options.search_radius == 0.0 {
      identical(result.outline, as_given(corners, options))
    } else {
      drift.are_near(result.outline.corners, corners, drift_limit)
    }
  }

  // A fault in the request is the reason that's given, and no other request is called faulty.
  spec fault = fault_in(photo, corners, canvas, options, output.size)
  claim if fault is some(reason) { fails given and identical(given, reason) }
  claim if fails :bad_photo | :bad_size | :bad_options | :bad_output_size { fault is not none }
  claim if fails :crossed_corners | :mirrored_corners { fault is not none }

  // With exact corners, a shot that's inside the photo and has enough detail is accepted.
  claim if fault is none and options.search_radius == 0.0 {
    Image.of(photo) is some(seen)
      and named_framing(canvas, options).view_size(options.long_side) is some(asked)
      and if is_good_shot(seen, as_given(corners, options), named, asked, options.max_enlargement) {
        succeeds
      }
  }

  // Once there's an outline, a good shot is accepted, and any other is refused for a true reason.
  claim if fault is none
      and Image.of(photo) is some(seen)
      and named_framing(canvas, options).view_size(options.long_side) is some(asked)
      and outline_of(seen, corners, canvas, options) returns found {
    (if is_good_shot(seen, found, named, asked, options.max_enlargement) { succeeds })
      and (if fails reason {
        is_true_reason(reason, seen, found, named, asked, options.max_enlargement)
      })
  }

  // This ties the claims on `largest_size` to the views that are really made.
  spec answer = answer_to(photo, corners, canvas, options)
  claim if fault is not some(:bad_output_size) {
    (if answer returns report { succeeds and identical(result, report) })
      and (if answer fails reason { fails given and identical(given, reason) })
  }

  image = Image.of(photo) else fail :bad_photo
  framing = framing_of(canvas, options)
  size = size_of(framing, options.long_side)
  check_options(options)
  if i128(size.width) * i128(size.height) * i128(image.channels) != output.size {
    fail :bad_output_size
  }

  check_corners(image, corners)

  outline = outline_of(image, corners, canvas, options)
  region = Region.new(framing)
  report = report_on(image, outline, region, size, options.max_enlargement)
  fill(image, region, report, edit output)
  report
}

// Returns the report for the largest view that the shot allows. `options.long_side` is the most
// that's wanted, up to 65,535. To make that view, set it to the longer side of the report's size,
// less twice the bleed. A view is only made smaller for want of detail, and never to keep it in the
// photo.
export fn largest_size(photo: Photo, corners: Corners, canvas: Canvas, options: Options) -> Report
    fails Refusal {
  // What's offered is accepted with the same report, and one more pixel has too little detail.
  claim if succeeds {
    offered = result.size.long_side() - 2 * options.bleed
    offered <= options.long_side
      and answer_at(photo, corners, canvas, options, offered) returns report
      and identical(result, report)
  }

  claim if succeeds {
    offered = result.size.long_side() - 2 * options.bleed
    offered == options.long_side
      or answer_at(photo, corners, canvas, options, offered + 1) fails :too_little_detail(_)
  }

  // A size that would be accepted is the answer, and a fault or a missing edge is the refusal.
  spec answer = answer_to(photo, corners, canvas, options)
  spec fault = fault_in(photo, corners, canvas, options, none)
  spec is_in_range = options.long_side <= 65_535
  claim if photo.is_valid() and not is_in_range { fails :bad_size }
  claim if is_in_range and answer returns report { succeeds and identical(result, report) }
  claim if is_in_range and fault is some(reason) { fails given and identical(given, reason) }
  claim if is_in_range and answer fails :edge_not_found(side) {
    fails :edge_not_found(named) and named == side
  }

  claim if is_in_range
      and fault is none
      and Image.of(photo) is some(seen)
      and outline_of(seen, corners, canvas, options) returns found {
    search = search_of(seen, found, named_framing(canvas, options), options.max_enlargement)

    // A view with enough detail is never made smaller, so that can't hide that it leaves the photo.
    if succeeds {
      result.size.long_side() - 2 * options.bleed == options.long_side
        or not search.has_detail(options.long_side)
    } else if fails :outside_photo {
      search.leaves_photo_first(seen, options.long_side)
    } else {
      fails :too_little_detail(_)
    }
  }

  // Too little detail is only ever the smallest view's refusal.
  claim if fails :too_little_detail(spot) {
    least = named_framing(canvas, options).least_long_side(options.long_side)
    answer_at(photo, corners, canvas, options, least) fails :too_little_detail(worst)
      and identical(spot, worst)
  }

  image = Image.of(photo) else fail :bad_photo
  framing = framing_of(canvas, options)
  if options.long_side > 65_535 { fail :bad_size }
  _ = size_of(framing, options.long_side)
  check_options(options)
  check_corners(image, corners)

  outline = outline_of(image, corners, canvas, options)
  report_on_largest(image, outline, framing, options.long_side, options.max_enlargement)
}

// Returns the reason for a refusal, in words for the photographer.
export fn explain(reason: Refusal) -> Text { "{reason}" }

fn framing_of(canvas: Canvas, options: Options) -> Framing {
  Framing { canvas, part: options.part else canvas.whole(), bleed: options.bleed }
}

fn check_options(options: Options) fails Refusal {
  if not 0.0 < options.max_enlargement < F64.infinity() { fail :bad_options }
  if not 0.0 <= options.search_radius < F64.infinity() { fail :bad_options }
  if options.bowing is some(given) and not given.abs() <= max_bowing { fail :bad_options }
}

fn check_corners(image: Image, corners: Corners) fails Refusal {
  if not corners.in_order().all(corner => image.contains(corner)) { fail :outside_photo }
  match corners.winding() {
    :clockwise => {}
    :counterclockwise => fail :mirrored_corners
    :tangled => fail :crossed_corners
  }
}

fn outline_of(image: Image, rough: Corners, canvas: Canvas, options: Options) -> Outline
    fails Refusal {
  proved require canvas.width >= 1, rough.winding() is :clockwise
  claim if succeeds { result.corners.winding() is :clockwise }
  claim if fails { fails :edge_not_found(_) }
  claim if options.search_radius == 0.0 { succeeds and identical(result, as_given(rough, options)) }
  claim if succeeds and options.search_radius != 0.0 {
    drift.are_near(result.corners, rough, drift.max_drift(rough, options.search_radius))
  }

  (radius, bowing) = (options.search_radius, options.bowing)
  if radius == 0.0 {
    return Outline { corners: rough, bowing: bowing else 0.0, misfit: 0.0 }
  }

  refine(image, rough, canvas, radius, bowing)
}

// The rest of this file only defines the claims' terms, and never runs. It's written apart from the
// code above on purpose, so that one slip can't change both. The terms for a view are in view.stet.

// What `square_up` returns if its output has the right size.
spec fn answer_to(photo: Photo, corners: Corners, canvas: Canvas, options: Options) -> Report
    fails Refusal {
  if fault_in(photo, corners, canvas, options, none) is some(reason) { fail reason }
  image = Image.of(photo) else fail :bad_photo
  size = size_of(named_framing(canvas, options), options.long_side)
  outline = outline_of(image, corners, canvas, options)
  report_on(image, outline, named_region(canvas, options), size, options.max_enlargement)
}

spec fn answer_at(
  photo: Photo,
  corners: Corners,
  canvas: Canvas,
  options: Options,
  long_side: i32,
) -> Report fails Refusal {
  answer_to(photo, corners, canvas, Options { ..options, long_side })
}

// The proportions and the place of what a request asks to see.
spec fn named_shape(canvas: Canvas, options: Options) -> Canvas {
  part = options.part else return canvas
  Canvas { width: part.width, height: part.height }
}

spec fn named_framing(canvas: Canvas, options: Options) -> Framing {
  whole = Part { left: 0, top: 0, width: canvas.width, height: canvas.height }
  Framing { canvas, part: options.part else whole, bleed: options.bleed }
}

spec fn named_region(canvas: Canvas, options: Options) -> Region {
  Region.new(named_framing(canvas, options))
}

// Returns the first thing that's wrong with a request, before any pixel is looked at.
spec fn fault_in(
  photo: Photo,
  corners: Corners,
  canvas: Canvas,
  options: Options,
  output_size: Int?,
) -> Refusal? {
  if not photo.is_valid() { return :bad_photo }
  if options.part is some(part) and not canvas.has(part) { return :bad_size }
  cut = sizing.view_size(named_shape(canvas, options), options.long_side) else return :bad_size
  (width, height) = (cut.width + 2 * options.bleed, cut.height + 2 * options.bleed)
  if options.bleed < 0 or max(width, height) > 2_147_483_647 { return :bad_size }
  if not named_framing(canvas, options).stays_on_canvas(cut) { return :bad_size }
  if not (options.max_enlargement > 0.0 and options.max_enlargement.is_finite()) {
    return :bad_options
  }

  if not (options.search_radius >= 0.0 and options.search_radius.is_finite()) {
    return :bad_options
  }

  if options.bowing is some(given) and not (given >= -0.25 and given <= 0.25) {
    return :bad_options
  }

  if output_size is some(bytes) and bytes != width * height * photo.channels {
    return :bad_output_size
  }

  if not (photo.has(corners.top_left)
      and photo.has(corners.top_right)
      and photo.has(corners.bottom_right)
      and photo.has(corners.bottom_left)) {
    return :outside_photo
  }

  match corners.winding() {
    :tangled => :crossed_corners
    :counterclockwise => :mirrored_corners
    :clockwise => none
  }
}

spec fn as_given(corners: Corners, options: Options) -> Outline {
  Outline { corners, bowing: options.bowing else 0.0, misfit: 0.0 }
}
