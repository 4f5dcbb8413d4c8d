// Makes the view, once there's an outline. It's measured for detail first, and filled only then.

import ./detail { Spot, is_allowed, rounding_allowance }
import ./image { Image }
import ./largest { Search }
import ./lens { Lens }
import ./mapping { Mapping, Region }
import ./outline { Outline }
import ./refusal { Refusal }
import ./resample
import ./sizing { Framing, ViewSize }

pub data Report {
  // This includes any bleed, and a spot's column and row are counted from the bleed's corner.
  size: ViewSize,
  // The refined corners and the lens bowing that the view was made from.
  outline: Outline,
  // Where the photo had the fewest pixels for the view.
  least_detailed: Spot,
}

// Refuses a view that leaves the photo, or that's enlarged more than `limit` anywhere.
pub fn report_on(
  image: Image,
  outline: Outline,
  region: Region,
  size: ViewSize,
  limit: F64,
) -> Report fails Refusal {
  require 0.0 < limit < F64.infinity()
  spec view = mapping_of(image, outline, region, size)
  claim succeeds
    == (detail.is_in_photo(image, view, size) and detail.is_detailed(view, size, limit))
  claim (fails :outside_photo) == not detail.is_in_photo(image, view, size)
  claim if is_good_shot(image, outline, region, size, limit) { succeeds }
  claim if fails reason { is_true_reason(reason, image, outline, region, size, limit) }
  claim if succeeds {
    identical(result.outline, outline)
      and result.size == size
      and result.least_detailed.enlargement - rounding_allowance <= limit
      and names_least_detailed(image, region, result)
      and is_unmirrored(image, region, result)
      and is_spaced(image, region, result)
  }

  mapping = mapping_of(image, outline, region, size)
  least_detailed = detail.least_detailed(image, mapping, size) else fail :outside_photo
  proof detail.worst_decides(image, mapping, size, least_detailed, limit)
  if not is_allowed(least_detailed.enlargement, limit) { fail :too_little_detail(least_detailed) }

  report = Report { size, outline, least_detailed }
  proof is_sound(image, region, report)
  report
}

// The same for the largest view that has enough detail, up to a long side of `most`.
pub fn report_on_largest(
  image: Image,
  outline: Outline,
  framing: Framing,
  most: i32,
  limit: F64,
) -> Report fails Refusal {
  proved require framing.view_size(most) is not none, 0.0 < limit < F64.infinity()
  spec search = search_of(image, outline, framing, limit)
  claim if succeeds {
    offered = result.size.long_side() - 2 * framing.bleed
    offered <= most
      and report_at(image, outline, search, offered) returns report
      and identical(result, report)
  }

  claim if succeeds {
    offered = result.size.long_side() - 2 * framing.bleed
    offered == most
      or (not search.has_detail(most)
        and report_at(image, outline, search, offered + 1) fails :too_little_detail(_))
  }

  claim if report_at(image, outline, search, most) returns report {
    succeeds and identical(result, report)
  }

  claim if fails reason {
    match reason {
      :outside_photo => search.leaves_photo_first(image, most)
      :too_little_detail(_) => report_at(
        image,
        outline,
        search,
        framing.least_long_side(most),
      ) fails given and identical(given, reason)
      else => false
    }
  }

  region = Region.new(framing)
  long_side = search_of(image, outline, framing, limit).long_side(most)
  proof search.leaves_at(image, long_side, most)
  report = report_on(image, outline, region, size_of(framing, long_side), limit)

  // The next size has too little detail, but leaving the photo is the reason that comes first.
  if long_side < most {
    next = size_of(framing, long_side + 1)
    if detail.least_detailed(image, mapping_of(image, outline, region, next), next) is none {
      proof search.leaves_at(image, long_side + 1, most)
      fail :outside_photo
    }
  }

  report
}

pub fn fill(image: Image, region: Region, report: Report, edit view: [u8]) {
  require view.size == Int(report.size.width) * Int(report.size.height) * image.channels
  claim keeps_flat_color(view, image, region, report)

  resample.render(
    image,
    mapping_of(image, report.outline, region, report.size),
    report.size,
    edit view,
  )
}

pub fn size_of(framing: Framing, long_side: i32) -> ViewSize fails Refusal {
  framing.view_size(long_side) else fail :bad_size
}

pub fn search_of(image: Image, outline: Outline, framing: Framing, limit: F64) -> Search {
  Search {
    corners: outline.corners,
    lens: Lens.new(image.width, image.height, outline.bowing),
    framing,
    max_enlargement: limit,
  }
}

fn mapping_of(image: Image, outline: Outline, region: Region, size: ViewSize) -> Mapping {
  Mapping.new(outline.corners, Lens.new(image.width, image.height, outline.bowing), size, region)
}

// The rest of this file is only for claims and proofs, and never runs.

// Whether every pixel of the view is in the photo, and none is enlarged more than `limit`.
pub spec fn is_good_shot(
  image: Image,
  outline: Outline,
  region: Region,
  size: ViewSize,
  limit: F64,
) -> Bool {
  mapping = mapping_of(image, outline, region, size)
  every y in 0..Int(size.height) {
    every x in 0..Int(size.width) { detail.is_within(image, mapping, size, x, y, limit) }
  }
}

pub spec fn is_true_reason(
  reason: Refusal,
  image: Image,
  outline: Outline,
  region: Region,
  size: ViewSize,
  limit: F64,
) -> Bool {
  match reason {
    :outside_photo => not detail.is_in_photo(image, mapping_of(image, outline, region, size), size)
    :too_little_detail(spot) => spot.enlargement > limit
      and names_least_detailed(image, region, Report { size, outline, least_detailed: spot })
    else => false
  }
}

spec fn report_at(image: Image, outline: Outline, search: Search, long_side: i32) -> Report
    fails Refusal {
  if not 0.0 < search.max_enlargement < F64.infinity() { fail :bad_options }
  size = size_of(search.framing, long_side)
  report_on(image, outline, Region.new(search.framing), size, search.max_enlargement)
}

// Whether every pixel of the view is in the photo, and none is enlarged more than the one reported.
pub spec fn names_least_detailed(image: Image, region: Region, report: Report) -> Bool {
  mapping = mapping_of(image, report.outline, region, report.size)
  worst = report.least_detailed
  detail.is_true_spot(worst, mapping, report.size) and every y in 0..Int(report.size.height) {
    every x in 0..Int(report.size.width) {
      detail.is_within(image, mapping, report.size, x, y, worst.enlargement)
    }
  }
}

pub spec fn is_unmirrored(image: Image, region: Region, report: Report) -> Bool {
  mapping = mapping_of(image, report.outline, region, report.size)
  every y in 0..Int(report.size.height) {
    every x in 0..Int(report.size.width) { detail.is_unmirrored(mapping, report.size, x, y) }
  }
}

// Whether no two neighbors in the view come from so close together in the photo that they're
// enlarged more than is reported.
pub spec fn is_spaced(image: Image, region: Region, report: Report) -> Bool {
  mapping = mapping_of(image, report.outline, region, report.size)
  every y in 0..Int(report.size.height) {
    every x in 0..Int(report.size.width) {
      detail.is_spaced(mapping, report.size, x, y, report.least_detailed.enlargement)
    }
  }
}

pub spec fn keeps_flat_color(view: [u8], image: Image, region: Region, report: Report) -> Bool {
  opaque

  size = report.size
  row_size = size.width * image.channels
  mapping = mapping_of(image, report.outline, region, size)
  view.size == size.height * row_size and every y in 0..Int(size.height) {
    resample.keeps_flat_color(view.chunk(y, row_size), image, mapping, size, y)
  }
}

proof fn is_sound(image: Image, region: Region, report: Report) {
  require names_least_detailed(image, region, report),
    report.least_detailed.enlargement != F64.infinity()
  claim is_unmirrored(image, region, report) and is_spaced(image, region, report)

  mapping = mapping_of(image, report.outline, region, report.size)
  limit = report.least_detailed.enlargement
  prove every y in 0..Int(report.size.height) {
    every x in 0..Int(report.size.width) {
      detail.is_unmirrored(mapping, report.size, x, y)
        and detail.is_spaced(mapping, report.size, x, y, limit)
    }
  } by {
    detail.within_is_sound(image, mapping, report.size, x, y, limit)
  }
}
