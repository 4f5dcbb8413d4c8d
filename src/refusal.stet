// The reasons that the library can give for making no picture.

import ./detail { Spot }

// A side of the painting, as it should hang.
pub type Side = top | right | bottom | left

// The sides follow each other clockwise.
pub fn Side.next(self) -> Side { Side.all[(Int(self) + 1) % 4] }
pub fn Side.previous(self) -> Side { Side.all[(Int(self) + 3) % 4] }

// Why a shot was refused.
pub type Refusal =
  // A measurement or the long side isn't positive, or the short side would have no pixels, or the
  // part is empty or reaches past the canvas, or `largest_size` is asked for over 65,535 pixels.
  // Or the bleed is negative, reaches past the canvas or makes a side of over 2,147,483,647 pixels.
  | bad_size
  // The photo's size, stride or channels are out of range, or don't fit its buffer.
  | bad_photo
  // A number in the options is out of range.
  | bad_options
  // The output isn't exactly the view's width times its height times the photo's channels.
  | bad_output_size
  // The corners' outline is crossed, dented or flat.
  | crossed_corners
  // The corners run counterclockwise, which would mirror the painting.
  | mirrored_corners
  // A rough corner, or some of what the view would show, isn't in the photo.
  | outside_photo
  // No clear edge was found near the rough corners of this side, or the edge wanders too far to be
  // cropped at a straight line, or meets the next one too far from the rough corner, or has no
  // floor between it and the frame.
  | edge_not_found(Side)
  // This spot would need more enlargement than is allowed, and no other needs more.
  | too_little_detail(Spot)

pub Refusal is Shown {
  fn text(self) -> Text {
    match self {
      :bad_size => "the measurements and the long side don't make a picture of at least one pixel, or the part reaches past the canvas, or a largest size of over 65,535 pixels is asked for, or the bleed is negative, reaches past the canvas or makes a side of over 2,147,483,647 pixels"
      :bad_photo => "the photo's size, stride or channels are out of range, or don't fit its buffer"
      :bad_options => "the enlargement has to be above 0, the search radius at least 0, both finite, and any bowing from -0.25 to 0.25"
      :bad_output_size => "the output buffer isn't the size of the view"
      :crossed_corners => "the corners' outline is crossed, dented or flat"
      :mirrored_corners => "the corners run counterclockwise, which would mirror the painting"
      :outside_photo => "part of the canvas is outside the photo"
      :edge_not_found(side) => "the canvas's {side.name} edge can't be made out near its corners"
      :too_little_detail(spot) => {
        place = "({spot.in_photo.x.to_fixed(0)}, {spot.in_photo.y.to_fixed(0)})"
        "the photo has too little detail at {place}, which would be enlarged {spot.enlargement.to_fixed(3)} times"
      }
    }
  }
}
