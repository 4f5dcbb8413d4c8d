// The reasons that the library can give for making no picture.

// Why a shot was refused.
pub type Refusal =
  // A measurement or the long side isn't positive, or the short side would have no pixels.
  | bad_size

pub Refusal is Shown {
  fn text(self) -> Text {
    match self {
      :bad_size => "the measurements and the long side don't make a picture of at least one pixel"
    }
  }
}
