// The colors of the tests' floors and paintings.

pub type Rgb = [u8; 3]

pub const floor: Rgb = [140, 135, 125]
pub const concrete: Rgb = [150, 150, 145]
pub const stone: Rgb = [70, 60, 55]

pub const dark: Rgb = [28, 22, 20]
pub const umber: Rgb = [70, 35, 20]
pub const red: Rgb = [190, 85, 45]
pub const ochre: Rgb = [225, 175, 70]
pub const cream: Rgb = [245, 240, 225]

// Multiplies each channel by `light`, and adds `levels`.
pub fn shaded(color: Rgb, light: F64, levels: F64 = 0.0) -> Rgb {
  var changed = color
  for edit value in changed {
    value = u8((F64(value) * light + levels).round().to_int_clamped(0, 255))
  }

  changed
}
