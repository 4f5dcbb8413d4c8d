// Converts between sRGB's bytes and amounts of light. Pixels are averaged as light, because a mean
// of their bytes would dim small white dots on a dark ground.

import colors

const lights: List<u16> = List.filled_by(256, value => {
  u16((colors.srgb_to_linear(F64(value) / 255.0) * 65_535.0).round().to_int_clamped(0, 65_535))
})

const values: List<u8> = List.filled_by(65_536, light => {
  u8((colors.linear_to_srgb(F64(light) / 65_535.0) * 255.0).round().to_int_clamped(0, 255))
})

pub fn to_light(value: u8) -> u16 { lights[value] }

pub fn from_light(light: u16) -> u8 { values[light] }

pub proof fn round_trip(value: u8) { claim from_light(to_light(value)) == value }
