test to_light {
  0   => 0
  1   => 20
  128 => 14_146
  255 => 65_535
}

expect from_light(65_535 / 2) == 188

test "every byte comes back from its light" {
  for value in 0..256 { expect from_light(to_light(u8(value))) == value }
}
