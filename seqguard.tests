test "the width sets the largest counter" {
  expect Config(1, 0, 0).largest_counter == 1
  expect Config(4, 0, 0).largest_counter == 15
  expect Config(32, 0, 0).largest_counter == 0xffff_ffff
  expect Config(64, 0, 0).largest_counter == 0xffff_ffff_ffff_ffff
}

test "a width outside 1 to 64 is refused" {
  width = each(Int.min_value(), -1, 0, 65, Int.max_value())
  expect Config(width, 0, 0) fails :width_out_of_range(_)
}

test "the tolerance has to be under half a lap" {
  expect Config(4, 7, 0).tolerance == 7
  expect Config(4, 8, 0) fails :tolerance_above(7)
  expect Config(1, 1, 0) fails :tolerance_above(0)
  expect Config(64, 0x8000_0000_0000_0000, 0) fails :tolerance_above(0x7fff_ffff_ffff_ffff)
}

expect "{ConfigError.width_out_of_range(65)}" == "a counter is 1 to 64 bits wide, not 65"
expect "{ConfigError.tolerance_above(7)}" == "the tolerance can be at most 7 at this width"
