// Classifies the frames that a field bus delivers by their wrapping counters, so that a safety
// layer knows what each one means before an output acts on it.

pub module

// A panic would stop a controller in the middle of its cycle.
must not panic

// What an integrator sets for one connection. A lap is 2^width frames, after which the counter is
// back where it was.
pub type Config {
  pub readonly width: Int,
  pub readonly tolerance: u64,    // The most frames that one gap may skip without counting as loss.
  pub readonly max_repeats: u64,  // How many times one frame may arrive again.
  pub readonly largest_counter: u64,
}
  claim 1 <= @width <= 64 and @largest_counter == (1 << @width) - 1
  claim @tolerance <= @largest_counter / 2

pub type ConfigError = width_out_of_range(Int) | tolerance_above(u64)

ConfigError is Shown {
  fn text(self) -> Text {
    match self {
      :width_out_of_range(width) => "a counter is 1 to 64 bits wide, not {width}"
      :tolerance_above(limit) => "the tolerance can be at most {limit} at this width"
    }
  }
}

// The tolerance has to be under half a lap. A longer jump can't be told from a step back, so
// tolerating it would pass late frames as new ones.
pub fn Config.new(width: Int, tolerance: u64, max_repeats: u64) -> Config fails ConfigError {
  claim succeeds == (1 <= width <= 64 and 2 * tolerance < 1 << width)
  claim if succeeds {
    result.width == width and result.tolerance == tolerance and result.max_repeats == max_repeats
  }

  if not (1 <= width <= 64) { fail :width_out_of_range(width) }
  largest_counter = u64.max_value() >> (64 - width)
  if tolerance > largest_counter / 2 { fail :tolerance_above(largest_counter / 2) }
  Config { width, tolerance, max_repeats, largest_counter }
}
