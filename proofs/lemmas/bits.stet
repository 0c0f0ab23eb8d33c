// The facts about masks and shifts that the short paths' proofs rest on.

part of seqguard

// Masking a counter wraps it just as the full state machine's comparison does.
internal proof fn successor_wraps(config: Config, counter: u64) {
  spec largest = config.largest_counter

  require counter <= largest

  claim config.counter_after(counter) == if counter == largest { 0 } else { counter + 1 }
}

// A sum can be masked at each step, or only at the end.
proof fn mask_wraps(config: Config, start: u64, frames: u64) {
  spec largest = config.largest_counter
  spec counter = (start +% frames) & largest

  claim counter <= largest
  claim (start +% (frames +% 1)) & largest == config.counter_after(counter)
}

// Masking a difference counts the steps forward, across a wrap too.
proof fn difference_wraps(config: Config, from: u64, to: u64) {
  spec largest = config.largest_counter

  require from <= largest, to <= largest

  claim (to -% from) & largest == config.steps_between(from, to)
}

// A counter has bits above its width exactly when it's oversized.
proof fn extra_bits(config: Config, counter: u64, low: u64) {
  spec largest = config.largest_counter

  claim if counter <= largest { low | (counter & ~largest) == low }
  claim if counter > largest { low | (counter & ~largest) > largest }
}

// Shifting a mask past its lowest set bit skips only clear bits, and keeps the rest.
proof fn drop_lowest_bit(breaks: u64) {
  spec run = breaks.trailing_zeros()

  require breaks != 0

  claim run < 64 and has_bit(breaks, run)
  claim every k in 0..run { not has_bit(breaks, k) }
  claim every k in 1..64 {
    has_bit((breaks >> run >> 1) & ~u64(1), k) == has_bit(breaks, k + run + 1)
  }
}
