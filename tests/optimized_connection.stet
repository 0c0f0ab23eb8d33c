// Compares a supervised connection's optimized short path with its full state machine.
// test/optimized.sh builds it outside this package.
import random
import seqguard { Config, Connection, Decision, Settings }

// It makes every kind of call, so that these claims cover them all.
fn cycle(
  edit batched: Connection,
  edit stepped: Connection,
  counters: [u64],
  now: u64,
  next_timeout: u64,
  edit decisions: [Decision],
) -> Bool {
  require decisions.size == counters.size
  claim never allocates
  claim never frees
  claim never panics
  claim terminates

  var reference = copy batched
  batched.classify_batch(counters, now, edit decisions)
  for at, counter in counters {
    wanted = reference.classify_in_full(counter, now)
    if decisions[at] != wanted or stepped.classify(counter, now) != wanted { return false }
  }

  if counters.is_empty() {
    reference.poll(now)
    stepped.poll(now)
  }

  if batched != reference or stepped != reference { return false }
  was_ready = batched.is_ready()
  if batched.acknowledge(now) != stepped.acknowledge(now) { return false }
  if was_ready and not batched.is_live() { return false }

  batched.change_timeout(next_timeout, now) == stepped.change_timeout(next_timeout, now)
    and batched.settings.timeout
      == if next_timeout == 0 { reference.settings.timeout } else { next_timeout }
}

// About `noise_percent` in 100 of these are repeated, behind, after a gap or have a bit flipped.
fn traffic(
  config: Config,
  edit newest: u64,
  size: Size,
  noise_percent: Int,
  edit rng: random.Rng,
) -> List<u64> {
  var counters = List<u64>()
  for _ in 0..size {
    is_noise = rng.below(100) < noise_percent
    jump = if is_noise { [0, config.largest_counter, 2, 3][rng.below(4)] } else { 1 }
    newest = (newest +% jump) & config.largest_counter
    flipped = if is_noise and rng.below(4) == 0 { u64(1) << rng.below(64) } else { 0 }
    counters.push(newest ^ flipped)
  }

  counters
}

fn main() -> u8 {
  var rng = random.new(1), frames = 0, acted_on = 0
  for width in 1..=64 {
    for noise_percent in [0, 1, 10, 100] {
      config = Config(width, (u64(1) << (width - 1)) / 3, u64(width % 3))
      settings = Settings(config, timeout: 10, run: u64(width * 2), budget: u64(width % 5))
      var batched = Connection(settings), stepped = Connection(settings)
      var newest = config.largest_counter / 2 * 2, now: u64 = 1000
      for size in List.filled_by(200, at => at) + [70_000] {
        // Now and then the clock goes back, or the timeout passes.
        now = now + u64(rng.below(13)) - 1
        counters = traffic(config, edit newest, size, noise_percent, edit rng)
        var decisions =
          List.filled(size, Decision { verdict: :repeated, should_act: true, missing: 99 })
        next_timeout = [u64(10), 0, 8, 12][size % 4]
        if not cycle(edit batched, edit stepped, counters, now, next_timeout, edit decisions) {
          Log.line("width {width}, {noise_percent}% noise: a batch of {size} differs")
          return 1
        }

        frames += size
        acted_on += decisions.count(decision => decision.should_act)
      }
    }
  }

  if acted_on < frames / 10 {
    panic("too few frames were acted on to test a live connection")
  }

  Console.print("{frames} frames agree")
  0
}
