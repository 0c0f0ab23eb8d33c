// Times a controller that serves 1,024 stations in turn on every cycle, each with a plain receiver.
// Half of them hand over one frame, and the rest a batch. Each cycle's traffic is new, and making
// it isn't timed.
import random
import seqguard { Config, Outcome, Receiver }

const station_count = 1024
const largest_batch = 64
const widths = [4, 8, 16, 32]

// A station's sender. `newest` is the counter of the newest frame that it has sent.
type Sender { largest_counter: u64, noise_percent: Int, is_batched: Bool, newest: u64 = 0 }

// Noise is a repeat, a late frame or a gap, with equal chances. Half of the gaps are tolerated.
fn Sender.send(edit self, edit rng: random.Rng) -> u64 {
  var step: u64 = 1
  if rng.below(100) < @noise_percent {
    match rng.below(3) {
      0 => step = 0
      1 => return (@newest -% u64(rng.between(1, 3))) & @largest_counter
      else => step = u64(rng.between(2, 5))
    }
  }

  @newest = (@newest + step) & @largest_counter
  @newest
}

// What arrived in one cycle: each station's counters end to end, and how many it sent.
type Inbox { counters: List<u64> = [], sizes: List<Size> = [] }

fn Inbox.refill(edit self, edit senders: [Sender], edit rng: random.Rng) {
  @counters.clear()
  @sizes.clear()
  for edit sender in senders {
    size = if sender.is_batched { rng.between(1, largest_batch) } else { 1 }
    @sizes.push(size)
    for _ in 0..size { @counters.push(sender.send(edit rng)) }
  }
}

// What the controller keeps for each station.
type Station { receiver: Receiver, is_batched: Bool }

// The controller only adds up what it reads, so that its own work hides little of the package's.
type Tally { verdict_codes: Int = 0, missing: u64 = 0 }

fn Tally.add(edit self, outcome: Outcome) {
  @verdict_codes += Int(outcome.verdict)
  @missing += outcome.missing
}

fn serve(edit stations: [Station], inbox: Inbox, edit outcomes: [Outcome], edit tally: Tally) {
  var at: Size = 0
  for index, size in inbox.sizes {
    edit station = stations[index]
    if station.is_batched {
      station.receiver.classify_batch(inbox.counters[at..at + size], edit outcomes[..size])
      for outcome in outcomes[..size] { tally.add(outcome) }
    } else {
      tally.add(station.receiver.classify(inbox.counters[at]))
    }

    at += size
  }
}

fn main() {
  cycles = Env.args().first()?.to_int() else 50_000
  var senders = List<Sender>(), stations = List<Station>()
  for index in 0..station_count {
    // Every width comes both singly and in batches, and so does the noise.
    config = Config(width: widths[index / 2 % 4], tolerance: 2, max_repeats: 1)
    is_batched = index % 2 == 1
    noise_percent = if index % 16 == index / 16 % 16 { 50 } else { 1 }
    senders.push(Sender { largest_counter: config.largest_counter, noise_percent, is_batched })
    stations.push(Station { receiver: Receiver(config), is_batched })
  }

  var rng = random.new(1), inbox = Inbox {}, tally = Tally {}, frames = 0, busy = 0s
  var outcomes = [Outcome { verdict: :lost }; largest_batch]
  for _ in 0..cycles {
    inbox.refill(edit senders, edit rng)
    frames += inbox.counters.size
    start = Clock.monotonic()
    serve(edit stations, inbox, edit outcomes, edit tally)
    busy += Clock.monotonic() - start
  }

  Console.print("{frames} frames, verdict codes {tally.verdict_codes}, {tally.missing} missing")
  Log.line("{busy}, or {(busy.float_seconds() * 1e9 / F64(frames)).to_fixed(3)} ns a frame")
}
