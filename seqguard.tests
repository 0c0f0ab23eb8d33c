test "the width sets the largest counter" {
  expect Config(1, 0, 0).largest_counter == 1
  expect Config(4, 0, 0).largest_counter == 15
  expect Config(32, 0, 0).largest_counter == 0xffff_ffff
  expect Config(64, 0, 0).largest_counter == 0xffff_ffff_ffff_ffff
}

test "a width outside 1 to 64 is refused" {
  width = each(Int.min_value(), -1, 0, 65, Int.max_value())
  expect Config(width, 0, 0) fails :width_out_of_range(width)
}

test "the tolerance has to be under half a lap" {
  expect Config(4, 7, 0).tolerance == 7
  expect Config(4, 8, 0) fails :tolerance_above(7)
  expect Config(1, 1, 0) fails :tolerance_above(0)
  expect Config(64, 0x8000_0000_0000_0000, 0) fails :tolerance_above(0x7fff_ffff_ffff_ffff)
}

expect "{ConfigError.width_out_of_range(65)}" == "a counter is 1 to 64 bits wide, not 65"
expect "{ConfigError.tolerance_above(7)}" == "the tolerance can be at most 7 at this width"

// Each outcome is a word, followed by its missing count if it has one.
fn story(config: Config, counters: [u64]) -> Text {
  var receiver = Receiver(config), words = List<Text>()
  for counter in counters {
    Outcome { verdict, missing } = receiver.classify(counter)
    words.push(if missing == 0 { "{verdict.name}" } else { "{verdict.name}+{missing}" })
  }

  words.join(" ")
}

test "the first frame may have any counter" {
  expect story(Config(4, 0, 0), [each(u64(0), 1, 9, 15)]) == "ok"
}

test "zero after the largest counter is in order at every width" {
  config = Config(each(1..=64), 0, 0)
  expect story(config, [config.largest_counter - 1, config.largest_counter, 0, 1]) == "ok ok ok ok"
}

test "a gap is ok up to the tolerance, and lost past it" {
  expect story(Config(4, 2, 0), [0, 2, 5, 9, 10]) == "ok ok+1 ok+2 lost+3 ok"
  expect story(Config(4, 0, 0), [0, 2]) == "ok lost+1"
}

test "a gap is counted across the wrap" {
  expect story(Config(4, 2, 0), [14, 1]) == "ok ok+2"
  expect story(Config(64, 2, 0), [0xffff_ffff_ffff_fffe, 2]) == "ok lost+3"
}

test "half a lap ahead is a gap, and any further is behind" {
  expect story(Config(4, 2, 0), [0, 8]) == "ok lost+7"
  expect story(Config(4, 7, 0), [0, 8]) == "ok ok+7"
  expect story(Config(4, 7, 0), [0, 9]) == "ok wrong_sequence"
  expect story(Config(64, 0, 0), [0, 0x8000_0000_0000_0000]) == "ok lost+9223372036854775807"
  expect story(Config(64, 0, 0), [0, 0x8000_0000_0000_0001]) == "ok wrong_sequence"
}

test "repeats are tolerated up to the limit, which starts again with each new frame" {
  expect story(Config(4, 0, 0), [3, 3]) == "ok wrong_sequence"
  expect story(Config(4, 0, 1), [3, 3, 3, 3, 4, 4, 9, 9])
    == "ok repeated wrong_sequence wrong_sequence ok repeated lost+4 repeated"
}

test "a late frame doesn't give a stuck sender more repeats" {
  expect story(Config(4, 0, 1), [3, 3, 2, 3]) == "ok repeated wrong_sequence wrong_sequence"
}

test "a replayed run is refused, and the stream then carries on" {
  expect story(Config(8, 0, 0), [9, 6, 7, 10]) == "ok wrong_sequence wrong_sequence ok"
}

test "an outage of half a lap or more is wrong-sequence until the counter comes round" {
  expect story(Config(3, 1, 1), [0, 6, 7, 0, 1]) == "ok wrong_sequence wrong_sequence repeated ok"
}

test "a frame that's nearly a lap old is ok, and takes the place of a new one" {
  // The second 0 is the first one again, and the third is the sender's new frame.
  expect story(Config(3, 0, 1), [0, 1, 2, 3, 4, 5, 6, 7, 0, 0, 1])
    == "ok ok ok ok ok ok ok ok ok repeated ok"
}

test "a replay from over half a lap back is lost once, and then ok" {
  expect story(Config(3, 0, 0), [0, 1, 2, 3, 4, 5, 0, 1, 2]) == "ok ok ok ok ok ok lost+2 ok ok"
}

test "a stray counter far ahead leaves the real frames behind, even if it's the first" {
  expect story(Config(32, 2, 1), [0, 1, 1000, 2, 3])
    == "ok ok lost+998 wrong_sequence wrong_sequence"
  expect story(Config(32, 2, 1), [1000, 0, 1]) == "ok wrong_sequence wrong_sequence"
}

test "at the largest tolerance nothing is lost, and two counters half a lap apart stay ok" {
  expect not story(Config(4, 7, 0), [0, u64(each(0..16))]).contains("lost")
  expect story(Config(4, 7, 0), [0, 8, 0, 8]) == "ok ok+7 ok+7 ok+7"
}

test "small gaps never add up to a lost verdict" {
  expect story(Config(8, 2, 0), [0, 3, 6, 9, 12]) == "ok ok+2 ok+2 ok+2 ok+2"
}

test "a counter that doesn't fit the width is refused, and changes nothing" {
  expect story(Config(4, 0, 0), [16, 15, 16, 0]) == "wrong_sequence ok wrong_sequence ok"
}

test "a counter of one bit is a toggle" {
  expect story(Config(1, 0, 1), [1, 0, 0, 0, 1]) == "ok ok repeated wrong_sequence ok"
}

test "an empty batch changes nothing" {
  var receiver = Receiver(Config(4, 0, 0)), outcomes = List<Outcome>()
  receiver.classify_batch([], edit outcomes)
  expect receiver == Receiver(Config(4, 0, 0))
}

test "a batch finds one skipped frame wherever it is" {
  gap_at = each(1..20)
  counters = List.filled_by(20, i => u64((if i < gap_at { i } else { i + 1 }) % 16))
  var receiver = Receiver(Config(4, 0, 0))
  var outcomes = List.filled(20, Outcome { verdict: :repeated })
  receiver.classify_batch(counters, edit outcomes)

  expect outcomes[gap_at] == Outcome { verdict: :lost, missing: 1 }
  expect outcomes.count(outcome => outcome == Outcome { verdict: :ok }) == 19
  expect receiver.expected == 5
}

test "a batch may cross the widest wrap" {
  largest = u64.max_value()
  var receiver = Receiver(Config(64, 2, 1)), outcomes = [Outcome { verdict: :repeated }; 6]
  receiver.classify_batch([largest - 1, largest, largest, 0, largest, 4], edit outcomes)

  expect outcomes.map(outcome => outcome.verdict)
    == [:ok, :ok, :repeated, :ok, :wrong_sequence, :lost]
  expect outcomes.map(outcome => outcome.missing) == [0, 0, 0, 0, 0, 3]
  expect receiver.expected == 5
}
