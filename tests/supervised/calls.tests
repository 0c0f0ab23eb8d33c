// A batch means what its frames do one by one, and a call changes only the value that it's made on.
import ./script { live_connection, play, play_batch, word_for }

test "an empty batch is a poll" {
  now = each(1, 2, 12, 13)
  var batched = live_connection(), polled = live_connection()
  expect play(edit batched, "@{now}") == play(edit polled, "poll@{now}")
  expect batched == polled
}

test "a batch of any size is its frames one by one, with a gap anywhere or none" {
  (size, now) = (each(1, 8, 63, 64, 65, 130), each(u64(1), 12, 13))
  for gap_at in 0..=size {
    counters = List.filled_by(size, at => u64(if at < gap_at { 13 + at } else { 14 + at }))
    var batched = live_connection(), stepped = live_connection()
    expect play_batch(edit batched, counters, now)
      == counters.map(counter => word_for(stepped.classify_in_full(counter, now)))
    expect batched == stepped
  }
}

test "a copy of a connection is separate, so each acts on the same frame" {
  var connection = live_connection()
  var other = copy connection
  expect play(edit other, "13@3") == "acted: live"
  expect play(edit connection, "13@4 13@5") == "acted repeated: live"
}
