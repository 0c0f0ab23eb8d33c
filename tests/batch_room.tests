// A batch needs room for exactly one answer for each counter. Spare room matters too, since an
// answer that was left there from an earlier cycle would be acted on.
import seqguard { Config, Decision, Outcome, Receiver }
import sim
import tasks
import ./supervised/script { new_connection }

const sizes: List<Size> = [0, 1, 8, 9, 64, 65, 128]

fn panics(call: fn()) -> Bool {
  sim.allow_panics(1)
  tasks.isolated(() => call()) catch tasks.StopReport(stop) {
    expect stop.reason is :panic
    return true
  }

  false
}

test "a batch panics unless it has exactly one outcome for each counter" {
  (size, room, is_in_full) = (each(sizes), each(sizes), each(false, true))
  counters = List.filled_by(size, at => u64(at))
  has_panicked = panics(() => {
    var receiver = Receiver(Config(8, 2, 1)), outcomes = List.filled(room, Outcome { verdict: :ok })
    if is_in_full {
      receiver.classify_batch_in_full(counters, edit outcomes)
    } else {
      receiver.classify_batch(counters, edit outcomes)
    }
  })

  expect has_panicked == (size != room)
}

test "a batch panics unless it has exactly one decision for each counter" {
  (size, room, is_in_full) = (each(sizes), each(sizes), each(false, true))
  counters = List.filled_by(size, at => u64(at))
  has_panicked = panics(() => {
    var connection = new_connection(), decisions = List.filled(room, Decision { verdict: :ok })
    if is_in_full {
      connection.classify_batch_in_full(counters, 0, edit decisions)
    } else {
      connection.classify_batch(counters, 0, edit decisions)
    }
  })

  expect has_panicked == (size != room)
}
