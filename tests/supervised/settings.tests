// Which settings a connection takes, and that it counts exactly at the largest.
import seqguard { Config, Connection, Settings, SettingsError }
import ./script { most, play }

test "a timeout or a run of 0 is refused, and the refusal says which" {
  config = Config(64, most / 2, 0)
  expect Settings(config, timeout: 0, run: 1, budget: most) fails :zero_timeout
  expect Settings(config, timeout: most, run: 0, budget: most) fails :zero_run
  expect Settings(config, timeout: 0, run: 0, budget: most) fails :zero_timeout
}

test "any other settings are kept as given" {
  (timeout, run, budget) = (each(u64(1), most), each(u64(1), most), each(u64(0), most))
  settings = Settings(Config(8, 2, 1), timeout, run, budget)
  expect (settings.timeout, settings.run, settings.budget) == (timeout, run, budget)
}

expect "{SettingsError.zero_timeout}" == "the timeout has to be at least 1 tick"
expect "{SettingsError.zero_run}" == "the run has to be at least 1 frame"

test "the largest settings, times and gaps are counted exactly" {
  half_lap = u64(1) << 63
  var connection =
    Connection(Settings(Config(64, half_lap - 1, 0), timeout: most, run: 1, budget: most))
  expect play(edit connection, "0@0 ack@0") == "ok accepted: live"
  expect play(edit connection, "{half_lap},0,2,4@{most}")
    == "acted+{half_lap - 1} acted+{half_lap - 1} acted+1 ok+1: budget"
}
