import seqguard { Config, Settings, SettingsError }

const most = u64.max_value()

test "a timeout or a run of 0 is refused, and the refusal says which" {
  config = Config(64, most / 2, 0)
  expect Settings(config, timeout: 0, run: 1, budget: most) fails :zero_timeout
  expect Settings(config, timeout: most, run: 0, budget: most) fails :zero_run
  expect Settings(config, timeout: 0, run: 0, budget: most) fails :zero_timeout
}

test "any other settings are kept as given" {
  (timeout, run, budget) = (each(u64(1), most), each(u64(1), most), each(u64(0), most))
  settings = Settings(Config(8, 2, 1), timeout, run, budget)
  expect (settings.timeout, settings.run, settings.budget) == (timeout, run, budget)
}

expect "{SettingsError.zero_timeout}" == "the timeout has to be at least 1 tick"
expect "{SettingsError.zero_run}" == "the run has to be at least 1 frame"
