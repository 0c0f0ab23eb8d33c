// A supervised connection. It trips on any fault, and holds safe until there has been a clean run
// of frames and then an acknowledgement.

part of seqguard

// What an integrator sets for one supervised connection.
pub type Settings {
  pub readonly config: Config,
  pub readonly timeout: u64,  // The most ticks that may pass after an ok frame.
  pub readonly run: u64,      // How many frames make a clean run.
  pub readonly budget: u64,   // The most frames that may go missing between clean runs.
}
  claim @timeout > 0 and @run > 0

pub type SettingsError = zero_timeout | zero_run

SettingsError is Shown {
  fn text(self) -> Text {
    match self {
      :zero_timeout => "the timeout has to be at least 1 tick"
      :zero_run => "the run has to be at least 1 frame"
    }
  }
}

pub fn Settings.new(config: Config, timeout: u64, run: u64, budget: u64) -> Settings
    fails SettingsError {
  claim if timeout == 0 {
    fails :zero_timeout
  } else if run == 0 {
    fails :zero_run
  } else {
    succeeds
  }

  claim if succeeds {
    result.config == config
      and result.timeout == timeout
      and result.run == run
      and result.budget == budget
  }

  if timeout == 0 { fail :zero_timeout }
  if run == 0 { fail :zero_run }
  Settings { config, timeout, run, budget }
}
