// Adds up the time for which it has been running.
pub type Stopwatch {
  earlier: Duration = 0s,  // Its reading when it was last started or stopped.
  pub readonly running_since: MonotonicTime? = none,
}

pub fn Stopwatch.new() -> Stopwatch { Stopwatch {} }

pub fn Stopwatch.reading(self, now: MonotonicTime) -> Duration {
  since = @running_since else return @earlier
  @earlier + (now - since)
}

pub fn Stopwatch.final_reading(self) -> Duration {
  require @running_since is none

  @earlier
}

// When it has this reading, or none if it's stopped.
pub fn Stopwatch.time_of(self, reading: Duration) -> MonotonicTime? {
  (try @running_since) + (reading - @earlier)
}

pub fn Stopwatch.set_running(edit self, is_running: Bool, now: MonotonicTime) {
  claim @reading(now) == (old self).reading(now)

  @earlier = @reading(now)
  @running_since = if is_running { now } else { none }
}

// Writes a time as M:SS, rounded down.
pub fn format(time: Duration) -> Text {
  seconds = time.seconds()
  "{seconds / 60}:{(seconds % 60).zero_pad(2)}"
}

test format {
  0s       => "0:00"
  59_999ms => "0:59"
  725s     => "12:05"
  24h      => "1440:00"
}
