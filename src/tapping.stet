// Collects knocks that a player taps out in real time, into one rhythm after another.
import ./controller { Play }
import ./protocol

// This much silence ends a rhythm.
pub const pause = 2s

pub type Tapper {
  pub readonly sensor: Text,
  pub readonly era: Int? = none,  // What `Controller.sensing_era` was at each of the knocks.
  knocks: List<MonotonicTime> = [],
}

pub fn Tapper.new(sensor: Str) -> Tapper { Tapper { sensor } }

pub fn Tapper.tap(edit self, now: MonotonicTime, era: Int?) {
  @era = era
  @knocks.push(now)
}

// When the rhythm will be over unless there's another knock, or none if it hasn't begun.
pub fn Tapper.deadline(self) -> MonotonicTime? {
  latest = try @knocks.last()
  if @knocks.size >= protocol.max_beats { latest } else { latest + pause }
}

// Returns the rhythm so far, if there is one, and starts a new one.
pub fn Tapper.finish(edit self) -> Play? {
  if @knocks.is_empty() { return none }
  knocks = replace(edit @knocks, [])
  :knock(@sensor, List.filled_by(knocks.size - 1, i => Size((knocks[i + 1] - knocks[i]).ms())))
}
