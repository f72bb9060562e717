// Collects knocks that a player taps out in real time, into one rhythm after another.
import ./controller { Play }
import ./protocol

// This much silence ends a rhythm.
pub const pause = 2s

pub type Tapper {
  pub readonly sensor: Text,
  pub readonly era: Int? = none,  // What `Controller.sensing_era` was at each of the knocks.
  unfired: List<Text> = [],       // The puzzles that had yet to fire at the first knock.
  knocks: List<MonotonicTime> = [],
}

pub fn Tapper.new(sensor: Str) -> Tapper { Tapper { sensor } }

pub fn Tapper.has_begun(self) -> Bool { not @knocks.is_empty() }

// Notes how the room is at a rhythm's first knock.
pub fn Tapper.begin(edit self, era: Int?, take unfired: List<Text>) {
  @era = era
  @unfired = unfired
}

pub fn Tapper.tap(edit self, now: MonotonicTime) { @knocks.push(now) }

// When the rhythm will be over unless there's another knock, or none if it hasn't begun.
pub fn Tapper.deadline(self) -> MonotonicTime? {
  latest = try @knocks.last()
  if @knocks.size >= protocol.max_beats { latest } else { latest + pause }
}

// Returns the rhythm so far, if there is one, and starts a new one.
pub fn Tapper.finish(edit self) -> Play? {
  if @knocks.is_empty() { return none }
  knocks = replace(edit @knocks, [])
  gaps = List.filled_by(knocks.size - 1, i => Size((knocks[i + 1] - knocks[i]).ms()))
  :knock(@sensor, gaps, @unfired)
}
