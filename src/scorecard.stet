// The record of one game, which is kept up to date until the game is finished.
import ./controller { Controller }
import ./room { Room, exit }
import ./stopwatch { Stopwatch }

pub type Outcome = running | escaped | abandoned

pub type Scorecard {
  pub readonly outcome: Outcome = :running,
  pub readonly clock: Stopwatch = Stopwatch(),
  pub readonly time_limit: Duration?,
  pub readonly has_called_time: Bool = false,
}

pub fn Scorecard.new(design: Room) -> Scorecard { Scorecard { time_limit: design.time_limit } }

pub fn Scorecard.is_finished(self) -> Bool { @outcome is not :running }

// Takes in the room as an action has just left it.
pub fn Scorecard.observe(edit self, props: Controller, now: MonotonicTime) {
  if @is_finished() { return }

  game = props.game
  if not game.is_running { @outcome = :abandoned }
  if game.fired.has(game.design.opener(exit)) { @outcome = :escaped }
  @clock.set_running(game.has_power and not @is_finished(), now)
}

// ## The time limit

fn Scorecard.is_time_up(self, now: MonotonicTime) -> Bool {
  @time_limit is some(limit) and @clock.reading(now) >= limit
}

// When time will have to be called, unless the clock stops first.
pub fn Scorecard.deadline(self) -> MonotonicTime? {
  if @has_called_time { none } else { @clock.time_of(try @time_limit) }
}

// Returns true just once, when time is first found to be up.
pub fn Scorecard.call_time(edit self, now: MonotonicTime) -> Bool {
  if @is_finished() or @has_called_time or not @is_time_up(now) { return false }
  @has_called_time = true
  true
}
