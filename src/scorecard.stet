// The record of one game, which is kept up to date until the game is finished.
import ./controller { Controller }
import ./game { Cause }
import ./room { Room, exit }
import ./stopwatch { Stopwatch }

pub type Outcome = running | escaped | escaped_late | abandoned

pub data Firing { cause: Cause, time: Duration }

// How one puzzle went.
pub data Tally {
  firing: Firing? = none,
  available: Stopwatch = Stopwatch(),
  hints: Int = 0,
  near_misses: Int = 0,
}

pub type Scorecard {
  pub readonly number: Int,
  pub readonly outcome: Outcome = :running,
  pub readonly clock: Stopwatch = Stopwatch(),
  pub readonly time_limit: Duration?,
  pub readonly has_called_time: Bool = false,
  pub readonly most_players: Int,
  pub readonly tallies: Map<Text, Tally>,  // In the room's order.
}

pub fn Scorecard.new(number: Int, design: Room, players: Int) -> Scorecard {
  tallies = Map.of(design.puzzles.keys(), name => (name, Tally {}))
  Scorecard { number, time_limit: design.time_limit, most_players: players, tallies }
}

pub fn Scorecard.is_finished(self) -> Bool { @outcome is not :running }

// Takes in the room as an action has just left it.
pub fn Scorecard.observe(edit self, props: Controller, now: MonotonicTime) {
  if @is_finished() { return }

  game = props.game
  if not game.is_running { @outcome = :abandoned }
  if game.fired.has(game.design.opener(exit)) {
    @outcome = if @is_time_up(now) { :escaped_late } else { :escaped }
  }

  is_ticking = game.has_power and not @is_finished()
  @clock.set_running(is_ticking, now)
  for name, edit tally in @tallies {
    tally.available.set_running(is_ticking and props.progress(name) is :available, now)
    if tally.firing is none and game.fired.get(name) is some(cause) {
      tally.firing = Firing { cause, time: @clock.reading(now) }
    }
  }
}

pub fn Scorecard.count_players(edit self, players: Int) {
  if not @is_finished() { @most_players = max(@most_players, players) }
}

pub fn Scorecard.count_hint(edit self, puzzle: Str) {
  if not @is_finished() { @tallies[puzzle].hints += 1 }
}

pub fn Scorecard.count_near_miss(edit self, puzzle: Str) {
  if not @is_finished() { @tallies[puzzle].near_misses += 1 }
}

// ## The time limit

fn Scorecard.is_time_up(self, now: MonotonicTime) -> Bool {
  @time_limit is some(limit) and @clock.reading(now) >= limit
}

// When time will have to be called, unless the clock stops first.
pub fn Scorecard.deadline(self) -> MonotonicTime? {
  if @has_called_time { none } else { @clock.time_of(try @time_limit) }
}

// Returns true just once, when time is first found to be up.
pub fn Scorecard.call_time(edit self, now: MonotonicTime) -> Bool {
  if @is_finished() or @has_called_time or not @is_time_up(now) { return false }
  @has_called_time = true
  true
}
