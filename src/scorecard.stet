// The record of one game, which is kept up to date until the game is finished.
import ./controller { Controller }
import ./game { Cause, Game }
import ./room { Room, exit }
import ./stopwatch { Stopwatch }

pub type Outcome = running | escaped | escaped_late | abandoned

pub data Firing { cause: Cause, time: Duration }

// How one puzzle went.
pub data Tally {
  firing: Firing? = none,
  available: Stopwatch = Stopwatch(),
  hints: Int = 0,
  near_misses: Int = 0,
}

pub type Scorecard {
  pub readonly number: Int,
  pub readonly outcome: Outcome = :running,
  pub readonly clock: Stopwatch = Stopwatch(),
  pub readonly time_limit: Duration?,
  pub readonly has_called_time: Bool = false,
  pub readonly most_players: Int,
  pub readonly tallies: Map<Text, Tally>,  // In the room's order.
}
  // Once the game is finished, nothing changes its record, and time doesn't either.
  claim every method { old @outcome is :running or identical(self, old self) }
  claim @outcome is :running or @clock.running_since is none
  claim @outcome is :running or every _, tally in @tallies { tally.available.running_since is none }

pub fn Scorecard.new(number: Int, design: Room, players: Int) -> Scorecard {
  tallies = Map.of(design.puzzles.keys(), name => (name, Tally {}))
  Scorecard { number, time_limit: design.time_limit, most_players: players, tallies }
}

pub fn Scorecard.is_finished(self) -> Bool { @outcome is not :running }

// Takes in the room as an action has just left it.
pub fn Scorecard.observe(edit self, controller: Controller, now: MonotonicTime) {
  // No time is lost or added. From here on the clock runs just if the game goes on with power, and
  // a puzzle's time runs with it just if the puzzle is available.
  claim @clock.reading(now) == (old @clock).reading(now)
  claim (@clock.running_since is not none) == (@outcome is :running and controller.game.has_power)
  claim every name, tally in @tallies {
    tally.available.reading(now) == (old @tallies)[name].available.reading(now)
      and (tally.available.running_since is not none)
        == (@outcome is :running and controller.is_available(name))
  }

  if @is_finished() { return }

  game = controller.game
  outcome = @outcome_of(game, now)
  is_ticking = game.has_power and outcome is :running
  @clock.set_running(is_ticking, now)
  for name, edit tally in @tallies {
    invariant every other, each in @tallies {
      (old @tallies).get(other) is some(was)
        and if _rest.has(other) {
          each == was
        } else {
          each.available.reading(now) == was.available.reading(now)
            and (each.available.running_since is not none)
              == (is_ticking and controller.is_available(other))
        }
    }

    tally.available.set_running(is_ticking and controller.progress(name) is :available, now)
    if tally.firing is none and game.fired.get(name) is some(cause) {
      tally.firing = Firing { cause, time: @clock.reading(now) }
    }
  }

  @outcome = outcome
}

fn Scorecard.outcome_of(self, game: Game, now: MonotonicTime) -> Outcome {
  if not game.is_running { return :abandoned }
  if not game.fired.has(game.design.opener(exit)) { return :running }
  if @is_time_up(now) { :escaped_late } else { :escaped }
}

pub fn Scorecard.count_players(edit self, players: Int) {
  if not @is_finished() { @most_players = max(@most_players, players) }
}

pub fn Scorecard.count_hint(edit self, puzzle: Str) {
  if not @is_finished() { @tallies[puzzle].hints += 1 }
}

pub fn Scorecard.count_near_miss(edit self, puzzle: Str) {
  if not @is_finished() { @tallies[puzzle].near_misses += 1 }
}

// ## The time limit

fn Scorecard.is_time_up(self, now: MonotonicTime) -> Bool {
  @time_limit is some(limit) and @clock.reading(now) >= limit
}

// When time will have to be called, unless the clock stops first.
pub fn Scorecard.deadline(self) -> MonotonicTime? {
  if @has_called_time { none } else { @clock.time_of(try @time_limit) }
}

// Returns true just once, when time is first found to be up.
pub fn Scorecard.call_time(edit self, now: MonotonicTime) -> Bool {
  if @is_finished() or @has_called_time or not @is_time_up(now) { return false }
  @has_called_time = true
  true
}
