// The record of one game, which is kept up to date until the game is finished.
import ./controller { Controller }
import ./room { exit }
import ./stopwatch { Stopwatch }

pub type Outcome = running | escaped | abandoned

pub type Scorecard {
  pub readonly outcome: Outcome = :running,
  pub readonly clock: Stopwatch = Stopwatch(),
}

pub fn Scorecard.new() -> Scorecard { Scorecard {} }

pub fn Scorecard.is_finished(self) -> Bool { @outcome is not :running }

// Takes in the room as an action has just left it.
pub fn Scorecard.observe(edit self, props: Controller, now: MonotonicTime) {
  if @is_finished() { return }

  game = props.game
  if not game.is_running { @outcome = :abandoned }
  if game.fired.has(game.design.opener(exit)) { @outcome = :escaped }
  @clock.set_running(game.has_power and not @is_finished(), now)
}
