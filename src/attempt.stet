// What the players have entered toward one sequence.
import ./obstacle { Obstacle }
import ./room { Turn }

pub type Attempt {
  pub readonly turns: List<Turn> = [],  // The latest, up to as many as the sequence has.
  pub readonly ready_turns: Int = 0,    // How many in a row have been made with the puzzle ready.
  obstacle: Obstacle? = none,           // What the turn before those met.
  unreported_turns: Int = 0,            // How many have been made since the last near miss.
}
  claim @ready_turns >= 0
  claim @obstacle is not none or @ready_turns >= @turns.size

pub fn Attempt.new() -> Attempt { Attempt {} }

// `obstacle` is what kept the puzzle from being ready for this turn, if anything did.
pub fn Attempt.add(edit self, turn: Turn, obstacle: Obstacle?, sequence_size: Int) {
  @turns.push(turn)
  if @turns.size > sequence_size { _ = @turns.remove(0) }
  @unreported_turns += 1
  @ready_turns = if obstacle is none { @ready_turns + 1 } else { 0 }
  if obstacle is not none { @obstacle = obstacle }
}

// The latest obstacle that any of the last `count` turns met.
pub fn Attempt.obstacle_within(self, count: Int) -> Obstacle? {
  if @ready_turns >= count { none } else { @obstacle }
}

pub fn Attempt.mark_reported(edit self) { @unreported_turns = 0 }

pub fn Attempt.has_reported_turns(self) -> Bool { @unreported_turns < @turns.size }
