// What the players have entered toward one sequence.
import ./obstacle { Obstacle }
import ./room { Turn }

pub type Attempt {
  pub readonly turns: List<Turn> = [],  // The latest, up to as many as the sequence has.
  pub readonly ready_turns: Int = 0,    // How many in a row have been made with the puzzle ready.
  obstacle: Obstacle? = none,           // What the turn before those met.
  fresh_turns: Int = 0,                 // How many have been made since any were used up.
}
  claim @ready_turns >= 0
  claim @obstacle is not none or @ready_turns >= @turns.size

pub fn Attempt.new() -> Attempt { Attempt {} }

// `obstacle` is what kept the puzzle from being ready for this turn, if anything did.
pub fn Attempt.add(edit self, turn: Turn, obstacle: Obstacle?, sequence_size: Int) {
  @turns.push(turn)
  if @turns.size > sequence_size { _ = @turns.remove(0) }
  @fresh_turns += 1
  @ready_turns = if obstacle is none { @ready_turns + 1 } else { 0 }
  if obstacle is not none { @obstacle = obstacle }
}

// The latest obstacle that any of the last `count` turns met.
pub fn Attempt.obstacle_within(self, count: Int) -> Obstacle? {
  if @ready_turns >= count { none } else { @obstacle }
}

// The turns so far can't be part of another wrong entry, though they still count toward a right
// one.
pub fn Attempt.use_up_turns(edit self) { @fresh_turns = 0 }

pub fn Attempt.has_used_up_turns(self) -> Bool { @fresh_turns < @turns.size }
