// Why a puzzle isn't ready, so that even a right answer wouldn't fire it.
pub type Obstacle = not_running | no_power | broken(prop: Text) | waits_for(puzzle: Text)

pub fn Obstacle.explanation(self) -> Text {
  match self {
    :not_running => "the game isn't running"
    :no_power => "the power is off"
    :broken(prop) => "the {prop} is broken"
    :waits_for(puzzle) => "{puzzle} comes first"
  }
}

// For one that has gone since.
pub fn Obstacle.past_explanation(self) -> Text {
  if self is :broken(prop) { "the {prop} was broken" } else { @explanation() }
}
