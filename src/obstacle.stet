// Why a puzzle isn't ready, so that even a right answer wouldn't fire it.
pub type Obstacle = broken(prop: Text) | waits_for(puzzle: Text)

pub fn Obstacle.explanation(self) -> Text {
  match self {
    :broken(prop) => "the {prop} is broken"
    :waits_for(puzzle) => "{puzzle} comes first"
  }
}

// For one that has gone since.
pub fn Obstacle.past_explanation(self) -> Text {
  if self is :broken(prop) { "the {prop} was broken" } else { @explanation() }
}
