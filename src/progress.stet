// How a puzzle stands.
import ./game { Cause }
import ./obstacle { Obstacle }

pub type Progress = fired(Cause) | held_up(Obstacle) | locked_away(thing: Text) | available

pub fn Progress.explanation(self) -> Text {
  match self {
    :fired(cause) => cause.name
    :held_up(obstacle) => obstacle.explanation()
    :locked_away(thing) => "needs the {thing}, which is locked away"
    :available => "can be solved now"
  }
}
