// All that's kept about one game, from its start until the next one's.
import ./controller { Controller, NearMiss }
import ./hints { Hint, Hints }
import ./scorecard { Scorecard }

pub type GameRecord {
  pub scorecard: Scorecard,
  // It's frozen so that other changes to the state don't copy it.
  pub readonly hints: Frozen<Hints> = Frozen.of(Hints()),
  pub readonly first_miss: Int,  // Where this game begins in the log of near misses.
}

pub fn GameRecord.new(take card: Scorecard, first_miss: Int) -> GameRecord {
  GameRecord { scorecard: card, first_miss }
}

pub fn GameRecord.give_hint(edit self, controller: Controller, puzzle: Text?) -> Hint {
  hint = @hints.edit_value(so_far => so_far.give(controller, puzzle))
  @scorecard.count_hint(hint.puzzle)
  hint
}

// Gives the hints that an action's near misses bring.
pub fn GameRecord.volunteer_hints(
  edit self,
  controller: Controller,
  misses: [NearMiss],
) -> List<Hint> {
  claim @hints.has_only_volunteered_since(old @hints, controller)

  // Each edit copies the hints, so there's one at most, and none for puzzles without `hint_every`.
  design = controller.game.design
  if misses.all(miss => design.puzzles[miss.puzzle].hint_every is none) { return [] }
  brought = @hints.edit_value(so_far => so_far.volunteer_for_misses(controller, misses))
  for hint in brought { @scorecard.count_hint(hint.puzzle) }
  brought
}
