// The hints that have been given in one game.
import ./controller { Controller }
import ./refusal { Refusal }
import ./room { Room }

// `index` is its position in the puzzle's hints.
pub data Hint { puzzle: Text, index: Int }

pub type Hints {
  pub readonly given: List<Hint> = [],
  counts: Map<Text, Int> = Map(),  // How many of those are each puzzle's.
}

pub fn Hints.new() -> Hints { Hints {} }

pub fn Hint.text(self, design: Room) -> Text { design.puzzles[@puzzle].hints[@index] }

// Gives the next hint of the puzzle that's wanted, or else of the first that has one to give.
pub fn Hints.give(edit self, props: Controller, wanted: Text?) -> Hint {
  props.game.check_running()
  puzzle = wanted else @first_with_a_hint(props)
  if not props.game.design.puzzles.has(puzzle) { fail Refusal.no_such("puzzle", puzzle) }
  progress = props.progress(puzzle)
  if progress is not :available { fail Refusal.unavailable(puzzle, progress) }
  if not @has_one_left(props.game.design, puzzle) { fail Refusal.no_hint_left(puzzle) }

  hint = Hint { puzzle, index: @count(puzzle) }
  @given.push(hint)
  @counts[puzzle] = hint.index + 1
  hint
}

fn Hints.first_with_a_hint(self, props: Controller) -> Text {
  for name, _ in props.game.design.puzzles {
    if @has_one_left(props.game.design, name) and props.progress(name) is :available { return name }
  }

  fail Refusal.no_hint
}

fn Hints.has_one_left(self, design: Room, puzzle: Str) -> Bool {
  @count(puzzle) < design.puzzles[puzzle].hints.size
}

fn Hints.count(self, puzzle: Str) -> Int { @counts.get(puzzle) else 0 }
