// The hints that have been given in one game.
import ./controller { Controller }
import ./refusal { Refusal }
import ./room { Room }

// `index` is its position in the puzzle's hints.
pub data Hint { puzzle: Text, index: Int }

pub type Hints {
  pub readonly given: List<Hint> = [],
  counts: Map<Text, Int> = Map(),  // How many of those are each puzzle's.
}
  // Each puzzle's hints come in their listed order, with none skipped, and none comes twice.
  claim every at, hint in @given { hint.index == count_for(@given[..at], hint.puzzle) }
  claim every at, hint in @given { not @given[..at].has(hint) }
  claim every hint in @given { hint.index < count_for(@given, hint.puzzle) }
  claim every puzzle: Text { (@counts.get(puzzle) else 0) == count_for(@given, puzzle) }

pub fn Hints.new() -> Hints { Hints {} }

pub fn Hint.text(self, design: Room) -> Text { design.puzzles[@puzzle].hints[@index] }

// Gives the next hint of the puzzle that's wanted, or else of the first that has one to give.
pub fn Hints.give(edit self, props: Controller, wanted: Text?) -> Hint {
  claim if succeeds {
    props.is_available(result.puzzle) and @given == old @given + [result]
  }

  claim if fails { identical(self, old self) }
  claim if wanted is some(name) {
    succeeds == (old self).can_give(props, name) and (fails or result.puzzle == name)
  } else {
    succeeds or every name, _ in props.game.design.puzzles { not (old self).can_give(props, name) }
  }

  props.game.check_running()
  puzzle = wanted else @first_with_a_hint(props)
  if not props.game.design.puzzles.has(puzzle) { fail Refusal.no_such("puzzle", puzzle) }
  progress = props.progress(puzzle)
  if progress is not :available { fail Refusal.unavailable(puzzle, progress) }
  if not @has_one_left(props.game.design, puzzle) { fail Refusal.no_hint_left(puzzle) }

  hint = Hint { puzzle, index: @count(puzzle) }
  @given.push(hint)
  @counts[puzzle] = hint.index + 1
  hint
}

fn Hints.first_with_a_hint(self, props: Controller) -> Text {
  for name, _ in props.game.design.puzzles {
    if @has_one_left(props.game.design, name) and props.progress(name) is :available { return name }
  }

  fail Refusal.no_hint
}

fn Hints.has_one_left(self, design: Room, puzzle: Str) -> Bool {
  @count(puzzle) < design.puzzles[puzzle].hints.size
}

fn Hints.count(self, puzzle: Str) -> Int { @counts.get(puzzle) else 0 }

// ## Terms for claims

spec fn count_for(given: [Hint], puzzle: Str) -> Int { given.count(hint => hint.puzzle == puzzle) }

pub spec fn Hints.can_give(self, props: Controller, name: Str) -> Bool {
  props.is_available(name)
    and props.game.design.puzzles.get(name) is some(puzzle)
    and count_for(@given, name) < puzzle.hints.size
}
