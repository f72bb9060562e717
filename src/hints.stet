// The hints that have been given in one game, and the near misses that count toward more.
import ./controller { Controller, NearMiss }
import ./refusal { Refusal }
import ./room { Room }

// `index` is its position in the puzzle's hints.
pub data Hint { puzzle: Text, index: Int }

pub type Hints {
  pub readonly given: List<Hint> = [],
  counts: Map<Text, Int> = Map(),  // How many of those are each puzzle's.
  // For the puzzles with `hint_every`. Unlike the scorecard's counts, these go on after an escape.
  misses_toward_hints: Map<Text, Int> = Map(),
}
  // Each puzzle's hints come in their listed order, with none skipped, and none comes twice.
  claim every at, hint in @given { hint.index == count_for(@given[..at], hint.puzzle) }
  claim every at, hint in @given { not @given[..at].has(hint) }
  claim every hint in @given { hint.index < count_for(@given, hint.puzzle) }
  claim every puzzle: Text { (@counts.get(puzzle) else 0) == count_for(@given, puzzle) }

pub fn Hints.new() -> Hints { Hints {} }

pub fn Hint.text(self, design: Room) -> Text { design.puzzles[@puzzle].hints[@index] }

// Gives the next hint of the puzzle that's wanted, or else of the first that has one to give.
pub fn Hints.give(edit self, controller: Controller, wanted: Text?) -> Hint {
  claim if succeeds {
    controller.is_available(result.puzzle) and @given == old @given + [result]
  }

  claim if fails { identical(self, old self) }
  claim identical(@misses_toward_hints, old @misses_toward_hints)
  claim if wanted is some(name) {
    succeeds == (old self).can_give(controller, name) and (fails or result.puzzle == name)
  } else {
    succeeds or every name, _ in controller.game.design.puzzles {
      not (old self).can_give(controller, name)
    }
  }

  controller.game.check_running()
  puzzle = wanted else @first_with_a_hint(controller)
  if not controller.game.design.puzzles.has(puzzle) { fail Refusal.no_such("puzzle", puzzle) }
  progress = controller.progress(puzzle)
  if progress is not :available { fail Refusal.unavailable(puzzle, progress) }
  if not @has_one_left(controller.game.design, puzzle) { fail Refusal.no_hint_left(puzzle) }

  hint = Hint { puzzle, index: @count(puzzle) }
  @given.push(hint)
  @counts[puzzle] = hint.index + 1
  hint
}

// Counts these toward their puzzles' hints, and gives the hints that they bring.
pub fn Hints.volunteer_for_misses(
  edit self,
  controller: Controller,
  misses: [NearMiss],
) -> List<Hint> {
  claim @given == old @given + result
  claim @has_only_volunteered_since(old self, controller)

  var brought = List<Hint>()
  for miss in misses {
    if @volunteer_for_miss(controller, miss.puzzle) is some(hint) { brought.push(hint) }
  }

  brought
}

// Gives the puzzle's next hint at each multiple of its `hint_every`, if a request for it would.
fn Hints.volunteer_for_miss(edit self, controller: Controller, puzzle: Text) -> Hint? {
  claim if controller.game.design.puzzles[puzzle].hint_every is some(number) {
    @misses_of(puzzle) == (old self).misses_of(puzzle) + 1
      and (result is not none)
        == (@misses_of(puzzle) % number == 0 and (old self).can_give(controller, puzzle))
  } else {
    result is none
  }

  claim if result is some(hint) {
    hint.puzzle == puzzle and @given == old @given + [hint]
  } else {
    @given == old @given
  }

  interval = try controller.game.design.puzzles[puzzle].hint_every
  @misses_toward_hints.get_or_insert(puzzle, 0) += 1
  if @misses_toward_hints[puzzle] % interval != 0 { return none }
  @give(controller, puzzle) catch _ { none }
}

fn Hints.first_with_a_hint(self, controller: Controller) -> Text {
  for name, _ in controller.game.design.puzzles {
    if @has_one_left(controller.game.design, name) and controller.progress(name) is :available {
      return name
    }
  }

  fail Refusal.no_hint
}

fn Hints.has_one_left(self, design: Room, puzzle: Str) -> Bool {
  @count(puzzle) < design.puzzles[puzzle].hints.size
}

fn Hints.count(self, puzzle: Str) -> Int { @counts.get(puzzle) else 0 }

// ## Terms for claims

spec fn count_for(given: [Hint], puzzle: Str) -> Int { given.count(hint => hint.puzzle == puzzle) }

spec fn Hints.misses_of(self, puzzle: Str) -> Int { @misses_toward_hints.get(puzzle) else 0 }

// The earlier hints are kept, and each later one is for an available puzzle with `hint_every`.
pub spec fn Hints.has_only_volunteered_since(self, before: Hints, controller: Controller) -> Bool {
  @given.size >= before.given.size
    and @given[..before.given.size] == before.given
    and every hint in @given[before.given.size..] {
      controller.is_available(hint.puzzle)
        and controller.game.design.puzzles.get(hint.puzzle)?.hint_every is not none
    }
}

pub spec fn Hints.can_give(self, controller: Controller, name: Str) -> Bool {
  controller.is_available(name)
    and controller.game.design.puzzles.get(name) is some(puzzle)
    and count_for(@given, name) < puzzle.hints.size
}
