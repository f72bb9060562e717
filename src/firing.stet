// The terms in which the controller's claims say when a puzzle fires. They call none of the code
// that decides it.
part of controller

// Nothing would keep a right answer from counting.
pub spec fn Controller.is_ready(self, puzzle: Puzzle) -> Bool {
  @game.is_running
    and @game.has_power
    and every earlier in puzzle.after { @game.fired.has(earlier) }
    and every prop in @broken { not puzzle.solution.involves(prop) }
}

// It's ready and has yet to fire, and none of its props, objects and clues is locked away.
pub spec fn Controller.is_available(self, name: Str) -> Bool {
  @game.design.puzzles.get(name) is some(puzzle)
    and not @game.fired.has(name)
    and @is_ready(puzzle)
    and every thing: Text {
      if puzzle.relies_on(thing) { @game.can_reach(thing) }
    }
}

spec fn Controller.turns_so_far(self, puzzle: Str) -> [Turn] {
  @attempts.get(puzzle)?.turns else []
}

spec fn Controller.ready_turns(self, puzzle: Str) -> Int {
  @attempts.get(puzzle)?.ready_turns else 0
}

pub spec fn Controller.has_same_turns_as(self, before: Controller) -> Bool {
  every name: Text {
    @turns_so_far(name) == before.turns_so_far(name)
      and @ready_turns(name) == before.ready_turns(name)
  }
}

pub spec fn Controller.has_remembered(self, action: Play, before: Controller) -> Bool {
  every name, puzzle in @game.design.puzzles { @has_remembered_for(name, puzzle, action, before) }
}

// A sequence keeps the latest turns of its own dials, up to as many as it has, and counts those
// since the last one that it wasn't ready for.
spec fn Controller.has_remembered_for(
  self,
  name: Str,
  puzzle: Puzzle,
  action: Play,
  before: Controller,
) -> Bool {
  turns = before.turns_so_far(name)
  if @game.has_power
      and action is :turn(turn)
      and puzzle.solution is :sequence(sequence)
      and puzzle.solution.involves(turn.dial) {
    kept = if turns.size < sequence.size { turns + [turn] } else { (turns + [turn])[1..] }
    ready = if before.is_ready(puzzle) { before.ready_turns(name) + 1 } else { 0 }
    @turns_so_far(name) == kept and @ready_turns(name) == ready
  } else {
    @turns_so_far(name) == turns and @ready_turns(name) == before.ready_turns(name)
  }
}

spec fn is_knocked(rhythm: room.Rhythm, action: Play) -> Bool {
  action is :knock(sensor, gaps, _)
    and sensor == rhythm.sensor
    and recognition.is_in_time(gaps, rhythm.gaps, rhythm.tolerance)
}

// The action is the puzzle's rhythm, or the turn that completes its sequence. The puzzle is ready,
// and no earlier part of the answer came too soon or met a broken dial.
spec fn Controller.is_solved_by(self, name: Str, puzzle: Puzzle, action: Play) -> Bool {
  @is_ready(puzzle) and match puzzle.solution {
    :rhythm(rhythm) => is_knocked(rhythm, action)
      and action is :knock(_, _, unfired)
      and every earlier in puzzle.after { not unfired.has(earlier) }
    :sequence(sequence) => action is :turn(turn)
      and puzzle.solution.involves(turn.dial)
      and recognition.ends_in(@turns_so_far(name) + [turn], sequence)
      and @ready_turns(name) + 1 >= sequence.size
    :placement(_) => false
  }
}

// It's a placement that's ready, with each object on its pedestal.
pub spec fn Controller.is_due(self, puzzle: Puzzle) -> Bool {
  puzzle.solution is :placement(spots)
    and recognition.is_laid_out(spots, @game.layout.places)
    and @is_ready(puzzle)
}

// If the condition is false, it hasn't fired at all.
pub spec fn Controller.is_solved_if(self, name: Str, condition: Bool) -> Bool {
  if condition { @game.fired.get(name) == :solved } else { not @game.fired.has(name) }
}

// The puzzles that have just fired are exactly those that the action solved or made due.
pub spec fn Controller.has_fired_for(self, action: Play, before: Controller) -> Bool {
  every name, puzzle in @game.design.puzzles {
    before.game.fired.has(name)
      or @is_solved_if(name, before.is_solved_by(name, puzzle, action) or @is_due(puzzle))
  }
}

// Why a player couldn't really do this in the room, or none if they could.
pub spec fn Controller.refusal(self, player: Str, action: Play) -> Refusal? {
  if not @game.is_running { return :not_running }
  match action {
    :knock(sensor, _, _) => @refusal_to_use(:sensor, sensor)
    :turn(turn) => @refusal_to_use(:dial, turn.dial) else @refusal_to_turn(turn)
    :put(object, :at(holder)) => @refusal_to_move(player, object, holder)
    :pick_up(object) | :put(object, _) => @refusal_to_move(player, object, none)
  }
}

spec fn Controller.refusal_to_use(self, kind: Kind, thing: Text) -> Refusal? {
  if not @game.can_reach(thing) { return :not_in_sight(thing) }
  if @game.design.things.get(thing)?.kind == kind { none } else { :no_such(kind.name, thing) }
}

spec fn Controller.refusal_to_turn(self, turn: Turn) -> Refusal? {
  positions = (try @game.design.things.get(turn.dial)).positions
  if positions.has(turn.position) { none } else { :no_position(turn.dial, positions) }
}

spec fn Controller.refusal_to_move(self, player: Str, object: Text, to: Text?) -> Refusal? {
  things = @game.design.things
  places = @game.layout.places
  if not @game.can_reach(object) { return :not_in_sight(object) }
  if to is some(holder) and not @game.can_reach(holder) { return :not_in_sight(holder) }
  if places.get(object) is some(:held(other)) and other != player { return :held_by(other, object) }
  if things.get(object)?.kind != :object { return :no_such("loose object", object) }

  holder = try to
  match things.get(holder)?.kind {
    some(:compartment) => if @game.layout.locked.has(holder) { :locked(holder) } else { none }
    some(:pedestal) => {
      other = try @game.occupant(holder)
      if other == object { none } else { :occupied(holder, other) }
    }
    else => :no_such("compartment or pedestal", holder)
  }
}

// The host gave the puzzle's name, or the name of a prop that belongs to no other puzzle.
pub spec fn stands_for(design: Room, word: Str, puzzle: Str) -> Bool {
  if design.puzzles.has(word) { return word == puzzle }
  design.puzzles.has(puzzle)
    and every name, other in design.puzzles { other.solution.involves(word) == (name == puzzle) }
}

pub spec fn Controller.has_fired_for_host(self, action: Override, before: Controller) -> Bool {
  every name, puzzle in @game.design.puzzles {
    before.game.fired.has(name) or match action {
      :bypass(word) if stands_for(@game.design, word, name) => @game.fired.get(name) == :bypassed
      :move(object, _) => @has_fired_if_due(name, puzzle, object)
      else => @is_solved_if(name, @is_due(puzzle))
    }
  }
}

// If it's due, it's bypassed if the host has just moved one of its own objects, or else solved.
spec fn Controller.has_fired_if_due(self, name: Str, puzzle: Puzzle, moved_by_host: Text?) -> Bool {
  if @is_due(puzzle) and moved_by_host is some(object) and puzzle.solution.involves(object) {
    @game.fired.get(name) == :bypassed
  } else {
    @is_solved_if(name, @is_due(puzzle))
  }
}

pub spec fn Controller.has_fired_any_since(self, before: Controller) -> Bool {
  any name, _ in @game.fired { not before.game.fired.has(name) }
}

// The player put an object somewhere, and everything is still where it was.
pub spec fn Controller.has_moved_nothing(self, action: Play, before: Controller) -> Bool {
  action is :put(_, _) and @game.layout.places == before.game.layout.places
}

pub spec fn Controller.keeps_fired(self, before: Controller) -> Bool {
  every name, cause in before.game.fired { @game.fired.get(name) == cause }
}

// The latches that have changed are exactly those of the puzzles that have just fired.
pub spec fn Controller.has_released_since(self, before: Controller) -> Bool {
  every latch: Text {
    is_released = @game.design.things.get(latch)?.opener is some(opener)
      and @game.fired.has(opener)
      and not before.game.fired.has(opener)
    @game.layout.locked.has(latch) == (before.game.layout.locked.has(latch) and not is_released)
  }
}

pub spec fn Controller.has_locked_only_for(self, action: Override, before: Controller) -> Bool {
  every latch in @game.layout.locked {
    before.game.layout.locked.has(latch)
      or action == :lock(latch)
      or (action is :start and latch == room.exit)
  }
}

// Puzzles may have fired, and nothing else has happened.
spec fn Controller.only_fired_since(self, before: Controller) -> Bool {
  identical(@game.design, before.game.design)
    and identical(@game.layout.places, before.game.layout.places)
    and @game.is_running == before.game.is_running
    and @game.has_power == before.game.has_power
    and identical(@broken, before.broken)
    and @keeps_fired(before)
    and @has_released_since(before)
}
