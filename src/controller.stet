// Carries out what the players and the host do to the props.
//
// Four words say how close a puzzle is to firing:
// - *Ready*: a game is running with power, its `after` puzzles have fired, and none of its props is
//   broken. It may have fired already.
// - *Armed*: it's ready and has yet to fire, so a right answer would fire it.
// - *Due*: it's a placement that's ready, with each object on its pedestal. If it's also armed, it
//   fires without waiting for a player.
// - *Available*: it's armed, and none of its props, objects and clues is locked away. Hints and
//   reports go by this, but firing doesn't, since players may guess an answer without its clue.
part firing

import ./attempt { Attempt }
import ./checklist
import ./game { Cause, Game }
import ./obstacle { Obstacle }
import ./progress { Progress }
import ./recognition { Verdict }
import ./refusal { Refusal }
import ./room { Kind, Place, Puzzle, Room, Turn }

// What a player can do.
pub type Play =
  | pick_up(object: Text)
  | put(object: Text, to: Place)
  | turn(Turn)
  // For live taps, `unfired` has the puzzles that had yet to fire at the first knock. A typed
  // rhythm takes no time, and lists none.
  | knock(sensor: Text, gaps: List<Size>, unfired: List<Text>)

// What a host can do.
pub type Override =
  | start
  | reset
  | power(is_on: Bool)
  | unlock(latch: Text)
  | lock(latch: Text)
  | move(object: Text, to: Place)
  | set_dial(Turn)
  | break_prop(prop: Text)
  | repair(prop: Text)
  | bypass(puzzle_or_prop: Text)

// An attempt that came close, or was right and still didn't fire its puzzle.
pub data NearMiss { puzzle: Text, detail: Text }

// The puzzles that a player's action solves, and those that it nearly does.
data Findings { solved: List<Text>, misses: List<NearMiss> }

pub type Controller {
  pub readonly game: Game,
  pub readonly dials: Map<Text, Text>,
  pub readonly broken: Set<Text> = Set(),
  attempts: Map<Text, Attempt> = Map(),  // For each sequence puzzle.
  era: Int = 0,                          // Goes up whenever half-entered answers are forgotten.
}

pub fn Controller.new(take game: Game) -> Controller {
  var dials = Map<Text, Text>()
  for name, thing in game.design.things {
    if thing.kind is :dial { dials[name] = thing.positions[0] }
  }

  Controller { game, dials }
}

pub fn Controller.open_exit(edit self) {
  claim never panics
  claim @has_same_turns_as(old self)
  claim every latch: Text {
    @game.layout.locked.has(latch) == (latch != room.exit and (old @game.layout.locked).has(latch))
  }

  @game.open_exit()
}

// ## Players

pub fn Controller.play(edit self, player: Str, action: Play) -> List<NearMiss> {
  // A right answer fires its puzzle, and nothing else that a player does fires any.
  claim if succeeds { @has_fired_for(action, old self) }
  claim if succeeds { @has_released_since(old self) }
  claim if succeeds { @has_remembered(action, old self) }
  claim @keeps_fired(old self)
  claim if (old self).refusal(player, action) is some(reason) {
    fails given and given == reason
  } else {
    succeeds
  }

  claim if fails { identical(self, old self) }

  // Solving one puzzle is never held against another, and nor is leaving things as they are.
  claim if succeeds and @has_fired_any_since(old self) { result.is_empty() }
  claim if succeeds and @has_moved_nothing(action, old self) { result.is_empty() }

  @game.check_running()
  is_already_there = action is :put(object, to) and @game.layout.places.get(object) == to
  match action {
    :pick_up(object) => @handle(player, object, :held(player))
    :put(object, to) => @handle(player, object, to)
    :turn(turn) => {
      @check_in_sight(turn.dial)
      @set_dial(turn)
    }
    :knock(sensor, _, _) => @check_can_knock(sensor)
  }

  if not @game.has_power { return [] }
  findings = @sense(action)
  has_fired = @fire_solved(findings.solved)

  // Only a try can be a near miss. An action that fires a puzzle wasn't a try at any other, and
  // putting an object where it already is tries nothing.
  if has_fired or is_already_there { [] } else { findings.misses }
}

// Something that's locked away gets the same answer as something that doesn't exist.
pub fn Controller.check_in_sight(self, thing: Str) {
  if not @game.is_in_reach(thing) { fail Refusal.not_in_sight(thing) }
}

pub fn Controller.check_can_knock(self, sensor: Str) {
  @game.check_running()
  @check_in_sight(sensor)
  @check_kind(:sensor, sensor)
}

// The era in which a knock would be sensed, or none if it wouldn't be. Live taps make a rhythm only
// while this stays the same.
pub fn Controller.sensing_era(self, sensor: Str) -> Int? {
  is_live = @game.is_running and @game.has_power and not @broken.has(sensor)
  if is_live and @game.is_in_reach(sensor) { @era } else { none }
}

pub fn Controller.check_still_sensing(self, sensor: Str, era: Int?) {
  @check_can_knock(sensor)
  if @sensing_era(sensor) != era { fail Refusal.interrupted }
}

fn Controller.handle(edit self, player: Str, object: Str, to: Place) {
  @check_in_sight(object)
  if to is :at(holder) { @check_in_sight(holder) }
  if @game.layout.places[object] is :held(holder) and holder != player {
    fail Refusal.held_by(holder, object)
  }

  @game.move(object, to)
}

// Nobody carries an object out of the room. Returns those that the player had.
pub fn Controller.drop_all(edit self, player: Str) -> List<Text> {
  claim every _, place in @game.layout.places { place != :held(player) }
  claim @has_same_turns_as(old self)

  objects = @game.things_at(:held(player))
  for at, object in objects {
    invariant every thing, place in @game.layout.places {
      place != :held(player) or objects[at..].has(thing)
    }

    @game.move(object, :floor) catch _ { panic("hands and the floor are always in reach") }
  }

  objects
}

// ## The host

pub fn Controller.override(edit self, action: Override) {
  // A bypass fires its puzzle. Any other fires only if it's a placement that has become due.
  // That's bypassed if the host has just moved one of its objects, and otherwise solved.
  claim if succeeds { @has_fired_for_host(action, old self) }
  claim if succeeds and action is :bypass(_) { @has_released_since(old self) }
  claim action is :reset or @keeps_fired(old self)
  claim if fails { identical(@game.fired, old @game.fired) }

  // A power cut is never refused, and nothing is locked but what the host asked for.
  claim if action is :power(is_on) { succeeds and @game.has_power == is_on }
  claim @has_locked_only_for(action, old self)

  // The host enters no turns, and those that the players entered don't outlast the game or the
  // power.
  claim if succeeds and action is :reset | :power(false) {
    @attempts.is_empty()
  } else {
    identical(@attempts, old @attempts)
  }

  // In a game, no broken prop, power cut or earlier puzzle gets a bypass refused.
  claim if action is :bypass(word) and old @game.is_running {
    every name, _ in @game.design.puzzles {
      if stands_for(@game.design, word, name) and not (old @game.fired).has(name) { succeeds }
    }
  }

  match action {
    :start => {
      if not @game.is_running and not checklist.steps(self).is_empty() { fail Refusal.not_reset }
      @game.start()
    }
    :reset => {
      @game.check_running()
      @game.reset()
      @forget_attempts()
    }
    :power(is_on) => {
      @game.set_power(is_on)
      if not is_on { @forget_attempts() }
    }
    :unlock(latch) => @game.unlock(latch)
    :lock(latch) => @game.lock(latch)
    :move(object, to) => @game.move(object, to)
    :set_dial(turn) => @set_dial(turn)
    :break_prop(prop) => {
      @check_breakable(prop)
      @broken.add(prop)
    }
    :repair(prop) => {
      @check_breakable(prop)
      @broken.swap_remove(prop)
    }
    :bypass(name) => @game.fire(@puzzle_to_bypass(name), :bypassed)
  }

  _ = @fire_placements(moved_by_host: if action is :move(object, _) { object } else { none })
}

fn Controller.forget_attempts(edit self) {
  @attempts.clear()
  @era += 1
}

// A prop stands for its puzzle only if it has no other, even one that has fired. Otherwise sending
// the same bypass twice could give away two puzzles.
fn Controller.puzzle_to_bypass(self, name: Str) -> Text {
  claim every puzzle, _ in @game.design.puzzles {
    stands_for(@game.design, name, puzzle) == (succeeds and result == puzzle)
  }

  if @game.design.puzzles.has(name) { return name }
  match @game.design.puzzles_using(name) {
    [] => name
    [puzzle] => puzzle
    puzzles => fail Refusal.shared_prop(name, puzzles)
  }
}

// ## Props

fn Controller.check_kind(self, kind: Kind, name: Str) {
  if not @game.design.has(kind, name) { fail Refusal.no_such(kind.name, name) }
}

fn Controller.check_breakable(self, name: Str) {
  if @game.design.things.get(name)?.kind is not some(:sensor | :dial | :pedestal) {
    fail Refusal.no_such("sensor, dial or pedestal", name)
  }
}

fn Controller.set_dial(edit self, turn: Turn) {
  @check_kind(:dial, turn.dial)
  @game.check_reach(@game.layout.places[turn.dial])
  positions = @game.design.things[turn.dial].positions
  if not positions.has(turn.position) { fail Refusal.no_position(turn.dial, positions) }
  @dials[turn.dial] = turn.position
}

// ## Puzzles

// Judges the action for every puzzle. None fires yet, so that one knock can't also solve the
// puzzle that it arms.
fn Controller.sense(edit self, action: Play) -> Findings {
  proved require @game.is_running and @game.has_power
  claim @has_remembered(action, old self)
  claim every name, puzzle in @game.design.puzzles {
    if result.solved.has(name) {
      @is_due(puzzle) or (old self).is_solved_by(name, puzzle, action)
    } else {
      @game.fired.has(name) or not (old self).is_solved_by(name, puzzle, action)
    }
  }

  if action is :turn(turn) { @remember(turn) }

  var solved = List<Text>(), misses = List<NearMiss>()
  for name, _ in @game.design.puzzles {
    invariant every other, puzzle in @game.design.puzzles {
      if solved.has(other) {
        @is_due(puzzle) or (old self).is_solved_by(other, puzzle, action)
      }
    }

    invariant every other, puzzle in @game.design.puzzles {
      if (old self).is_solved_by(other, puzzle, action) {
        _rest.has(other) or @game.fired.has(other) or solved.has(other)
      }
    }

    if @game.fired.has(name) { continue }
    match @judge(name, action) {
      :right => match @objection(name, action) {
        none => solved.push(name)
        some(reason) => misses.push(NearMiss { puzzle: name, detail: "right, but {reason}" })
      }
      :near(detail) => misses.push(NearMiss { puzzle: name, detail })
      :wrong => {}
    }
  }

  @use_up_turns(misses)
  Findings { solved, misses }
}

// Also fires the placements that are then due. Returns whether any puzzle fired.
fn Controller.fire_solved(edit self, solved: [Text]) -> Bool {
  claim @only_fired_since(old self)
  claim result == @has_fired_any_since(old self)
  claim every name, puzzle in @game.design.puzzles {
    (old @game.fired).has(name) or @is_solved_if(name, solved.has(name) or @is_due(puzzle))
  }

  for at, name in solved {
    invariant @only_fired_since(old self)
    invariant every other in solved[..at] {
      @game.fired.get(other) == :solved and not (old @game.fired).has(other)
    }

    invariant every other, _ in @game.fired { (old @game.fired).has(other) or solved.has(other) }

    @fire_armed(name, :solved)
  }

  has_fired_a_placement = @fire_placements(moved_by_host: none)
  has_fired_a_placement or not solved.is_empty()
}

// Even a near miss that `play` goes on to leave out uses up its turns, or the next turn would make
// another of them.
fn Controller.use_up_turns(edit self, misses: [NearMiss]) {
  // A near miss changes nothing that decides whether a sequence fires.
  claim @has_same_turns_as(old self)

  for miss in misses {
    invariant @has_same_turns_as(old self)

    if edit @attempts.get(miss.puzzle) is some(entered) { entered.use_up_turns() }
  }
}

fn Controller.remember(edit self, turn: Turn) {
  proved require @game.is_running and @game.has_power
  claim @has_remembered(:turn(turn), old self)

  for name, puzzle in @game.design.puzzles {
    invariant every other, each in @game.design.puzzles {
      if _rest.has(other) {
        @attempts.get(other) == (old @attempts).get(other)
      } else {
        @has_remembered_for(other, each, :turn(turn), old self)
      }
    }

    :sequence(sequence) = puzzle.solution else continue
    if not uses_dial(sequence, turn.dial) { continue }
    met = @obstacle(name)
    @attempts.get_or_insert(name, Attempt()).add(turn, met, sequence.size)
  }
}

fn uses_dial(sequence: [Turn], dial: Str) -> Bool { sequence.any(turn => turn.dial == dial) }

// An action that doesn't touch the puzzle's props is wrong.
fn Controller.judge(self, name: Str, action: Play) -> Verdict {
  claim match @game.design.puzzles[name].solution {
    :rhythm(rhythm) => (result is :right) == is_knocked(rhythm, action)
    :sequence(sequence) => (result is :right)
      == (action is :turn(turn)
        and @game.design.puzzles[name].solution.involves(turn.dial)
        and recognition.ends_in(@turns_so_far(name), sequence))
    :placement(spots) => result is not :right or recognition.is_laid_out(spots, @game.layout.places)
  }

  match (@game.design.puzzles[name].solution, action) {
    (:rhythm(rhythm), :knock(sensor, gaps, _)) if sensor == rhythm.sensor => {
      recognition.judge_knocks(rhythm, gaps)
    }
    (:sequence(sequence), :turn(turn)) if uses_dial(sequence, turn.dial) => {
      verdict = recognition.judge_turns(sequence, @attempts[name].turns)

      // The end of one try and the start of the next aren't a try that anyone made.
      if verdict is :near(_) and @attempts[name].has_used_up_turns() { :wrong } else { verdict }
    }
    (:placement(spots), :put(_, :at(holder))) if spots.any(spot => spot.pedestal == holder) => {
      recognition.judge_placement(spots, @game.layout.places)
    }
    else => :wrong
  }
}

// Objects stay where they're put, so a placement that's already right fires as soon as it's armed.
// Returns whether any did.
fn Controller.fire_placements(edit self, moved_by_host: Text?) -> Bool {
  claim @only_fired_since(old self)
  claim result == @has_fired_any_since(old self)
  claim every name, puzzle in @game.design.puzzles {
    (old @game.fired).has(name) or @has_fired_if_due(name, puzzle, moved_by_host)
  }

  var has_fired = false
  while @game.design.puzzles.keys().first_where(name => @is_armed(name) and @is_placed(name))
      is some(name) {
    invariant has_fired == @has_fired_any_since(old self)
    invariant @only_fired_since(old self)
    invariant every other, puzzle in @game.design.puzzles {
      if @game.fired.has(other) and not (old @game.fired).has(other) {
        @has_fired_if_due(other, puzzle, moved_by_host)
      }
    }

    is_by_host =
      moved_by_host is some(object) and @game.design.puzzles[name].solution.needs().has(object)
    @fire_armed(name, if is_by_host { :bypassed } else { :solved })
    has_fired = true
  }

  has_fired
}

fn Controller.is_placed(self, name: Str) -> Bool {
  @game.design.puzzles[name].solution is :placement(spots)
    and recognition.judge_placement(spots, @game.layout.places) is :right
}

fn Controller.is_armed(self, name: Str) -> Bool {
  not @game.fired.has(name) and @obstacle(name) is none
}

// Says what would keep a puzzle from firing even if the players got it right.
pub fn Controller.obstacle(self, name: Str) -> Obstacle? {
  claim (result is none) == @is_ready(@game.design.puzzles[name])

  puzzle = @game.design.puzzles[name]
  if not @game.is_running { return :not_running }
  if not @game.has_power { return :no_power }
  if puzzle.solution.needs().first_where(thing => @broken.has(thing)) is some(prop) {
    return :broken(prop)
  }

  :waits_for(try puzzle.after.first_where(other => not @game.fired.has(other)))
}

pub fn Controller.progress(self, name: Str) -> Progress {
  claim (result is :available) == @is_available(name)

  if @game.fired.get(name) is some(cause) { return :fired(cause) }
  if @obstacle(name) is some(present) { return :held_up(present) }
  needs = @game.design.puzzles[name].needs()
  :locked_away(needs.first_where(thing => not @game.is_in_reach(thing)) else return :available)
}

// Says why a right answer that ends with this action doesn't count. Its puzzle has to have been
// ready for all of it.
fn Controller.objection(self, name: Str, action: Play) -> Text? {
  if @obstacle(name) is some(present) { return present.explanation() }

  puzzle = @game.design.puzzles[name]
  past: Obstacle = match (puzzle.solution, action) {
    (:sequence(sequence), _) => try @attempts[name].obstacle_within(sequence.size)
    (:rhythm(_), :knock(_, _, unfired)) =>
      :waits_for(try puzzle.after.first_where(other => unfired.has(other)))
    else => return none
  }

  past.past_explanation()
}

fn Controller.fire_armed(edit self, name: Str, cause: Cause) {
  claim @only_fired_since(old self) and @game.fired.get(name) == cause
  claim every other, _ in @game.fired { other == name or (old @game.fired).has(other) }

  @game.fire(name, cause) catch _ { panic("an armed puzzle can fire") }
}
