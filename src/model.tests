// A plain model of the rules, for tests. It shares no logic with the code that it checks.
import ./controller { Override, Play }
import ./room { Place, Puzzle, Room, Turn }

pub type Step =
  | play(player: Text, action: Play)
  | override(Override)
  | ask_for_exit(player: Text)
  | reconnect(player: Text)

pub data PastTurn {
  turn: Turn,
  ready: List<Text>,            // The puzzles that were ready as it was made.
  used_up_by: List<Text> = [],  // The puzzles with a near miss that it was part of.
}

pub type Miss = not_ready | wrong_order | one_wrong_turn

pub data Model {
  design: Frozen<Room>,
  places: Map<Text, Place> = Map(),
  locked: Set<Text> = Set(),
  dials: Map<Text, Text> = Map(),
  broken: Set<Text> = Set(),
  fired: Set<Text> = Set(),
  turns: List<PastTurn> = [],  // All that were sensed since the game began or the power returned.
  is_running: Bool = false,
  has_power: Bool = true,
}

// The room as it was designed, ready for a game.
pub fn Model.new(design: Frozen<Room>) -> Model {
  var model = Model { design }
  for name, thing in design.things {
    model.places[name] = thing.home
    if thing.kind is :compartment { model.locked.add(name) }
    if thing.kind is :dial { model.dials[name] = thing.positions[0] }
  }

  model
}

// Returns whether the step is allowed. Its names have to be of the right kinds.
pub fn Model.take_step(edit self, step: Step) -> Bool {
  match step {
    :play(player, action) => if not (@is_running and @play(player, action)) { return false }
    :override(action) => if not @override(action) { return false }
    :ask_for_exit(_) => @locked.swap_remove("exit")
    :reconnect(player) => for thing in @places.keys() {
      if @places[thing] == :held(player) { @places[thing] = :floor }
    }
  }

  for _ in 0..@design.puzzles.size { @fire_answered(none) }
  true
}

fn Model.play(edit self, player: Str, action: Play) -> Bool {
  match action {
    :pick_up(object) => return @may_lift(player, object) and @move(object, :held(player))
    :put(object, to) => return @may_lift(player, object) and @move(object, to)
    :knock(sensor, _, _) => if not @can_see(sensor) { return false }
    :turn(turn) => {
      if not @set_dial(turn) { return false }
      ready = @design.puzzles.keys().filter(name => @is_ready(name))
      if @has_power { @turns.push(PastTurn { turn, ready }) }
    }
  }

  @fire_answered(action)
  true
}

fn Model.override(edit self, action: Override) -> Bool {
  match action {
    :start => {
      if self != Model(@design) { return false }
      @is_running = true
      @locked.add("exit")
    }
    :reset => {
      if not @is_running { return false }
      self = Model { ..self, is_running: false, fired: Set(), turns: [] }
      @locked.swap_remove("exit")
    }
    :power(true) => @has_power = true
    :power(false) => self = Model { ..self, has_power: false, locked: Set(), turns: [] }
    :unlock(latch) => @locked.swap_remove(latch)
    :lock(latch) => if @may_lock(latch) { @locked.add(latch) } else { return false }
    :move(object, to) => return @move(object, to)
    :set_dial(turn) => return @set_dial(turn)
    :break_prop(prop) => @broken.add(prop)
    :repair(prop) => @broken.swap_remove(prop)
    :bypass(name) => if @is_running and not @fired.has(name) { @fire(name) } else { return false }
  }

  true
}

// ## Things

pub fn Model.can_see(self, thing: Str) -> Bool { can_get_at(@places, @locked, thing) }

fn Model.may_lift(self, player: Str, object: Str) -> Bool {
  if @places[object] is :held(holder) { holder == player } else { true }
}

fn Model.move(edit self, object: Str, to: Place) -> Bool {
  var places = @places
  places[object] = to
  is_crowded = to is :at(holder)
    and @design.things[holder].kind is :pedestal
    and places.count((_, place) => place == to) > 1
  if is_crowded or not @can_see(object) or not can_get_at(places, @locked, object) { return false }
  @places = places
  true
}

fn Model.set_dial(edit self, turn: Turn) -> Bool {
  if not @can_see(turn.dial) { return false }
  @dials[turn.dial] = turn.position
  true
}

// ## Puzzles

pub fn Model.is_ready(self, name: Str) -> Bool {
  puzzle = @design.puzzles[name]
  is_broken = match puzzle.solution {
    :rhythm(rhythm) => @broken.has(rhythm.sensor)
    :sequence(sequence) => sequence.any(turn => @broken.has(turn.dial))
    :placement(spots) => spots.any(spot => @broken.has(spot.pedestal))
  }

  @is_running and @has_power and not is_broken and puzzle.after.all(other => @fired.has(other))
}

pub fn Model.available(self) -> List<Text> {
  @design.puzzles.keys().filter(name => {
    needs = @design.puzzles[name].needs()
    not @fired.has(name) and @is_ready(name) and needs.all(thing => @can_see(thing))
  })
}

fn Model.fire_answered(edit self, action: Play?) {
  answered = @design.puzzles.keys().filter(name => {
    not @fired.has(name) and @is_ready(name) and @is_answered(name, action)
  })

  for name in answered { @fire(name) }
}

// Random rhythms have gaps of one beat or two, so only an exact match is within the tolerance.
fn Model.is_answered(self, name: Str, action: Play?) -> Bool {
  match @design.puzzles[name].solution {
    :rhythm(rhythm) => action == :knock(rhythm.sensor, rhythm.gaps, [])
    :sequence(sequence) => {
      dials = sequence.map(turn => turn.dial)
      if not (action is some(:turn(turn)) and dials.has(turn.dial)) { return false }
      latest = copy @turns.filter(past => dials.has(past.turn.dial)).last_items(sequence.size)
      latest.map(past => past.turn) == sequence and latest.all(past => past.ready.has(name))
    }
    :placement(spots) => spots.all(spot => @places[spot.object] == :at(spot.pedestal))
  }
}

fn Model.fire(edit self, name: Str) {
  @fired.add(name)
  @locked.retain(latch => @design.things[latch].opener != name)
}

// ## Near misses

// Returns the near misses of sequences that end with the latest turn, and uses up their turns.
pub fn Model.take_misses(edit self) -> List<(Text, Miss)> {
  var misses = List<(Text, Miss)>()
  for name, puzzle in @design.puzzles {
    :sequence(sequence) = puzzle.solution else continue
    own = List
      .filled_by(@turns.size, at => at)
      .filter(at => sequence.any(step => step.dial == @turns[at].turn.dial))
    if @fired.has(name) or own.size < sequence.size or not own.has(@turns.size - 1) { continue }

    latest = own.last_items(sequence.size)
    miss = kind_of_miss(sequence, latest.map(at => @turns[at].turn)) else continue
    if miss is not :not_ready and latest.any(at => @turns[at].used_up_by.has(name)) { continue }
    for at in latest { @turns[at].used_up_by.push(name) }
    misses.push((name, miss))
  }

  misses
}

fn kind_of_miss(sequence: [Turn], made: [Turn]) -> Miss? {
  if made == sequence { return :not_ready }
  if made.all(turn => made.count(each => each == turn) == sequence.count(each => each == turn)) {
    return :wrong_order
  }

  slips = List.filled_by(made.size, at => at).count(at => made[at] != sequence[at])
  if slips == 1 and made.size >= 3 { :one_wrong_turn } else { none }
}

// ## Locks

// A lock has to be safe both in this game and for players who'd have to solve everything again.
fn Model.may_lock(self, latch: Str) -> Bool {
  locked = @locked.union(Set.of([copy latch]))
  @has_power
    and (@is_running or latch != "exit")
    and @can_see(latch)
    and can_finish(@design, @places, locked, Set())
    and can_finish(@design, @places, locked, @fired)
}

// Follows a thing outward to the floor, and is false if it meets a locked door.
pub fn can_get_at(places: Map<Text, Place>, locked: Set<Text>, thing: Str) -> Bool {
  :at(holder) = places[thing] else return true
  not locked.has(holder) and can_get_at(places, locked, holder)
}

// Solves whatever can be solved until nothing can, and says whether that ends the game.
pub fn can_finish(
  design: Room,
  places: Map<Text, Place>,
  take locked: Set<Text>,
  take done: Set<Text>,
) -> Bool {
  for _ in 0..design.puzzles.size {
    for name, puzzle in design.puzzles {
      has_props = match puzzle.solution {
        :rhythm(rhythm) => can_get_at(places, locked, rhythm.sensor)
        :sequence(turns) => turns.all(turn => can_get_at(places, locked, turn.dial))
        :placement(spots) => spots.all(spot => {
          can_get_at(places, locked, spot.pedestal) and can_get_at(places, locked, spot.object)
        })
      }

      has_clues = puzzle.clues.all(clue => can_get_at(places, locked, clue))
      if has_props
          and has_clues
          and puzzle.after.all(earlier => done.has(earlier))
          and done.add(name) {
        locked.retain(latch => design.things[latch].opener != name)
      }
    }
  }

  done.size == design.puzzles.size and not locked.has("exit")
}
