// The latches, the loose objects and the puzzles that have fired. Other modules can change them
// only through these methods, which keep the players from being stranded.
part nesting

import ./refusal { Refusal }
import ./room { Flaw, Place, Room, exit }
import ./route { Layout, Route }

pub type Cause = solved | bypassed

pub type Game {
  pub readonly design: Frozen<Room>,
  pub readonly layout: Layout,
  route: Route,  // The evidence for the claims below that the room can be finished.
  pub readonly fired: Map<Text, Cause> = Map(),
  pub readonly is_running: Bool = false,  // Between games, the host sets the room up.
  pub readonly has_power: Bool = true,
}
  // **The exit.** Nothing is locked without power, and nobody is shut in between games.
  claim @has_power or @layout.locked.is_empty()
  claim @is_running or not @layout.locked.has(exit)
  // **Places.** Each thing has one place, and only loose objects leave their homes. So the barriers
  // that were worked out from the design stay true. No two things share a pedestal.
  claim @design.is_well_nested()
  claim every name, _ in @layout.places { @design.things.has(name) }
  claim every name, thing in @design.things {
    @layout.places.get(name) is some(place)
      and @design.is_place(place)
      and (thing.kind is :object or place == thing.home)
  }
  claim every latch in @layout.locked {
    @design.things.get(latch)?.kind is some(:compartment | :exit)
  }
  claim every name, place in @layout.places {
    every other, other_place in @layout.places {
      if @design.is_pedestal(place) and other_place == place { other == name }
    }
  }
  claim every method except [move] { identical(@layout.places, old @layout.places) }
  claim every method { identical(@design, old @design) }
  // **Relocking.** There's an order in which every puzzle could be solved, so no latch shuts away
  // what's needed to open it. A latch whose puzzle is spent shuts away nothing that's still needed.
  claim @route.is_complete(@design) and @route.is_walkable(@design, @layout)
  claim every latch in @layout.locked {
    if @design.things.get(latch)?.opener is some(opener) and @fired.has(opener) {
      can_stay_shut(@design, @layout, @fired, latch)
    }
  }
  // **Once per game.** Until the game is reset, a puzzle that has fired stays fired.
  claim @is_running or @fired.is_empty()
  claim every method except [reset] {
    every name, cause in old @fired { @fired.get(name) == cause }
  }
  claim every method except [fire] {
    every name, _ in @fired { (old @fired).has(name) }
  }

// Returns the room as it was designed, with the exit open and no game running.
pub fn Game.new(take design: Room) -> Game fails Flaw {
  proved require design.is_well_nested() and design.has_no_shared_pedestal()
  claim if succeeds {
    identical(result.design.things, old design.things)
      and identical(result.design.puzzles, old design.puzzles)
  }

  claim if succeeds {
    every name, thing in result.design.things { result.layout.places.get(name) == thing.home }
  }

  var layout = Layout { places: Map(), locked: Set() }
  for name, thing in design.things {
    invariant every done, place in layout.places { design.things.get(done)?.home == place }

    layout.places[name] = thing.home
    if thing.kind is :compartment { layout.locked.add(name) }
  }

  found = route.find(design, layout)
  if found.unsolvable(design).first() is some(name) {
    fail Flaw { name, problem: "it can never be solved, as puzzles and locks wait for each other" }
  }

  Game { design: Frozen.of(design), layout, route: found }
}

// ## Games

pub fn Game.start(edit self) {
  if @is_running { fail Refusal.already_running }
  @check_power()
  @is_running = true
  @lock(exit)
}

// Ends the game, so that every puzzle can fire again in the next one.
pub fn Game.reset(edit self) {
  claim not @is_running and @fired.is_empty()

  @open_exit()
  @is_running = false
  @fired.clear()
}

// Releases the puzzle's latches.
pub fn Game.fire(edit self, puzzle: Str, cause: Cause) {
  // The cause makes no difference. A second firing is refused, and does nothing.
  claim succeeds
    == (old @is_running and @design.puzzles.has(puzzle) and not (old @fired).has(puzzle))
  claim if fails { identical(self, old self) }
  claim if succeeds { @fired.get(puzzle) == cause }
  claim every other, _ in @fired { other == puzzle or (old @fired).has(other) }
  claim if succeeds {
    every latch: Text {
      @layout.locked.has(latch)
        == ((old @layout.locked).has(latch) and not @design.is_opened_by(latch, puzzle))
    }
  }

  @check_running()
  if not @design.puzzles.has(puzzle) { fail Refusal.no_such("puzzle", puzzle) }
  if @fired.has(puzzle) { fail Refusal.already_fired(puzzle) }
  @fired[puzzle] = cause
  @layout.locked.retain(latch => @design.opener(latch) != puzzle)
}

pub fn Game.unfired(self) -> List<Text> {
  @design.puzzles.keys().filter(name => not @fired.has(name))
}

pub fn Game.check_running(self) {
  if not @is_running { fail Refusal.not_running }
}

// ## Latches

pub fn Game.is_locked(self, latch: Str) -> Bool { @layout.locked.has(latch) }

pub fn Game.open_exit(edit self) {
  claim never panics
  claim not @layout.locked.has(exit)

  @layout.locked.swap_remove(exit)
}

// A magnet holds only while it has power. When that returns, the doors have already swung open.
pub fn Game.set_power(edit self, is_on: Bool) {
  claim never panics
  claim @has_power == is_on

  if not is_on { @layout.locked.clear() }
  @has_power = is_on
}

pub fn Game.unlock(edit self, latch: Str) {
  @check_latch(latch)
  @layout.locked.swap_remove(latch)
}

pub fn Game.lock(edit self, latch: Str) {
  @check_latch(latch)
  @check_power()
  if latch == exit { @check_running() }
  @check_reach(@layout.places[latch])  // Someone has to push it shut.

  var layout = @layout
  layout.locked.add(latch)
  found = route.find(@design, layout)
  if not found.unsolvable(@design).is_empty() {
    fail Refusal.needed_to_open(latch, route.needed_to_open(@design, layout, latch))
  }

  if @fired.has(@design.opener(latch)) { @check_can_stay_shut(layout, latch) }
  @layout = layout
  @route = found
}

// A puzzle fires only once, so the players have no way to open this latch again.
fn Game.check_can_stay_shut(self, layout: Layout, latch: Str) {
  claim if succeeds { can_stay_shut(@design, layout, @fired, latch) }

  if latch == exit { fail Refusal.already_won }
  for name, _ in @design.puzzles {
    if @fired.has(name) { continue }
    if route.needs_behind(@design, layout, name, latch).first() is some(thing) {
      fail Refusal.still_needed(latch, thing, name)
    }
  }
}

fn Game.check_latch(self, name: Str) {
  if not (@design.things.get(name)?.kind.has_latch() else false) {
    fail Refusal.no_such("latch", name)
  }
}

fn Game.check_power(self) {
  if not @has_power { fail Refusal.no_power }
}

// ## Objects

pub fn Game.things_at(self, place: Place) -> List<Text> {
  claim every thing: Text { result.has(thing) == (@layout.places.get(thing) == place) }

  @layout.places.filter_map((name, other) => if other == place { copy name } else { none })
}

pub spec fn Game.occupant(self, pedestal: Text) -> Text? {
  claim if result is some(thing) { @layout.places.get(thing) == :at(pedestal) }
  claim if @design.is_pedestal(:at(pedestal)) {
    every thing, place in @layout.places {
      if place == :at(pedestal) { result == thing }
    }
  }

  @layout.places.keys().first_where(thing => @layout.places.get(thing) == :at(pedestal))
}

pub fn Game.move(edit self, object: Str, to: Place) {
  // Only this object moves, and never through a locked door.
  claim if fails { identical(self, old self) }
  claim if succeeds { @layout.places.get(object) == to }
  claim every other: Text {
    other == object or @layout.places.get(other) == (old @layout.places).get(other)
  }

  claim if succeeds {
    every latch in @layout.locked {
      not @design.is_behind(to, latch) and not (old @layout).shuts_away(@design, latch, object)
    }
  }

  claim if succeeds { is_free(old @layout, object) and is_free(@layout, object) } by {
    reach_is_true(old self, object)
    reach_is_true(self, object)
  }

  if not @design.has(:object, object) { fail Refusal.no_such("loose object", object) }
  if to is :at(holder) and not @design.has(:compartment, holder) {
    if not @design.has(:pedestal, holder) {
      fail Refusal.no_such("compartment or pedestal", holder)
    }

    if @things_at(to).first_where(other => other != object) is some(other) {
      fail Refusal.occupied(holder, other)
    }
  }

  @check_reach(@layout.places[object])
  @check_reach(to)
  @layout.places[object] = to
}

pub fn Game.is_in_reach(self, thing: Str) -> Bool {
  claim result == @can_reach(thing)

  // Each action asks this about every puzzle's needs, so it mustn't copy the barriers.
  place = @layout.places.get(thing) else return false
  :at(holder) = place else return true
  not @design.things[holder].barriers.any(latch => @is_locked(latch))
}

pub spec fn Game.can_reach(self, thing: Str) -> Bool {
  @design.things.has(thing)
    and every latch in @layout.locked { not @layout.shuts_away(@design, latch, thing) }
}

pub fn Game.things_in_reach(self) -> List<Text> {
  claim result == @reachable()

  @layout.places.keys().filter(thing => @is_in_reach(thing))
}

pub spec fn Game.reachable(self) -> [Text] {
  claim every thing: Text { result.has(thing) == @can_reach(thing) }

  @layout.places.keys().filter(thing => @can_reach(thing))
}

pub fn Game.check_reach(self, place: Place) {
  if @design.barriers(place).first_where(latch => @is_locked(latch)) is some(latch) {
    fail Refusal.locked(latch)
  }
}

// ## Nobody is stranded

spec fn can_stay_shut(design: Room, layout: Layout, fired: Map<Text, Cause>, latch: Str) -> Bool {
  latch != exit and every name, puzzle in design.puzzles {
    fired.has(name) or not layout.holds_up(design, latch, puzzle)
  }
}

spec fn Game.can_solve_now(self, name: Str) -> Bool {
  @design.puzzles.get(name) is some(puzzle)
    and not @fired.has(name)
    and every earlier in puzzle.after { @fired.has(earlier) }
    and every latch in @layout.locked { not @layout.holds_up(@design, latch, puzzle) }
    and every thing: Text {
      if puzzle.relies_on(thing) { is_free(@layout, thing) }
    }
}

pub proof fn nothing_is_locked_in_with_its_key(game: Game, latch: Text, name: Text, thing: Text) {
  require game.design.is_opened_by(latch, name)
  require game.design.puzzles.get(name) is some(puzzle) and puzzle.relies_on(thing)
  claim not game.layout.shuts_away(game.design, latch, thing)
  claim not is_locked_in(game.layout, thing, latch)

  barriers_are_true(game, thing, latch)
}

// As long as any puzzle is left, the players have all that they need for one of them.
pub proof fn there_is_always_a_next_puzzle(game: Game, left: Text) {
  require game.design.puzzles.has(left) and not game.fired.has(left)
  claim any name, _ in game.design.puzzles { game.can_solve_now(name) }

  // The first one on the route that hasn't fired has nothing left to wait for.
  unfired = game.design.puzzles.keys().filter(name => not game.fired.has(name))
  first = unfired.min_by(name => game.route.ranks.get(name) else 0) else left

  is_next(game, first)
}

proof fn is_next(game: Game, first: Text) {
  require game.design.puzzles.has(first) and not game.fired.has(first)
  require every name, _ in game.design.puzzles {
    if game.route.precedes(name, first) { game.fired.has(name) }
  }

  claim game.can_solve_now(first)

  prove every thing: Text {
    game.can_reach(thing) == (game.design.things.has(thing) and is_free(game.layout, thing))
  } by {
    reach_is_true(game, thing)
  }
}
