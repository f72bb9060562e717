// The code and the game's claims ask `Thing.barriers` what a lock shuts away. These proofs show
// that it gives the same answers as following each thing outward, from holder to holder.
part of game

spec fn is_within(places: Map<Text, Place>, thing: Str, box: Str, steps: Int) -> Bool {
  steps > 0
    and places.get(thing) is some(:at(holder))
    and (holder == box or is_within(places, holder, box, steps - 1))
}

// It uses only where things stand now, and what's locked.
pub spec fn is_locked_in(layout: Layout, thing: Str, latch: Str) -> Bool {
  layout.locked.has(latch) and any steps: Int { is_within(layout.places, thing, latch, steps) }
}

pub spec fn is_free(layout: Layout, thing: Str) -> Bool {
  every latch in layout.locked { not is_locked_in(layout, thing, latch) }
}

pub proof fn barriers_are_true(game: Game, thing: Str, latch: Str) {
  claim game.layout.shuts_away(game.design, latch, thing) == is_locked_in(game.layout, thing, latch)

  if game.layout.shuts_away(game.design, latch, thing) {
    each_barrier_is_a_holder(game, thing, latch, depth(game, thing))
  } else if game.layout.locked.has(latch) {
    prove every steps: Int { not is_within(game.layout.places, thing, latch, steps) } by {
      each_holder_is_a_barrier(game, thing, latch, steps)
    }
  }
}

pub proof fn reach_is_true(game: Game, thing: Str) {
  claim game.can_reach(thing) == (game.design.things.has(thing) and is_free(game.layout, thing))

  prove every latch: Text {
    game.layout.shuts_away(game.design, latch, thing) == is_locked_in(game.layout, thing, latch)
  } by {
    barriers_are_true(game, thing, latch)
  }
}

proof fn each_holder_is_a_barrier(game: Game, thing: Str, latch: Str, steps: Int) {
  require game.layout.locked.has(latch)
  claim if is_within(game.layout.places, thing, latch, steps) {
    game.layout.shuts_away(game.design, latch, thing)
  }

  if steps > 0 and game.layout.places.get(thing) is some(:at(holder)) {
    each_holder_is_a_barrier(game, holder, latch, steps - 1)
  }
}

proof fn each_barrier_is_a_holder(game: Game, thing: Str, latch: Str, steps: Int) {
  require game.layout.shuts_away(game.design, latch, thing) and steps >= depth(game, thing)
  claim is_within(game.layout.places, thing, latch, steps)

  if steps > 0 and game.layout.places.get(thing) is some(:at(holder)) and holder != latch {
    each_barrier_is_a_holder(game, holder, latch, steps - 1)
  }
}

// The number of compartments and pedestals between a thing and the floor.
spec fn depth(game: Game, thing: Str) -> Int {
  some(:at(name)) = game.layout.places.get(thing) else return 0
  holder = game.design.things.get(name) else return 0
  holder.barriers.size + if holder.kind is :pedestal { 1 } else { 0 }
}
