// A plain model of the rules, for tests. It shares no logic with the code that it checks.
import ./game { Game }
import ./room { Place, Room }

// Follows a thing outward to the floor, and is false if it meets a locked door.
pub fn can_get_at(places: Map<Text, Place>, locked: Set<Text>, thing: Str) -> Bool {
  :at(holder) = places[thing] else return true
  not locked.has(holder) and can_get_at(places, locked, holder)
}

// Solves whatever can be solved until nothing can, and says whether that ends the game.
pub fn can_finish(
  design: Room,
  places: Map<Text, Place>,
  take locked: Set<Text>,
  take done: Set<Text>,
) -> Bool {
  for _ in 0..design.puzzles.size {
    for name, puzzle in design.puzzles {
      has_props = match puzzle.solution {
        :rhythm(rhythm) => can_get_at(places, locked, rhythm.sensor)
        :sequence(turns) => turns.all(turn => can_get_at(places, locked, turn.dial))
        :placement(spots) => spots.all(spot => {
          can_get_at(places, locked, spot.pedestal) and can_get_at(places, locked, spot.object)
        })
      }

      has_clues = puzzle.clues.all(clue => can_get_at(places, locked, clue))
      if has_props
          and has_clues
          and puzzle.after.all(earlier => done.has(earlier))
          and done.add(name) {
        locked.retain(latch => design.things[latch].opener != name)
      }
    }
  }

  done.size == design.puzzles.size and not locked.has("exit")
}

// A lock has to be safe both in this game and for players who'd have to solve everything again.
pub fn may_lock(game: Game, latch: Str) -> Bool {
  places = game.layout.places
  locked = game.layout.locked.union(Set.of([copy latch]))
  game.has_power
    and (game.is_running or latch != "exit")
    and can_get_at(places, game.layout.locked, latch)
    and can_finish(game.design, places, locked, Set())
    and can_finish(game.design, places, locked, Set.of(game.fired.keys()))
}
