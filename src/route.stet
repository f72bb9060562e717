// Looks for a route through the room: an order in which players could solve all its puzzles from
// scratch, given where things are and what's locked.
import ./room { Place, Puzzle, Room }

// What the players are up against. Props have places too, though they never move.
pub data Layout { places: Map<Text, Place>, locked: Set<Text> }

// Each puzzle's position in a route.
pub data Route { ranks: Map<Text, Size> }

// Returns the locked compartments around a thing, outermost first.
pub fn Layout.locks_around(self, design: Room, thing: Str) -> List<Text> {
  claim every latch: Text { result.has(latch) == @shuts_away(design, latch, thing) }

  design.barriers(@places[thing]).filter(latch => @locked.has(latch))
}

// Leaves out the puzzles that could never be solved.
pub fn find(design: Room, layout: Layout) -> Route {
  claim result.is_walkable(design, layout)

  var waits = Map<Text, List<Text>>()
  for name, _ in design.puzzles { waits[name] = waits_for(design, layout, name) }

  in_order(waits)
}

// Orders names so that each comes after all that it waits for, and leaves out those that can't.
fn in_order(waits: Map<Text, List<Text>>) -> Route {
  claim is_in_order(result.ranks, waits)

  var ranks = Map<Text, Size>()
  loop {
    size_before = ranks.size
    for name, earlier in waits {
      if not ranks.has(name) and earlier.all(other => ranks.has(other)) { ranks[name] = ranks.size }
    }

    if ranks.size == size_before { return Route { ranks } }
  }
}

// Returns the puzzles that the route leaves out.
pub fn Route.unsolvable(self, design: Room) -> List<Text> {
  claim result.is_empty() == @is_complete(design)

  design.puzzles.keys().filter(name => not @ranks.has(name))
}

// Returns the things in a locked compartment that are needed to open it, whether by its own puzzle
// or by one that comes before that.
pub fn needed_to_open(design: Room, layout: Layout, latch: Str) -> List<Text> {
  var puzzles = Set.of([design.opener(latch)]), needed = Set<Text>(), done = 0
  while done < puzzles.size {
    name = copy puzzles.key_at(done)
    needed.extend(needs_behind(design, layout, name, latch))
    puzzles.extend(waits_for(design, layout, name))
    done += 1
  }

  needed.keys()
}

// Returns the things that a puzzle needs and a latch shuts away.
pub fn needs_behind(design: Room, layout: Layout, puzzle: Str, latch: Str) -> List<Text> {
  claim if result.is_empty() { not layout.holds_up(design, latch, design.puzzles[puzzle]) }

  needs = design.puzzles[puzzle].needs()
  needs.filter(thing => layout.locks_around(design, thing).has(latch))
}

// Returns the puzzles that have to fire before this one can be solved.
fn waits_for(design: Room, layout: Layout, name: Str) -> List<Text> {
  claim every earlier in design.puzzles[name].after { result.has(earlier) }
  claim every latch in layout.locked {
    if layout.holds_up(design, latch, design.puzzles[name]) {
      design.things.get(latch)?.opener is some(opener) and result.has(opener)
    }
  }

  puzzle = design.puzzles[name]
  latches = puzzle.needs().flat_map(thing => layout.locks_around(design, thing))
  prove every latch in layout.locked {
    if layout.holds_up(design, latch, puzzle) { latches.has(latch) }
  }

  puzzle.after + latches.map(latch => design.opener(latch))
}

// ## Terms for claims

pub spec fn Layout.shuts_away(self, design: Room, latch: Str, thing: Str) -> Bool {
  @locked.has(latch) and @places.get(thing) is some(place) and design.is_behind(place, latch)
}

pub spec fn Layout.holds_up(self, design: Room, latch: Str, puzzle: Puzzle) -> Bool {
  any thing: Text {
    puzzle.relies_on(thing) and @shuts_away(design, latch, thing)
  }
}

pub spec fn Route.precedes(self, first: Str, second: Str) -> Bool {
  @ranks.get(first) is some(a) and @ranks.get(second) is some(b) and a < b
}

// Each puzzle on the route comes after those that it follows, and after those that release what
// it needs.
pub spec fn Route.is_walkable(self, design: Room, layout: Layout) -> Bool {
  every name, _ in @ranks {
    design.puzzles.get(name) is some(puzzle)
      and every earlier in puzzle.after { @precedes(earlier, name) }
      and every latch in layout.locked {
        if layout.holds_up(design, latch, puzzle) {
          design.things.get(latch)?.opener is some(opener) and @precedes(opener, name)
        }
      }
  }
}

pub spec fn Route.is_complete(self, design: Room) -> Bool {
  every name, _ in design.puzzles { @ranks.has(name) }
}

spec fn is_in_order(ranks: Map<Text, Size>, waits: Map<Text, List<Text>>) -> Bool {
  every name, rank in ranks {
    rank < ranks.size
      and waits.get(name) is some(earlier)
      and every other in earlier { ranks.get(other) is some(lower) and lower < rank }
  }
}
