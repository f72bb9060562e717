// Looks for a route through the room: an order in which players could solve all its puzzles from
// scratch, given where things are and what's locked.
import ./room { Place, Room }

// What the players are up against. Props have places too, though they never move.
pub data Layout { places: Map<Text, Place>, locked: Set<Text> }

// Each puzzle's position in a route.
pub data Route { ranks: Map<Text, Size> }

// Returns the locked compartments around a thing, outermost first.
pub fn Layout.locks_around(self, design: Room, thing: Str) -> List<Text> {
  design.barriers(@places[thing]).filter(latch => @locked.has(latch))
}

// Leaves out the puzzles that could never be solved.
pub fn find(design: Room, layout: Layout) -> Route {
  var waits = Map<Text, List<Text>>()
  for name, _ in design.puzzles { waits[name] = waits_for(design, layout, name) }

  var ranks = Map<Text, Size>()
  loop {
    size_before = ranks.size
    for name, earlier in waits {
      if not ranks.has(name) and earlier.all(other => ranks.has(other)) { ranks[name] = ranks.size }
    }

    if ranks.size == size_before { return Route { ranks } }
  }
}

// Returns the puzzles that the route leaves out.
pub fn Route.unsolvable(self, design: Room) -> List<Text> {
  design.puzzles.keys().filter(name => not @ranks.has(name))
}

// Returns the things in a locked compartment that are needed to open it, whether by its own puzzle
// or by one that comes before that.
pub fn needed_to_open(design: Room, layout: Layout, latch: Str) -> List<Text> {
  var puzzles = Set.of([design.opener(latch)]), needed = Set<Text>(), done = 0
  while done < puzzles.size {
    name = copy puzzles.key_at(done)
    needed.extend(needs_behind(design, layout, name, latch))
    puzzles.extend(waits_for(design, layout, name))
    done += 1
  }

  needed.keys()
}

// Returns the things that a puzzle needs and a latch shuts away.
pub fn needs_behind(design: Room, layout: Layout, puzzle: Str, latch: Str) -> List<Text> {
  needs = design.puzzles[puzzle].needs()
  needs.filter(thing => layout.locks_around(design, thing).has(latch))
}

// Returns the puzzles that have to fire before this one can be solved.
fn waits_for(design: Room, layout: Layout, name: Str) -> List<Text> {
  puzzle = design.puzzles[name]
  latches = puzzle.needs().flat_map(thing => layout.locks_around(design, thing))
  puzzle.after + latches.map(latch => design.opener(latch))
}

// ## Terms for claims

pub spec fn Layout.shuts_away(self, design: Room, latch: Str, thing: Str) -> Bool {
  @locked.has(latch) and @places.get(thing) is some(place) and design.is_behind(place, latch)
}
