// The room as it was designed. Nothing here changes during a game.

// Every room has a thing of this name, which is latched as a compartment is.
pub const exit = "exit"

pub type Kind = object | scenery | sensor | dial | pedestal | compartment | exit

// `at` is in a compartment or on a pedestal, and `held` names a player.
pub type Place = floor | at(Text) | held(Text)

pub data Thing {
  kind: Kind,
  text: Text,
  home: Place = :floor,
  positions: List<Text> = [],  // A dial starts at the first of these.
  opener: Text? = none,        // The puzzle that releases its latch.
  // The compartments that have to be open to reach what's in or on it, outermost first. A
  // compartment's own name comes last.
  barriers: List<Text> = [],
}

// How far a gap between knocks may be off, in percent.
pub type Tolerance = Int where 1 <= it <= 50

// `gaps` has the number of beats from each knock to the next.
pub data Rhythm { sensor: Text, gaps: List<Size>, tolerance: Tolerance }
pub data Turn { dial: Text, position: Text }
pub data Spot { pedestal: Text, object: Text }

pub type Solution = rhythm(Rhythm) | sequence(List<Turn>) | placement(List<Spot>)

// How many near misses bring a hint.
pub type HintInterval = Int where 1 <= it <= 100, "must be a whole number from 1 to 100"

pub data Puzzle {
  solution: Solution,
  after: List<Text>,  // The puzzles that have to fire first.
  clues: List<Text>,  // The things that tell players how to solve it.
  says: Text?,
  hints: List<Text>,
  hint_every: HintInterval?,
}

// `things` has each thing after whatever it's in or on.
pub data Room {
  title: Text,
  intro: Text,
  time_limit: Duration?,
  things: Map<Text, Thing>,
  puzzles: Map<Text, Puzzle>,
} where things.get(exit)?.kind == :exit

// A mistake in the description, and the thing or puzzle that has it.
pub data Flaw { name: Text, problem: Text }

pub fn Kind.has_latch(self) -> Bool { self is :compartment | :exit }

// The props and objects that players have to reach to solve it.
pub fn Solution.needs(self) -> List<Text> {
  claim every thing: Text { result.has(thing) == @involves(thing) }

  match self {
    :rhythm(rhythm) => [rhythm.sensor]
    :sequence(turns) => turns.map(turn => turn.dial)
    :placement(spots) => spots.map(spot => spot.pedestal) + spots.map(spot => spot.object)
  }
}

// Players who can't reach a clue are as stuck as those who can't reach a key.
pub fn Puzzle.needs(self) -> List<Text> {
  claim every thing: Text { result.has(thing) == @relies_on(thing) }

  @solution.needs() + @clues
}

// The compartments that have to be open to reach a place, outermost first.
pub fn Room.barriers(self, place: Place) -> List<Text> {
  :at(holder) = place else return []
  @things[holder].barriers
}

pub fn Room.has(self, kind: Kind, name: Str) -> Bool { @things.get(name)?.kind == kind }

pub fn Room.opener(self, latch: Str) -> Text {
  claim @is_opened_by(latch, result)

  @things[latch].opener else panic("a description gives each latch a puzzle")
}

pub fn Room.puzzles_using(self, thing: Str) -> List<Text> {
  @puzzles.keys().filter(name => @puzzles[name].solution.needs().has(thing))
}

// ## Terms for claims

pub spec fn Room.is_opened_by(self, latch: Str, puzzle: Str) -> Bool {
  @things.get(latch)?.opener == puzzle
}

pub spec fn Room.is_behind(self, place: Place, latch: Str) -> Bool {
  place is :at(holder) and @things.get(holder) is some(thing) and thing.barriers.has(latch)
}

pub spec fn Room.is_place(self, place: Place) -> Bool {
  if place is :at(holder) {
    @things.get(holder)?.kind is some(:compartment | :pedestal)
  } else {
    true
  }
}

// A thing's barriers are those of its home, and then its own name if it's a compartment. Only a
// loose object stands on a pedestal.
pub spec fn Room.has_true_barriers(self, name: Text, thing: Thing) -> Bool {
  own: List<Text> = if thing.kind is :compartment { [name] } else { [] }
  :at(holder) = thing.home else return thing.barriers == own
  @things.get(holder) is some(outer)
    and (outer.kind is :compartment or (outer.kind is :pedestal and thing.kind is :object))
    and thing.barriers == outer.barriers + own
}

pub spec fn Room.is_well_nested(self) -> Bool {
  every name, thing in @things { @has_true_barriers(name, thing) }
}

pub spec fn Room.is_pedestal(self, place: Place) -> Bool {
  place is :at(holder) and @things.get(holder)?.kind == :pedestal
}

pub spec fn Room.has_no_shared_pedestal(self) -> Bool {
  every name, thing in @things {
    every other_name, other in @things {
      if @is_pedestal(thing.home) and other.home == thing.home { other_name == name }
    }
  }
}

pub spec fn Puzzle.relies_on(self, thing: Str) -> Bool {
  @clues.has(thing) or @solution.involves(thing)
}

pub spec fn Solution.involves(self, thing: Str) -> Bool {
  match self {
    :rhythm(rhythm) => rhythm.sensor == thing
    :sequence(turns) => any turn in turns { turn.dial == thing }
    :placement(spots) => any spot in spots { spot.pedestal == thing or spot.object == thing }
  }
}
