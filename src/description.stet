// The designer's file, and the checks that make a Room of it.
import json { Json }
import ./protocol
import ./rhythm
import ./room { Flaw, Kind, Place, Puzzle, Rhythm, Room, Solution, Spot, Thing, Tolerance, Turn }

type Name = Text where protocol.is_name(it), "must be 1 to 32 of a-z, 0-9 and hyphens"
type Prose = Text where protocol.is_printable(it), "must be one line, with no control characters"
type HintTexts = List<Prose> where it.size <= 10, "must have at most ten hints"
type TimeLimit = Int where 1 <= it <= 86_400, "must be from 1 to 86,400 seconds"

pub data Description is Json {
  title: Prose,
  intro: Prose,
  time_limit: TimeLimit? = none,
  things: List<ThingEntry>,
  puzzles: List<PuzzleEntry>,
}

pub data ThingEntry {
  name: Name,
  kind: Kind,
  text: Prose,
  at: Name? = none,
  positions: List<Name> = [],
}

pub data PuzzleEntry {
  name: Name,
  rhythm: RhythmEntry? = none,
  sequence: List<(Name, Name)>? = none,  // Each is a dial and a position.
  placement: Map<Text, Name>? = none,    // The object for each pedestal.
  after: List<Name> = [],
  clues: List<Name> = [],
  opens: List<Name> = [],
  says: Prose? = none,
  hints: HintTexts = [],
  hint_every: room.HintInterval? = none,
}

pub data RhythmEntry { sensor: Name, pattern: Text, tolerance: Tolerance = 20 }

pub fn Description.to_room(self) -> Room fails Flaw {
  // Everything stands where the file says, and its barriers follow from that.
  claim if succeeds { result.is_well_nested() and result.has_no_shared_pedestal() }
  claim if succeeds {
    every entry in @things { stands_as_described(result, entry) }
  }

  claim if succeeds {
    every entry in @puzzles {
      every latch in entry.opens { result.is_opened_by(latch, entry.name) }
    }
  }

  var things = Map<Text, Thing>()
  things[room.exit] = Thing { kind: :exit, text: "The way out. Type exit, and it opens." }
  time_limit = @time_limit.map(seconds => Duration.from_seconds(seconds))
  var design = Room { title: @title, intro: @intro, time_limit, things, puzzles: Map() }
  for at, entry in @things {
    invariant every done in @things[..at] { stands_as_described(design, done) }

    add_thing(edit design, entry)
  }

  for at, entry in @puzzles {
    invariant every thing in @things { stands_as_described(design, thing) }
    invariant every done in @puzzles[..at] {
      every latch in done.opens { design.is_opened_by(latch, done.name) }
    }

    add_puzzle(edit design, entry)
  }

  for name, puzzle in design.puzzles {
    if puzzle.after.first_where(other => not design.puzzles.has(other)) is some(missing) {
      fail Flaw { name, problem: "there's no puzzle called {missing}" }
    }
  }

  for name, thing in design.things {
    if thing.kind.has_latch() and thing.opener is none {
      fail Flaw { name, problem: "no puzzle opens it" }
    }
  }

  design
}

spec fn stands_as_described(design: Room, entry: ThingEntry) -> Bool {
  design.things.get(entry.name) is some(thing) and thing.kind == entry.kind and match thing.home {
    :at(holder) => entry.at == holder
    :floor => entry.at is none
    :held(_) => false
  }
}

spec fn keeps_things(before: Room, after: Room) -> Bool {
  every name, was in before.things {
    after.things.get(name) is some(now)
      and now.kind == was.kind
      and now.home == was.home
      and (was.opener is none or now.opener == was.opener)
  }
}

fn check_name_is_free(design: Room, name: Str) {
  if name == "floor" or design.things.has(name) or design.puzzles.has(name) {
    fail Flaw { name, problem: "that name is already in use" }
  }
}

// ## Things

fn add_thing(edit design: Room, entry: ThingEntry) {
  claim if succeeds { stands_as_described(design, entry) }
  claim keeps_things(old design, design)

  ThingEntry { name, kind, text, positions, .. } = entry
  check_name_is_free(design, name)
  if kind is :exit { fail Flaw { name, problem: "the room already has its exit" } }
  if kind is :sensor and name == "on" {
    fail Flaw {
      name,
      problem: "a sensor can't be called on, since that's a word of the knock command",
    }
  }

  if kind is :dial and (positions.size < 2 or has_repeats(positions)) {
    fail Flaw { name, problem: "a dial needs two or more positions, all different" }
  }

  if kind is not :dial and not positions.is_empty() {
    fail Flaw { name, problem: "only a dial has positions" }
  }

  home = read_home(design, entry)
  var barriers = design.barriers(home)
  if kind is :compartment { barriers.push(name) }
  design.things[name] = Thing { kind, text, home, positions, barriers }
}

// A holder has to be listed before what it holds, so nothing can be inside itself.
fn read_home(design: Room, entry: ThingEntry) -> Place {
  name = entry.name
  holder = entry.at else return :floor
  match design.things.get(holder)?.kind {
    some(:compartment) => {}
    some(:pedestal) => {
      if entry.kind is not :object or design.things.any((_, other) => other.home == :at(holder)) {
        fail Flaw { name, problem: "{holder} holds one loose object, and nothing else" }
      }
    }
    else => fail Flaw {
      name,
      problem: "{holder} isn't a compartment or a pedestal listed above it",
    }
  }

  :at(holder)
}

// ## Puzzles

fn add_puzzle(edit design: Room, entry: PuzzleEntry) {
  claim keeps_things(old design, design)
  claim if succeeds {
    every latch in entry.opens { design.is_opened_by(latch, entry.name) }
  }

  PuzzleEntry { name, after, clues, says, hint_every, .. } = entry
  check_name_is_free(design, name)
  solution: Solution = match (entry.rhythm, entry.sequence, entry.placement) {
    (some(knocks), none, none) => :rhythm(read_rhythm(design, name, knocks))
    (none, some(turns), none) => :sequence(read_sequence(design, name, turns))
    (none, none, some(spots)) => :placement(read_placement(design, name, spots))
    else => fail Flaw { name, problem: "it needs exactly one of rhythm, sequence and placement" }
  }

  if clues.first_where(clue => not design.things.has(clue)) is some(missing) {
    fail Flaw { name, problem: "there's no thing called {missing}" }
  }

  if hint_every is not none and entry.hints.is_empty() {
    fail Flaw { name, problem: "it has hint_every, but no hints" }
  }

  for latch in entry.opens {
    if latch != room.exit { check_kind(design, name, latch, :compartment) }
    if design.things[latch].opener is some(other) {
      fail Flaw { name, problem: "{other} already opens {latch}" }
    }

    design.things[latch].opener = name
  }

  hints = entry.hints.map(hint => Text(hint))
  design.puzzles[name] = Puzzle { solution, after, clues, says, hints, hint_every }
}

fn read_rhythm(design: Room, name: Str, entry: RhythmEntry) -> Rhythm {
  check_kind(design, name, entry.sensor, :sensor)

  // Tempo doesn't count, so any two knocks would match any other two.
  gaps = rhythm.parse_gaps(entry.pattern) else []
  if gaps.size < 2 {
    fail Flaw { name, problem: "a pattern has three or more knocks, as in x.xx" }
  }

  if entry.pattern.size > protocol.max_beats {
    fail Flaw { name, problem: "a pattern has at most {protocol.max_beats} beats" }
  }

  Rhythm { sensor: entry.sensor, gaps, tolerance: entry.tolerance }
}

fn read_sequence(design: Room, name: Str, turns: [(Name, Name)]) -> List<Turn> {
  if turns.is_empty() { fail Flaw { name, problem: "its sequence is empty" } }
  turns.map(((dial, position)) => {
    check_kind(design, name, dial, :dial)
    if not design.things[dial].positions.has(position) {
      fail Flaw { name, problem: "{dial} has no position {position}" }
    }

    Turn { dial, position }
  })
}

fn read_placement(design: Room, name: Str, objects: Map<Text, Name>) -> List<Spot> {
  spots = objects.map((pedestal, object) => {
    check_kind(design, name, pedestal, :pedestal)
    check_kind(design, name, object, :object)
    Spot { pedestal, object }
  })

  if has_repeats(objects.values()) {
    fail Flaw { name, problem: "an object can't be on two pedestals at once" }
  }

  if spots.all(spot => design.things[spot.object].home == :at(spot.pedestal)) {
    fail Flaw { name, problem: "it's solved before the game starts" }
  }

  spots
}

fn check_kind(design: Room, puzzle: Str, thing: Str, kind: Kind) {
  if not design.has(kind, thing) {
    fail Flaw { name: puzzle, problem: "there's no {kind.name} called {thing}" }
  }
}

fn has_repeats(names: [Name]) -> Bool { Set.of(names).size < names.size }
