// Random rooms, actions and lines, for tests.
import random { Rng }
import ./controller { Override, Play }
import ./description { Description, PuzzleEntry, RhythmEntry, ThingEntry }
import ./model { Step }
import ./room { Kind, Place, Room, Solution, Turn }

pub const boxes: List<Text> = ["box", "tin", "safe", "crate"]
pub const stands: List<Text> = ["stand", "altar", "shelf"]
pub const objects: List<Text> = ["key", "coin", "gem", "cup"]
pub const puzzles: List<Text> = ["first", "second", "third", "fourth", "fifth"]
pub const sensors: List<Text> = ["wall", "hatch"]
pub const dials: List<Text> = ["knob", "wheel", "lever"]
pub const players: List<Text> = ["ann", "bo", "cy"]
pub const positions: List<Text> = ["low", "high"]

pub fn pick(edit rng: Rng, names: [Text]) -> Text { names[rng.below(names.size)] }

pub fn random_description(edit rng: Rng) -> Description {
  var things = List<ThingEntry>(), holders = List<Text>()
  groups: List<(Kind, List<Text>)> = [
    (:compartment, boxes),
    (:sensor, sensors),
    (:dial, dials),
    (:pedestal, stands),
    (:object, objects),
  ]
  for (kind, names) in groups {
    if kind is :object { holders.extend(stands) }
    for name in names {
      var thing = ThingEntry { name, kind, text: "" }
      if not holders.is_empty() and rng.below(3) < if kind is :object { 2 } else { 1 } {
        thing.at = pick(edit rng, holders)
      }

      if kind is :dial { thing.positions = ["low", "high"] }
      if kind is :compartment { holders.push(name) }
      things.push(thing)
    }
  }

  var entries = puzzles.map(name => random_puzzle(edit rng, name))
  for latch in boxes + ["exit"] { entries[rng.below(entries.size)].opens.push(latch) }
  var plan = Description { title: "", intro: "", things, puzzles: entries }
  if rng.below(4) > 0 { plan.time_limit = 1 + rng.below(15) }
  plan
}

fn random_puzzle(edit rng: Rng, name: Str) -> PuzzleEntry {
  var entry = PuzzleEntry { name, says: "{name} fires" }
  for number in 0..rng.below(4) { entry.hints.push("{name} {number}") }
  if not entry.hints.is_empty() and rng.below(4) > 0 { entry.hint_every = 1 + rng.below(3) }
  if rng.below(4) == 0 { entry.after.push(pick(edit rng, puzzles)) }
  if rng.below(4) == 0 { entry.clues.push(pick(edit rng, objects)) }
  match rng.below(5) {
    0 => entry.rhythm = RhythmEntry {
      sensor: pick(edit rng, sensors),
      pattern: pick(edit rng, ["x.xx", "xx.x"]),
    }
    1 => entry.sequence =
      List.filled_by(1 + rng.below(3), _ => (pick(edit rng, dials), pick(edit rng, positions)))
    else => {
      spots =
        List.filled_by(1 + rng.below(2), _ => (pick(edit rng, stands), pick(edit rng, objects)))
      entry.placement = Map.of(spots, ((stand, object)) => (stand, object))
    }
  }

  entry
}

fn random_place(edit rng: Rng) -> Place {
  if rng.below(8) == 0 { :floor } else { :at(pick(edit rng, boxes + stands)) }
}

fn random_turn(edit rng: Rng) -> Turn {
  Turn { dial: pick(edit rng, dials), position: pick(edit rng, positions) }
}

fn random_override(edit rng: Rng) -> Override {
  match rng.below(44) {
    0 => :reset
    1..=3 => :power(rng.below(4) > 0)
    4 => :break_prop(pick(edit rng, stands + sensors + dials))
    5 => :repair(pick(edit rng, stands + sensors + dials))
    6..=7 => :bypass(pick(edit rng, puzzles))
    8..=19 => :unlock(pick(edit rng, boxes + ["exit"]))
    20..=29 => :lock(pick(edit rng, boxes + ["exit"]))
    30..=32 => :set_dial(random_turn(edit rng))
    33 => :start
    else => :move(pick(edit rng, objects), random_place(edit rng))
  }
}

fn random_play(edit rng: Rng) -> Play {
  match rng.below(8) {
    0 => :knock(pick(edit rng, sensors), [Size(1 + rng.below(2)), Size(1 + rng.below(2))], [])
    1 => :turn(random_turn(edit rng))
    2..=3 => :pick_up(pick(edit rng, objects))
    else => :put(pick(edit rng, objects), random_place(edit rng))
  }
}

// It's a near miss for each random rhythm on its sensor.
pub fn knock_out_of_time(edit rng: Rng) -> Step {
  :play(pick(edit rng, players), :knock(pick(edit rng, sensors), [1, 1], []))
}

fn answer_to(solution: Solution) -> List<Play> {
  match solution {
    :rhythm(rhythm) => [:knock(rhythm.sensor, rhythm.gaps, [])]
    :sequence(turns) => turns.map(turn => Play.turn(turn))
    :placement(spots) => spots.map(spot => Play.put(spot.object, :at(spot.pedestal)))
  }
}

// The host moves an object to where a placement wants it.
fn helping_hand(edit rng: Rng, design: Room) -> Override? {
  :placement(spots) = design.puzzles[pick(edit rng, puzzles)].solution else return none
  spot = spots[rng.below(spots.size)]
  :move(spot.object, :at(spot.pedestal))
}

pub fn random_step(edit rng: Rng, design: Room) -> Step {
  player = pick(edit rng, players)
  match rng.below(26) {
    0 => :ask_for_exit(player)
    1 => :reconnect(player)
    2..=8 => :play(player, random_play(edit rng))
    9..=12 => {
      // Part of a right answer, or few puzzles would ever be solved.
      actions = answer_to(design.puzzles[pick(edit rng, puzzles)].solution)
      :play(player, actions[rng.below(actions.size)])
    }
    13..=14 => :override(helping_hand(edit rng, design) else random_override(edit rng))
    else => :override(random_override(edit rng))
  }
}

// The words, with punctuation of any length before each, and far too much after the last.
pub fn stretched(edit rng: Rng, words: Str) -> Text {
  var line = ""
  for word in words.words() {
    size = 1 + rng.below(if rng.below(2) == 0 { 2 } else { 6_000 })
    line += pick(edit rng, [" ", "!", "\t"]).repeat(size) + word
  }

  line + "!".repeat(2_000)
}
