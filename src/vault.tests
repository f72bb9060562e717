// A compartment that the players never open, with random things inside, for tests of secrecy.
import random { Rng }
import ./chance { boxes, dials, objects, pick, sensors, stands }
import ./description { Description, PuzzleEntry, RhythmEntry, ThingEntry }
import ./room { Kind }

const secrets: List<(Text, Kind)> = [
  ("drawer", :compartment),
  ("plinth", :pedestal),
  ("panel", :sensor),
  ("switch", :dial),
  ("mural", :scenery),
  ("pearl", :object),
  ("ruby", :object),
]

// Also adds a puzzle that nobody will solve, whose secret rhythm decides what's a near miss.
pub fn with_vault(edit rng: Rng, take plan: Description) -> Description {
  plan.things.push(ThingEntry { name: "vault", kind: :compartment, text: "" })
  var latches: List<Text> = ["vault"], is_plinth_free = false
  for (name, kind) in secrets {
    if rng.below(3) == 0 { continue }
    var thing = ThingEntry { name, kind, text: "{rng.below(100)}", at: pick(edit rng, latches) }
    match kind {
      :compartment => latches.push(name)
      :pedestal => is_plinth_free = true
      :dial => thing.positions = ["{rng.below(100)}", pick(edit rng, ["low", "high"])]
      :object if is_plinth_free and rng.below(2) == 0 => {
        thing.at = "plinth"
        is_plinth_free = false
      }
      else => {}
    }

    plan.things.push(thing)
    plan.puzzles.insert(0, puzzle_about(name))
  }

  rhythm = RhythmEntry { sensor: sensors[0], pattern: pick(edit rng, ["xx.xx", "xxxxxxx"]) }
  var puzzle = PuzzleEntry { name: "last", rhythm }
  for latch in latches { puzzle.opens.push(latch) }
  plan.puzzles.push(puzzle)
  plan
}

// Nobody will solve it, but some knocks are near misses. Its hint would give the secret away.
fn puzzle_about(secret: Text) -> PuzzleEntry {
  rhythm = RhythmEntry { sensor: sensors[0], pattern: "xxx" }
  PuzzleEntry {
    name: "about-{secret}",
    rhythm,
    clues: [secret],
    hints: ["Look at the {secret}."],
    hint_every: 1,
  }
}

// The name of something that may be in the vault, or of something that suits the command.
fn guess(edit rng: Rng, suitable: [Text]) -> Text {
  if rng.below(2) == 0 { return pick(edit rng, suitable) }
  pick(edit rng, secrets.map(((name, _)) => copy name))
}

pub fn prying_line(edit rng: Rng) -> Text {
  holders = boxes + stands + ["vault"]
  match rng.below(11) {
    0 => pick(edit rng, ["look", "look in vault"])
    1 => "look {guess(edit rng, holders + dials)}"
    2 => "take {guess(edit rng, objects)}"
    3 => "drop {guess(edit rng, objects)}"
    4 | 5 => "put {guess(edit rng, objects)} on {guess(edit rng, holders)}"
    6 => "turn {guess(edit rng, dials)} to high"
    7 => "knock {guess(edit rng, sensors)} {pick(edit rng, ["x.xx", "xx.x", ""])}"
    8 => pick(edit rng, ["exit", "help", "status", "checklist", "misses all", "power off"])
    9 => pick(edit rng, ["hint", "hint", "hints", "hint about-{guess(edit rng, objects)}"])
    else => host_line(edit rng)
  }
}

// None of these opens the vault.
pub fn host_line(edit rng: Rng) -> Text {
  match rng.below(6) {
    0 | 1 => "unlock {guess(edit rng, boxes)}"
    2 => "lock {guess(edit rng, boxes)}"
    3 => "move {guess(edit rng, objects)} to {guess(edit rng, boxes + stands)}"
    4 => "set {guess(edit rng, dials)} to high"
    else => "{pick(edit rng, ["break", "repair"])} {guess(edit rng, sensors + stands)}"
  }
}
