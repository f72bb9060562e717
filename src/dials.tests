// Random sequences share two dials and wait for each other, while the host meddles. The playtest
// turns dials too seldom to finish many sequences.
import random { Rng }
import ./chance { pick, positions, puzzles }
import ./controller { Controller, Override }
import ./description { Description, PuzzleEntry, ThingEntry }
import ./game { Game }
import ./model { Miss, Model }
import ./room { Turn }

const dials: List<Text> = ["knob", "wheel"]

fn random_game(edit rng: Rng) -> Game {
  things = dials.map(name => ThingEntry { name, kind: :dial, text: "", positions: ["low", "high"] })
  var entries = List<PuzzleEntry>()
  for at, name in puzzles {
    own_dials = dials[..1 + rng.below(2)]
    var entry = PuzzleEntry { name }
    entry.sequence =
      List.filled_by(1 + rng.below(4), _ => (pick(edit rng, own_dials), pick(edit rng, positions)))
    for earlier in puzzles[..at] {
      if rng.below(3) == 0 { entry.after.push(earlier) }
    }

    entries.push(entry)
  }

  entries[0].opens.push("exit")
  Game(Description { title: "", intro: "", things, puzzles: entries }.to_room())
}

fn random_override(edit rng: Rng) -> Override {
  match rng.below(12) {
    0 => :bypass(pick(edit rng, puzzles))
    1..=4 => :power(rng.below(6) > 0)
    5..=6 => :break_prop(pick(edit rng, dials))
    else => :repair(pick(edit rng, dials))
  }
}

fn kind_of(detail: Str) -> Miss {
  if detail.starts_with("right, but") { return :not_ready }
  if detail.contains("wrong order") { :wrong_order } else { :one_wrong_turn }
}

test "sequences fire, and their near misses are reported, just as in the model" (seed: u32) {
  var rng = random.new(seed)
  var controller = Controller(random_game(edit rng))
  var expected = Model(controller.game.design)
  for step in 0..120 {
    if step == 0 or rng.below(3) == 0 {
      action = if step == 0 { Override.start } else { random_override(edit rng) }
      if expected.take_step(:override(action)) { controller.override(action) }
    } else {
      turn = Turn { dial: pick(edit rng, dials), position: pick(edit rng, positions) }
      fired_before = expected.fired
      expect expected.take_step(:play("ann", :turn(turn)))
      misses = controller.play("ann", :turn(turn)).map(miss => (miss.puzzle, kind_of(miss.detail)))
      expected_misses = if expected.has_power { expected.take_misses() } else { [] }

      // A turn that fires a puzzle uses up the turns of its near misses, and reports none.
      expect misses == if expected.fired == fired_before { expected_misses } else { [] }
    }

    expect Set.of(controller.game.fired.keys()) == expected.fired
  }
}
