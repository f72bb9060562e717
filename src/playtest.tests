// Random players and a careless host are let loose in random rooms. After each action, the room is
// compared with a plain model, and the game is both played to the end and reset.
import random { Rng }
import ./checklist
import ./controller { Controller, Override, Play }
import ./description { Description, PuzzleEntry, RhythmEntry, ThingEntry }
import ./game { Game }
import ./narration
import ./protocol
import ./room { Kind, Place, Room, Turn }

// ## The model

// Follows a thing outward to the floor, and is false if it meets a locked door.
fn can_get_at(places: Map<Text, Place>, locked: Set<Text>, thing: Str) -> Bool {
  :at(holder) = places[thing] else return true
  not locked.has(holder) and can_get_at(places, locked, holder)
}

// Solves whatever can be solved until nothing can, and says whether that ends the game.
fn can_finish(
  design: Room,
  places: Map<Text, Place>,
  take locked: Set<Text>,
  take done: Set<Text>,
) -> Bool {
  for _ in 0..design.puzzles.size {
    for name, puzzle in design.puzzles {
      has_props = match puzzle.solution {
        :rhythm(rhythm) => can_get_at(places, locked, rhythm.sensor)
        :sequence(turns) => turns.all(turn => can_get_at(places, locked, turn.dial))
        :placement(spots) => spots.all(spot => {
          can_get_at(places, locked, spot.pedestal) and can_get_at(places, locked, spot.object)
        })
      }

      has_clues = puzzle.clues.all(clue => can_get_at(places, locked, clue))
      if has_props
          and has_clues
          and puzzle.after.all(earlier => done.has(earlier))
          and done.add(name) {
        locked.retain(latch => design.things[latch].opener != name)
      }
    }
  }

  done.size == design.puzzles.size and not locked.has("exit")
}

// A lock has to be safe both in this game and for players who'd have to solve everything again.
fn may_lock(game: Game, latch: Str) -> Bool {
  places = game.layout.places
  locked = game.layout.locked.union(Set.of([copy latch]))
  game.has_power
    and (game.is_running or latch != "exit")
    and can_get_at(places, game.layout.locked, latch)
    and can_finish(game.design, places, locked, Set())
    and can_finish(game.design, places, locked, Set.of(game.fired.keys()))
}

// ## Random rooms and actions

const boxes: List<Text> = ["box", "tin", "safe", "crate"]
const stands: List<Text> = ["stand", "altar", "shelf"]
const objects: List<Text> = ["key", "coin", "gem", "cup"]
const puzzles: List<Text> = ["first", "second", "third", "fourth", "fifth"]
const positions: List<Text> = ["low", "high"]

fn pick(edit rng: Rng, names: [Text]) -> Text { names[rng.below(names.size)] }

fn random_description(edit rng: Rng) -> Description {
  var things = List<ThingEntry>(), holders = List<Text>()
  groups: List<(Kind, List<Text>)> = [
    (:compartment, boxes),
    (:sensor, ["wall"]),
    (:dial, ["knob"]),
    (:pedestal, stands),
    (:object, objects),
  ]
  for (kind, names) in groups {
    if kind is :object { holders.extend(stands) }
    for name in names {
      var thing = ThingEntry { name, kind, text: "" }
      if not holders.is_empty() and rng.below(3) < if kind is :object { 2 } else { 1 } {
        thing.at = pick(edit rng, holders)
      }

      if kind is :dial { thing.positions = ["low", "high"] }
      if kind is :compartment { holders.push(name) }
      things.push(thing)
    }
  }

  var entries = puzzles.map(name => random_puzzle(edit rng, name))
  for latch in boxes + ["exit"] { entries[rng.below(entries.size)].opens.push(latch) }
  Description { title: "", intro: "", things, puzzles: entries }
}

fn random_puzzle(edit rng: Rng, name: Str) -> PuzzleEntry {
  var entry = PuzzleEntry { name, says: "{name} fires" }
  if rng.below(4) == 0 { entry.after.push(pick(edit rng, puzzles)) }
  if rng.below(4) == 0 { entry.clues.push(pick(edit rng, objects)) }
  match rng.below(5) {
    0 => entry.rhythm = RhythmEntry { sensor: "wall", pattern: pick(edit rng, ["x.xx", "xx.x"]) }
    1 => entry.sequence = [("knob", pick(edit rng, positions)), ("knob", "high")]
    else => {
      spots =
        List.filled_by(1 + rng.below(2), _ => (pick(edit rng, stands), pick(edit rng, objects)))
      entry.placement = Map.of(spots, ((stand, object)) => (stand, object))
    }
  }

  entry
}

// A room is accepted exactly when the model can finish it.
fn random_game(edit rng: Rng) -> Game {
  loop {
    design = random_description(edit rng).to_room() catch _ { continue }
    homes = Map.of(design.things.keys(), name => (name, design.things[name].home))
    is_sound = can_finish(design, homes, Set.of(boxes + ["exit"]), Set())
    game = Game(design) catch _ {
      expect not is_sound
      continue
    }

    expect is_sound
    return game
  }
}

fn random_place(edit rng: Rng) -> Place {
  if rng.below(8) == 0 { :floor } else { :at(pick(edit rng, boxes + stands)) }
}

fn random_override(edit rng: Rng) -> Override {
  match rng.below(40) {
    0 => :reset
    1..=3 => :power(rng.below(4) > 0)
    4 => :break_prop(pick(edit rng, stands + ["wall", "knob"]))
    5 => :repair(pick(edit rng, stands + ["wall", "knob"]))
    6..=7 => :bypass(pick(edit rng, puzzles))
    8..=19 => :unlock(pick(edit rng, boxes + ["exit"]))
    20..=29 => :lock(pick(edit rng, boxes + ["exit"]))
    else => :move(pick(edit rng, objects), random_place(edit rng))
  }
}

fn random_play(edit rng: Rng) -> Play {
  match rng.below(8) {
    0 => :knock("wall", [Size(1 + rng.below(2)), Size(1 + rng.below(2))])
    1 => :turn(Turn { dial: "knob", position: pick(edit rng, positions) })
    2 => :pick_up(pick(edit rng, objects))
    else => :put(pick(edit rng, objects), random_place(edit rng))
  }
}

// ## What has to work from any state

// With power and working props, a player finishes by playing alone.
fn expect_playable(take props: Controller) {
  props.override(:power(true))
  for prop in props.broken.keys() { props.override(:repair(prop)) }
  for _ in puzzles {
    for name in puzzles {
      if not props.game.fired.has(name) {
        try_to_solve(edit props, name) catch _ {}
      }
    }
  }

  expect props.game.fired.size == puzzles.size and not props.game.is_locked("exit")
}

fn try_to_solve(edit props: Controller, name: Str) {
  match copy props.game.design.puzzles[name].solution {
    :rhythm(rhythm) => _ = props.play("ann", :knock(rhythm.sensor, rhythm.gaps))
    :sequence(turns) => for turn in turns { _ = props.play("ann", :turn(turn)) }
    :placement(spots) => for spot in spots {
      for other in props.game.things_at(:at(spot.pedestal)) {
        _ = props.play("ann", :pick_up(other))
      }

      _ = props.play("ann", :put(spot.object, :at(spot.pedestal)))
    }
  }
}

// The host types each line of the checklist, and gets the room back as it was at the start.
fn expect_resettable(take props: Controller, fresh: Controller) {
  for step in checklist.steps(props) {
    some(:for_host(:override(typed))) =
      protocol.parse(protocol.format(step)) else panic("unreadable")
    props.override(typed)
  }

  props.override(:start)
  expect props.game.layout == fresh.game.layout and props.game.fired.is_empty()
  expect props.dials == fresh.dials and props.broken.is_empty() and props.game.has_power
}

// ## The test

fn act_at_random(edit rng: Rng, edit props: Controller) {
  if rng.below(20) == 0 { return props.open_exit() }
  if rng.below(3) == 0 {
    _ = props.play("ann", random_play(edit rng)) catch _ { return }
    return
  }

  action = random_override(edit rng)
  before = props.game
  props.override(action) catch refusal {
    if action is :lock(latch) { expect not may_lock(before, latch) }
    if refusal is :needed_to_open(_, things) { expect not things.is_empty() }
    return
  }

  if action is :lock(latch) {
    expect may_lock(before, latch) and props.game.is_locked(latch)
  }
}

test "whatever anyone does, the game can be finished and the room can be reset" (seed: u32) {
  set_time_limit(120s)
  var rng = random.new(seed), props = Controller(random_game(edit rng)), heard = List<Text>()
  props.override(:start)
  fresh = props
  for _ in 0..60 {
    before = props.game
    act_at_random(edit rng, edit props)
    after = props.game

    heard.extend(narration.consequences(before, after).filter_map(line => line.for_players))
    if not after.is_running { heard.clear() }
    for name in puzzles {
      expect heard.count(text => text == "{name} fires")
        == if after.fired.has(name) { 1 } else { 0 }
    }

    for object in objects {
      if after.layout.places[object] == before.layout.places[object] { continue }
      expect can_get_at(before.layout.places, before.layout.locked, object)
      expect can_get_at(after.layout.places, before.layout.locked, object)
    }

    expect stands.all(stand => after.things_at(:at(stand)).size <= 1)
    expect after.has_power or after.layout.locked.is_empty()
    if after.is_running { expect_playable(props) }
    expect_resettable(props, fresh)
  }
}
