// Random players and a careless host are let loose in random rooms. After each action, the room is
// compared with a plain model, and the game is both played to the end and reset.
import random { Rng }
import ./chance {
  boxes, objects, puzzles, random_description, random_override, random_play, stands,
}
import ./checklist
import ./controller { Controller }
import ./game { Game }
import ./model { can_finish, can_get_at, may_lock }
import ./narration
import ./protocol

// A room is accepted exactly when the model can finish it.
fn random_game(edit rng: Rng) -> Game {
  loop {
    design = random_description(edit rng).to_room() catch _ { continue }
    homes = Map.of(design.things.keys(), name => (name, design.things[name].home))
    is_sound = can_finish(design, homes, Set.of(boxes + ["exit"]), Set())
    game = Game(design) catch _ {
      expect not is_sound
      continue
    }

    expect is_sound
    return game
  }
}

// ## What has to work from any state

// With power and working props, a player finishes by playing alone.
fn expect_playable(take props: Controller) {
  props.override(:power(true))
  for prop in props.broken.keys() { props.override(:repair(prop)) }
  for _ in puzzles {
    for name in puzzles {
      if not props.game.fired.has(name) {
        try_to_solve(edit props, name) catch _ {}
      }
    }
  }

  expect props.game.fired.size == puzzles.size and not props.game.is_locked("exit")
}

fn try_to_solve(edit props: Controller, name: Str) {
  match copy props.game.design.puzzles[name].solution {
    :rhythm(rhythm) => _ = props.play("ann", :knock(rhythm.sensor, rhythm.gaps))
    :sequence(turns) => for turn in turns { _ = props.play("ann", :turn(turn)) }
    :placement(spots) => for spot in spots {
      for other in props.game.things_at(:at(spot.pedestal)) {
        _ = props.play("ann", :pick_up(other))
      }

      _ = props.play("ann", :put(spot.object, :at(spot.pedestal)))
    }
  }
}

// The host types each line of the checklist, and gets the room back as it was at the start.
fn expect_resettable(take props: Controller, fresh: Controller) {
  for step in checklist.steps(props) {
    some(:for_host(:override(typed))) =
      protocol.parse(protocol.format(step)) else panic("unreadable")
    props.override(typed)
  }

  props.override(:start)
  expect props.game.layout == fresh.game.layout and props.game.fired.is_empty()
  expect props.dials == fresh.dials and props.broken.is_empty() and props.game.has_power
}

// ## The test

fn act_at_random(edit rng: Rng, edit props: Controller) {
  if rng.below(20) == 0 { return props.open_exit() }
  if rng.below(3) == 0 {
    _ = props.play("ann", random_play(edit rng)) catch _ { return }
    return
  }

  action = random_override(edit rng)
  before = props.game
  props.override(action) catch refusal {
    if action is :lock(latch) { expect not may_lock(before, latch) }
    if refusal is :needed_to_open(_, things) { expect not things.is_empty() }
    return
  }

  if action is :lock(latch) {
    expect may_lock(before, latch) and props.game.is_locked(latch)
  }
}

test "whatever anyone does, the game can be finished and the room can be reset" (seed: u32) {
  set_time_limit(120s)
  var rng = random.new(seed), props = Controller(random_game(edit rng)), heard = List<Text>()
  props.override(:start)
  fresh = props
  for _ in 0..60 {
    before = props.game
    act_at_random(edit rng, edit props)
    after = props.game

    heard.extend(narration.consequences(before, after).filter_map(line => line.for_players))
    if not after.is_running { heard.clear() }
    for name in puzzles {
      expect heard.count(text => text == "{name} fires")
        == if after.fired.has(name) { 1 } else { 0 }
    }

    for object in objects {
      if after.layout.places[object] == before.layout.places[object] { continue }
      expect can_get_at(before.layout.places, before.layout.locked, object)
      expect can_get_at(after.layout.places, before.layout.locked, object)
    }

    expect stands.all(stand => after.things_at(:at(stand)).size <= 1)
    expect after.has_power or after.layout.locked.is_empty()
    if after.is_running { expect_playable(props) }
    expect_resettable(props, fresh)
  }
}
