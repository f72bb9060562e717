// Random players and a careless host are let loose in random rooms. After each action, the room is
// compared with a plain model, and the game is both played to the end and reset.
import random { Rng }
import ./chance { boxes, objects, players, puzzles, random_description, random_step, stands }
import ./checklist
import ./controller { Controller }
import ./game { Game }
import ./model { Model, Step, can_finish, can_get_at }
import ./model_notes { ModelNotes }
import ./protocol
import ./state { State }
import ./views

// A room is accepted exactly when the model can finish it.
fn random_game(edit rng: Rng) -> Game {
  loop {
    design = random_description(edit rng).to_room() catch _ { continue }
    homes = Map.of(design.things.keys(), name => (name, design.things[name].home))
    is_sound = can_finish(design, homes, Set.of(boxes + ["exit"]), Set())
    game = Game(design) catch _ {
      expect not is_sound
      continue
    }

    expect is_sound
    return game
  }
}

// ## What has to work from any state

// With power and working props, a player finishes alone once the others have put things down.
fn expect_playable(take controller: Controller) {
  controller.override(:power(true))
  for prop in controller.broken.keys() { controller.override(:repair(prop)) }
  for object in objects {
    if controller.game.layout.places[object] is :held(player) and player != "ann" {
      _ = controller.play(copy player, :put(object, :floor))
    }
  }

  for _ in puzzles {
    for name in puzzles {
      if not controller.game.fired.has(name) {
        try_to_solve(edit controller, name) catch _ {}
      }
    }
  }

  expect controller.game.fired.size == puzzles.size and not controller.game.is_locked("exit")
}

fn try_to_solve(edit controller: Controller, name: Str) {
  match copy controller.game.design.puzzles[name].solution {
    :rhythm(rhythm) => _ = controller.play("ann", :knock(rhythm.sensor, rhythm.gaps, []))
    :sequence(turns) => for turn in turns { _ = controller.play("ann", :turn(turn)) }
    :placement(spots) => for spot in spots {
      for other in controller.game.things_at(:at(spot.pedestal)) {
        _ = controller.play("ann", :pick_up(other))
      }

      _ = controller.play("ann", :put(spot.object, :at(spot.pedestal)))
    }
  }
}

// The host types each line of the checklist, and gets the room back as it was at the start.
fn expect_resettable(take controller: Controller, fresh: Controller) {
  for step in checklist.steps(controller) {
    some(:for_host(:override(typed))) =
      protocol.parse(protocol.format(step)) else panic("unreadable")
    controller.override(typed)
  }

  controller.override(:start)
  expect controller.game.layout == fresh.game.layout and controller.game.fired.is_empty()
  expect controller.dials == fresh.dials
    and controller.broken.is_empty()
    and controller.game.has_power
}

// ## The test

type Playtest {
  state: State,
  unaided: State,  // The same room with no `hint_every`, where nobody asks for a hint.
  model: Model,
  fresh: Controller,       // As the first game began.
  heard: List<Text> = [],  // What the players have been told in this game.
  games: List<ModelNotes> = [],
  now: MonotonicTime,
}

fn Playtest.new(game: Game) -> Playtest {
  var plain = copy game.design.value, fresh = Controller(game)
  for _, edit puzzle in plain.puzzles { puzzle.hint_every = none }
  fresh.override(:start)
  Playtest {
    state: with_players(game),
    unaided: with_players(Game(plain)),
    model: Model(game.design),
    fresh,
    now: Clock.monotonic(),
  }
}

fn with_players(game: Game) -> State {
  var shared = State(game)
  for player in players { shared.join(player) }
  shared
}

// The server drops the draft of a refused change. This doesn't, so it also shows that there's
// nothing to drop.
fn carry_out(edit shared: State, step: Step, now: MonotonicTime) {
  match step {
    :play(player, action) => shared.play(player, action, now)
    :override(action) => shared.override(action, now)
    :ask_for_exit(player) => shared.open_exit(player)
    :reconnect(player) => {
      shared.leave(player)
      shared.join(player)
    }
  }
}

fn Playtest.take_step(edit self, step: Step) {
  before = @model
  first_notice = @state.notices.end()
  first_miss = @state.misses_from(0).1
  var is_accepted = true
  carry_out(edit @state, step, @now) catch refusal {
    if refusal is :needed_to_open(_, things) { expect not things.is_empty() }
    is_accepted = false
  }

  is_allowed = @model.take_step(step)
  expect (step, is_accepted) == (step, is_allowed)
  @expect_model_to_agree()
  @expect_true_status()
  @expect_no_harm(before)
  @expect_the_same_unaided(step, is_accepted)
  told = @told_from(first_notice)
  @expect_fair_telling(told, before)

  if is_allowed and step is :override(:start) { @games.push(ModelNotes(@games.size + 1)) }
  if edit @games.last() is some(notes) {
    misses = @state.misses_from(first_miss).0
    missed = puzzles.filter(name => misses.any(line => line.contains(" on {name}: ")))
    hints = missed.filter_map(name => notes.note_miss(@model, name)).map(text => "* Hint: {text}")
    notes.note_step(@model, step)
    expect told == told.filter(line => not line.starts_with("* Hint: ")) + hints
  }

  @expect_true_reports()
}

fn Playtest.expect_the_same_unaided(edit self, step: Step, is_accepted: Bool) {
  var is_accepted_unaided = true
  carry_out(edit @unaided, step, @now) catch _ { is_accepted_unaided = false }
  expect is_accepted_unaided == is_accepted
  expect @unaided.controller.game.fired == @state.controller.game.fired
  expect @unaided.misses_from(0) == @state.misses_from(0)
  if @model.is_running { expect @unaided.hints_so_far() == [] }
}

// What the players have been told, from a notice on.
fn Playtest.told_from(self, first_notice: Int) -> List<Text> {
  var lines = List<Text>()
  for number in first_notice..@state.notices.end() {
    notice = @state.notices.get(number) else panic("it has just been added")
    for line in notice.for_players.lines() { lines.push(line) }
  }

  lines
}

fn Playtest.wait(edit self, length: Duration) {
  edit notes = @games[@games.size - 1]
  was_time_up = notes.is_time_up(@model)
  notes.wait(@model, length)
  is_news = notes.is_time_up(@model) and not was_time_up

  @now += length
  expect (@state.deadline() is some(deadline) and deadline <= @now) == is_news
  first_notice = @state.notices.end()
  @state.call_time(@now)
  expect @told_from(first_notice).join("\n") == if is_news { "* Time is up." } else { "" }
  @expect_true_reports()
}

fn Playtest.ask_for_hint(edit self, puzzle: Text?) {
  first_notice = @state.notices.end()
  var is_accepted = true
  @state.give_hint(puzzle) catch _ { is_accepted = false }
  told = @told_from(first_notice).join("\n")

  edit notes = @games[@games.size - 1]
  hint = notes.give_hint(@model, puzzle)
  expect is_accepted == (hint is not none)
  expect told == (hint.map(text => "* Hint: {text}") else "")
  if @model.is_running { expect @state.hints_so_far() == notes.hints }
}

fn Playtest.expect_true_reports(self) {
  for at, notes in @games {
    expect @state.report(at + 1, @now) == notes.report(@model, players.size)
  }
}

fn Playtest.expect_model_to_agree(self) {
  controller = @state.controller
  expect controller.game.layout.places == @model.places
    and controller.game.layout.locked == @model.locked
  expect controller.dials == @model.dials and controller.broken == @model.broken
  expect Set.of(controller.game.fired.keys()) == @model.fired
  expect controller.game.is_running == @model.is_running
    and controller.game.has_power == @model.has_power
}

fn Playtest.expect_true_status(self) {
  lines = views.status(@state.controller, players)
  for name, puzzle in @model.design.puzzles {
    [shown] = lines.filter_map(line => copy (try line.strip_prefix("puzzle {name}: ")))
      else panic("each puzzle has one line")
    if not @model.is_running {
      expect shown == "the game isn't running"
    } else if @model.fired.has(name) {
      expect shown is "solved" | "bypassed"
    } else if not @model.has_power {
      expect shown == "the power is off"
    } else {
      is_solvable = @model.is_ready(name) and puzzle.needs().all(thing => @model.can_see(thing))
      expect (shown == "can be solved now") == is_solvable
    }
  }
}

fn Playtest.expect_no_harm(self, before: Model) {
  after = @state.controller.game
  for object in objects {
    if after.layout.places[object] == before.places[object] { continue }
    expect can_get_at(before.places, before.locked, object)
    expect can_get_at(after.layout.places, before.locked, object)
  }

  expect stands.all(stand => after.things_at(:at(stand)).size <= 1)
  expect after.has_power or after.layout.locked.is_empty()
}

// Each puzzle's message is said once in a game, and nothing that's out of sight is named.
fn Playtest.expect_fair_telling(edit self, lines: [Text], before: Model) {
  for thing, _ in @model.places {
    if thing == "exit" or (@model.is_running and @model.can_see(thing)) { continue }
    expect lines.filter(line => line.trim_suffix(".").words().has(thing)) == []
  }

  if before.is_running and not @model.is_running { @heard.clear() }
  @heard.extend(lines)
  for name in puzzles {
    expect @heard.count(line => line == "* {name} fires")
      == if @model.fired.has(name) { 1 } else { 0 }
  }
}

fn Playtest.start_a_game(edit self) {
  for action in checklist.steps(@state.controller) { @take_step(:override(action)) }
  @take_step(:override(:start))
  expect @state.controller.game.is_running and @heard.all(line => not line.ends_with("fires"))
}

test "whatever anyone does, game after game can be finished and the room can be reset" (seed: u32) {
  set_time_limit(120s)
  var rng = random.new(seed), playtest = Playtest(random_game(edit rng))
  for step_count in [60, 20, 20] {
    playtest.start_a_game()
    for _ in 0..step_count {
      playtest.wait(rng.below(8) * 250ms)
      if rng.below(6) == 0 { playtest.ask_for_hint(none) }
      if rng.below(6) == 0 { playtest.ask_for_hint(chance.pick(edit rng, puzzles)) }
      if rng.below(4) == 0 { playtest.take_step(chance.knock_out_of_time(edit rng)) }
      playtest.take_step(random_step(edit rng, playtest.model.design))
      controller = playtest.state.controller
      if controller.game.is_running { expect_playable(controller) }
      expect_resettable(controller, playtest.fresh)
    }
  }
}
