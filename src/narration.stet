// Puts what happens in the room into words.
import ./controller { NearMiss, Override, Play }
import ./game { Game }
import ./hints { Hint }
import ./room { Place, Room }
import ./stopwatch

// One thing that happened, as the host is told it, and as the players are if they can tell.
pub data Line { for_hosts: Text, for_players: Text? = none }

pub fn public(text: Str) -> Line { Line { for_hosts: text, for_players: text } }

// Between games the players wait outside, so they don't see where the host hides things.
fn in_room(game: Game, text: Str) -> Line {
  if game.is_running { public(text) } else { Line { for_hosts: text } }
}

pub fn place(design: Room, place: Place) -> Text {
  match place {
    :floor => "on the floor"
    :held(player) => "with {player}"
    :at(holder) => if design.has(:pedestal, holder) { "on the {holder}" } else { "in the {holder}" }
  }
}

pub fn play(game: Game, player: Str, action: Play) -> Line {
  public(match action {
    :pick_up(object) => "{player} takes the {object}."
    :put(object, to) => "{player} puts the {object} {place(game.design, to)}."
    :turn(turn) => "{player} turns the {turn.dial} to {turn.position}."
    :knock(sensor, gaps, _) =>
      "{player} knocks {(gaps.size + 1).with_noun("time", "times")} on the {sensor}."
  })
}

pub fn near_miss(miss: NearMiss, player: Str, time: Duration) -> Text {
  "{stopwatch.format(time)} {player} on {miss.puzzle}: {miss.detail}"
}

pub fn hint(design: Room, given: Hint) -> Line { public("Hint: {given.text(design)}") }

pub fn departure(game: Game, player: Str, dropped: [Text]) -> List<Line> {
  dropped.map(object => in_room(game, "{player} drops the {object}."))
    + [public("{player} leaves.")]
}

pub fn override(game: Game, action: Override) -> List<Line> {
  match action {
    :start => [public("The game begins. {game.design.intro}")]
    :reset => [public("The game is over, and the host is resetting the room.")]
    :power(is_on) => [in_room(game, if is_on { "The power is on." } else { "The power is off." })]
    :unlock(_) | :lock(_) | :bypass(_) => []
    :break_prop(prop) => [Line { for_hosts: "The {prop} is broken." }]
    :repair(prop) => [Line { for_hosts: "The {prop} works." }]
    :set_dial(turn) => [in_room(game, "The host sets the {turn.dial} to {turn.position}.")]
    :move(object, to) => [in_room(game, "The host puts the {object} {place(game.design, to)}.")]
  }
}

// Tells what came of an action, by comparing the game before and after it.
pub fn consequences(before: Game, after: Game) -> List<Line> {
  var lines = List<Line>()
  for name, cause in after.fired {
    if before.fired.has(name) { continue }
    lines.push(Line { for_hosts: "Puzzle {name} is {cause.name}." })
    if after.design.puzzles[name].says is some(text) { lines.push(public(text)) }
  }

  for name, _ in after.design.things {
    match (before.is_locked(name), after.is_locked(name)) {
      (false, true) => lines.push(in_room(after, "The {name} locks."))
      (true, false) => lines.push(release(after, name))
      else => {}
    }
  }

  lines
}

fn release(game: Game, latch: Str) -> Line {
  text = "The {latch} clicks open."
  if latch == room.exit { return public(text) }
  if game.is_running and not game.is_in_reach(latch) {
    return Line { for_hosts: text, for_players: "Something clicks, out of sight." }
  }

  in_room(game, text)
}
