// The replies that describe the room.
import ./controller { Controller }
import ./narration
import ./room { Place }

// What can be seen without opening anything, with contents indented below their holder.
pub fn look(props: Controller, players: [Text]) -> List<Text> {
  game = props.game
  game.check_running()
  var lines: List<Text> = ["{game.design.title}. {game.design.intro}"]
  if not game.has_power { lines.push("The power is off.") }
  lines.extend(listing(props, :floor))
  for player in players {
    held = game.things_at(:held(player))
    lines.push("{player} is here" + if held.is_empty() { "" } else { ", with: {held.join(", ")}" })
  }

  lines
}

pub fn examine(props: Controller, name: Str) -> List<Text> {
  props.game.check_running()
  props.check_in_sight(name)
  thing = props.game.design.things[name]
  var lines: List<Text> = [summary(props, name), thing.text]
  if thing.kind is :dial {
    lines.push("Its positions are: {thing.positions.join(", ")}")
  }

  if not props.game.is_locked(name) { lines.extend(listing(props, :at(name))) }
  lines
}

fn listing(props: Controller, place: Place) -> List<Text> {
  var lines = List<Text>()
  var pending = props.game.things_at(place).reversed().map(name => (copy name, 0))
  while pending.pop() is some((name, depth)) {
    lines.push("  ".repeat(depth) + "- " + summary(props, name))
    if props.game.is_locked(name) { continue }
    for inner in reverse props.game.things_at(:at(name)) { pending.push((inner, depth + 1)) }
  }

  lines
}

fn summary(props: Controller, name: Str) -> Text {
  condition: Text = match props.game.design.things[name].kind {
    :exit | :compartment => if props.game.is_locked(name) { "locked" } else { "open" }
    :object => "loose"
    :scenery => "fixed"
    :sensor => "to knock on"
    :dial => "a dial, at {props.dials[name]}"
    :pedestal => "a pedestal"
  }

  "{name} ({condition})"
}

// For the host: the state of every puzzle and of every thing.
pub fn status(props: Controller, players: [Text]) -> List<Text> {
  game = props.game
  var lines: List<Text> = [
    "game: {if game.is_running { "running" } else { "not running" }}",
    "power: {if game.has_power { "on" } else { "off" }}",
    "players: {if players.is_empty() { "none" } else { players.join(", ") }}",
  ]
  if not props.broken.is_empty() { lines.push("broken: {props.broken.keys().join(", ")}") }
  for name, _ in game.design.puzzles { lines.push("puzzle {name}: {progress(props, name)}") }
  for name, thing in game.design.things {
    place = game.layout.places[name]
    is_placed = thing.kind is :object or place is not :floor
    lines.push(
      summary(props, name) + if is_placed { " " + narration.place(game.design, place) } else { "" }
    )
  }

  lines
}

fn progress(props: Controller, name: Str) -> Text {
  game = props.game
  if game.fired.get(name) is some(cause) { return cause.name }
  puzzle = game.design.puzzles[name]
  if props.obstacle(name) is some(obstacle) { return obstacle }
  if puzzle.needs().first_where(thing => not game.is_in_reach(thing)) is some(thing) {
    return "needs the {thing}, which is locked away"
  }

  "can be solved now"
}
