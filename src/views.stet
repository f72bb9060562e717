// The replies that describe the room.
import ./controller { Controller }
import ./narration
import ./room { Kind, Place }

pub data Seen { name: Text, kind: Kind, place: Place, is_locked: Bool, position: Text? }

// What can be seen without opening anything, with contents indented below their holder.
pub fn look(controller: Controller, players: [Text]) -> List<Text> {
  game = controller.game
  game.check_running()
  var lines: List<Text> = ["{game.design.title}. {game.design.intro}"]
  if not game.has_power { lines.push("The power is off.") }
  seen = sight(controller)
  lines + listing(seen, :floor) + company(seen, players)
}

pub fn examine(controller: Controller, name: Str) -> List<Text> {
  controller.game.check_running()
  controller.check_in_sight(name)
  thing = controller.game.design.things[name]
  var lines: List<Text> = [see(controller, name).summary(), thing.text]
  if thing.kind is :dial {
    lines.push("Its positions are: {thing.positions.join(", ")}")
  }

  if thing.kind is :compartment | :pedestal { lines.extend(listing(sight(controller), :at(name))) }
  lines
}

// Listings are made from this alone, so they can't show what's locked away.
pub fn sight(controller: Controller) -> List<Seen> {
  claim result.size == controller.game.reachable().size
  claim every i, name in controller.game.reachable() { result[i] == see(controller, name) }

  controller.game.things_in_reach().map(name => see(controller, name))
}

pub fn see(controller: Controller, name: Str) -> Seen {
  Seen {
    name,
    kind: controller.game.design.things[name].kind,
    place: controller.game.layout.places[name],
    is_locked: controller.game.is_locked(name),
    position: controller.dials.get(name),
  }
}

fn listing(seen: [Seen], place: Place) -> List<Text> {
  var lines = List<Text>(), pending = List<(Int, Int)>()
  for i, thing in reverse seen {
    if thing.place == place { pending.push((i, 0)) }
  }

  while pending.pop() is some((next, depth)) {
    outer = seen[next]
    lines.push("  ".repeat(depth) + "- " + outer.summary())
    for i, thing in reverse seen {
      if thing.place is :at(holder) and holder == outer.name { pending.push((i, depth + 1)) }
    }
  }

  lines
}

fn company(seen: [Seen], players: [Text]) -> List<Text> {
  players.map(player => {
    hands = Place.held(player)
    held = seen.filter_map(thing => if thing.place == hands { copy thing.name } else { none })
    "{player} is here" + if held.is_empty() { "" } else { ", with: {held.join(", ")}" }
  })
}

fn Seen.summary(self) -> Text {
  condition: Text = match @kind {
    :exit | :compartment => if @is_locked { "locked" } else { "open" }
    :object => "loose"
    :scenery => "fixed"
    :sensor => "to knock on"
    :dial => "a dial, at {@position else panic("a dial has a position")}"
    :pedestal => "a pedestal"
  }

  "{@name} ({condition})"
}

// For the host: the state of every puzzle and of every thing.
pub fn status(controller: Controller, players: [Text]) -> List<Text> {
  game = controller.game
  var lines: List<Text> = [
    "game: {if game.is_running { "running" } else { "not running" }}",
    "power: {if game.has_power { "on" } else { "off" }}",
    "players: {if players.is_empty() { "none" } else { players.join(", ") }}",
  ]
  if not controller.broken.is_empty() {
    lines.push("broken: {controller.broken.keys().join(", ")}")
  }

  for name, _ in game.design.puzzles {
    lines.push("puzzle {name}: {controller.progress(name).explanation()}")
  }

  for name, thing in game.design.things {
    place = game.layout.places[name]
    is_placed = thing.kind is :object or place is not :floor
    lines.push(
      see(controller, name).summary()
        + if is_placed { " " + narration.place(game.design, place) } else { "" }
    )
  }

  lines
}
