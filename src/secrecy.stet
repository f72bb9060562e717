// Proves that a reply to a player doesn't depend on what's locked away. Nothing calls this code.
import ./controller { Controller, Play }
import ./refusal { Refusal }
import ./views

// Two rooms have the same things in reach, in the same state. All else may differ, such as what's
// locked away, how much of it there is, and the puzzles and their answers.
pub spec fn look_alike(a: Controller, b: Controller) -> Bool {
  a.game.is_running == b.game.is_running
    and a.game.has_power == b.game.has_power
    and a.game.design.title == b.game.design.title
    and a.game.design.intro == b.game.design.intro
    and a.game.reachable() == b.game.reachable()
    and every name in a.game.reachable() { is_alike(a, b, name) }
}

spec fn is_alike(a: Controller, b: Controller, name: Str) -> Bool {
  a.game.design.things.get(name) is some(one)
    and b.game.design.things.get(name) is some(other)
    and one.kind == other.kind
    and one.text == other.text
    and one.positions == other.positions
    and a.game.layout.places.get(name) == b.game.layout.places.get(name)
    and a.game.layout.locked.has(name) == b.game.layout.locked.has(name)
    and a.dials.get(name) == b.dials.get(name)
}

type Response = replied(List<Text>) | refused(Refusal)

fn response_of(reply: fn() -> List<Text> fails Refusal) -> Response {
  :replied(reply() catch refusal { return :refused(refusal) })
}

fn refusal_of(attempt: fn() fails Refusal) -> Refusal? {
  attempt() catch refusal { return refusal }
  none
}

pub fn looking_tells_nothing(a: Controller, b: Controller, players: [Text]) -> Bool fails nothing {
  proved require look_alike(a, b)
  claim result

  proof same_sight(a, b)
  response_of(() => views.look(a, players)) == response_of(() => views.look(b, players))
}

pub fn examining_tells_nothing(a: Controller, b: Controller, name: Str) -> Bool fails nothing {
  proved require look_alike(a, b)
  claim result

  proof same_sight(a, b)
  proof same_reach(a, b, name)
  response_of(() => views.examine(a, name)) == response_of(() => views.examine(b, name))
}

pub fn starting_to_tap_tells_nothing(a: Controller, b: Controller, sensor: Str) -> Bool
    fails nothing {
  proved require look_alike(a, b)
  claim result

  proof same_reach(a, b, sensor)
  refusal_of(() => a.check_can_knock(sensor)) == refusal_of(() => b.check_can_knock(sensor))
}

pub fn a_refusal_tells_nothing(
  edit a: Controller,
  edit b: Controller,
  player: Str,
  action: Play,
) -> Bool fails nothing {
  proved require look_alike(a, b)
  claim result

  proof same_refusal(a, b, player, action)
  refusal_of(() => { _ = a.play(player, action) })
    == refusal_of(() => { _ = b.play(player, action) })
}

proof fn same_refusal(a: Controller, b: Controller, player: Str, action: Play) {
  require look_alike(a, b)
  claim a.refusal(player, action) == b.refusal(player, action)

  match action {
    :knock(sensor, _, _) => same_reach(a, b, sensor)
    :turn(turn) => same_reach(a, b, turn.dial)
    :put(object, :at(holder)) => {
      same_reach(a, b, object)
      same_reach(a, b, holder)
      if a.game.can_reach(holder) and a.game.design.is_pedestal(:at(holder)) {
        same_occupant(a, b, holder)
      }
    }
    :pick_up(object) | :put(object, _) => same_reach(a, b, object)
  }
}

proof fn same_reach(a: Controller, b: Controller, name: Str) {
  require look_alike(a, b)
  claim a.game.can_reach(name) == b.game.can_reach(name)
  claim if a.game.can_reach(name) { is_alike(a, b, name) }
}

proof fn same_occupant(a: Controller, b: Controller, pedestal: Text) {
  require look_alike(a, b)
  require a.game.can_reach(pedestal) and a.game.design.is_pedestal(:at(pedestal))
  claim a.game.occupant(pedestal) == b.game.occupant(pedestal)

  same_reach(a, b, pedestal)
  if a.game.occupant(pedestal) is some(thing) {
    prove a.game.can_reach(thing)
    same_reach(a, b, thing)
  }

  if b.game.occupant(pedestal) is some(thing) {
    prove b.game.can_reach(thing)
    same_reach(a, b, thing)
  }
}

proof fn same_sight(a: Controller, b: Controller) {
  require look_alike(a, b)
  claim views.sight(a) == views.sight(b)
}
