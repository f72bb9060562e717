// Works out how to put the room back as it was designed.
import ./controller { Controller, Override }
import ./game { Game }
import ./room { Turn }

// Returns what the host has to do, in order. It's empty once the room is ready for a game.
pub fn steps(controller: Controller) -> List<Override> {
  game = controller.game
  things = game.design.things
  names = things.keys()
  strays = names.filter(name => game.layout.places[name] != things[name].home)
  turned =
    controller.dials.keys().filter(dial => controller.dials[dial] != things[dial].positions[0])
  compartments = names.filter(name => things[name].kind is :compartment)
  ajar = compartments.filter(name => not game.is_locked(name))

  // The host has to get at everything that needs work, and at the home of each stray object.
  var to_open = Set.of(ajar)
  for name in strays + turned + ajar {
    to_open.extend(game.design.barriers(game.layout.places[name]))
    to_open.extend(game.design.barriers(things[name].home))
  }

  var list = List<Override>()
  if game.is_running { list.push(:reset) }
  if not game.has_power { list.push(:power(true)) }
  for prop in controller.broken { list.push(:repair(prop)) }
  for name in compartments {
    if to_open.has(name) and game.is_locked(name) { list.push(:unlock(name)) }
  }

  list.append(moves_home(game, strays))
  for dial in turned {
    list.push(:set_dial(Turn { dial, position: things[dial].positions[0] }))
  }

  // Locks come last, when nothing is in the wrong compartment, and from the inside out.
  for name in reverse compartments {
    if to_open.has(name) { list.push(:lock(name)) }
  }

  list
}

// A pedestal holds one object, so whatever is on it has to go before its own can return.
fn moves_home(game: Game, strays: [Text]) -> List<Override> {
  var list = List<Override>(), returning = List<Text>()
  for object in strays {
    home = game.design.things[object].home
    if home is :at(holder) and game.design.has(:pedestal, holder) {
      returning.push(object)
    } else {
      list.push(:move(object, home))
    }
  }

  for i, object in returning {
    home = game.design.things[object].home
    in_the_way = returning[i + 1..].first_where(other => game.layout.places[other] == home)
    if in_the_way is some(other) { list.push(:move(other, :floor)) }
    list.push(:move(object, home))
  }

  list
}
