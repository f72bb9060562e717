import ./samples { lighthouse, lighthouse_json, read_room }

fn running() -> Game {
  var game = Game(lighthouse())
  game.start()
  game
}

test "a room that can't be finished is refused" {
  lens_in_own_casket = lighthouse_json.replace(`"mantel": "hourglass"`, `"mantel": "lens"`)
  expect Game(read_room(lens_in_own_casket)) fails Flaw { name: "time-and-tide", .. }
  expect Game(read_room(lighthouse_json.replace(`["gull"]`, `["light"]`))) fails Flaw { .. }
}

test "the exit opens on request and on loss of power, and stays open while that's off" {
  var game = running()
  expect game.is_locked(exit)
  game.open_exit()
  expect not game.is_locked(exit) and game.is_locked("desk")

  game.lock(exit)
  game.set_power(false)
  expect game.layout.locked.is_empty()
  expect game.lock(exit) fails :no_power
  game.set_power(true)
  expect game.layout.locked.is_empty()
}

test "a puzzle fires once in each game" {
  var game = running()
  game.fire("gull", :bypassed)
  expect not game.is_locked("desk") and game.is_locked("chest")
  game.move("chart", :floor)
  game.lock("desk")
  expect game.fire("gull", :solved) fails :already_fired("gull")
  expect game.is_locked("desk")

  game.reset()
  expect game.fire("gull", :solved) fails :not_running
  game.start()
  game.fire("gull", :solved)
  expect not game.is_locked("desk")
}

test "a compartment can't be relocked on what opens it" {
  var game = running()
  game.set_power(false)
  game.set_power(true)
  game.move("shell", :at("casket"))
  expect game.lock("casket") fails :needed_to_open("casket", ["shell"])
  game.move("shell", :at("chest"))
  game.lock("casket")
  game.lock("chest")
}

// The key opens the safe, and the coin opens the tin. The vault is opened by a knock, but only
// after the key has been used.
const bank = """
  \{"title": "", "intro": "", "things": [
    \{"name": "wall", "kind": "sensor", "text": ""}, \{"name": "stand", "kind": "pedestal", "text": ""},
    \{"name": "key", "kind": "object", "text": ""}, \{"name": "coin", "kind": "object", "text": ""},
    \{"name": "safe", "kind": "compartment", "text": ""},
    \{"name": "tin", "kind": "compartment", "text": ""},
    \{"name": "vault", "kind": "compartment", "text": ""},
    \{"name": "tray", "kind": "compartment", "text": "", "at": "vault"}
  ], "puzzles": [
    \{"name": "by-key", "placement": \{"stand": "key"}, "opens": ["safe"]},
    \{"name": "by-coin", "placement": \{"stand": "coin"}, "opens": ["tin", "tray"]},
    \{"name": "by-knock", "rhythm": \{"sensor": "wall", "pattern": "x.xx"}, "after": ["by-key"],
     "opens": ["vault", "exit"]}
  ]}
  """

test "nor on what opens it indirectly" {
  var game = Game(read_room(bank))
  for latch in ["safe", "tin", "vault", "tray"] { game.unlock(latch) }
  game.move("key", :at("tray"))
  expect game.lock("vault") fails :needed_to_open("vault", ["key"])

  game.move("key", :at("tin"))
  game.move("coin", :at("safe"))
  game.lock("tin")
  expect game.lock("safe") fails :needed_to_open("safe", ["coin"])
}

test "a latch whose puzzle has fired is relocked only on what the players are done with" {
  var game = running()
  game.fire("course", :solved)
  expect game.lock("chest") fails :still_needed("chest", "hourglass", "time-and-tide")
  game.move("hourglass", :floor)
  expect game.lock("chest") fails :still_needed("chest", "lens", "light")

  game.fire("light", :bypassed)
  game.lock("chest")
  expect game.lock(exit) fails :already_won
}

test "a clue is kept within reach, as a key is" {
  var game = running()
  game.fire("gull", :solved)
  expect game.lock("desk") fails :still_needed("desk", "chart", "course")
  game.unlock("chest")
  game.move("chart", :at("chest"))
  expect game.lock("chest") fails :needed_to_open("chest", ["chart"])
}

test "nothing passes through a locked door, and a pedestal holds one object" {
  var game = running()
  game.unlock("casket")
  expect game.move("lens", :floor) fails :locked("chest")
  expect game.move("shell", :at("casket")) fails :locked("chest")
  expect game.lock("casket") fails :locked("chest")
  expect game.move("compass", :floor) fails :no_such(_, "compass")
  expect game.move("shell", :at("compass")) fails :no_such(_, "compass")

  game.unlock("chest")
  expect game.move("lens", :at("mantel")) fails :occupied("mantel", "shell")
  game.move("lens", :held("ann"))
  expect game.things_at(:held("ann")) == ["lens"] and game.things_at(:at("casket")).is_empty()
}
