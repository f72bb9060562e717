import ./protocol
import ./samples { lighthouse_json, read_room }

// Runs each line as ann or as the host, whichever it's meant for.
fn Controller.run(edit self, lines: [Str]) {
  for line in lines {
    match protocol.parse(line) {
      some(:play(action)) => _ = @play("ann", action)
      some(:for_host(:override(action))) => @override(action)
      else => panic("not an action")
    }
  }
}

fn started(description: Str = lighthouse_json) -> Controller {
  var props = Controller(Game(read_room(description)))
  props.run(["start"])
  props
}

const course = ["turn compass east", "turn compass north", "turn compass west"]

test "a sequence that's entered too early has to be entered again" {
  var props = started()
  props.run(course)
  props.run(["bypass gull"])
  expect props.game.fired.keys() == ["gull"]
  props.run(course)
  expect props.game.fired["course"] == :solved
}

test "turns are forgotten in a power cut, and the host's don't count" {
  var props = started()
  props.run(["bypass gull", course[0], course[1], "power off", "power on", course[2]])
  props.run([course[0], course[1], "set compass to west"])
  expect props.game.fired.keys() == ["gull"] and props.dials["compass"] == "west"
  expect props.run(["turn compass up"]) fails :no_position("compass", _)
  expect props.run(["turn shutter up"]) fails :no_such("dial", "shutter")
  expect props.run(["knock compass x"]) fails :no_such("sensor", "compass")
}

test "nothing is sensed without power, but a placement fires when it returns" {
  var props = started()
  props.run(["power off", "knock shutter x.xxx.x", "put lens on lamp"])
  expect props.game.fired.is_empty()
  props.run(["power on"])
  expect props.game.fired.keys() == ["light"]
}

test "a placement that's ready fires as soon as the puzzle before it does" {
  var props = started(
    lighthouse_json.replace(`"opens": ["casket"]`, `"after": ["course"], "opens": ["casket"]`)
  )
  props.run(["unlock chest", "put shell on sill", "put hourglass on mantel"])
  expect props.game.fired.is_empty()
  props.run(["bypass course"])
  expect props.game.fired.keys() == ["course", "time-and-tide"]
}

test "two puzzles with the same rhythm need a knock each, and are bypassed by name" {
  echo =
    `{"name": "echo", "rhythm": {"sensor": "shutter", "pattern": "x.xxx.x"}, "after": ["gull"]},`
  var props = started(lighthouse_json.replace(`{"name": "course"`, echo + `{"name": "course"`))
  props.run(["knock shutter x.xxx.x"])
  expect props.game.fired.keys() == ["gull"]
  expect props.run(["bypass shutter"]) fails :shared_prop("shutter", ["gull", "echo"])
  expect props.run(["bypass logbook"]) fails :no_such("puzzle", "logbook")
  props.run(["knock shutter x...x.x.x...x"])
  expect props.game.fired.keys() == ["gull", "echo"]
}

test "a placement on a broken pedestal fires when that's repaired" {
  var props = started()
  props.run(["unlock chest", "unlock casket", "break lamp"])
  expect props.play("ann", :put("lens", :at("lamp")))
    == [NearMiss { puzzle: "light", detail: "right, but the lamp is broken" }]
  expect props.play("ann", :put("lens", :at("lamp"))) == []
  expect props.game.is_locked("exit")
  props.run(["repair lamp"])
  expect not props.game.is_locked("exit")
  expect props.run(["break lens"]) fails :no_such(_, "lens")
}

test "of the placements that a host's move sets off, just those with that object are bypassed" {
  others = `{"name": "glint", "placement": {"lamp": "lens"}, "after": ["light"]},`
    + `{"name": "tide", "placement": {"sill": "shell"}, "after": ["light"]},`
  var props = started(lighthouse_json.replace(`"puzzles": [`, `"puzzles": [` + others))
  props.run(["unlock chest", "unlock casket", "move shell to sill", "move lens to lamp"])
  expect props.game.fired.map((name, cause) => "{name} {cause}")
    == ["light bypassed", "glint bypassed", "tide solved"]
}

test "the checklist untangles objects that have swapped pedestals" {
  var props = started(lighthouse_json.replace(`"at": "desk"`, `"at": "sill"`))
  props.run(["take shell", "put chart on mantel", "put shell on sill", "reset"])
  lines = checklist.steps(props).map(protocol.format)
  expect lines == ["move chart to floor", "move shell to mantel", "move chart to sill"]
  props.run(lines.map(line => line[..]))
  props.run(["start"])
}
