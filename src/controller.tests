import ./protocol
import ./samples { lighthouse_json, read_room }

// Runs each line as ann or as the host, whichever it's meant for.
fn Controller.run(edit self, lines: [Str]) {
  for line in lines {
    match protocol.parse(line) {
      some(:play(action)) => _ = @play("ann", action)
      some(:for_host(:override(action))) => @override(action)
      else => panic("not an action")
    }
  }
}

fn started(description: Str = lighthouse_json) -> Controller {
  var controller = Controller(Game(read_room(description)))
  controller.run(["start"])
  controller
}

const course = ["turn compass east", "turn compass north", "turn compass west"]

test "a sequence that's entered too early has to be entered again" {
  var controller = started()
  controller.run(course)
  controller.run(["bypass gull"])
  expect controller.game.fired.keys() == ["gull"]
  controller.run(course)
  expect controller.game.fired["course"] == :solved
}

test "turns are forgotten in a power cut, and the host's don't count" {
  var controller = started()
  controller.run(["bypass gull", course[0], course[1], "power off", "power on", course[2]])
  controller.run([course[0], course[1], "set compass to west"])
  expect controller.game.fired.keys() == ["gull"] and controller.dials["compass"] == "west"
  expect controller.run(["turn compass up"]) fails :no_position("compass", _)
  expect controller.run(["turn shutter up"]) fails :no_such("dial", "shutter")
  expect controller.run(["knock compass x"]) fails :no_such("sensor", "compass")
}

test "nothing is sensed without power, but a placement fires when it returns" {
  var controller = started()
  controller.run(["power off", "knock shutter x.xxx.x", "put lens on lamp"])
  expect controller.game.fired.is_empty()
  controller.run(["power on"])
  expect controller.game.fired.keys() == ["light"]
}

test "a placement that's ready fires as soon as the puzzle before it does" {
  var controller = started(
    lighthouse_json.replace(`"opens": ["casket"]`, `"after": ["course"], "opens": ["casket"]`)
  )
  controller.run(["unlock chest", "put shell on sill", "put hourglass on mantel"])
  expect controller.game.fired.is_empty()
  controller.run(["bypass course"])
  expect controller.game.fired.keys() == ["course", "time-and-tide"]
}

test "two puzzles with the same rhythm need a knock each, and are bypassed by name" {
  echo =
    `{"name": "echo", "rhythm": {"sensor": "shutter", "pattern": "x.xxx.x"}, "after": ["gull"]},`
  var controller = started(lighthouse_json.replace(`{"name": "course"`, echo + `{"name": "course"`))
  controller.run(["knock shutter x.xxx.x"])
  expect controller.game.fired.keys() == ["gull"]
  expect controller.run(["bypass shutter"]) fails :shared_prop("shutter", ["gull", "echo"])
  expect controller.run(["bypass logbook"]) fails :no_such("puzzle", "logbook")
  controller.run(["knock shutter x...x.x.x...x"])
  expect controller.game.fired.keys() == ["gull", "echo"]
}

test "a placement on a broken pedestal fires when that's repaired" {
  var controller = started()
  controller.run(["unlock chest", "unlock casket", "break lamp"])
  expect controller.play("ann", :put("lens", :at("lamp")))
    == [NearMiss { puzzle: "light", detail: "right, but the lamp is broken" }]
  expect controller.play("ann", :put("lens", :at("lamp"))) == []
  expect controller.game.is_locked("exit")
  controller.run(["repair lamp"])
  expect not controller.game.is_locked("exit")
  expect controller.run(["break lens"]) fails :no_such(_, "lens")
}

test "of the placements that a host's move sets off, just those with that object are bypassed" {
  others = `{"name": "glint", "placement": {"lamp": "lens"}, "after": ["light"]},`
    + `{"name": "tide", "placement": {"sill": "shell"}, "after": ["light"]},`
  var controller = started(lighthouse_json.replace(`"puzzles": [`, `"puzzles": [` + others))
  controller.run(["unlock chest", "unlock casket", "move shell to sill", "move lens to lamp"])
  expect controller.game.fired.map((name, cause) => "{name} {cause}")
    == ["light bypassed", "glint bypassed", "tide solved"]
}

test "the checklist untangles objects that have swapped pedestals" {
  var controller = started(lighthouse_json.replace(`"at": "desk"`, `"at": "sill"`))
  controller.run(["take shell", "put chart on mantel", "put shell on sill", "reset"])
  lines = checklist.steps(controller).map(protocol.format)
  expect lines == ["move chart to floor", "move shell to mantel", "move chart to sill"]
  controller.run(lines.map(line => line[..]))
  controller.run(["start"])
}
