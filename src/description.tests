import ./samples { lighthouse, lighthouse_json, read_room }

// Returns what's wrong with the sample room after one edit.
fn flaw_after(original: Str, edited: Str) -> Text {
  expect lighthouse_json.count(original) == 1
  _ = read_room(lighthouse_json.replace(original, edited)) catch e {
    return match e {
      Flaw(flaw) => "{flaw.name}: {flaw.problem}"
      json.Error(error) => "{error}"
    }
  }

  "nothing"
}

test "the sample room is read" {
  design = lighthouse()
  expect design.barriers(design.things["lens"].home) == ["chest", "casket"]
  expect design.barriers(design.things["shell"].home).is_empty()
  expect design.things["exit"].opener == "light"
  expect design.puzzles["time-and-tide"].solution.needs()
    == ["sill", "mantel", "shell", "hourglass"]
}

test "a mistake in a thing is named" {
  expect flaw_after(`"name": "logbook"`, `"name": "lamp"`) == "lamp: that name is already in use"
  expect flaw_after(`"name": "logbook"`, `"name": "floor"`) == "floor: that name is already in use"
  expect flaw_after(`"name": "logbook"`, `"name": "Log book"`).contains("must be 1 to 32")
  expect flaw_after("A conch.", `A conch.\nok`).contains("must be one line")
  expect flaw_after(`"scenery"`, `"exit"`) == "logbook: the room already has its exit"
  expect flaw_after(`"south"`, `"east"`).starts_with("compass: a dial needs two or more")
  expect flaw_after(`"dial"`, `"sensor"`) == "compass: only a dial has positions"
  expect flaw_after(`"at": "desk"`, `"at": "chest"`).starts_with("chart: chest isn't a compartment")
  expect flaw_after(`"at": "desk"`, `"at": "mantel"`).starts_with("chart: mantel holds one")
  expect flaw_after(`["desk"]`, "[]") == "desk: no puzzle opens it"
  expect flaw_after(`["exit"]`, "[]") == "exit: no puzzle opens it"
}

test "a mistake in a puzzle is named" {
  expect flaw_after(`["chest"]`, `["desk"]`) == "course: gull already opens desk"
  expect flaw_after(`["chest"]`, `["lamp"]`) == "course: there's no compartment called lamp"
  expect flaw_after(`["gull"]`, `["tern"]`) == "course: there's no puzzle called tern"
  expect flaw_after(`["chart"]`, `["map"]`) == "course: there's no thing called map"
  expect flaw_after("x.xxx.x", "x.x").starts_with("gull: a pattern has three or more")
  expect flaw_after("x.xxx.x", "x".repeat(257)) == "gull: a pattern has at most 256 beats"
  expect flaw_after(`"compass", "west"`, `"compass", "up"`) == "course: compass has no position up"
  expect flaw_after(`"mantel": "hourglass"`, `"mantel": "shell"`).contains("two pedestals")
  expect flaw_after(`"lamp": "lens"`, `"mantel": "shell"`).contains("solved before the game")
  expect flaw_after(`"lamp": "lens"`, `"lamp": "desk"`) == "light: there's no object called desk"
  expect flaw_after(`"placement": {"lamp": "lens"},`, "").starts_with("light: it needs exactly one")
}

// Each line that README.md gives for using a thing of this kind, and what it has to mean.
fn uses_of(kind: Kind, name: Str) -> List<(Text, protocol.Command)> {
  turn = Turn { dial: name, position: "east" }
  match kind {
    :sensor => [
      ("knock {name}", :start_tapping(name)),
      ("knock {name} x.xx", :play(:knock(name, [2, 1], []))),
    ]
    :dial => [
      ("turn {name} to east", :play(:turn(turn))),
      ("set {name} to east", :for_host(:override(:set_dial(turn)))),
    ]
    :object => [
      ("take {name}", :play(:pick_up(name))),
      ("drop {name}", :play(:put(name, :floor))),
      ("put {name} on sill", :play(:put(name, :at("sill")))),
      ("move {name} to sill", :for_host(:override(:move(name, :at("sill"))))),
    ]
    :pedestal | :compartment => [
      ("put shell on {name}", :play(:put("shell", :at(name)))),
      ("put shell in {name}", :play(:put("shell", :at(name)))),
      ("move shell to {name}", :for_host(:override(:move("shell", :at(name))))),
    ]
    :scenery | :exit => [("look {name}", :examine(name))]
  }
}

test "a thing that's named for a word of the commands is refused, or else can be used" {
  original = each("shutter", "compass", "shell", "sill", "desk", "logbook")
  name = each("on", "off", "in", "at", "to", "all", "the", "out", "x", "floor", "exit", "knock")
  design = read_room(lighthouse_json.replace("\"{original}\"", "\"{name}\"")) catch Flaw(flaw) {
    expect flaw.name == name
    expect name is "floor" | "exit" or (original, name) == ("shutter", "on")
    return
  }

  for (line, command) in uses_of(design.things[name].kind, name) {
    expect protocol.parse(line) == command
  }
}
