// Which actions are near misses, and how the host learns of them.
import server/scenarios { wait }
import ../samples { ballroom }
import ./helpers {
  ask, hints_after, new_misses, perform, puzzle_lines, receive, send, sign_in, with_game,
}
import ./lighthouse { course, is_chest_open, steer }

with scenarios

const one_dial = `{"title": "", "intro": "", "things": [`
  + `{"name": "dial", "kind": "dial", "text": "", "positions": ["a", "b", "c"]}], "puzzles": [`
  + `{"name": "first", "sequence": [["dial", "a"], ["dial", "b"], ["dial", "c"]]},`
  + `{"name": "second", "sequence": [["dial", "a"], ["dial", "c"], ["dial", "b"]],`
  + ` "opens": ["exit"]}]}`

test "each host polls the near misses that are new to them, and players aren't told" {
  with_game(() => {
    wait(65s)
    expect send("ann", "knock shutter x.xxx") == "* ann knocks 4 times on the shutter.\nok"
    perform("ann", ["knock shutter xx"])
    perform("ann", course)
    _ = receive("host")
    expect send("host", "misses").lines() == [
      "  1:05 ann on gull: knock 5 was missing",
      "  1:05 ann on course: right, but gull comes first",
      "ok",
    ]
    expect send("host", "misses") == "ok"
    expect send("host", "misses all").lines().size == 3
    expect send("ann", "misses") == "no: only a host can do that"

    sign_in("helper")
    expect send("helper", "misses").lines().size == 3
  })
}

test "an object on the floor, half of a placement and a lone knock aren't near misses" {
  with_game(() => {
    expect send("ann", "put shell on floor") == "* ann puts the shell on the floor.\nok"
    expect send("ann", "put shell in sill") == "* ann puts the shell on the sill.\nok"
    expect send("ann", "knock shutter ..x.") == "* ann knocks 1 time on the shutter.\nok"
    expect ask("host", "misses") == []
  })
}

test "each wrong entry of a sequence is one near miss" {
  with_game(() => {
    perform("host", ["bypass gull"])
    _ = steer("east west north ".repeat(3))
    miss: Text =
      "ann on course: the right turns in the wrong order: compass east, compass west, compass north"
    expect new_misses() == [miss, miss, miss]

    _ = steer("east south west east north west")
    expect is_chest_open()
    expect new_misses() == ["ann on course: turn 2 was compass south, not compass north"]
  })
}

test "the turns of a near miss still count toward the right answer" {
  with_game(() => {
    perform("host", ["bypass gull"])
    _ = steer("west east north")
    expect new_misses() is [miss] and miss.contains("wrong order")
    _ = steer("west")
    expect is_chest_open()
  })
}

// ## Actions that aren't tries

test "solving one puzzle is no near miss for another, and doesn't spend its hint" {
  room_json = ballroom
    .replace(` "opens": ["exit"],`, "")
    .replace(`"name": "march",`, `"name": "march", "opens": ["exit"],`)
  with_game(room_json, () => {
    expect hints_after("ann", "knock door x.xx") == []
    expect puzzle_lines() == ["waltz: solved", "march: can be solved now"]
    expect new_misses() == [] and ask("ann", "hints") == []

    expect hints_after("ann", "knock door x.xx") == ["Two."]
    expect new_misses() == ["ann on march: the right number of knocks, but out of time"]
  })
}

test "the turns that solve one sequence are no near miss for another, then or later" {
  with_game(one_dial, () => {
    for position in "a b c a c b".words() { perform("ann", ["turn dial to {position}"]) }
    expect puzzle_lines() == ["first: solved", "second: solved"]
    expect ask("host", "misses all") == []
    expect ask("host", "report").count(line => line.ends_with("near misses 0")) == 2
  })
}

test "the finishing action brings no near miss or hint, even for a puzzle that it readied" {
  room_json = ballroom.replace(`"xx.x"}`, `"x.xxx"}, "after": ["waltz"]`)
  with_game(room_json, () => {
    expect send("ann", "knock door x.xx")
      == "* ann knocks 3 times on the door.\n* The exit clicks open.\nok"
    for line in ["report", "report all"] {
      expect ask("host", line)[2].ends_with("hints 0, near misses 0")
    }
  })
}
