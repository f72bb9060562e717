// Rhythms that are tapped out on the Enter key.
import server/scenarios { close, wait, write_bytes }
import ../samples { lighthouse_json }
import ./helpers {
  join, new_misses, outcome, perform, receive, send, send_and_look_away, tap, with_game,
}

with scenarios

const gull_gaps = [200ms, 100ms, 100ms, 200ms]

const panel_in_a_box = """
  \{"title": "", "intro": "", "things": [
    \{"name": "knob", "kind": "dial", "text": "", "positions": ["low", "high"]},
    \{"name": "box", "kind": "compartment", "text": ""},
    \{"name": "panel", "kind": "sensor", "text": "", "at": "box"}
  ], "puzzles": [
    \{"name": "by-turn", "sequence": [["knob", "high"]], "opens": ["box"]},
    \{"name": "by-knock", "rhythm": \{"sensor": "panel", "pattern": "xxx"}, "opens": ["exit"]}
  ]}
  """

fn lighthouse_with_door() -> Text {
  door = `{"name": "door", "kind": "sensor", "text": ""},`
  rap = `{"name": "rap", "rhythm": {"sensor": "door", "pattern": "xxx"}, "after": ["gull"]},`
  lighthouse_json
    .replace(`"things": [`, `"things": [` + door)
    .replace(`"puzzles": [`, `"puzzles": [` + rap)
}

fn is_rap_solved() -> Bool { send("host", "status").contains("puzzle rap: solved") }

test "a rhythm can be tapped in real time, and tried again" {
  with_game(() => {
    perform("ann", ["knock shutter"])
    wait(1m)
    tap("ann", [400ms, 400ms, 400ms, 400ms])
    expect receive("ann") == ""
    wait(1s)
    expect receive("ann") == "* ann knocks 5 times on the shutter."

    tap("ann", [830ms, 380ms, 420ms, 790ms])
    wait(2s)
    expect receive("ann").ends_with("* The desk clicks open.")
  })
}

test "a command ends the tapping, and isn't held up by it" {
  with_game(() => {
    perform("ann", ["knock on shutter"])
    tap("ann", [400ms])
    expect send("ann", "exit").starts_with("* ann knocks 2 times on the shutter.\n* The exit opens")
    tap("ann", [400ms])
    wait(3s)
    expect receive("ann") == ""
  })
}

test "tapping needs a sensor, has a longest rhythm, and can be cut short by the host" {
  with_game(() => {
    expect outcome("ann", "knock desk") == "no: there's no sensor called desk"
    expect outcome("host", "knock shutter") == "no: only a player who has joined can do that"
    perform("ann", ["knock shutter"])
    expect send("ann", "\n".repeat(256)) == "* ann knocks 256 times on the shutter."
    perform("host", ["reset"])
    wait(2s)
    expect receive("ann").ends_with("* Your knocks are lost: the game hasn't started.")
  })
}

test "a rhythm counts even if its player hangs up in the pause" {
  with_game(() => {
    perform("ann", ["knock shutter"])
    tap("ann", gull_gaps)
    close("ann")
    expect receive("host").ends_with("* The desk clicks open.\n* ann leaves.")
  })
}

// ## Lost knocks

test "a rhythm that's tapped between games doesn't solve a puzzle of the next" {
  with_game(() => {
    perform("ann", ["knock shutter"])
    perform("host", ["reset"])
    _ = receive("ann")
    tap("ann", gull_gaps)
    perform("host", ["start"])
    wait(3s)
    expect send("host", "status").contains("puzzle gull: can be solved now")
    expect receive("ann").contains("* Your knocks are lost")
  })
}

test "a right rhythm on a broken sensor is a near miss, unless its knocks are lost" {
  is_repaired = each(false, true)
  with_game(() => {
    perform("host", ["break shutter"])
    perform("ann", ["knock shutter"])
    tap("ann", gull_gaps)
    if is_repaired { perform("host", ["repair shutter"]) }
    wait(3s)
    expect receive("ann").starts_with("* Your knocks are lost") == is_repaired
    expect new_misses().join("\n")
      == if is_repaired { "" } else { "ann on gull: right, but the shutter is broken" }
  })
}

test "a tapped rhythm counts just if one game sensed all of it, with no power cut" {
  (trouble, remedy, deafens, forgets) = each(
    ("reset\nlock box", "start\nunlock box", true, true),
    ("power off", "power on", true, true),
    ("break panel", "repair panel", true, false),
    ("lock box", "unlock box", true, false),
    ("break knob\npower on", "bypass knob", false, false),
  )

  // The host acts before the knock of that number. 3 is in the pause, and 4 is too late.
  begins = each(0..=3)
  ends = each(begins..=4)
  with_game(panel_in_a_box, () => {
    perform("host", ["unlock box"])
    perform("ann", ["knock panel"])
    for knock in 0..=3 {
      lines = [if knock == begins { trouble } else { "" }, if knock == ends { remedy } else { "" }]
      expect not send("host", lines.join("\n") + "\nhelp").contains("no: ")
      if knock < 3 { _ = send_and_look_away("ann", "\n") }
    }

    wait(3s)
    was_sensed = ends == 0 or not (forgets or (deafens and ends > begins))
    expect send("host", "status").contains("puzzle by-knock: solved") == was_sensed
  })
}

test "a knock in the dark doesn't spoil the rhythm that follows it" {
  with_game(() => {
    perform("host", ["power off"])
    perform("ann", ["knock shutter\n"])
    perform("host", ["power on"])
    expect send("ann", "").ends_with("lost: the room changed while you were knocking.")
    wait(100ms)  // Reading that took the other half of the first gap.
    tap("ann", gull_gaps[1..])
    wait(3s)
    expect receive("ann") == "* ann knocks 5 times on the shutter.\n* A gull cries outside."
  })
}

// ## Rhythms that come too early

test "a rhythm that's tapped too early has to be tapped again" {
  with_game(lighthouse_with_door(), () => {
    perform("ann", ["knock door"])
    tap("ann", [300ms, 300ms])
    perform("host", ["bypass gull"])
    wait(3s)
    expect not is_rap_solved()
    expect new_misses() == ["ann on rap: right, but gull comes first"]

    _ = receive("ann")
    tap("ann", [300ms, 300ms])
    wait(3s)
    expect is_rap_solved()
  })
}

test "a tapped rhythm counts just if the puzzle before it had fired by its first knock" {
  (connection, line) = each(("host", "bypass gull"), ("bo", "knock shutter x.xxx.x"))

  // Gull fires before the knock of that number. 3 is in the pause, and 4 is never.
  fires = each(0..=4)
  with_game(lighthouse_with_door(), () => {
    join("bo")
    perform("ann", ["knock door"])
    for knock in 0..=3 {
      if knock == fires { perform(connection, [line]) }
      if knock == 1 { perform("host", ["bypass course"]) }  // Rap doesn't wait for this one.
      if knock < 3 {
        _ = write_bytes("ann", "\n", 0s)
        wait(1500ms)
      }
    }

    wait(3s)
    expect is_rap_solved() == (fires == 0)
    expect new_misses().join("\n")
      == if fires == 0 { "" } else { "ann on rap: right, but gull comes first" }
  })
}
