// When a puzzle fires, and whether it counts as solved or bypassed.
import tasks
import server/scenarios
import ../samples { lighthouse_json }
import ./helpers {
  ask, join, new_misses, outcome, perform, puzzle_lines, receive, send, send_ok, sign_in, with_game,
}
import ./lighthouse { is_chest_open, play_to_the_end, steer }

with scenarios

test "the sample room can be played to the end" {
  with_game(() => {
    expect send("host", "status").lines()[3..7] == [
      "  puzzle gull: can be solved now",
      "  puzzle course: gull comes first",
      "  puzzle time-and-tide: needs the hourglass, which is locked away",
      "  puzzle light: needs the lens, which is locked away",
    ]
    play_to_the_end()
    expect send("host", "status").count(": solved\n") == 4
    expect outcome("host", "lock exit") == "no: the players have won, so the exit stays open"
  })
}

test "even knocks solve gull with a tolerance of 50, and are a near miss with 49" {
  tolerance = each(50, 49)
  with_game(
    lighthouse_json.replace(`"x.xxx.x"`, `"x.xxx.x", "tolerance": ` + "{tolerance}"),
    () => {
      perform("ann", ["knock shutter xxxxx"])
      expect puzzle_lines().has("gull: solved") == (tolerance == 50)
      expect new_misses().join("\n")
        == if tolerance == 50 {
          ""
        } else {
          "ann on gull: the right number of knocks, but out of time"
        }
    },
  )
}

test "a puzzle that's solved and bypassed at the same time fires once" {
  with_game(() => {
    join("watcher")
    sign_in("helper")
    _ = simulate(
      only: [],
      () => tasks.all(
        () => send("ann", "knock shutter x.xxx.x\nknock shutter x.xxx.x"),
        () => send("host", "bypass gull"),
        () => send("helper", "bypass shutter"),
      ),
    )
    heard = receive("watcher")
    expect heard.count("A gull cries") == 1 and heard.count("The desk clicks open") == 1
  })
}

// ## Answers that come while a puzzle isn't ready

test "turns of a broken dial have to be made again" {
  with_game(() => {
    perform("host", ["bypass gull", "break compass"])
    _ = steer("east north")
    perform("host", ["repair compass"])
    _ = steer("west")
    expect not is_chest_open()
    expect new_misses() == ["ann on course: right, but the compass was broken"]

    expect steer("east north west").count("A ship's bell rings twice.") == 1
    expect is_chest_open() and new_misses().is_empty()
  })
}

test "turns that came too early have to be made again, and a break between turns loses nothing" {
  with_game(() => {
    _ = steer("east north")
    expect send("ann", "knock shutter x.xxx.x").contains("The desk clicks open.")
    _ = steer("west")
    expect not is_chest_open()
    expect new_misses() == ["ann on course: right, but gull comes first"]

    _ = steer("east north")
    perform("host", ["break compass", "repair compass"])
    _ = steer("west")
    expect is_chest_open() and new_misses().is_empty()
  })
}

// ## The host's help

test "a broken prop shows up as a near miss, and the host bypasses it" {
  with_game(() => {
    perform("host", ["break shutter"])
    expect send("ann", "knock shutter x.xxx.x") == "* ann knocks 5 times on the shutter.\nok"
    expect send("host", "misses").contains("on gull: right, but the shutter is broken")
    expect send("host", "status").contains("broken: shutter\n  puzzle gull: the shutter is broken")
    expect send("host", "bypass shutter")
      == "* Puzzle gull is bypassed.\n* A gull cries outside.\n* The desk clicks open.\nok"
    expect receive("ann") == "* A gull cries outside.\n* The desk clicks open."

    perform("host", ["repair shutter"])
    expect send("ann", "knock shutter x.xxx.x") == "* ann knocks 5 times on the shutter.\nok"
    expect outcome("host", "bypass gull") == "no: gull has already fired in this game"
  })
}

test "a placement that the host's move completes is bypassed" {
  with_game(() => {
    perform("host", ["bypass course", "move shell to sill"])
    expect send("host", "move hourglass to mantel").lines() == [
      "* The host puts the hourglass on the mantel.",
      "* Puzzle time-and-tide is bypassed.",
      "* Waves crash, and a clock strikes.",
      "* The casket clicks open.",
      "ok",
    ]
    expect puzzle_lines().has("time-and-tide: bypassed")
    expect send("host", "bypass time-and-tide")
      == "no: time-and-tide has already fired in this game"
    heard = receive("ann")
    expect heard.count("Waves crash") == 1 and heard.ends_with("* The casket clicks open.")

    perform("host", ["move lens to lamp"])
    summary = ask("host", "report all")
    expect summary[0].starts_with("games 1, escaped 1")
    expect summary[3].starts_with("time-and-tide: solved 0, bypassed 1, median -")
    expect summary[4].starts_with("light: solved 0, bypassed 1, median -")
  })
}

test "a placement that a player or a repair completes is solved, even after the host's help" {
  with_game(() => {
    perform("host", ["bypass course", "move shell to sill"])
    perform("ann", ["put hourglass on mantel"])
    perform("host", ["break lamp"])
    perform("ann", ["put lens on lamp"])
    expect puzzle_lines()[2..] == ["time-and-tide: solved", "light: the lamp is broken"]
    expect send("host", "repair lamp").contains("* Puzzle light is solved.")
  })
}

test "a placement that the host makes in the dark is solved when the power returns" {
  with_game(() => {
    perform("host", ["power off", "move lens to lamp"])
    expect puzzle_lines().has("light: the power is off")
    expect send_ok("host", "power on").contains("* Puzzle light is solved.")
    expect ask("host", "report")[0].starts_with("game 1: escaped at")
  })
}
