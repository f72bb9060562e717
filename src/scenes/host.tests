// The host's controls, the status and the checklist.
import tasks
import server/scenarios { write_bytes }
import ./helpers { ask, outcome, perform, puzzle_lines, receive, send, sign_in, token, with_game }
import ./lighthouse { play_to_the_end }

with scenarios

test "only a host may override" {
  with_game(() => {
    for connection in ["ann", "newcomer"] {
      expect outcome(connection, "unlock desk") == "no: only a host can do that"
    }

    expect outcome("ann", "host {token}") == "no: you're already in"
    reply = write_bytes("newcomer", "host {token.lower_ascii()}\nunlock desk\n", 1s)
    expect reply.bytes() == "no: that isn't a host's token\n" and reply.is_closed()
    expect receive("ann") == ""
  })
}

test "the host can move an object out of a player's hands, and set a dial" {
  with_game(() => {
    perform("ann", ["take shell"])
    expect ask("host", "status").has("shell (loose) with ann")
    perform("host", ["move shell to sill", "set compass to east"])
    expect receive("ann").lines()
      == ["* The host puts the shell on the sill.", "* The host sets the compass to east."]
    expect ask("ann", "look").last() == "ann is here"
  })
}

test "a second start is refused, and so is a control for the wrong kind of thing" {
  with_game(() => {
    expect send("host", "start") == "no: a game is already running"
    expect send("host", "break desk") == "no: there's no sensor, dial or pedestal called desk"
    expect send("host", "lock shutter") == "no: there's no latch called shutter"
  })
}

test "only a host hears of a break or a repair" {
  with_game(() => {
    expect send("host", "break compass") == "* The compass is broken.\nok"
    expect send("host", "repair compass") == "* The compass works.\nok"
    expect receive("ann") == ""
  })
}

test "of two hosts, one can't lock the casket while the other puts its key inside" {
  with_game(() => {
    perform("host", ["unlock chest", "unlock casket"])
    sign_in("helper")
    outcomes = simulate(
      only: [],
      () => tasks.all(
        () => outcome("host", "lock casket"),
        () => outcome("helper", "move shell to casket"),
      ),
    )
    expect outcomes == ("ok", "no: the casket is locked")
      or outcomes == ("no: the casket holds what's needed to open it: shell", "ok")
  })
}

test "the status says when it's the power or the game that holds the puzzles up" {
  with_game(() => {
    perform("host", ["bypass gull", "power off"])
    expect puzzle_lines() == [
      "gull: bypassed",
      "course: the power is off",
      "time-and-tide: the power is off",
      "light: the power is off",
    ]

    for line in ["reset", "power on"] {
      perform("host", [line])
      expect puzzle_lines() == ["gull", "course", "time-and-tide", "light"].map(
        name => "{name}: the game isn't running"
      )
    }
  })
}

test "the checklist can be pasted in, and the next game plays as the first did" {
  with_game(() => {
    play_to_the_end()
    perform("ann", ["take chart"])
    perform("host", ["lock chest", "break sill"])
    checklist = send("host", "checklist").trim_suffix("\nok")
    expect checklist.lines().map(line => copy line.trim()) == [
      "reset",
      "repair sill",
      "unlock chest",
      "move chart to desk",
      "move hourglass to chest",
      "move lens to casket",
      "move shell to mantel",
      "set compass to north",
      "lock casket",
      "lock chest",
      "lock desk",
    ]

    perform("host", ["reset"])
    expect outcome("host", "start") == "no: the room isn't ready. Type: checklist"
    perform("host", checklist.lines()[1..])
    expect send("host", "checklist") == "ok"
    perform("host", ["start"])
    play_to_the_end()
  })
}
