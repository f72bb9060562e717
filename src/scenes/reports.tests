// The host's reports.
import server/scenarios { wait }
import ../samples { lighthouse_json }
import ./helpers {
  ask, expect_hint, join, outcome, perform, perform_at, receive, send, sign_in, start_next_game,
  wait_until, with_game, with_server, with_timed_game,
}
import ./lighthouse { lighthouse_with }

with scenarios

const no_report = "no: no such game is kept"

// ## One game

test "a report says how each puzzle went, and is still there after the reset" {
  with_timed_game(lighthouse_with(time_limit: none), start => {
    perform("ann", ["hint", "knock shutter xxxxx"])
    perform_at(start + 2.2s, "ann", ["knock shutter x.xxx.x"])
    perform_at(start + 3.5s, "host", ["break compass"])
    perform_at(start + 5.2s, "host", ["bypass course"])
    perform_at(start + 6.5s, "ann", ["put shell on sill", "put hourglass on mantel"])
    perform_at(start + 8.7s, "ann", ["put lens on lamp"])
    wait_until(start + 11s)
    expect ask("ann", "time") == ["0:08"]
    lines = ask("host", "report")
    expect lines == [
      "game 1: escaped at 0:08, players 1",
      "gull: solved at 0:02, available 0:02, hints 1, near misses 1",
      "course: bypassed at 0:05, available 0:01, hints 0, near misses 0",
      "time-and-tide: solved at 0:06, available 0:01, hints 0, near misses 0",
      "light: solved at 0:08, available 0:02, hints 0, near misses 0",
    ]

    perform("host", ["reset"])
    expect ask("host", "report") == lines
  })
}

test "a power cut puts off the time limit, and play after a late escape isn't reported" {
  with_timed_game(lighthouse_with(time_limit: 3), start => {
    perform_at(start + 0.5s, "ann", ["exit"])
    perform_at(start + 1.2s, "host", ["power off"])
    perform_at(start + 4.2s, "host", ["power on"])
    wait_until(start + 4.5s)
    expect ask("ann", "time") == ["0:01 of 0:03"]
    expect ask("host", "report")[0] == "game 1: running at 0:01, players 1"

    wait_until(start + 4.9s)
    expect receive("ann") == ""
    for connection in ["ann", "host"] { expect receive(connection) == "* Time is up." }
    expect Clock.monotonic() < start + 6.3s

    perform_at(start + 7.5s, "ann", ["put lens on lamp"])
    lines = ask("host", "report")
    expect lines[0] == "game 1: escaped late at 0:04, players 1"
    expect lines[1] == "gull: unfired, available 0:04, hints 0, near misses 0"
    expect lines[4] == "light: solved at 0:04, available 0:03, hints 0, near misses 0"

    join("bo")
    expect_hint("ann", "hint", "Read the logbook.")
    expect ask("ann", "hints") == ["Read the logbook."]
    expect send("ann", "knock shutter xxxxx\nknock shutter x.xxx.x").contains("A gull cries")
    wait(1m)
    expect ask("host", "report") == lines

    perform_at(start_next_game() + 1s, "host", ["bypass light"])
    wait(1m)
    for connection in ["ann", "host"] { expect not receive(connection).contains("Time is up") }
    expect ask("host", "report 1") == lines
    expect ask("host", "report all")[..2] == [
      "games 2, escaped 1, escaped late 1, abandoned 0",
      "gull: solved 0, bypassed 0, median -, hints 0, near misses 0",
    ]
  })
}

test "the times for which a puzzle was available are added up before they're rounded" {
  with_timed_game(lighthouse_with(time_limit: none), start => {
    perform_at(start + 1s, "host", ["unlock chest"])
    perform_at(start + 2.7s, "host", ["lock chest"])
    perform_at(start + 3.7s, "host", ["unlock chest"])
    perform_at(start + 5.4s, "host", ["reset"])
    lines = ask("host", "report")
    expect lines[0] == "game 1: abandoned at 0:05, players 1"
    expect lines[3] == "time-and-tide: unfired, available 0:03, hints 0, near misses 0"
    for line in ["time", "hint", "hints"] {
      expect outcome("ann", line) == "no: the game hasn't started"
    }
  })
}

test "a report has all that the finishing action did" {
  others = `{"name": "echo", "rhythm": {"sensor": "shutter", "pattern": "xxxxx"}},`
    + `{"name": "glint", "placement": {"sill": "shell"}, "after": ["gull"]},`
  room_json = lighthouse_json
    .replace(`["exit"]`, "[]")
    .replace(`["desk"]`, `["desk", "exit"]`)
    .replace(`"puzzles": [`, `"puzzles": [` + others)
  with_timed_game(room_json, start => {
    perform_at(start + 2s, "ann", ["put shell on sill", "knock shutter x.xxx.x"])
    expect ask("host", "report")[..4] == [
      "game 1: escaped at 0:02, players 1",
      "echo: unfired, available 0:02, hints 0, near misses 0",
      "glint: solved at 0:02, available 0:00, hints 0, near misses 1",  // The shell came too early.
      "gull: solved at 0:02, available 0:02, hints 0, near misses 0",
    ]
  })
}

// ## Several games, or none

test "there's nothing to report before the first game" {
  with_server(() => {
    sign_in("host")
    perform("host", ["power off", "power on"])
    for line in ["report", "report 1"] { expect send("host", line) == no_report }
    expect ask("host", "report all")[..2] == [
      "games 0, escaped 0, escaped late 0, abandoned 0",
      "gull: solved 0, bypassed 0, median -, hints 0, near misses 0",
    ]
  })
}

test "the summary covers the games that have finished" {
  with_timed_game(lighthouse_with(time_limit: none), start => {
    perform_at(start + 3.5s, "ann", ["knock shutter x.xxx.x"])

    perform_at(start_next_game() + 1.5s, "ann", ["hint", "knock shutter x.xxx.x"])
    perform("host", ["bypass light"])

    _ = start_next_game()
    perform("host", ["bypass gull"])

    _ = start_next_game()
    perform("ann", ["hint"])

    expect ask("host", "report")[0].starts_with("game 4: running at")
    expect ask("host", "report 2")[0].starts_with("game 2: escaped at")
    for line in ["report 0", "report 5"] { expect send("host", line) == no_report }
    expect ask("host", "report all") == [
      "games 3, escaped 1, escaped late 0, abandoned 2",
      "gull: solved 2, bypassed 1, median 0:01, hints 1, near misses 0",
      "course: solved 0, bypassed 0, median -, hints 0, near misses 0",
      "time-and-tide: solved 0, bypassed 0, median -, hints 0, near misses 0",
      "light: solved 0, bypassed 1, median -, hints 0, near misses 0",
    ]
  })
}

test "every near miss counts, and the latest 100 finished games are kept" {
  with_game(lighthouse_with(time_limit: none), () => {
    for _ in 0..4 { _ = send("ann", "knock shutter xxxxx\n".repeat(300)) }
    perform("bo", ["join bo", "quit"])
    join("cy")
    lines = ask("host", "report")
    expect lines[0].ends_with("players 2") and lines[1].ends_with("near misses 1200")

    _ = send("host", "reset\nstart\n".repeat(100))
    expect ask("host", "report")[0].starts_with("game 101: running")
    perform("host", ["report 1", "reset", "report 2"])
    for number in [1, 102, 0, Int.min_value(), Int.max_value()] {
      expect send("host", "report {number}") == no_report
    }

    summary = ask("host", "report all")
    expect summary[0] == "games 100, escaped 0, escaped late 0, abandoned 100"
    expect summary[1].ends_with("near misses 0")
  })
}
