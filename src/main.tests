// These tests run the real main on a simulated network and clock.
import server/scenarios { checkpoint, run_command, send_sigterm, wait, write_file }
import ./samples { lighthouse_json }
import ./scenes/helpers {
  ask, expect_hint, join, outcome, perform, perform_at, receive, send, sign_in, start_next_game,
  wait_until, with_game, with_server, with_timed_game,
}
import ./scenes/lighthouse { lighthouse_with }

with scenarios

// ## Starting

// Starts a second server on the sample room after one edit, and returns its complaint.
fn complaint_after(original: Str, edited: Str) -> Text {
  write_file("bad.json", lighthouse_json.replace(original, edited))
  result = run_command("--room bad.json --listen 127.0.0.1:8091")
  expect result.exit_code == 2
  result.stderr
}

test "a room with a mistake is refused at startup" {
  with_server(() => {
    expect complaint_after(`["desk"]`, "[]").contains("no puzzle opens it")
    expect complaint_after(`"after"`, `"afer"`).contains("afer")
    expect complaint_after(`["gull"]`, `["course"]`).contains("can never be solved")
  })
}

test "a sensor called on is refused at startup" {
  with_server(() => {
    complaint = complaint_after(`"shutter"`, `"on"`)
    expect complaint.contains(
      "a sensor can't be called on, since that's a word of the knock command"
    )
  })
}

test "a time limit that isn't 1 to 86,400 whole seconds is refused at startup" {
  with_server(() => {
    for limit in ["0", "-1", "86401"] {
      expect complaint_after("3600", limit).contains("must be from 1 to 86,400 seconds")
    }

    expect complaint_after("3600", "1.5").contains("time_limit")
  })
}

test "eleven hints for a puzzle, or a line break in one, are refused at startup" {
  with_server(() => {
    only_hint = `"The lamp needs its lens."`
    expect complaint_after(only_hint, `"a", `.repeat(10) + only_hint).contains("at most ten hints")
    expect complaint_after(only_hint, `"a\nb"`).contains("must be one line")
  })
}

test "a hint_every that isn't 1 to 100, or that has no hints to give, is refused at startup" {
  with_server(() => {
    hints = `"hints": ["Read the logbook.", "Knock it on the shutter."]`
    for number in ["0", "-1", "101", "1.5"] {
      complaint = complaint_after(hints, hints + `, "hint_every": ` + number)
      expect complaint.contains("hint_every") and complaint.contains("whole number")
    }

    for edited in [`"hint_every": 2`, `"hint_every": 2, "hints": []`] {
      expect complaint_after(hints, edited).contains("it has hint_every, but no hints")
    }
  })
}

// ## The console

test "a shutdown tells the players that the exit is open, and doesn't wait for them" {
  with_server(() => {
    join("ann")
    since = checkpoint()
    send_sigterm()
    expect since.exit_codes() == [0]
    expect checkpoint().at - since.at < 1000
    expect receive("ann") == "* The controller is shutting down. The exit is open."
  })
}

// ## Newcomers

// A server with room for two connections.
pub fn main_for_two() -> u8 {
  run_server(listener.Options { ..talk.options, max_connections: 2 }) catch _ { return 1 }
  0
}

// ## The clock

test "a shutdown doesn't wait for the time limit" {
  with_game(() => {
    since = checkpoint()
    send_sigterm()
    expect since.exit_codes() == [0] and checkpoint().at - since.at < 1000
  })
}

// ## Reports

const no_report = "no: no such game is kept"

test "a report says how each puzzle went, and is still there after the reset" {
  with_timed_game(lighthouse_with(time_limit: none), start => {
    perform("ann", ["hint", "knock shutter xxxxx"])
    perform_at(start + 2.2s, "ann", ["knock shutter x.xxx.x"])
    perform_at(start + 3.5s, "host", ["break compass"])
    perform_at(start + 5.2s, "host", ["bypass course"])
    perform_at(start + 6.5s, "ann", ["put shell on sill", "put hourglass on mantel"])
    perform_at(start + 8.7s, "ann", ["put lens on lamp"])
    wait_until(start + 11s)
    expect ask("ann", "time") == ["0:08"]
    lines = ask("host", "report")
    expect lines == [
      "game 1: escaped at 0:08, players 1",
      "gull: solved at 0:02, available 0:02, hints 1, near misses 1",
      "course: bypassed at 0:05, available 0:01, hints 0, near misses 0",
      "time-and-tide: solved at 0:06, available 0:01, hints 0, near misses 0",
      "light: solved at 0:08, available 0:02, hints 0, near misses 0",
    ]

    perform("host", ["reset"])
    expect ask("host", "report") == lines
  })
}

test "a power cut puts off the time limit, and play after a late escape isn't reported" {
  with_timed_game(lighthouse_with(time_limit: 3), start => {
    perform_at(start + 0.5s, "ann", ["exit"])
    perform_at(start + 1.2s, "host", ["power off"])
    perform_at(start + 4.2s, "host", ["power on"])
    wait_until(start + 4.5s)
    expect ask("ann", "time") == ["0:01 of 0:03"]
    expect ask("host", "report")[0] == "game 1: running at 0:01, players 1"

    wait_until(start + 4.9s)
    expect receive("ann") == ""
    for connection in ["ann", "host"] { expect receive(connection) == "* Time is up." }
    expect Clock.monotonic() < start + 6.3s

    perform_at(start + 7.5s, "ann", ["put lens on lamp"])
    lines = ask("host", "report")
    expect lines[0] == "game 1: escaped late at 0:04, players 1"
    expect lines[1] == "gull: unfired, available 0:04, hints 0, near misses 0"
    expect lines[4] == "light: solved at 0:04, available 0:03, hints 0, near misses 0"

    join("bo")
    expect_hint("ann", "hint", "Read the logbook.")
    expect ask("ann", "hints") == ["Read the logbook."]
    expect send("ann", "knock shutter xxxxx\nknock shutter x.xxx.x").contains("A gull cries")
    wait(1m)
    expect ask("host", "report") == lines

    perform_at(start_next_game() + 1s, "host", ["bypass light"])
    wait(1m)
    for connection in ["ann", "host"] { expect not receive(connection).contains("Time is up") }
    expect ask("host", "report 1") == lines
    expect ask("host", "report all")[..2] == [
      "games 2, escaped 1, escaped late 1, abandoned 0",
      "gull: solved 0, bypassed 0, median -, hints 0, near misses 0",
    ]
  })
}

test "the times for which a puzzle was available are added up before they're rounded" {
  with_timed_game(lighthouse_with(time_limit: none), start => {
    perform_at(start + 1s, "host", ["unlock chest"])
    perform_at(start + 2.7s, "host", ["lock chest"])
    perform_at(start + 3.7s, "host", ["unlock chest"])
    perform_at(start + 5.4s, "host", ["reset"])
    lines = ask("host", "report")
    expect lines[0] == "game 1: abandoned at 0:05, players 1"
    expect lines[3] == "time-and-tide: unfired, available 0:03, hints 0, near misses 0"
    for line in ["time", "hint", "hints"] {
      expect outcome("ann", line) == "no: the game hasn't started"
    }
  })
}

test "a report has all that the finishing action did" {
  others = `{"name": "echo", "rhythm": {"sensor": "shutter", "pattern": "xxxxx"}},`
    + `{"name": "glint", "placement": {"sill": "shell"}, "after": ["gull"]},`
  room_json = lighthouse_json
    .replace(`["exit"]`, "[]")
    .replace(`["desk"]`, `["desk", "exit"]`)
    .replace(`"puzzles": [`, `"puzzles": [` + others)
  with_timed_game(room_json, start => {
    perform_at(start + 2s, "ann", ["put shell on sill", "knock shutter x.xxx.x"])
    expect ask("host", "report")[..4] == [
      "game 1: escaped at 0:02, players 1",
      "echo: unfired, available 0:02, hints 0, near misses 0",
      "glint: solved at 0:02, available 0:00, hints 0, near misses 1",  // The shell came too early.
      "gull: solved at 0:02, available 0:02, hints 0, near misses 0",
    ]
  })
}

test "every near miss counts, and the latest 100 finished games are kept" {
  with_game(lighthouse_with(time_limit: none), () => {
    for _ in 0..4 { _ = send("ann", "knock shutter xxxxx\n".repeat(300)) }
    perform("bo", ["join bo", "quit"])
    join("cy")
    lines = ask("host", "report")
    expect lines[0].ends_with("players 2") and lines[1].ends_with("near misses 1200")

    _ = send("host", "reset\nstart\n".repeat(100))
    expect ask("host", "report")[0].starts_with("game 101: running")
    perform("host", ["report 1", "reset", "report 2"])
    for number in [1, 102, 0, Int.min_value(), Int.max_value()] {
      expect send("host", "report {number}") == no_report
    }

    summary = ask("host", "report all")
    expect summary[0] == "games 100, escaped 0, escaped late 0, abandoned 100"
    expect summary[1].ends_with("near misses 0")
  })
}

test "there's nothing to report before the first game" {
  with_server(() => {
    sign_in("host")
    perform("host", ["power off", "power on"])
    for line in ["report", "report 1"] { expect send("host", line) == no_report }
    expect ask("host", "report all")[..2] == [
      "games 0, escaped 0, escaped late 0, abandoned 0",
      "gull: solved 0, bypassed 0, median -, hints 0, near misses 0",
    ]
  })
}

test "the summary covers the games that have finished" {
  with_timed_game(lighthouse_with(time_limit: none), start => {
    perform_at(start + 3.5s, "ann", ["knock shutter x.xxx.x"])

    perform_at(start_next_game() + 1.5s, "ann", ["hint", "knock shutter x.xxx.x"])
    perform("host", ["bypass light"])

    _ = start_next_game()
    perform("host", ["bypass gull"])

    _ = start_next_game()
    perform("ann", ["hint"])

    expect ask("host", "report")[0].starts_with("game 4: running at")
    expect ask("host", "report 2")[0].starts_with("game 2: escaped at")
    for line in ["report 0", "report 5"] { expect send("host", line) == no_report }
    expect ask("host", "report all") == [
      "games 3, escaped 1, escaped late 0, abandoned 2",
      "gull: solved 2, bypassed 1, median 0:01, hints 1, near misses 0",
      "course: solved 0, bypassed 0, median -, hints 0, near misses 0",
      "time-and-tide: solved 0, bypassed 0, median -, hints 0, near misses 0",
      "light: solved 0, bypassed 1, median -, hints 0, near misses 0",
    ]
  })
}
