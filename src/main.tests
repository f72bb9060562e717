// These tests run the real main on a simulated network and clock.
import json
import tasks
import server/scenarios { checkpoint, run_command, send_sigterm, wait, write_file }
import ./samples { ballroom, lighthouse_json }
import ./scenes/helpers {
  ask, expect_hint, hints_after, hints_in, join, new_misses, no_hint, outcome, perform, perform_at,
  receive, send, sign_in, start_next_game, tap, wait_until, with_game, with_server, with_timed_game,
}
import ./scenes/lighthouse { course, is_chest_open, lighthouse_with, steer }

with scenarios

// ## Starting

// Starts a second server on the sample room after one edit, and returns its complaint.
fn complaint_after(original: Str, edited: Str) -> Text {
  write_file("bad.json", lighthouse_json.replace(original, edited))
  result = run_command("--room bad.json --listen 127.0.0.1:8091")
  expect result.exit_code == 2
  result.stderr
}

test "a room with a mistake is refused at startup" {
  with_server(() => {
    expect complaint_after(`["desk"]`, "[]").contains("no puzzle opens it")
    expect complaint_after(`"after"`, `"afer"`).contains("afer")
    expect complaint_after(`["gull"]`, `["course"]`).contains("can never be solved")
  })
}

test "a sensor called on is refused at startup" {
  with_server(() => {
    complaint = complaint_after(`"shutter"`, `"on"`)
    expect complaint.contains(
      "a sensor can't be called on, since that's a word of the knock command"
    )
  })
}

test "a time limit that isn't 1 to 86,400 whole seconds is refused at startup" {
  with_server(() => {
    for limit in ["0", "-1", "86401"] {
      expect complaint_after("3600", limit).contains("must be from 1 to 86,400 seconds")
    }

    expect complaint_after("3600", "1.5").contains("time_limit")
  })
}

test "eleven hints for a puzzle, or a line break in one, are refused at startup" {
  with_server(() => {
    only_hint = `"The lamp needs its lens."`
    expect complaint_after(only_hint, `"a", `.repeat(10) + only_hint).contains("at most ten hints")
    expect complaint_after(only_hint, `"a\nb"`).contains("must be one line")
  })
}

test "a hint_every that isn't 1 to 100, or that has no hints to give, is refused at startup" {
  with_server(() => {
    hints = `"hints": ["Read the logbook.", "Knock it on the shutter."]`
    for number in ["0", "-1", "101", "1.5"] {
      complaint = complaint_after(hints, hints + `, "hint_every": ` + number)
      expect complaint.contains("hint_every") and complaint.contains("whole number")
    }

    for edited in [`"hint_every": 2`, `"hint_every": 2, "hints": []`] {
      expect complaint_after(hints, edited).contains("it has hint_every, but no hints")
    }
  })
}

// ## The console

test "a shutdown tells the players that the exit is open, and doesn't wait for them" {
  with_server(() => {
    join("ann")
    since = checkpoint()
    send_sigterm()
    expect since.exit_codes() == [0]
    expect checkpoint().at - since.at < 1000
    expect receive("ann") == "* The controller is shutting down. The exit is open."
  })
}

// ## Newcomers

// A server with room for two connections.
pub fn main_for_two() -> u8 {
  run_server(listener.Options { ..talk.options, max_connections: 2 }) catch _ { return 1 }
  0
}

// ## The clock

test "a shutdown doesn't wait for the time limit" {
  with_game(() => {
    since = checkpoint()
    send_sigterm()
    expect since.exit_codes() == [0] and checkpoint().at - since.at < 1000
  })
}

// ## Hints

// Gull has two hints, course and light have one each, and time-and-tide has none.
fn lighthouse_with_few_hints() -> Text {
  var plan = json.decode<Description>(lighthouse_json)
  for edit puzzle in plan.puzzles {
    puzzle.hints = match puzzle.name {
      "gull" => ["Read the logbook.", "Knock it on the shutter."]
      "course" => ["The chart names three directions."]
      "light" => ["The lamp needs its lens."]
      else => []
    }
  }

  json.encode(plan)
}

test "hints are given in order, to everyone, and a latecomer can list them" {
  with_game(lighthouse_with_few_hints(), () => {
    expect_hint("ann", "hint", "Read the logbook.")
    expect_hint("ann", "hint", "Knock it on the shutter.")
    expect send("ann", "hint") == no_hint
    expect receive("host") == "* Hint: Read the logbook.\n* Hint: Knock it on the shutter."
    expect send("host", "hint gull") == "no: gull has no hint left"
    expect send("host", "hint course") == "no: course isn't available: gull comes first"
    expect send("host", "hint shutter") == "no: there's no puzzle called shutter"
    for line in ["hint gull", "hint nothing", "report", "report 1", "report 2", "report all"] {
      expect send("ann", line) == send("ann", "status")
    }

    join("bo")
    expect ask("bo", "hints") == ["Read the logbook.", "Knock it on the shutter."]
    perform("host", ["bypass gull"])
    for line in ["hint", "hints"] {
      expect outcome("stranger", line) == "no: join first, with: join NAME"
    }

    expect_hint("bo", "hint", "The chart names three directions.")
    expect receive("stranger") == ""
  })
}

test "only an available puzzle has a hint to give, and the next game has them all again" {
  with_game(lighthouse_with_few_hints(), () => {
    perform("host", ["bypass gull", "break compass"])
    expect outcome("ann", "hint") == no_hint
    expect send("host", "hint gull") == "no: gull isn't available: bypassed"
    expect send("host", "hint light")
      == "no: light isn't available: needs the lens, which is locked away"
    perform("host", ["power off", "repair compass"])
    expect outcome("ann", "hint") == no_hint

    perform("host", ["power on"])
    expect_hint("host", "hint light", "The lamp needs its lens.")
    expect_hint("ann", "hint", "The chart names three directions.")
    expect send("ann", "hint") == no_hint
    expect ask("host", "hints") == ["The lamp needs its lens.", "The chart names three directions."]

    perform("host", ["reset"])
    for line in ["hint", "hint gull", "hints"] {
      expect send("host", line) == "no: the game hasn't started"
    }

    _ = start_next_game()
    expect send("ann", "hints") == "ok"
    expect_hint("host", "hint", "Read the logbook.")
  })
}

test "when several ask at once, each hint is still given once, in order" {
  with_game(lighthouse_with_few_hints(), () => {
    for name in ["bo", "watcher"] { join(name) }
    requests = [("ann", "hint"), ("bo", "hint"), ("host", "hint gull")]
    outcomes = simulate(only: [], () => tasks.map(requests, ((who, line)) => outcome(who, line)))
    expect outcomes == [no_hint, "ok", "ok"]
      or outcomes == ["ok", no_hint, "ok"]
      or outcomes == ["ok", "ok", "no: gull has no hint left"]
    expect receive("watcher") == "* Hint: Read the logbook.\n* Hint: Knock it on the shutter."
  })
}

// ## Hints that near misses bring

const gull_hints: List<Text> = ["Read the logbook.", "Knock it on the shutter."]

fn helpful_lighthouse(gull_every: Int = 2) -> Text {
  lighthouse_json
    .replace(`"name": "gull",`, `"name": "gull", "hint_every": ` + "{gull_every},")
    .replace(`"name": "course",`, `"name": "course", "hint_every": 1,`)
    .replace(`"name": "time-and-tide",`, `"name": "time-and-tide", "hint_every": 1,`)
}

fn miss(player: Str) -> List<Text> { hints_after(player, "knock shutter xxxxx") }

test "the players' near misses together bring hints, which are listed and reported" {
  with_game(helpful_lighthouse(), () => {
    join("bo")
    expect miss("ann") == []
    told = "* bo knocks 5 times on the shutter.\n* Hint: Read the logbook."
    expect send("bo", "knock shutter xxxxx").ends_with("{told}\nok")
    for connection in ["ann", "host"] { expect receive(connection).ends_with(told) }

    expect List.filled_by(4, _ => miss("ann")) == [[], ["Knock it on the shutter."], [], []]
    expect ask("ann", "hints") == gull_hints
    expect ask("host", "report")[1].ends_with("hints 2, near misses 6")
    perform("host", ["reset"])
    expect ask("host", "report all")[1].ends_with("hints 2, near misses 6")
  })
}

test "neither asking for a hint nor a wild guess changes the count of near misses" {
  with_game(helpful_lighthouse(), () => {
    expect miss("ann") == []
    expect_hint("ann", "hint", "Read the logbook.")
    expect hints_after("ann", "knock shutter xx") == []
    expect miss("ann") == ["Knock it on the shutter."]
    expect send("ann", "hint") == no_hint
  })
}

test "a tapped near miss brings its hint when the pause ends it" {
  with_game(helpful_lighthouse(), () => {
    join("bo")
    expect miss("ann") == []
    perform("ann", ["knock shutter"])
    tap("ann", [300ms, 300ms, 300ms, 300ms])
    wait(2s)
    for connection in ["ann", "bo", "host"] {
      expect receive(connection).ends_with("on the shutter.\n* Hint: Read the logbook.")
    }
  })
}

test "near misses of a sequence and of a placement bring hints" {
  with_game(helpful_lighthouse(), () => {
    perform("host", ["bypass gull"])
    expect not steer("west north").contains("Hint")
    expect hints_after("ann", "turn compass to east") == ["The chart names three directions."]
    expect not steer("east north west").contains("Hint") and is_chest_open()
    expect hints_after("ann", "put hourglass on sill")
      == ["Read the carvings on the sill and the mantel."]
  })
}

test "putting an object where it is isn't another near miss, but putting it back is" {
  with_game(helpful_lighthouse(), () => {
    perform("host", ["bypass course"])
    expect hints_after("ann", "put hourglass on sill")
      == ["Read the carvings on the sill and the mantel."]
    expect send("ann", "put hourglass on sill") == "* ann puts the hourglass on the sill.\nok"
    expect send("ann", "put shell on mantel") == "* ann puts the shell on the mantel.\nok"
    expect ask("host", "report")[3].ends_with("hints 1, near misses 1")

    perform("ann", ["take hourglass"])
    expect hints_after("ann", "put hourglass on sill")
      == ["The shell came with the tide, and the hourglass keeps the hours."]
  })
}

test "players who put an object in the same wrong place at once make one near miss" {
  with_game(helpful_lighthouse(), () => {
    join("bo")
    perform("host", ["bypass course"])
    outcomes = simulate(
      only: [],
      () => tasks.map(["ann", "bo"], who => outcome(who, "put hourglass on sill")),
    )
    expect outcomes == ["ok", "ok"]
    expect ask("host", "report")[3].ends_with("hints 1, near misses 1")
  })
}

test "the count of near misses begins again with each game, and goes on after an escape" {
  with_game(helpful_lighthouse(), () => {
    expect miss("ann") == []
    _ = start_next_game()
    expect miss("ann") == []
    expect miss("ann") == ["Read the logbook."]

    perform("host", ["bypass light"])
    expect miss("ann") == []
    expect miss("ann") == ["Knock it on the shutter."]
    expect ask("ann", "hints") == gull_hints
    expect ask("host", "report")[1].ends_with("hints 1, near misses 2")
  })
}

test "one action's hints come in the room's order" {
  with_game(ballroom, () => {
    expect send("ann", "knock door xxx")
      == "* ann knocks 3 times on the door.\n* Hint: One.\n* Hint: Two.\nok"
  })
}

test "a hint_every of 100 brings its first hint with the hundredth near miss" {
  with_game(helpful_lighthouse(gull_every: 100), () => {
    for _ in 0..99 { expect miss("ann") == [] }
    expect miss("ann") == ["Read the logbook."]
  })
}

test "the sample room gives no hint unasked" {
  with_game(() => {
    for _ in 0..10 { expect miss("ann") == [] }
    expect ask("ann", "hints") == []
  })
}

test "a near miss on a broken prop counts, but brings no hint, then or later" {
  with_game(helpful_lighthouse(), () => {
    perform("host", ["break shutter"])
    for _ in 0..3 { expect miss("ann") == [] }
    expect hints_after("host", "repair shutter") == []
    expect miss("ann") == ["Read the logbook."]
    expect miss("ann") == []
  })
}

test "a near miss brings no hint while its puzzle waits, or needs what's locked away" {
  with_game(helpful_lighthouse(), () => {
    perform("host", ["unlock desk"])
    perform("ann", course)
    perform("ann", ["put shell on sill", "put chart on mantel"])
    expect new_misses() == [
      "ann on course: right, but gull comes first",
      "ann on time-and-tide: the mantel has the chart, not the hourglass",
    ]
    expect ask("ann", "hints") == []
  })
}

test "when players miss and the host asks at once, each hint is still given once, in order" {
  with_game(helpful_lighthouse(), () => {
    join("bo")
    join("watcher")
    requests = [("ann", "knock shutter xxxxx"), ("bo", "knock shutter xxxxx"), ("host", "hint")]
    outcomes = simulate(only: [], () => tasks.map(requests, ((who, line)) => outcome(who, line)))
    expect outcomes == ["ok", "ok", "ok"]
    expect hints_in(receive("watcher")) == gull_hints
  })
}

// ## Reports

const no_report = "no: no such game is kept"

test "a report says how each puzzle went, and is still there after the reset" {
  with_timed_game(lighthouse_with(time_limit: none), start => {
    perform("ann", ["hint", "knock shutter xxxxx"])
    perform_at(start + 2.2s, "ann", ["knock shutter x.xxx.x"])
    perform_at(start + 3.5s, "host", ["break compass"])
    perform_at(start + 5.2s, "host", ["bypass course"])
    perform_at(start + 6.5s, "ann", ["put shell on sill", "put hourglass on mantel"])
    perform_at(start + 8.7s, "ann", ["put lens on lamp"])
    wait_until(start + 11s)
    expect ask("ann", "time") == ["0:08"]
    lines = ask("host", "report")
    expect lines == [
      "game 1: escaped at 0:08, players 1",
      "gull: solved at 0:02, available 0:02, hints 1, near misses 1",
      "course: bypassed at 0:05, available 0:01, hints 0, near misses 0",
      "time-and-tide: solved at 0:06, available 0:01, hints 0, near misses 0",
      "light: solved at 0:08, available 0:02, hints 0, near misses 0",
    ]

    perform("host", ["reset"])
    expect ask("host", "report") == lines
  })
}

test "a power cut puts off the time limit, and play after a late escape isn't reported" {
  with_timed_game(lighthouse_with(time_limit: 3), start => {
    perform_at(start + 0.5s, "ann", ["exit"])
    perform_at(start + 1.2s, "host", ["power off"])
    perform_at(start + 4.2s, "host", ["power on"])
    wait_until(start + 4.5s)
    expect ask("ann", "time") == ["0:01 of 0:03"]
    expect ask("host", "report")[0] == "game 1: running at 0:01, players 1"

    wait_until(start + 4.9s)
    expect receive("ann") == ""
    for connection in ["ann", "host"] { expect receive(connection) == "* Time is up." }
    expect Clock.monotonic() < start + 6.3s

    perform_at(start + 7.5s, "ann", ["put lens on lamp"])
    lines = ask("host", "report")
    expect lines[0] == "game 1: escaped late at 0:04, players 1"
    expect lines[1] == "gull: unfired, available 0:04, hints 0, near misses 0"
    expect lines[4] == "light: solved at 0:04, available 0:03, hints 0, near misses 0"

    join("bo")
    expect_hint("ann", "hint", "Read the logbook.")
    expect ask("ann", "hints") == ["Read the logbook."]
    expect send("ann", "knock shutter xxxxx\nknock shutter x.xxx.x").contains("A gull cries")
    wait(1m)
    expect ask("host", "report") == lines

    perform_at(start_next_game() + 1s, "host", ["bypass light"])
    wait(1m)
    for connection in ["ann", "host"] { expect not receive(connection).contains("Time is up") }
    expect ask("host", "report 1") == lines
    expect ask("host", "report all")[..2] == [
      "games 2, escaped 1, escaped late 1, abandoned 0",
      "gull: solved 0, bypassed 0, median -, hints 0, near misses 0",
    ]
  })
}

test "the times for which a puzzle was available are added up before they're rounded" {
  with_timed_game(lighthouse_with(time_limit: none), start => {
    perform_at(start + 1s, "host", ["unlock chest"])
    perform_at(start + 2.7s, "host", ["lock chest"])
    perform_at(start + 3.7s, "host", ["unlock chest"])
    perform_at(start + 5.4s, "host", ["reset"])
    lines = ask("host", "report")
    expect lines[0] == "game 1: abandoned at 0:05, players 1"
    expect lines[3] == "time-and-tide: unfired, available 0:03, hints 0, near misses 0"
    for line in ["time", "hint", "hints"] {
      expect outcome("ann", line) == "no: the game hasn't started"
    }
  })
}

test "a report has all that the finishing action did" {
  others = `{"name": "echo", "rhythm": {"sensor": "shutter", "pattern": "xxxxx"}},`
    + `{"name": "glint", "placement": {"sill": "shell"}, "after": ["gull"]},`
  room_json = lighthouse_json
    .replace(`["exit"]`, "[]")
    .replace(`["desk"]`, `["desk", "exit"]`)
    .replace(`"puzzles": [`, `"puzzles": [` + others)
  with_timed_game(room_json, start => {
    perform_at(start + 2s, "ann", ["put shell on sill", "knock shutter x.xxx.x"])
    expect ask("host", "report")[..4] == [
      "game 1: escaped at 0:02, players 1",
      "echo: unfired, available 0:02, hints 0, near misses 0",
      "glint: solved at 0:02, available 0:00, hints 0, near misses 1",  // The shell came too early.
      "gull: solved at 0:02, available 0:02, hints 0, near misses 0",
    ]
  })
}

test "every near miss counts, and the latest 100 finished games are kept" {
  with_game(lighthouse_with(time_limit: none), () => {
    for _ in 0..4 { _ = send("ann", "knock shutter xxxxx\n".repeat(300)) }
    perform("bo", ["join bo", "quit"])
    join("cy")
    lines = ask("host", "report")
    expect lines[0].ends_with("players 2") and lines[1].ends_with("near misses 1200")

    _ = send("host", "reset\nstart\n".repeat(100))
    expect ask("host", "report")[0].starts_with("game 101: running")
    perform("host", ["report 1", "reset", "report 2"])
    for number in [1, 102, 0, Int.min_value(), Int.max_value()] {
      expect send("host", "report {number}") == no_report
    }

    summary = ask("host", "report all")
    expect summary[0] == "games 100, escaped 0, escaped late 0, abandoned 100"
    expect summary[1].ends_with("near misses 0")
  })
}

test "there's nothing to report before the first game" {
  with_server(() => {
    sign_in("host")
    perform("host", ["power off", "power on"])
    for line in ["report", "report 1"] { expect send("host", line) == no_report }
    expect ask("host", "report all")[..2] == [
      "games 0, escaped 0, escaped late 0, abandoned 0",
      "gull: solved 0, bypassed 0, median -, hints 0, near misses 0",
    ]
  })
}

test "the summary covers the games that have finished" {
  with_timed_game(lighthouse_with(time_limit: none), start => {
    perform_at(start + 3.5s, "ann", ["knock shutter x.xxx.x"])

    perform_at(start_next_game() + 1.5s, "ann", ["hint", "knock shutter x.xxx.x"])
    perform("host", ["bypass light"])

    _ = start_next_game()
    perform("host", ["bypass gull"])

    _ = start_next_game()
    perform("ann", ["hint"])

    expect ask("host", "report")[0].starts_with("game 4: running at")
    expect ask("host", "report 2")[0].starts_with("game 2: escaped at")
    for line in ["report 0", "report 5"] { expect send("host", line) == no_report }
    expect ask("host", "report all") == [
      "games 3, escaped 1, escaped late 0, abandoned 2",
      "gull: solved 2, bypassed 1, median 0:01, hints 1, near misses 0",
      "course: solved 0, bypassed 0, median -, hints 0, near misses 0",
      "time-and-tide: solved 0, bypassed 0, median -, hints 0, near misses 0",
      "light: solved 0, bypassed 1, median -, hints 0, near misses 0",
    ]
  })
}
