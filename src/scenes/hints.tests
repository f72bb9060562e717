// Hints that someone asks for.
import json
import tasks
import server/scenarios
import ../description { Description }
import ../samples { lighthouse_json }
import ./helpers {
  ask, expect_hint, join, no_hint, outcome, perform, receive, send, start_next_game, with_game,
}

with scenarios

// Gull has two hints, course and light have one each, and time-and-tide has none.
fn lighthouse_with_few_hints() -> Text {
  var plan = json.decode<Description>(lighthouse_json)
  for edit puzzle in plan.puzzles {
    puzzle.hints = match puzzle.name {
      "gull" => ["Read the logbook.", "Knock it on the shutter."]
      "course" => ["The chart names three directions."]
      "light" => ["The lamp needs its lens."]
      else => []
    }
  }

  json.encode(plan)
}

test "hints are given in order, to everyone, and a latecomer can list them" {
  with_game(lighthouse_with_few_hints(), () => {
    expect_hint("ann", "hint", "Read the logbook.")
    expect_hint("ann", "hint", "Knock it on the shutter.")
    expect send("ann", "hint") == no_hint
    expect receive("host") == "* Hint: Read the logbook.\n* Hint: Knock it on the shutter."
    expect send("host", "hint gull") == "no: gull has no hint left"
    expect send("host", "hint course") == "no: course isn't available: gull comes first"
    expect send("host", "hint shutter") == "no: there's no puzzle called shutter"
    for line in ["hint gull", "hint nothing", "report", "report 1", "report 2", "report all"] {
      expect send("ann", line) == send("ann", "status")
    }

    join("bo")
    expect ask("bo", "hints") == ["Read the logbook.", "Knock it on the shutter."]
    perform("host", ["bypass gull"])
    for line in ["hint", "hints"] {
      expect outcome("newcomer", line) == "no: join first, with: join NAME"
    }

    expect_hint("bo", "hint", "The chart names three directions.")
    expect receive("newcomer") == ""
  })
}

test "only an available puzzle has a hint to give, and the next game has them all again" {
  with_game(lighthouse_with_few_hints(), () => {
    perform("host", ["bypass gull", "break compass"])
    expect outcome("ann", "hint") == no_hint
    expect send("host", "hint gull") == "no: gull isn't available: bypassed"
    expect send("host", "hint light")
      == "no: light isn't available: needs the lens, which is locked away"
    perform("host", ["power off", "repair compass"])
    expect outcome("ann", "hint") == no_hint

    perform("host", ["power on"])
    expect_hint("host", "hint light", "The lamp needs its lens.")
    expect_hint("ann", "hint", "The chart names three directions.")
    expect send("ann", "hint") == no_hint
    expect ask("host", "hints") == ["The lamp needs its lens.", "The chart names three directions."]

    perform("host", ["reset"])
    for line in ["hint", "hint gull", "hints"] {
      expect send("host", line) == "no: the game hasn't started"
    }

    _ = start_next_game()
    expect send("ann", "hints") == "ok"
    expect_hint("host", "hint", "Read the logbook.")
  })
}

test "a text that's listed twice is two hints" {
  room_json = lighthouse_json.replace(
    `"Read the logbook.", "Knock it on the shutter."`,
    `"Listen.", "Listen."`,
  )
  with_game(room_json, () => {
    for _ in 0..2 { expect_hint("ann", "hint", "Listen.") }
    expect send("ann", "hint") == no_hint
    expect ask("ann", "hints") == ["Listen.", "Listen."]
    expect ask("host", "report")[1].ends_with("hints 2, near misses 0")
  })
}

test "when several ask at once, each hint is still given once, in order" {
  with_game(lighthouse_with_few_hints(), () => {
    for name in ["bo", "watcher"] { join(name) }
    requests = [("ann", "hint"), ("bo", "hint"), ("host", "hint gull")]
    outcomes = simulate(only: [], () => tasks.map(requests, ((who, line)) => outcome(who, line)))
    expect outcomes == [no_hint, "ok", "ok"]
      or outcomes == ["ok", no_hint, "ok"]
      or outcomes == ["ok", "ok", "no: gull has no hint left"]
    expect receive("watcher") == "* Hint: Read the logbook.\n* Hint: Knock it on the shutter."
  })
}
