// Hints that near misses bring.
import tasks
import server/scenarios { wait }
import ../samples { ballroom, lighthouse_json }
import ./helpers {
  ask, expect_hint, hints_after, hints_in, join, new_misses, no_hint, outcome, perform, receive,
  send, start_next_game, tap, with_game,
}
import ./lighthouse { course, is_chest_open, steer }

with scenarios

const gull_hints: List<Text> = ["Read the logbook.", "Knock it on the shutter."]

// Gull has this `hint_every`, and course and time-and-tide have 1.
fn helpful_lighthouse(gull_every: Int = 2) -> Text {
  lighthouse_json
    .replace(`"name": "gull",`, `"name": "gull", "hint_every": ` + "{gull_every},")
    .replace(`"name": "course",`, `"name": "course", "hint_every": 1,`)
    .replace(`"name": "time-and-tide",`, `"name": "time-and-tide", "hint_every": 1,`)
}

// The player nearly solves gull. Returns the hints that this brings.
fn miss(player: Str) -> List<Text> { hints_after(player, "knock shutter xxxxx") }

test "the players' near misses together bring hints, which are listed and reported" {
  with_game(helpful_lighthouse(), () => {
    join("bo")
    expect miss("ann") == []
    told = "* bo knocks 5 times on the shutter.\n* Hint: Read the logbook."
    expect send("bo", "knock shutter xxxxx").ends_with("{told}\nok")
    for connection in ["ann", "host"] { expect receive(connection).ends_with(told) }

    expect List.filled_by(4, _ => miss("ann")) == [[], ["Knock it on the shutter."], [], []]
    expect ask("ann", "hints") == gull_hints
    expect ask("host", "report")[1].ends_with("hints 2, near misses 6")
    perform("host", ["reset"])
    expect ask("host", "report all")[1].ends_with("hints 2, near misses 6")
  })
}

test "a tapped near miss brings its hint when the pause ends it" {
  with_game(helpful_lighthouse(), () => {
    join("bo")
    expect miss("ann") == []
    perform("ann", ["knock shutter"])
    tap("ann", [300ms, 300ms, 300ms, 300ms])
    wait(2s)
    for connection in ["ann", "bo", "host"] {
      expect receive(connection).ends_with("on the shutter.\n* Hint: Read the logbook.")
    }
  })
}

test "near misses of a sequence and of a placement bring hints" {
  with_game(helpful_lighthouse(), () => {
    perform("host", ["bypass gull"])
    expect not steer("west north").contains("Hint")
    expect hints_after("ann", "turn compass to east") == ["The chart names three directions."]
    expect not steer("east north west").contains("Hint") and is_chest_open()
    expect hints_after("ann", "put hourglass on sill")
      == ["Read the carvings on the sill and the mantel."]
  })
}

test "one action's hints come in the room's order" {
  with_game(ballroom, () => {
    expect send("ann", "knock door xxx")
      == "* ann knocks 3 times on the door.\n* Hint: One.\n* Hint: Two.\nok"
  })
}

test "when players miss and the host asks at once, each hint is still given once, in order" {
  with_game(helpful_lighthouse(), () => {
    join("bo")
    join("watcher")
    requests = [("ann", "knock shutter xxxxx"), ("bo", "knock shutter xxxxx"), ("host", "hint")]
    outcomes = simulate(only: [], () => tasks.map(requests, ((who, line)) => outcome(who, line)))
    expect outcomes == ["ok", "ok", "ok"]
    expect hints_in(receive("watcher")) == gull_hints
  })
}

// ## What counts toward a hint

test "a hint_every of 100 brings its first hint with the hundredth near miss" {
  with_game(helpful_lighthouse(gull_every: 100), () => {
    for _ in 0..99 { expect miss("ann") == [] }
    expect miss("ann") == ["Read the logbook."]
  })
}

test "neither asking for a hint nor a wild guess changes the count of near misses" {
  with_game(helpful_lighthouse(), () => {
    expect miss("ann") == []
    expect_hint("ann", "hint", "Read the logbook.")
    expect hints_after("ann", "knock shutter xx") == []
    expect miss("ann") == ["Knock it on the shutter."]
    expect send("ann", "hint") == no_hint
  })
}

test "putting an object where it is isn't another near miss, but putting it back is" {
  with_game(helpful_lighthouse(), () => {
    perform("host", ["bypass course"])
    expect hints_after("ann", "put hourglass on sill")
      == ["Read the carvings on the sill and the mantel."]
    expect send("ann", "put hourglass on sill") == "* ann puts the hourglass on the sill.\nok"
    expect send("ann", "put shell on mantel") == "* ann puts the shell on the mantel.\nok"
    expect ask("host", "report")[3].ends_with("hints 1, near misses 1")

    perform("ann", ["take hourglass"])
    expect hints_after("ann", "put hourglass on sill")
      == ["The shell came with the tide, and the hourglass keeps the hours."]
  })
}

test "players who put an object in the same wrong place at once make one near miss" {
  with_game(helpful_lighthouse(), () => {
    join("bo")
    perform("host", ["bypass course"])
    outcomes = simulate(
      only: [],
      () => tasks.map(["ann", "bo"], who => outcome(who, "put hourglass on sill")),
    )
    expect outcomes == ["ok", "ok"]
    expect ask("host", "report")[3].ends_with("hints 1, near misses 1")
  })
}

test "the count of near misses begins again with each game, and goes on after an escape" {
  with_game(helpful_lighthouse(), () => {
    expect miss("ann") == []
    _ = start_next_game()
    expect miss("ann") == []
    expect miss("ann") == ["Read the logbook."]

    perform("host", ["bypass light"])
    expect miss("ann") == []
    expect miss("ann") == ["Knock it on the shutter."]
    expect ask("ann", "hints") == gull_hints
    expect ask("host", "report")[1].ends_with("hints 1, near misses 2")
  })
}

// ## When no hint comes

test "the sample room gives no hint unasked" {
  with_game(() => {
    for _ in 0..10 { expect miss("ann") == [] }
    expect ask("ann", "hints") == []
  })
}

test "a near miss on a broken prop counts, but brings no hint, then or later" {
  with_game(helpful_lighthouse(), () => {
    perform("host", ["break shutter"])
    for _ in 0..3 { expect miss("ann") == [] }
    expect hints_after("host", "repair shutter") == []
    expect miss("ann") == ["Read the logbook."]
    expect miss("ann") == []
  })
}

test "a near miss brings no hint while its puzzle waits, or needs what's locked away" {
  with_game(helpful_lighthouse(), () => {
    perform("host", ["unlock desk"])
    perform("ann", course)
    perform("ann", ["put shell on sill", "put chart on mantel"])
    expect new_misses() == [
      "ann on course: right, but gull comes first",
      "ann on time-and-tide: the mantel has the chart, not the hourglass",
    ]
    expect ask("ann", "hints") == []
  })
}
