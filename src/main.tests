// Starting and stopping the server. The scenes of its other work are in src/scenes.
import server/scenarios { checkpoint, run_command, send_sigterm, write_file }
import ./samples { lighthouse_json }
import ./scenes/helpers { join, receive, with_game, with_server }

with scenarios

// A server with room for two connections, for `with_full_server`.
pub fn main_for_two() -> u8 {
  run_server(listener.Options { ..talk.options, max_connections: 2 }) catch _ { return 1 }
  0
}

// Starts a second server on the sample room after one edit, and returns its complaint.
fn complaint_after(original: Str, edited: Str) -> Text {
  write_file("bad.json", lighthouse_json.replace(original, edited))
  result = run_command("--room bad.json --listen 127.0.0.1:8091")
  expect result.exit_code == 2
  result.stderr
}

// ## Starting

test "a room with a mistake is refused at startup" {
  with_server(() => {
    expect complaint_after(`["desk"]`, "[]").contains("no puzzle opens it")
    expect complaint_after(`"after"`, `"afer"`).contains("afer")
    expect complaint_after(`["gull"]`, `["course"]`).contains("can never be solved")
  })
}

test "a sensor called on is refused at startup" {
  with_server(() => {
    complaint = complaint_after(`"shutter"`, `"on"`)
    expect complaint.contains(
      "a sensor can't be called on, since that's a word of the knock command"
    )
  })
}

test "a tolerance of 51 is refused at startup" {
  with_server(() => {
    complaint = complaint_after(`"x.xxx.x"`, `"x.xxx.x", "tolerance": 51`)
    expect complaint.contains("tolerance must be 1 to 50")
  })
}

test "a time limit that isn't 1 to 86,400 whole seconds is refused at startup" {
  with_server(() => {
    for limit in ["0", "-1", "86401"] {
      expect complaint_after("3600", limit).contains("must be from 1 to 86,400 seconds")
    }

    expect complaint_after("3600", "1.5").contains("time_limit")
  })
}

test "eleven hints for a puzzle, or a line break in one, are refused at startup" {
  with_server(() => {
    only_hint = `"The lamp needs its lens."`
    expect complaint_after(only_hint, `"a", `.repeat(10) + only_hint).contains("at most ten hints")
    expect complaint_after(only_hint, `"a\nb"`).contains("must be one line")
  })
}

test "a hint_every that isn't 1 to 100, or that has no hints to give, is refused at startup" {
  with_server(() => {
    hints = `"hints": ["Read the logbook.", "Knock it on the shutter."]`
    for number in ["0", "-1", "101", "1.5"] {
      complaint = complaint_after(hints, hints + `, "hint_every": ` + number)
      expect complaint.contains("hint_every") and complaint.contains("whole number")
    }

    for edited in [`"hint_every": 2`, `"hint_every": 2, "hints": []`] {
      expect complaint_after(hints, edited).contains("it has hint_every, but no hints")
    }
  })
}

// ## Stopping

test "a shutdown tells the players that the exit is open, and doesn't wait for them" {
  with_server(() => {
    join("ann")
    since = checkpoint()
    send_sigterm()
    expect since.exit_codes() == [0]
    expect checkpoint().at - since.at < 1000
    expect receive("ann") == "* The controller is shutting down. The exit is open."
  })
}

test "a shutdown doesn't wait for the time limit" {
  with_game(() => {
    since = checkpoint()
    send_sigterm()
    expect since.exit_codes() == [0] and checkpoint().at - since.at < 1000
  })
}
