// These tests run the real main on a simulated network and clock.
import tasks
import server/scenarios {
  checkpoint, close, run_command, send_sigterm, wait, write_bytes, write_file,
}
import ./samples { lighthouse_json }

with scenarios

fn with_server(scenario: fn()) {
  scenarios.run(
    main,
    settings: ["--room", "room.json", "--listen", "127.0.0.1:8090"],
    files: [("room.json", lighthouse_json)],
    scenario,
  )
}

// Sends a line on the named connection, which stays open, and returns all that has arrived.
fn send(connection: Str, line: Str) -> Text {
  write_bytes(connection, "{line}\n", 1s).bytes().utf8_lossy().trim_end()
}

fn receive(connection: Str) -> Text {
  write_bytes(connection, "", 1s).bytes().utf8_lossy().trim_end()
}

// Returns just the line that ends the reply.
fn outcome(connection: Str, line: Str) -> Text { send(connection, line).lines().last() else "" }

fn join(name: Str) { expect outcome(name, "join {name}") == "ok" }

// ## Starting

// Starts a second server on the sample room after one edit, and returns its complaint.
fn complaint_after(original: Str, edited: Str) -> Text {
  write_file("bad.json", lighthouse_json.replace(original, edited))
  result = run_command("--room bad.json --listen 127.0.0.1:8091")
  expect result.exit_code == 2
  result.stderr
}

test "a room with a mistake is refused at startup" {
  with_server(() => {
    expect complaint_after(`["desk"]`, "[]").contains("no puzzle opens it")
    expect complaint_after(`"after"`, `"afer"`).contains("afer")
    expect complaint_after(`["gull"]`, `["course"]`).contains("can never be solved")
  })
}

// ## The console

test "players hear each other, however long they stop to think" {
  with_server(() => {
    join("ann")
    join("bo")
    wait(2h)
    expect send("bo", "say Any ideas?") == "* bo says: Any ideas?\nok"
    close("bo")
    expect receive("ann") == "* bo comes in.\n* bo says: Any ideas?\n* bo leaves."
    join("bo")
  })
}

test "of the players who ask for a name at once, one gets it" {
  with_server(() => {
    replies = simulate(only: [], () => tasks.map_index(3, i => outcome("client-{i}", "join ann")))
    expect replies.sorted() == ["no ann is already here", "no ann is already here", "ok"]
  })
}

test "a typo disconnects a stranger, but not a player" {
  with_server(() => {
    reply = write_bytes("stranger", "EHLO\njoin eve\n", 1s)
    expect reply.bytes().ends_with("no that isn't a command\n") and reply.is_closed()

    expect outcome("ann", "say hi") == "no join first, with: join NAME"
    expect outcome("ann", "join host").starts_with("no a name has")
    join("ann")
    expect send("ann", "lok") == "no that isn't a command"
    expect send("ann", "join bo") == "no you're already in"
    expect write_bytes("ann", "quit\n", 1s).is_closed()
  })
}

test "a shutdown doesn't wait for an idle player" {
  with_server(() => {
    join("ann")
    since = checkpoint()
    send_sigterm()
    expect since.exit_codes() == [0]
    expect checkpoint().at - since.at < 1000
  })
}
