// What the scenes share. A scene is a test that runs the real main on a simulated network and
// clock. Each connection has a name, and opens when it's first used.
import server/scenarios { wait, write_bytes }
import ../main
import ../samples { lighthouse_json, read_room }

pub const token = "0123456789abcdefXYZ"

const server_settings: [Str] = [
  "--room",
  "room.json",
  "--listen",
  "127.0.0.1:8090",
  "HOST_TOKENS=gm:{token}",
]

// ## Opening a scene

// Nobody has connected yet.
pub fn with_server(room_json: Str = lighthouse_json, scene: fn()) {
  scenarios.run(main.main, settings: server_settings, files: [("room.json", room_json)], scene)
}

// A game has just begun, and the connections "host" and "ann" have nothing unread.
pub fn with_game(room_json: Str = lighthouse_json, scene: fn()) {
  with_timed_game(room_json, _ => scene())
}

// Like `with_game`, and gives the scene the time at which the game started.
pub fn with_timed_game(room_json: Str = lighthouse_json, scene: fn(MonotonicTime)) {
  with_server(room_json, () => scene(start_first_game(room_json)))
}

// Like `with_game`, on a server that has just turned away the connection "newcomer".
pub fn with_full_server(scene: fn()) {
  files: List<(Str, [u8])> = [("room.json", lighthouse_json)]
  scenarios.run(main.main_for_two, settings: server_settings, files: files, () => {
    _ = start_first_game(lighthouse_json)
    expect receive("newcomer") == "no: the server is full. You can still type: exit"
    scene()
  })
}

fn start_first_game(room_json: Str) -> MonotonicTime {
  join("ann")
  sign_in("host")
  start = start_game()
  expect receive("ann").starts_with("* The game begins. {read_room(room_json).intro}")
  start
}

// The host follows the checklist first, and ann reads what she's told.
pub fn start_next_game() -> MonotonicTime {
  perform("host", ask("host", "checklist"))
  start = start_game()
  _ = receive("ann")
  start
}

// Returns the time at which it started.
fn start_game() -> MonotonicTime {
  start = Clock.monotonic()
  perform("host", ["start"])
  start
}

// ## Arriving

pub fn connect(connection: Str) { expect receive(connection).starts_with("ok: welcome") }

pub fn join(name: Str) { perform(name, ["join {name}"]) }

pub fn sign_in(connection: Str) { perform(connection, ["host {token}"]) }

// ## Sending any line

// Sends a line, and returns all that has arrived.
pub fn send(connection: Str, line: Str) -> Text {
  write_bytes(connection, "{line}\n", 1s).bytes().utf8_lossy().trim_end()
}

pub fn receive(connection: Str) -> Text {
  write_bytes(connection, "", 1s).bytes().utf8_lossy().trim_end()
}

// Sends text, and stops reading as soon as a scene can. Returns the little that was read.
pub fn send_and_look_away(connection: Str, text: Str) -> Text {
  reply = write_bytes(connection, text, 0s)
  expect reply.bytes().size <= 64 << 10
  wait(1s)
  reply.bytes().utf8_lossy()
}

// Returns just the line that ends the reply.
pub fn outcome(connection: Str, line: Str) -> Text {
  send(connection, line).lines().last_where(text => not text.starts_with("* ")) else ""
}

// ## Sending commands that have to succeed

// Like `send`, and expects `ok`.
pub fn send_ok(connection: Str, line: Str) -> Text {
  told = send(connection, line)
  expect "{line}: {told.lines().last() else ""}" == "{line}: ok"
  told
}

pub fn perform(connection: Str, lines: [Str]) {
  for line in lines { _ = send_ok(connection, line) }
}

// Returns the reply's indented lines.
pub fn ask(connection: Str, line: Str) -> List<Text> {
  marked_lines("  ", send_ok(connection, line))
}

// Returns the lines that begin with the mark, without it.
pub fn marked_lines(mark: Str, told: Str) -> List<Text> {
  told.lines().filter_map(line => copy (try line.strip_prefix(mark)))
}

// ## Other steps

pub fn wait_until(time: MonotonicTime) {
  expect Clock.monotonic() <= time
  wait(time - Clock.monotonic())
}

pub fn perform_at(time: MonotonicTime, connection: Str, lines: [Str]) {
  wait_until(time)
  perform(connection, lines)
}

// Presses Enter once, and again after each gap.
pub fn tap(connection: Str, gaps: [Duration]) {
  for gap in gaps { expect write_bytes(connection, "\n", gap).bytes().is_empty() }
  _ = write_bytes(connection, "\n", 1ms)
}

// The host says more than fits in the connection of a player who isn't reading.
pub fn flood_the_players() {
  speech = "say {"a".repeat(1_000)}\n".repeat(40)
  for _ in 0..5 { expect send("host", speech).count("\nok") == 40 }
}

// ## What the host sees

pub fn is_exit_open() -> Bool { send("host", "look exit").contains("exit (open)") }

// The puzzles' lines in the status, such as "gull: solved".
pub fn puzzle_lines() -> List<Text> { marked_lines("  puzzle ", send_ok("host", "status")) }

// The near misses since the host last asked, without their times.
pub fn new_misses() -> List<Text> {
  _ = receive("host")
  send("host", "misses").lines().filter_map(line => copy (try line.trim().cut(' ').1))
}

// ## Hints

pub const no_hint = "no: there's no hint to give now"

pub fn hints_in(told: Str) -> List<Text> { marked_lines("* Hint: ", told) }

// Returns the hints that a command brings. It has to succeed.
pub fn hints_after(connection: Str, line: Str) -> List<Text> {
  _ = receive(connection)
  hints_in(send_ok(connection, line))
}

pub fn expect_hint(connection: Str, line: Str, text: Str) {
  expect send(connection, line).lines().last_items(2).join("\n") == "* Hint: {text}\nok"
}
