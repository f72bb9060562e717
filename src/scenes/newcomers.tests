// When a newcomer is disconnected, by a server with room and by a full one.
import random { Rng }
import server/scenarios { wait, write_bytes }
import ../chance
import ./helpers {
  connect, is_exit_open, join, outcome, perform, send, send_and_look_away, with_full_server,
  with_game, with_server,
}

with scenarios

const exit_is_open = "  The exit is open.\nok\n"
const try_help = "no: that isn't a command. Type: help\n"
const goodbye = "no: that isn't a command. Goodbye\n"

// The newcomer sends text. Returns what they're told in half a second, and whether it's the end.
fn newcomer_sends(text: Str) -> (Text, Bool) {
  reply = write_bytes("newcomer", text, 500ms)
  (reply.bytes().utf8_lossy(), reply.is_closed())
}

fn expect_to_run_nothing(text: Str) {
  (_, is_closed) = newcomer_sends(text)
  expect is_closed and not is_exit_open()
}

// ## A server with room

test "three typos disconnect a newcomer, but not a player" {
  with_server(() => {
    reply = write_bytes("newcomer", "EHLO\nMAIL\nDATA\njoin eve\n", 1s)
    expect reply.bytes().ends_with(try_help + try_help + goodbye) and reply.is_closed()

    expect outcome("ann", "say hi") == "no: join first, with: join NAME"
    expect outcome("ann", "join host").starts_with("no: a name has")
    join("ann")
    for _ in 0..5 {
      expect send("ann", "exti") == "no: that isn't a command. Type: help"
    }

    expect send("ann", "join bo") == "no: you're already in"
    expect write_bytes("ann", "quit\n", 1s).is_closed()
  })
}

test "a newcomer can still ask for the exit, and join, after two typos" {
  with_game(() => {
    connect("newcomer")
    for line in ["exti\n", "join Ann Smith\n"] { expect newcomer_sends(line) == (try_help, false) }
    expect newcomer_sends("exit\n") == (exit_is_open, false)
    expect is_exit_open()
    perform("newcomer", ["join cy"])
    expect newcomer_sends("exti\n") == (try_help, false)
  })
}

test "a newcomer's third typo gets a goodbye, whatever came between" {
  with_game(() => {
    connect("newcomer")
    expect newcomer_sends("exti\n") == (try_help, false)
    perform("newcomer", ["help"])
    expect newcomer_sends("\n") == ("", false)
    expect newcomer_sends("exti\n") == (try_help, false)
    expect newcomer_sends("exti\n") == (goodbye, true)
  })
}

test "a newcomer's refused commands aren't typos" {
  with_game(() => {
    connect("newcomer")
    expect send("newcomer", "join {"a".repeat(33)}").starts_with("no: a name has 1 to 32")
    expect send("newcomer", "join ann") == "no: ann is already here"
    expect send("newcomer", "look") == "no: join first, with: join NAME"
    expect send("newcomer", "start") == "no: only a host can do that"
    for _ in 0..2 { expect newcomer_sends("exti\n") == (try_help, false) }
    perform("newcomer", ["join {"a".repeat(32)}"])
  })
}

test "a line that's too long disconnects a newcomer, but not a player" {
  with_game(() => {
    longest = "say " + "a".repeat(1_020)
    expect outcome("ann", longest) == "ok"
    expect send("ann", "{longest}a\nsay hi") == "no: that line is too long\n* ann says: hi\nok"
    expect write_bytes("newcomer", "{longest}a\n", 1s).is_closed()
  })
}

test "a newcomer who stops reading is still disconnected after a minute's silence" {
  with_game(() => {
    _ = send_and_look_away("newcomer", "help\n".repeat(1_500))
    wait(65s)
    expect write_bytes("newcomer", "", 1s).is_closed()
  })
}

// ## A full server

test "a full server opens the exit for a newcomer, and hangs up" {
  with_full_server(() => {
    expect newcomer_sends("exit\n") == (exit_is_open, true)
    expect is_exit_open()
  })
}

test "a full server opens the exit after other lines, which get no reply" {
  lines: List<Text> = ["\n", "join cy\n", "help\n", "exti\n", "exit\n"]
  pieces = each(lines, [lines.join("")])
  with_full_server(() => {
    for piece in pieces[..pieces.size - 1] { expect newcomer_sends(piece) == ("", false) }
    expect newcomer_sends(pieces[pieces.size - 1]) == (exit_is_open, true)
    expect is_exit_open()
  })
}

test "other lines don't extend a newcomer's ten seconds at a full server" {
  with_full_server(() => {
    for _ in 0..9 {
      expect newcomer_sends("help\n") == ("", false)
      wait(500ms)
    }

    expect write_bytes("newcomer", "help\n", 1.5s).is_closed() and not is_exit_open()
  })
}

// ## Web requests

test "a web request runs nothing, whether or not the server is full" {
  request = "POST /{"a".repeat(each(0, 2_000))} HTTP/1.1\r\n\r\nexit\r\n"
  with_game(() => {
    connect("newcomer")
    expect_to_run_nothing(request)
  })

  with_full_server(() => expect_to_run_nothing(request))
}

test "a server with room hangs up on a first line that's a web request, even one for the exit" {
  with_game(() => {
    connect("newcomer")
    expect newcomer_sends("exit / HTTP/1.1\r\n") == ("", true) and not is_exit_open()
  })
}

test "a request for the exit inside a TLS or STUN message counts only at a full server" {
  tls: List<u8> = [0x16, 3, 1, 2, 0, 1, 0, 1, 0xfc, 3, 3]
  stun: List<u8> = [0, 1, 0, 8, 0x21, 0x12, 0xa4, 0x42]
  message = concat([each(tls, stun), "transaction.\r\nexit\r\n"])
  with_game(() => {
    expect write_bytes("newcomer", message, 1s).is_closed() and not is_exit_open()
  })

  with_full_server(() => {
    expect write_bytes("newcomer", message, 1s).is_closed() and is_exit_open()
  })
}

test "a player or a host may end a line as a web request does" {
  with_game(() => {
    for connection in ["ann", "host"] { perform(connection, ["say GET / HTTP/1.1"]) }
  })
}

// ## Random lines

type LineKind = blank | command | typo | request | web_request | too_long

fn random_line(edit rng: Rng, kind: LineKind) -> Text {
  lines: List<Text> = match kind {
    :blank => ["", " \t", " ".repeat(1_024)]
    :command => ["look", "say exit", "say HTTP/1.1 exit", "say " + "exit ".repeat(204)]
    :typo => ["exti", "join Ann Smith", "ex", "it", "\u{1b}[", "HTTP/1.", "1", "a".repeat(1_024)]
    :request => [
      "exit",
      "\u{1b}[Alet me out!",
      "exit HTTP/1.1",
      chance.stretched(edit rng, "open exit"),
    ]
    :web_request => [
      "GET / HTTP/1.0",
      "TURN /a HTTP/1.1",
      "HTTP/1.1",
      "POST /{"a".repeat(1_009)} HTTP/1.1",
    ]
    :too_long => ["a".repeat(1_025), " ".repeat(1_025), chance.stretched(edit rng, "say exit")]
  }

  chance.pick(edit rng, lines) + chance.pick(edit rng, ["\n", "\r\n"])
}

fn random_chatter(edit rng: Rng) -> List<LineKind> {
  List.filled_by(rng.below(8), _ => [LineKind.blank, :command, :typo][rng.below(3)])
}

// Like `newcomer_sends`, in up to ten pieces.
fn newcomer_sends_pieces(edit rng: Rng, text: Str) -> (Text, Bool) {
  ends = List.filled_by(rng.below(10), _ => rng.below(text.size)).sorted() + [text.size]
  var heard = "", sent = 0
  for end in ends {
    (reply, is_closed) = newcomer_sends(text[sent..end])
    heard += reply
    if is_closed { return (heard, true) }
    sent = end
  }

  (heard, false)
}

// What a newcomer should be told by a server with room, and whether it should then hang up.
fn replies_to(kinds: [LineKind]) -> (Text, Bool) {
  var told = ""
  for kind in kinds {
    match kind {
      :blank => {}
      :command => told += "no: join first, with: join NAME\n"
      :request => told += exit_is_open
      :typo if told.count(try_help) < 2 => told += try_help
      :typo | :web_request => return (told + goodbye, true)
      :too_long => return (told + "no: that line is too long\n", true)
    }
  }

  (told, false)
}

test "a newcomer is heard until a third typo, a web request or a line that's too long" (seed: u32) {
  var rng = random.new(seed)
  middle = LineKind.all[rng.below(LineKind.all.size)]

  // If a web request comes first, the listener hangs up by itself, without a word.
  kinds = [LineKind.blank] + random_chatter(edit rng) + [middle, :request]
  text = kinds.map(kind => random_line(edit rng, kind)).join("")
  (told, is_closed) = replies_to(kinds)
  with_game(() => {
    connect("newcomer")
    expect newcomer_sends_pieces(edit rng, text) == (told, is_closed)
    expect is_exit_open() == told.contains(exit_is_open)
  })
}

test "a full server reads on until a request, a web request or a line that's too long" (seed: u32) {
  var rng = random.new(seed)
  decisive = [LineKind.request, :web_request, :too_long][rng.below(3)]
  kinds = random_chatter(edit rng) + [decisive, :request]
  text = kinds.map(kind => random_line(edit rng, kind)).join("")
  with_full_server(() => {
    expect newcomer_sends_pieces(edit rng, text)
      == (if decisive is :request { exit_is_open } else { "" }, true)
    expect is_exit_open() == (decisive is :request)
  })
}
