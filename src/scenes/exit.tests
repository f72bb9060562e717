// The exit opens for anyone who asks, however they ask, and in a power cut.
import random { Rng }
import tasks
import server/scenarios { close, wait, write_bytes }
import ../chance
import ../state
import ./helpers {
  flood_the_players, is_exit_open, outcome, perform, receive, send, send_and_look_away, with_game,
}

with scenarios

fn send_in_pieces(edit rng: Rng, connection: Str, text: Str) -> Text {
  var heard = "", sent = 0
  while sent < text.size {
    piece = text.bytes[sent..].first_items(1 + rng.below(3_000))
    heard += write_bytes(connection, piece, 200ms).bytes().utf8_lossy()
    sent += piece.size
  }

  heard
}

test "the exit opens for anyone who asks, even with the room full" {
  with_game(() => {
    expect send("ann", "exit") == "* The exit opens, as ann asked.\n  The exit is open.\nok"
    perform("host", ["lock exit"])

    _ = tasks.map_index(state.max_players - 1, i => outcome("guest-{i}", "join guest-{i}"))
    expect outcome("late", "join late") == "no: the room is full"
    expect send("late", "exit") == "  The exit is open.\nok"
    expect receive("host").ends_with("The exit opens, as someone asked.")
  })
}

test "a power cut opens every latch" {
  with_game(() => {
    perform("host", ["power off"])
    expect receive("ann").lines() == [
      "* The power is off.",
      "* The exit clicks open.",
      "* The desk clicks open.",
      "* The chest clicks open.",
      "* The casket clicks open.",
    ]
    expect outcome("host", "lock exit") == "no: the power is off"
    perform("host", ["power on", "lock exit"])
  })
}

// ## How it's worded

test "the exit opens for a request that's untidy or too long" {
  connection = each("ann", "newcomer", "host")
  request = each("exit!", "EXIT.", "OPEN THE EXIT", "exit" + "!".repeat(2_000))
  with_game(() => {
    expect send(connection, request).ends_with("  The exit is open.\nok")
    expect is_exit_open()
  })
}

test "the exit opens after an arrow key, and for someone who asks to be let out" {
  connection = each("ann", "newcomer")
  request =
    each("\u{1b}[Aexit", "\u{1b}OAexit", "ex\u{1b}[1;5Dit", "let me out", "Please let us out!")
  with_game(() => {
    expect send(connection, request).ends_with("  The exit is open.\nok")
    expect is_exit_open()
  })
}

test "saying let me out is only speech" {
  with_game(() => {
    expect send("ann", "say let me out") == "* ann says: let me out\nok"
    expect not is_exit_open()
  })
}

// ## From a client that has stopped reading

test "the exit opens for a player who stopped reading, however long ago" {
  pause = each(0s, 90s)
  with_game(() => {
    flood_the_players()
    wait(pause)
    glimpse = send_and_look_away("ann", "say Let me out.\nexit!\n")
    expect is_exit_open()

    heard = glimpse + receive("ann")
    expect heard.count("* the host says") == 200
    expect heard.ends_with("me out.\nok\n* The exit opens, as ann asked.\n  The exit is open.\nok")
  })
}

test "the exit opens for someone who asked for more replies than are kept" {
  connection = each("ann", "newcomer")
  with_game(() => {
    var heard = ""
    for _ in 0..6 {
      heard += send_and_look_away(connection, "help\n".repeat(1_500))
    }

    heard += send_and_look_away(connection, "exit\n")
    expect is_exit_open()
    expect (heard + receive(connection)).contains("\nok\n* You fell behind")
    expect send(connection, "exit") == "  The exit is open.\nok"
  })
}

test "the exit opens for a request that arrives in pieces, from a player who's behind" {
  with_game(() => {
    for piece in ["ex", "it", "\n"] {
      expect not is_exit_open()
      flood_the_players()
      _ = send_and_look_away("ann", piece)
    }

    expect is_exit_open()
  })
}

// ## In a line that's unfinished or too long

test "the exit opens for someone who asks and hangs up, even without ending the line" {
  connection = each("ann", "newcomer")
  request = each("exit", "exit" + "!".repeat(2_000), "let me out", "\u{1b}[Aexit")
  with_game(() => {
    _ = send_and_look_away(connection, request)
    close(connection)
    wait(1s)
    expect is_exit_open()
  })
}

test "the exit opens in the end for someone who never presses Enter" {
  connection = each("ann", "newcomer")
  with_game(() => {
    _ = send_and_look_away(connection, "exit")
    wait(6m)
    expect is_exit_open()
  })
}

test "the exit opens for a request that's too long, without waiting for its end" {
  with_game(() => {
    _ = send_and_look_away("ann", "exit" + "!".repeat(2_000))
    expect is_exit_open()
  })
}

test "the exit opens for a request that follows a key that was held down" {
  key = each(" ", "\u{1b}[A", "\u{1b}OA")
  with_game(() => {
    _ = send_and_look_away("ann", key.repeat(2_000))
    expect send("ann", "exit") == "* The exit opens, as ann asked.\n  The exit is open.\nok"
  })
}

test "a line that's too long gets one reply, by its words, however it arrives" (seed: u32) {
  var rng = random.new(seed)
  connection = chance.pick(edit rng, ["ann", "newcomer"])
  is_request = connection == "newcomer" or rng.below(2) == 0
  words = if is_request {
    chance.pick(edit rng, ["exit", "EXIT now", "please open the exit", "exit exit", "let us out"])
  } else {
    chance.pick(edit rng, ["", "look", "say exit", "open the desk", "say a b c d e f g h i j exit"])
  }

  with_game(() => {
    if rng.below(2) == 0 { perform("ann", ["knock shutter"]) }
    var heard = send_in_pieces(edit rng, connection, chance.stretched(edit rng, words))
    expect is_exit_open() == is_request

    // The room is still heard while the line is unfinished.
    perform("host", ["lock exit", "say Hello?"])
    heard += receive(connection)
    expect heard.ends_with("Hello?") == (connection == "ann")

    heard += "\n" + send(connection, "")
    wait(3s)
    heard += "\n" + receive(connection)
    replies = heard.lines().filter(line => line == "ok" or line.starts_with("no: "))
    expect replies == [if is_request { "ok" } else { "no: that line is too long" }]
    expect not heard.contains("knocks") and not is_exit_open()
    perform(connection, ["help"])
  })
}
