// Joining, talking and leaving, and clients that are slow to type or to read.
import tasks
import server/scenarios { close, wait, write_bytes }
import ./helpers {
  flood_the_players, join, outcome, perform, receive, send, send_and_look_away, send_ok, with_game,
  with_server,
}

with scenarios

test "players hear each other, however long they stop to think" {
  with_server(() => {
    join("ann")
    join("bo")
    wait(2h)
    expect send("bo", "say Any ideas?") == "* bo says: Any ideas?\nok"
    close("bo")
    expect receive("ann") == "* bo comes in.\n* bo says: Any ideas?\n* bo leaves."
    join("bo")
  })
}

test "of the players who ask for a name at once, one gets it" {
  with_server(() => {
    replies = simulate(only: [], () => tasks.map_index(3, i => outcome("client-{i}", "join ann")))
    expect replies.sorted() == ["no: ann is already here", "no: ann is already here", "ok"]
  })
}

test "help lists the commands that the asker may use" {
  with_game(() => {
    expect send("newcomer", "help").contains("join NAME")
    expect send("host", "help").contains("bypass")
    help = send("ann", "help")
    expect help.contains("knock") and help.contains("open the exit") and not help.contains("bypass")

    host_help = send("host", "help")
    for command in ["time, ", "hint, ", "hints", "hint PUZZLE", "report N", "report all"] {
      expect host_help.contains(command)
    }

    expect help.contains("\n  time ") and help.contains("\n  hint, hints ")
    expect not help.contains("PUZZLE") and not help.contains("report")
  })
}

test "a question mark asks for help" {
  with_game(() => { expect send_ok("ann", "?") == send_ok("ann", "help") })
}

test "only LF or CR LF ends a line, and one that's unfinished for five minutes disconnects" {
  unfinished = each("say hm", "say hm\r", "say hm\r\u{0}")
  with_game(() => {
    expect write_bytes("ann", "say hi\r\n{unfinished}", 1s).bytes() == "* ann says: hi\nok\n"
    wait(4m + 55s)
    perform("host", ["say Hello?"])
    expect receive("ann") == "* the host says: Hello?"
    wait(10s)
    expect write_bytes("ann", "", 1s).is_closed() and receive("host") == "* ann leaves."
  })
}

test "a player who stops reading holds nobody up, and is told what they missed" {
  with_game(() => {
    join("bo")
    flood = "say {"a".repeat(200)}\n".repeat(100)
    for _ in 0..20 { expect send("bo", flood).count("\nok") == 100 }
    expect outcome("bo", "exit") == "ok"

    heard = receive("ann")
    expect heard.contains("* You fell behind") and heard.ends_with("* The exit opens, as bo asked.")
  })
}

test "a player who quits while behind is sent the rest first" {
  with_game(() => {
    flood_the_players()
    glimpse = send_and_look_away("ann", "quit\n")
    rest = write_bytes("ann", "", 1s)
    expect (glimpse + rest.bytes().utf8_lossy()).count("* the host says") == 200
    expect rest.bytes().ends_with("\nok\n") and rest.is_closed()
  })
}
