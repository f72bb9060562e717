// The game's clock and its time limit.
import server/scenarios { wait, write_bytes }
import ./helpers {
  ask, outcome, perform, perform_at, receive, send, start_next_game, wait_until, with_timed_game,
}
import ./lighthouse { lighthouse_with }

with scenarios

test "the clock stands still without power, and gives near misses their times" {
  with_timed_game(start => {
    perform_at(start + 65.6s, "host", ["power off", "power off"])
    wait_until(start + 10m)
    expect ask("ann", "time") == ["1:05 of 60:00"]

    perform_at(start + 11m, "host", ["power on", "power on"])
    perform_at(start + 11m + 1.6s, "ann", ["knock shutter x.xxx"])
    expect ask("host", "time") == ["1:07 of 60:00"]
    expect ask("host", "misses") == ["1:07 ann on gull: knock 5 was missing"]
    expect outcome("newcomer", "time") == "no: join first, with: join NAME"
  })
}

test "the exit's puzzle stops the clock for good, and the next game starts from zero" {
  with_timed_game(start => {
    perform("ann", ["exit"])
    perform_at(start + 8.7s, "host", ["bypass light", "power off", "power on"])
    perform_at(start + 1m, "ann", ["knock shutter x.xxx"])
    expect ask("ann", "time") == ["0:08 of 60:00"]
    expect ask("host", "misses") == ["0:08 ann on gull: knock 5 was missing"]

    perform("host", ["reset"])
    expect outcome("ann", "time") == "no: the game hasn't started"
    wait_until(start_next_game() + 2.5s)
    expect ask("ann", "time") == ["0:02 of 60:00"]
  })
}

test "everyone in the room hears once that time is up, unprompted, and play goes on" {
  (limit, shown) = each((1, "0:01"), (86_400, "1440:00"))
  with_timed_game(lighthouse_with(time_limit: limit), start => {
    wait_until(start + limit * 1s - 50ms)
    expect write_bytes("ann", "", 40ms).bytes().is_empty()
    expect write_bytes("ann", "", 20ms).bytes() == "* Time is up.\n"
    expect receive("host") == "* Time is up."

    wait(1h)
    expect not send("host", "power off\npower on").contains("Time")
    expect send("ann", "knock shutter x.xxx.x").contains("A gull cries")
    expect ask("ann", "time")[0].ends_with(" of {shown}")
  })
}

test "time is never up in a room with no limit, or once the clock has stopped" {
  (time_limit, line) = each((none, "look"), (3, "bypass light"), (3, "reset"), (3, "power off"))
  with_timed_game(lighthouse_with(time_limit), start => {
    perform_at(start + 1s, "host", [line])
    wait(48h)
    expect receive("host") == ""
  })
}

test "each game has the whole time limit" {
  first_game = each(2s, 4s)
  with_timed_game(lighthouse_with(time_limit: 3), start => {
    wait_until(start + first_game)
    wait_until(start_next_game() + 1.5s)
    expect receive("ann") == ""
    expect receive("ann") == "* Time is up."
  })
}
