import ./samples { lighthouse }

test "the host is told how many near misses weren't kept, and a new game starts with none" {
  now = Clock.monotonic()
  var state = State { controller: Controller(Game(lighthouse())) }
  state.override(:start, now)
  for _ in 0..journal.max_entries + 5 {
    state.play("ann", :knock("shutter", [1, 1, 1, 1], []), now)
  }

  (lines, next) = state.misses_from(2)
  expect lines[0] == "(3 earlier ones weren't kept)" and lines.size == journal.max_entries + 1
  expect state.misses_from(next) == ([], next)

  state.override(:reset, now)
  expect state.misses_from(2).0 == lines
  state.override(:start, now)
  expect state.misses_from(0) == ([], next)
}

test "an escape at the limit is late, and time is called first even if the timer hasn't run" {
  (time, heading) = each(
    (1h - 1us, "game 1: escaped at 59:59, players 0"),
    (1h, "game 1: escaped late at 60:00, players 0"),
  )
  start = Clock.monotonic()
  var state = State(Game(lighthouse()))
  state.override(:start, start)
  state.override(:bypass("light"), start + time)
  expect state.report(none, start + 2h)[0] == heading
  expect (state.notices.get(1)?.for_players == "* Time is up.\n") == (time == 1h)

  notices_end = state.notices.end()
  state.call_time(start + 2h)
  expect state.notices.end() == notices_end and state.deadline() is none
}
