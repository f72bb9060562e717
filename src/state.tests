import ./samples { lighthouse }

test "the host is told how many near misses weren't kept, and a new game starts with none" {
  now = Clock.monotonic()
  var state = State { controller: Controller(Game(lighthouse())) }
  state.override(:start, now)
  for _ in 0..journal.max_entries + 5 {
    state.play("ann", :knock("shutter", [1, 1, 1, 1], []), now)
  }

  (lines, next) = state.misses_from(2)
  expect lines[0] == "(3 earlier ones weren't kept)" and lines.size == journal.max_entries + 1
  expect state.misses_from(next) == ([], next)

  state.override(:reset, now)
  expect state.misses_from(2).0 == lines
  state.override(:start, now)
  expect state.misses_from(0) == ([], next)
}
