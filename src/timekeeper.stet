// Runs beside the connections, so that time is called even if nobody sends a command.
import shared_state
import tasks
import ./state { Shared, change, deadline_changed }

pub fn watch_the_clock() {
  while not tasks.is_canceled() {
    deadline = game_deadline()
    time_left = if deadline is some(time) { time - Clock.monotonic() } else { forever }
    _ = deadline_changed.wait_until(time_left, () => game_deadline() != deadline)
    now = Clock.monotonic()
    change(state => state.call_time(now))
  }
}

fn game_deadline() -> MonotonicTime? { shared_state.read(Shared, state => state.deadline()) }
