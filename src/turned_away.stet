// A full server's whole conversation with a newcomer, who may still ask for the exit.
import net
import tasks
import server/listener
import ./long_line { LongLine }
import ./outbox { send_briefly }
import ./protocol { max_line_size }
import ./state { State, change }

// How long the server waits for a request for the exit.
pub const time_to_ask = 10s

// This is more than the longest line and its CR.
const enough_to_tell = max_line_size + 2

type Ending = open_exit | hang_up

// Follows the newcomer's current line, which may arrive in any number of pieces.
type TurnedAway {
  line: LongLine = LongLine(),
  line_start: List<u8> = [],  // Enough of that line to tell whether it's too long.
}

pub fn offer_the_exit(socket: net.Conn) {
  claim read_request returned :hang_up or State.open_exit returned _

  send_briefly(socket, "no: the server is full. You can still type: exit\n")
  if read_request(socket) is :open_exit {
    change(state => state.open_exit("someone"))
    send_briefly(socket, "  The exit is open.\nok\n")
  }
}

// Its waits are short, so that it doesn't hold up a shutdown.
fn read_request(socket: net.Conn) -> Ending {
  deadline = Clock.monotonic() + time_to_ask
  var client = TurnedAway {}
  loop {
    var input = List<u8>()
    outcome = tasks.limit_waits(250ms, () => Net.read(socket, edit input, max_line_size))
    if client.add(input) is some(ending) { return ending }

    has_ended =
      outcome is not :ok(_) | :timed_out or Clock.monotonic() >= deadline or listener.is_stopping()
    if has_ended { return :hang_up }
  }
}

// Returns none as long as the newcomer may still ask.
fn TurnedAway.add(edit self, input: [u8]) -> Ending? {
  var unread = input
  loop {
    (piece, rest) = unread.cut('\n')
    if @line.add(piece, is_last: rest is not none) == :open_exit { return :open_exit }

    // A line that's too long may yet ask for the exit, after a key that was held down. So it's
    // read until its first words are known.
    @line_start.extend(piece.first_items(enough_to_tell - @line_start.size))
    text = @line_start.strip_suffix("\r") else @line_start
    if text.size > max_line_size and @line.is_answered { return :hang_up }

    unread = try rest
    if protocol.is_web_request(text) { return :hang_up }
    self = TurnedAway {}
  }
}
