// Follows the lines of a newcomer whom a full server has turned away, to see whether one of them
// asks for the exit.
import ./long_line { Answer, LongLine }
import ./protocol { max_line_size }

// This is more than the longest line and its CR.
const enough_to_tell = max_line_size + 2

pub type TurnedAway {
  line: LongLine = LongLine(),
  line_start: List<u8> = [],  // Enough of that line to tell whether it's too long.
}

pub fn TurnedAway.new() -> TurnedAway { TurnedAway {} }

// Returns none as long as the newcomer may still ask.
pub fn TurnedAway.add(edit self, input: [u8]) -> Answer? {
  var unread = input
  loop {
    (piece, rest) = unread.cut('\n')
    if @line.add(piece, is_last: rest is not none) == :open_exit { return :open_exit }

    @line_start.extend(piece.first_items(enough_to_tell - @line_start.size))
    text = @line_start.strip_suffix("\r") else @line_start
    if text.size > max_line_size and @line.is_answered { return :refuse }

    unread = try rest
    if protocol.is_web_request(text) { return :refuse }
    self = TurnedAway()
  }
}
