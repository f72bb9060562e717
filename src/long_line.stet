// Follows a line that can't be read whole, a piece at a time, to see whether it asks for the exit.
import ./protocol

// This is more than the longest request, which is " please open the exit ".
const enough_to_tell = 32

pub type Answer = open_exit | refuse

pub type LongLine {
  words: List<u8> = [],  // Its first letters, with one space for each run of other bytes.
  is_answered: Bool = false,
}

pub fn LongLine.new() -> LongLine { LongLine {} }

// Returns the line's answer just once, as soon as that's known.
pub fn LongLine.add(edit self, piece: [u8], is_last: Bool) -> Answer? {
  if @is_answered { return none }
  for byte in piece {
    if @words.size == enough_to_tell { break }
    if byte.is_letter() { @words.push(byte) } else if not @words.ends_with(" ") { @words.push(' ') }
  }

  is_request = protocol.asks_for_exit(@words)
  @is_answered = is_request or is_last or @words.size == enough_to_tell
  if is_request { :open_exit } else if @is_answered { :refuse } else { none }
}
