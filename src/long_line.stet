// Follows a line that can't be read whole, a piece at a time, to see whether it asks for the exit.
import ./key_codes { KeyFilter }
import ./protocol

// This is more than the longest request, which is " please open the exit ".
const enough_to_tell = 32

pub type Answer = open_exit | refuse

// A line's first letters, with one space for each run of other bytes.
type Opening { words: List<u8> = [] }

fn Opening.is_enough(self) -> Bool { @words.size == enough_to_tell }

fn Opening.add(edit self, piece: [u8]) {
  for byte in piece {
    if @is_enough() { break }
    if byte.is_letter() { @words.push(byte) } else if not @words.ends_with(" ") { @words.push(' ') }
  }
}

// It's read in both of the ways that `protocol.asks_for_exit` reads a whole line.
pub type LongLine {
  as_sent: Opening = Opening {},
  without_keys: Opening = Opening {},
  key_filter: KeyFilter = KeyFilter(),
  pub readonly is_answered: Bool = false,
}

pub fn LongLine.new() -> LongLine { LongLine {} }

// Returns the line's answer just once, as soon as that's known.
pub fn LongLine.add(edit self, piece: [u8], is_last: Bool) -> Answer? {
  if @is_answered { return none }
  @as_sent.add(piece)
  @without_keys.add(@key_filter.strip(piece))

  is_request = protocol.is_request(@as_sent.words) or protocol.is_request(@without_keys.words)
  @is_answered = is_request or is_last or (@as_sent.is_enough() and @without_keys.is_enough())
  if is_request { :open_exit } else if @is_answered { :refuse } else { none }
}
