// Skips what a terminal sends for keys such as the arrows. That's ESC [ through the next byte from
// @ to ~, or ESC O and one letter.

const escape: u8 = 0x1b

// How much of a key code has been read.
type Progress = outside | after_escape | after_bracket | after_o

pub type KeyFilter { progress: Progress = :outside }

pub fn KeyFilter.new() -> KeyFilter { KeyFilter {} }

// Returns the next piece of a line without its key codes. What may be the start of one is held
// back until a later piece settles it.
pub fn KeyFilter.strip(edit self, piece: [u8]) -> List<u8> {
  claim if old @progress is :outside and not piece.has(escape) { result == piece }

  var kept = List<u8>()
  for byte in piece {
    match (@progress, byte) {
      (:after_escape, '[') => @progress = :after_bracket
      (:after_escape, 'O') => @progress = :after_o
      (:after_bracket, '@'..='~') | (:after_o, 'A'..='Z' | 'a'..='z') => @progress = :outside
      (:after_bracket, _) => {}
      else => {
        if @progress is not :outside { kept.push(escape) }
        if @progress is :after_o { kept.push('O') }
        if byte != escape { kept.push(byte) }
        @progress = if byte == escape { :after_escape } else { :outside }
      }
    }
  }

  kept
}

pub fn strip(line: [u8]) -> List<u8> {
  var filter = KeyFilter()
  filter.strip(line)
}
