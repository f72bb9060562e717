// Skips what a terminal sends for keys such as the arrows. That's ESC [ through the next byte from
// @ to ~, or ESC O and one letter.

const escape: u8 = 0x1b

// How much of a key code has been read.
type Stage = outside | after_escape | after_bracket | after_o

pub type KeyFilter { stage: Stage = :outside }

pub fn KeyFilter.new() -> KeyFilter { KeyFilter {} }

// Returns the next piece of a line without its key codes. What may be the start of one is held
// back until a later piece settles it.
pub fn KeyFilter.strip(edit self, piece: [u8]) -> List<u8> {
  claim if old @stage is :outside and not piece.has(escape) { result == piece }
  claim result == without_codes(held_back(old @stage) + piece)

  var kept = List<u8>()
  for at, byte in piece {
    invariant kept + without_codes(held_back(@stage) + piece[at..])
      == without_codes(held_back(old @stage) + piece)

    match (@stage, byte) {
      (:after_escape, '[') => @stage = :after_bracket
      (:after_escape, 'O') => @stage = :after_o
      (:after_bracket, '@'..='~') | (:after_o, 'A'..='Z' | 'a'..='z') => @stage = :outside
      (:after_bracket, _) => {}
      else => {
        if @stage is not :outside { kept.push(escape) }
        if @stage is :after_o { kept.push('O') }
        if byte != escape { kept.push(byte) }
        @stage = if byte == escape { :after_escape } else { :outside }
      }
    }
  }

  kept
}

pub fn strip(line: [u8]) -> List<u8> {
  claim result == without_codes(line)

  var filter = KeyFilter()
  filter.strip(line)
}

// ## Terms for claims

// A key code that the line's end cuts short is left out too.
pub spec fn without_codes(line: [u8]) -> [u8] {
  match line {
    [] | [0x1b] | [0x1b, 'O'] => []
    [0x1b, 'O', 'A'..='Z' | 'a'..='z', ..] => without_codes(line[3..])
    [0x1b, '[', ..] => {
      last = line[2..].find_where(byte => byte is '@'..='~') else return []
      without_codes(line[last + 3..])
    }
    else => [line[0]] + without_codes(line[1..])
  }
}

spec fn held_back(stage: Stage) -> [u8] {
  match stage {
    :outside => []
    :after_escape => [escape]
    :after_bracket => [escape, '[']
    :after_o => [escape, 'O']
  }
}
