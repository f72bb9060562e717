// Turns a line from the console into a command.

// The longest rhythm that can be knocked.
pub const max_beats = 256

pub type Command = join(name: Text) | say(message: Text) | quit

pub fn is_name(word: Str) -> Bool {
  1 <= word.size <= 32 and word.bytes.all(byte => byte is 'a'..='z' | '0'..='9' | '-')
}

// With a control character, such as CR, a text could pass for a line of the server's.
pub fn is_printable(text: Str) -> Bool {
  not text.char_list().any(char => char.is_unsafe_to_print())
}

// Returns none if the line isn't a command. Upper and lower case count the same.
pub fn parse(line: [u8]) -> Command? {
  text = (try line.utf8()).trim()
  if not is_printable(text) { return none }

  rest = (text.cut(' ').1 else "").trim()
  match text.lower_ascii().words().list() {
    ["join", name] => :join(name)
    ["say", _, ..] => :say(rest)
    ["quit"] => :quit
    else => none
  }
}

expect parse("  JOIN  Ann ") == :join("ann")
expect parse("say Try  the Desk") == :say("Try  the Desk")
expect parse("say") is none
expect parse("say hi\r* The exit opens.") is none
expect parse([0xff]) is none
