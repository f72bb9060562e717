// Turns a line from the console into a command.
pub type Command = join(name: Text) | say(message: Text) | quit

pub fn is_name(word: Str) -> Bool {
  1 <= word.size <= 32 and word.bytes.all(byte => byte is 'a'..='z' | '0'..='9' | '-')
}

// Returns none if the line isn't a command. Upper and lower case count the same.
pub fn parse(line: [u8]) -> Command? {
  text = (try line.utf8()).trim()

  // With a control character, such as CR, a message could pass for a line of the server's.
  if text.char_list().any(char => char.is_unsafe_to_print()) { return none }

  rest = (text.cut(' ').1 else "").trim()
  match text.lower_ascii().words().list() {
    ["join", name] => :join(name)
    ["say", _, ..] => :say(rest)
    ["quit"] => :quit
    else => none
  }
}

expect parse("  JOIN  Ann ") == :join("ann")
expect parse("say Try  the Desk") == :say("Try  the Desk")
expect parse("say") is none
expect parse("say hi\r* The exit opens.") is none
expect parse([0xff]) is none
