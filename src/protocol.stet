// Turns a line from the console into a command.
import ./controller { Override, Play }
import ./key_codes
import ./rhythm
import ./room { Place, Turn }

// The longest line, without its LF or CR LF.
pub const max_line_size = 1_024

// The longest rhythm that can be knocked.
pub const max_beats = 256

pub type Command =
  | join(name: Text)
  | sign_in(token: Text)
  | open_exit
  | help
  | quit
  | say(message: Text)
  | look
  | examine(thing: Text)
  | time
  | hint
  | hints
  | play(Play)
  | start_tapping(sensor: Text)
  | for_host(HostCommand)

pub type HostCommand =
  | override(Override)
  | status
  | checklist
  | misses(from_start: Bool)
  | hint(puzzle: Text)
  | report(game: Int?)
  | summary

pub const newcomer_help: List<Text> = [
  "join NAME              come in as a player",
  "host TOKEN             come in as a host",
]

pub const player_help: List<Text> = [
  "look, look THING       see the room, or one thing closely",
  "take THING, drop THING",
  "put THING on PLACE     or in it",
  "turn DIAL to POSITION",
  "knock THING x..xx      x is a knock, and a dot is a beat's rest",
  "knock THING            then tap out a rhythm on the Enter key",
  "time                   how long the game has taken",
  "hint, hints            get a hint, or list those so far",
  "say MESSAGE",
]

pub const host_help: List<Text> = [
  "start, reset           begin or end a game",
  "checklist              the commands that would reset the room, in order",
  "status                 every puzzle and every thing",
  "misses, misses all     near misses since you last asked, or in the whole game",
  "report, report N       how the latest game went, or game N",
  "report all             a summary of the finished games",
  "hint, hint PUZZLE      give the next hint, or that puzzle's",
  "bypass NAME            fire a puzzle, by its name or its prop's",
  "lock LATCH, unlock LATCH",
  "move OBJECT to PLACE   a compartment, a pedestal or floor",
  "set DIAL to POSITION",
  "break PROP, repair PROP, power off, power on",
  "look, look THING, time, hints, say MESSAGE",
]

pub const general_help: List<Text> = [
  "exit                   open the exit, at any time",
  "quit                   disconnect",
]

pub fn is_name(word: Str) -> Bool {
  1 <= word.size <= 32 and word.bytes.all(byte => byte is 'a'..='z' | '0'..='9' | '-')
}

// With a control character, such as CR, a text could pass for a line of the server's.
pub fn is_printable(text: Str) -> Bool {
  not text.char_list().any(char => char.is_unsafe_to_print())
}

// Any web page can have a browser send such a line here, followed by lines of the page's choice.
pub fn is_web_request(line: [u8]) -> Bool {
  line.ends_with("HTTP/1.0") or line.ends_with("HTTP/1.1")
}

// Someone who wants out may not type with care, so key codes are skipped. But the line also counts
// as it was sent, since a stray ESC [ would swallow the request's first letter.
pub fn asks_for_exit(line: [u8]) -> Bool {
  claim if begins_with_exit(line) or begins_with_plea(line) { result }
  claim if result {
    has_request_words(line) or has_request_words(key_codes.without_codes(line))
  }

  // So a request is never taken for a tap on the Enter key.
  claim if result {
    any byte in line { not byte.is_space() }
  }

  is_request(line) or is_request(key_codes.strip(line))
}

// Whether a line begins with words such as "exit", "open the exit" or "let me out". Only its
// letters count, and it needn't even be valid text.
pub fn is_request(line: [u8]) -> Bool {
  claim if result { has_request_words(line) }

  names_the_exit(line) or asks_to_be_let_out(line)
}

fn names_the_exit(line: [u8]) -> Bool {
  claim if result {
    any at in 0..line.size { begins_with_exit(line[at..]) }
  }

  if after_word(line, "exit") is not none { return true }
  var rest = after_word(line, "please") else line
  if after_word(rest, "open") is some(object) { rest = after_word(object, "the") else object }
  after_word(rest, "exit") is not none
}

fn asks_to_be_let_out(line: [u8]) -> Bool {
  claim if result { has_plea_words(line) }

  whom = after_word(after_word(line, "please") else line, "let") else return false
  rest = (after_word(whom, "me") else after_word(whom, "us")) else return false
  after_word(rest, "out") is not none
}

// Returns what follows the line's first run of letters, if that's this word.
fn after_word(line: [u8], word: Str) -> [u8]? {
  from line

  rest = line[(try line.find_where(byte => byte.is_letter()))..]
  end = rest.find_where(byte => not byte.is_letter()) else rest.size
  if rest[..end].equals_no_case_ascii(word) { rest[end..] } else { none }
}

pub spec fn begins_with_exit(line: [u8]) -> Bool {
  line is ['e' | 'E', 'x' | 'X', 'i' | 'I', 't' | 'T', ..]
    and (line.size == 4 or not line[4].is_letter())
}

spec fn begins_with_plea(line: [u8]) -> Bool {
  (line.starts_with("let me out") or line.starts_with("let us out"))
    and (line.size == 10 or not line[10].is_letter())
}

spec fn has_request_words(line: [u8]) -> Bool {
  has_plea_words(line) or any at in 0..line.size { begins_with_exit(line[at..]) }
}

// It has "let", then "me" or "us", and then "out".
spec fn has_plea_words(line: [u8]) -> Bool {
  any first in 0..line.size {
    any second in first + 4..line.size {
      any third in second + 3..line.size {
        line[first..] is ['l' | 'L', 'e' | 'E', 't' | 'T', ..]
          and line[second..] is ['m' | 'M', 'e' | 'E', ..] | ['u' | 'U', 's' | 'S', ..]
          and line[third..] is ['o' | 'O', 'u' | 'U', 't' | 'T', ..]
      }
    }
  }
}

// Returns none if the line isn't a command. Case counts only in a token or a message.
pub fn parse(line: [u8]) -> Command? {
  claim (result is some(:open_exit)) == asks_for_exit(line)

  if asks_for_exit(line) { return :open_exit }
  text = (try line.utf8()).trim()
  if not is_printable(text) { return none }

  rest = (text.cut(' ').1 else "").trim()
  lowered = text.lower_ascii()
  words = lowered.words().list()
  match words {
    ["join", name] => :join(name)
    ["host", _, ..] => :sign_in(rest)
    ["help" | "?"] => :help
    ["quit"] => :quit
    ["say", _, ..] => :say(rest)
    ["look"] => :look
    ["look" | "examine" | "read", thing] | ["look", "at" | "in", thing] => :examine(thing)
    ["time"] => :time
    ["hint"] => :hint
    ["hint", puzzle] => :for_host(:hint(puzzle))
    ["hints"] => :hints
    ["take", object] => :play(:pick_up(object))
    ["drop", object] => :play(:put(object, :floor))
    ["put", object, "on" | "in", place] => :play(:put(object, parse_place(place)))
    ["turn", dial, "to", position] | ["turn", dial, position] =>
      :play(:turn(Turn { dial, position }))
    ["knock", sensor] | ["knock", "on", sensor] => :start_tapping(sensor)
    ["knock", sensor, pattern] | ["knock", "on", sensor, pattern] if pattern.size <= max_beats => {
      :play(:knock(sensor, try rhythm.parse_gaps(pattern), unfired: []))
    }
    ["misses"] => :for_host(:misses(from_start: false))
    ["misses", "all"] => :for_host(:misses(from_start: true))
    ["checklist"] => :for_host(:checklist)
    ["status"] => :for_host(:status)
    ["report"] => :for_host(:report(none))
    ["report", "all"] => :for_host(:summary)
    ["report", number] => :for_host(:report(try number.to_int()))
    else => :for_host(:override(try parse_override(words)))
  }
}

fn parse_override(words: [Str]) -> Override? {
  match words {
    ["start"] => :start
    ["reset"] => :reset
    ["power", "on"] => :power(true)
    ["power", "off"] => :power(false)
    ["unlock", latch] => :unlock(latch)
    ["lock", latch] => :lock(latch)
    ["move", object, "to", place] => :move(object, parse_place(place))
    ["set", dial, "to", position] => :set_dial(Turn { dial, position })
    ["break", prop] => :break_prop(prop)
    ["repair", prop] => :repair(prop)
    ["bypass", name] => :bypass(name)
    else => none
  }
}

// Writes an override as the host would type it.
pub fn format(action: Override) -> Text {
  match action {
    :start => "start"
    :reset => "reset"
    :power(is_on) => if is_on { "power on" } else { "power off" }
    :unlock(latch) => "unlock {latch}"
    :lock(latch) => "lock {latch}"
    :move(object, :floor) => "move {object} to floor"
    :move(object, :at(holder)) => "move {object} to {holder}"
    :move(_, :held(_)) => panic("a host can't put an object in a player's hands")
    :set_dial(turn) => "set {turn.dial} to {turn.position}"
    :break_prop(prop) => "break {prop}"
    :repair(prop) => "repair {prop}"
    :bypass(name) => "bypass {name}"
  }
}

fn parse_place(word: Str) -> Place {
  if word == "floor" { :floor } else { :at(word) }
}

expect parse("  JOIN  Ann ") == :join("ann")
expect parse("say Try  the Desk") == :say("Try  the Desk")
expect parse("HOST Sesame") == :sign_in("Sesame")
expect parse("host Open  sesame") == :sign_in("Open  sesame")
expect parse("Exit now, please!") == :open_exit
expect parse("say") is none
expect parse("say hi\r* The exit opens.") is none
expect parse([0xff]) is none

test "any token that can be typed is passed on just as it was" (parts: List<Text>) {
  token = copy parts.filter(is_printable).join(" ").trim()
  if not token.is_empty() { expect parse("host {token}") == :sign_in(token) }
}

test "a request for the exit is understood, whatever is around it" {
  before = each("", " ", "\t", "\"", "/", "¡", "Please, ")
  request = each("exit", "EXIT", "open exit", "Open  the\tExit", "let me out", "Let US  out")
  after = each("", "!", ".", "?!", ", please", "\tnow", "\u{1b}[A", "…")
  expect parse("{before}{request}{after}") == :open_exit
  expect parse(concat([before, request, after]) + [0xff]) == :open_exit
}

test "a line that only mentions the exit doesn't open it" {
  expect parse("say exit!") == :say("exit!")
  expect parse("look exit") == :examine("exit")
  expect parse("lock exit") == :for_host(:override(:lock("exit")))
  expect parse(each("exits", "ex it", "the exit", "look at the exit", "open desk", "please"))
    is none
}
