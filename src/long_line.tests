// A line has to get the same answer whether it's read whole or in pieces.
import random { Rng }
import ./chance { pick }

// None begins with a capital O, which would make a key code of an ESC before it.
const requests: List<Text> = ["exit", "open exit", "oPEN the EXIT", "let me out", "LET US OUT"]

fn expect_answer(edit rng: Rng, line: Str, expected: Answer) {
  expect (line, protocol.parse(line) == :open_exit) == (line, expected is :open_exit)

  var reader = LongLine(), answers = List<Answer>(), sent = 0
  while sent < line.size {
    piece = line.bytes[sent..].first_items(1 + rng.below(6))
    sent += piece.size
    if reader.add(piece, is_last: sent == line.size) is some(answer) { answers.push(answer) }
  }

  expect (line, answers) == (line, [expected])
}

fn char_between(edit rng: Rng, low: u8, high: u8) -> Char {
  Char(low + u8(rng.below(Int(high - low) + 1)))
}

fn key_code(edit rng: Rng) -> Text {
  match rng.below(4) {
    0 => "\u{1b}O{char_between(edit rng, 'A', 'Z')}"
    1 => "\u{1b}O{char_between(edit rng, 'a', 'z')}"
    else => {
      middle = pick(edit rng, ["", "3", "1;5", "?", " é\u{7f}\u{1b}", "0".repeat(50)])
      "\u{1b}[{middle}{char_between(edit rng, '@', '~')}"
    }
  }
}

// Keys are pressed anywhere, even within a word, and some are held down.
fn with_key_codes(edit rng: Rng, words: Str) -> Text {
  var line = ""
  for char in words.chars {
    if rng.below(3) == 0 {
      line += key_code(edit rng).repeat([1, 1, 2, 40][rng.below(4)])
    }

    line.push_char(char)
  }

  line
}

fn random_request(edit rng: Rng) -> Text {
  pick(edit rng, ["", " ", "\u{1b}", "Please, "])
    + pick(edit rng, requests)
    + pick(edit rng, ["", "!", " now"])
}

test "no key code hides a request for the exit" (seed: u32) {
  var rng = random.new(seed)
  request = random_request(edit rng)
  line = with_key_codes(edit rng, request)
  expect_answer(edit rng, line, :open_exit)
}

test "a request counts even if its letters or spaces look like parts of key codes" (seed: u32) {
  var rng = random.new(seed), line = ""
  for word in random_request(edit rng).words() {
    line += pick(edit rng, [" ", "\u{1b}[", "\u{1b}[1;", "\u{1b}[3~"]) + word
  }

  line += pick(edit rng, ["", "\u{1b}[Anow", "\u{1b}OAnow"])
  expect_answer(edit rng, line, :open_exit)
}

test "no key code makes a request of other words" (seed: u32) {
  var rng = random.new(seed)
  words = pick(edit rng, [
    "say let me out", "say exit", "lock exit", "let me in", "let it out", "let out", "[Aexit",
  ])
  line = with_key_codes(edit rng, words)
  expect_answer(edit rng, line, :refuse)
}

test "what only begins like a key code isn't skipped" {
  var rng = random.new(0)
  expect_answer(edit rng, each("\u{1b}O exit", "\u{1b}Aexit", "ex\u{1b}it"), :refuse)
  expect_answer(edit rng, "\u{1b}[Alet\u{1b}me\u{1b}O\u{1b}[Aut", :open_exit)
}
