// The game in README.md runs as it's shown.
import server/scenarios
import ./helpers { marked_lines, receive, send, token, with_server }

with scenarios

const readme: Str = embed "../../README.md"

// Pastes in the typed lines of a transcript, and expects all its other lines in reply.
fn expect_as_shown(connection: Str, transcript: Str) {
  typed = marked_lines("    > ", transcript)
  replies = marked_lines("    ", transcript).filter(line => not line.starts_with("> "))
  expect send(connection, typed.join("\n")) == replies.join("\n")
}

test "the README's game runs as it's shown" {
  [opening, playing, review] = readme.split_text("\n\n").filter(block => block.contains("    > "))
    else panic("the README has three transcripts")
  with_server(() => {
    expect_as_shown("host", opening.replace("choose-a-long-random-token", token))
    expect_as_shown("ann", playing)
    _ = receive("host")
    expect_as_shown("host", review)
  })
}
