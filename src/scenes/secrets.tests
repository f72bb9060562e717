// What players can see, and that they learn nothing of what's locked away.
import json
import random { Rng }
import server/scenarios
import ../chance
import ../description { Description }
import ../game { Game }
import ../vault
import ./helpers { join, outcome, perform, receive, send, sign_in, with_game, with_server }

with scenarios

test "players see what's in the open, and nothing that's locked away" {
  with_game(() => {
    perform("host", ["unlock chest"])
    perform("ann", ["take hourglass"])
    expect send("ann", "look").lines()[1..] == [
      "  - exit (locked)",
      "  - logbook (fixed)",
      "  - shutter (to knock on)",
      "  - compass (a dial, at north)",
      "  - sill (a pedestal)",
      "  - mantel (a pedestal)",
      "    - shell (loose)",
      "  - desk (locked)",
      "  - chest (open)",
      "    - casket (locked)",
      "  - lamp (a pedestal)",
      "  ann is here, with: hourglass",
      "ok",
    ]
    expect send("ann", "look in desk") == "  desk (locked)\n  A roll-top desk with no keyhole.\nok"
    for thing in ["lens", "unicorn"] {
      for line in ["look {thing}", "take {thing}", "drop {thing}", "put shell on {thing}"] {
        expect send("ann", line) == "no: you can't see any {thing}"
      }
    }

    expect send("ann", "put shell in desk") == "no: the desk is locked"
    expect send("ann", "status") == "no: only a host can do that"
    expect outcome("newcomer", "look") == "no: join first, with: join NAME"
    expect send("host", "status").contains("\n  lens (loose) in the casket\n")

    perform("host", ["reset"])
    for line in ["look", "look chest", "take shell"] {
      expect outcome("ann", line) == "no: the game hasn't started"
    }
  })
}

test "players aren't told what's out of sight, or what's done between games" {
  with_game(() => {
    expect send("host", "unlock casket").contains("The casket clicks open.")
    expect receive("ann") == "* Something clicks, out of sight."

    perform("host", ["reset", "unlock chest", "move lens to floor", "lock chest"])
    expect receive("ann")
      == "* The game is over, and the host is resetting the room.\n* The exit clicks open."
  })
}

// ## Two random rooms that differ in what's locked away

fn sound_description(edit rng: Rng) -> Description {
  loop {
    plan = chance.random_description(edit rng)
    _ = Game(plan.to_room()) catch _ { continue }
    return plan
  }
}

// The players pry while the host meddles. Returns all that the players are told.
fn pry(edit rng: Rng, rounds: Int) -> List<Text> {
  var told = List<Text>()
  for _ in 0..rounds {
    _ = send("host", List.filled_by(4, _ => vault.host_line(edit rng)).join("\n"))
    for player in ["ann", "bo"] {
      reply = send(player, List.filled_by(6, _ => vault.prying_line(edit rng)).join("\n"))
      for line in reply.lines() { told.push(line) }
    }
  }

  told
}

// Two games are played. Between them, the host works in the open vault.
fn all_that_players_are_told(plan: Description, take rng: Rng) -> List<Text> {
  var told = List<Text>()
  with_server(json.encode(plan), () => {
    for player in ["ann", "bo"] { join(player) }
    sign_in("host")
    perform("host", ["start"])
    told.append(pry(edit rng, 4))

    perform("host", ["reset", "unlock vault"])
    told.append(pry(edit rng, 2))

    _ = receive("host")
    _ = send("host", send("host", "checklist").trim_suffix("\nok"))
    perform("host", ["start"])
    told.append(pry(edit rng, 1))
  })

  // A latch that's released behind a locked door is meant to be heard.
  told.filter(line => line != "* Something clicks, out of sight.")
}

test "what the players are told doesn't depend on what's locked away" (seed: u32) {
  set_time_limit(120s)
  var rng = random.new(seed)
  plan = sound_description(edit rng)
  one = vault.with_vault(edit rng, plan)
  other = vault.with_vault(edit rng, plan)
  expect all_that_players_are_told(one, rng) == all_that_players_are_told(other, rng)
}
