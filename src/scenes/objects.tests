// Looking at things and moving objects, and who has one when several want it or its holder leaves.
import tasks
import server/scenarios { close }
import ./helpers {
  ask, flood_the_players, join, outcome, perform, receive, send_and_look_away, with_game,
}

with scenarios

test "a close look shows a dial's positions, and what's on a pedestal" {
  with_game(() => {
    expect ask("ann", "examine compass") == [
      "compass (a dial, at north)",
      "A ship's compass, with a bezel that turns.",
      "Its positions are: north, east, south, west",
    ]
    expect ask("ann", "look at mantel") == [
      "mantel (a pedestal)",
      "A stone mantel. It's carved: 'I keep the hours.'",
      "- shell (loose)",
    ]
  })
}

test "of the players who grab an object at once, one gets it" {
  with_game(() => {
    players = ["ann", "bo", "cy"]
    for player in players[1..] { join(player) }
    outcomes = simulate(only: [], () => tasks.map(players, player => outcome(player, "take shell")))
    winner = players[outcomes.find("ok") else panic("nobody got it")]
    expect outcomes.count(text => text == "no: {winner} has the shell") == 2
  })
}

test "a player who disconnects leaves their objects behind" {
  with_game(() => {
    join("bo")
    perform("bo", ["take shell"])
    close("bo")
    expect receive("ann").ends_with("* bo drops the shell.\n* bo leaves.")
    perform("ann", ["take shell"])
  })
}

test "a player who quits while behind doesn't keep what the others need" {
  with_game(() => {
    perform("ann", ["take shell"])
    flood_the_players()
    _ = send_and_look_away("ann", "quit\n")
    join("bo")
    perform("bo", ["take shell"])
  })
}

test "however a player goes, their knocks count, and their objects and name are free at once" {
  last_words = each("quit\n", "", "loo", "a".repeat(2_000))
  is_behind = each(false, true)
  with_game(() => {
    perform("ann", ["take shell", "knock shutter"])
    if is_behind { flood_the_players() }
    _ = send_and_look_away("ann", "\n\n\n{last_words}")
    if last_words != "quit\n" { close("ann") }
    expect receive("host").lines().last_items(3)
      == ["* ann knocks 3 times on the shutter.", "* ann drops the shell.", "* ann leaves."]
    perform("again", ["join ann", "take shell"])
  })
}
