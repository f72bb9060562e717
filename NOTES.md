# Notes

## Open questions
- **Should `exit / HTTP/1.1` open the exit, as a connection's very first line?** On a server with
  room it doesn't. The listener hangs up on any well-formed HTTP request line before the program sees
  it. That check stays on, since it also keeps out a browser's TLS and STUN messages.
- **Should a full server hang up on TLS and STUN too?** It doesn't, since any request in the ten
  seconds is to count. So a web page that hid a line `exit` in such a message could open the exit
  while the server is full. It could run no other command.

## Rules that must always hold
1. The exit opens whenever anyone asks, and it's open whenever the power is off.
2. A compartment is never locked with something inside that's needed to open it, even by way of
   other compartments and puzzles.
3. Whatever the host locks, moves or bypasses, the players can still finish every puzzle.
4. Each puzzle fires its effects exactly once per game, whether it's solved or bypassed.
5. Each loose object is in exactly one place, and nobody reaches into a locked compartment.
6. Following the checklist from top to bottom always works, and leaves the room as it was designed.
7. Players can't use the host's controls, or see what's locked away.
8. Nothing knocked or turned while a puzzle wasn't ready helps to solve it.
9. A near miss never keeps a right answer from firing.
10. A hint is given only while its puzzle is available, in its listed order, and at most once a game.
    A puzzle is available while `status` says "can be solved now".
11. A finished game's report never changes. A game is finished once the exit's puzzle has fired, or
    at `reset`.
12. A puzzle without `hint_every` never gives a hint unasked.
13. `hint_every` never changes whether a knock, turn or move is accepted, what it fires, or whether
    it's a near miss.
14. An action that fires a puzzle, or a `put` that moves nothing, brings no near miss and no hint.
15. One typo or blank line never costs a newcomer their request for the exit.

## Other rules
- A line asks for the exit if it begins with `exit`, `open exit`, `open the exit`, `let me out` or
  `let us out`, with or without `please` in front. Case, bytes that aren't letters and whatever
  follows don't matter. It counts even if the line is too long, or the connection ends before the
  line does.
- A line also asks for the exit if it would without its terminal key codes. Those are ESC `[` through
  the next byte from `@` to `~`, and ESC `O` with one letter. No other command skips them.
- A game doesn't survive a restart. Stopping the server counts as a loss of power, and a new run is
  a new game. So no full or failed disk can hold up the exit.
- A power cut releases the compartments too, since their latches are magnetic. They stay open when
  the power returns, until the host relocks them.
- A compartment whose puzzle has fired can be relocked only if no remaining puzzle needs what's
  inside, since the players could never reopen it.
- What's listed in a puzzle's `clues` counts as needed, even when the players have already read it.
- Rule 7 lets players hear two things from behind a locked door. A latch that's released there
  "clicks, out of sight", and isn't named. And a placement that's already right there still fires,
  with its message, once nothing else holds it back.
- A rhythm's tolerance is measured against the tempo of the whole attempt. So at 20%, gaps of 230,
  85, 115 and 230 ms miss 2:1:1:2, though each is within 15% of 200, 100, 100 and 200.
- `break` and `power off` simulate faults, so rule 3 doesn't refuse them. They hold the players up
  until the host repairs, bypasses or restores the power. The exit still opens.
- A puzzle can't be solved while one of its props is broken, or before its `after` puzzles have
  fired. A rhythm or a sequence then has to be entered again, but a placement fires by itself.
- A sequence fires only if its puzzle was ready as each of its turns was made. The turn that fires
  its `after` puzzle is too early, and a break and a repair between two turns lose nothing. A tapped
  rhythm's `after` puzzles must have fired before its first knock. A right answer that fails these
  rules is a near miss, which gives the latest reason, unless it fires another puzzle.
- Without power nothing is sensed or locked. A power cut or a reset forgets half-entered sequences
  and rhythms.
- A tapped rhythm is judged when it ends, by a pause, a command or hanging up. Its knocks are lost,
  and the player is told so, if the sensor could sense at some of those moments and not at others,
  because of the power, a break, a locked door or a new game.
- A right rhythm whose knocks are lost isn't a near miss.
- A bypass ignores `after`, the power and broken props, and moves no objects.
- A dial that the host sets isn't a turn.
- Turning a dial to where it already is counts as a turn. Putting an object where it already is gets
  `ok` and the usual notice, but isn't a try. Taking it and putting it back is one.
- The host can unlock any latch, but has to be able to reach a compartment to lock it or to move
  something in or out. The exit can be relocked after a request, until its puzzle fires.
- A near miss is the right number of knocks out of time, the right rhythm with one knock too many or
  too few, the right turns in the wrong order, one wrong turn of three or more, the right objects on
  the wrong pedestals, one wrong object, or a right answer that's too early or on a broken prop.
- Once a sequence's near miss is reported, its turns can't be part of a later "wrong order" or "one
  wrong turn" near miss for that puzzle. They still count toward solving it, and toward a right
  answer that's too early or on a broken prop. Turns are used up in the same way if only rule 14
  keeps them from being a near miss.
- Between games, each puzzle's line in `status` says "the game isn't running". In a game without
  power, each unfired puzzle's says "the power is off".
- The latest 1,000 near misses are kept, until the next game starts. A client that falls 1,000
  commands behind skips ahead, and is told so.
- Time is up from the moment that the clock equals the limit, so an escape at that moment is late.
- After an escape, hints are still given and `misses` still gains near misses, at the time when the
  clock stopped. The report counts neither.
- An escaped game is in `report all` at once, before its `reset`. A running game isn't one of the 100
  that are kept.
- `hint PUZZLE` takes only a puzzle's name. A prop can't stand for it, as it can in `bypass`.
- A text that's listed twice in `hints` is two hints.
- A hint's words are the designer's, as those of `says` are, and aren't checked against rule 7.
- A near miss can bring a hint only if its puzzle is available as that action leaves the room. A hint
  that falls due while it isn't is neither given nor owed, and the near miss still counts.
- A client's commands are carried out even if it has stopped reading, and a player or a host isn't
  disconnected for that. Once about 1 MiB of its replies are waiting, it misses the later ones, and
  is told so.
- Between games the players can't see or touch the room. They can still talk.
- A player can't take what another is holding, and drops everything on disconnecting.
- Only trusted people can reach the port, so players need no password. Anyone can take all 100
  seats, and the host can't remove a player. Strangers who keep talking can fill the server and keep
  a host from signing in, and a flood of them can crowd out a newcomer's request for the exit.
- There's room for 100 players. A line has up to 1,024 bytes, and a rhythm up to 256 beats.
- Until it has joined or signed in, a connection is closed by a wrong token, a minute's silence or
  its third line that isn't a command, whatever came between. That line is told "Goodbye". Blank
  lines and refused commands don't count.
- A newcomer's line that's too long, or that ends in `HTTP/1.0` or `HTTP/1.1`, closes the connection
  at once, unless it asks for the exit. That holds on a full server too, and even if the line would
  otherwise be a command.
- When the server has no connection to spare, a stranger who's been silent for five seconds or more
  may be dropped to make one, so a newcomer gets in by trying again. A newcomer who's turned away has
  ten seconds to ask for the exit, on any line, and is disconnected once it opens. Their other lines
  get no reply, and don't extend the time.
