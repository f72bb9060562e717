# Notes

## Rules that must always hold
1. The exit opens whenever anyone asks, and it's open whenever the power is off. One typo or blank
   line never costs a newcomer their request.
2. A compartment is never locked with something inside that's needed to open it, even by way of
   other compartments and puzzles.
3. Whatever the host locks, moves or bypasses, the players can still finish every puzzle.
4. Each puzzle fires its effects exactly once per game, whether it's solved or bypassed.
5. Each loose object is in exactly one place, and nobody reaches into a locked compartment.
6. Following the checklist from top to bottom always works, and leaves the room as it was designed.
7. Players can't use the host's controls, or see what's locked away.
8. Nothing knocked or turned while a puzzle wasn't ready helps to solve it.
9. A near miss never keeps a right answer from firing. `hint_every` has no effect on whether an
   action is accepted, what it fires, or whether it's a near miss.
10. An action that fires a puzzle, or a `put` that moves nothing, brings no near miss and no hint.
11. A hint is given only while its puzzle is available, in its listed order, and at most once a game.
    It comes unasked only if its puzzle has `hint_every`.
12. A finished game's report never changes.

## Other rules

### The exit and the latches
- A line asks for the exit if it begins with `exit`, `open exit`, `open the exit`, `let me out` or
  `let us out`, with or without `please` in front. Case, bytes that aren't letters and whatever
  follows don't matter. It counts even if the line is too long, or the connection ends before the
  line does.
- A line also asks for the exit if it would without its terminal key codes. Those are ESC `[` through
  the next byte from `@` to `~`, and ESC `O` with one letter. No other command skips them.
- Stopping the server counts as a loss of power, and a game doesn't survive it. Nothing is saved, so
  no full or failed disk can hold up the exit.
- A power cut releases the compartments too, and nothing can be locked during one. They stay open
  when the power returns, until the host relocks them.
- The host can unlock any latch, but has to be able to reach a compartment to lock it or to move
  something in or out.
- The exit can be relocked after a request, until its puzzle fires. A compartment whose puzzle has
  fired can be relocked only if no remaining puzzle needs what's inside.
- What's listed in a puzzle's `clues` counts as needed, even when the players have already read it.

### Solving puzzles
- A rhythm's tolerance is measured against the tempo of the whole attempt. So at 20%, gaps of 230,
  85, 115 and 230 ms miss 2:1:1:2, though each is within 15% of 200, 100, 100 and 200.
- Turning a dial to where it already is counts as a turn. A dial that the host sets isn't a turn.
- A rhythm or a sequence that comes while its puzzle isn't ready has to be entered again, but a
  placement fires by itself once it's ready. The turn that fires an `after` puzzle is too early, and
  so is a tapped rhythm whose first knock came before that firing. A break and a repair between two
  turns lose nothing.
- Without power nothing is sensed. A power cut or a reset forgets half-entered sequences.
- A tapped rhythm is judged when it ends, by a pause, a command or hanging up. Its knocks are lost if
  a power cut or a reset interrupts it, or if the sensor could sense at some of its knocks or its end
  and not at others, because of the power, a break, a locked door or a new game. The player is told
  so, and lost knocks are never a near miss.
- `break` and `power off` simulate faults, so they're accepted even though they hold the players up.
- A bypass ignores `after`, the power and broken props, and moves no objects.

### Near misses
- A near miss is the right number of knocks out of time, the right rhythm with one knock too many or
  too few, the right turns in the wrong order, one wrong turn of three or more, the right objects on
  the wrong pedestals, or one wrong object. So is a right answer that's too early or on a broken
  prop, and the host is given the latest reason.
- A sequence's near miss uses up its turns, so they can't be part of a later "wrong order" or "one
  wrong turn" for that puzzle. So does one that's left out because its last turn fired another puzzle.
  Turns that are used up still count toward a right answer, even one that's too early or on a broken
  prop.
- Putting an object where it already is gets `ok` and the usual notice. Taking it and putting it back
  is a new try, which can be a near miss.
- The latest 1,000 near misses are kept, until the next game starts.

### Hints
- `hint PUZZLE` takes only a puzzle's name. A prop can't stand for it, as it can in `bypass`.
- A text that's listed twice in `hints` is two hints.
- A near miss can bring a hint only if its puzzle is available as that action leaves the room. If it
  isn't, no hint is owed for later.

### The clock, the status and reports
- Time is up from the moment that the clock equals the limit, so an escape at that moment is late.
- After an escape, `misses` still gains near misses, at the time when the clock stopped.
- An escaped game is in `report all` at once, before its `reset`. A running game isn't one of the 100
  that are kept.
- Between games, each puzzle's line in `status` says "the game isn't running". In a game without
  power, each unfired puzzle's says "the power is off".

### Players
- Between games the players can't see or touch the room. They can still talk.
- A player can't take what another is holding, and drops everything on disconnecting.
- Players hear two things from behind a locked door. A latch that's released there "clicks, out of
  sight", and isn't named. And a placement that's already right there still fires, with its message,
  once it's ready.
- The words of hints and of `says` are the designer's, and aren't checked for what they give away.

### Connections
- A client's commands are carried out even if it has stopped reading, and a player or a host isn't
  disconnected for that. It skips ahead once it's 1,000 commands behind on the notices, and misses
  later replies once about 1 MiB of them are waiting.
- A newcomer is disconnected at once by a line that's too long, or that ends in `HTTP/1.0` or
  `HTTP/1.1`, even if it reads as a command, unless it asks for the exit. On a server with room,
  they're also disconnected by a wrong token, a minute's silence or their third line that isn't a
  command, whatever came between. That line is told "Goodbye". Blank lines and refused commands don't
  count.
- A newcomer whom a full server turns away has ten seconds to ask for the exit, on any line, and is
  disconnected once it opens. Their other lines get no reply, and don't extend the time. Another
  newcomer who's been silent for five seconds or more may be dropped to make room, so they can get in
  by trying again.

### Limits
- There's room for 100 players. A line has up to 1,024 bytes, and a rhythm up to 256 beats.
- Only trusted people can reach the port, so players need no password. Anyone can take all 100
  seats, and the host can't remove a player. Newcomers who keep talking can fill the server and keep
  a host from signing in, and a flood of them can crowd out another's request for the exit.
- A server with room hangs up, without a reply, on a first line that's a well-formed web request,
  even `exit / HTTP/1.1`. The same check keeps out a browser's TLS and STUN messages.
- A full server doesn't screen out TLS or STUN, so an `exit` line inside such a message opens the
  exit. It can run no other command.
