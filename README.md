# Escape room prop controller

This is a TCP server that plays the props of an escape room, so that volunteers can try the room
before it's built. The designer describes it in a JSON file. Players knock, turn dials and place
objects through a text console, while a host watches, polls near misses, bypasses broken props and
resets the room.

## Playing a game
Build the server, and run it on the sample room. `HOST_TOKENS` gives the host a name and a secret
token.

    stet build
    HOST_TOKENS=gm:choose-a-long-random-token tmp/main --room rooms/lighthouse.json --listen 127.0.0.1:7300

Each person connects from a terminal of their own, with a line client such as `nc 127.0.0.1 7300`.
The connection isn't encrypted, and anyone who can reach the port can join or open the exit.

Below, `>` marks the lines that are typed. First the host signs in and starts a game.

    ok: welcome to The Lighthouse Keeper's Study. Type: join NAME
    > host choose-a-long-random-token
    ok
    > start
    * The game begins. The keeper is gone, the lamp is dark, and a ship is due at midnight.
    * The exit locks.
    ok

Then a player joins. She leaves out a knock at first, but goes on to escape.

    ok: welcome to The Lighthouse Keeper's Study. Type: join NAME
    > join ann
    * ann comes in.
    ok
    > read logbook
      logbook (fixed)
      The last entry: 'The gull raps at my shutter as ever. Rap, a rest, rap rap rap, a rest, rap.'
    ok
    > knock shutter x.xxx
    * ann knocks 4 times on the shutter.
    ok
    > knock shutter x.xxx.x
    * ann knocks 5 times on the shutter.
    * A gull cries outside.
    * The desk clicks open.
    ok
    > read chart
      chart (loose)
      A course in pencil: toward the sunrise, then the pole star, then the sunset.
    ok
    > turn compass to east
    * ann turns the compass to east.
    ok
    > turn compass to north
    * ann turns the compass to north.
    ok
    > turn compass to west
    * ann turns the compass to west.
    * A ship's bell rings twice.
    * The chest clicks open.
    ok
    > put shell on sill
    * ann puts the shell on the sill.
    ok
    > put hourglass on mantel
    * ann puts the hourglass on the mantel.
    * Waves crash, and a clock strikes.
    * The casket clicks open.
    ok
    > put lens on lamp
    * ann puts the lens on the lamp.
    * The lamp blazes, and a horn answers from the sea. You've done it!
    * The exit clicks open.
    ok

The host hears each of those notices too, and is told as each puzzle is solved. Afterward, the host
asks what nearly worked, how the game went, and how to reset the room. A script played this game, so
its times are all 0:00, and yours will be longer.

    > misses
      0:00 ann on gull: knock 5 was missing
    ok
    > report
      game 1: escaped at 0:00, players 1
      gull: solved at 0:00, available 0:00, hints 0, near misses 1
      course: solved at 0:00, available 0:00, hints 0, near misses 0
      time-and-tide: solved at 0:00, available 0:00, hints 0, near misses 0
      light: solved at 0:00, available 0:00, hints 0, near misses 0
    ok
    > checklist
      reset
      move hourglass to chest
      move lens to casket
      move shell to mantel
      set compass to north
      lock casket
      lock chest
      lock desk
    ok

Once the host has pasted in the checklist's lines, `start` begins the next game.

## Commands
A command is one line. Its reply is any number of indented lines, and then `ok` or `no: REASON`. A
refused command changes nothing. Lines that begin with `* ` tell what's happening in the room, and
arrive without being asked for. A client that stops reading can still send commands, but may miss
some notices and replies, and is then told so.

A line must end in LF or CR LF. Leaving one unfinished for five minutes ends the connection.

Until someone has joined as a player or signed in as a host, they're a *newcomer*, and can use only
the commands that are for anyone.

| Who | Command | What it does |
|-|-|-|
| anyone | `exit`, `let me out`, `let us out` | Opens the exit. The game goes on |
| | `join NAME`, `host TOKEN` | Comes in as a player, or as a host |
| | `help`, `quit` | Lists the commands, or disconnects |
| player or host | `look`, `look THING`, `say MESSAGE` | `examine` and `read` are the same as `look THING` |
| | `time` | Shows the game's clock, as in `12:05`, or with a limit `12:05 of 60:00` |
| | `hint`, `hints` | Gives a hint, or lists this game's so far |
| player | `take OBJECT`, `drop OBJECT`, `put OBJECT on PLACE` | Moves a loose object. `in` is the same as `on` |
| | `turn DIAL to POSITION` | Turns a dial |
| | `knock SENSOR x..xx` | An x is a knock, and a dot is a beat's rest |
| | `knock SENSOR` | Until the next command, Enter is a knock, and a pause of 2 s ends a rhythm |
| host | `start`, `reset` | Begins or ends a game. `start` is refused until the checklist is empty |
| | `checklist` | Lists the commands that would reset the room, in order, ready to paste |
| | `status` | Shows every puzzle, latch, dial and object |
| | `misses`, `misses all` | Lists the near misses since this connection last asked, or in the whole game |
| | `report`, `report N` | Shows how the latest game went, even after `reset`, or game N |
| | `report all` | Sums up the finished games |
| | `hint PUZZLE` | Gives that puzzle's next hint |
| | `bypass NAME` | Fires a puzzle. A prop that has just one puzzle can stand for it |
| | `lock LATCH`, `unlock LATCH` | A latch is a compartment or `exit` |
| | `move OBJECT to PLACE`, `set DIAL to POSITION` | A place is a compartment, a pedestal or `floor` |
| | `break PROP`, `repair PROP`, `power off`, `power on` | Simulates a fault, or ends it |

Nothing marks where an entry of a sequence begins, so its latest turns are judged after each one.
Turns that were part of one near miss aren't reported again as a wrong entry. But a stray turn before
a right entry can still look like a near miss: west, and then east, north, west, is reported as "the
wrong order" just before it opens the chest. An action that fires a puzzle is never a near miss, and
nor is putting an object where it already is.

## Playtests
**The clock** starts from zero at `start`, and stands still without power. It stops for good when the
exit's puzzle fires, or at `reset`, and the game is then *finished*. Times are M:SS, rounded down, and
near misses use this clock. When it reaches the room's `time_limit`, players and hosts hear `Time is
up.` once, and play goes on.

**Hints.** A puzzle is *available* while `status` says "can be solved now". `hint` gives the next
unused hint of the first available puzzle that has one, in the room's order, and players and hosts
hear `Hint: TEXT`. `time`, `hint` and `hints` are refused between games, but work after an escape.

A puzzle with `hint_every` also gives its next unused hint unasked, each time that its count of near
misses reaches a multiple of that number. The count is of all the players' near misses since `start`,
and goes on after an escape. Asking for a hint doesn't change it. The hint comes after the action's
other notices, and several come in the room's order. `hints` and the reports treat it like any other.
If the puzzle isn't available or has no hint left, the near miss still counts, and nothing is said.

**Reports.** Games are numbered from 1, and the latest 100 finished ones are kept until the server
stops. A finished game's report never changes, though its leftover puzzles can still be played.

    game 2: abandoned at 41:07, players 3
    gull: solved at 3:10, available 3:10, hints 1, near misses 2
    course: bypassed at 19:00, available 12:31, hints 0, near misses 4
    light: unfired, available 0:00, hints 0, near misses 0

A game is `running`, `escaped`, `escaped late` if time was up by then, or `abandoned`. `players` is the
most who were in the room at once, and `available` adds up all the clock time for which the puzzle
was. Every near miss counts, even those that `misses` no longer keeps.

A puzzle is `bypassed` if the host used `bypass`, or if it's a placement that fired on the host's `move`
of one of its own objects. Any other placement that fires is `solved`, even if the host moved some or
all of its objects earlier. So a report doesn't show that kind of help.

`report all` sums up the finished games that are kept. Its median is of the available times in the
games where the puzzle was solved: the lower middle of an even number, or `-` for none.

    games 3, escaped 1, escaped late 1, abandoned 1
    gull: solved 2, bypassed 1, median 3:10, hints 4, near misses 7

## Describing a room
[rooms/lighthouse.json](rooms/lighthouse.json) is a whole room. It has a `title`, an `intro`,
`things` and `puzzles`, and may have a `time_limit` of 1 to 86,400 whole seconds. Names have up to 32
lower-case letters, digits and hyphens. A sensor can't be called `on`, since players may type
`knock on SENSOR`.

A **thing** has a `name`, a `text` and a `kind`: `sensor`, `dial`, `pedestal`, `compartment`,
`object` (which is loose) or `scenery`. `at` names a compartment or a pedestal listed above it, where
it starts. A dial has `positions`, and starts at the first. A pedestal holds one object.

A **puzzle** has a `name`, and one of these:
- `"rhythm": {"sensor": "door", "pattern": "x..xx"}` can be knocked at any tempo. Once the attempt
  is scaled to the pattern's length, each gap may be off by `tolerance` percent, which is 20 unless
  you set it (1 to 50).
- `"sequence": [["dial", "3"], ["dial", "7"]]` has to match the latest turns of its dials. Each of
  those has to be made once its `after` puzzles have fired, and with none of its dials broken.
- `"placement": {"altar": "idol"}` has an object for each pedestal.

It may also have `after` (the puzzles that have to fire first), `clues` (things that players must be
able to read), up to ten `hints`, and its effects, `opens` and `says`. Each compartment, and `exit`, is
opened by exactly one puzzle. The server won't start on a room that has a mistake or can't be
finished, and says why.

A puzzle that has hints may set `hint_every`, a whole number from 1 to 100. With `"hint_every": 3`,
every third near miss brings its next hint, as [Playtests](#playtests) describes.

## What's proved, and what's only tested
The numbers are those of the rules in NOTES.md. The proofs don't rule out a panic, which would undo
that command and end its connection.

Three jobs that several rules rely on are only tested:
- Reading a typed line as the right command, apart from the requests for the exit in 1.
- Making each change in the one room that everyone shares, and telling people truly what changed.
- Locking the exit at `start`, and carrying out `lock`, `unlock`, `set`, `break` and `repair`.

1. **The exit** (src/protocol.stet, src/talk.stet, src/state.stet, src/game.stet)
   - *Proved:* Once a line has been read that begins with the word `exit`, in any case and whatever
     follows, the exit is opened, whoever sent it. The same goes for `let me out` and `let us out`,
     typed just so. A line that's read whole counts as a request only if it has the words of one of
     those three, in order, either as sent or without the codes of keys such as the arrows. A
     host's power cut is never refused, and opens the exit. Nothing is locked while the power is
     off. Only the host's `lock` and `start` lock anything. The exit isn't locked between games, or
     once its puzzle has fired.
   - *Only tested:* That the line gets read, even if its sender has stopped reading or hung up.
     Recognizing one that has key codes in it, or is too long, unfinished or sent to a full server.
     The other wordings, such as `open the exit`.
2. **Relocking** (src/game.stet, src/nesting.stet, src/description.stet)
   - *Proved:* No compartment is ever locked on a prop, an object or a clue that its puzzle needs,
     directly or by way of other puzzles. Here and below, a thing is *locked away* if it's inside
     a locked compartment, however deeply. Each thing is where its `at` says when the server starts,
     and only loose objects move.
   - *Only tested:* That a safe lock and a sound room are accepted. Reading the JSON, and each
     puzzle's answer, `after` and `clues` from its entry.
3. **Nobody is stranded** (src/game.stet)
   - *Proved:* As long as a puzzle is left, there's one whose `after` puzzles have all fired, with
     nothing that it needs locked away. A broken prop, a power cut or a player who won't give up an
     object can still hold the players up, until the host steps in.
   - *Only tested:* That a player can really play on to the end.
4. **Firing** (src/controller.stet, src/firing.stet, src/recognition.stet)
   - *Proved:* A puzzle is *ready* in a running game with power, if its `after` puzzles have fired
     and none of its props is broken. A ready puzzle fires on a knock that's within its tolerance,
     or on the turn that completes its sequence, unless rule 8 forbids it. It also fires when an
     action leaves its objects in place. In a running game, a bypass fires a puzzle that hasn't
     fired, ready or not. Nothing else fires one. It's recorded as solved or bypassed just as
     [Playtests](#playtests) says. Firing releases the puzzle's latches and no others, and can't
     happen again until a reset. A player's knock, turn or move is refused only if no game is
     running, or if it couldn't really be done: a thing is missing, locked, locked away, of the wrong
     kind or in another player's hands, the pedestal is taken, or the dial has no such position.
   - *Only tested:* Turning live taps into a rhythm. That a puzzle's message is said once, and what
     `status` says of a puzzle.
5. **Objects** (src/game.stet, src/state.stet)
   - *Proved:* Each object has exactly one place, and no two share a pedestal. A move changes the
     place of one object, and never takes it through a locked door. A player who leaves the room is
     left holding nothing.
   - *Only tested:* That a command moves the object that it names to the place that it names, and
     that a player who disconnects leaves the room.
6. **The checklist** is only tested.
7. **Controls and secrets** (src/main.stet, src/talk.stet, src/secrecy.stet)
   - *Proved:* Only a connection whose token was accepted can override, choose a hint's puzzle, ask
     for the status, the checklist, near misses or reports, or be subscribed to the hosts' notices.
     What's locked away makes no difference to what `look` and `look THING` say, or to whether and
     why a player's knock, turn or move is refused.
   - *Only tested:* That a player is sent just those replies, that notices and the choice of a hint
     give nothing away, and checking the token. Nothing checks how long a reply takes, or what a
     designer writes in a hint. NOTES.md has the sounds that players are meant to hear through a
     locked door.
8. **Answers that come too early, or on a broken prop** (src/controller.stet, src/firing.stet)
   - *Proved:* A sequence fires only if its puzzle was ready as each of its turns was made. A rhythm
     fires only if its puzzle is ready when it ends. A tapped rhythm comes with a list of the puzzles
     that hadn't fired at its first knock, and doesn't fire if one of its `after` puzzles is listed.
   - *Only tested:* Making that list, and dropping the taps that a break, a power cut, a locked door
     or a new game interrupted.
9. **Near misses** (src/controller.stet, src/firing.stet)
   - *Proved:* A right answer fires as in 4 and 8, whatever near misses have been reported.
   - *Only tested:* Which near misses are reported, and what they say.
10. **Hints** (src/hints.stet, src/state.stet, src/controller.stet)
    - *Proved:* A hint is given only while its puzzle is ready and unfired, with nothing that it
      needs locked away. Each puzzle's hints come in their listed order, with none skipped, and none
      comes again before the next `start`. A request that reaches the room is refused only if there's
      no such hint to give.
    - *Only tested:* That a typed request reaches the room. That `hint` picks the first such puzzle,
      and `hint PUZZLE` the one that it names. That the text which is heard and listed is that hint's,
      and that a new game has them all again.
11. **The clock and reports** (src/scorecard.stet, src/report.stet, src/state.stet)
    - *Proved:* Once a game is recorded as finished, its report never changes. Recording an action
      never makes the clock or a puzzle's available time jump. Afterward, the clock runs if the game
      goes on with power, and a puzzle's time runs if it's also available. Otherwise they're stopped.
    - *Only tested:* That a running clock keeps true time. That each action is recorded, and with the
      right outcome and counts. The time limit, the wording, keeping and finding earlier games, and
      `report all`.
12. **Hints that nobody asked for** (src/hints.stet, src/state.stet, src/talk.stet, src/main.stet)
    - *Proved:* A hint comes unasked only on a player's action, and only for a puzzle that has
      `hint_every`. Counting a near miss gives a hint if the puzzle's count reaches a multiple of that
      number while it's available with a hint left, and otherwise gives none.
    - *Only tested:* Reading `hint_every` from the file. That nothing but a near miss brings such a
      hint, and that each is counted once, for its own puzzle, from zero in each game. That these
      hints are heard in order, listed and reported.
13. **What `hint_every` leaves alone** (src/state.stet, src/firing.stet)
    - *Proved:* Actions are refused and puzzles fire just as 4 and 8 say, whatever `hint_every` is.
    - *Only tested:* That the near misses are the same with it and without it.
14. **Actions that aren't tries** (src/controller.stet, src/state.stet)
    - *Proved:* A player's action that fires a puzzle, or a `put` that leaves every object where it
      was, is a near miss for no puzzle. It spends no hint, and doesn't count toward one.
    - *Only tested:* That `misses` and the reports show none for it, that its turns are still used
      up, and that other actions still have their near misses.
15. **A newcomer's typos and blank lines** are only tested, and so is hanging up on a web request.

src/playtest.tests has three players and a host act at random for three games, in random rooms. It
compares every action with the plain model in src/model.tests, and after each one it finishes the
game as a player and resets the room by its checklist. It compares the hints, the time limit and each
game's report with src/model_notes.tests, and each action with the same one in a room that has no
`hint_every`. src/dials.tests compares random sequences and their near misses with the first model.

The tests in src/scenes run the server on a simulated network. One of them sends the same random
commands to two rooms that differ in what's locked away, and compares what the players are told.
Two others send a newcomer's random lines, to a full server and to one with room.
test/run.py runs the built server with a player who's 12 MB behind, with every connection taken, and
with 1,000 things, 250 puzzles and 100 players. In that room it waits for the time limit, gives 2,500
hints and sums up 100 games. In another, each knock is a near miss for 250 puzzles with `hint_every`.
It also checks that a client's unread replies take less than 1.75 MB.
