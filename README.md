# Escape room prop controller

This is a TCP server that plays the props of an escape room, so that volunteers can try the room
before it's built. The designer describes it in a JSON file. Players knock, turn dials and place
objects through a text console, while a host watches, polls near misses, bypasses broken props and
resets the room.

## Playing a game
Build the server, and run it on the sample room. `HOST_TOKENS` gives the host a name and a secret
token.

    stet build
    HOST_TOKENS=gm:choose-a-long-random-token tmp/main --room rooms/lighthouse.json --listen 127.0.0.1:7300

Each person connects from a terminal of their own, with a line client such as `nc 127.0.0.1 7300`.
The connection isn't encrypted, and anyone who can reach the port can join or open the exit.

Below, `>` marks the lines that are typed. First the host signs in and starts a game.

    ok: welcome to The Lighthouse Keeper's Study. Type: join NAME
    > host choose-a-long-random-token
    ok
    > start
    * The game begins. The keeper is gone, the lamp is dark, and a ship is due at midnight.
    * The exit locks.
    ok

Then a player joins. She leaves out a knock at first, but goes on to escape.

    ok: welcome to The Lighthouse Keeper's Study. Type: join NAME
    > join ann
    * ann comes in.
    ok
    > read logbook
      logbook (fixed)
      The last entry: 'The gull raps at my shutter as ever. Rap, a rest, rap rap rap, a rest, rap.'
    ok
    > knock shutter x.xxx
    * ann knocks 4 times on the shutter.
    ok
    > knock shutter x.xxx.x
    * ann knocks 5 times on the shutter.
    * A gull cries outside.
    * The desk clicks open.
    ok
    > read chart
      chart (loose)
      A course in pencil: toward the sunrise, then the pole star, then the sunset.
    ok
    > turn compass to east
    * ann turns the compass to east.
    ok
    > turn compass to north
    * ann turns the compass to north.
    ok
    > turn compass to west
    * ann turns the compass to west.
    * A ship's bell rings twice.
    * The chest clicks open.
    ok
    > put shell on sill
    * ann puts the shell on the sill.
    ok
    > put hourglass on mantel
    * ann puts the hourglass on the mantel.
    * Waves crash, and a clock strikes.
    * The casket clicks open.
    ok
    > put lens on lamp
    * ann puts the lens on the lamp.
    * The lamp blazes, and a horn answers from the sea. You've done it!
    * The exit clicks open.
    ok

The host hears each of those notices too, and is told as each puzzle is solved. Afterward, the host
asks what nearly worked, how the game went, and how to reset the room. A script played this game, so
its times are all 0:00, and yours will be longer.

    > misses
      0:00 ann on gull: knock 5 was missing
    ok
    > report
      game 1: escaped at 0:00, players 1
      gull: solved at 0:00, available 0:00, hints 0, near misses 1
      course: solved at 0:00, available 0:00, hints 0, near misses 0
      time-and-tide: solved at 0:00, available 0:00, hints 0, near misses 0
      light: solved at 0:00, available 0:00, hints 0, near misses 0
    ok
    > checklist
      reset
      move hourglass to chest
      move lens to casket
      move shell to mantel
      set compass to north
      lock casket
      lock chest
      lock desk
    ok

Once the host has pasted in the checklist's lines, `start` begins the next game.

## Commands
A command is one line. Its reply is any number of indented lines, and then `ok` or `no: REASON`. A
refused command changes nothing. Lines that begin with `* ` tell what's happening in the room, and
arrive without being asked for. A client that stops reading can still send commands, but may miss
some notices and replies, and is then told so.

A line must end in LF or CR LF. Leaving one unfinished for five minutes ends the connection.

Until someone has joined as a player or signed in as a host, they're a *newcomer*, and can use only
the commands that are for anyone.

| Who | Command | What it does |
|-|-|-|
| anyone | `exit`, `let me out`, `let us out` | Opens the exit. The game goes on |
| | `join NAME`, `host TOKEN` | Comes in as a player, or as a host |
| | `help`, `quit` | Lists the commands, or disconnects |
| player or host | `look`, `look THING`, `say MESSAGE` | `examine` and `read` are the same as `look THING` |
| | `time` | Shows the game's clock, as in `12:05`, or with a limit `12:05 of 60:00` |
| | `hint`, `hints` | Gives a hint, or lists this game's so far |
| player | `take OBJECT`, `drop OBJECT`, `put OBJECT on PLACE` | Moves a loose object. `in` is the same as `on` |
| | `turn DIAL to POSITION` | Turns a dial |
| | `knock SENSOR x..xx` | An x is a knock, and a dot is a beat's rest |
| | `knock SENSOR` | Until the next command, Enter is a knock, and a pause of 2 s ends a rhythm |
| host | `start`, `reset` | Begins or ends a game. `start` is refused until the checklist is empty |
| | `checklist` | Lists the commands that would reset the room, in order, ready to paste |
| | `status` | Shows every puzzle, latch, dial and object |
| | `misses`, `misses all` | Lists the near misses since this connection last asked, or in the whole game |
| | `report`, `report N` | Shows how the latest game went, even after `reset`, or game N |
| | `report all` | Sums up the finished games |
| | `hint PUZZLE` | Gives that puzzle's next hint |
| | `bypass NAME` | Fires a puzzle. A prop that has just one puzzle can stand for it |
| | `lock LATCH`, `unlock LATCH` | A latch is a compartment or `exit` |
| | `move OBJECT to PLACE`, `set DIAL to POSITION` | A place is a compartment, a pedestal or `floor` |
| | `break PROP`, `repair PROP`, `power off`, `power on` | Simulates a fault, or ends it |

Nothing marks where an entry of a sequence begins, so its latest turns are judged after each one.
Turns that were part of one near miss aren't reported again as a wrong entry. But a stray turn before
a right entry can still look like a near miss: west, and then east, north, west, is reported as "the
wrong order" just before it opens the chest. An action that fires a puzzle is never a near miss, and
nor is putting an object where it already is.

## Playtests
**The clock** starts from zero at `start`, and stands still without power. It stops for good when the
exit's puzzle fires, or at `reset`, and the game is then *finished*. Times are M:SS, rounded down, and
near misses use this clock. When it reaches the room's `time_limit`, players and hosts hear `Time is
up.` once, and play goes on.

**Hints.** A puzzle is *available* while `status` says "can be solved now". `hint` gives the next
unused hint of the first available puzzle that has one, in the room's order, and players and hosts
hear `Hint: TEXT`. `time`, `hint` and `hints` are refused between games, but work after an escape.

A puzzle with `hint_every` also gives its next unused hint unasked, each time that its count of near
misses reaches a multiple of that number. The count is of all the players' near misses since `start`,
and goes on after an escape. Asking for a hint doesn't change it. The hint comes after the action's
other notices, and several come in the room's order. `hints` and the reports treat it like any other.
If the puzzle isn't available or has no hint left, the near miss still counts, and nothing is said.

**Reports.** Games are numbered from 1, and the latest 100 finished ones are kept until the server
stops. A finished game's report never changes, though its leftover puzzles can still be played.

    game 2: abandoned at 41:07, players 3
    gull: solved at 3:10, available 3:10, hints 1, near misses 2
    course: bypassed at 19:00, available 12:31, hints 0, near misses 4
    light: unfired, available 0:00, hints 0, near misses 0

A game is `running`, `escaped`, `escaped late` if time was up by then, or `abandoned`. `players` is the
most who were in the room at once, and `available` adds up all the clock time for which the puzzle
was. Every near miss counts, even those that `misses` no longer keeps.

A puzzle is `bypassed` if the host used `bypass`, or if it's a placement that fired on the host's `move`
of one of its own objects. Any other placement that fires is `solved`, even if the host moved some or
all of its objects earlier. So a report doesn't show that kind of help.

`report all` sums up the finished games that are kept. Its median is of the available times in the
games where the puzzle was solved: the lower middle of an even number, or `-` for none.

    games 3, escaped 1, escaped late 1, abandoned 1
    gull: solved 2, bypassed 1, median 3:10, hints 4, near misses 7

## Describing a room
[rooms/lighthouse.json](rooms/lighthouse.json) is a whole room. It has a `title`, an `intro`,
`things` and `puzzles`, and may have a `time_limit` of 1 to 86,400 whole seconds. Names have up to 32
lower-case letters, digits and hyphens. A sensor can't be called `on`, since players may type
`knock on SENSOR`.

A **thing** has a `name`, a `text` and a `kind`: `sensor`, `dial`, `pedestal`, `compartment`,
`object` (which is loose) or `scenery`. `at` names a compartment or a pedestal listed above it, where
it starts. A dial has `positions`, and starts at the first. A pedestal holds one object.

A **puzzle** has a `name`, and one of these:
- `"rhythm": {"sensor": "door", "pattern": "x..xx"}` can be knocked at any tempo. Once the attempt
  is scaled to the pattern's length, each gap may be off by `tolerance` percent, which is 20 unless
  you set it (1 to 50).
- `"sequence": [["dial", "3"], ["dial", "7"]]` has to match the latest turns of its dials. Each of
  those has to be made once its `after` puzzles have fired, and with none of its dials broken.
- `"placement": {"altar": "idol"}` has an object for each pedestal.

It may also have `after` (the puzzles that have to fire first), `clues` (things that players must be
able to read), up to ten `hints`, and its effects, `opens` and `says`. Each compartment, and `exit`, is
opened by exactly one puzzle. The server won't start on a room that has a mistake or can't be
finished, and says why.

A puzzle that has hints may set `hint_every`, a whole number from 1 to 100. With `"hint_every": 3`,
every third near miss brings its next hint, as [Playtests](#playtests) describes.

## What's proved, and what's only tested
`stet prove` checks the proofs, which hold for every room and every input. `stet test --scripts` runs
the tests, which try only some. The proofs don't rule out a panic, which would undo that command and
end its connection.

Most of the proofs are about what an action does once it reaches the room. The way there and back is
only tested: reading a typed line as the right command, making the change in the one room that
everyone shares, and telling people truly what changed. It's also only tested that `start` locks the
exit, and that `lock`, `unlock`, `set`, `break` and `repair` do what they say.

Below, a thing is *locked away* if it's inside a locked compartment, however deeply. A puzzle *fires*
when it's solved or bypassed. It's *ready* in a running game with power, if its `after` puzzles have
fired and none of its props is broken.

### The exit opens
It's proved that the exit opens once the server has read a line that begins with the word `exit`,
whoever sent it, in upper or lower case and whatever follows. The same goes for `let me out` and
`let us out`, typed just so. A host's power cut is never refused, and opens every latch. Only the
host's `lock` and `start` lock anything, and the exit is never locked without power, between games or
once its puzzle has fired.

It's only tested that the line gets read, even if its sender has made a typo, stopped reading or hung
up. The other wordings, such as `open the exit`, are only tested too. So are requests that have arrow
keys in them, are too long or unfinished, or are sent to a full server.

### Nobody is stranded
It's proved that no compartment is ever locked on a prop, an object or a clue that's needed to open
it, directly or by way of other puzzles. As long as a puzzle is left, there's one whose `after` puzzles
have all fired, with nothing that it needs locked away. Each object has exactly one place, no two share
a pedestal, and none passes through a locked door. A player who leaves the room is left holding
nothing.

It's only tested that a player can really play on to the end, and that the checklist resets the room.
The same goes for reading the room's file, accepting a sound room or a safe lock, moving the object
that a command names, and taking a player who disconnects out of the room. A broken prop, a power cut
or a player who won't give up an object can still hold the others up, until the host steps in.

### Each puzzle fires once, on the right answer
It's proved that a puzzle fires at most once between resets, and releases its own latches and no
others. One that has yet to fire does so in just these cases, whatever near misses came before:
- Its rhythm is knocked within the tolerance, and it's ready when the rhythm ends. A tapped rhythm
  doesn't count if an `after` puzzle was noted as unfired at its first knock.
- A turn completes its sequence, and it was ready for each turn of that sequence.
- An action leaves it ready, with each of its objects on the right pedestal.
- The host bypasses it in a running game.

It's also proved that a puzzle is marked solved or bypassed just as [Playtests](#playtests) says. A
player's knock, turn or move is refused only if no game is running, or if it couldn't really be done,
as when an object is locked away or in another player's hands. An action that fires a puzzle, or a
`put` that moves nothing, is never a near miss and never counts toward a hint.

Which other actions are near misses, and how they're worded and listed, is only tested. So is all the
work of turning live taps into a rhythm, which includes noting what had fired and dropping taps that
were interrupted. It's only tested that a puzzle's message is said once, and that `status` is true.

### Players can't use the controls or see secrets
It's proved that only a connection whose token was accepted can use the host's commands, or be
subscribed to the hosts' notices. What's locked away makes no difference to what `look` and
`look THING` say, or to whether and why a player's knock, turn or move is refused.

Checking the token is only tested. It's also only tested that a player is sent just those replies, and
that notices and the choice of a hint give nothing away. Players are meant to hear a latch click or a
puzzle's message, even from behind a locked door. Nothing checks how long a reply takes, or what a
designer writes in a hint.

### Hints come in order, for puzzles that can be solved
It's proved that a hint is given only while its puzzle is ready and unfired, with nothing that it needs
locked away. Each puzzle's hints come in their listed order, with none skipped or repeated in a game,
and the room refuses a request only if it has no such hint to give. A hint comes unasked only on a
player's action, and only for a puzzle that has `hint_every`. When a near miss is counted, it brings a
hint just if the count reaches a multiple of that number and the puzzle has such a hint to give.

It's only tested that `hint` picks the first suitable puzzle, that `hint PUZZLE` picks the one that it
names, and that the right text is heard and listed. It's also only tested that nothing but a near miss
counts, that each counts once for its own puzzle, and that each game begins afresh.

### A finished game's report never changes
It's proved that once a game is recorded as finished, its report never changes. Recording an action
never makes the clock or a puzzle's available time jump. Afterward, the clock runs just if the game
goes on with power, and a puzzle's time runs just if it's also available.

It's only tested that a running clock keeps true time, and that each action is recorded with the right
outcome and counts. The time limit, the wording of reports, keeping and finding earlier games, and
`report all` are only tested too.

### How it's tested
- The tests in src/scenes run the server on a simulated network, and cover its connections too, such
  as when a newcomer is disconnected. One sends the same random commands to two rooms that differ in
  what's locked away, and compares what the players are told. Another plays the game on this page.
- src/playtest.tests has three players and a host act at random, in random rooms. It compares every
  action, hint and report with a plain model. As it goes, it finishes the game as a player and resets
  the room by its checklist. src/dials.tests compares random sequences with that model too.
- test/run.py runs the built server with clients that stop reading, with every connection taken, and
  with a room of 1,000 things, 250 puzzles and 100 players.
