# Escape room prop controller

A TCP server that plays the props of an escape room, so that volunteers can try it before it's
built. Players knock, turn dials and place objects through a text console, while a host watches,
polls near misses, bypasses broken props and resets the room.

    stet build
    HOST_TOKENS=gm:choose-a-long-random-token tmp/main --room rooms/lighthouse.json --listen 127.0.0.1:7300

Connect with a line client, such as `nc 127.0.0.1 7300`. The host types:

    host choose-a-long-random-token
    start

And each player, on a connection of their own:

    join ann
    look
    read logbook
    knock shutter x.xxx.x

The connection isn't encrypted, and anyone who can reach the port can join or open the exit.

## Commands
A command is one line. Its reply is any number of indented lines, and then `ok` or `no: REASON`. A
refused command changes nothing. Lines that begin with `* ` tell what's happening in the room, and
arrive without being asked for.

| Who | Command | What it does |
|-|-|-|
| anyone | `exit` | Opens the exit. The game goes on |
| | `join NAME`, `host TOKEN`, `help`, `quit` | |
| both | `look`, `look THING`, `say MESSAGE` | `examine` and `read` are the same as `look THING` |
| player | `take OBJECT`, `drop OBJECT`, `put OBJECT on PLACE` | Or `in PLACE` |
| | `turn DIAL to POSITION` | |
| | `knock SENSOR x..xx` | An x is a knock, and a dot is a beat's rest |
| | `knock SENSOR` | Until the next command, Enter is a knock, and a pause of 2 s ends a rhythm |
| host | `start`, `reset` | Begins or ends a game. `start` is refused until the checklist is empty |
| | `checklist` | Lists the commands that would reset the room, in order, ready to paste |
| | `status` | Shows every puzzle, latch, dial and object |
| | `misses`, `misses all` | Lists the near misses since this connection last asked, or in the whole game |
| | `bypass NAME` | Fires a puzzle. A prop that has just one puzzle can stand for it |
| | `lock LATCH`, `unlock LATCH` | A latch is a compartment or `exit` |
| | `move OBJECT to PLACE`, `set DIAL to POSITION` | A place is a compartment, a pedestal or `floor` |
| | `break PROP`, `repair PROP`, `power off`, `power on` | Simulates a fault, or ends it |

## Describing a room
[rooms/lighthouse.json](rooms/lighthouse.json) is a whole room. It has a `title`, an `intro`,
`things` and `puzzles`. Names have up to 32 lower-case letters, digits and hyphens.

A **thing** has a `name`, a `text` and a `kind`: `sensor`, `dial`, `pedestal`, `compartment`,
`object` (which is loose) or `scenery`. `at` names a compartment or a pedestal listed above it, where
it starts. A dial has `positions`, and starts at the first. A pedestal holds one object.

A **puzzle** has a `name`, and one of these:
- `"rhythm": {"sensor": "door", "pattern": "x..xx"}` can be knocked at any tempo. Each gap may be
  off by `tolerance` percent, which is 20 unless you set it (1 to 50).
- `"sequence": [["dial", "3"], ["dial", "7"]]` has to match the latest turns of its dials.
- `"placement": {"altar": "idol"}` has an object for each pedestal.

It may also have `after` (the puzzles that have to fire first), `clues` (things that players must be
able to read), and its effects, `opens` and `says`. Each compartment, and `exit`, is opened by exactly
one puzzle. The server won't start on a room that has a mistake or can't be finished, and says why.

## What's proved
These are about the game's state in src/game.stet, which no other module can write.
- Opening the exit always succeeds. Nothing is locked while the power is off, and the exit isn't
  locked between games.
- No compartment is ever locked on a prop, an object or a clue that its puzzle needs, directly or by
  way of other puzzles.
- As long as a puzzle is left, there's one that's next in order and has all it needs within reach.
  That leaves out broken props and power cuts. Once the exit's puzzle has fired, the exit stays open.
- In a running game, the first time that a puzzle is reported as solved or bypassed, it releases its
  latches and no others. Any later report in that game changes nothing.
- A move changes the place of one object, and never takes it through a locked door.

## What's only tested
Working out from the file which compartments enclose which, and that each command reaches the right
rule. So are recognizing rhythms, sequences and placements, near misses, that a puzzle's message is
said once, that a safe lock is accepted, the checklist, signing in, and what players are shown.

src/playtest.tests plays at random in random rooms. After each action it finishes the game as a
player and resets the room by its checklist, and it compares every lock with a plain model.
test/run.py runs the built server with 1,000 things, 250 puzzles and 100 players.
