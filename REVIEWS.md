# Reviews

## 2027-01-07, at 3e6f775
One bug, which needs a full server. None was found in the puzzles, hints, clock or reports.

**Tried,** on the built server:
- Requests for the exit with key codes, odd bytes and very long lines. Lines and rhythms at their
  limits, odd Unicode, and odd game numbers.
- Room files that are cut short, doubled, linked or replaced in use, that have a misspelled or
  repeated key, or that have one of twelve values of `hint_every`.
- Relocking on a needed object, a repeated bypass, and the checklist after a break and a power cut.
  Live taps during chatter, a break, a power cut and a shutdown.
- Strangers, 101 players, a full server, five idle minutes across the time limit, a burst of 5,000
  commands, and a restart.
- 31,000 quick games while 3 to 20 players knocked and asked the time, with no panic, negative time or
  refused checklist step.
- Rooms with 250 nested compartments and with 500 puzzles. Each was played and reset in under 2 s.

### Bug: at a full server, `exit` is ignored if any line came first, even an empty one
- **Input:** Start a game in the lighthouse, and fill the server. With `STET_MEMORY=256M`, that took a
  host, two players and 125 strangers who each sent `help`. The next newcomer is told `no: the server
  is full. You can still type: exit`. They press Enter, and half a second later send `exit`.
- **Right answer:** The exit opens. NOTES.md says that it "opens whenever anyone asks", and that "a
  newcomer who's turned away has ten seconds to ask for the exit". The same input opens it on a server
  that isn't full.
- **What it did:** It closed the connection with no further word, and the host's `look exit` still
  said `exit (locked)`. It did the same with `join cy` or `help` in place of the empty line. `exit` as
  the very first line works.

### For the owner to decide
Each of these was seen, and none breaks a written rule.
1. **Should solvers who are getting it right be given a hint?** These near misses now spend hints,
   and count in the reports:
   - *A stray turn before the right entry.* With a `hint_every` of 1 on course, west, east, north,
     west brings "The chart names three directions." one turn before the chest opens.
   - *The right answer to another puzzle on the same prop.* Put waltz (`x.xx`) and march (`xx.x`, with
     a `hint_every` of 1) on one door. Solving waltz at the first try brings march's first hint.
2. **Should putting an object where it already is count again?** With the shell on the mantel, each
   `put hourglass on sill` is a new near miss, though nothing moves. With a `hint_every` of 1, the
   second brings time-and-tide's last hint, which gives the answer away.
3. **Should a hint that falls due on a broken prop be owed?** This is the open question in NOTES.md.
   With a `hint_every` of 2 on gull, and the shutter broken for the second miss alone, the first hint
   comes at the fourth. So that group waits twice as long as the next.
4. **Should a player be dropped for leaving a line unfinished?** bob sent `say hm` with no Enter.
   Five minutes later he was disconnected without being told why, and dropped his shell. Silent
   players stayed. It affects only clients that send each key as it's typed, and neither README.md
   nor NOTES.md mentions it.
5. **Gaps that the owner has already accepted** are as described. A restart loses every report.
   Anyone can take all 100 seats, and the host can't remove them.

## 2027-01-07, a second review, at 9771fec
No new bug was found. The code hasn't changed since the review above, so its bug is still open.

**Tried,** on the built server:
- 7,777 random rooms whose things and puzzles are named like the words of commands (`on`, `to`, `x`,
  `please`, `all`, `-`). The server took just the 2,674 that a separate solver found sound.
- About 500,000 random actions in those. The solver agreed with every `lock`, accepted or refused,
  and with what `look` showed. A player then finished 4,851 of the games, hearing each puzzle's
  message once. No hint came twice, and every checklist restored the first `status`.
- 300 games with two hosts and six players at once: two `start`s, right knocks against two bypasses,
  `lock chest` against `put chart in chest`, and both hosts pasting the same checklist.
- 480 requests for the exit from clients that closed or reset the connection at once. 9,000 players
  who sent `take` and two taps and then reset it, which left no seat taken and no object held.
- Strangers who go silent in mid-line or with replies unread, and a host after 40 wrong tokens.
- Live taps, `exit` and a pasted checklist in a room of 5,000 objects, the first two during a flood
  of `look`. A server that's suspended across the time limit, and Ctrl-C with a line half typed.
- Room files with a byte order mark, `${HOME}` in a text, a 3 MB intro, a null list, a turn of three
  words, an empty placement, or a puzzle that comes after itself.

### For the owner to decide
Each of these was seen, and none breaks a written rule.
1. **Should a puzzle that the host completes be reported as solved?** After `bypass course`, the host
   sent `move shell to sill`, `move hourglass to mantel` and `move lens to lamp`. `report all` said
   `solved 1, bypassed 0` for time-and-tide and for light, and used their times in the medians. So a
   host who helps by hand makes a puzzle look easier than one who bypasses it.
2. **Should a report show that the power was cut?** After `start`, `power off` and `power on`, every
   compartment is open, and `put lens on lamp` wins. `report all` counts an ordinary escape, with a
   median of 0:00 for light, and neither report mentions the cut.
3. **Should any two knocks be a near miss for a rhythm of three?** With the pattern `x.xx` and a
   `hint_every` of 1, `knock door x.x` and `knock door x.........x` each spent a hint. The host was
   told "knock 1 was missing" for both, though two knocks have no rhythm to tell that from.
4. **Should a newcomer's typo close the connection without saying so?** `join Ann Smith` and `exti`
   each get `no: that isn't a command. Type: help`, and the server then hangs up, so they can't. An
   `exit` sent after `exti` left the exit locked. NOTES.md allows the closing.
5. **Should CR and NUL end a line?** Telnet can send those for Enter, when it sends each key as it's
   typed. A player's `exit` that ended so had left the exit locked two seconds later, since the line
   counts as unfinished. README.md does ask for a line client.
