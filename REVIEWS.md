# Reviews

## 2027-01-07, at 3e6f775
One bug, which needs a full server. None was found in the puzzles, hints, clock or reports.

**Tried,** on the built server:
- Requests for the exit with key codes, odd bytes and very long lines. Lines and rhythms at their
  limits, odd Unicode, and odd game numbers.
- Room files that are cut short, doubled, linked or replaced in use, that have a misspelled or
  repeated key, or that have one of twelve values of `hint_every`.
- Relocking on a needed object, a repeated bypass, and the checklist after a break and a power cut.
  Live taps during chatter, a break, a power cut and a shutdown.
- Strangers, 101 players, a full server, five idle minutes across the time limit, a burst of 5,000
  commands, and a restart.
- 31,000 quick games while 3 to 20 players knocked and asked the time, with no panic, negative time or
  refused checklist step.
- Rooms with 250 nested compartments and with 500 puzzles. Each was played and reset in under 2 s.

### Bug: at a full server, `exit` is ignored if any line came first, even an empty one
- **Input:** Start a game in the lighthouse, and fill the server. With `STET_MEMORY=256M`, that took a
  host, two players and 125 strangers who each sent `help`. The next newcomer is told `no: the server
  is full. You can still type: exit`. They press Enter, and half a second later send `exit`.
- **Right answer:** The exit opens. NOTES.md says that it "opens whenever anyone asks", and that "a
  newcomer who's turned away has ten seconds to ask for the exit". The same input opens it on a server
  that isn't full.
- **What it did:** It closed the connection with no further word, and the host's `look exit` still
  said `exit (locked)`. It did the same with `join cy` or `help` in place of the empty line. `exit` as
  the very first line works.

### For the owner to decide
Each of these was seen, and none breaks a written rule.
1. **Should solvers who are getting it right be given a hint?** These near misses now spend hints,
   and count in the reports:
   - *A stray turn before the right entry.* With a `hint_every` of 1 on course, west, east, north,
     west brings "The chart names three directions." one turn before the chest opens.
   - *The right answer to another puzzle on the same prop.* Put waltz (`x.xx`) and march (`xx.x`, with
     a `hint_every` of 1) on one door. Solving waltz at the first try brings march's first hint.
2. **Should putting an object where it already is count again?** With the shell on the mantel, each
   `put hourglass on sill` is a new near miss, though nothing moves. With a `hint_every` of 1, the
   second brings time-and-tide's last hint, which gives the answer away.
3. **Should a hint that falls due on a broken prop be owed?** This is the open question in NOTES.md.
   With a `hint_every` of 2 on gull, and the shutter broken for the second miss alone, the first hint
   comes at the fourth. So that group waits twice as long as the next.
4. **Should a player be dropped for leaving a line unfinished?** bob sent `say hm` with no Enter.
   Five minutes later he was disconnected without being told why, and dropped his shell. Silent
   players stayed. It affects only clients that send each key as it's typed, and neither README.md
   nor NOTES.md mentions it.
5. **Gaps that the owner has already accepted** are as described. A restart loses every report.
   Anyone can take all 100 seats, and the host can't remove them.
