# Notes

## Open questions
- **Should a game survive a restart of the server?** It doesn't. Stopping the server counts as a
  loss of power, and a new run is a new game. So no full or failed disk can hold up the exit.
- **Does a loss of power release the compartments too?** Yes, since their latches are magnetic. They
  stay open when the power returns, until the host relocks them.
- **May the host relock a compartment whose puzzle has fired?** That puzzle can't fire again, so
  the players could never reopen it. It's allowed only if no remaining puzzle needs what's inside.
- **Is a clue "needed to open" a compartment?** Yes, if the designer lists it in the puzzle's
  `clues`, even when the players have already read it.

## Rules that must always hold
1. The exit opens whenever anyone asks, and it's open whenever the power is off.
2. A compartment is never locked with something inside that's needed to open it, even by way of
   other compartments and puzzles.
3. Whatever the host locks, moves or bypasses, the players can still finish every puzzle.
4. Each puzzle fires its effects exactly once per game, whether it's solved or bypassed.
5. Each loose object is in exactly one place, and nobody reaches into a locked compartment.
6. Following the checklist from top to bottom always works, and leaves the room as it was designed.
7. Players can't use the host's controls, or see what's locked away.
