// Writes the host's reports from scorecards.
import ./scorecard { Outcome, Scorecard, Tally }
import ./stopwatch { format }

table describe(outcome: Outcome) -> Str {
  :running      => "running"
  :escaped      => "escaped"
  :escaped_late => "escaped late"
  :abandoned    => "abandoned"
}

pub fn of_game(card: Scorecard, now: MonotonicTime) -> List<Text> {
  time = format(card.clock.reading(now))
  heading = "game {card.number}: {describe(card.outcome)} at {time}, players {card.most_players}"
  [heading]
    + card.tallies.map((name, tally) => puzzle_line(name, tally, tally.available.reading(now)))
}

fn puzzle_line(name: Str, tally: Tally, available: Duration) -> Text {
  fate = tally.firing.map(firing => "{firing.cause.name} at {format(firing.time)}") else "unfired"
  "{name}: {fate}, available {format(available)}, "
    + "hints {tally.hints}, near misses {tally.near_misses}"
}
