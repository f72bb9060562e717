// Writes the host's reports from scorecards.
import ./room { Room }
import ./scorecard { Outcome, Scorecard, Tally }
import ./stopwatch { format }

table describe(outcome: Outcome) -> Str {
  :running      => "running"
  :escaped      => "escaped"
  :escaped_late => "escaped late"
  :abandoned    => "abandoned"
}

pub fn of_game(card: Scorecard, now: MonotonicTime) -> List<Text> {
  time = format(card.clock.reading(now))
  heading = "game {card.number}: {describe(card.outcome)} at {time}, players {card.most_players}"
  [heading]
    + card.tallies.map((name, tally) => puzzle_line(name, tally, tally.available.reading(now)))
}

pub proof fn a_finished_report_is_the_same_at_any_time(
  card: Scorecard,
  now: MonotonicTime,
  later: MonotonicTime,
) {
  require card.is_finished()
  claim of_game(card, now) == of_game(card, later)
}

fn puzzle_line(name: Str, tally: Tally, available: Duration) -> Text {
  fate = tally.firing.map(firing => "{firing.cause.name} at {format(firing.time)}") else "unfired"
  "{name}: {fate}, available {format(available)}, "
    + "hints {tally.hints}, near misses {tally.near_misses}"
}

pub fn summary(design: Room, cards: [Frozen<Scorecard>]) -> List<Text> {
  var heading = "games {cards.size}"
  for outcome in [Outcome.escaped, :escaped_late, :abandoned] {
    heading += ", {describe(outcome)} {cards.count(card => card.outcome == outcome)}"
  }

  [heading]
    + design.puzzles.map((name, _) => summary_line(name, cards.map(card => card.tallies[name])))
}

fn summary_line(name: Str, tallies: [Tally]) -> Text {
  solved = tallies.filter(tally => tally.firing?.cause == :solved)
  bypassed = tallies.count(tally => tally.firing?.cause == :bypassed)
  middle = median(solved.map(tally => tally.available.final_reading())).map(format) else "-"
  hints = tallies.sum(tally => tally.hints)
  near_misses = tallies.sum(tally => tally.near_misses)
  "{name}: solved {solved.size}, bypassed {bypassed}, median {middle}, "
    + "hints {hints}, near misses {near_misses}"
}

// Takes the lower middle of an even number.
fn median(times: [Duration]) -> Duration? {
  if times.is_empty() { none } else { times.sorted()[(times.size - 1) / 2] }
}

test median {
  []               => none
  [9s]             => 9s
  [9s, 1s, 5s]     => 5s
  [9s, 7s, 1s, 5s] => 5s
}
