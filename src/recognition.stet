// Compares what the players did with a puzzle's solution.
import ./room { Place, Rhythm, Spot, Turn }

// `near` has what the host is told about the attempt.
pub type Verdict = right | near(Text) | wrong

// ## Rhythms

// `gaps` has the time from each knock to the next, in any unit, since tempo doesn't count.
pub fn judge_knocks(rhythm: Rhythm, gaps: [Size]) -> Verdict {
  claim (result is :right) == is_in_time(gaps, rhythm.gaps, rhythm.tolerance)

  // Whoever knocks just what the designer wrote is never turned away.
  claim if gaps == rhythm.gaps and gaps.sum() > 0 { result is :right }

  if keeps_time(gaps, rhythm.gaps, rhythm.tolerance) { return :right }
  if gaps.size == rhythm.gaps.size { return :near("the right number of knocks, but out of time") }

  if gaps.size == rhythm.gaps.size + 1 {
    for knock in 0..=gaps.size {
      if keeps_time(without_knock(gaps, knock), rhythm.gaps, rhythm.tolerance) {
        return :near("knock {knock + 1} was one too many")
      }
    }
  }

  if gaps.size == rhythm.gaps.size - 1 {
    for knock in 0..=rhythm.gaps.size {
      if keeps_time(gaps, without_knock(rhythm.gaps, knock), rhythm.tolerance) {
        return :near("knock {knock + 1} was missing")
      }
    }
  }

  :wrong
}

// Whether each gap's share of the whole is close enough to its share in the pattern.
fn keeps_time(gaps: [Size], pattern: [Size], tolerance: room.Tolerance) -> Bool {
  claim result == is_in_time(gaps, pattern, tolerance)

  duration = gaps.sum()
  beats = pattern.sum()
  if gaps.size != pattern.size or duration == 0 { return false }
  for i, gap in gaps {
    error = gap * beats - pattern[i] * duration
    if 100 * error.abs() > tolerance * pattern[i] * duration { return false }
  }

  true
}

fn without_knock(gaps: [Size], knock: Size) -> List<Size> {
  if knock == 0 { return gaps[1..] }
  if knock == gaps.size { return gaps[..knock - 1] }
  gaps[..knock - 1] + [gaps[knock - 1] + gaps[knock]] + gaps[knock + 1..]
}

// ## Sequences

// Only the latest turns count, so players needn't do anything to start again after a slip.
pub fn judge_turns(sequence: [Turn], turns: [Turn]) -> Verdict {
  claim (result is :right) == ends_in(turns, sequence)

  if turns.size < sequence.size { return :wrong }
  latest = turns.last_items(sequence.size)
  if latest == sequence { return :right }

  if is_rearranged(latest, sequence) {
    return :near("the right turns in the wrong order: {latest.map(describe).join(", ")}")
  }

  // With fewer than three turns, nearly anything would be one away.
  slips = List.filled_by(latest.size, i => i).filter(i => latest[i] != sequence[i])
  if sequence.size >= 3 and slips is [i] {
    return :near("turn {i + 1} was {describe(latest[i])}, not {describe(sequence[i])}")
  }

  :wrong
}

fn describe(turn: Turn) -> Text { "{turn.dial} {turn.position}" }

fn is_rearranged(a: [Turn], b: [Turn]) -> Bool {
  a.map(describe).sorted() == b.map(describe).sorted()
}

// ## Placements

pub fn judge_placement(spots: [Spot], places: Map<Text, Place>) -> Verdict {
  claim (result is :right) == is_laid_out(spots, places)

  unmet = spots.filter(spot => places[spot.object] != :at(spot.pedestal))
  if unmet.is_empty() { return :right }

  if unmet.all(spot => unmet.any(other => places[spot.object] == :at(other.pedestal))) {
    return :near("the right objects on the wrong pedestals")
  }

  [spot] = unmet else return :wrong
  for object, place in places {
    if place == :at(spot.pedestal) {
      return :near("the {spot.pedestal} has the {object}, not the {spot.object}")
    }
  }

  :wrong
}

// ## Terms for claims

// Once the two are scaled to the same length, each gap is within the tolerance of the pattern's.
pub spec fn is_in_time(gaps: [Size], pattern: [Size], tolerance: Int) -> Bool {
  gaps.size == pattern.size and gaps.sum() > 0 and every i in 0..gaps.size {
    is_close(gaps[i] * pattern.sum(), pattern[i] * gaps.sum(), tolerance)
  }
}

spec fn is_close(played: Int, wanted: Int, percent: Int) -> Bool {
  (100 - percent) * wanted <= 100 * played <= (100 + percent) * wanted
}

pub spec fn ends_in(turns: [Turn], sequence: [Turn]) -> Bool {
  turns.size >= sequence.size and turns[turns.size - sequence.size..] == sequence
}

pub spec fn is_laid_out(spots: [Spot], places: Map<Text, Place>) -> Bool {
  every spot in spots {
    places.get(spot.object) is some(:at(holder)) and holder == spot.pedestal
  }
}
