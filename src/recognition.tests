const gull = Rhythm { sensor: "shutter", gaps: [2, 1, 1, 2], tolerance: 20 }

expect judge_knocks(gull, [2, 1, 1, 2]) == :right
expect judge_knocks(gull, [640, 280, 330, 590]) == :right
expect judge_knocks(gull, [1, 1, 1, 1]) == :near("the right number of knocks, but out of time")
expect judge_knocks(gull, [0, 0, 0, 0]) is :near(_)
expect judge_knocks(gull, [2, 1, 1]) == :near("knock 5 was missing")
expect judge_knocks(gull, [2, 2, 2]) == :near("knock 3 was missing")
expect judge_knocks(gull, [5, 2, 1, 1, 2]) == :near("knock 1 was one too many")
expect judge_knocks(gull, [2, 1, 1, 1, 1]) == :near("knock 5 was one too many")
expect judge_knocks(gull, [1, 5, 1]) == :wrong
expect judge_knocks(gull, []) == :wrong

test "a gap may be off by exactly the tolerance, either way" {
  expect judge_knocks(gull, [200, 120, 80, 200]) == :right
  expect judge_knocks(gull, [199, 121, 80, 200]) is :near(_)
  expect judge_knocks(gull, [201, 120, 79, 200]) is :near(_)
}

type Gap = Int where 1 <= it <= 255

test "tempo never changes a verdict" (
  pattern: List<Gap>,
  played: List<Gap>,
  tempo: Gap,
  tolerance: room.Tolerance,
) {
  rhythm = Rhythm { sensor: "", gaps: [1, 2] + pattern.map(gap => Size(gap)), tolerance }
  expect judge_knocks(rhythm, rhythm.gaps.map(gap => Size(gap * tempo))) == :right
  expect judge_knocks(rhythm, played.map(gap => Size(gap * tempo)))
    == judge_knocks(rhythm, played.map(gap => Size(gap)))
}

// Each character is a position of one dial.
fn judge_digits(sequence: Str, turns: Str) -> Verdict {
  judge_turns(
    sequence.char_list().map(digit => Turn { dial: "safe", position: "{digit}" }),
    turns.char_list().map(digit => Turn { dial: "safe", position: "{digit}" }),
  )
}

expect judge_digits("112", "112") == :right
expect judge_digits("112", "91112") == :right
expect judge_digits("112", "11") == :wrong
expect judge_digits("112", "1129") == :wrong
expect judge_digits("112", "132") == :near("turn 2 was safe 3, not safe 1")

expect judge_digits("112", "211")
  == :near("the right turns in the wrong order: safe 2, safe 1, safe 1")

expect judge_digits("12", "13") == :wrong

// Each argument is a pedestal, or "" for the floor.
fn judge_toys(ball: Str, cube: Str, decoy: Str) -> Verdict {
  places = Map.of(
    [("ball", ball), ("cube", cube), ("decoy", decoy)],
    ((toy, at)) => (copy toy, if at == "" { Place.floor } else { Place.at(at) }),
  )
  judge_placement(
    [Spot { pedestal: "a", object: "ball" }, Spot { pedestal: "b", object: "cube" }],
    places,
  )
}

expect judge_toys("a", "b", "") == :right
expect judge_toys("b", "a", "") == :near("the right objects on the wrong pedestals")
expect judge_toys("a", "", "b") == :near("the b has the decoy, not the cube")
expect judge_toys("a", "", "") == :wrong
expect judge_toys("b", "", "a") == :wrong
