// Reads rhythms of knocks.

// Reads a pattern such as "x.xx", in which x is a knock and a dot is a beat's rest. Returns the
// number of beats from each knock to the next.
pub fn parse_gaps(pattern: Str) -> List<Size>? {
  var gaps = List<Size>(), last_knock: Size? = none
  for beat, mark in pattern.bytes {
    if mark == '.' { continue }
    if mark != 'x' { return none }
    if last_knock is some(previous) { gaps.push(beat - previous) }
    last_knock = beat
  }

  if last_knock is none { none } else { gaps }
}

expect parse_gaps("x.xxx..x") == [2, 1, 1, 3]
expect parse_gaps("..x.") == []
expect parse_gaps("...") is none
expect parse_gaps("x-x") is none
