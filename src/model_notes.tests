// A plain model of one game's clock, hints and report, as a host would keep them on paper.
import ./model { Model, Step }

// A time in which nothing happened and the clock ran.
data Lull { length: Duration, available: List<Text> }

pub type ModelNotes {
  number: Int,
  ending: Text? = none,
  lulls: List<Lull> = [],
  firings: Map<Text, Text> = Map(),
  hinted: List<Text> = [],        // The puzzle of each hint before the ending.
  missed: List<Text> = [],        // Likewise for each near miss.
  missed_later: List<Text> = [],  // Those after the ending.
  pub readonly hints: List<Text> = [],
}

pub fn ModelNotes.new(number: Int) -> ModelNotes { ModelNotes { number } }

pub fn ModelNotes.wait(edit self, room: Model, length: Duration) {
  if @ending is none and room.has_power {
    @lulls.push(Lull { length, available: room.available() })
  }
}

fn ModelNotes.clock(self) -> Int { @lulls.sum(lull => lull.length.ms()) }

fn shown(ms: Int) -> Text { "{ms / 60_000}:{ms / 10_000 % 6}{ms / 1_000 % 10}" }

pub fn ModelNotes.is_time_up(self, room: Model) -> Bool {
  room.design.time_limit is some(limit) and @clock() >= limit.ms()
}

// Returns the hint that it brings, if any. `room` is as the step left it.
pub fn ModelNotes.note_miss(edit self, room: Model, puzzle: Text) -> Text? {
  if @ending is none { @missed.push(puzzle) } else { @missed_later.push(puzzle) }
  count = (@missed + @missed_later).count(each => each == puzzle)
  interval = try room.design.puzzles[puzzle].hint_every
  if count % interval == 0 { @give_hint(room, puzzle) } else { none }
}

// `room` is as the step left it. Its near misses are noted first.
pub fn ModelNotes.note_step(edit self, room: Model, step: Step) {
  if @ending is not none { return }
  for name in room.fired {
    how = if is_done_by_host(room, step, name) { "bypassed" } else { "solved" }
    if not @firings.has(name) { @firings[name] = "{how} at {shown(@clock())}" }
    if room.design.things["exit"].opener == name {
      @ending = if @is_time_up(room) { "escaped late" } else { "escaped" }
    }
  }

  if step is :override(:reset) { @ending = "abandoned" }
}

fn is_done_by_host(room: Model, step: Step, name: Text) -> Bool {
  :override(:move(object, _)) = step else return step == :override(:bypass(name))
  room.design.puzzles[name].solution is :placement(spots)
    and spots.any(spot => spot.object == object)
}

// Returns the hint that's given, if any is. No two of the room's may have the same text.
pub fn ModelNotes.give_hint(edit self, room: Model, wanted: Text?) -> Text? {
  for name in room.available() {
    text = room.design.puzzles[name].hints.first_where(hint => not @hints.has(hint)) else continue
    if wanted is some(other) and other != name { continue }
    @hints.push(text)
    if @ending is none { @hinted.push(name) }
    return text
  }

  none
}

pub fn ModelNotes.report(self, room: Model, players: Int) -> List<Text> {
  heading = "game {@number}: {@ending else "running"} at {shown(@clock())}, players {players}"
  [heading] + room.design.puzzles.keys().map(name => {
    available = @lulls.sum(lull => if lull.available.has(name) { lull.length.ms() } else { 0 })
    "{name}: {@firings.get(name) else "unfired"}, available {shown(available)}, "
      + "hints {@hinted.count(each => each == name)}, "
      + "near misses {@missed.count(each => each == name)}"
  })
}
