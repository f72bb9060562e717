// The state that all connections share. A change runs on a draft, so if it's refused or it panics,
// the state stays as it was.
import shared_state { SharedState, Visitor }
import tasks
import ./controller { Controller, Override, Play }
import ./game { Game }
import ./game_record { GameRecord }
import ./hints { Hints }
import ./journal { Journal }
import ./narration { Line, public }
import ./protocol
import ./refusal { Refusal }
import ./report
import ./room { exit }
import ./scorecard { Scorecard }
import ./stopwatch

pub const max_players = 100
const max_finished_games = 100

pub const notice_added = tasks.Notify.new()
pub const deadline_changed = tasks.Notify.new()

pub shared port Shared = SharedState<State>

// All that's said about one command, ready to send.
pub data Notice { for_hosts: Text = "", for_players: Text = "" }

pub type State {
  pub readonly controller: Controller,
  pub readonly players: List<Text> = [],
  pub readonly notices: Journal<Notice> = Journal(),
  miss_log: Journal<Text> = Journal(),  // The lines that `misses` shows.
  latest_game: GameRecord? = none,
  // Entry 0 is game 1.
  finished_games: Journal<Frozen<Scorecard>> = Journal(max_finished_games),
}
  // Only an override locks a latch or resets a puzzle.
  claim every method except [override] {
    every latch in @controller.game.layout.locked {
      (old @controller.game.layout.locked).has(latch)
    }
  }
  claim every method except [override] { @controller.keeps_fired(old @controller) }
  // Only requests and near misses add to the hints, and only an override forgets them.
  claim every method except [give_hint, play, override] { identical(@hints(), (old self).hints()) }
  // A finished game's scorecard stays as it is, until the next game's takes its place.
  claim every method except [override] { keeps_if_finished(old @latest_game, @latest_game) }

fn State.visit_tables(edit self, edit visitor: Visitor) {
  @notices.visit(edit visitor)
  @miss_log.visit(edit visitor)
  @finished_games.visit(edit visitor)
}

pub fn new(take game: Game) -> SharedState<State> {
  shared_state.new(State(game), State.visit_tables)
}

// Changes the shared state, and wakes the tasks that wait for its news.
pub fn change<E>(apply: pure fn(edit State) fails E uses nothing) {
  shared_state.change(Shared, (state, tx) => {
    deadline = state.deadline()
    apply(edit state)
    tx.wake_all(notice_added)
    if state.deadline() != deadline { tx.wake_all(deadline_changed) }
  })
}

pub fn State.new(take game: Game) -> State { State { controller: Controller(game) } }

pub fn State.join(edit self, name: Str) {
  if not protocol.is_name(name) or name == "host" { fail Refusal.bad_name }
  if @players.has(name) { fail Refusal.name_taken(name) }
  if @players.size >= max_players { fail Refusal.room_full }
  @players.push(name)
  if edit @latest_game is some(record) { record.scorecard.count_players(@players.size) }
  @announce([public("{name} comes in.")])
}

pub fn State.leave(edit self, name: Str) {
  // Nothing leaves the room in their hands.
  claim every _, place in @controller.game.layout.places { place != :held(name) }

  @players.retain(player => player != name)
  dropped = @controller.drop_all(name)
  @announce(narration.departure(@controller.game, name, dropped))
}

pub fn State.say(edit self, speaker: Str, message: Str) {
  @announce([public("{speaker} says: {message}")])
}

pub fn State.open_exit(edit self, asker: Str) {
  claim not @controller.game.layout.locked.has(exit)

  was_locked = @controller.game.is_locked(exit)
  @controller.open_exit()
  if was_locked { @announce([public("The exit opens, as {asker} asked.")]) }
}

pub fn State.play(edit self, player: Str, action: Play, now: MonotonicTime) {
  claim succeeds == ((old @controller).refusal(player, action) is none)
  claim if succeeds { @controller.has_fired_for(action, old @controller) }
  claim @hints().has_only_volunteered_since((old self).hints(), @controller)
  claim if @controller.has_fired_any_since(old @controller) {
    identical(@hints(), (old self).hints())
  }

  claim if @controller.has_moved_nothing(action, old @controller) {
    identical(@hints(), (old self).hints())
  }

  before = @controller.game
  misses = @controller.play(player, action)
  edit record = running(edit @latest_game)
  for miss in misses {
    record.scorecard.count_near_miss(miss.puzzle)
    @miss_log.add(narration.near_miss(miss, player, record.scorecard.clock.reading(now)))
  }

  brought = record.volunteer_hints(@controller, misses)
  @keep_score(now)
  after = @controller.game
  lines = [narration.play(after, player, action)] + narration.consequences(before, after)
  @announce(lines + brought.map(hint => narration.hint(after.design, hint)))
}

pub fn State.override(edit self, action: Override, now: MonotonicTime) {
  claim if fails { Controller.override(action: action) failed }
  claim if succeeds { @controller.has_fired_for_host(action, old @controller) }
  claim action is :reset or @controller.keeps_fired(old @controller)
  claim @controller.has_locked_only_for(action, old @controller)
  claim if action is :power(false) { succeeds and not @controller.game.layout.locked.has(exit) }
  claim (succeeds and action is :start) or identical(@hints(), (old self).hints())
  claim (succeeds and action is :start) or keeps_if_finished(old @latest_game, @latest_game)

  before = @controller.game
  @controller.override(action)
  if action is :start {
    card = Scorecard(@finished_games.end() + 1, before.design, @players.size)
    @latest_game = GameRecord(card, first_miss: @miss_log.end())
  }

  @keep_score(now)
  after = @controller.game
  @announce(narration.override(after, action) + narration.consequences(before, after))
}

// For a caller that knows that a game is running.
fn running(latest_game: GameRecord?) -> edit GameRecord {
  latest_game else panic("a running game has a record")
}

fn State.keep_score(edit self, now: MonotonicTime) {
  @call_time(now)  // The timer may be late, and this action may stop the clock.
  edit card = (@latest_game else return).scorecard
  if card.is_finished() { return }
  card.observe(@controller, now)
  if card.is_finished() { @finished_games.add(Frozen.of(card)) }
}

pub fn State.time(self, now: MonotonicTime) -> Text {
  @controller.game.check_running()
  card = running(@latest_game).scorecard
  time = stopwatch.format(card.clock.reading(now))
  if card.time_limit is some(limit) { "{time} of {stopwatch.format(limit)}" } else { time }
}

pub fn State.deadline(self) -> MonotonicTime? { (try @latest_game).scorecard.deadline() }

pub fn State.call_time(edit self, now: MonotonicTime) {
  edit record = @latest_game else return
  if record.scorecard.call_time(now) { @announce([public("Time is up.")]) }
}

pub fn State.give_hint(edit self, puzzle: Text?) {
  claim if succeeds {
    @hints().given.last() is some(hint)
      and @hints().given == (old self).hints().given + [hint]
      and @controller.is_available(hint.puzzle)
  }

  claim if fails {
    every name, _ in @controller.game.design.puzzles {
      if puzzle is none or puzzle == name { not @hints().can_give(@controller, name) }
    }
  }

  @controller.game.check_running()
  hint = running(edit @latest_game).give_hint(@controller, puzzle)
  @announce([narration.hint(@controller.game.design, hint)])
}

pub fn State.hints_so_far(self) -> List<Text> {
  @controller.game.check_running()
  running(@latest_game).hints.given.map(hint => hint.text(@controller.game.design))
}

// Reports on the game of that number, or else on the latest.
pub fn State.report(self, number: Int?, now: MonotonicTime) -> List<Text> {
  latest = (@latest_game else fail Refusal.no_report).scorecard
  wanted = number else latest.number
  if wanted == latest.number { return report.of_game(latest, now) }
  if wanted < 1 { fail Refusal.no_report }
  report.of_game(@finished_games.get(wanted - 1) else fail Refusal.no_report, now)
}

pub fn State.summary(self) -> List<Text> {
  report.summary(@controller.game.design, @finished_games.list())
}

// Returns the latest game's near misses from a number on, and the number to ask for next time.
pub fn State.misses_from(self, number: Int) -> (List<Text>, Int) {
  wanted = max(number, @latest_game?.first_miss else 0)
  first_kept = max(wanted, @miss_log.first)
  var lines = List<Text>()
  if first_kept > wanted {
    lines.push("({first_kept - wanted} earlier ones weren't kept)")
  }

  for each in first_kept..@miss_log.end() {
    lines.push(@miss_log.get(each) else panic("a journal has no gaps"))
  }

  (lines, @miss_log.end())
}

fn State.announce(edit self, lines: List<Line>) {
  var notice = Notice {}
  for line in lines {
    notice.for_hosts.add("* {line.for_hosts}\n")
    if line.for_players is some(text) { notice.for_players.add("* {text}\n") }
  }

  @notices.add(notice)
}

// ## Terms for claims

// Before the first game, none have been given.
spec fn State.hints(self) -> Hints {
  if @latest_game is some(record) { record.hints } else { Hints() }
}

spec fn keeps_if_finished(before: GameRecord?, after: GameRecord?) -> Bool {
  if before is some(was) and was.scorecard.outcome is not :running {
    after is some(record) and identical(record.scorecard, was.scorecard)
  } else {
    true
  }
}
