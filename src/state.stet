// The state that all connections share. A change runs on a draft, so if it's refused or it panics,
// the state stays as it was.
import shared_state { SharedState, Visitor }
import ./game { Game }
import ./journal { Journal }
import ./protocol
import ./refusal { Refusal }

pub const max_players = 100

pub shared port Shared = SharedState<State>

pub type State {
  pub readonly game: Game,
  pub readonly players: List<Text> = [],
  pub readonly notices: Journal<Text> = Journal(),
}

fn State.visit_tables(edit self, edit visitor: Visitor) { @notices.visit(edit visitor) }

pub fn new(take game: Game) -> SharedState<State> {
  shared_state.new(State { game }, State.visit_tables)
}

pub fn State.join(edit self, name: Str) {
  if not protocol.is_name(name) or name == "host" { fail Refusal.bad_name }
  if @players.has(name) { fail Refusal.name_taken(name) }
  if @players.size >= max_players { fail Refusal.room_full }
  @players.push(name)
  @announce("{name} comes in.")
}

pub fn State.leave(edit self, name: Str) {
  @players.retain(player => player != name)
  @announce("{name} leaves.")
}

pub fn State.say(edit self, speaker: Str, message: Str) { @announce("{speaker} says: {message}") }

fn State.announce(edit self, line: Str) { @notices.add("* {line}\n") }
