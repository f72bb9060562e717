// Why a command wasn't carried out. A refused command changes nothing.
import ./progress { Progress }

pub type Refusal =
  | bad_name
  | name_taken(Text)
  | room_full
  | not_joined
  | already_joined
  | wrong_token
  | too_many_tries
  | not_host
  | no_such(kind: Text, name: Text)
  | not_player
  | not_in_sight(thing: Text)
  | held_by(player: Text, object: Text)
  | not_running
  | already_running
  | not_reset
  | no_power
  | interrupted
  | locked(latch: Text)
  | occupied(pedestal: Text, object: Text)
  | no_position(dial: Text, positions: List<Text>)
  | shared_prop(prop: Text, puzzles: List<Text>)
  | already_fired(puzzle: Text)
  | needed_to_open(latch: Text, things: List<Text>)
  | still_needed(latch: Text, thing: Text, puzzle: Text)
  | already_won
  | no_hint
  | no_hint_left(puzzle: Text)
  | unavailable(puzzle: Text, progress: Progress)
  | no_report

pub fn Refusal.explanation(self) -> Text {
  match self {
    :bad_name => "a name has 1 to 32 letters, digits and hyphens, and can't be host"
    :name_taken(name) => "{name} is already here"
    :room_full => "the room is full"
    :not_joined => "join first, with: join NAME"
    :already_joined => "you're already in"
    :wrong_token => "that isn't a host's token"
    :too_many_tries => "there have been too many wrong tokens, so try later"
    :not_host => "only a host can do that"
    :no_such(kind, name) => "there's no {kind} called {name}"
    :not_player => "only a player who has joined can do that"
    :not_in_sight(thing) => "you can't see any {thing}"
    :held_by(player, object) => "{player} has the {object}"
    :not_running => "the game hasn't started"
    :already_running => "a game is already running"
    :not_reset => "the room isn't ready. Type: checklist"
    :no_power => "the power is off"
    :interrupted => "the room changed while you were knocking"
    :locked(latch) => "the {latch} is locked"
    :occupied(pedestal, object) => "the {object} is already on the {pedestal}"
    :no_position(dial, positions) => "the {dial} turns only to: {positions.join(", ")}"
    :shared_prop(prop, puzzles) =>
      "the {prop} has several puzzles, so name one of: {puzzles.join(", ")}"
    :already_fired(puzzle) => "{puzzle} has already fired in this game"
    :needed_to_open(latch, things) =>
      "the {latch} holds what's needed to open it: {things.join(", ")}"
    :still_needed(latch, thing, puzzle) => {
      "the {latch} won't open again in this game, and {puzzle} still needs the {thing}"
    }
    :already_won => "the players have won, so the exit stays open"
    :no_hint => "there's no hint to give now"
    :no_hint_left(puzzle) => "{puzzle} has no hint left"
    :unavailable(puzzle, progress) => "{puzzle} isn't available: {progress.explanation()}"
    :no_report => "no such game is kept"
  }
}
