// Carries out what the players and the host do to the props.
import ./game { Game }
import ./refusal { Refusal }
import ./room { Place }

// What a player can do.
pub type Play = pick_up(object: Text) | put(object: Text, to: Place)

// What a host can do.
pub type Override =
  | start
  | reset
  | power(is_on: Bool)
  | unlock(latch: Text)
  | lock(latch: Text)
  | move(object: Text, to: Place)

pub type Controller { pub readonly game: Game }

pub fn Controller.new(take game: Game) -> Controller { Controller { game } }

pub fn Controller.open_exit(edit self) { @game.open_exit() }

// ## Players

pub fn Controller.play(edit self, player: Str, action: Play) {
  @game.check_running()
  match action {
    :pick_up(object) => @handle(player, object, :held(player))
    :put(object, to) => @handle(player, object, to)
  }
}

// Something that's locked away gets the same answer as something that doesn't exist.
pub fn Controller.check_in_sight(self, thing: Str) {
  if not @game.is_in_reach(thing) { fail Refusal.not_in_sight(thing) }
}

fn Controller.handle(edit self, player: Str, object: Str, to: Place) {
  @check_in_sight(object)
  if to is :at(holder) { @check_in_sight(holder) }
  if @game.layout.places[object] is :held(holder) and holder != player {
    fail Refusal.held_by(holder, object)
  }

  @game.move(object, to)
}

// Nobody carries an object out of the room. Returns those that the player had.
pub fn Controller.drop_all(edit self, player: Str) -> List<Text> {
  objects = @game.things_at(:held(player))
  for object in objects {
    @game.move(object, :floor) catch _ { panic("hands and the floor are always in reach") }
  }

  objects
}

// ## The host

pub fn Controller.override(edit self, action: Override) {
  match action {
    :start => @game.start()
    :reset => @game.reset()
    :power(is_on) => @game.set_power(is_on)
    :unlock(latch) => @game.unlock(latch)
    :lock(latch) => @game.lock(latch)
    :move(object, to) => @game.move(object, to)
  }
}
