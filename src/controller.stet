// Carries out what the players and the host do to the props.
import ./game { Game }
import ./room { Place }

pub type Override =
  | start
  | reset
  | power(is_on: Bool)
  | unlock(latch: Text)
  | lock(latch: Text)
  | move(object: Text, to: Place)

pub type Controller { pub readonly game: Game }

pub fn Controller.new(take game: Game) -> Controller { Controller { game } }

pub fn Controller.open_exit(edit self) { @game.open_exit() }

pub fn Controller.override(edit self, action: Override) {
  match action {
    :start => @game.start()
    :reset => @game.reset()
    :power(is_on) => @game.set_power(is_on)
    :unlock(latch) => @game.unlock(latch)
    :lock(latch) => @game.lock(latch)
    :move(object, to) => @game.move(object, to)
  }
}
