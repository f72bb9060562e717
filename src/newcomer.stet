// Says when a newcomer, who has neither joined nor signed in, is disconnected. They may be a
// program that speaks another protocol, whose later lines mustn't run as commands. A player or a
// host is never disconnected for any of this.
//
// Before any line gets here, the listener hangs up on a connection that begins as HTTP, TLS or STUN
// does. A newcomer for whom there's no room is dealt with in src/turned_away.stet instead.
import server/listener
import ./refusal { Refusal }

// A newcomer who's silent is dropped after this long, or sooner if a full server needs their place.
pub const idle_timeout = 1m
pub const evict_when_full: listener.EvictionPolicy = :any_idle

const forgiven_typos = 2

// What can be wrong with a line. A request for the exit is never a mistake.
pub type Mistake = typo | web_request | too_long | refused(Refusal)

pub type Newcomer { typos: Int = 0 }

pub fn Newcomer.new() -> Newcomer { Newcomer {} }

// Returns false if the mistake costs them their connection.
pub fn Newcomer.forgive(edit self, mistake: Mistake) -> Bool {
  match mistake {
    :typo => {
      @typos += 1
      @typos <= forgiven_typos
    }
    :web_request | :too_long => false
    :refused(refusal) => refusal is not :wrong_token | :too_many_tries
  }
}
