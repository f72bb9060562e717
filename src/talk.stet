// Handles one connection: it reads commands, sends their replies, and passes on the room's notices.
import net
import shared_state
import tasks
import server/listener
import ./protocol { Command }
import ./refusal { Refusal }
import ./state { Shared, State }

const max_line_size = 1_024
const notice_added = tasks.Notify.new()

pub const options: listener.Options = listener.Options {
  shutdown_timeout: 4s,
  request_read_timeout: 5m,
  files_per_connection: 0,
}

// However a player's connection ends, its Seat is dropped, and they leave the room.
unique type Seat { name: Text } cleanup leave(name)

type Role = visitor | player(Seat)

type Session { role: Role = :visitor, next_notice: Int = 0 }

pub fn handle_connection(edit connection: listener.Connection) {
  var session = Session {}
  title = shared_state.read(Shared, state => copy state.game.design.title)
  connection.send("ok welcome to {title}. Type: join NAME\n")
  loop {
    session.send_notices(edit connection)
    connection.mark_idle()
    line = connection.read_line_or(max_line_size, notice_added, () => session.has_notices())
      else continue
    if line.trim().is_empty() { continue }

    command = protocol.parse(line) else {
      connection.send("no that isn't a command\n")

      // A visitor may be speaking another protocol, so its later lines mustn't run as commands.
      if session.role is :visitor { return }
      continue
    }

    reply = session.respond(command) catch refusal { "no {refusal.explanation()}\n" }
    session.send_notices(edit connection)
    connection.send(reply)
    if command is :quit { return }

    // Solvers stop to think. TCP keepalive drops a connection that's dead.
    if session.role is not :visitor { connection.idle_timeout = forever }
  }
}

pub fn send_goodbye(socket: net.Conn, reason: listener.EndReason) {
  match reason {
    :full => _ = Net.write(socket, "no the server is full\n")
    :too_long => _ = Net.write(socket, "no that line is too long\n")
    :draining | :idle | :stopped(_) | :closed | :aborted => {}
  }
}

fn Session.respond(edit self, command: Command) -> Text {
  match command {
    :join(name) => {
      if @role is not :visitor { fail Refusal.already_joined }
      @next_notice = shared_state.read(Shared, state => state.notices.end())
      change(state => state.join(name))
      @role = :player(Seat { name })
    }
    :say(message) => {
      :player(seat) = @role else fail Refusal.not_joined
      change(state => state.say(seat.name, message))
    }
    :quit => {}
  }

  "ok\n"
}

fn leave(name: Str) { change(state => state.leave(name)) }

fn change<E>(apply: pure fn(edit State) fails E uses nothing) {
  shared_state.change(Shared, (state, tx) => {
    apply(edit state)
    tx.wake_all(notice_added)
  })
}

// ## Notices

fn Session.has_notices(self) -> Bool {
  @role is not :visitor and shared_state.read(Shared, state => state.notices.end()) > @next_notice
}

// Stops at the notices that exist now, so that a busy room can't keep a command from being read.
fn Session.send_notices(edit self, edit connection: listener.Connection) {
  if @role is :visitor { return }
  end = shared_state.read(Shared, state => state.notices.end())
  while @next_notice < end {
    (text, next) = shared_state.read(Shared, state => {
      if state.notices.get(@next_notice) is some(notice) { return (copy notice, @next_notice + 1) }
      ("* You fell behind, and missed some of what happened.\n", state.notices.first)
    })

    @next_notice = next
    connection.send(text)
  }
}
