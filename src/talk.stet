// Handles one connection: it reads commands, sends their replies, and passes on the room's notices.
import net
import shared_state
import tasks
import server/auth_throttle
import server/config
import server/listener
import ./checklist
import ./protocol { Command, HostCommand }
import ./refusal { Refusal }
import ./state { Shared, State }
import ./views

const max_line_size = 1_024
const notice_added = tasks.Notify.new()

pub const options: listener.Options = listener.Options {
  shutdown_timeout: 4s,
  request_read_timeout: 5m,
  files_per_connection: 0,
}

// However a player's connection ends, its Seat is dropped, and they leave the room.
unique type Seat { name: Text } cleanup leave(name)

type Role = visitor | player(Seat) | host

type Session { role: Role = :visitor, next_notice: Int = 0, next_miss: Int = 0 }

pub fn handle_connection(edit connection: listener.Connection, host_tokens: config.Tokens) {
  var session = Session {}
  title = shared_state.read(Shared, state => copy state.controller.game.design.title)
  connection.send("ok welcome to {title}. Type: join NAME\n")
  loop {
    session.send_notices(edit connection)
    connection.mark_idle()
    line = connection.read_line_or(max_line_size, notice_added, () => session.has_notices())
      else continue
    if line.trim().is_empty() { continue }

    command = protocol.parse(line) else {
      connection.send("no: that isn't a command\n")

      // A visitor may be speaking another protocol, so its later lines mustn't run as commands.
      if session.role is :visitor { return }
      continue
    }

    details = session.respond(command, connection.socket, host_tokens) catch refusal {
      session.send_notices(edit connection)
      connection.send("no: {refusal.explanation()}\n")
      if refusal is :wrong_token | :too_many_tries { return }
      continue
    }

    session.send_notices(edit connection)
    for detail in details { connection.send("  {detail}\n") }
    connection.send("ok\n")
    if command is :quit { return }

    // Solvers stop to think. TCP keepalive drops a connection that's dead.
    if session.role is not :visitor { connection.idle_timeout = forever }
  }
}

pub fn send_goodbye(socket: net.Conn, reason: listener.EndReason) {
  match reason {
    :full => _ = Net.write(socket, "no: the server is full\n")
    :too_long => _ = Net.write(socket, "no: that line is too long\n")
    :draining => _ = Net.write(socket, "* The controller is shutting down. The exit is open.\n")
    :idle | :stopped(_) | :closed | :aborted => {}
  }
}

// ## Commands

// Returns the lines of the reply that come before its "ok".
fn Session.respond(
  edit self,
  command: Command,
  socket: net.Conn,
  host_tokens: config.Tokens,
) -> List<Text> {
  match command {
    :join(name) => {
      @prepare_to_enter()
      change(state => state.join(name))
      @role = :player(Seat { name })
    }
    :sign_in(token) => {
      @prepare_to_enter()
      check_token(socket, token, host_tokens)
      @role = :host
    }
    :open_exit => {
      asker = @name() else "someone"
      change(state => state.open_exit(asker))
      return ["The exit is open."]
    }
    :quit => {}
    :say(message) => {
      speaker = @name() else fail Refusal.not_joined
      change(state => state.say(speaker, message))
    }
    :look => return @view(state => views.look(state.controller, state.players))
    :examine(thing) => return @view(state => views.examine(state.controller, thing))
    :play(action) => {
      :player(seat) = @role else fail Refusal.not_player
      now = Clock.monotonic()
      change(state => state.play(seat.name, action, now))
    }
    :for_host(request) => {
      if @role is not :host { fail Refusal.not_host }
      return @respond_to_host(request)
    }
  }

  []
}

fn Session.respond_to_host(edit self, request: HostCommand) -> List<Text> {
  match request {
    :override(action) => {
      now = Clock.monotonic()
      change(state => state.override(action, now))
    }
    :misses(from_start) => {
      first = if from_start { 0 } else { @next_miss }
      (lines, next) = shared_state.read(Shared, state => state.misses_from(first))
      @next_miss = next
      return lines
    }
    :checklist => return @view(state => checklist.steps(state.controller).map(protocol.format))
    :status => return @view(state => views.status(state.controller, state.players))
  }

  []
}

fn Session.view(
  self,
  describe: pure fn(State) -> List<Text> fails Refusal uses nothing,
) -> List<Text> {
  if @role is :visitor { fail Refusal.not_joined }
  shared_state.read(Shared, state => describe(state))
}

fn Session.name(self) -> Text? {
  match @role {
    :visitor => none
    :player(seat) => seat.name
    :host => "the host"
  }
}

fn Session.prepare_to_enter(edit self) {
  if @role is not :visitor { fail Refusal.already_joined }
  @next_notice = shared_state.read(Shared, state => state.notices.end())
}

fn check_token(socket: net.Conn, token: Str, host_tokens: config.Tokens) {
  match auth_throttle.verify_token_text(socket, token, host_tokens) {
    :valid(_) => {}
    :invalid => fail Refusal.wrong_token
    :try_later => fail Refusal.too_many_tries
  }
}

fn leave(name: Str) { change(state => state.leave(name)) }

fn change<E>(apply: pure fn(edit State) fails E uses nothing) {
  shared_state.change(Shared, (state, tx) => {
    apply(edit state)
    tx.wake_all(notice_added)
  })
}

// ## Notices

const fell_behind: Text = "* You fell behind, and missed some of what happened.\n"

fn Session.has_notices(self) -> Bool {
  @role is not :visitor and shared_state.read(Shared, state => state.notices.end()) > @next_notice
}

// Stops at the notices that exist now, so that a busy room can't keep a command from being read.
fn Session.send_notices(edit self, edit connection: listener.Connection) {
  if @role is :visitor { return }
  end = shared_state.read(Shared, state => state.notices.end())
  is_host = @role is :host
  while @next_notice < end {
    (text, next) = shared_state.read(Shared, state => {
      notice = state.notices.get(@next_notice) else return (fell_behind, state.notices.first)
      (if is_host { notice.for_hosts } else { notice.for_players }, @next_notice + 1)
    })

    @next_notice = next
    connection.send(text)
  }
}
