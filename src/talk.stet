// Handles one connection: it reads commands, sends their replies, and passes on the room's notices.
import net
import shared_state
import tasks
import server/auth_throttle
import server/config
import server/listener
import ./checklist
import ./controller { Play }
import ./protocol { Command, HostCommand }
import ./refusal { Refusal }
import ./state { Shared, State }
import ./tapping { Tapper }
import ./views

const max_line_size = 1_024
const line_too_long = "no: that line is too long\n"
const notice_added = tasks.Notify.new()

pub const options: listener.Options = listener.Options {
  shutdown_timeout: 4s,
  request_read_timeout: 5m,
  files_per_connection: 0,
}

// However a player's connection ends, its Seat is dropped, and they leave the room.
unique type Seat { name: Text } cleanup leave(name)

type Role = visitor | player(Seat) | host

type Session {
  role: Role = :visitor,
  next_notice: Int = 0,
  next_miss: Int = 0,
  tapper: Tapper? = none,  // While this is set, an empty line is a knock.
}

pub fn handle_connection(edit connection: listener.Connection, host_tokens: config.Tokens) {
  var session = Session {}
  title = shared_state.read(Shared, state => copy state.controller.game.design.title)
  connection.send("ok: welcome to {title}. Type: join NAME\n")
  loop {
    session.send_notices(edit connection)
    input = session.wait_for_line(edit connection)
    now = Clock.monotonic()
    if session.rhythm_deadline() is some(deadline) and deadline <= now {
      session.finish_rhythm(edit connection)
    }

    line = input else continue
    if line.trim().is_empty() {
      if edit session.tapper is some(tapper) { tapper.tap(now) }
      continue
    }

    session.finish_rhythm(edit connection)
    session.tapper = none
    if session.answer(edit connection, line, host_tokens) is :hang_up { return }

    // Solvers stop to think. TCP keepalive drops a connection that's dead.
    if session.role is not :visitor { connection.idle_timeout = forever }
  }
}

// Returns none if there's a notice to send first, a rhythm has ended or the line was too long.
fn Session.wait_for_line(self, edit connection: listener.Connection) -> List<u8>? {
  connection.mark_idle()
  if @rhythm_deadline() is some(deadline) {
    timeout = deadline - Clock.monotonic()
    if connection.wait_for_input_or(notice_added, timeout, () => @has_notices()) is not :input {
      return none
    }
  }

  connection.read_line_or(max_line_size, notice_added, () => @has_notices()) catch :too_long {
    if @role is :visitor { fail listener.EndReason.too_long }
    connection.skip_line()
    connection.send(line_too_long)
    none
  }
}

type Next = carry_on | hang_up

// The notices go before the reply, since they may be what explains it.
fn Session.answer(
  edit self,
  edit connection: listener.Connection,
  line: [u8],
  host_tokens: config.Tokens,
) -> Next {
  command = protocol.parse(line) else {
    connection.send("no: that isn't a command. Type: help\n")

    // A visitor may be speaking another protocol, so its later lines mustn't run as commands.
    return if @role is :visitor { :hang_up } else { :carry_on }
  }

  details = @respond(command, connection.socket, host_tokens) catch refusal {
    @send_notices(edit connection)
    connection.send("no: {refusal.explanation()}\n")
    return if refusal is :wrong_token | :too_many_tries { :hang_up } else { :carry_on }
  }

  @send_notices(edit connection)
  for detail in details { connection.send("  {detail}\n") }
  connection.send("ok\n")
  if command is :quit { :hang_up } else { :carry_on }
}

pub fn send_goodbye(socket: net.Conn, reason: listener.EndReason) {
  match reason {
    :full => _ = Net.write(socket, "no: the server is full\n")
    :too_long => _ = Net.write(socket, line_too_long)
    :draining => _ = Net.write(socket, "* The controller is shutting down. The exit is open.\n")
    :idle | :stopped(_) | :closed | :aborted => {}
  }
}

// ## Commands

// Returns the lines of the reply that come before its "ok".
fn Session.respond(
  edit self,
  command: Command,
  socket: net.Conn,
  host_tokens: config.Tokens,
) -> List<Text> {
  match command {
    :join(name) => {
      @prepare_to_enter()
      change(state => state.join(name))
      @role = :player(Seat { name })
    }
    :sign_in(token) => {
      @prepare_to_enter()
      check_token(socket, token, host_tokens)
      @role = :host
    }
    :open_exit => {
      asker = @name() else "someone"
      change(state => state.open_exit(asker))
      return ["The exit is open."]
    }
    :help => {
      own_commands = match @role {
        :visitor => protocol.visitor_help
        :player(_) => protocol.player_help
        :host => protocol.host_help
      }

      return own_commands + protocol.general_help
    }
    :quit => {}
    :say(message) => {
      speaker = @name() else fail Refusal.not_joined
      change(state => state.say(speaker, message))
    }
    :look => return @view(state => views.look(state.controller, state.players))
    :examine(thing) => return @view(state => views.examine(state.controller, thing))
    :play(action) => @play(action)
    :start_tapping(sensor) => {
      if @role is not :player(_) { fail Refusal.not_player }
      shared_state.read(Shared, state => state.controller.check_can_knock(sensor))
      @tapper = Tapper(sensor)
      return ["Press Enter for each knock, and then pause for {tapping.pause}."]
    }
    :for_host(request) => {
      if @role is not :host { fail Refusal.not_host }
      return @respond_to_host(request)
    }
  }

  []
}

fn Session.respond_to_host(edit self, request: HostCommand) -> List<Text> {
  match request {
    :override(action) => {
      now = Clock.monotonic()
      change(state => state.override(action, now))
    }
    :misses(from_start) => {
      first = if from_start { 0 } else { @next_miss }
      (lines, next) = shared_state.read(Shared, state => state.misses_from(first))
      @next_miss = next
      return lines
    }
    :checklist => return @view(state => checklist.steps(state.controller).map(protocol.format))
    :status => return @view(state => views.status(state.controller, state.players))
  }

  []
}

fn Session.play(self, action: Play) {
  :player(seat) = @role else fail Refusal.not_player
  now = Clock.monotonic()
  change(state => state.play(seat.name, action, now))
}

fn Session.view(
  self,
  describe: pure fn(State) -> List<Text> fails Refusal uses nothing,
) -> List<Text> {
  if @role is :visitor { fail Refusal.not_joined }
  shared_state.read(Shared, state => describe(state))
}

fn Session.name(self) -> Text? {
  match @role {
    :visitor => none
    :player(seat) => seat.name
    :host => "the host"
  }
}

fn Session.prepare_to_enter(edit self) {
  if @role is not :visitor { fail Refusal.already_joined }
  @next_notice = shared_state.read(Shared, state => state.notices.end())
}

fn check_token(socket: net.Conn, token: Str, host_tokens: config.Tokens) {
  match auth_throttle.verify_token_text(socket, token, host_tokens) {
    :valid(_) => {}
    :invalid => fail Refusal.wrong_token
    :try_later => fail Refusal.too_many_tries
  }
}

fn leave(name: Str) { change(state => state.leave(name)) }

fn change<E>(apply: pure fn(edit State) fails E uses nothing) {
  shared_state.change(Shared, (state, tx) => {
    apply(edit state)
    tx.wake_all(notice_added)
  })
}

// ## Tapping

fn Session.rhythm_deadline(self) -> MonotonicTime? { (try @tapper).deadline() }

// No command is waiting for a reply, so a refusal is sent as a notice.
fn Session.finish_rhythm(edit self, edit connection: listener.Connection) {
  edit tapper = @tapper else return
  knock = tapper.finish() else return
  @play(knock) catch refusal {
    connection.send("* Your knocks are lost: {refusal.explanation()}.\n")
  }
}

// ## Notices

const fell_behind: Text = "* You fell behind, and missed some of what happened.\n"

fn Session.has_notices(self) -> Bool {
  @role is not :visitor and shared_state.read(Shared, state => state.notices.end()) > @next_notice
}

// Stops at the notices that exist now, so that a busy room can't keep a command from being read.
fn Session.send_notices(edit self, edit connection: listener.Connection) {
  if @role is :visitor { return }
  end = shared_state.read(Shared, state => state.notices.end())
  is_host = @role is :host
  while @next_notice < end {
    (text, next) = shared_state.read(Shared, state => {
      notice = state.notices.get(@next_notice) else return (fell_behind, state.notices.first)
      (if is_host { notice.for_hosts } else { notice.for_players }, @next_notice + 1)
    })

    @next_notice = next
    connection.send(text)
  }
}
