// Handles one connection: it reads commands, sends their replies, and passes on the room's notices.
import net
import shared_state
import tasks
import server/auth_throttle
import server/config
import server/listener
import ./checklist
import ./controller { Play }
import ./long_line { LongLine }
import ./newcomer { Mistake, Newcomer }
import ./outbox { Outbox, send_briefly }
import ./protocol { Command, HostCommand, max_line_size }
import ./refusal { Refusal }
import ./state { Shared, State, change, notice_added }
import ./tapping { Tapper }
import ./turned_away
import ./views

const line_too_long = "no: that line is too long\n"
const resend_interval = 20ms  // How often a client that has fallen behind is offered more.

pub const options: listener.Options = listener.Options {
  drain_timeout: 3s,
  request_read_timeout: 5m,
  on_end_timeout: turned_away.time_to_ask + 2s,
  idle_timeout: newcomer.idle_timeout,
  evict_when_full: newcomer.evict_when_full,
  files_per_connection: 0,
  memory_per_connection: outbox.max_reply_memory,
}

// However a player's connection ends, its Seat is dropped, and they leave the room.
unique type Seat { name: Text } cleanup leave(name)

type Role = newcomer(Newcomer) | player(Seat) | host

type Session {
  role: Role = :newcomer(Newcomer()),
  outbox: Outbox = Outbox(),
  next_miss: Int = 0,
  tapper: Tapper? = none,       // While this is set, an empty line is a knock.
  long_line: LongLine? = none,  // While this is set, input is the rest of that line.
}
  claim @outbox.audience != :hosts or @role is :host

pub fn handle_connection(edit connection: listener.Connection, host_tokens: config.Tokens) {
  var session = Session {}
  title = shared_state.read(Shared, state => copy state.controller.game.design.title)
  session.outbox.add("ok: welcome to {title}. Type: join NAME\n")
  session.converse(edit connection, host_tokens) catch reason {
    session.end(edit connection, may_be_reading: reason is :closed | :draining | :too_long)
    fail reason
  }

  session.end(edit connection, may_be_reading: true)
}

// A player leaves the room first, since the client may be slow to take the rest of its output.
fn Session.end(edit self, edit connection: listener.Connection, may_be_reading: Bool) {
  @finish_rhythm()
  notices_end = @outbox.notices_end()
  if @role is :player(_) { @role = :newcomer(Newcomer()) }
  if may_be_reading { @outbox.send_rest(edit connection, notices_end) }
}

fn Session.converse(edit self, edit connection: listener.Connection, host_tokens: config.Tokens) {
  // Every request for the exit that's read is carried out.
  claim after Session.wait_for_line returned some(line) {
    not protocol.asks_for_exit(line) or State.open_exit returned _
  }

  // These wait for a client that isn't reading, whose next line may ask for the exit.
  claim never uses listener.Connection.send
  claim never uses listener.Connection.send_while_reading

  // This waits for the end of a line, while nothing is answered or sent.
  claim never uses listener.Connection.skip_line

  loop {
    @outbox.send_some(connection.socket, is_command_waiting: connection.buffered().has('\n'))
    input = @wait_for_line(edit connection)
    now = Clock.monotonic()
    if @rhythm_deadline() is some(deadline) and deadline <= now { @finish_rhythm() }

    line = input else continue
    if line.trim().is_empty() {
      @tap(now)
      continue
    }

    @finish_rhythm()
    @tapper = none
    if @answer(line, connection.socket, host_tokens) is :hang_up { return }

    // Solvers stop to think. TCP keepalive drops a connection that's dead.
    if @role is not :newcomer(_) {
      connection.idle_timeout = forever
      connection.evict_when_full = :never
    }
  }
}

// Returns none if there's something to send first, a rhythm has ended or the line was too long.
fn Session.wait_for_line(edit self, edit connection: listener.Connection) -> List<u8>? {
  connection.mark_idle()
  input = @read_line(edit connection) catch reason {
    // A request for the exit counts even if its line is too long, or will never be finished.
    piece = copy connection.buffered().cut('\n').0
    connection.skip(piece.size)
    var unfinished = @long_line.take() else LongLine()
    answer = unfinished.add(piece, is_last: false)
    @long_line = unfinished
    if reason is not :too_long and answer != :open_exit { fail reason }
    return @answer_long_line(try answer)
  }

  line = try input
  var finished = @long_line.take() else return line
  @answer_long_line(try finished.add(line, is_last: true))
}

// Returns the command that stands for the line, if any does.
fn Session.answer_long_line(edit self, answer: long_line.Answer) -> List<u8>? {
  if answer is :open_exit { return copy "exit".bytes }
  if not @forgive(:too_long) { fail listener.EndReason.too_long }
  @outbox.add(line_too_long)
  none
}

fn Session.read_line(self, edit connection: listener.Connection) -> List<u8>? {
  timeout = @time_to_wait()
  if timeout is some(time) {
    _ = connection.wait_for_more_input_or(notice_added, time, () => @can_send_notices())
  }

  connection.read_line_or(
    max_line_size,
    notice_added,
    () => timeout is not none or @can_send_notices(),
  )
}

// How long until there's work to do, even if no line or notice arrives.
fn Session.time_to_wait(self) -> Duration? {
  if @outbox.is_behind { return resend_interval }
  (try @rhythm_deadline()) - Clock.monotonic()
}

fn Session.can_send_notices(self) -> Bool { not @outbox.is_behind and @outbox.has_notices() }

type Next = carry_on | hang_up

fn Session.answer(edit self, line: [u8], socket: net.Conn, host_tokens: config.Tokens) -> Next {
  claim if protocol.asks_for_exit(line) { State.open_exit returned _ }

  // This comes first, since a web request can read as a command, as `TURN /a HTTP/1.1` does.
  is_web_request = protocol.is_web_request(line) and not protocol.asks_for_exit(line)
  if is_web_request and not @forgive(:web_request) { return @dismiss() }

  command = protocol.parse(line) else {
    if not @forgive(:typo) { return @dismiss() }
    @outbox.add("no: that isn't a command. Type: help\n")
    return :carry_on
  }

  details = @respond(command, socket, host_tokens) catch refusal {
    @outbox.add("no: {refusal.explanation()}\n")
    return if @forgive(:refused(refusal)) { :carry_on } else { :hang_up }
  }

  @outbox.add(details.map(detail => "  {detail}\n").join("") + "ok\n")
  if command is :quit { :hang_up } else { :carry_on }
}

// Returns false if the mistake ends the connection.
fn Session.forgive(edit self, mistake: Mistake) -> Bool {
  if edit @role is :newcomer(client) { client.forgive(mistake) } else { true }
}

fn Session.dismiss(edit self) -> Next {
  @outbox.add("no: that isn't a command. Goodbye\n")
  :hang_up
}

// ## Last words

pub fn send_goodbye(socket: net.Conn, reason: listener.EndReason) {
  match reason {
    :full => turned_away.offer_the_exit(socket)
    :too_long => send_briefly(socket, line_too_long)
    :draining => send_briefly(socket, "* The controller is shutting down. The exit is open.\n")
    :idle | :stopped(_) | :closed | :aborted => {}
  }
}

// ## Commands

// Returns the lines of the reply that come before its "ok".
fn Session.respond(
  edit self,
  command: Command,
  socket: net.Conn,
  host_tokens: config.Tokens,
) -> List<Text> {
  claim if command is :open_exit { succeeds and State.open_exit returned _ }

  // Only a host gets to the host's controls and reports, and only a valid token makes a host.
  claim before Session.respond_to_host { old @role is :host }
  claim before State.give_hint(puzzle: puzzle) { puzzle is none or old @role is :host }
  claim if @role is :host and old @role is not :host {
    auth_throttle.verify_token_text returned :valid(_)
  }

  // An action goes to the room as it was given.
  claim if command is :play(action) and old @role is :player(seat) {
    State.play(player: seat.name, action: action) called
  }

  claim if command is :for_host(:override(action)) and old @role is :host {
    State.override(action: action) called
  }

  claim before State.give_hint { command is :hint | :for_host(:hint(_)) }
  claim before State.play(action: action) { command == :play(action) }
  claim before State.override(action: action) { command == :for_host(:override(action)) }

  match command {
    :join(name) => {
      @check_is_newcomer()
      first_notice = next_notice()
      change(state => state.join(name))
      @role = :player(Seat { name })
      @outbox.subscribe(:players, first_notice)
    }
    :sign_in(token) => {
      @check_is_newcomer()
      check_token(socket, token, host_tokens)
      @role = :host
      @outbox.subscribe(:hosts, next_notice())
    }
    :open_exit => {
      asker = @name() else "someone"
      change(state => state.open_exit(asker))
      return ["The exit is open."]
    }
    :help => {
      own_commands = match @role {
        :newcomer(_) => protocol.newcomer_help
        :player(_) => protocol.player_help
        :host => protocol.host_help
      }

      return own_commands + protocol.general_help
    }
    :quit => {}
    :say(message) => {
      speaker = @name() else fail Refusal.not_joined
      change(state => state.say(speaker, message))
    }
    :look => return @view(state => views.look(state.controller, state.players))
    :examine(thing) => return @view(state => views.examine(state.controller, thing))
    :time => {
      now = Clock.monotonic()
      return @view(state => [state.time(now)])
    }
    :hint => {
      if @role is :newcomer(_) { fail Refusal.not_joined }
      change(state => state.give_hint(none))
    }
    :hints => return @view(state => state.hints_so_far())
    :play(action) => @play(action)
    :start_tapping(sensor) => {
      if @role is not :player(_) { fail Refusal.not_player }
      shared_state.read(Shared, state => state.controller.check_can_knock(sensor))
      @tapper = Tapper(sensor)
      return ["Press Enter for each knock, and then pause for {tapping.pause}."]
    }
    :for_host(request) => {
      if @role is not :host { fail Refusal.not_host }
      return @respond_to_host(request)
    }
  }

  []
}

fn Session.respond_to_host(edit self, request: HostCommand) -> List<Text> {
  match request {
    :override(action) => {
      now = Clock.monotonic()
      change(state => state.override(action, now))
    }
    :misses(from_start) => {
      first = if from_start { 0 } else { @next_miss }
      (lines, next) = shared_state.read(Shared, state => state.misses_from(first))
      @next_miss = next
      return lines
    }
    :hint(puzzle) => change(state => state.give_hint(puzzle))
    :report(game) => {
      now = Clock.monotonic()
      return @view(state => state.report(game, now))
    }
    :summary => return @view(state => state.summary())
    :checklist => return @view(state => checklist.steps(state.controller).map(protocol.format))
    :status => return @view(state => views.status(state.controller, state.players))
  }

  []
}

fn Session.play(self, action: Play) {
  :player(seat) = @role else fail Refusal.not_player
  now = Clock.monotonic()
  change(state => state.play(seat.name, action, now))
}

fn Session.view(
  self,
  describe: pure fn(State) -> List<Text> fails Refusal uses nothing,
) -> List<Text> {
  if @role is :newcomer(_) { fail Refusal.not_joined }
  shared_state.read(Shared, state => describe(state))
}

fn Session.name(self) -> Text? {
  match @role {
    :newcomer(_) => none
    :player(seat) => seat.name
    :host => "the host"
  }
}

fn Session.check_is_newcomer(self) {
  if @role is not :newcomer(_) { fail Refusal.already_joined }
}

fn check_token(socket: net.Conn, token: Str, host_tokens: config.Tokens) {
  match auth_throttle.verify_token_text(socket, token, host_tokens) {
    :valid(_) => {}
    :invalid => fail Refusal.wrong_token
    :try_later => fail Refusal.too_many_tries
  }
}

fn next_notice() -> Int { shared_state.read(Shared, state => state.notices.end()) }

fn leave(name: Str) { change(state => state.leave(name)) }

// ## Tapping

fn Session.tap(edit self, now: MonotonicTime) {
  so_far = @tapper else return
  era = shared_state.read(Shared, state => state.controller.sensing_era(so_far.sensor))
  if era != so_far.era { @finish_rhythm() }

  edit tapper = @tapper else return
  if not tapper.has_begun() {
    tapper.begin(era, shared_state.read(Shared, state => state.controller.game.unfired()))
  }

  tapper.tap(now)
}

fn Session.rhythm_deadline(self) -> MonotonicTime? { (try @tapper).deadline() }

// No command is waiting for a reply, so a refusal is sent as a notice.
fn Session.finish_rhythm(edit self) {
  edit tapper = @tapper else return
  knock = tapper.finish() else return
  :player(seat) = @role else panic("only a player taps")
  now = Clock.monotonic()
  change(state => {
    state.controller.check_still_sensing(tapper.sensor, tapper.era)
    state.play(seat.name, knock, now)
  }) catch refusal {
    @outbox.add("* Your knocks are lost: {refusal.explanation()}.\n")
  }
}
