// What one client has yet to be sent: its replies and the room's notices, in order. A connection
// can't read while it waits to write, and its next line may ask for the exit. So this never waits
// for a client that has fallen behind.
import net
import shared_state
import tasks
import server/listener
import ./state { Shared }

// How much memory a client's unread replies may take, before later ones are left out.
pub const max_reply_memory = 1 << 20

// How long a client has to take its output, before it counts as having fallen behind.
const patience = 250ms
const batch_size = 16 << 10
const fell_behind: Text = "* You fell behind, and missed some of what happened.\n"

pub type Audience = players | hosts

// It's sent after the notices whose numbers are below `notices_end`, since they may explain it.
data Reply { text: Text, notices_end: Int }

fn Reply.memory(self) -> Int { @text.size + 64 }

pub type Outbox {
  pub readonly audience: Audience? = none,  // A newcomer gets no notices.
  next_notice: Int = 0,
  replies: Deque<Reply> = Deque(),
  reply_memory: Int = 0,
  is_skipping_replies: Bool = false,
  batch: List<u8> = [],                  // The bytes that go next.
  pub readonly is_behind: Bool = false,  // The client didn't take all of the last write.
}

pub fn Outbox.new() -> Outbox { Outbox {} }

pub fn Outbox.subscribe(edit self, audience: Audience, first_notice: Int) {
  @audience = audience
  @next_notice = first_notice
}

pub fn Outbox.add(edit self, take text: Text) {
  is_full = @reply_memory >= max_reply_memory
  if is_full and @is_skipping_replies { return }
  @is_skipping_replies = is_full

  text.shrink_to_fit()  // Its size is what's counted.
  reply = Reply { text: if is_full { fell_behind } else { text }, notices_end: @notices_end() }
  @reply_memory += reply.memory()
  @replies.push_back(reply)
}

pub fn Outbox.has_notices(self) -> Bool { @notices_end() > @next_notice }

// Sends as much as the client will take. It stops at the notices that exist now, so that a busy
// room can't keep a command from being read. The replies to a burst of commands go in one write.
pub fn Outbox.send_some(edit self, socket: net.Conn, is_command_waiting: Bool) {
  end = @notices_end()
  deadline = Clock.monotonic() + if @is_behind { 0s } else { patience }
  while @fill_batch(end) {
    if is_command_waiting and @batch.size < batch_size { return }
    @batch.remove_range(0, write_until(deadline, socket, @batch))
    @is_behind = not @batch.is_empty()
    if @is_behind { return }
  }
}

// This waits for the client, so it's only for a connection that will read no more.
pub fn Outbox.send_rest(edit self, edit connection: listener.Connection, notices_end: Int) {
  while @fill_batch(notices_end) { connection.send(replace(edit @batch, [])) }
  connection.flush()
  connection.mark_idle()
}

// For a client that has no outbox, since its session is over or never began.
pub fn send_briefly(socket: net.Conn, text: Str) {
  _ = tasks.limit_waits(1s, () => Net.write(socket, text))
}

// Returns how many bytes are done with. If the client has gone, that's all of them, since the lines
// that it sent first still have to be read.
fn write_until(deadline: MonotonicTime, socket: net.Conn, bytes: [u8]) -> Int {
  :sent(count) = Net.write_some(socket, bytes) else return bytes.size
  time_left = deadline - Clock.monotonic()
  if count == bytes.size or time_left <= 0s { return count }
  count + tasks.limit_waits(time_left, () => net.write_counted(socket, bytes[count..], forever)).1
}

// Returns whether there's anything to send.
fn Outbox.fill_batch(edit self, notices_end: Int) -> Bool {
  while @batch.size < batch_size {
    text = (@take_reply() else @take_notice(notices_end)) else break
    @batch.extend(text)
  }

  not @batch.is_empty()
}

fn Outbox.take_reply(edit self) -> Text? {
  if (try @replies.first()).notices_end > @next_notice { return none }
  reply = try @replies.pop_front()
  @reply_memory -= reply.memory()
  reply.text
}

fn Outbox.take_notice(edit self, notices_end: Int) -> Text? {
  if @next_notice >= notices_end { return none }
  (text, next) = shared_state.read(Shared, state => {
    notice = state.notices.get(@next_notice) else return (fell_behind, state.notices.first)
    (if @audience == :hosts { notice.for_hosts } else { notice.for_players }, @next_notice + 1)
  })

  @next_notice = next
  text
}

pub fn Outbox.notices_end(self) -> Int {
  if @audience is none { 0 } else { shared_state.read(Shared, state => state.notices.end()) }
}
