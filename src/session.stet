// Handles one connection: it sends what's in the outbox, and runs each line that arrives.
import net
import rate_limit { Bucket }
import shared_state
import tasks
import server/listener
import ./command { Mistake }
import ./post { ClientId }
import ./silence { Silence, max_silence }
import ./state { Shared, line_rate }

const max_line_size = 512

pub const options: listener.Options = listener.Options {
  read_timeout: max_silence,
  shutdown_timeout: 4s,
  files_per_connection: 0,
  memory_per_connection: 1 << 20,  // a full outbox, and a share of a game
  limits: tasks.Limits { cpu: :per_slice(10s), memory: 16 << 20 },
}

// However the connection ends, even in a panic, this is dropped, and that runs the cleanup.
unique type Visit { client: ClientId } cleanup disconnect(client)

fn disconnect(client: ClientId) {
  shared_state.change(Shared, (state, tx) => state.disconnect(edit tx, client))
}

type Session {
  client: ClientId,
  allowance: Bucket,  // of lines
  silence: Silence,
  is_too_long: Bool = false,  // whether the start of the line that's arriving was thrown away
}

fn Session.new(client: ClientId, now: MonotonicTime) -> Session {
  Session { client, allowance: Bucket.full(line_rate, now), silence: Silence(now) }
}

pub fn handle_connection(edit connection: listener.Connection) {
  visit = Visit { client: shared_state.change(Shared, (state, tx) => state.connect(edit tx)) }
  var session = Session(visit.client, Clock.monotonic())
  while session.send_mail(edit connection) {
    if session.line_rate_delay() is some(delay) {
      if not pause(edit connection, delay) { return }
    } else {
      time_left = session.limit_silence(edit connection)
      line = session.next_line(edit connection, time_left) else continue
      session.handle_line(edit connection, line)
    }
  }
}

// Returns false if that was the client's last mail.
fn Session.send_mail(self, edit connection: listener.Connection) -> Bool {
  outbox = shared_state.change(Shared, (state, _) => state.post.collect(@client))
  connection.send(outbox.text)
  not outbox.is_last
}

// How long the client's next line has to wait, if it does.
fn Session.line_rate_delay(self) -> Duration? {
  now = Clock.monotonic()
  if @allowance.remaining(line_rate, now) > 0 { return none }
  @allowance.time_until_refill(line_rate, now)
}

// Returns false if the task was canceled meanwhile.
fn pause(edit connection: listener.Connection, delay: Duration) -> Bool {
  connection.flush()
  tasks.sleep(delay) is :woke
}

// Sets the listener's timeouts, and returns how long the client has to finish its next line.
fn Session.limit_silence(edit self, edit connection: listener.Connection) -> Duration {
  now = Clock.monotonic()
  whereabouts = shared_state.read(Shared, state => state.whereabouts(@client))
  @silence.note_whereabouts(whereabouts, now)
  connection.idle_timeout = @silence.idle_timeout()
  connection.read_timeout = connection.idle_timeout  // This one applies partway through a line.
  connection.mark_idle()

  time_left = @silence.time_left_for_line(now)
  if time_left <= 0s { fail listener.EndReason.idle }
  time_left
}

// Returns none if mail comes first, `time_left` runs out, or part of a long line is thrown away.
// The game may have begun just as the time ran out, so the caller has to look again.
fn Session.next_line(
  edit self,
  edit connection: listener.Connection,
  time_left: Duration,
) -> List<u8>? {
  began = Clock.monotonic()
  tasks.limit_waits(
    time_left,
    () => connection.read_line_or(
      max_line_size,
      post.doorbell(@client),
      () => shared_state.read(Shared, state => state.post.has_mail(@client)),
    ),
  ) catch reason {
    match reason {
      :too_long => @skip_long_line(edit connection)
      // If it's any earlier, it was one of the listener's own timeouts.
      :idle if Clock.monotonic() - began >= time_left => {}
      else => fail reason
    }

    none
  }
}

// Skips as much as has arrived. With `skip_line`, the news would have to wait for a line that may
// never end.
fn Session.skip_long_line(edit self, edit connection: listener.Connection) {
  connection.skip(connection.buffered().find_or_end('\n'))
  @is_too_long = true
}

// People type these lines, so a mistake doesn't close the connection.
fn Session.handle_line(edit self, edit connection: listener.Connection, line: [u8]) {
  now = Clock.monotonic()
  @silence.note_line(now)
  _ = @allowance.try_take(line_rate, now)
  if @is_too_long {
    @is_too_long = false
    return @complain("A line can have at most {max_line_size} bytes.")
  }

  @run_line(edit connection, line) catch Mistake(e) { @complain("{e}") }
}

// Its seat has a line rate too, so the command may have to wait.
fn Session.run_line(self, edit connection: listener.Connection, line: [u8]) {
  parsed = command.parse(line) else return
  loop {
    decision = shared_state.change(Shared, (state, tx) => state.try_run(edit tx, @client, parsed))
    :wait(delay) = decision else return
    if not pause(edit connection, delay) { return }
  }
}

fn Session.complain(self, reason: Str) {
  shared_state.change(Shared, (state, tx) => state.post.send(edit tx, @client, "Error: {reason}"))
}

// The listener calls this whenever a connection ends, unless handle_connection returned normally.
pub fn send_goodbye(socket: net.Conn, reason: listener.EndReason) {
  match reason {
    :full => _ = Net.write(socket, "The server is full. Try again later.\n")
    :idle => _ = Net.write(socket, "You've been silent for too long. Goodbye.\n")
    :draining => _ = Net.write(socket, "The server is shutting down.\n")
    :too_long | :stopped(_) | :closed | :aborted => {}
  }
}
