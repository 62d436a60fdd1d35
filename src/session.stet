// Handles one connection: it sends what's in the outbox, and runs each line that arrives.
import net
import rate_limit { Bucket }
import shared_state
import tasks
import server/listener
import ./command { Mistake }
import ./post { ClientId }
import ./state { Shared, line_rate }

const max_line_size = 512
const max_silence = 10m
const max_silence_in_hideout = 30m

pub const options: listener.Options = listener.Options {
  read_timeout: max_silence,
  shutdown_timeout: 4s,
  files_per_connection: 0,
  memory_per_connection: 1 << 20,  // a full outbox, and a share of a game
  limits: tasks.Limits { cpu: :per_slice(10s), memory: 16 << 20 },
}

// However the connection ends, even in a panic, this is dropped, and that runs the cleanup.
unique type Visit { client: ClientId } cleanup disconnect(client)

fn disconnect(client: ClientId) {
  shared_state.change(Shared, (state, tx) => state.disconnect(edit tx, client))
}

pub fn handle_connection(edit connection: listener.Connection) {
  visit = Visit { client: shared_state.change(Shared, (state, tx) => state.connect(edit tx)) }
  client = visit.client
  var allowance = Bucket.full(line_rate, Clock.monotonic())
  var heard_at = Clock.monotonic(), in_gang_until = heard_at, is_in_gang = false
  var is_too_long = false  // whether the start of the line that's arriving was thrown away
  loop {
    outbox = shared_state.change(Shared, (state, _) => state.post.collect(client))
    connection.send(outbox.text)
    if outbox.is_last { return }

    if allowance.remaining(line_rate, Clock.monotonic()) == 0 {
      connection.flush()
      if tasks.sleep(allowance.time_until_refill(line_rate, Clock.monotonic())) is not :woke {
        return
      }

      continue
    }

    // `max_silence` doesn't count time in a gang. The listener counts from the last input, so that
    // time is added to its timeout.
    if is_in_gang { in_gang_until = Clock.monotonic() }
    whereabouts = shared_state.read(Shared, state => state.whereabouts(client))
    is_in_gang = whereabouts != :outside
    excused = max(in_gang_until - heard_at, 0s)
    connection.idle_timeout = if is_in_gang { forever } else { max_silence + excused }
    connection.read_timeout = connection.idle_timeout  // This one applies partway through a line.
    connection.mark_idle()

    // A hideout has its own deadline, since only a whole line keeps a place there.
    time_left = if whereabouts is :waiting {
      heard_at + max_silence_in_hideout - Clock.monotonic()
    } else {
      forever
    }

    if time_left <= 0s { fail listener.EndReason.idle }
    line = next_line(edit connection, client, time_left) catch :too_long {
      // With `skip_line`, the news would have to wait for a line that may never end.
      connection.skip(connection.buffered().find_or_end('\n'))
      is_too_long = true
      continue
    }

    // People type these lines, so a mistake doesn't close the connection.
    typed = line else continue
    heard_at = Clock.monotonic()
    _ = allowance.try_take(line_rate, heard_at)
    if is_too_long {
      is_too_long = false
      complain(client, "A line can have at most {max_line_size} bytes.")
      continue
    }

    run_line(edit connection, client, typed) catch Mistake(e) { complain(client, "{e}") }
  }
}

// Returns none if mail comes first, or `time_left` runs out. The game may have begun at that very
// moment, so the caller has to look again.
fn next_line(
  edit connection: listener.Connection,
  client: ClientId,
  time_left: Duration,
) -> List<u8>? {
  began = Clock.monotonic()
  tasks.limit_waits(
    time_left,
    () => connection.read_line_or(
      max_line_size,
      post.doorbell(client),
      () => shared_state.read(Shared, state => state.post.has_mail(client)),
    ),
  ) catch :idle {
    // If it's early, it was one of the listener's own timeouts.
    if Clock.monotonic() - began < time_left { fail listener.EndReason.idle }
    none
  }
}

fn run_line(edit connection: listener.Connection, client: ClientId, line: [u8]) {
  parsed = command.parse(line) else return
  loop {
    decision = shared_state.change(Shared, (state, tx) => state.try_run(edit tx, client, parsed))
    :wait(delay) = decision else return
    connection.flush()
    if tasks.sleep(delay) is not :woke { return }
  }
}

fn complain(client: ClientId, reason: Str) {
  shared_state.change(Shared, (state, tx) => state.post.send(edit tx, client, "Error: {reason}"))
}

// The listener calls this whenever a connection ends, unless handle_connection returned normally.
pub fn send_goodbye(socket: net.Conn, reason: listener.EndReason) {
  match reason {
    :full => _ = Net.write(socket, "The server is full. Try again later.\n")
    :idle => _ = Net.write(socket, "You've been silent for too long. Goodbye.\n")
    :draining => _ = Net.write(socket, "The server is shutting down.\n")
    :too_long | :stopped(_) | :closed | :aborted => {}
  }
}
