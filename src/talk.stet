// Handles one connection: it runs each line as a command, and sends whatever is in the outbox.
import net
import shared_state
import tasks
import server/listener
import ./command
import ./guesses { Address }
import ./lobby { Shared, max_outbox_size, output_added }
import ./refusal { Refusal }
import ./view

const max_line_size = 256
const idle_timeout = 30m

pub const options: listener.Options = listener.Options {
  shutdown_timeout: 4s,
  memory_per_connection: 2 * max_outbox_size,  // One outbox is being sent while the next fills.
  limits: tasks.Limits { cpu: :per_slice(10s), memory: 16 << 20 },
}

// However a connection ends, even in a panic, its player leaves the room.
unique type Session { id: Int } cleanup disconnect(id)

fn disconnect(id: Int) {
  shared_state.change(Shared, (state, tx) => state.disconnect(edit tx, id))
}

pub fn handle_connection(edit connection: listener.Connection) {
  address = Address { ip: connection.address() }
  session = Session { id: shared_state.change(Shared, (state, _) => state.connect(address)) }
  loop {
    unsent = Net.unacked_bytes(connection.socket)
    outbox = shared_state.change(Shared, (state, _) => state.take_outbox(session.id, unsent))
    connection.send(outbox.text)
    if outbox.is_last { return }

    serve_line(edit connection, session.id) catch Refusal(reason) {
      shared_state.change(
        Shared,
        (state, tx) => state.tell(edit tx, session.id, view.error(reason)),
      )
    }
  }
}

// Runs the client's next line, unless there's something to send first.
fn serve_line(edit connection: listener.Connection, id: Int) {
  // Someone in a room may have a long wait for the others. TCP keepalive drops a dead connection.
  is_in_room = shared_state.read(Shared, state => state.is_in_room(id))
  connection.idle_timeout = if is_in_room { forever } else { idle_timeout }
  connection.mark_idle()

  received = next_line(edit connection, id) catch :too_long {
    // A stranger may be speaking some other protocol, but a player shouldn't lose a game to a slip.
    if not is_in_room { fail listener.EndReason.too_long }
    skip_line(edit connection, id)
    fail Refusal.line_too_long
  }

  line = received else return
  if line.trim().is_empty() { return }
  request = command.parse(line)
  shared_state.change(Shared, (state, tx) => state.run(edit tx, id, request))
}

// Waits for a line. It returns none if the outbox should be looked at first, because it has text or
// a summary may be due.
fn next_line(edit connection: listener.Connection, id: Int) -> List<u8>? {
  summary_time = shared_state.read(Shared, state => state.summary_time(id))

  // `read_line_or` takes no time limit, so while a summary is owed it only gets a line that's here.
  if summary_time is some(time) and not has_line(connection.buffered()) {
    wait_for_summary(edit connection, id, time)
    return none
  }

  connection.read_line_or(
    max_line_size,
    output_added.derive(id),
    () => shared_state.read(
      Shared,
      state => state.has_output(id) or state.summary_time(id) != summary_time,
    ),
  )
}

// Waits until `time`, or until there's more input or something to send.
fn wait_for_summary(edit connection: listener.Connection, id: Int, time: MonotonicTime) {
  _ = connection.wait_for_more_input_or(
    output_added.derive(id),
    max(time - Clock.monotonic(), 0s),
    () => shared_state.read(Shared, state => state.has_output(id)),
  )
}

// Whether this input begins with a whole line, or with one that's already too long.
fn has_line(input: [u8]) -> Bool { input.has('\n') or input.size >= max_line_size + "\r\n".size }

// Drops the rest of a line that's too long, or stops waiting for it if the connection is to end.
fn skip_line(edit connection: listener.Connection, id: Int) {
  loop {
    connection.skip(connection.buffered().find_or_end('\n'))
    _ = connection.read_line_or(
      max_line_size,
      output_added.derive(id),
      () => shared_state.read(Shared, state => state.is_ending(id)),
    ) catch :too_long {
      continue
    }

    return
  }
}

// The listener calls this whenever a connection ends, unless handle_connection returned normally.
pub fn send_goodbye(socket: net.Conn, reason: listener.EndReason) {
  goodbye: view.Goodbye = match reason {
    :full => :server_full
    :draining => :shutdown
    :idle => :idle
    :too_long => :line_too_long
    :stopped(_) | :closed | :aborted => return
  }

  _ = Net.write(socket, goodbye.line)
}
