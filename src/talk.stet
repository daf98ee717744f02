// Handles one connection, which carries one stream of triangles.
import net
import serving
import server/listener
import ./command { Refusal }
import ./reply
import ./session { Quota, Session }

const max_line_size = 1024
const batch_size = 64 << 10

// How much a caller may send while it isn't reading its replies.
const max_read_ahead = 8 << 20

pub const options: listener.Options = listener.Options {
  shutdown_timeout: 4s,
  files_per_connection: 0,
  // A full read-ahead while its buffer grows, and some 30,000 held faces. A caller that holds more
  // takes it from the half of memory that the listener doesn't divide into slots.
  memory_per_connection: 4 * max_read_ahead,
}

pub fn handle_connection(edit connection: listener.Connection, max_held: Quota) {
  var stream = Session(max_held), output = ""
  while not stream.is_over {
    connection.mark_idle()

    // The replies to lines that have already arrived go out in one write.
    loop {
      line = connection.read_line(max_line_size)

      // One line can join or release millions of faces, so let other callers run meanwhile.
      serving.yielding(() => stream.answer(line, edit output))
      if stream.is_over or output.size >= batch_size or not has_line_ready(connection) { break }
    }

    if not output.is_empty() {
      connection.send_while_reading(replace(edit output, ""), max_read_ahead)
    }
  }
}

// Whether the next line can be read without waiting or failing.
fn has_line_ready(connection: listener.Connection) -> Bool {
  connection.buffered().first_items(max_line_size).has('\n')
}

// The listener calls this whenever a connection ends, unless handle_connection returned normally.
pub fn send_goodbye(socket: net.Conn, reason: listener.EndReason) {
  // These may come partway through a line, which an error would then seem to finish.
  claim if reason is :stopped(_) | :aborted { Net.write never called }

  refusal: Refusal = match reason {
    :full => :full
    :idle => :idle
    :draining => :shutting_down
    :too_long => :line_too_long
    :closed => :unfinished
    :stopped(_) | :aborted => return
  }

  _ = Net.write(socket, reply.error(refusal))
}
