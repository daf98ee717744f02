// Handles one connection, which carries one stream of triangles.
import net
import server/listener
import ./command { Refusal }
import ./reply

const max_line_size = 1024

pub const options: listener.Options = listener.Options {
  shutdown_timeout: 4s,
  files_per_connection: 0,
}

pub fn handle_connection(edit connection: listener.Connection) {
  connection.mark_idle()
  connection.send(greet(connection.read_line(max_line_size)) catch Refusal(refusal) {
    reply.error_on_line(refusal, 1)
  })
}

fn greet(line: [u8]) -> Text {
  :weld(tolerance) = command.parse(line) else fail Refusal.out_of_order
  reply.ready(tolerance)
}

// The listener calls this whenever a connection ends, unless handle_connection returned normally.
pub fn send_goodbye(socket: net.Conn, reason: listener.EndReason) {
  refusal: Refusal = match reason {
    :full => :full
    :idle => :idle
    :draining => :shutting_down
    :too_long => :line_too_long
    :closed => :unfinished
    :stopped(_) | :aborted => return  // These may come partway through a line.
  }

  _ = Net.write(socket, reply.error(refusal))
}
