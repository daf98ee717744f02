// weld --listen HOST:PORT [--max-held FACES]
//
// Welds streams of loose triangles into building meshes. README.md describes the protocol.

import cli
import cores
import net
import tasks
import server/listener
import ./session { Quota }
import ./talk

data Options is cli.Cli {
  listen: net.Address,          // where callers connect
  max_held: Quota = 4_000_000,  // how many faces one caller may have waiting for the sweep
}

// The exit code is 2 for a bad option, and 1 for any other failure.
fn main() {
  Options { listen: address, max_held } = cli.read<Options>("weld")
  cores.each(cores.count(), _ => {
    has_listened = listener.serve(
      address.host,
      address.port,
      talk.options,
      port => Console.line("listening on {address.line_with_port(port)}"),
      connection => talk.handle_connection(edit connection, max_held),
      talk.send_goodbye,
    )
    if not has_listened { tasks.quit(1) }
  })
}
