// One caller's conversation, as lines in and text out.
import ./building { Building }
import ./command { Command, Refusal }
import ./reply
import ./welder { Welder }

// How many faces a caller may have waiting for the sweep.
pub type Quota = Int where 1 <= it <= 1_000_000_000  // This keeps a mesh's indexes in 32 bits.

pub type Session {
  max_held: Quota,
  // It has sent `done` or an error, and the connection should close.
  pub readonly is_over: Bool = false,
  stream: Welder? = none,
  lines_read: Int = 0,
  buildings_sent: Int = 0,
}

pub fn Session.new(max_held: Quota) -> Session { Session { max_held } }

// Any refusal ends the stream, since skipping a line would leave a hole that the model doesn't
// have.
pub fn Session.answer(edit self, line: [u8], edit output: Text) {
  require not @is_over

  @lines_read += 1
  @run(command.parse(line), edit output) catch refusal {
    output.add(reply.error_on_line(refusal, @lines_read))
    @is_over = true
  }
}

fn Session.run(edit self, request: Command, edit output: Text) fails Refusal {
  edit stream = @stream else {
    :weld(tolerance) = request else fail Refusal.out_of_order
    @stream = Welder(tolerance)
    return output.add(reply.ready(tolerance))
  }

  match request {
    :weld(_) => fail Refusal.out_of_order
    :triangle(triangle) => {
      stream.add(triangle) catch welder.BehindLine(_) { fail Refusal.behind_line }
      if stream.tally.held > @max_held { fail Refusal.over_quota }
    }
    :sweep(line) => {
      stream.sweep(line)
      write_released(edit stream, edit @buildings_sent, edit output)
      output.add(reply.swept(stream))
    }
    :end => {
      stream.sweep_to_end()
      write_released(edit stream, edit @buildings_sent, edit output)
      output.add(reply.done(stream.tally, @buildings_sent))
      @is_over = true
    }
  }
}

fn write_released(edit stream: Welder, edit buildings_sent: Int, edit output: Text) {
  while stream.release() is some(welded) {
    buildings_sent += 1
    reply.write_building(edit output, buildings_sent, Building(welded))
  }
}
