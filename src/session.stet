// One caller's conversation, as lines in and text out.
import ./building { Building, make_up }
import ./command { Command, Mode, Refusal }
import ./geometry { Distance, Point, Triangle, count_either_way }
import ./mesh { Mesh }
import ./reply { Totals, buildings_text }
import ./solids/parts { parts_of }
import ./welder { Welder, copies }

// How many faces a caller may have waiting for the sweep.
pub type Quota = Int where 1 <= it <= 1_000_000_000  // This keeps a mesh's indexes in 32 bits.

pub type Session {
  max_held: Quota,
  // It has sent `done` or an error, and the connection should close.
  pub readonly is_over: Bool = false,
  stream: Welder? = none,
  lines_read: Int = 0,
  mode: Mode = :plain,
  totals: Totals = Totals {},
  sent: ProofOnly<List<Building>> = proof_only([]),
}
  // No later triangle has joined a building that was sent, or ever can.
  claim if @stream is some(stream) { are_out_of_reach(@sent, stream) } else { @sent.is_empty() }

  // The counts in `done` are those of what was sent.
  claim @totals.buildings == @sent.size
  claim if @stream is some(stream) {
    2 * stream.tally.released == @sent.sum(each => each.halves())
  }
  claim @totals.filled == @sent.sum(each => each.filled_count())

  // Only with solids is a face ever shared or filled.
  claim are_in_mode(@sent, @mode)

  // A stream is never started again, and its tolerance and mode never change.
  claim every method {
    if old @stream is some(before) {
      @stream is some(now)
        and now.grid.tolerance == before.grid.tolerance
        and now.line >= before.line
        and @mode == old @mode
    }
  }

spec fn Session.has_sent_all_finished(self, earlier: Session) -> Bool {
  earlier.sent.is_prefix_of(@sent)
    and earlier.stream is some(before)
    and @stream is some(now)
    and now.holds_nothing_finished()
    and has_handed_over(@sent[earlier.sent.size..], before, now)
}

spec fn Session.text_since(self, earlier: Session) -> [u8] {
  buildings_text(earlier.sent.size, @sent[earlier.sent.size..])
}

spec fn are_in_mode(sent: [Building], mode: Mode) -> Bool {
  every each in sent { (each.as_part is not none) == (mode is :solids) }
}

spec fn are_out_of_reach(sent: [Building], stream: Welder) -> Bool {
  every each in sent {
    every vertex in each.vertices { stream.is_out_of_reach(vertex) }
  }
}

// Whether these buildings have just the faces that have stopped being held.
spec fn has_handed_over(batch: [Building], before: Welder, stream: Welder) -> Bool {
  every given: Triangle {
    2 * held_copies(before, given)
      == 2 * held_copies(stream, given) + batch.sum(each => each.halves_of(given))
  }
}

spec fn held_copies(stream: Welder, given: Triangle) -> Int {
  copies(stream.buildings, given) + copies(stream.buildings, given.turned_over())
}

pub fn Session.new(max_held: Quota) -> Session { Session { max_held } }

// Any refusal ends the stream, since skipping a line would leave a hole that the model doesn't
// have.
pub fn Session.answer(edit self, line: [u8], edit output: Text) {
  require not @is_over

  @lines_read += 1
  @run(command.parse(line), edit output) catch refusal {
    output.add(reply.error_on_line(refusal, @lines_read))
    @is_over = true
  }
}

fn Session.run(edit self, request: Command, edit output: Text) fails Refusal {
  claim if fails or request is :weld(_, _) | :triangle(_) { identical(@sent, old @sent) }
  claim if fails { output == old output }
  claim if succeeds and request is :weld(tolerance, mode) {
    @stream is some(now) and now.grid.tolerance == tolerance and @mode == mode
  }

  // A triangle is only refused if it's behind the line, can't be rounded or is over the quota.
  claim if request is :triangle(given) and old @stream is some(before) and @stream is some(now) {
    if succeeds {
      now.has_welded(given, before) and output == old output
    } else {
      given.any(corner => before.must_refuse(corner)) or now.tally.held > @max_held
    }
  }

  claim if fails :behind_line {
    request is :triangle(given)
      and old @stream is some(before)
      and given.any(corner => corner.x.nearest < before.line)
  }

  claim if request is :sweep(line) and old @stream is some(before) and @stream is some(now) {
    succeeds
      and now.line == max(before.line, line)
      and @has_sent_all_finished(old self)
      and output.bytes == (old output).bytes + @text_since(old self) + reply.swept(now).bytes
  }

  claim if request is :end and old @stream is not none and @stream is some(now) {
    succeeds
      and now.tally.held == 0
      and @has_sent_all_finished(old self)
      and output.bytes
        == (old output).bytes + @text_since(old self) + reply.done(now.tally, @totals, @mode).bytes
  }

  edit stream = @stream else {
    :weld(tolerance, mode) = request else fail Refusal.out_of_order
    @stream = Welder(tolerance)
    @mode = mode
    return output.add(reply.ready(tolerance, mode))
  }

  match request {
    :weld(_, _) => fail Refusal.out_of_order
    :triangle(corners) => {
      stream.add(corners) catch e {
        match e {
          welder.BehindLine(_) => fail Refusal.behind_line
          welder.CannotRound(_) => fail Refusal.bad_number
        }
      }

      if stream.tally.held > @max_held { fail Refusal.over_quota }
    }
    :sweep(line) => {
      stream.sweep(line)
      released = write_released(edit stream, @mode, edit @totals, edit output)
      @sent = proof_only(@sent + released)
      output.add(reply.swept(stream))
    }
    :end => {
      stream.sweep_to_end()
      released = write_released(edit stream, @mode, edit @totals, edit output)
      @sent = proof_only(@sent + released)
      output.add(reply.done(stream.tally, @totals, @mode))
      @is_over = true
    }
  }
}

fn write_released(
  edit stream: Welder,
  mode: Mode,
  edit totals: Totals,
  edit output: Text,
) -> ProofOnly<List<Building>> {
  claim stream.holds_nothing_finished() and has_released(result, old stream, stream)
  claim are_in_mode(result, mode)
  claim totals.filled == old totals.filled + result.sum(each => each.filled_count())
  claim totals.buildings == old totals.buildings + result.size
  claim output.bytes == (old output).bytes + buildings_text(old totals.buildings, result)

  var batch: ProofOnly<List<Building>> = proof_only([])
  while stream.release() is some(welded) {
    invariant has_released(batch, old stream, stream)
    invariant are_in_mode(batch, mode)
    invariant totals.filled == old totals.filled + batch.sum(each => each.filled_count())
    invariant totals.buildings == old totals.buildings + batch.size
    invariant output.bytes == (old output).bytes + buildings_text(old totals.buildings, batch)

    totals.groups += 1
    finished = buildings_of(welded, mode, totals.groups, stream.grid.tolerance)
    reply.write_buildings(edit output, edit totals, finished)
    proof reply.texts_join(old totals.buildings, batch, finished)
    batch = proof_only(batch + finished)
  }

  batch
}

fn buildings_of(group: Mesh, mode: Mode, number: Int, tolerance: Distance) -> List<Building> {
  claim make_up(result, group) and are_in_mode(result, mode)

  if mode is :solids { return parts_of(group, number, tolerance) }
  whole = Building(group)
  proof building.has_the_welded_faces(whole, group)
  [whole]
}

spec fn has_released(batch: [Building], before: Welder, stream: Welder) -> Bool {
  has_handed_over(batch, before, stream)
    and are_out_of_reach(batch, stream)
    and (every vertex: Point {
      if before.is_out_of_reach(vertex) { stream.is_out_of_reach(vertex) }
    })
    and stream.line == before.line
    and stream.grid.tolerance == before.grid.tolerance
    and 2 * stream.tally.released == 2 * before.tally.released + batch.sum(each => each.halves())
}
