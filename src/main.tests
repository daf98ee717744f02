// These tests run the real main on a simulated network and clock.
import tasks
import server/scenarios { checkpoint, close, run_command, send_sigterm, wait, write_bytes }

with scenarios

fn with_server(scenario: fn()) {
  scenarios.run(main, settings: ["--listen", "127.0.0.1:8090", "--max-held", "2"], scenario)
}

// Sends text on the named connection, which stays open, and returns what arrives within a second.
fn send(connection: Str, text: Str) -> Text {
  write_bytes(connection, text, 1s).bytes().utf8_lossy()
}

test "the server repeats the tolerance that it has agreed to" {
  with_server(() => {
    expect send("a", "weld 0.0") == ""
    expect send("a", "50\r\n") == "ready 0.05\n"
  })
}

test "a stream that doesn't begin with weld is closed" {
  with_server(() => {
    answer = write_bytes("a", "end\nweld 1\n", 1s)
    expect answer.bytes() == "error out_of_order line 1: weld comes first, and only once\n"
    expect answer.is_closed()
  })
}

test "a line that's too long is refused" {
  with_server(() => {
    expect send("a", "weld {"0".repeat(2000)}") == "error line_too_long the line is too long\n"
  })
}

const roof = "tri 0 0 3 1 0 3 0 1 3\n"

const welded_roof = """
  building 1 open vertices=3 faces=1 holes=1 strays=0 crowded=0 twisted=0 flipped=0
  v 0 0 3
  v 1 0 3
  v 0 1 3
  f 1 2 3
  hole 2 1 3

  """

const one_roof_done = "done triangles=1 faces=1 collapsed=0 duplicates=0 buildings=1\n"

test "the end releases what's held, and closes the connection" {
  with_server(() => {
    answer = write_bytes("a", "weld 0.1\n{roof}end\n", 1s)
    expect answer.bytes() == "ready 0.1\n{welded_roof}{one_roof_done}"
    expect answer.is_closed()
  })
}

test "a building that's finished is sent before the error for a later line" {
  with_server(() => {
    answer = send("a", "weld 0\n{roof}sweep 2\n{"x".repeat(each(1, 1024, 1025, 5000))}\n")
    expect answer.starts_with("ready 0\n{welded_roof}swept 2 ")
    expect answer.lines().last() is some(last) and last.starts_with("error ")
  })
}

test "callers that stream the same place at once don't see each other's triangles" {
  with_server(() => {
    answers = simulate(only: [], () => tasks.map_index(3, i => {
      send("caller-{i}", "weld 0.{i + 1}\n{roof}") + send("caller-{i}", "end\n")
    }))

    for i, answer in answers {
      expect answer == "ready 0.{i + 1}\n{welded_roof}{one_roof_done}"
    }
  })
}

test "a caller that drops its connection leaves nothing for the next" {
  with_server(() => {
    expect send("a", "weld 0\n{roof}tri 1 1") == "ready 0\n"
    close("a")
    expect send("a", "weld 0\n{roof}end\n") == "ready 0\n{welded_roof}{one_roof_done}"
  })
}

test "a silent caller is dropped, and gets no unfinished building" {
  with_server(() => {
    expect send("a", "weld 0\n{roof}") == "ready 0\n"
    wait(61s)
    expect send("a", "") == "error idle nothing arrived for too long\n"
  })
}

test "a shutdown releases no unfinished building" {
  with_server(() => {
    expect send("a", "weld 0\n{roof}") == "ready 0\n"
    since = checkpoint()
    send_sigterm()
    expect since.exit_codes() == [0]
    expect send("a", "") == "error shutting_down the server is shutting down\n"
  })
}

test "the quota counts only the faces that are held" {
  with_server(() => {
    walls = List.filled_by(5, x => "tri {x} 0 0 {x} 1 0 {x} 0 1\n")
    answer = send("a", "weld 0\n{walls[0]}{walls[1]}{walls[1]}sweep 2\n{walls[2]}{walls[3]}")
    expect not answer.contains("error")
    expect send("a", walls[4])
      == "error over_quota line 8: too many faces are waiting for the sweep\n"
  })
}

test "a line may have 1,024 bytes, and no more" {
  with_server(() => {
    expect send("a", "{"weld 1".pad_end(1024)}\n") == "ready 1\n"
    expect send("b", "{"weld 1".pad_end(1025)}\n") == "error line_too_long the line is too long\n"
  })
}

// The real main has as many slots as fit in memory, and a scene's has no limit. test/city.py fills
// the real one.
fn main_with_one_slot() -> u8 {
  has_listened = listener.serve(
    "127.0.0.1",
    8090,
    listener.Options { ..talk.options, max_connections: 1 },
    _ => {},
    connection => talk.handle_connection(edit connection, 2),
    talk.send_goodbye,
  )
  if has_listened { 0 } else { 1 }
}

test "a caller who finds the server full is told so, and gets in once there's room" {
  scenarios.run(main_with_one_slot, () => {
    expect send("a", "weld 0\n{roof}") == "ready 0\n"
    refused = write_bytes("b", "weld 0\n", 1s)
    expect refused.bytes() == "error full the server has no room, so try again later\n"
    expect refused.is_closed()

    expect send("a", "end\n") == "{welded_roof}{one_roof_done}"
    close("a")
    expect send("c", "weld 0\n") == "ready 0\n"
  })
}

// The help is written from the option's own default.
test "by default a caller may hold 4,000,000 faces" {
  scenarios.run(main, autostart: false, () => {
    lines = run_command("--help").stdout.lines().map(line => copy line)
    expect lines.any(line => line.contains("--max-held") and line.ends_with("(4000000 by default)"))
  })
}
