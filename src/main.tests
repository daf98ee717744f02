// These tests run the real main on a simulated network and clock.
import server/scenarios { write_bytes }

with scenarios

fn with_server(scenario: fn()) {
  scenarios.run(main, settings: ["--listen", "127.0.0.1:8090"], scenario)
}

// Sends text on the named connection, which stays open, and returns what arrives within a second.
fn send(connection: Str, text: Str) -> Text {
  write_bytes(connection, text, 1s).bytes().utf8_lossy()
}

test "the server repeats the tolerance that it has agreed to" {
  with_server(() => {
    expect send("a", "weld 0.0") == ""
    expect send("a", "50\r\n") == "ready 0.05\n"
  })
}

test "a stream that doesn't begin with weld is closed" {
  with_server(() => {
    answer = write_bytes("a", "end\nweld 1\n", 1s)
    expect answer.bytes() == "error out_of_order line 1: weld comes first, and only once\n"
    expect answer.is_closed()
  })
}

test "a line that's too long is refused" {
  with_server(() => {
    expect send("a", "weld {"0".repeat(2000)}") == "error line_too_long the line is too long\n"
  })
}
