// These tests run the real main on a simulated network and clock.
import server/scenarios { checkpoint, send_sigterm, write_bytes }

const lead = "reference Pb 0 0 0 1 2 1 0 0 0 0 0 0 0 0 0 0\n"

fn with_server(scenario: fn()) {
  scenarios.run(main, settings: ["--listen", "127.0.0.1:8090"], scenario)
}

// Sends text on the named connection, which stays open, and returns what arrives within a second.
fn send(connection: Str, text: Str) -> Text {
  write_bytes(connection, text, 1s).bytes().utf8_lossy()
}

fn expect_last_words(connection: Str, text: Str, expected: Str) {
  reply = write_bytes(connection, text, 1s)
  expect reply.bytes().utf8_lossy() == expected
  expect reply.is_closed()
}

test "each connection has its own references" with scenarios {
  with_server(() => {
    expect send("a", lead) == "ok\n"
    expect send("b", lead) == "ok\n"
    expect_last_words(
      "a",
      lead,
      "error 2 duplicate_name: there is already a reference with that name\n",
    )
  })
}

test "a line that isn't a command closes the connection" with scenarios {
  with_server(() => {
    expect_last_words("a", "hello\n{lead}", "error 1 bad_command: that isn't a command\n")
    expect_last_words("b", "1 ".repeat(50_000), "bye too_long\n")
  })
}

test "a shutdown doesn't wait for an idle client" with scenarios {
  with_server(() => {
    expect send("a", lead) == "ok\n"
    since = checkpoint()
    send_sigterm()
    expect since.exit_codes() == [0]
    expect checkpoint().at - since.at < 1000
    expect_last_words("a", "", "bye shutting_down\n")
  })
}
