// These tests run the real main on a simulated network and clock.
import server/scenarios { write_bytes }

with scenarios

fn with_relay(flags: [Str], scenario: fn()) {
  scenarios.run(main, settings: ["--listen", "127.0.0.1:8090"] + flags, scenario)
}

// Sends text on the named connection, which stays open, and returns what arrives within a second.
fn send(connection: Str, text: Str) -> Text {
  write_bytes(connection, text, 1s).bytes().utf8_lossy()
}

// Expects that the relay answers `text` with nothing but this error, and hangs up.
fn expect_error(connection: Str, text: Str, reason: Str) {
  reply = write_bytes(connection, text, 1s)
  expect reply.bytes().utf8_lossy() == "error {reason}\n"
  expect reply.is_closed()
}

test "callers that open at once get different tokens, until the relay is full" {
  with_relay(["--max-sessions", "2"], () => {
    replies = simulate(only: [], () => tasks.map_index(3, i => send("caller-{i}", "open\n")))
    expect replies.count(reply => reply == "error too_many_sessions\n") == 1

    var tokens = Set<Text>()
    for reply in replies {
      if reply.words().list() is ["opened", token, invitation] {
        tokens.add(token)
        tokens.add(invitation)
      }
    }

    expect tokens.size == 4
  })
}

test "a caller that doesn't speak the protocol is turned away" {
  with_relay([], () => {
    expect_error("unknown", "hello\n", "bad_request")
    expect_error("endless", "x".repeat(200), "bad_request")
  })
}
