// These tests run the real main on a simulated network and clock.
import server/scenarios { write_bytes }

with scenarios

fn with_relay(flags: [Str], scenario: fn()) {
  scenarios.run(main, settings: ["--listen", "127.0.0.1:8090"] + flags, scenario)
}

// Sends text on the named connection, which stays open, and returns what arrives within a second.
fn send(connection: Str, text: Str) -> Text {
  write_bytes(connection, text, 1s).bytes().utf8_lossy()
}

// Expects that the relay answers `text` with nothing but this error, and hangs up.
fn expect_error(connection: Str, text: Str, reason: Str) {
  reply = write_bytes(connection, text, 1s)
  expect reply.bytes().utf8_lossy() == "error {reason}\n"
  expect reply.is_closed()
}

data Tokens { ann: Text, bob: Text }

// Returns the opener's token, and the invitation.
fn open(connection: Str) -> (Text, Text) {
  reply = send(connection, "open\n")
  ["opened", token, invitation] = reply.words().list() else panic("no session was opened")
  (token, invitation)
}

fn join(connection: Str, invitation: Str) -> Text {
  reply = send(connection, "join {invitation}\n")
  ["joined", token] = reply.words().list() else panic("the invitation was refused")
  token
}

// Opens a session, and seats its ends on the two connections.
fn connect_pair(ann: Str = "ann", bob: Str = "bob") -> Tokens {
  (token, invitation) = open(ann)
  tokens = Tokens { ann: token, bob: join(bob, invitation) }
  expect send(ann, "resume {tokens.ann} 0\n").starts_with("resumed 0")
  expect send(bob, "resume {tokens.bob} 0\n").starts_with("resumed 0")
  tokens
}

test "callers that open at once get different tokens, until the relay is full" {
  with_relay(["--max-sessions", "2"], () => {
    replies = simulate(only: [], () => tasks.map_index(3, i => send("caller-{i}", "open\n")))
    expect replies.count(reply => reply == "error too_many_sessions\n") == 1

    var tokens = Set<Text>()
    for reply in replies {
      if reply.words().list() is ["opened", token, invitation] {
        tokens.add(token)
        tokens.add(invitation)
      }
    }

    expect tokens.size == 4
  })
}

test "a caller that doesn't speak the protocol is turned away" {
  with_relay([], () => {
    expect_error("unknown", "hello\n", "bad_request")
    expect_error("endless", "x".repeat(200), "bad_request")
  })
}

test "an invitation can be retried until it's used, and only the latest token counts" {
  with_relay([], () => {
    (_, invitation) = open("ann")
    lost = join("bob", invitation)
    token = join("bob-2", invitation)
    expect_error("bob", "resume {lost} 0\n", "unknown_token")
    expect send("bob-2", "resume {token} 0\n").starts_with("resumed 0")
    expect_error("eve", "join {invitation}\n", "unknown_token")
  })
}

test "only an end's own token resumes it" {
  with_relay([], () => {
    (token, invitation) = open("ann")
    (other, _) = open("eve")
    expect_error("eve", "resume 1{other.trim_prefix("2")} 0\n", "unknown_token")
    expect_error("no-secret", "resume 1- 0\n", "unknown_token")
    expect_error("invited", "resume {invitation} 0\n", "unknown_token")
    expect_error("uninvited", "join {token}\n", "unknown_token")
  })
}

test "a newer connection takes over, and a late resume on an older one doesn't" {
  with_relay([], () => {
    tokens = connect_pair()
    expect send("delayed", "resume {tokens.ann}") == ""
    expect send("newest", "resume {tokens.ann} 0\n").starts_with("resumed 0")
    expect_error("ann", "", "replaced")
    expect_error("delayed", " 0\n", "replaced")
    expect not write_bytes("newest", "", 1s).is_closed()
  })
}
