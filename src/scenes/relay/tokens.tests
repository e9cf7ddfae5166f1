// Opening a session, joining it, and who gets in.
import tasks
import server/scenarios
import ../stage { with_relay }
import ./by_hand { connect_pair, expect_error, join, open, receive, send }

with scenarios

type Secret = no_session | unused | busy | ended

test "callers that open at once get different tokens, until the relay is full" {
  with_relay(["--max-sessions", "2"], () => {
    replies = simulate(only: [], () => tasks.map_index(3, i => send("caller-{i}", "open\n")))
    expect replies.count(reply => reply == "error too_many_sessions\n") == 1

    var tokens = Set<Text>()
    for reply in replies {
      if reply.words().list() is ["opened", token, invitation] {
        tokens.add(token)
        tokens.add(invitation)
      }
    }

    expect tokens.size == 4
  })
}

test "an invitation can be retried until it's used, and only the latest token counts" {
  with_relay([], () => {
    (_, invitation) = open("ann")
    lost = join("bob", invitation)
    token = join("bob-2", invitation)
    expect_error("bob", "resume {lost} 0\n", "unknown_token")
    expect send("bob-2", "resume {token} 0\n").starts_with("resumed 0")
    expect_error("eve", "join {invitation}\n", "unknown_token")
  })
}

test "the connection that joined last may join again, and an older one can't probe it" {
  with_relay([], () => {
    (_, invitation) = open("ann")
    for name in ["eve", "bob"] { _ = receive(name) }
    lost = join("bob-2", invitation)
    token = join("bob-2", invitation)
    expect_error("eve", "join 1-{"00".repeat(16)}\n", "unknown_token")
    expect_error("bob-3", "resume {lost} 0\n", "unknown_token")
    expect send("bob-2", "resume {token} 0\n") == "resumed 0 16384\n"
    expect_error("bob", "join {invitation}\n", "unknown_token")
  })
}

test "a late join on an older connection is refused, and the newer one's token stands" {
  with_relay([], () => {
    (_, invitation) = open("ann")
    _ = receive("bob")
    token = join("bob-2", invitation)
    expect_error("bob", "join {invitation}\n", "replaced")
    expect send("bob-2", "resume {token} 0\n") == "resumed 0 16384\n"
    expect_error("bob-3", "join {invitation}\n", "unknown_token")
  })
}

test "only an end's own token resumes it" {
  with_relay([], () => {
    (token, invitation) = open("ann")
    (other, _) = open("eve")
    expect_error("eve", "resume 1{other.trim_prefix("2")} 0\n", "unknown_token")
    expect_error("no-secret", "resume 1- 0\n", "unknown_token")
    expect_error("invited", "resume {invitation} 0\n", "unknown_token")
    expect_error("uninvited", "join {token}\n", "unknown_token")
  })
}

test "a caller without a token is told the same, whatever the session holds" {
  with_relay([], () => {
    secret = each(Secret.all)
    if secret is :unused { _ = open("ann") }
    if secret is :busy | :ended {
      _ = connect_pair()
      _ = send("ann", "data 0 5\nhello")
      _ = send("bob", "ack 2\n")
    }

    if secret is :ended { _ = send("ann", "end 5\n") }

    guess = "1-{"00".repeat(16)}"
    expect_error("eve", "join {guess}\n", "unknown_token")
    for position in 0..8 {
      expect_error("eve-{position}", "resume {guess} {position}\n", "unknown_token")
    }
  })
}
