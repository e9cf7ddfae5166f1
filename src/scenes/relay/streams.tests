// Carrying both streams through drops and bad messages, and closing them.
import server/scenarios { close, write_bytes }
import ../stage { with_relay }
import ./by_hand { connect_pair, expect_error, open, receive, send }

with scenarios

const bad_messages: [(Str, Str)] = [
  ("data 1 1\nx", "bad_position"),
  ("end 1\n", "bad_position"),
  ("bye\n", "not_done"),
  ("ack 1\n", "bad_position"),
  ("data 0 65537\n", "bad_request"),
  ("ack -1\n", "bad_request"),
  ("ack 18446744073709551615\n", "bad_request"),
  ("open\n", "bad_request"),
  ("quit now\n", "bad_request"),
  ("quit \n", "bad_request"),
]

test "bytes flow both ways, and are acknowledged by position" {
  with_relay([], () => {
    _ = connect_pair()
    expect send("ann", "data 0 5\nhello") == "ack 5 16384\n"
    expect receive("bob") == "data 0 5\nhello"
    expect send("bob", "ack 5\ndata 0 3\n\0\r\n") == "ack 3 16384\n"
    expect receive("ann") == "ack 5 16389\ndata 0 3\n\0\r\n"
  })
}

test "a returning receiver is sent just what it missed" {
  with_relay([], () => {
    tokens = connect_pair()
    _ = send("ann", "data 0 5\nhello")
    close("bob")
    _ = send("ann", "data 5 6\n world")
    expect send("bob", "resume {tokens.bob} 3\n") == "resumed 0 16384\ndata 3 8\nlo world"
  })
}

test "a sender that drops in the middle of its data is told where to carry on" {
  with_relay([], () => {
    tokens = connect_pair()
    _ = send("ann", "data 0 3\nabcdata 3 3\nd")
    close("ann")
    expect send("ann", "resume {tokens.ann} 0\n") == "resumed 3 16384\n"
    expect send("ann", "data 1 5\nbcdef") == "ack 6 16384\n"
    expect receive("bob") == "data 0 3\nabcdata 3 3\ndef"
  })
}

test "a resume from an impossible position leaves the session and its connections alone" {
  with_relay([], () => {
    tokens = connect_pair()
    _ = send("ann", "data 0 5\nhello")
    _ = send("bob", "ack 2\n")
    expect_error("confused", "resume {tokens.bob} {each(1, 6, 1 << 56)}\n", "bad_position")

    _ = send("ann", "data 5 1\n!")
    expect receive("bob") == "data 5 1\n!"
    expect send("bob-2", "resume {tokens.bob} 2\n") == "resumed 0 16384\ndata 2 4\nllo!"
  })
}

test "a caller that doesn't speak the protocol is turned away" {
  with_relay([], () => {
    expect_error("unknown", "hello\n", "bad_request")
    expect_error("early", "quit\n", "bad_request")
    expect_error("endless", "x".repeat(200), "bad_request")
  })
}

test "a bad message ends the connection, but not the session" {
  with_relay([], () => {
    tokens = connect_pair()
    (message, reason) = each(bad_messages)
    expect_error("ann", message, reason)
    expect send("ann-2", "resume {tokens.ann} 0\ndata 0 2\nok").starts_with("resumed 0")
    expect receive("bob") == "data 0 2\nok"
  })
}

test "one direction stays open after the other has ended, and a full close frees the session" {
  with_relay(["--max-sessions-per-address", "1"], () => {
    tokens = connect_pair()
    _ = send("ann", "data 0 2\nhiend 2\n")
    expect receive("bob") == "data 0 2\nhiend 2\n"
    _ = send("bob", "ack 3\ndata 0 3\nheyend 3\n")
    expect receive("ann") == "ack 3 16386\ndata 0 3\nheyend 3\n"
    expect send("ann", "ack 4\n") == "done\n"
    expect receive("bob") == "ack 4 16387\ndone\n"

    for name in ["ann", "bob"] { expect write_bytes(name, "bye\n", 1s).is_closed() }
    expect_error("late", "resume {tokens.ann} 4\n", "unknown_token")
    expect send("next", "open\n").starts_with("opened ")
  })
}

test "a close finishes even if both ends drop at each step of it" {
  with_relay([], () => {
    tokens = connect_pair()
    _ = send("ann", "data 0 2\nhiend 2\n")
    close("ann")
    close("bob")
    expect send("bob", "resume {tokens.bob} 2\n") == "resumed 0 16384\nend 2\n"
    _ = send("bob", "end 0\n")
    close("bob")
    expect send("ann", "resume {tokens.ann} 0\n") == "resumed 3 16386\nend 0\n"
    close("ann")
    expect send("ann", "resume {tokens.ann} 1\n") == "resumed 3 16386\n"
    expect send("bob", "resume {tokens.bob} 3\n") == "resumed 1 16384\ndone\n"
    _ = send("bob", "bye\n")
    close("ann")
    expect send("ann", "resume {tokens.ann} 1\n") == "resumed 3 16386\ndone\n"
  })
}

test "an end that resumes after its bye has to say it again" {
  with_relay(["--max-sessions", "1"], () => {
    tokens = connect_pair()
    for name in ["ann", "bob"] { _ = send(name, "end 0\n") }
    _ = send("ann", "ack 1\n")
    expect send("bob", "ack 1\n") == "done\n" and receive("ann") == "done\n"

    expect write_bytes("bob", "bye\n", 1s).is_closed()
    expect send("bob-2", "resume {tokens.bob} 1\n") == "resumed 1 {64 << 20}\ndone\n"
    expect write_bytes("ann", "bye\n", 1s).is_closed()
    expect_error("early", "open\n", "too_many_sessions")
    expect write_bytes("bob-2", "bye\n", 1s).is_closed()
    _ = open("next")
  })
}
