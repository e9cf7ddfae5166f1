// How far a sender may go, and how the pool is shared.
import server/scenarios { close }
import ../stage { with_relay }
import ./by_hand { connect_pair, expect_error, receive, send }

with scenarios

test "a sender is paused when its room is full, and goes on once the receiver confirms" {
  // This leaves each stream a reserve of 4 bytes.
  with_relay(["--memory-mib", "1", "--max-sessions", "65536"], () => {
    tokens = connect_pair()
    expect send("ann", "data 0 4\nabcd") == "ack 4 4\n"
    expect_error("ann", "data 4 1\ne", "over_limit")
    expect send("ann-2", "resume {tokens.ann} 0\n") == "resumed 4 4\n"

    expect send("bob", "ack 3\n") == "data 0 4\nabcd"
    expect receive("ann-2") == "ack 4 7\n"
    expect send("ann-2", "data 4 3\nefg") == "ack 7 7\n"
    expect receive("bob") == "data 4 3\nefg"
  })
}

test "senders that ask for more share the pool, and have to ask again after a resume" {
  with_relay([], () => {
    tokens = connect_pair()
    _ = connect_pair("cat", "dan")
    expect send("ann", "want 50000\n") == "ack 0 50000\n"
    expect send("ann", "want 1000000000\n") == "ack 0 {16384 + (128 << 20) / 16}\n"
    expect send("cat", "want 1000000000\n") == "ack 0 {16384 + (120 << 20) / 16}\n"

    expect send("ann-2", "resume {tokens.ann} 0\n") == "resumed 0 16384\n"
    expect send("cat", "ping\n") == "ack 0 {16384 + (128 << 20) / 16}\n"
  })
}

test "a sender may want up to 2^56, and no more" {
  with_relay([], () => {
    tokens = connect_pair()
    expect send("ann", "want 72057594037927936\n") == "ack 0 8404992\n"
    expect_error("ann", "want 72057594037927937\n", "bad_request")
    expect send("ann-2", "resume {tokens.ann} 0\n") == "resumed 0 16384\n"
  })
}

test "room that a drop frees is announced to the other end at once" {
  with_relay([], () => {
    _ = connect_pair()
    (leaver, stayer) = each(("ann", "bob"), ("bob", "ann"))
    expect send(leaver, "want 1000000000\n") == "ack 0 8404992\n"
    expect send(stayer, "want 1000000000\n") == "ack 0 7880704\n"
    close(leaver)
    expect receive(stayer) == "ack 0 8404992\n"
  })
}

test "room that a takeover frees is announced to the other end at once" {
  with_relay([], () => {
    tokens = connect_pair()
    (leaver, token, stayer) = each(("ann", tokens.ann, "bob"), ("bob", tokens.bob, "ann"))
    for name in [leaver, stayer] { _ = send(name, "want 1000000000\n") }
    expect send("newer", "resume {token} 0\n") == "resumed 0 16384\n"
    expect receive(stayer) == "ack 0 8404992\n"
  })
}
