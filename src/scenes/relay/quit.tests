// What a `quit` does to a session, and to the other end.
import tasks
import server/scenarios { close, wait, write_bytes }
import ../stage { with_relay }
import ./by_hand { Tokens, connect_pair, expect_error, join, open, receive, send }

with scenarios

fn quit(connection: Str) {
  reply = write_bytes(connection, "quit\n", 1s)
  expect reply.bytes().is_empty() and reply.is_closed()
}

// Expects that the only session of a relay with `--max-sessions 1` is gone.
fn expect_freed(tokens: Tokens) {
  expect_error("late-ann", "resume {tokens.ann} 0\n", "unknown_token")
  expect_error("late-bob", "resume {tokens.bob} 0\n", "unknown_token")
  _ = open("next")
}

// Ann has sent `hel` and quit, and Bob has yet to acknowledge it.
fn with_unfinished_quit(scenario: fn(Tokens)) {
  with_relay(["--max-sessions", "1", "--max-absence", "20s"], () => {
    tokens = connect_pair()
    _ = send("ann", "data 0 3\nhel")
    quit("ann")
    expect receive("bob") == "data 0 3\nhel"
    scenario(tokens)
    expect_freed(tokens)
  })
}

// Both ends have said `end 0`, and have got the other's.
fn with_ended_streams(scenario: fn(Tokens)) {
  with_relay(["--max-sessions", "1", "--max-absence", "20s"], () => {
    tokens = connect_pair()
    expect send("ann", "end 0\n") == "ack 1 {64 << 20}\n"
    expect send("bob", "end 0\n") == "end 0\nack 1 {64 << 20}\n"
    expect receive("ann") == "end 0\n"
    scenario(tokens)
    expect_freed(tokens)
  })
}

test "a quit frees the session, and the other end is told" {
  with_relay(["--max-sessions", "1"], () => {
    tokens = connect_pair()
    (quitter, stayer) = each(("ann", "bob"), ("bob", "ann"))
    _ = send(quitter, "data 0 3\nhel")
    expect send(stayer, "ack 3\n") == "data 0 3\nhel"

    // It doesn't matter what the quitter was sent, or that the other is in the middle of a message.
    _ = send(stayer, each("", "data 0 1\n!end 1\n", "pi", "data 0 2\nx"))
    _ = receive(quitter)
    quit(quitter)
    expect_error(stayer, "", "abandoned")
    expect_freed(tokens)
  })
}

test "a quit frees the session while the other end is away" {
  with_relay(["--max-sessions", "1"], () => {
    tokens = connect_pair()
    close("bob")
    quit("ann")
    expect_freed(tokens)
  })
}

test "what the relay took before a quit is still delivered, but the quitter can't return" {
  with_unfinished_quit(tokens => {
    expect_error("ann-2", "resume {tokens.ann} 0\n", "unknown_token")
    wait(30s)
    close("bob")
    wait(18s)
    expect send("bob", "resume {tokens.bob} 1\n") == "resumed 0 {64 << 20}\ndata 1 2\nel"
    expect_error("bob", each("ack 3\n", "ack 3\nping\n"), "abandoned")
  })
}

test "a resume can acknowledge the last of a quitter's bytes" {
  with_unfinished_quit(tokens => {
    expect send("bob-2", "resume {tokens.bob} 3\n") == "resumed 0 {64 << 20}\nerror abandoned\n"
    expect_error("bob", "", "replaced")
  })
}

test "a quitter's bytes are dropped if the other end quits too, or stays away" {
  with_unfinished_quit(_ => {
    if each(false, true) { return quit("bob") }
    close("bob")
    wait(22s)
  })
}

test "a whole stream waits for the second end, though its sender has quit" {
  with_relay([], () => {
    (token, invitation) = open("ann")
    _ = send("ann", "resume {token} 0\ndata 0 2\nhiend 2\nquit\n")
    other = join("bob", invitation)
    expect send("bob", "resume {other} 0\n") == "resumed 0 16384\ndata 0 2\nhiend 2\n"
    expect send("bob", "ack 2\nend 0\n") == "ack 1 16384\n"
    expect_error("bob", "ack 3\n", "abandoned")
  })
}

test "bytes for an end that has quit hold no room, and are never called done" {
  // This leaves each stream a reserve of 4 bytes.
  with_relay(["--memory-mib", "1", "--max-sessions", "65536"], () => {
    _ = connect_pair()
    expect send("bob", "data 0 4\nabcd") == "ack 4 4\n"
    _ = send("ann", "end 0\n")
    quit("ann")
    expect receive("bob") == "end 0\nack 4 8\n"
    expect send("bob", "data 4 4\nefgh") == "ack 8 12\n"
    expect send("bob", "end 8\n") == "ack 9 12\n"
    expect_error("bob", "ack 1\n", "abandoned")
  })
}

test "a quit after an end has finished is like a bye, but the quitter can't return" {
  with_ended_streams(tokens => {
    (quitter, token, stayer) = each(("ann", tokens.ann, "bob"), ("bob", tokens.bob, "ann"))
    _ = send(quitter, "ack 1\n")
    quit(quitter)
    expect send(stayer, "ack 1\n") == "done\n"
    expect_error("back", "resume {token} 1\n", "unknown_token")
    wait(30s)
    expect_error("early", "open\n", "too_many_sessions")
    match each("bye", "quit", "expiry") {
      "bye" => expect write_bytes(stayer, "bye\n", 1s).is_closed()
      "quit" => quit(stayer)
      else => {
        close(stayer)
        wait(22s)
      }
    }
  })
}

test "an end that was away at a quit that's like a bye still gets done" {
  with_ended_streams(tokens => {
    if each(true, false) { _ = send("bob", "ack 1\n") }
    close("bob")
    _ = send("ann", "ack 1\n")
    quit("ann")
    expect send("bob", "resume {tokens.bob} 1\n") == "resumed 1 {64 << 20}\ndone\n"
    _ = send("bob", "bye\n")
  })
}

test "a quit before the other's end marker is acknowledged still abandons the session" {
  with_relay(["--max-sessions", "1"], () => {
    tokens = connect_pair()
    has_ended_first = each(false, true)
    if has_ended_first { _ = send("bob", "end 0\n") }
    _ = send("ann", "end 0\nquit\n")
    expect send("bob", "end 0\n") == "end 0\nack 1 {64 << 20}\n"
    expect_error("bob", "ack 1\n", "abandoned")
    expect_freed(tokens)
  })
}

test "a quit before the quitter's own end marker abandons the session" {
  with_relay(["--max-sessions", "1"], () => {
    tokens = connect_pair()
    _ = send("bob", "end 0\n")
    expect send("ann", "ack 1\n") == "end 0\n"
    quit("ann")
    expect_error("bob", "", "abandoned")
    expect_freed(tokens)
  })
}

test "a quit that a drop or silence cuts short counts for nothing" {
  with_relay([], () => {
    tokens = connect_pair()
    expect send("ann", "quit") == ""
    if each(false, true) { close("ann") }
    for _ in 0..2 {
      wait(40s)
      expect send("bob", "ping\n") == "ack 0 16384\n"
    }

    expect send("ann-2", "resume {tokens.ann} 0\n") == "resumed 0 16384\n"
  })
}

test "when a quit races with a takeover, only one of them counts" {
  with_relay([], () => {
    tokens = connect_pair()
    _ = receive("ann-2")
    (old_answer, new_answer) = simulate(
      only: [],
      () => tasks.all(() => send("ann", "quit\n"), () => send("ann-2", "resume {tokens.ann} 0\n")),
    )
    expect (old_answer, new_answer, receive("bob")) is (
      "",
      "error unknown_token\n",
      "error abandoned\n",
    ) | ("error replaced\n", "resumed 0 16384\n", "")
  })
}
