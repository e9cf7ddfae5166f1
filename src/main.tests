// These tests run the real main on a simulated network and clock.
import server/scenarios { checkpoint, close, send_sigterm, wait, write_bytes }
import ./scenes/relay/by_hand {
  Tokens, connect_pair, expect_error, join, open, receive, send, send_without_reading,
}
import ./scenes/stage { relay_address, with_relay }

with scenarios

test "a caller that doesn't speak the protocol is turned away" {
  with_relay([], () => {
    expect_error("unknown", "hello\n", "bad_request")
    expect_error("early", "quit\n", "bad_request")
    expect_error("endless", "x".repeat(200), "bad_request")
  })
}

test "bytes flow both ways, and are acknowledged by position" {
  with_relay([], () => {
    _ = connect_pair()
    expect send("ann", "data 0 5\nhello") == "ack 5 16384\n"
    expect receive("bob") == "data 0 5\nhello"
    expect send("bob", "ack 5\ndata 0 3\n\0\r\n") == "ack 3 16384\n"
    expect receive("ann") == "ack 5 16389\ndata 0 3\n\0\r\n"
  })
}

test "a returning receiver is sent just what it missed" {
  with_relay([], () => {
    tokens = connect_pair()
    _ = send("ann", "data 0 5\nhello")
    close("bob")
    _ = send("ann", "data 5 6\n world")
    expect send("bob", "resume {tokens.bob} 3\n") == "resumed 0 16384\ndata 3 8\nlo world"
  })
}

test "a sender that drops in the middle of its data is told where to carry on" {
  with_relay([], () => {
    tokens = connect_pair()
    _ = send("ann", "data 0 3\nabcdata 3 3\nd")
    close("ann")
    expect send("ann", "resume {tokens.ann} 0\n") == "resumed 3 16384\n"
    expect send("ann", "data 1 5\nbcdef") == "ack 6 16384\n"
    expect receive("bob") == "data 0 3\nabcdata 3 3\ndef"
  })
}

test "a resume from an impossible position leaves the session and its connections alone" {
  with_relay([], () => {
    tokens = connect_pair()
    _ = send("ann", "data 0 5\nhello")
    _ = send("bob", "ack 2\n")
    expect_error("confused", "resume {tokens.bob} {each(1, 6, 1 << 56)}\n", "bad_position")

    _ = send("ann", "data 5 1\n!")
    expect receive("bob") == "data 5 1\n!"
    expect send("bob-2", "resume {tokens.bob} 2\n") == "resumed 0 16384\ndata 2 4\nllo!"
  })
}

test "one direction stays open after the other has ended, and a full close frees the session" {
  with_relay(["--max-sessions-per-address", "1"], () => {
    tokens = connect_pair()
    _ = send("ann", "data 0 2\nhiend 2\n")
    expect receive("bob") == "data 0 2\nhiend 2\n"
    _ = send("bob", "ack 3\ndata 0 3\nheyend 3\n")
    expect receive("ann") == "ack 3 16386\ndata 0 3\nheyend 3\n"
    expect send("ann", "ack 4\n") == "done\n"
    expect receive("bob") == "ack 4 16387\ndone\n"

    for name in ["ann", "bob"] { expect write_bytes(name, "bye\n", 1s).is_closed() }
    expect_error("late", "resume {tokens.ann} 4\n", "unknown_token")
    expect send("next", "open\n").starts_with("opened ")
  })
}

test "a close finishes even if both ends drop at each step of it" {
  with_relay([], () => {
    tokens = connect_pair()
    _ = send("ann", "data 0 2\nhiend 2\n")
    close("ann")
    close("bob")
    expect send("bob", "resume {tokens.bob} 2\n") == "resumed 0 16384\nend 2\n"
    _ = send("bob", "end 0\n")
    close("bob")
    expect send("ann", "resume {tokens.ann} 0\n") == "resumed 3 16386\nend 0\n"
    close("ann")
    expect send("ann", "resume {tokens.ann} 1\n") == "resumed 3 16386\n"
    expect send("bob", "resume {tokens.bob} 3\n") == "resumed 1 16384\ndone\n"
    _ = send("bob", "bye\n")
    close("ann")
    expect send("ann", "resume {tokens.ann} 1\n") == "resumed 3 16386\ndone\n"
  })
}

test "an end that resumes after its bye has to say it again" {
  with_relay(["--max-sessions", "1"], () => {
    tokens = connect_pair()
    for name in ["ann", "bob"] { _ = send(name, "end 0\n") }
    _ = send("ann", "ack 1\n")
    expect send("bob", "ack 1\n") == "done\n" and receive("ann") == "done\n"

    expect write_bytes("bob", "bye\n", 1s).is_closed()
    expect send("bob-2", "resume {tokens.bob} 1\n") == "resumed 1 {64 << 20}\ndone\n"
    expect write_bytes("ann", "bye\n", 1s).is_closed()
    expect_error("early", "open\n", "too_many_sessions")
    expect write_bytes("bob-2", "bye\n", 1s).is_closed()
    _ = open("next")
  })
}

test "a sender is paused when its room is full, and goes on once the receiver confirms" {
  // This leaves each stream a reserve of 4 bytes.
  with_relay(["--memory-mib", "1", "--max-sessions", "65536"], () => {
    tokens = connect_pair()
    expect send("ann", "data 0 4\nabcd") == "ack 4 4\n"
    expect_error("ann", "data 4 1\ne", "over_limit")
    expect send("ann-2", "resume {tokens.ann} 0\n") == "resumed 4 4\n"

    expect send("bob", "ack 3\n") == "data 0 4\nabcd"
    expect receive("ann-2") == "ack 4 7\n"
    expect send("ann-2", "data 4 3\nefg") == "ack 7 7\n"
    expect receive("bob") == "data 4 3\nefg"
  })
}

test "senders that ask for more share the pool, and have to ask again after a resume" {
  with_relay([], () => {
    tokens = connect_pair()
    _ = connect_pair("cat", "dan")
    expect send("ann", "want 50000\n") == "ack 0 50000\n"
    expect send("ann", "want 1000000000\n") == "ack 0 {16384 + (128 << 20) / 16}\n"
    expect send("cat", "want 1000000000\n") == "ack 0 {16384 + (120 << 20) / 16}\n"

    expect send("ann-2", "resume {tokens.ann} 0\n") == "resumed 0 16384\n"
    expect send("cat", "ping\n") == "ack 0 {16384 + (128 << 20) / 16}\n"
  })
}

test "a sender may want up to 2^56, and no more" {
  with_relay([], () => {
    tokens = connect_pair()
    expect send("ann", "want 72057594037927936\n") == "ack 0 8404992\n"
    expect_error("ann", "want 72057594037927937\n", "bad_request")
    expect send("ann-2", "resume {tokens.ann} 0\n") == "resumed 0 16384\n"
  })
}

test "room that a drop frees is announced to the other end at once" {
  with_relay([], () => {
    _ = connect_pair()
    (leaver, stayer) = each(("ann", "bob"), ("bob", "ann"))
    expect send(leaver, "want 1000000000\n") == "ack 0 8404992\n"
    expect send(stayer, "want 1000000000\n") == "ack 0 7880704\n"
    close(leaver)
    expect receive(stayer) == "ack 0 8404992\n"
  })
}

test "room that a takeover frees is announced to the other end at once" {
  with_relay([], () => {
    tokens = connect_pair()
    (leaver, token, stayer) = each(("ann", tokens.ann, "bob"), ("bob", tokens.bob, "ann"))
    for name in [leaver, stayer] { _ = send(name, "want 1000000000\n") }
    expect send("newer", "resume {token} 0\n") == "resumed 0 16384\n"
    expect receive(stayer) == "ack 0 8404992\n"
  })
}

const bad_messages: [(Str, Str)] = [
  ("data 1 1\nx", "bad_position"),
  ("end 1\n", "bad_position"),
  ("bye\n", "not_done"),
  ("ack 1\n", "bad_position"),
  ("data 0 65537\n", "bad_request"),
  ("ack -1\n", "bad_request"),
  ("ack 18446744073709551615\n", "bad_request"),
  ("open\n", "bad_request"),
  ("quit now\n", "bad_request"),
  ("quit \n", "bad_request"),
]

test "a bad message ends the connection, but not the session" {
  with_relay([], () => {
    tokens = connect_pair()
    (message, reason) = each(bad_messages)
    expect_error("ann", message, reason)
    expect send("ann-2", "resume {tokens.ann} 0\ndata 0 2\nok").starts_with("resumed 0")
    expect receive("bob") == "data 0 2\nok"
  })
}

test "a silent connection is dropped after a minute, and a ping keeps one alive" {
  with_relay([], () => {
    _ = connect_pair()
    for _ in 0..3 {
      wait(25s)
      expect send("ann", "ping\n") == "ack 0 16384\n"
    }

    expect write_bytes("bob", "", 1s).is_closed()
  })
}

// Bob falls silent between messages, in the middle of a line, or in the middle of his data.
const last_words: [Str] = ["", "pi", "data 0 2\nx"]

test "being sent bytes doesn't keep a silent connection alive, or put off its absence" {
  with_relay(["--max-absence", "20s"], () => {
    _ = connect_pair()
    _ = send("bob", each(last_words))
    for at in 0..3 {
      wait(18s)
      _ = send("ann", "data {at} 1\n!")
      expect receive("bob") == "data {at} 1\n!"
    }

    wait(7s)
    expect write_bytes("bob", "", 1s).is_closed()
    wait(20s)
    expect_error("ann", "", "expired")
  })
}

test "a message that trickles in for minutes doesn't count as silence" {
  with_relay([], () => {
    _ = connect_pair()
    for piece in ["da", "ta 0 2", "\n", "h"] {
      expect send("ann", piece) == ""
      wait(50s)
    }

    expect send("ann", "i") == "ack 2 16384\n"
  })
}

test "a session expires when one end stays away, and the other end is told" {
  with_relay(["--max-absence", "20s"], () => {
    tokens = connect_pair()
    for _ in 0..2 {
      close("bob")
      wait(18s)
      expect send("bob", "resume {tokens.bob} 0\n").starts_with("resumed 0")
    }

    close("bob")
    wait(22s)
    expect_error("ann", "", "expired")
    expect_error("bob", "resume {tokens.bob} 0\n", "unknown_token")
  })
}

test "a download outlasts its sender, and the session expires once it's all acknowledged" {
  with_relay(["--max-absence", "2s"], () => {
    _ = connect_pair()
    size = 6_553_600
    _ = send("ann", "want {size}\n")
    for at in 0..size by 65_536 { _ = send("ann", "data {at} 65536\n{"x".repeat(65_536)}") }
    expect send("ann", "end {size}\n").starts_with("ack {size + 1} ")
    close("ann")

    download = receive("bob")
    expect download.count("x") == size and download.ends_with("xend {size}\n")

    // Each of these waits a second, and the last leaves only the end marker unacknowledged.
    for at in 1..=7 {
      expect send("bob", "ack {min(at * 1_000_000, size)}\n") == ""
    }

    reply = write_bytes("bob", "ack {size + 1}\n", 2s)
    expect reply.bytes().utf8_lossy() == "error expired\n"
  })
}

test "until a download is acknowledged, both ends can resume, however long its sender was away" {
  with_relay(["--max-absence", "2s"], () => {
    tokens = connect_pair()
    _ = send("ann", "data 0 5\nhello")
    close("ann")
    wait(5s)
    close("bob")
    expect send("bob", "resume {tokens.bob} 0\n") == "resumed 0 16384\ndata 0 5\nhello"
    expect send("ann", "resume {tokens.ann} 0\n") == "resumed 5 16384\n"
  })
}

test "a session expires when both ends stay away, whatever they haven't acknowledged" {
  with_relay(["--max-absence", "2s"], () => {
    tokens = connect_pair()
    for name in ["ann", "bob"] { _ = send(name, "data 0 1\n!end 1\n") }
    for name in ["ann", "bob"] { close(name) }
    wait(4s)
    expect_error("ann", "resume {tokens.ann} 0\n", "unknown_token")
    expect_error("bob", "resume {tokens.bob} 0\n", "unknown_token")
  })
}

test "bytes for an end that stays away don't keep its session" {
  with_relay(["--max-absence", "2s"], () => {
    _ = connect_pair()
    close("ann")
    since = checkpoint()
    _ = send("bob", "data 0 1\n!")
    expect write_bytes("bob", "", 5s).bytes().utf8_lossy() == "error expired\n"
    expect 2000 <= checkpoint().at - since.at <= 4000
  })
}

test "a replaced connection's exit doesn't count as its caller's absence" {
  with_relay(["--max-absence", "20s"], () => {
    tokens = connect_pair()
    _ = send("ann-2", "resume {tokens.ann} 0\n")
    wait(30s)
    expect send("ann-2", "ping\n").starts_with("ack 0")
  })
}

test "a session that nobody uses gives its place back" {
  with_relay(["--max-absence", "20s", "--max-sessions", "1"], () => {
    _ = open("ann")
    wait(22s)
    expect send("next", "open\n").starts_with("opened ")
  })
}

fn quit(connection: Str) {
  reply = write_bytes(connection, "quit\n", 1s)
  expect reply.bytes().is_empty() and reply.is_closed()
}

// Expects that the only session of a relay with `--max-sessions 1` is gone.
fn expect_freed(tokens: Tokens) {
  expect_error("late-ann", "resume {tokens.ann} 0\n", "unknown_token")
  expect_error("late-bob", "resume {tokens.bob} 0\n", "unknown_token")
  _ = open("next")
}

test "a quit frees the session, and the other end is told" {
  with_relay(["--max-sessions", "1"], () => {
    tokens = connect_pair()
    (quitter, stayer) = each(("ann", "bob"), ("bob", "ann"))
    _ = send(quitter, "data 0 3\nhel")
    expect send(stayer, "ack 3\n") == "data 0 3\nhel"

    // It doesn't matter what the quitter was sent, or that the other is in the middle of a message.
    _ = send(stayer, each("", "data 0 1\n!end 1\n", "pi", "data 0 2\nx"))
    _ = receive(quitter)
    quit(quitter)
    expect_error(stayer, "", "abandoned")
    expect_freed(tokens)
  })
}

test "a quit frees the session while the other end is away" {
  with_relay(["--max-sessions", "1"], () => {
    tokens = connect_pair()
    close("bob")
    quit("ann")
    expect_freed(tokens)
  })
}

// Ann has sent `hel` and quit, and Bob has yet to acknowledge it.
fn with_unfinished_quit(scenario: fn(Tokens)) {
  with_relay(["--max-sessions", "1", "--max-absence", "20s"], () => {
    tokens = connect_pair()
    _ = send("ann", "data 0 3\nhel")
    quit("ann")
    expect receive("bob") == "data 0 3\nhel"
    scenario(tokens)
    expect_freed(tokens)
  })
}

test "what the relay took before a quit is still delivered, but the quitter can't return" {
  with_unfinished_quit(tokens => {
    expect_error("ann-2", "resume {tokens.ann} 0\n", "unknown_token")
    wait(30s)
    close("bob")
    wait(18s)
    expect send("bob", "resume {tokens.bob} 1\n") == "resumed 0 {64 << 20}\ndata 1 2\nel"
    expect_error("bob", each("ack 3\n", "ack 3\nping\n"), "abandoned")
  })
}

test "a resume can acknowledge the last of a quitter's bytes" {
  with_unfinished_quit(tokens => {
    expect send("bob-2", "resume {tokens.bob} 3\n") == "resumed 0 {64 << 20}\nerror abandoned\n"
    expect_error("bob", "", "replaced")
  })
}

test "a quitter's bytes are dropped if the other end quits too, or stays away" {
  with_unfinished_quit(_ => {
    if each(false, true) { return quit("bob") }
    close("bob")
    wait(22s)
  })
}

test "a whole stream waits for the second end, though its sender has quit" {
  with_relay([], () => {
    (token, invitation) = open("ann")
    _ = send("ann", "resume {token} 0\ndata 0 2\nhiend 2\nquit\n")
    other = join("bob", invitation)
    expect send("bob", "resume {other} 0\n") == "resumed 0 16384\ndata 0 2\nhiend 2\n"
    expect send("bob", "ack 2\nend 0\n") == "ack 1 16384\n"
    expect_error("bob", "ack 3\n", "abandoned")
  })
}

test "bytes for an end that has quit hold no room, and are never called done" {
  // This leaves each stream a reserve of 4 bytes.
  with_relay(["--memory-mib", "1", "--max-sessions", "65536"], () => {
    _ = connect_pair()
    expect send("bob", "data 0 4\nabcd") == "ack 4 4\n"
    _ = send("ann", "end 0\n")
    quit("ann")
    expect receive("bob") == "end 0\nack 4 8\n"
    expect send("bob", "data 4 4\nefgh") == "ack 8 12\n"
    expect send("bob", "end 8\n") == "ack 9 12\n"
    expect_error("bob", "ack 1\n", "abandoned")
  })
}

// Both ends have said `end 0`, and have got the other's.
fn with_ended_streams(scenario: fn(Tokens)) {
  with_relay(["--max-sessions", "1", "--max-absence", "20s"], () => {
    tokens = connect_pair()
    expect send("ann", "end 0\n") == "ack 1 {64 << 20}\n"
    expect send("bob", "end 0\n") == "end 0\nack 1 {64 << 20}\n"
    expect receive("ann") == "end 0\n"
    scenario(tokens)
    expect_freed(tokens)
  })
}

test "a quit after an end has finished is like a bye, but the quitter can't return" {
  with_ended_streams(tokens => {
    (quitter, token, stayer) = each(("ann", tokens.ann, "bob"), ("bob", tokens.bob, "ann"))
    _ = send(quitter, "ack 1\n")
    quit(quitter)
    expect send(stayer, "ack 1\n") == "done\n"
    expect_error("back", "resume {token} 1\n", "unknown_token")
    wait(30s)
    expect_error("early", "open\n", "too_many_sessions")
    match each("bye", "quit", "expiry") {
      "bye" => expect write_bytes(stayer, "bye\n", 1s).is_closed()
      "quit" => quit(stayer)
      else => {
        close(stayer)
        wait(22s)
      }
    }
  })
}

test "an end that was away at a quit that's like a bye still gets done" {
  with_ended_streams(tokens => {
    if each(true, false) { _ = send("bob", "ack 1\n") }
    close("bob")
    _ = send("ann", "ack 1\n")
    quit("ann")
    expect send("bob", "resume {tokens.bob} 1\n") == "resumed 1 {64 << 20}\ndone\n"
    _ = send("bob", "bye\n")
  })
}

test "a quit before the other's end marker is acknowledged still abandons the session" {
  with_relay(["--max-sessions", "1"], () => {
    tokens = connect_pair()
    has_ended_first = each(false, true)
    if has_ended_first { _ = send("bob", "end 0\n") }
    _ = send("ann", "end 0\nquit\n")
    expect send("bob", "end 0\n") == "end 0\nack 1 {64 << 20}\n"
    expect_error("bob", "ack 1\n", "abandoned")
    expect_freed(tokens)
  })
}

test "a quit before the quitter's own end marker abandons the session" {
  with_relay(["--max-sessions", "1"], () => {
    tokens = connect_pair()
    _ = send("bob", "end 0\n")
    expect send("ann", "ack 1\n") == "end 0\n"
    quit("ann")
    expect_error("bob", "", "abandoned")
    expect_freed(tokens)
  })
}

test "a quit that a drop or silence cuts short counts for nothing" {
  with_relay([], () => {
    tokens = connect_pair()
    expect send("ann", "quit") == ""
    if each(false, true) { close("ann") }
    for _ in 0..2 {
      wait(40s)
      expect send("bob", "ping\n") == "ack 0 16384\n"
    }

    expect send("ann-2", "resume {tokens.ann} 0\n") == "resumed 0 16384\n"
  })
}

test "when a quit races with a takeover, only one of them counts" {
  with_relay([], () => {
    tokens = connect_pair()
    _ = receive("ann-2")
    (old_answer, new_answer) = simulate(
      only: [],
      () => tasks.all(() => send("ann", "quit\n"), () => send("ann-2", "resume {tokens.ann} 0\n")),
    )
    expect (old_answer, new_answer, receive("bob")) is (
      "",
      "error unknown_token\n",
      "error abandoned\n",
    ) | ("error replaced\n", "resumed 0 16384\n", "")
  })
}

// A scene has no memory limit, so this sets the number of connections. 4 sessions fit, and a
// 13th connection makes another give way.
fn small_relay() -> u8 {
  run(listener.Options { ..talk.options, max_connections: 16 }) catch _ { return 1 }
  0
}

fn with_small_relay(scenario: fn()) {
  scenarios.run(small_relay, settings: ["--listen", relay_address], scenario)
}

// What a connection in a crowd does before it settles down to hold its place.
type Habit =
  | says_nothing
  | says_half_a_line
  | joins
  | is_refused
  | never_reads
  | takes_over
  | takes_over_without_reading

// The answers to 1570 joins are just more than a scene's socket holds.
fn Habit.request(self, token: Str, invitation: Str) -> Text {
  match self {
    :says_nothing => ""
    :says_half_a_line => "resume {token}"
    :joins => "join {invitation}\n"
    :is_refused => "hello\n"
    :never_reads => "join {invitation}\n".repeat(1570)
    :takes_over => "resume {token} 0\n"
    :takes_over_without_reading => "join {invitation}\n".repeat(1570) + "resume {token} 0\n"
  }
}

test "whatever a crowd sends, I can resume, and no end that has resumed gives way" {
  with_small_relay(() => {
    (habit, keeps_sending, pairs) = (each(Habit.all), each(false, true), each(1, 3))
    tokens = List.filled_by(pairs, i => connect_pair("ann-{i}", "bob-{i}"))
    (token, invitation) = open("eve")
    _ = send("ann-0", "data 0 2\nh")
    close("bob-0")

    for newest in 0..40 {
      send_without_reading("crowd-{newest}", habit.request(token, invitation))
      if keeps_sending {
        for i in 0..=newest { send_without_reading("crowd-{i}", " ") }
      }

      wait(100ms)
    }

    expect send("bob-0", "resume {tokens[0].bob} 0\n") == "resumed 0 16384\n"
    expect send("ann-0", "i") == "ack 2 16384\n"
    for i in 1..pairs {
      expect send("ann-{i}", "ping\n") == "ack 0 16384\n"
      expect send("bob-{i}-again", "resume {tokens[i].bob} 0\n") == "resumed 0 16384\n"
    }
  })
}

test "callers that return at once all get in, and only the oldest of a crowd give way" {
  with_small_relay(() => {
    tokens = List.filled_by(3, i => connect_pair("ann-{i}", "bob-{i}"))
    for i in 0..6 { _ = receive("crowd-{i}") }

    answers = simulate(only: [], () => tasks.map_index(3, i => {
      wait(i * 1ms)
      send("back-{i}", "resume {tokens[i].bob} 0\n")
    }))

    expect answers.all(answer => answer == "resumed 0 16384\n")
    expect_error("crowd-0", "", "busy")
    for i in 3..6 { expect not write_bytes("crowd-{i}", "", 1s).is_closed() }
  })
}

const bad_options: [(Str, Str)] = [
  ("--memory-mib", "0"),
  ("--max-sessions", "0"),
  ("--max-sessions", "100001"),
  ("--max-absence", "999ms"),
]

test "a relay with an option out of range names it, and exits with 2" {
  with_relay([], () => {
    (option, value) = each(bad_options)
    refused = scenarios.run_command("--listen 127.0.0.1:9000 {option} {value}")
    expect refused.exit_code == 2 and refused.stdout == "" and refused.stderr.contains(option)
  })
}

test "a relay whose port is taken exits with 1, and the one that holds it carries on" {
  with_relay([], () => {
    expect scenarios.run_command("--listen {relay_address}").exit_code == 1
    _ = open("ann")
  })
}

test "a shutdown doesn't wait for idle callers" {
  with_relay([], () => {
    _ = connect_pair()
    since = checkpoint()
    send_sigterm()
    expect since.exit_codes() == [0]
    expect checkpoint().at - since.at < 1000
  })
}
