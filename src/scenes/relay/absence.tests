// Connections that fall silent, and sessions that expire.
import server/scenarios { checkpoint, close, wait, write_bytes }
import ../stage { with_relay }
import ./by_hand { connect_pair, expect_error, open, receive, send }

with scenarios

// Bob falls silent between messages, in the middle of a line, or in the middle of his data.
const last_words: [Str] = ["", "pi", "data 0 2\nx"]

test "a silent connection is dropped after a minute, and a ping keeps one alive" {
  with_relay([], () => {
    _ = connect_pair()
    for _ in 0..3 {
      wait(25s)
      expect send("ann", "ping\n") == "ack 0 16384\n"
    }

    expect write_bytes("bob", "", 1s).is_closed()
  })
}

test "being sent bytes doesn't keep a silent connection alive, or put off its absence" {
  with_relay(["--max-absence", "20s"], () => {
    _ = connect_pair()
    _ = send("bob", each(last_words))
    for at in 0..3 {
      wait(18s)
      _ = send("ann", "data {at} 1\n!")
      expect receive("bob") == "data {at} 1\n!"
    }

    wait(7s)
    expect write_bytes("bob", "", 1s).is_closed()
    wait(20s)
    expect_error("ann", "", "expired")
  })
}

test "a message that trickles in for minutes doesn't count as silence" {
  with_relay([], () => {
    _ = connect_pair()
    for piece in ["da", "ta 0 2", "\n", "h"] {
      expect send("ann", piece) == ""
      wait(50s)
    }

    expect send("ann", "i") == "ack 2 16384\n"
  })
}

test "a session expires when one end stays away, and the other end is told" {
  with_relay(["--max-absence", "20s"], () => {
    tokens = connect_pair()
    for _ in 0..2 {
      close("bob")
      wait(18s)
      expect send("bob", "resume {tokens.bob} 0\n").starts_with("resumed 0")
    }

    close("bob")
    wait(22s)
    expect_error("ann", "", "expired")
    expect_error("bob", "resume {tokens.bob} 0\n", "unknown_token")
  })
}

test "a download outlasts its sender, and the session expires once it's all acknowledged" {
  with_relay(["--max-absence", "2s"], () => {
    _ = connect_pair()
    size = 6_553_600
    _ = send("ann", "want {size}\n")
    for at in 0..size by 65_536 { _ = send("ann", "data {at} 65536\n{"x".repeat(65_536)}") }
    expect send("ann", "end {size}\n").starts_with("ack {size + 1} ")
    close("ann")

    download = receive("bob")
    expect download.count("x") == size and download.ends_with("xend {size}\n")

    // Each of these waits a second, and the last leaves only the end marker unacknowledged.
    for at in 1..=7 {
      expect send("bob", "ack {min(at * 1_000_000, size)}\n") == ""
    }

    reply = write_bytes("bob", "ack {size + 1}\n", 2s)
    expect reply.bytes().utf8_lossy() == "error expired\n"
  })
}

test "until a download is acknowledged, both ends can resume, however long its sender was away" {
  with_relay(["--max-absence", "2s"], () => {
    tokens = connect_pair()
    _ = send("ann", "data 0 5\nhello")
    close("ann")
    wait(5s)
    close("bob")
    expect send("bob", "resume {tokens.bob} 0\n") == "resumed 0 16384\ndata 0 5\nhello"
    expect send("ann", "resume {tokens.ann} 0\n") == "resumed 5 16384\n"
  })
}

test "a session expires when both ends stay away, whatever they haven't acknowledged" {
  with_relay(["--max-absence", "2s"], () => {
    tokens = connect_pair()
    for name in ["ann", "bob"] { _ = send(name, "data 0 1\n!end 1\n") }
    for name in ["ann", "bob"] { close(name) }
    wait(4s)
    expect_error("ann", "resume {tokens.ann} 0\n", "unknown_token")
    expect_error("bob", "resume {tokens.bob} 0\n", "unknown_token")
  })
}

test "bytes for an end that stays away don't keep its session" {
  with_relay(["--max-absence", "2s"], () => {
    _ = connect_pair()
    close("ann")
    since = checkpoint()
    _ = send("bob", "data 0 1\n!")
    expect write_bytes("bob", "", 5s).bytes().utf8_lossy() == "error expired\n"
    expect 2000 <= checkpoint().at - since.at <= 4000
  })
}

test "a replaced connection's exit doesn't count as its caller's absence" {
  with_relay(["--max-absence", "20s"], () => {
    tokens = connect_pair()
    _ = send("ann-2", "resume {tokens.ann} 0\n")
    wait(30s)
    expect send("ann-2", "ping\n").starts_with("ack 0")
  })
}

test "a session that nobody uses gives its place back" {
  with_relay(["--max-absence", "20s", "--max-sessions", "1"], () => {
    _ = open("ann")
    wait(22s)
    expect send("next", "open\n").starts_with("opened ")
  })
}
