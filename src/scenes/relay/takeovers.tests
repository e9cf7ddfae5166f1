// A newer connection takes an end over from an older one.
import tasks
import server/scenarios { write_bytes, write_bytes_until }
import ../stage { with_relay }
import ./by_hand { connect_pair, expect_error, join, open, receive, send }

with scenarios

type Dial = Int where 0 <= it <= 2

test "a newer connection takes over, and a late resume on an older one doesn't" {
  with_relay([], () => {
    tokens = connect_pair()
    expect send("delayed", "resume {tokens.ann}") == ""
    expect send("newest", "resume {tokens.ann} 0\n").starts_with("resumed 0")
    expect_error("ann", "", "replaced")
    expect_error("delayed", " 0\n", "replaced")
    expect not write_bytes("newest", "", 1s).is_closed()
  })
}

test "data that an older connection finishes after a takeover is refused" {
  with_relay([], () => {
    tokens = connect_pair()
    expect send("ann", "data 0 3\nol") == ""
    _ = send("ann-2", "resume {tokens.ann} 0\n")
    expect_error("ann", "d", "replaced")
    _ = send("ann-2", "data 0 3\nnew")
    expect receive("bob") == "data 0 3\nnew"
  })
}

test "when a takeover races with the older connection's data, its answer is final" {
  with_relay([], () => {
    tokens = connect_pair()
    _ = receive("ann-2")
    (_, answer) = simulate(
      only: [],
      () => tasks.all(
        () => send("ann", "data 0 3\nold"),
        () => send("ann-2", "resume {tokens.ann} 0\n"),
      ),
    )
    expect receive("bob") == if answer.starts_with("resumed 3") { "data 0 3\nold" } else { "" }
  })
}

test "a caller whose download has stalled can still upload, and can be replaced" {
  with_relay([], () => {
    tokens = connect_pair()
    _ = send("ann", "want 400000\n")
    for at in 0..400_000 by 50_000 { _ = send("ann", "data {at} 50000\n{"x".repeat(50_000)}") }

    // This returns without reading, so the relay's writes to bob stay blocked.
    _ = write_bytes_until("bob", "data 0 4\nstop", 0s, _ => true)
    expect receive("ann") == "data 0 4\nstop"

    replay = send("bob-2", "resume {tokens.bob} 10\n")
    expect replay.starts_with("resumed 4 16384\ndata 10 65536\n")
    expect replay.count("x") == 399_990
    expect write_bytes("bob", "", 1s).is_closed()
  })
}

// Bob dials three times. Each connection joins, or resumes with a token that Bob had by then, and
// then sends bytes. The network decides whose next request arrives.
test "nothing on an older connection undoes what a newer one did" (steps: List<(Dial, Bool)>) {
  with_relay([], () => {
    (_, invitation) = open("ann")
    for dial in 0..3 { _ = receive("bob-{dial}") }

    var tokens = List.filled(3, Text()), resumed = Set<Dial>(), closed = Set<Dial>()
    var newest = 0, sent = 0
    for (dial, prefers_resume) in steps {
      if closed.has(dial) { continue }
      request = if resumed.has(dial) {
        "data {sent} 1\n!"
      } else if prefers_resume and tokens[dial] != "" {
        "resume {tokens[dial]} 0\n"
      } else {
        "join {invitation}\n"
      }

      reply = send("bob-{dial}", request)
      if reply.starts_with("error ") {
        expect dial < newest or (request.starts_with("join") and not resumed.is_empty())
        closed.add(dial)
        continue
      }

      expect dial >= newest
      newest = dial
      match reply.words().list() {
        ["joined", token] => for later in dial..3 { tokens[later] = token }
        ["resumed", _, _] => _ = resumed.add(dial)
        else => sent += 1
      }
    }

    token = if tokens[newest] == "" { join("last", invitation) } else { tokens[newest] }
    expect send("last", "resume {token} 0\n") == "resumed {sent} 16384\n"
  })
}
