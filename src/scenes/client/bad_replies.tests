// A client that's answered with junk, an error, or a reply that the protocol rules out.
import net
import tasks
import server/scenarios { HostProcess, becomes_true, start_command }
import ../proxy { with_proxy }
import ../stage { relay_address, with_relay }
import ./clients { expect_success, read_to_end, send_all, start_pair, with_faults }

with scenarios

const sign_in_page = "HTTP/1.1 400 Bad Request\r\n"

// What a relay sends in place of a reply, and the reason that the client then gives.
const fatal_replies: [(Str, Str, Str)] = [
  ("joined", "joined secret secret\n", "isn't part of the protocol"),
  ("joined", "error too_many_sessions\n", "too_many_sessions"),
  ("resumed", "joined secret\n", "out of turn"),
  ("resumed", "resumed 1 16384\n", "impossible position"),
  ("data", "done\n", "out of turn"),
  ("data", "data 1 1\nx", "aren't the next"),
  ("data", "end 1\n", "isn't after the last byte"),
  ("data", "ack 0 1\n", "impossible position"),
  ("data", "error bad_position\n", "bad_position"),
]

type Count = Int where 0 <= it <= 2

// Answers the next dial, and waits for the client to hang up.
fn answer_dial(listener: net.Conn, answer: [u8]) {
  :ok(caller) = tasks.limit_waits(3s, () => Net.accept(listener)) else return
  _ = caller.next()
  _ = Net.write(caller, answer)
  _ = read_to_end(caller)
}

// Bob has Ann's `a`, and then his connection is cut.
fn cut_bob_off(bobs_flags: Str) -> (HostProcess, HostProcess) {
  var ends = List<HostProcess>()
  with_proxy(9002, :healthy, () => {
    (ann, bob) = start_pair(relay_address, "127.0.0.1:9002 {bobs_flags}")
    ann.type_text("a")
    bob.close_input()
    expect becomes_true(1s, () => bob.stdout() == "a")
    ends = [ann, bob]
  })

  (ends[0], ends[1])
}

test "a sign-in page, or an overlong line, is only a failed dial" {
  with_relay([], () => {
    (ann, bob) = cut_bob_off("")
    listener = stage.listen(9002)
    answer_dial(listener, sign_in_page)
    answer_dial(listener, "x".repeat(999))
    Net.close(listener)
    with_proxy(9002, :healthy, () => {
      send_all(ann, "b")
      expect_success(bob, "ab")
      expect_success(ann, "")
      expect bob.stderr() == "reconnecting to the relay\nreconnected to the relay\n"
    })
  })
}

test "a client gives up on a sign-in page at --give-up, or at once on its first connection" {
  with_relay([], () => {
    (_, bob) = cut_bob_off("--give-up 3s")
    listener = stage.listen(9002)
    tasks.cancel_when(
      () => {
        expect bob.wait_for_exit(2900ms) is none
        expect bob.wait_for_exit(500ms) == 1
        expect bob.stderr().contains("gave up") and not bob.stderr().contains("Bad Request")
        expect start_command("open 127.0.0.1:9002").wait_for_exit(100ms) == 1
      },
      () => while not tasks.is_canceled() {
        answer_dial(listener, sign_in_page) catch _ {}
      },
    )
  })
}

// No line of the protocol has an `é`, however it starts.
test "junk only ends a client on its first connection, or once that one has resumed" (
  joins: Bool,
  earlier_dials: Count,
  good_replies: Count,
  start: List<u8>,
  is_overlong: Bool,
) {
  with_relay([], () => {
    listener = stage.listen(9000)
    client = start_command(if joins { "join 127.0.0.1:9000 1-zz" } else { "open 127.0.0.1:9000" })
    for _ in 0..earlier_dials { _ = Net.accept(listener) }

    replies = [if joins { "joined token\n" } else { "opened token 1-zz\n" }, "resumed 0 16384\n"]
    ending = if is_overlong { "é".repeat(100) } else { "é\r\n" }
    answer_dial(listener, concat([replies[..good_replies].join(""), start.cut('\n').0, ending]))

    is_fatal = earlier_dials == 0 or good_replies == 2
    expect (tasks.limit_waits(3s, () => Net.accept(listener)) is :timed_out) == is_fatal
    expect client.exit_code() == if is_fatal { 1 } else { none }
    expect not client.stderr().contains("é")
  })
}

test "any other error, or a reply that the protocol rules out, ends a client" {
  (lost, reply, reason) = each(fatal_replies)
  with_faults(:healthy, :cut_at(lost, reply), (ann, bob) => {
    bob.close_input()
    send_all(ann, "abc")
    expect bob.wait_for_exit(1s) == 1 and bob.stdout() == ""
    expect bob.stderr().contains(reason) and not bob.stderr().contains("secret")
    expect ann.wait_for_exit(5s) is none
  })
}

test "on a later connection too, a line of the protocol can end a client" {
  (reply, reason) = each(("done\n", "out of turn"), ("error unknown_token\n", "unknown_token"))
  with_relay([], () => {
    (_, bob) = cut_bob_off("")
    answer_dial(stage.listen(9002), reply)
    expect bob.wait_for_exit(1s) == 1 and bob.stderr().contains(reason)
  })
}
