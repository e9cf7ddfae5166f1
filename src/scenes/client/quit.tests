// A client that's stopped by a signal or by its output, and says `quit` if it can.
import tasks
import server/scenarios { run_command, start_command, wait }
import ../stage { relay_address, with_relay }
import ./clients { invitation_of, noise, notices, read_to_end, send_all, start_pair, with_faults }

with scenarios

test "a client whose output fails quits and exits with 1, and so the other end exits too" {
  with_relay(["--max-absence", "2s"], () => {
    (ann, bob) = start_pair(relay_address, relay_address)
    bob.close_output()
    if each(false, true) { bob.close_input() }
    send_all(ann, "hello")
    expect bob.wait_for_exit(1s) == 1
    expect notices(bob) == ["error:"] and bob.stderr().contains("standard output")
    expect ann.wait_for_exit(5s) == 1 and ann.stderr().contains("abandoned")
  })
}

test "a client that quits before anyone joins gives its place back" {
  with_relay(["--max-sessions", "1"], () => {
    ann = start_command("open {relay_address}")
    invitation = invitation_of(ann)
    wait(1s)
    ann.signal(:int)
    expect ann.wait_for_exit(1s) == 130
    expect invitation_of(start_command("open {relay_address}")) != invitation

    bob = run_command("join {relay_address} {invitation}")
    expect bob.exit_code == 1 and bob.stderr.contains("unknown_token")
  })
}

test "what a client sent before it quit keeps its place, until someone joins and takes it" {
  with_relay(["--max-sessions", "1"], () => {
    ann = start_command("open {relay_address}")
    ann.type_text("secret")
    invitation = invitation_of(ann)
    wait(1s)
    ann.signal(:term)
    expect ann.wait_for_exit(1s) == 143
    expect run_command("open {relay_address}").stderr.contains("too_many_sessions")

    bob = start_command("join {relay_address} {invitation}")
    expect bob.wait_for_exit(1s) == 1 and bob.stdout() == "secret"
    expect bob.stderr().contains("abandoned")
    _ = invitation_of(start_command("open {relay_address}"))
  })
}

test "both ends can quit at once" {
  with_relay(["--max-sessions", "1"], () => {
    (ann, bob) = start_pair(relay_address, relay_address)
    wait(1s)
    for end in [ann, bob] { end.type_bytes(noise(1, 200_000)) }
    wait(each(0..4) * 1ms)
    for end in [ann, bob] { end.signal(:term) }
    for end in [ann, bob] { expect end.wait_for_exit(1s) == 143 }
    _ = invitation_of(start_command("open {relay_address}"))
  })
}

test "a quit on a silent connection is given up, and the session waits" {
  with_faults(:silent_at("ack"), :healthy, (ann, bob) => {
    wait(6s)  // The answer to the first ping starts the silence.
    ann.signal(:term)
    expect ann.wait_for_exit(2100ms) == 143 and notices(ann).is_empty()
    expect bob.wait_for_exit(2m) is none
  })
}

test "a client that hasn't resumed ends at a signal, with no quit and no new connection" {
  with_relay([], () => {
    listener = stage.listen(9000)
    ann = start_command("open 127.0.0.1:9000")
    :ok(caller) = Net.accept(listener) else panic("Ann didn't dial")
    expect caller.next() == "open\n"
    expect Net.write(caller, "opened token invitation\n") is :sent
    expect caller.next() == "resume token 0\n"
    ann.signal(:term)
    expect ann.wait_for_exit(100ms) == 143 and read_to_end(caller) is some([])
    expect tasks.limit_waits(1s, () => Net.accept(listener)) is :timed_out
  })
}
